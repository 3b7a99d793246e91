// What is saved, and what is left as it was if a run fails.
import server/scenarios {
  CommandResult, check_all_or_nothing, check_concurrent, read_file, run_command, write_file,
}
import ../main { refused, with_tool, write_and_read }
import ../samples { list_header }

test "what's written can be read back" with scenarios {
  with_tool(() => {
    expect run_command("write soup clips --out o").exit_code == 0
    expect run_command("read o/products.tsp clips") == CommandResult {
      stdout: "0000000000012 acme. tomato soup. one point five liters. allergy warning, contains milk\n",
    }
  })
}

test "an empty list makes an empty file" with scenarios {
  with_tool(() => {
    write_file("list", list_header)
    expect run_command("write list clips --out o").exit_code == 0
    expect run_command("read o/products.tsp clips") == CommandResult {}
  })
}

test "bad input is named, and leaves the last file in place" with scenarios {
  with_tool(() => {
    expect run_command("write tea clips --out o").exit_code == 0
    write_file("nuts", "{list_header}7,,Tea,,🥜\n")
    expect run_command("write nuts clips --out o")
      == refused("nuts:2: there's no clip to spell \"🥜\" (U+1F95C) with")
    expect run_command("write tea tea --out o")
      == refused("tea:1: the columns have to be number, text")
    expect run_command("write x clips --out o") == refused("x: no such file or folder")
    expect run_command("read tea clips") == refused("tea: not a product file")
    expect run_command("read o/products.tsp clips").stdout == "0000000000007 t e a\n"
  })
}

test "a repeated barcode is refused, and so is a footnote's dagger" with scenarios {
  with_tool(() => {
    expect write_and_read(["012,Acme,Tea,,", "12,Acme,Pie,,"], "acme").result
      == refused("list:3: this barcode is also on line 2")
    expect write_and_read(["1,Acme,Pie,,Contains nuts†"], "acme").result
      == refused("list:2: there's no clip to spell \"†\" (U+2020) with")
  })
}

test "an input is never overwritten" with scenarios {
  with_tool(() => {
    write_file("to-record.csv", list_header)
    expect run_command("write to-record.csv clips --out .")
      == refused("to-record.csv: saving to-record.csv would overwrite this file")
    expect read_file("to-record.csv") == list_header
  })
}

test "a folder that can't be made is exit code 3" with scenarios {
  with_tool(() => {
    expect run_command("write soup clips --out tea").exit_code == 3
  })
}

test "if the clashes can't be reported, the last product file stays" with scenarios {
  with_tool(() => {
    write_file("o/products.tsp", "the last one")
    write_file("o/same-sound.txt/in-the-way", "")
    expect run_command("write soup clips --out o").exit_code == 3
    expect read_file("o/products.tsp") == "the last one"
  })
}

test "two writes at once act as if one ran after the other" with scenarios {
  with_tool(() => check_concurrent("write soup clips --out o", "write tea clips --out o"))
}

test "whatever fails, the product file is the old one or the new one" with scenarios {
  with_tool(() => {
    expect run_command("write tea clips --out o").exit_code == 0
    check_all_or_nothing("write soup clips --out o", reads: ["read o/products.tsp clips"])
  })
}
