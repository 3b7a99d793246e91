// The three reports, and the exit code for products that sound the same.
import server/scenarios { read_file, run_command, write_file }
import ../main { summary, with_tool, write_and_read }
import ../samples { list_header }

// Names with the same sound have the same number.
table Lookalike | cells: Str       | sound: Int {
  plain         | ",Tomato soup"   | 1
  capitals      | ",TOMATO SOUP"   | 1
  branded       | "Tomato,Soup"    | 1
  bracketed     | ",Tomato (soup)" | 1
  reversed      | ",Soup tomato"   | 2
  accented      | ",Pâté"          | 3
  parted        | ",Pa te"         | 3
}

type Lookalikes = List<Lookalike> where it.size <= 5

test "products that differ but sound the same are reported, until that's mended" with scenarios {
  with_tool(() => {
    write_file("list", "{list_header}1,,Pâté,,\n2,,Pate,,\n3,,Soup,,\n4,,Soup,,\n5,Pa,Te,,\n")
    result = run_command("write list clips --out o")
    expect result.exit_code == 1
    expect result.stderr
      == "phrasefile: 3 products sound the same as a different one: see o/same-sound.txt\n"
    expect read_file("o/same-sound.txt") == """
      These all say: p a t e
        line 2: 0000000000001 | Pâté | |
        line 3: 0000000000002 | Pate | |
        line 6: 0000000000005 Pa | Te | |

      """
    expect run_command("read o/products.tsp clips").stdout.lines().size == 5

    expect run_command("write soup clips --out o").exit_code == 0
    expect read_file("o/same-sound.txt") == ""
  })
}

test "the exit code and the report tell of just the products that clash" (rows: Lookalikes)
    with scenarios {
  with_tool(() => {
    // The barcodes fall, so that the file's order isn't the list's.
    lines = List.filled_by(rows.size, at => "{9 - at},{rows[at].cells},,\n")
    write_file("list", list_header + lines.join(""))
    result = run_command("write list clips --out o")
    report = read_file("o/same-sound.txt") else panic("the report is always saved")
    clashing = rows.map(row => rows.any(other => other != row and other.sound == row.sound))
    expect result.exit_code == if clashing.has(true) { 1 } else { 0 }
    for at, is_clashing in clashing {
      expect report.contains("line {at + 2}: 000000000000{9 - at} ") == is_clashing
    }
  })
}

test "a multipack with a dash is reported as sounding like one with an x" with scenarios {
  with_tool(() => {
    outcome = write_and_read(
      ["1,Acme,Cola,12-12 oz,", "2,Acme,Cola,12 x 12 oz,"],
      "acme, cola, twelve, ounces, times, to",
    )
    expect outcome.result == summary(2, changed: 2, new_alike: 2)
  })
}

test "the words that were spelled are saved" with scenarios {
  with_tool(() => {
    expect run_command("write tea clips --out o").exit_code == 0
    expect read_file("o/to-record.csv") == "\u{feff}word,products,warnings,letters\ntea,1,0,3\n"
  })
}

test "the old and new transcripts are compared" with scenarios {
  with_tool(() => {
    write_file(
      "list",
      "{list_header}1,,Milk,1.5 l,\n2,,Milk,15 l,\n3,,Soup,,Contains egg\n4,,Tomato,,\n",
    )
    expect run_command("write list clips --out o")
      == summary(4, changed: 3, old_warnings_missed: 1, old_alike: 2, to_record: 2)

    expect read_file("o/comparison.txt") == """
      0000000000001 | Milk | 1.5 l |
        old: milk one five l
        new: one point five liters. milk
        The old one sounds the same as a different product.
      0000000000002 | Milk | 15 l |
        old: milk one five l
        new: f i f t e e n, liters. milk
        The old one sounds the same as a different product.
      0000000000003 | Soup | | Contains egg
        old: soup contains
        new: soup. allergy warning, contains, e g g
        The old one doesn't say the warning word for word.
      0000000000004 | Tomato | |
        old: tomato
        new: tomato

      """
  })
}
