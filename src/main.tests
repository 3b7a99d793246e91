// These tests run the real main, and the real C code, on a simulated machine.
import server/scenarios {
  CommandResult, check_all_or_nothing, check_concurrent, read_file, run_command, write_file,
}
import ./samples { clip_sheet, glossary_header, list_header }

fn with_tool(scene: fn()) {
  clips =
    clip_sheet("acme, soup, tomato, one, point, five, liters, allergy warning, contains, milk")
  scenarios.run(
    main,
    autostart: false,
    files: [
      ("clips", clips),
      ("soup", "{list_header}12,Acme,Tomato soup,1.5 l,Contains milk\n"),
      ("tea", "{list_header}7,,Tea,,\n"),
    ],
    scene,
  )
}

// How `write` ended, and each line that `read` then prints.
data Outcome { result: CommandResult, heard: List<Text> }

// Writes a list to the folder o, with clips of the letters and of some phrases, and reads it back.
fn write_and_read(rows: [Text], phrases: Str, entries: [Text] = []) -> Outcome {
  var command = "write list clips --out o"
  write_file("list", list_header + rows.join("\n"))
  write_file("clips", clip_sheet(phrases))
  if not entries.is_empty() {
    write_file("glossary.csv", glossary_header + entries.join("\n"))
    command.add(" --glossary glossary.csv")
  }

  result = run_command(command)
  read_back = run_command("read o/products.tsp clips")
  expect (read_back.exit_code == 0) == (result.exit_code is 0 | 1)
  Outcome { result, heard: read_back.stdout.lines().map(line => "{line}") }
}

// What `write` prints once it has saved its files in the folder o.
fn summary(
  product_count: Int,
  changed: Int,
  old_warnings_missed: Int = 0,
  old_alike: Int = 0,
  new_alike: Int = 0,
  to_record: Int = 0,
  entries_used: Str? = none,
) -> CommandResult {
  var stdout = """
    Products: {product_count}, of which {changed} changed
    Warnings not said word for word: old {old_warnings_missed}, new 0
    Products that sound like a different one: old {old_alike}, new {new_alike}
    Words worth recording: {to_record}

    """
  if entries_used is some(used) { stdout.add("Glossary entries used: {used}\n") }
  if new_alike == 0 { return CommandResult { stdout } }
  complaint = "{new_alike} products sound the same as a different one: see o/same-sound.txt"
  CommandResult { exit_code: 1, stdout, stderr: "phrasefile: {complaint}\n" }
}

fn refused(message: Str) -> CommandResult {
  CommandResult { exit_code: 2, stderr: "phrasefile: {message}\n" }
}

fn expect_refusal(quantity: Str) {
  expect write_and_read(["1,Acme,Cola,{quantity},"], "acme").result == refused(
    "list:2: the quantity could be read in two ways, so write it like 1500 g, 0.5 l or 6 x 330 ml"
  )
  expect read_file("o/products.tsp") is none
}

test "what's written can be read back" with scenarios {
  with_tool(() => {
    expect run_command("write soup clips --out o").exit_code == 0
    expect run_command("read o/products.tsp clips") == CommandResult {
      stdout: "0000000000012 acme. tomato soup. one point five liters. allergy warning, contains milk\n",
    }
  })
}

test "a list that ends in free is said whole" with scenarios {
  with_tool(() => {
    outcome = write_and_read(
      [`1,Acme,"Gluten, Dairy, Soy Free Cookies",,`, `2,Acme,"Nut, Dairy, Soy Free Cookies",,`],
      "acme, gluten, dairy, soy, nut, free, cookies",
    )
    expect outcome.result == summary(2, changed: 2)
    expect outcome.heard == [
      "0000000000001 gluten, dairy, soy free. acme. cookies",
      "0000000000002 nut, dairy, soy free. acme. cookies",
    ]
  })
}

test "free keeps the start of the name, across commas and brackets" with scenarios {
  with_tool(() => {
    outcome = write_and_read(
      [
        `1,Acme,"Cookies, Nut, Dairy Free",2 oz,`,
        `2,Acme,"Cookies, Dairy Free",2 oz,`,
        "3,Brook,Oat Bar (Nut Free),2 oz,",
        "4,Brook,Oat Bar (Soy Free),2 oz,",
      ],
      "acme, brook, dairy, soy, nut, free, cookies, oat, bar, two, ounces",
    )
    expect outcome.result == summary(4, changed: 4)
    expect outcome.heard == [
      "0000000000001 cookies, nut, dairy free. acme. two ounces",
      "0000000000002 acme. cookies, dairy free. two ounces",
      "0000000000003 oat bar, nut free. brook. two ounces",
      "0000000000004 oat bar, soy free. brook. two ounces",
    ]
  })
}

test "w/o, w/out and w/ are moved as words, and reported as written" with scenarios {
  with_tool(() => {
    outcome = write_and_read(
      [
        "1,Acme,Cookies w/o nuts,,",
        "2,Acme,Cookies W/OUT milk,,",
        "3,Acme,Cookies w/ nuts,,",
        "4,Brook,Bar w/oats,,",
      ],
      "acme, brook, cookies, nuts, milk, with, without, slash, bar, oats",
    )
    expect outcome.result == summary(4, changed: 4)
    expect outcome.heard == [
      "0000000000001 without nuts. acme. cookies",
      "0000000000002 without milk. acme. cookies",
      "0000000000003 with nuts. acme. cookies",
      "0000000000004 brook. bar w slash oats",
    ]
    expect read_file("o/comparison.txt") is some(report)
      and report.contains("Acme | Cookies w/o nuts | |\n  old: acme cookies w o nuts\n")
  })
}

test "sans, excludes, free:, zero and with-out lead along with what they deny" with scenarios {
  with_tool(() => {
    outcome = write_and_read(
      [
        "1,Acme,Cookies sans nuts,,",
        "2,Acme,Cookies sans milk,,",
        "3,Brook,Cookies EXCLUDES nuts,,",
        "4,Brook,Cookies EXCLUDES milk,,",
        `5,Cole,"Cookies Free: nuts, soy",,`,
        `6,Cole,"Cookies Free: milk, soy",,`,
        `7,Dale,"Cookies zero soy, nuts",,`,
        `8,Dale,"Cookies zero soy, milk",,`,
        "9,Elm,Cookies with-out nuts,,",
        "10,Elm,Cookies with-out milk,,",
        "11,Fern,Cola Zero Sugar Cherry,,",
        "12,Fern,Cola Zero Sugar Lime,,",
        "13,Glen,Mrs Dash Garlic,,",
        "14,Glen,Mrs Dash Lime,,",
      ],
      "sans, nuts, acme, cookies, milk, excludes, brook, free, soy, cole, zero, dale, with, "
        + "out, elm, cherry, fern, cola, sugar, lime, garlic, glen, mrs, dash",
    )
    expect outcome.result == summary(14, changed: 14)
    expect outcome.heard == [
      "0000000000001 sans nuts. acme. cookies",
      "0000000000002 sans milk. acme. cookies",
      "0000000000003 excludes nuts. brook. cookies",
      "0000000000004 excludes milk. brook. cookies",
      "0000000000005 cookies free, nuts, soy. cole",
      "0000000000006 cookies free, milk, soy. cole",
      "0000000000007 zero soy, nuts. dale. cookies",
      "0000000000008 zero soy, milk. dale. cookies",
      "0000000000009 with out nuts. elm. cookies",
      "0000000000010 with out milk. elm. cookies",
      "0000000000011 cherry. fern. cola zero sugar",
      "0000000000012 lime. fern. cola zero sugar",
      "0000000000013 garlic. glen. mrs dash",
      "0000000000014 lime. glen. mrs dash",
    ]
  })
}

test "w/o in a warning is spelled and listed as without" with scenarios {
  with_tool(() => {
    outcome = write_and_read(
      ["1,Acme,Cookies,,Made w/o milk"],
      "acme, cookies, allergy, warning, made, milk, slash",
    )
    expect outcome.result == summary(1, changed: 1, old_warnings_missed: 1, to_record: 1)
    expect outcome.heard
      == ["0000000000001 acme. cookies. allergy warning, made, w i t h o u t, milk"]
    expect read_file("o/to-record.csv") == "\u{feff}word,products,warnings,letters\nwithout,1,1,7\n"
  })
}

test "w/O'Brien isn't heard as without" with scenarios {
  with_tool(() => {
    outcome = write_and_read(
      ["5,Elm,Eggs w/O'Brien potatoes,9-10 oz,"],
      "elm, eggs, slash, obrien, potatoes, nine, ten, ounces, times, to",
    )
    expect outcome.result == summary(1, changed: 1)
    expect outcome.heard == ["0000000000005 elm. eggs w slash obrien potatoes. nine to ten ounces"]
  })
}

test "a recorded phrase doesn't join two lines of a warning" with scenarios {
  with_tool(() => {
    outcome = write_and_read(
      ["1,,Pie,,\"Contains peanut\rFree from milk\""],
      "pie, allergy warning, contains, peanut, peanut free, free, from, milk",
    )
    expect outcome.result.exit_code == 0
    expect outcome.heard == ["0000000000001 pie. allergy warning, contains peanut. free from milk"]
  })
}

test "a bullet before a percentage in a warning isn't heard as minus" with scenarios {
  with_tool(() => {
    outcome = write_and_read(
      ["1,,Soup,,Contains: -2% milk"],
      "soup, allergy warning, contains, minus, two, percent, milk",
    )
    expect outcome.result.exit_code == 0
    expect outcome.heard == ["0000000000001 soup. allergy warning, contains, two percent milk"]
  })
}

test "a count, a dash and a size are heard as a multipack" with scenarios {
  with_tool(() => {
    outcome = write_and_read(
      [
        "1,Acme,Water,24-16.9 FL OZ,",
        "2,Brook,Cola,12-12 oz cans,",
        "3,Cole,Tea,6–.5 l,",
        "4,Dale,Rice,99-1 lb,",
      ],
      "acme, brook, cole, dale, water, cola, tea, rice, twenty, four, sixteen, point, nine, fluid, "
        + "ounces, twelve, cans, six, zero, five, liters, ninety, one, pound, times, to",
    )
    expect outcome.result == summary(4, changed: 4)
    expect outcome.heard == [
      "0000000000001 acme. water. twenty four times sixteen point nine fluid ounces",
      "0000000000002 brook. cola. twelve times twelve ounces cans",
      "0000000000003 cole. tea. six times zero point five liters",
      "0000000000004 dale. rice. ninety nine times one pound",
    ]
  })
}

test "other dashes in a quantity are heard as ranges and mixed numbers" with scenarios {
  with_tool(() => {
    outcome = write_and_read(
      [
        "1,Acme,Chicken,2-2.01 lb,",
        "2,Brook,Water,2-1/2 gal,",
        "3,Cole,Snacks,6-8 bars,",
        "4,Dale,Ham,1.5-2 lb,",
      ],
      "acme, brook, cole, dale, chicken, water, snacks, ham, two, point, zero, one, pounds, and, "
        + "half, gallons, six, eight, bars, five, times, to",
    )
    expect outcome.result == summary(4, changed: 4)
    expect outcome.heard == [
      "0000000000001 acme. chicken. two to two point zero one pounds",
      "0000000000002 brook. water. two and one half gallons",
      "0000000000003 cole. snacks. six to eight bars",
      "0000000000004 dale. ham. one point five to two pounds",
    ]
  })
}

test "a name's dash is only heard as to where a quantity's would be" with scenarios {
  with_tool(() => {
    outcome = write_and_read(
      [
        "1,Acme,Water 24-16.9 fl oz,,",
        "2,Brook,Cola 12pk-12oz,,",
        "3,Cole,Beef 80-20,1/2-3/4 lb,",
        "4,Dale,Formula 6-12 months,500g-1kg,",
        "5,Elm,Soup,#10 can,Contains: -2% milk",
        "6,Fern,Fish,1-1 1/2 lb,Contains fish -2% soy. Keep at -18°C",
        "7,Glen,Cola 6-12 fl oz,,",
        "8,Hill,Rice,500 g +/-5%,",
      ],
      "acme, water, twenty, four, dash, sixteen, point, nine, fluid, ounces, brook, cola, "
        + "twelve, pack, cole, beef, eighty, one, half, to, three, quarters, pound, dale, "
        + "formula, six, months, five, hundred, grams, kilogram, elm, soup, number, ten, can, "
        + "allergy, warning, contains, two, percent, milk, fern, fish, and, pounds, soy, keep, "
        + "at, minus, eighteen, degrees, glen, hill, rice, plus, slash",
    )
    expect outcome.result == summary(8, changed: 8, old_warnings_missed: 2)
    expect outcome.heard == [
      "0000000000001 acme. water twenty four dash sixteen point nine fluid ounces",
      "0000000000002 brook. cola twelve pack dash twelve ounces",
      "0000000000003 cole. beef eighty dash twenty. one half to three quarters pound",
      "0000000000004 dale. formula six to twelve months. five hundred grams to one kilogram",
      "0000000000005 elm. soup. number ten can. allergy warning, contains, two percent milk",
      "0000000000006 fern. fish. one to one and one half pounds. allergy warning, contains fish, two percent soy. keep at minus eighteen degrees c",
      "0000000000007 glen. cola six dash twelve fluid ounces",
      "0000000000008 hill. rice. five hundred grams plus slash minus five percent",
    ]
  })
}

test "a quantity that may be a multipack or a range is refused" with scenarios {
  with_tool(
    () => expect_refusal(each("6-12 FL OZ CANS", "6-12 FL OZ", "4-6 oz Cups", "900-1.1 kg"))
  )
}

test "a quantity whose range doesn't rise, or has a third number, is refused" with scenarios {
  with_tool(
    () => expect_refusal(
      each("12-8 ct", "24-16.9", "24-1 1/2 oz", "1–1/2 lb", "500g-250g", "4/6-12 oz", "4-6-4 oz")
    )
  )
}

test "a quantity whose range has spaces around its dash is refused" with scenarios {
  with_tool(() => expect_refusal(each("3 - 4 lb", "1/2 - 1 lb", "500g – 750g")))
}

test "a quantity with a dash from a fraction with no name to another is refused" with scenarios {
  with_tool(() => expect_refusal("5/16-1/2 in"))
}

test "a quantity with a minus sign, or a # for pounds, is refused" with scenarios {
  with_tool(() => expect_refusal(each("24 -2 l", "Net Wt -12 oz", "5#")))
}

test "a multipack with a dash is reported as sounding like one with an x" with scenarios {
  with_tool(() => {
    outcome = write_and_read(
      ["1,Acme,Cola,12-12 oz,", "2,Acme,Cola,12 x 12 oz,"],
      "acme, cola, twelve, ounces, times, to",
    )
    expect outcome.result == summary(2, changed: 2, new_alike: 2)
  })
}

test "bad input is named, and leaves the last file in place" with scenarios {
  with_tool(() => {
    expect run_command("write tea clips --out o").exit_code == 0
    write_file("nuts", "{list_header}7,,Tea,,🥜\n")
    expect run_command("write nuts clips --out o")
      == refused("nuts:2: there's no clip to spell \"🥜\" (U+1F95C) with")
    expect run_command("write tea tea --out o")
      == refused("tea:1: the columns have to be number, text")
    expect run_command("write x clips --out o") == refused("x: no such file or folder")
    expect run_command("read tea clips") == refused("tea: not a product file")
    expect run_command("read o/products.tsp clips").stdout == "0000000000007 t e a\n"
  })
}

test "products that differ but sound the same are reported, until that's mended" with scenarios {
  with_tool(() => {
    write_file("list", "{list_header}1,,Pâté,,\n2,,Pate,,\n3,,Soup,,\n4,,Soup,,\n5,Pa,Te,,\n")
    result = run_command("write list clips --out o")
    expect result.exit_code == 1
    expect result.stderr
      == "phrasefile: 3 products sound the same as a different one: see o/same-sound.txt\n"
    expect read_file("o/same-sound.txt") == """
      These all say: p a t e
        line 2: 0000000000001 | Pâté | |
        line 3: 0000000000002 | Pate | |
        line 6: 0000000000005 Pa | Te | |

      """
    expect run_command("read o/products.tsp clips").stdout.lines().size == 5

    expect run_command("write soup clips --out o").exit_code == 0
    expect read_file("o/same-sound.txt") == ""
  })
}

// Names with the same sound have the same number.
table Lookalike | cells: Str       | sound: Int {
  plain         | ",Tomato soup"   | 1
  capitals      | ",TOMATO SOUP"   | 1
  branded       | "Tomato,Soup"    | 1
  bracketed     | ",Tomato (soup)" | 1
  reversed      | ",Soup tomato"   | 2
  accented      | ",Pâté"          | 3
  parted        | ",Pa te"         | 3
}

type Lookalikes = List<Lookalike> where it.size <= 5

test "the exit code and the report tell of just the products that clash" (rows: Lookalikes)
    with scenarios {
  with_tool(() => {
    // The barcodes fall, so that the file's order isn't the list's.
    lines = List.filled_by(rows.size, at => "{9 - at},{rows[at].cells},,\n")
    write_file("list", list_header + lines.join(""))
    result = run_command("write list clips --out o")
    report = read_file("o/same-sound.txt") else panic("the report is always saved")
    clashing = rows.map(row => rows.any(other => other != row and other.sound == row.sound))
    expect result.exit_code == if clashing.has(true) { 1 } else { 0 }
    for at, is_clashing in clashing {
      expect report.contains("line {at + 2}: 000000000000{9 - at} ") == is_clashing
    }
  })
}

test "if the clashes can't be reported, the last product file stays" with scenarios {
  with_tool(() => {
    write_file("o/products.tsp", "the last one")
    write_file("o/same-sound.txt/in-the-way", "")
    expect run_command("write soup clips --out o").exit_code == 3
    expect read_file("o/products.tsp") == "the last one"
  })
}

test "the words that were spelled are saved" with scenarios {
  with_tool(() => {
    expect run_command("write tea clips --out o").exit_code == 0
    expect read_file("o/to-record.csv") == "\u{feff}word,products,warnings,letters\ntea,1,0,3\n"
  })
}

test "the old and new transcripts are compared" with scenarios {
  with_tool(() => {
    write_file(
      "list",
      "{list_header}1,,Milk,1.5 l,\n2,,Milk,15 l,\n3,,Soup,,Contains egg\n4,,Tomato,,\n",
    )
    expect run_command("write list clips --out o")
      == summary(4, changed: 3, old_warnings_missed: 1, old_alike: 2, to_record: 2)

    expect read_file("o/comparison.txt") == """
      0000000000001 | Milk | 1.5 l |
        old: milk one five l
        new: one point five liters. milk
        The old one sounds the same as a different product.
      0000000000002 | Milk | 15 l |
        old: milk one five l
        new: f i f t e e n, liters. milk
        The old one sounds the same as a different product.
      0000000000003 | Soup | | Contains egg
        old: soup contains
        new: soup. allergy warning, contains, e g g
        The old one doesn't say the warning word for word.
      0000000000004 | Tomato | |
        old: tomato
        new: tomato

      """
  })
}

test "an input is never overwritten" with scenarios {
  with_tool(() => {
    write_file("to-record.csv", list_header)
    expect run_command("write to-record.csv clips --out .")
      == refused("to-record.csv: saving to-record.csv would overwrite this file")
    expect read_file("to-record.csv") == list_header
  })
}

test "an empty list makes an empty file" with scenarios {
  with_tool(() => {
    write_file("list", list_header)
    expect run_command("write list clips --out o").exit_code == 0
    expect run_command("read o/products.tsp clips") == CommandResult {}
  })
}

test "a folder that can't be made is exit code 3" with scenarios {
  with_tool(() => {
    expect run_command("write soup clips --out tea").exit_code == 3
  })
}

test "two writes at once act as if one ran after the other" with scenarios {
  with_tool(() => check_concurrent("write soup clips --out o", "write tea clips --out o"))
}

test "whatever fails, the product file is the old one or the new one" with scenarios {
  with_tool(() => {
    expect run_command("write tea clips --out o").exit_code == 0
    check_all_or_nothing("write soup clips --out o", reads: ["read o/products.tsp clips"])
  })
}

test "a reworded name is reported if it sounds the same as another" with scenarios {
  with_tool(() => {
    outcome = write_and_read(["1,,Chkn Soup,,", "2,,Chicken Soup,,"], "chicken, soup", entries: [
      "name,Chkn,chicken,",
    ])
    expect outcome.result.exit_code == 1
    expect outcome.heard == ["0000000000001 chicken soup", "0000000000002 chicken soup"]
    expect read_file("o/same-sound.txt") == """
      These all say: chicken soup
        line 2: 0000000000001 | Chkn Soup | |
        line 3: 0000000000002 | Chicken Soup | |

      """
  })
}

test "a bad entry stops the run, even if it matches nothing" with scenarios {
  with_tool(() => {
    (entry, message) = each(
      ("name,Nut Free,nut,", "written has a denial, so spoken needs one too"),
      ("quantity,oz,grams,", "a quantity's known unit can't be reworded"),
    )
    outcome = write_and_read(["1,Acme,Cookies,2 oz,"], "", entries: ["name,Chkn,chicken,", entry])
    expect outcome.result == refused("glossary.csv:3: {message}")
    expect read_file("o/products.tsp") is none and read_file("o/same-sound.txt") is none
  })
}

test "a glossary has to exist, and is never overwritten" with scenarios {
  with_tool(() => {
    command = "write tea clips --out . --glossary to-record.csv"
    expect run_command(command) == refused("to-record.csv: no such file or folder")
    write_file("to-record.csv", glossary_header)
    expect run_command(command)
      == refused("to-record.csv: saving to-record.csv would overwrite this file")
    expect read_file("to-record.csv") == glossary_header
  })
}

test "a warning's explanations move with it, and are spelled and listed as its words"
    with scenarios {
  with_tool(() => {
    outcome = write_and_read(
      ["1,,Pie,,Whey", "2,,Pie,,"],
      "pie, allergy warning, whey, whey whey",
      entries: ["warning,whey,milk,"],
    )
    expect outcome.result.exit_code == 0
    expect outcome.heard[0] == "0000000000001 allergy warning, whey. whey, m e a n s, m i l k. pie"
    expect read_file("o/to-record.csv")
      == "\u{feff}word,products,warnings,letters\nmeans,1,1,5\nmilk,1,1,4\n"
  })
}

test "a glossary writes out abbreviations in each column" with scenarios {
  with_tool(() => {
    outcome = write_and_read(
      [
        "1,Dr. Brook,CHKN Soup,,",
        "2,Acme,Whl Grn Bread,,",
        "3,Acme,Whl Wheat Bread,,",
        "4,Acme,Grn Tea,,",
        "5,Hill,1st Choice Eggs,1doz,",
        "6,Hill,Chocolate,,",
      ],
      "doctor, brook, chicken, soup, acme, whole, grain, wheat, bread, green, tea, hill, "
        + "first, choice, eggs, one, dozen, chocolate",
      entries: [
        "brand,Dr.,doctor,",
        "name,Chkn,chicken,",
        "name,Whl,whole,",
        "name,Grn,green,",
        "name,Whl Grn,whole grain,",
        "name,green,unripe,",
        "name,1st,first,",
        "name,Choc,cocoa,",
        "name,Hill,mountain,",
        "quantity,doz,dozen,",
      ],
    )
    expect outcome.result == summary(6, changed: 5, entries_used: "7 of 10")
    expect outcome.heard == [
      "0000000000001 doctor brook. chicken soup",
      "0000000000002 whole grain. acme. bread",
      "0000000000003 wheat. acme. whole, bread",
      "0000000000004 acme. green tea",
      "0000000000005 hill. first choice eggs. one dozen",
      "0000000000006 hill. chocolate",
    ]
  })
}

test "a glossary's matches lead with what they keep" with scenarios {
  with_tool(() => {
    outcome = write_and_read(
      [
        "1,Acme,Vegan Chkn Pieces,,",
        "2,Acme,Vegan Beef Pieces,,",
        "3,Brook,Milk Substitute Drink,,",
        "4,Brook,Cream Substitute Drink,,",
        `5,Hill,"Pnut, Soy Fr Cookies",,`,
        `6,Hill,"Milk, Soy Fr Cookies",,`,
        "7,Dale,Cookies zero tree nuts,,",
        "8,Dale,Cookies zero tree fruit,,",
      ],
      "acme, vegan, chicken, beef, pieces, brook, milk, cream, substitute, drink, hill, "
        + "peanut, soy, free, cookies, dale, zero, tree, nuts, fruit",
      entries: [
        "name,Vegan,,next",
        "name,Chkn,chicken,",
        "name,substitute,,previous",
        "name,Pnut,peanut,",
        "name,Fr,free,",
        "name,tree nuts,,",
        "name,tree fruit,,",
      ],
    )
    expect outcome.result == summary(8, changed: 8, entries_used: "7 of 7")
    expect outcome.heard == [
      "0000000000001 vegan chicken. acme. pieces",
      "0000000000002 vegan beef. acme. pieces",
      "0000000000003 milk substitute. brook. drink",
      "0000000000004 cream substitute. brook. drink",
      "0000000000005 peanut, soy free. hill. cookies",
      "0000000000006 milk, soy free. hill. cookies",
      "0000000000007 zero tree nuts. dale. cookies",
      "0000000000008 zero tree fruit. dale. cookies",
    ]
  })
}

test "a glossary explains warnings, and the reports show what was written" with scenarios {
  with_tool(() => {
    outcome = write_and_read(
      [
        `1,Acme,Cookies,,"Contains whey, pnuts and whey powder"`,
        "2,Acme,Cookies,,Contains soy",
        "3,Hill,Whey Powder,,Contains whey",
        "4,Brook,Chkn Soup,,",
        "5,Brook,Chicken Soup,,",
      ],
      "acme, cookies, allergy, warning, contains, whey, and, powder, means, milk, peanuts, "
        + "soy, hill, brook, chicken, soup",
      entries: [
        "warning,pnuts,peanuts,",
        "warning,whey,milk,",
        "name,Chkn,chicken,",
      ],
    )
    expect outcome.result == summary(
      5,
      changed: 4,
      old_warnings_missed: 1,
      new_alike: 2,
      to_record: 1,
      entries_used: "3 of 3",
    )
    expect outcome.heard == [
      "0000000000001 allergy warning, contains whey, p n u t s, and whey powder. whey means milk. p n u t s, means peanuts. acme. cookies",
      "0000000000002 allergy warning, contains soy. acme. cookies",
      "0000000000003 hill. whey powder. allergy warning, contains whey. whey means milk",
      "0000000000004 brook. chicken soup",
      "0000000000005 brook. chicken soup",
    ]
    expect read_file("o/to-record.csv") == "\u{feff}word,products,warnings,letters\npnuts,1,1,5\n"
    expect read_file("o/comparison.txt") == """
      0000000000001 Acme | Cookies | | Contains whey, pnuts and whey powder
        old: acme cookies contains whey and whey powder
        new: allergy warning, contains whey, p n u t s, and whey powder. whey means milk. p n u t s, means peanuts. acme. cookies
        The old one doesn't say the warning word for word.
        Glossary lines: 2, 3
      0000000000002 Acme | Cookies | | Contains soy
        old: acme cookies contains soy
        new: allergy warning, contains soy. acme. cookies
      0000000000003 Hill | Whey Powder | | Contains whey
        old: hill whey powder contains whey
        new: hill. whey powder. allergy warning, contains whey. whey means milk
        Glossary lines: 3
      0000000000004 Brook | Chkn Soup | |
        old: brook soup
        new: brook. chicken soup
        Glossary lines: 4
      0000000000005 Brook | Chicken Soup | |
        old: brook chicken soup
        new: brook. chicken soup

      """
  })
}

test "an empty glossary only adds its line to the summary" with scenarios {
  with_tool(() => {
    write_file("empty", glossary_header)
    expect run_command("write soup clips --out a --glossary empty").stdout
      == run_command("write soup clips --out b").stdout + "Glossary entries used: 0 of 0\n"
    expect read_file("a/comparison.txt") == read_file("b/comparison.txt")
  })
}

test "a repeated brand is said once, and doesn't count in telling products apart" with scenarios {
  with_tool(() => {
    outcome = write_and_read(
      [
        "1,Hillside,Hillside Baked Beans,14 oz,",
        "2,Hillside,Hillside Mustard,8 oz,Contains mustard",
        "3,Hillside,HILLSIDE Tomato Soup,14 oz,",
        "4,Hillside,Chicken Soup,14 oz,",
        "5,Hillside,Hillside Ketchup,14 oz,",
        "6,Hillside,Ketchup,20 oz,",
      ],
      "allergy, baked, beans, chicken, contains, eight, fourteen, hillside, ketchup, "
        + "mustard, ounces, soup, tomato, twenty, warning",
    )
    expect outcome.result == summary(6, changed: 6)
    expect outcome.heard == [
      "0000000000001 hillside. baked beans. fourteen ounces",
      "0000000000002 hillside. mustard. eight ounces. allergy warning, contains mustard",
      "0000000000003 tomato. hillside. soup. fourteen ounces",
      "0000000000004 chicken. hillside. soup. fourteen ounces",
      "0000000000005 fourteen ounces. hillside. ketchup",
      "0000000000006 twenty ounces. hillside. ketchup",
    ]
  })
}

test "only a whole brand at the start of a name is a repeat" with scenarios {
  with_tool(() => {
    outcome = write_and_read(
      [
        "1,Salt & Miller's,SALT AND MILLERS - Crackers,,",
        "2,Oat,Oatmeal,,",
        "3,20,21 Grain Bread,,",
        "4,Brook Farm,Brook Trout,,",
        "5,Acme,Cookies by Acme,,",
        "6,Bon,Bon Bon Mix,,",
        `7,Almond,Almond Bar,,"Almond, milk"`,
        "8,,Rice,,",
      ],
      "acme, allergy, almond, and, bar, bon, bread, brook, by, cookies, crackers, farm, "
        + "grain, milk, millers, mix, oat, oatmeal, one, rice, salt, trout, twenty, warning",
    )
    expect outcome.result == summary(8, changed: 4)
    expect outcome.heard == [
      "0000000000001 salt and millers. crackers",
      "0000000000002 oat. oatmeal",
      "0000000000003 twenty. twenty one grain bread",
      "0000000000004 brook farm. brook trout",
      "0000000000005 acme. cookies by acme",
      "0000000000006 bon. bon mix",
      "0000000000007 almond. bar. allergy warning, almond, milk",
      "0000000000008 rice",
    ]
  })
}

test "a name may be only its brand, and a spelled brand is spelled once" with scenarios {
  with_tool(() => {
    outcome = write_and_read(
      [
        "1,Fizz-Up,Fizz Up,12 oz,",
        "2,Fizz-Up,Fizz Up,20 oz,",
        "3,Fizz-Up,Fizz Up Cherry,12 oz,",
        "4,Acme,Acme,,Contains milk",
        "5,Zed,Zed Tea,,",
      ],
      "acme, allergy, cherry, contains, fizz, milk, ounces, tea, twelve, twenty, up, warning",
    )
    expect outcome.result == summary(5, changed: 5, old_alike: 2, to_record: 1)
    expect outcome.heard == [
      "0000000000001 twelve ounces. fizz up",
      "0000000000002 twenty ounces. fizz up",
      "0000000000003 cherry. fizz up. twelve ounces",
      "0000000000004 acme. allergy warning, contains milk",
      "0000000000005 z e d. tea",
    ]
    expect read_file("o/to-record.csv") == "\u{feff}word,products,warnings,letters\nzed,1,0,3\n"
  })
}

test "a repeat is found after the glossary, whose entries in either copy are used" with scenarios {
  with_tool(() => {
    outcome = write_and_read(
      [
        "1,Hillside,Hlsd Chkn Soup,,",
        "2,HS,Hillside Tomato Soup,,",
        "3,Acme,Hlsd Honey,,",
        "4,Brook,Brk Water,,",
      ],
      "acme, brook, chicken, hillside, honey, soup, tomato, water",
      entries: [
        "name,Hlsd,hillside,",
        "brand,HS,hillside,",
        "name,Chkn,chicken,",
        "name,Brk,brook,",
      ],
    )
    expect outcome.result == summary(4, changed: 3, entries_used: "4 of 4")
    expect outcome.heard == [
      "0000000000001 chicken. hillside. soup",
      "0000000000002 tomato. hillside. soup",
      "0000000000003 acme. hillside honey",
      "0000000000004 brook. water",
    ]
    report = read_file("o/comparison.txt") else panic("the report is always saved")
    expect report.lines()[..4] == [
      "0000000000001 Hillside | Hlsd Chkn Soup | |",
      "  old: hillside soup",
      "  new: chicken. hillside. soup",
      "  Glossary lines: 2, 4",
    ]
  })
}

test "a name with its brand is reported as sounding like the same one without" with scenarios {
  with_tool(() => {
    write_file("list", "{list_header}1,Acme,Acme Soup,,\n2,Acme,Soup,,\n")
    expect run_command("write list clips --out o").exit_code == 1
    expect read_file("o/same-sound.txt") == """
      These all say: acme. soup
        line 2: 0000000000001 Acme | Acme Soup | |
        line 3: 0000000000002 Acme | Soup | |

      """
  })
}

test "a no that answers an allergen is heard with it, unlike that of No. 5" with scenarios {
  with_tool(() => {
    outcome = write_and_read(
      [
        "1,Acme,Cookies (Nuts: No) 12 pk,,",
        "2,Acme,Cookies (Milk: No) 12 pk,,",
        "3,Brook,Cookies Nuts: No Milk: Yes,,",
        "4,Brook,Cookies Soy - No / Milk - Yes,,",
        "5,Cole,Pasta Spinach No. 5,,",
        "6,Cole,Pasta Tomato No. 5,,",
      ],
      "acme, brook, cole, cookies, five, milk, no, nuts, pack, pasta, slash, soy, spinach, tomato, "
        + "twelve, yes",
    )
    expect outcome.result == summary(6, changed: 6)
    expect outcome.heard == [
      "0000000000001 cookies, nuts, no, twelve pack. acme",
      "0000000000002 cookies, milk, no, twelve pack. acme",
      "0000000000003 cookies nuts, no milk, yes. brook",
      "0000000000004 cookies soy, no slash milk, yes. brook",
      "0000000000005 spinach. cole. pasta, no. five",
      "0000000000006 tomato. cole. pasta, no. five",
    ]
  })
}

test "a footnote's star is said, and parts no denial" with scenarios {
  with_tool(() => {
    outcome = write_and_read(
      [
        "7,Dale,Cookies Zero* Nuts,,",
        "8,Dale,Cookies Zero* Milk,,",
        "9,Elm,Cookies Free* From Nuts,,",
        "10,Elm,Cookies Free* From Milk,,",
        `11,Fern,"Cookies No Added Sugar*, Nuts",,`,
        `12,Fern,"Cookies No Added Sugar*, Milk",,`,
        "13,Glen,Cola Zero Sugar* Cherry,,",
        "14,Glen,Cola Zero Sugar* Lime,,",
      ],
      "added, cherry, cola, cookies, dale, elm, fern, free, from, glen, lime, milk, no, nuts, "
        + "star, sugar, zero",
    )
    expect outcome.result == summary(8, changed: 8)
    expect outcome.heard == [
      "0000000000007 zero star nuts. dale. cookies",
      "0000000000008 zero star milk. dale. cookies",
      "0000000000009 cookies free star from nuts. elm",
      "0000000000010 cookies free star from milk. elm",
      "0000000000011 no added sugar star, nuts. fern. cookies",
      "0000000000012 no added sugar star, milk. fern. cookies",
      "0000000000013 cherry. glen. cola zero sugar star",
      "0000000000014 lime. glen. cola zero sugar star",
    ]
  })
}

test "a warning's list of additives isn't heard as one number" with scenarios {
  with_tool(() => {
    outcome = write_and_read(
      [
        `1,Acme,Apricots,,"Contains preservatives (220,223)"`,
        `3,Cole,Soda,6 pk - 330ml,"Contains E102,110,1422"`,
        `4,Dale,Coffee,1 pound-4 ounces,"Contains 1,500 mg caffeine"`,
        `5,Elm,Tonic,,"Affects 1 in 100,000"`,
      ],
      "acme, affects, allergy, apricots, caffeine, coffee, cole, contains, dale, elm, five, four, "
        + "hundred, in, milligrams, milliliters, one, ounces, pack, pound, preservatives, six, "
        + "soda, ten, thirty, thousand, three, tonic, twenty, two, warning",
    )
    expect outcome.result == summary(4, changed: 4, old_warnings_missed: 4)
    expect outcome.heard == [
      "0000000000001 acme. apricots. allergy warning, contains preservatives, two hundred twenty, two hundred twenty three",
      "0000000000003 cole. soda. six pack, three hundred thirty milliliters. allergy warning, contains e one hundred two, one hundred ten, one thousand four hundred twenty two",
      "0000000000004 dale. coffee. one pound four ounces. allergy warning, contains one thousand five hundred milligrams caffeine",
      "0000000000005 elm. tonic. allergy warning, affects one in one hundred thousand",
    ]
  })
}

test "a figure that ends a word isn't added to the fraction after it" with scenarios {
  with_tool(() => {
    outcome = write_and_read(
      ["1,A2,A2 1/2 Gal Whole Milk,,", "10,Elm,Milk 2x1 1/2 Gal,,"],
      "and, elm, gallon, gallons, half, milk, one, times, two, whole",
    )
    expect outcome.result == summary(2, changed: 2)
    expect outcome.heard == [
      "0000000000001 a two. one half gallon whole milk",
      "0000000000010 elm. milk two times one and one half gallons",
    ]
  })
}

test "a warning's range of E numbers has its to" with scenarios {
  with_tool(() => {
    outcome = write_and_read(
      ["2,Brook,Raisins,,Contains sulphites (E220-E228)"],
      "allergy, brook, contains, eight, hundred, raisins, sulphites, to, twenty, two, warning",
    )
    expect outcome.result.exit_code == 0
    expect outcome.heard == [
      "0000000000002 brook. raisins. allergy warning, contains sulphites, e two hundred twenty to e two hundred twenty eight",
    ]
  })
}

test "a range has its to if its units are in full" with scenarios {
  with_tool(() => {
    outcome = write_and_read(
      ["1,Acme,Apricots,8 ounces-1 pound,", "2,Brook,Raisins,500 grams-750 grams,"],
      "acme, apricots, brook, eight, fifty, five, grams, hundred, one, ounces, pound, raisins, "
        + "seven, to",
    )
    expect outcome.result.exit_code == 0
    expect outcome.heard == [
      "0000000000001 acme. apricots. eight ounces to one pound",
      "0000000000002 brook. raisins. five hundred grams to seven hundred fifty grams",
    ]
  })
}

test "an amount in a name leads whole" with scenarios {
  with_tool(() => {
    outcome = write_and_read(
      [
        "2,Acme,Ham 1 lb. 4 oz,,",
        "3,Acme,Ham 1 lb. 8 oz,,",
        `4,Brook,"Probiotic, 10 Billion",,`,
        `5,Brook,"Probiotic, 50 Billion",,`,
        `6,Cole,"Formula, 6 - 12 Months",,`,
        `7,Cole,"Formula, 0 - 6 Months",,`,
        `8,Dale,"Cola, 12 Fluid Ounces",,`,
        `9,Dale,"Cola, 20 Fluid Ounces",,`,
      ],
      "acme, billion, brook, cola, cole, dale, eight, fifty, fluid, formula, four, ham, months, "
        + "one, ounces, pound, probiotic, six, ten, twelve, twenty, zero",
    )
    expect outcome.result == summary(8, changed: 8)
    expect outcome.heard == [
      "0000000000002 one pound. four ounces. acme. ham",
      "0000000000003 one pound. eight ounces. acme. ham",
      "0000000000004 ten billion. brook. probiotic",
      "0000000000005 fifty billion. brook. probiotic",
      "0000000000006 six, twelve months. cole. formula",
      "0000000000007 zero, six months. cole. formula",
      "0000000000008 twelve fluid ounces. dale. cola",
      "0000000000009 twenty fluid ounces. dale. cola",
    ]
  })
}
