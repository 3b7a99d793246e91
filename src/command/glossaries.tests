// A shop's own wordings.
import server/scenarios { read_file, run_command, write_file }
import ../main { refused, summary, with_tool, write_and_read }
import ../samples { glossary_header }

test "a glossary writes out abbreviations in each column" with scenarios {
  with_tool(() => {
    outcome = write_and_read(
      [
        "1,Dr. Brook,CHKN Soup,,",
        "2,Acme,Whl Grn Bread,,",
        "3,Acme,Whl Wheat Bread,,",
        "4,Acme,Grn Tea,,",
        "5,Hill,1st Choice Eggs,1doz,",
        "6,Hill,Chocolate,,",
      ],
      "doctor, brook, chicken, soup, acme, whole, grain, wheat, bread, green, tea, hill, "
        + "first, choice, eggs, one, dozen, chocolate",
      entries: [
        "brand,Dr.,doctor,",
        "name,Chkn,chicken,",
        "name,Whl,whole,",
        "name,Grn,green,",
        "name,Whl Grn,whole grain,",
        "name,green,unripe,",
        "name,1st,first,",
        "name,Choc,cocoa,",
        "name,Hill,mountain,",
        "quantity,doz,dozen,",
      ],
    )
    expect outcome.result == summary(6, changed: 5, entries_used: "7 of 10")
    expect outcome.heard == [
      "0000000000001 doctor brook. chicken soup",
      "0000000000002 whole grain. acme. bread",
      "0000000000003 wheat. acme. whole, bread",
      "0000000000004 acme. green tea",
      "0000000000005 hill. first choice eggs. one dozen",
      "0000000000006 hill. chocolate",
    ]
  })
}

test "a glossary's matches lead with what they keep" with scenarios {
  with_tool(() => {
    outcome = write_and_read(
      [
        "1,Acme,Vegan Chkn Pieces,,",
        "2,Acme,Vegan Beef Pieces,,",
        "3,Brook,Milk Substitute Drink,,",
        "4,Brook,Cream Substitute Drink,,",
        `5,Hill,"Pnut, Soy Fr Cookies",,`,
        `6,Hill,"Milk, Soy Fr Cookies",,`,
        "7,Dale,Cookies zero tree nuts,,",
        "8,Dale,Cookies zero tree fruit,,",
      ],
      "acme, vegan, chicken, beef, pieces, brook, milk, cream, substitute, drink, hill, "
        + "peanut, soy, free, cookies, dale, zero, tree, nuts, fruit",
      entries: [
        "name,Vegan,,next",
        "name,Chkn,chicken,",
        "name,substitute,,previous",
        "name,Pnut,peanut,",
        "name,Fr,free,",
        "name,tree nuts,,",
        "name,tree fruit,,",
      ],
    )
    expect outcome.result == summary(8, changed: 8, entries_used: "7 of 7")
    expect outcome.heard == [
      "0000000000001 vegan chicken. acme. pieces",
      "0000000000002 vegan beef. acme. pieces",
      "0000000000003 milk substitute. brook. drink",
      "0000000000004 cream substitute. brook. drink",
      "0000000000005 peanut, soy free. hill. cookies",
      "0000000000006 milk, soy free. hill. cookies",
      "0000000000007 zero tree nuts. dale. cookies",
      "0000000000008 zero tree fruit. dale. cookies",
    ]
  })
}

test "a reworded name is reported if it sounds the same as another" with scenarios {
  with_tool(() => {
    outcome = write_and_read(["1,,Chkn Soup,,", "2,,Chicken Soup,,"], "chicken, soup", entries: [
      "name,Chkn,chicken,",
    ])
    expect outcome.result.exit_code == 1
    expect outcome.heard == ["0000000000001 chicken soup", "0000000000002 chicken soup"]
    expect read_file("o/same-sound.txt") == """
      These all say: chicken soup
        line 2: 0000000000001 | Chkn Soup | |
        line 3: 0000000000002 | Chicken Soup | |

      """
  })
}

test "a glossary explains warnings, and the reports show what was written" with scenarios {
  with_tool(() => {
    outcome = write_and_read(
      [
        `1,Acme,Cookies,,"Contains whey, pnuts and whey powder"`,
        "2,Acme,Cookies,,Contains soy",
        "3,Hill,Whey Powder,,Contains whey",
        "4,Brook,Chkn Soup,,",
        "5,Brook,Chicken Soup,,",
      ],
      "acme, cookies, allergy, warning, contains, whey, and, powder, means, milk, peanuts, "
        + "soy, hill, brook, chicken, soup",
      entries: [
        "warning,pnuts,peanuts,",
        "warning,whey,milk,",
        "name,Chkn,chicken,",
      ],
    )
    expect outcome.result == summary(
      5,
      changed: 4,
      old_warnings_missed: 1,
      new_alike: 2,
      to_record: 1,
      entries_used: "3 of 3",
    )
    expect outcome.heard == [
      "0000000000001 allergy warning, contains whey, p n u t s, and whey powder. whey means milk. p n u t s, means peanuts. acme. cookies",
      "0000000000002 allergy warning, contains soy. acme. cookies",
      "0000000000003 hill. whey powder. allergy warning, contains whey. whey means milk",
      "0000000000004 brook. chicken soup",
      "0000000000005 brook. chicken soup",
    ]
    expect read_file("o/to-record.csv") == "\u{feff}word,products,warnings,letters\npnuts,1,1,5\n"
    expect read_file("o/comparison.txt") == """
      0000000000001 Acme | Cookies | | Contains whey, pnuts and whey powder
        old: acme cookies contains whey and whey powder
        new: allergy warning, contains whey, p n u t s, and whey powder. whey means milk. p n u t s, means peanuts. acme. cookies
        The old one doesn't say the warning word for word.
        Glossary lines: 2, 3
      0000000000002 Acme | Cookies | | Contains soy
        old: acme cookies contains soy
        new: allergy warning, contains soy. acme. cookies
      0000000000003 Hill | Whey Powder | | Contains whey
        old: hill whey powder contains whey
        new: hill. whey powder. allergy warning, contains whey. whey means milk
        Glossary lines: 3
      0000000000004 Brook | Chkn Soup | |
        old: brook soup
        new: brook. chicken soup
        Glossary lines: 4
      0000000000005 Brook | Chicken Soup | |
        old: brook chicken soup
        new: brook. chicken soup

      """
  })
}

test "a warning's explanations move with it, and are spelled and listed as its words"
    with scenarios {
  with_tool(() => {
    outcome = write_and_read(
      ["1,,Pie,,Whey", "2,,Pie,,"],
      "pie, allergy warning, whey, whey whey",
      entries: ["warning,whey,milk,"],
    )
    expect outcome.result.exit_code == 0
    expect outcome.heard[0] == "0000000000001 allergy warning, whey. whey, m e a n s, m i l k. pie"
    expect read_file("o/to-record.csv")
      == "\u{feff}word,products,warnings,letters\nmeans,1,1,5\nmilk,1,1,4\n"
  })
}

test "an empty glossary only adds its line to the summary" with scenarios {
  with_tool(() => {
    write_file("empty", glossary_header)
    expect run_command("write soup clips --out a --glossary empty").stdout
      == run_command("write soup clips --out b").stdout + "Glossary entries used: 0 of 0\n"
    expect read_file("a/comparison.txt") == read_file("b/comparison.txt")
  })
}

test "a bad entry stops the run, even if it matches nothing" with scenarios {
  with_tool(() => {
    (entry, message) = each(
      ("name,Nut Free,nut,", "written has a denial, so spoken needs one too"),
      ("quantity,oz,grams,", "a quantity's known unit can't be reworded"),
    )
    outcome = write_and_read(["1,Acme,Cookies,2 oz,"], "", entries: ["name,Chkn,chicken,", entry])
    expect outcome.result == refused("glossary.csv:3: {message}")
    expect read_file("o/products.tsp") is none and read_file("o/same-sound.txt") is none
  })
}

test "a glossary has to exist, and is never overwritten" with scenarios {
  with_tool(() => {
    command = "write tea clips --out . --glossary to-record.csv"
    expect run_command(command) == refused("to-record.csv: no such file or folder")
    write_file("to-record.csv", glossary_header)
    expect run_command(command)
      == refused("to-record.csv: saving to-record.csv would overwrite this file")
    expect read_file("to-record.csv") == glossary_header
  })
}
