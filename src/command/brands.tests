// A name that repeats its brand.
import server/scenarios { read_file, run_command, write_file }
import ../main { summary, with_tool, write_and_read }
import ../samples { list_header }

test "a repeated brand is said once, and doesn't count in telling products apart" with scenarios {
  with_tool(() => {
    outcome = write_and_read(
      [
        "1,Hillside,Hillside Baked Beans,14 oz,",
        "2,Hillside,Hillside Mustard,8 oz,Contains mustard",
        "3,Hillside,HILLSIDE Tomato Soup,14 oz,",
        "4,Hillside,Chicken Soup,14 oz,",
        "5,Hillside,Hillside Ketchup,14 oz,",
        "6,Hillside,Ketchup,20 oz,",
      ],
      "allergy, baked, beans, chicken, contains, eight, fourteen, hillside, ketchup, "
        + "mustard, ounces, soup, tomato, twenty, warning",
    )
    expect outcome.result == summary(6, changed: 6)
    expect outcome.heard == [
      "0000000000001 hillside. baked beans. fourteen ounces",
      "0000000000002 hillside. mustard. eight ounces. allergy warning, contains mustard",
      "0000000000003 tomato. hillside. soup. fourteen ounces",
      "0000000000004 chicken. hillside. soup. fourteen ounces",
      "0000000000005 fourteen ounces. hillside. ketchup",
      "0000000000006 twenty ounces. hillside. ketchup",
    ]
  })
}

test "only a whole brand at the start of a name is a repeat" with scenarios {
  with_tool(() => {
    outcome = write_and_read(
      [
        "1,Salt & Miller's,SALT AND MILLERS - Crackers,,",
        "2,Oat,Oatmeal,,",
        "3,20,21 Grain Bread,,",
        "4,Brook Farm,Brook Trout,,",
        "5,Acme,Cookies by Acme,,",
        "6,Bon,Bon Bon Mix,,",
        `7,Almond,Almond Bar,,"Almond, milk"`,
        "8,,Rice,,",
      ],
      "acme, allergy, almond, and, bar, bon, bread, brook, by, cookies, crackers, farm, "
        + "grain, milk, millers, mix, oat, oatmeal, one, rice, salt, trout, twenty, warning",
    )
    expect outcome.result == summary(8, changed: 4)
    expect outcome.heard == [
      "0000000000001 salt and millers. crackers",
      "0000000000002 oat. oatmeal",
      "0000000000003 twenty. twenty one grain bread",
      "0000000000004 brook farm. brook trout",
      "0000000000005 acme. cookies by acme",
      "0000000000006 bon. bon mix",
      "0000000000007 almond. bar. allergy warning, almond, milk",
      "0000000000008 rice",
    ]
  })
}

test "a name may be only its brand, and a spelled brand is spelled once" with scenarios {
  with_tool(() => {
    outcome = write_and_read(
      [
        "1,Fizz-Up,Fizz Up,12 oz,",
        "2,Fizz-Up,Fizz Up,20 oz,",
        "3,Fizz-Up,Fizz Up Cherry,12 oz,",
        "4,Acme,Acme,,Contains milk",
        "5,Zed,Zed Tea,,",
      ],
      "acme, allergy, cherry, contains, fizz, milk, ounces, tea, twelve, twenty, up, warning",
    )
    expect outcome.result == summary(5, changed: 5, old_alike: 2, to_record: 1)
    expect outcome.heard == [
      "0000000000001 twelve ounces. fizz up",
      "0000000000002 twenty ounces. fizz up",
      "0000000000003 cherry. fizz up. twelve ounces",
      "0000000000004 acme. allergy warning, contains milk",
      "0000000000005 z e d. tea",
    ]
    expect read_file("o/to-record.csv") == "\u{feff}word,products,warnings,letters\nzed,1,0,3\n"
  })
}

test "a repeat is found after the glossary, whose entries in either copy are used" with scenarios {
  with_tool(() => {
    outcome = write_and_read(
      [
        "1,Hillside,Hlsd Chkn Soup,,",
        "2,HS,Hillside Tomato Soup,,",
        "3,Acme,Hlsd Honey,,",
        "4,Brook,Brk Water,,",
      ],
      "acme, brook, chicken, hillside, honey, soup, tomato, water",
      entries: [
        "name,Hlsd,hillside,",
        "brand,HS,hillside,",
        "name,Chkn,chicken,",
        "name,Brk,brook,",
      ],
    )
    expect outcome.result == summary(4, changed: 3, entries_used: "4 of 4")
    expect outcome.heard == [
      "0000000000001 chicken. hillside. soup",
      "0000000000002 tomato. hillside. soup",
      "0000000000003 acme. hillside honey",
      "0000000000004 brook. water",
    ]
    report = read_file("o/comparison.txt") else panic("the report is always saved")
    expect report.lines()[..4] == [
      "0000000000001 Hillside | Hlsd Chkn Soup | |",
      "  old: hillside soup",
      "  new: chicken. hillside. soup",
      "  Glossary lines: 2, 4",
    ]
  })
}

test "a name with its brand is reported as sounding like the same one without" with scenarios {
  with_tool(() => {
    write_file("list", "{list_header}1,Acme,Acme Soup,,\n2,Acme,Soup,,\n")
    expect run_command("write list clips --out o").exit_code == 1
    expect read_file("o/same-sound.txt") == """
      These all say: acme. soup
        line 2: 0000000000001 Acme | Acme Soup | |
        line 3: 0000000000002 Acme | Soup | |

      """
  })
}
