// A denial is heard with what it denies.
import server/scenarios { read_file }
import ../main { summary, with_tool, write_and_read }

test "a list that ends in free is said whole" with scenarios {
  with_tool(() => {
    outcome = write_and_read(
      [`1,Acme,"Gluten, Dairy, Soy Free Cookies",,`, `2,Acme,"Nut, Dairy, Soy Free Cookies",,`],
      "acme, gluten, dairy, soy, nut, free, cookies",
    )
    expect outcome.result == summary(2, changed: 2)
    expect outcome.heard == [
      "0000000000001 gluten, dairy, soy free. acme. cookies",
      "0000000000002 nut, dairy, soy free. acme. cookies",
    ]
  })
}

test "free keeps the start of the name, across commas and brackets" with scenarios {
  with_tool(() => {
    outcome = write_and_read(
      [
        `1,Acme,"Cookies, Nut, Dairy Free",2 oz,`,
        `2,Acme,"Cookies, Dairy Free",2 oz,`,
        "3,Brook,Oat Bar (Nut Free),2 oz,",
        "4,Brook,Oat Bar (Soy Free),2 oz,",
      ],
      "acme, brook, dairy, soy, nut, free, cookies, oat, bar, two, ounces",
    )
    expect outcome.result == summary(4, changed: 4)
    expect outcome.heard == [
      "0000000000001 cookies, nut, dairy free. acme. two ounces",
      "0000000000002 acme. cookies, dairy free. two ounces",
      "0000000000003 oat bar, nut free. brook. two ounces",
      "0000000000004 oat bar, soy free. brook. two ounces",
    ]
  })
}

test "w/o, w/out and w/ are moved as words, and reported as written" with scenarios {
  with_tool(() => {
    outcome = write_and_read(
      [
        "1,Acme,Cookies w/o nuts,,",
        "2,Acme,Cookies W/OUT milk,,",
        "3,Acme,Cookies w/ nuts,,",
        "4,Brook,Bar w/oats,,",
      ],
      "acme, brook, cookies, nuts, milk, with, without, slash, bar, oats",
    )
    expect outcome.result == summary(4, changed: 4)
    expect outcome.heard == [
      "0000000000001 without nuts. acme. cookies",
      "0000000000002 without milk. acme. cookies",
      "0000000000003 with nuts. acme. cookies",
      "0000000000004 brook. bar w slash oats",
    ]
    expect read_file("o/comparison.txt") is some(report)
      and report.contains("Acme | Cookies w/o nuts | |\n  old: acme cookies w o nuts\n")
  })
}

test "w/O'Brien isn't heard as without" with scenarios {
  with_tool(() => {
    outcome = write_and_read(
      ["5,Elm,Eggs w/O'Brien potatoes,9-10 oz,"],
      "elm, eggs, slash, obrien, potatoes, nine, ten, ounces, times, to",
    )
    expect outcome.result == summary(1, changed: 1)
    expect outcome.heard == ["0000000000005 elm. eggs w slash obrien potatoes. nine to ten ounces"]
  })
}

test "sans, excludes, free:, zero and with-out lead along with what they deny" with scenarios {
  with_tool(() => {
    outcome = write_and_read(
      [
        "1,Acme,Cookies sans nuts,,",
        "2,Acme,Cookies sans milk,,",
        "3,Brook,Cookies EXCLUDES nuts,,",
        "4,Brook,Cookies EXCLUDES milk,,",
        `5,Cole,"Cookies Free: nuts, soy",,`,
        `6,Cole,"Cookies Free: milk, soy",,`,
        `7,Dale,"Cookies zero soy, nuts",,`,
        `8,Dale,"Cookies zero soy, milk",,`,
        "9,Elm,Cookies with-out nuts,,",
        "10,Elm,Cookies with-out milk,,",
        "11,Fern,Cola Zero Sugar Cherry,,",
        "12,Fern,Cola Zero Sugar Lime,,",
        "13,Glen,Mrs Dash Garlic,,",
        "14,Glen,Mrs Dash Lime,,",
      ],
      "sans, nuts, acme, cookies, milk, excludes, brook, free, soy, cole, zero, dale, with, "
        + "out, elm, cherry, fern, cola, sugar, lime, garlic, glen, mrs, dash",
    )
    expect outcome.result == summary(14, changed: 14)
    expect outcome.heard == [
      "0000000000001 sans nuts. acme. cookies",
      "0000000000002 sans milk. acme. cookies",
      "0000000000003 excludes nuts. brook. cookies",
      "0000000000004 excludes milk. brook. cookies",
      "0000000000005 cookies free, nuts, soy. cole",
      "0000000000006 cookies free, milk, soy. cole",
      "0000000000007 zero soy, nuts. dale. cookies",
      "0000000000008 zero soy, milk. dale. cookies",
      "0000000000009 with out nuts. elm. cookies",
      "0000000000010 with out milk. elm. cookies",
      "0000000000011 cherry. fern. cola zero sugar",
      "0000000000012 lime. fern. cola zero sugar",
      "0000000000013 garlic. glen. mrs dash",
      "0000000000014 lime. glen. mrs dash",
    ]
  })
}

test "a no that answers an allergen is heard with it, unlike that of No. 5" with scenarios {
  with_tool(() => {
    outcome = write_and_read(
      [
        "1,Acme,Cookies (Nuts: No) 12 pk,,",
        "2,Acme,Cookies (Milk: No) 12 pk,,",
        "3,Brook,Cookies Nuts: No Milk: Yes,,",
        "4,Brook,Cookies Soy - No / Milk - Yes,,",
        "5,Cole,Pasta Spinach No. 5,,",
        "6,Cole,Pasta Tomato No. 5,,",
      ],
      "acme, brook, cole, cookies, five, milk, no, nuts, pack, pasta, slash, soy, spinach, tomato, "
        + "twelve, yes",
    )
    expect outcome.result == summary(6, changed: 6)
    expect outcome.heard == [
      "0000000000001 cookies, nuts, no, twelve pack. acme",
      "0000000000002 cookies, milk, no, twelve pack. acme",
      "0000000000003 cookies nuts, no milk, yes. brook",
      "0000000000004 cookies soy, no slash milk, yes. brook",
      "0000000000005 spinach. cole. pasta, no. five",
      "0000000000006 tomato. cole. pasta, no. five",
    ]
  })
}

test "a footnote's star is said, and parts no denial" with scenarios {
  with_tool(() => {
    outcome = write_and_read(
      [
        "7,Dale,Cookies Zero* Nuts,,",
        "8,Dale,Cookies Zero* Milk,,",
        "9,Elm,Cookies Free* From Nuts,,",
        "10,Elm,Cookies Free* From Milk,,",
        `11,Fern,"Cookies No Added Sugar*, Nuts",,`,
        `12,Fern,"Cookies No Added Sugar*, Milk",,`,
        "13,Glen,Cola Zero Sugar* Cherry,,",
        "14,Glen,Cola Zero Sugar* Lime,,",
      ],
      "added, cherry, cola, cookies, dale, elm, fern, free, from, glen, lime, milk, no, nuts, "
        + "star, sugar, zero",
    )
    expect outcome.result == summary(8, changed: 8)
    expect outcome.heard == [
      "0000000000007 zero star nuts. dale. cookies",
      "0000000000008 zero star milk. dale. cookies",
      "0000000000009 cookies free star from nuts. elm",
      "0000000000010 cookies free star from milk. elm",
      "0000000000011 no added sugar star, nuts. fern. cookies",
      "0000000000012 no added sugar star, milk. fern. cookies",
      "0000000000013 cherry. glen. cola zero sugar star",
      "0000000000014 lime. glen. cola zero sugar star",
    ]
  })
}
