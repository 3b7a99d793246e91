// How a quantity is heard, and which are refused.
import server/scenarios { read_file }
import ../main { refused, summary, with_tool, write_and_read }

fn expect_refusal(quantity: Str) {
  expect write_and_read(["1,Acme,Cola,{quantity},"], "acme").result == refused(
    "list:2: the quantity could be read in two ways, so write it like 1500 g, 0.5 l or 6 x 330 ml"
  )
  expect read_file("o/products.tsp") is none
}

test "a count, a dash and a size are heard as a multipack" with scenarios {
  with_tool(() => {
    outcome = write_and_read(
      [
        "1,Acme,Water,24-16.9 FL OZ,",
        "2,Brook,Cola,12-12 oz cans,",
        "3,Cole,Tea,6–.5 l,",
        "4,Dale,Rice,99-1 lb,",
      ],
      "acme, brook, cole, dale, water, cola, tea, rice, twenty, four, sixteen, point, nine, fluid, "
        + "ounces, twelve, cans, six, zero, five, liters, ninety, one, pound, times, to",
    )
    expect outcome.result == summary(4, changed: 4)
    expect outcome.heard == [
      "0000000000001 acme. water. twenty four times sixteen point nine fluid ounces",
      "0000000000002 brook. cola. twelve times twelve ounces cans",
      "0000000000003 cole. tea. six times zero point five liters",
      "0000000000004 dale. rice. ninety nine times one pound",
    ]
  })
}

test "other dashes in a quantity are heard as ranges and mixed numbers" with scenarios {
  with_tool(() => {
    outcome = write_and_read(
      [
        "1,Acme,Chicken,2-2.01 lb,",
        "2,Brook,Water,2-1/2 gal,",
        "3,Cole,Snacks,6-8 bars,",
        "4,Dale,Ham,1.5-2 lb,",
      ],
      "acme, brook, cole, dale, chicken, water, snacks, ham, two, point, zero, one, pounds, and, "
        + "half, gallons, six, eight, bars, five, times, to",
    )
    expect outcome.result == summary(4, changed: 4)
    expect outcome.heard == [
      "0000000000001 acme. chicken. two to two point zero one pounds",
      "0000000000002 brook. water. two and one half gallons",
      "0000000000003 cole. snacks. six to eight bars",
      "0000000000004 dale. ham. one point five to two pounds",
    ]
  })
}

test "a range has its to if its units are in full" with scenarios {
  with_tool(() => {
    outcome = write_and_read(
      ["1,Acme,Apricots,8 ounces-1 pound,", "2,Brook,Raisins,500 grams-750 grams,"],
      "acme, apricots, brook, eight, fifty, five, grams, hundred, one, ounces, pound, raisins, "
        + "seven, to",
    )
    expect outcome.result.exit_code == 0
    expect outcome.heard == [
      "0000000000001 acme. apricots. eight ounces to one pound",
      "0000000000002 brook. raisins. five hundred grams to seven hundred fifty grams",
    ]
  })
}

test "an amount may have a rare unit, a doubled apostrophe, thousands or a plural" with scenarios {
  with_tool(() => {
    outcome = write_and_read(
      [
        `1,Acme,"Cream, 2 dl. 5 cl",,`,
        `2,Acme,"Cream, 2 dl. 8 cl",,`,
        "3,Brook,Juice,6-3 dl,",
        "4,Cole,Soda,12-8 oz fl,",
        "5,Dale,Pizza,12'',",
        `6,Elm,Rice,"1,250.50 g",`,
        "7,Fern,Tea,80's,",
      ],
      "acme, brook, centiliters, cole, cream, dale, dl, eight, eighty, elm, fern, fifty, five, fl, "
        + "grams, hundred, inches, juice, one, ounces, pizza, point, rice, six, soda, tea, "
        + "thousand, three, times, twelve, two, zero",
    )
    expect outcome.result == summary(7, changed: 7)
    expect outcome.heard == [
      "0000000000001 two dl. five centiliters. acme. cream",
      "0000000000002 two dl. eight centiliters. acme. cream",
      "0000000000003 brook. juice. six times three dl",
      "0000000000004 cole. soda. twelve times eight ounces fl",
      "0000000000005 dale. pizza. twelve inches",
      "0000000000006 elm. rice. one thousand two hundred fifty point five zero grams",
      "0000000000007 fern. tea. eighty s",
    ]
  })
}

test "a quantity that may be a multipack or a range is refused" with scenarios {
  with_tool(
    () => expect_refusal(each("6-12 FL OZ CANS", "6-12 FL OZ", "4-6 oz Cups", "900-1.1 kg"))
  )
}

test "a rising pair of deciliters, or of ounces with fl after them, is refused" with scenarios {
  with_tool(() => expect_refusal(each("2-3 dl", "6-8 oz fl")))
}

test "a quantity whose range doesn't rise, or has a third number, is refused" with scenarios {
  with_tool(
    () => expect_refusal(
      each("12-8 ct", "24-16.9", "24-1 1/2 oz", "1–1/2 lb", "500g-250g", "4/6-12 oz", "4-6-4 oz")
    )
  )
}

test "a quantity whose range has spaces around its dash is refused" with scenarios {
  with_tool(() => expect_refusal(each("3 - 4 lb", "1/2 - 1 lb", "500g – 750g")))
}

test "a quantity with a dash from a fraction with no name to another is refused" with scenarios {
  with_tool(() => expect_refusal("5/16-1/2 in"))
}

test "a quantity with a minus sign, or a # for pounds, is refused" with scenarios {
  with_tool(() => expect_refusal(each("24 -2 l", "Net Wt -12 oz", "5#")))
}
