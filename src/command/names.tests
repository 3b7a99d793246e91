// How the words and amounts of a name are heard and moved.
import server/scenarios
import ../main { summary, with_tool, write_and_read }

test "a name's dash is only heard as to where a quantity's would be" with scenarios {
  with_tool(() => {
    outcome = write_and_read(
      [
        "1,Acme,Water 24-16.9 fl oz,,",
        "2,Brook,Cola 12pk-12oz,,",
        "3,Cole,Beef 80-20,1/2-3/4 lb,",
        "4,Dale,Formula 6-12 months,500g-1kg,",
        "5,Elm,Soup,#10 can,Contains: -2% milk",
        "6,Fern,Fish,1-1 1/2 lb,Contains fish -2% soy. Keep at -18°C",
        "7,Glen,Cola 6-12 fl oz,,",
        "8,Hill,Rice,500 g +/-5%,",
      ],
      "acme, water, twenty, four, dash, sixteen, point, nine, fluid, ounces, brook, cola, "
        + "twelve, pack, cole, beef, eighty, one, half, to, three, quarters, pound, dale, "
        + "formula, six, months, five, hundred, grams, kilogram, elm, soup, number, ten, can, "
        + "allergy, warning, contains, two, percent, milk, fern, fish, and, pounds, soy, keep, "
        + "at, minus, eighteen, degrees, glen, hill, rice, plus, slash",
    )
    expect outcome.result == summary(8, changed: 8, old_warnings_missed: 2)
    expect outcome.heard == [
      "0000000000001 acme. water twenty four dash sixteen point nine fluid ounces",
      "0000000000002 brook. cola twelve pack dash twelve ounces",
      "0000000000003 cole. beef eighty dash twenty. one half to three quarters pound",
      "0000000000004 dale. formula six to twelve months. five hundred grams to one kilogram",
      "0000000000005 elm. soup. number ten can. allergy warning, contains, two percent milk",
      "0000000000006 fern. fish. one to one and one half pounds. allergy warning, contains fish, two percent soy. keep at minus eighteen degrees c",
      "0000000000007 glen. cola six dash twelve fluid ounces",
      "0000000000008 hill. rice. five hundred grams plus slash minus five percent",
    ]
  })
}

test "a figure that ends a word isn't added to the fraction after it" with scenarios {
  with_tool(() => {
    outcome = write_and_read(
      ["1,A2,A2 1/2 Gal Whole Milk,,", "10,Elm,Milk 2x1 1/2 Gal,,"],
      "and, elm, gallon, gallons, half, milk, one, times, two, whole",
    )
    expect outcome.result == summary(2, changed: 2)
    expect outcome.heard == [
      "0000000000001 a two. one half gallon whole milk",
      "0000000000010 elm. milk two times one and one half gallons",
    ]
  })
}

test "an amount in a name leads whole" with scenarios {
  with_tool(() => {
    outcome = write_and_read(
      [
        "2,Acme,Ham 1 lb. 4 oz,,",
        "3,Acme,Ham 1 lb. 8 oz,,",
        `4,Brook,"Probiotic, 10 Billion",,`,
        `5,Brook,"Probiotic, 50 Billion",,`,
        `6,Cole,"Formula, 6 - 12 Months",,`,
        `7,Cole,"Formula, 0 - 6 Months",,`,
        `8,Dale,"Cola, 12 Fluid Ounces",,`,
        `9,Dale,"Cola, 20 Fluid Ounces",,`,
      ],
      "acme, billion, brook, cola, cole, dale, eight, fifty, fluid, formula, four, ham, months, "
        + "one, ounces, pound, probiotic, six, ten, twelve, twenty, zero",
    )
    expect outcome.result == summary(8, changed: 8)
    expect outcome.heard == [
      "0000000000002 one pound. four ounces. acme. ham",
      "0000000000003 one pound. eight ounces. acme. ham",
      "0000000000004 ten billion. brook. probiotic",
      "0000000000005 fifty billion. brook. probiotic",
      "0000000000006 six, twelve months. cole. formula",
      "0000000000007 zero, six months. cole. formula",
      "0000000000008 twelve fluid ounces. dale. cola",
      "0000000000009 twenty fluid ounces. dale. cola",
    ]
  })
}

test "phrases are chosen to spell the least, and no move makes two names alike" with scenarios {
  with_tool(() => {
    outcome = write_and_read(
      [
        "7,,Chocolate Drink,,",
        "1,Acme,Peanut Butter Cups,,",
        "2,Brook,Crème Soup,,",
        "3,Cole,Pie,,\"Contains peanut\nFree from milk\"",
        "4,Cole,Pie,,",
        "5,,Milk Chocolate Drink,,",
        "6,,Chocolate Milk Drink,,",
      ],
      "acme, allergy warning, brook, butter cups, chocolate, cole, contains, drink, free from, "
        + "milk, peanut, peanut butter, peanut free, pie, soup",
    )
    expect outcome.result == summary(7, changed: 3, old_warnings_missed: 1, to_record: 1)
    expect outcome.heard == [
      "0000000000001 acme. peanut butter cups",
      "0000000000002 brook. c r e m e, soup",
      "0000000000003 allergy warning, contains peanut. free from milk. cole. pie",
      "0000000000004 cole. pie",
      "0000000000005 milk chocolate drink",
      "0000000000006 chocolate milk drink",
      "0000000000007 chocolate drink",
    ]
  })
}
