// How an allergy warning is heard.
import server/scenarios { read_file }
import ../main { summary, with_tool, write_and_read }

test "w/o in a warning is spelled and listed as without" with scenarios {
  with_tool(() => {
    outcome = write_and_read(
      ["1,Acme,Cookies,,Made w/o milk"],
      "acme, cookies, allergy, warning, made, milk, slash",
    )
    expect outcome.result == summary(1, changed: 1, old_warnings_missed: 1, to_record: 1)
    expect outcome.heard
      == ["0000000000001 acme. cookies. allergy warning, made, w i t h o u t, milk"]
    expect read_file("o/to-record.csv") == "\u{feff}word,products,warnings,letters\nwithout,1,1,7\n"
  })
}

test "a recorded phrase doesn't join two lines of a warning" with scenarios {
  with_tool(() => {
    outcome = write_and_read(
      ["1,,Pie,,\"Contains peanut\rFree from milk\""],
      "pie, allergy warning, contains, peanut, peanut free, free, from, milk",
    )
    expect outcome.result.exit_code == 0
    expect outcome.heard == ["0000000000001 pie. allergy warning, contains peanut. free from milk"]
  })
}

test "a bullet before a percentage in a warning isn't heard as minus" with scenarios {
  with_tool(() => {
    outcome = write_and_read(
      ["1,,Soup,,Contains: -2% milk"],
      "soup, allergy warning, contains, minus, two, percent, milk",
    )
    expect outcome.result.exit_code == 0
    expect outcome.heard == ["0000000000001 soup. allergy warning, contains, two percent milk"]
  })
}

test "a warning's list of additives isn't heard as one number" with scenarios {
  with_tool(() => {
    outcome = write_and_read(
      [
        `1,Acme,Apricots,,"Contains preservatives (220,223)"`,
        `3,Cole,Soda,6 pk - 330ml,"Contains E102,110,1422"`,
        `4,Dale,Coffee,1 pound-4 ounces,"Contains 1,500 mg caffeine"`,
        `5,Elm,Tonic,,"Affects 1 in 100,000"`,
      ],
      "acme, affects, allergy, apricots, caffeine, coffee, cole, contains, dale, elm, five, four, "
        + "hundred, in, milligrams, milliliters, one, ounces, pack, pound, preservatives, six, "
        + "soda, ten, thirty, thousand, three, tonic, twenty, two, warning",
    )
    expect outcome.result == summary(4, changed: 4, old_warnings_missed: 4)
    expect outcome.heard == [
      "0000000000001 acme. apricots. allergy warning, contains preservatives, two hundred twenty, two hundred twenty three",
      "0000000000003 cole. soda. six pack, three hundred thirty milliliters. allergy warning, contains e one hundred two, one hundred ten, one thousand four hundred twenty two",
      "0000000000004 dale. coffee. one pound four ounces. allergy warning, contains one thousand five hundred milligrams caffeine",
      "0000000000005 elm. tonic. allergy warning, affects one in one hundred thousand",
    ]
  })
}

test "a warning's range of E numbers has its to" with scenarios {
  with_tool(() => {
    outcome = write_and_read(
      ["2,Brook,Raisins,,Contains sulphites (E220-E228)"],
      "allergy, brook, contains, eight, hundred, raisins, sulphites, to, twenty, two, warning",
    )
    expect outcome.result.exit_code == 0
    expect outcome.heard == [
      "0000000000002 brook. raisins. allergy warning, contains sulphites, e two hundred twenty to e two hundred twenty eight",
    ]
  })
}
