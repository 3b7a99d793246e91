// Minus signs, and the leading points that go by the same rules. ranges.tests has "to" and "dash".
import ./samples { worded }
import ./wording { terms, words_of }

test "a minus sign or a decimal point isn't lost after another mark" {
  expect worded("Store at ≤-18°C") == "store at at most minus eighteen degrees c"
  expect worded("Contains milk,.5% nuts") == "contains milk, zero point five percent nuts"
  expect worded("5g +/-1%", :quantity) == "five grams plus slash minus one percent"
}

test "a number is said the same after any mark that can't end a word or a number" {
  for mark in " \t([\{,;|•—<>≤≥~=+×*/@&$£€".chars {
    for quote in ["", "\"", "'", "“", "‘", "«"] {
      start = "nuts{mark}{quote}"
      for number in ["-18", "–2.5%", "-.5", "-½", ".5%", ".05 mg"] {
        expect (start, words_of(terms("{start}{number}")))
          == (start, words_of(terms(start) + terms(number)))
      }
    }
  }
}

test "a dash after a line break or a colon is a minus sign only in a temperature" {
  start = each("Contains\n", "Contains:\r\n", "Contains:")
  for number in ["-18°C", "–0.4 °F", ".5%"] {
    expect words_of(terms("{start}{number}")) == words_of(terms(start) + terms(number))
  }

  expect words_of(terms("{start}-2% milk")) == ["contains", "two", "percent", "milk"]
  expect worded("-E 220\n-2% milk") == "e two hundred twenty. two percent milk"
}

test "a dash after a word, an inch mark or another dash is no minus sign" {
  expect worded("B-12, 'B'-12") == "b twelve, b, twelve"
  expect worded(each("12\"-14\"", "12 ''-14 ''"), :quantity) == "twelve inches to fourteen inches"
  expect worded("3--4 lb", :quantity) == "three to four pounds"
}
