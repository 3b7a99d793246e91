fn shown(all: [Term]) -> Text {
  var text = ""
  for term in all {
    if not text.is_empty() {
      text.add(if term.gap is :pause { ", " } else { " " })
    }

    text.add(term.words.join(" "))
  }

  text
}

fn said(text: Str) -> Text { shown(terms(text)) }

test "punctuation is a pause, and quotes and trademarks are silent" {
  expect said("Contains: MILK (cow's). Nut-free") == "contains, milk, cows, nut free"
  expect said("“Acme”® soup - hot\nand thick") == "acme soup, hot, and thick"
  expect said(" - ") == ""
}

test "symbols are named, and one with no name is kept" {
  expect said("M&M's milk/egg <5") == "m and ms milk slash egg less than five"
  expect said("Contains 🥜") == "contains 🥜"
}

table Fragment | text: Str {
  letters      | "nut"
  accented     | "é"
  blank        | " "
  hyphen       | "-"
  apostrophe   | "'"
  period       | "."
  line         | "\n"
  bracket      | "("
  quote        | "\""
}

test "no letter is lost, whatever the punctuation" (fragments: List<Fragment>) {
  text = fragments.map(fragment => fragment.text).join("")
  letters = fragments.filter(each => each is :letters | :accented).map(each => each.text)
  expect words_of(terms(text)).join("") == letters.join("")
}
