import ./samples
import ./wording

fn heard(quantity: Str) -> Text {
  if wording.is_ambiguous(quantity) { return "refused" }
  wording.words_of(wording.terms(quantity, :quantity)).join(" ")
}

test "each pair in a cell has its own meaning" {
  expect heard("6-1-lb, 3-4lb or 2–1l")
    == "six times one pound three to four pounds or two times one liter"
  expect heard("6-1 lb or 1-2 l") == "refused"
}

test "a count is from 1 to 99, however it's written" {
  expect heard("1-1 lb") == "one times one pound"
  expect heard("006-05 oz") == "zero zero six times zero five ounces"
  expect heard(each("0-0 g", "100-1 g", "1,024-16 oz", "1,000-1000 g")) == "refused"
}

test "numbers are compared exactly, however long they are" {
  long = "9".repeat(30)
  expect heard("{long}8-{long}9 g").contains(" to ")
  expect heard(each("{long}9-{long}8 g", "{long}-{long} g", "{long}-1 g")) == "refused"
  expect heard("2-1.{long} g").contains(" times ")
}

test "containers make a range doubtful only if they come after it" {
  word = each("cans bottles jars cups bags bars boxes packs packets pouches".words().list())
  expect heard(each("4-6 oz {word}", "4-6 oz. (small {word.upper_ascii()})")) == "refused"
  expect heard("{word} 4-6 oz") == "{word} four to six ounces"
  expect heard("4-6 oz pecans") == "four to six ounces pecans"
}

test "the end of a decimal or a fraction doesn't start a pair" {
  start = each("1.5", ".5", "1/2", "1 1/2", "½")
  expect heard("{start}-2 l") == heard("{start} to 2 l")
  expect heard("{start}-2 l").ends_with(" to two liters")
}

test "a number after a slash starts neither a pair nor a range" {
  expect heard("{each("5/16", "1\u{2044}2", "1/1,000")}-2 l") == "refused"
}

test "a pair needs a whole or decimal number, and a weight or a volume" {
  end = each("8", "8 ct", "8 pk", "8 cm", "8%", "8 cans", "8 feet", "8 fl", "1 1/2 oz", "1½ l")
  expect heard("12-{end}") == "refused"
  expect heard("1-{end}") == "one to {heard(end)}"
}

test "a unit that's written with US, dry or wt still makes a pair" {
  expect heard("24-16.9 US FL OZ") == "twenty four times sixteen point nine us fl oz"
  expect heard("24-1.5 WT OZ") == "twenty four times one point five wt oz"
  expect heard("12-1 dry pint") == "twelve times one dry pint"
  expect heard("6-12 U.S. fl oz") == "refused"
}

test "a dash with a space beside it, or in another column, makes no multipack" {
  expect heard(each("24 - 2 l", "24- 2 l", "24 -2 l")) == "refused"
  expect wording.words_of(wording.terms("6-2 oz", :name)) == ["six", "dash", "two", "ounces"]
  expect wording.words_of(wording.terms("6-2 oz", :warning)) == ["six", "to", "two", "ounces"]
  expect samples.listed("1,6-12 fl oz,6-12 fl oz,,6-12 fl oz\n").size == 1
}
