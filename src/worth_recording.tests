import ./samples { listed, recorded }

fn ranked(rows: Str, phrases: Str) -> List<Text> {
  all = listed(rows)
  sheet(rank(all, announce.compose(all, recorded(phrases)))).lines()[1..].map(line => "{line}")
}

test "a warning's words come first, and then those with the most letters to sit through" {
  expect ranked(
    "1,,Yam yam tea,,Soy\n2,,Quinoa,,\n3,,Yam,,\n4,,Yam soy,,\n",
    "tea, allergy warning",
  ) == ["soy,2,1,6", "yam,3,0,9", "quinoa,1,0,6"]
}

test "the words that the command adds are listed too" {
  expect ranked("1,,Tea,2 g,Tea\n", "tea, allergy") == ["warning,1,1,7", "grams,1,0,5", "two,1,0,3"]
}

test "once the listed words are recorded, nothing is spelled" {
  rows = "1,Acme,Crème soup,1.5 l,<2% egg\n2,Acme,Leek soup,1 l,\n"
  words = ranked(rows, "").map(line => "{line.cut(',').0}")
  expect words.size == 16
  expect ranked(rows, words.join(",")) == []
}
