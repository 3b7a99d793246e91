test "a spelling keeps apostrophes and short forms, but not case or repeated spaces" {
  expect Spelled("Ben’s \t\u{a0}CRE\u{300}ME W/O 12x").spellings
    == ["ben's", " ", "crème", " ", "w/o", " ", "12", "x"]
}

const fragments: List<Text> =
  words("w w/ w/o w/out o É \u{301} \u{ad} ' ’ / 1 ½ . 🥜") + [" ", "\t", "\r"]

test "each word's spelling is that word, and nothing more" (picks: List<u8>) {
  spelled = Spelled(picks.map(pick => fragments[Int(pick) % fragments.size]).join(""))
  for at, token in spelled.tokens {
    if token is :word(_) { expect split("{spelled.spellings[at]} ") == [token, :space] }
  }
}

test "any text has a spelling for each token" (text: Text) {
  expect Spelled(text).spellings.size == split(text).size
}

test "an accent that a soft hyphen parts from its letter is the same when it's read again" {
  spelled = Spelled("w\u{ad}\u{301}")
  expect split(spelled.text()) == spelled.tokens
}
