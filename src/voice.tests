import ./samples { recorded }

// Shows each clip's text, and _ for each pause code.
fn played(phrases: Str, sentences: [Text]) -> Text {
  clips = recorded(phrases)
  speech = speak(clips, sentences.map(sentence => wording.terms(sentence)))
  speech.codes.map(code => "{clips.text_of(code) else "_"}").join("|")
}

test "a recorded phrase is preferred to its words" {
  expect played("ice, cream, ice cream", ["Ice cream"]) == "ice cream"
}

test "the longest phrase is passed over if it would leave a word to be spelled" {
  expect played("peanut, peanut butter, butter cups", ["Peanut butter cups"])
    == "peanut|butter cups"
}

test "a word with no recording is spelled between pauses" {
  expect played("red, tea", ["Red yam ube tea"]) == "red|_|y|a|m|_|u|b|e|_|tea"
  expect speak(recorded("tea"), [wording.terms("Yam tea")]).spelled == ["yam"]
}

test "a clip doesn't reach across a pause, and sentences have a long one between them" {
  expect played("no, nuts, no nuts", ["", "No, nuts", "", "no nuts"]) == "no|_|nuts|_|_|no nuts"
}

test "the end of a sentence in a warning doesn't sound like a comma" {
  expect played("milk, egg, nut, free", ["Milk, egg. Nut free"]) == "milk|_|egg|_|_|nut|free"
}

table Sample | text: Str {
  ab         | "ab"
  cde        | "cde"
  fghi       | "fghi"
}

// Tries every way to cut the words up, and returns the least letters spelled and phrases used.
fn least_cost(phrases: [Text], words: [Text]) -> (Int, Int) {
  if words.is_empty() { return (0, 0) }
  var costs = List<(Int, Int)>()
  for size in 1..=words.size {
    (letters, count) = least_cost(phrases, words[size..])
    if phrases.has(words[..size].join(" ")) { costs.push((letters, count + 1)) }
    if size == 1 { costs.push((letters + words[0].size, count + 1)) }
  }

  costs.min() else panic("a word can always be spelled")
}

type Samples = List<Sample> where it.size <= 8

test "no other choice of phrases spells less, or plays fewer clips" (
  said: Samples,
  runs: List<(u8, u8)>,
) {
  words = said.map(sample => "{sample.text}")
  phrases = runs.map(
    ((start, size)) => words.last_items(Int(start % 9)).first_items(Int(size % 4)).join(" ")
  )
  chosen = choose_phrases(recorded(phrases.join(",")), words)
  letters = chosen.filter(phrase => phrase.clip is none).sum(phrase => phrase.words.join("").size)
  expect (letters, chosen.size) == least_cost(phrases, words)
}

// The letters of some words, with _ for each pause code that has to come between them.
fn expected_sound(sentences: [List<Term>], spelled: [Text]) -> Text {
  var sound = "", follows_spelling = false
  for sentence in sentences {
    for at, term in sentence {
      is_spelled = spelled.has(term.words[0])
      if at == 0 or term.gap is :stop {
        sound.add("__")
      } else if term.gap is :pause or is_spelled or follows_spelling {
        sound.add("_")
      }

      sound.add(term.words[0])
      follows_spelling = is_spelled
    }
  }

  sound.trim_prefix("__")
}

// The check on every run ignores pauses, yet they're what shows which words a denial is about.
test "no pause is lost or added" (drawn: List<List<(Sample, Gap)>>) {
  sentences =
    drawn.map(sentence => sentence.map(((sample, gap)) => Term { words: [sample.text], gap }))
  clips = recorded("ab, cde, ab cde, cde ab ab")
  heard = speak(clips, sentences).codes.map(code => "{clips.text_of(code) else "_"}").join("")
  expect heard.replace(" ", "") == expected_sound(sentences, ["fghi"])
}
