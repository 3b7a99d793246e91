import ./samples { recorded }

test "a clip is found by its words, however they were written" {
  clips = recorded("May contain:, M&M's, may-contain")
  expect clips.clip_for(["may", "contain"]) == 100
  expect clips.text_of(101) == "m and ms"
  expect clips.clip_for(["may"]) is none
}

test "a clip listed with a short form says the word in full" {
  expect recorded("W/o nuts").clip_for(["without", "nuts"]) == 100
}

test "every recording that starts some words is found" {
  clips = recorded("ice, ice cream, ice cream sauce mix")
  expect clips.phrase_sizes(["ice", "cream", "sauce"]) == [1, 2]
  expect clips.phrase_sizes(["cream"]) == []
}

fn spelled(phrases: Str, word: Str) -> List<Int> {
  recorded(phrases).spell(word).map(clip => Int(clip))
}

test "an accent is spelled if it's recorded, and otherwise left off" {
  expect spelled("é", "café") == [3, 1, 6, 100]
  expect spelled("", "café") == [3, 1, 6, 5]
  expect spelled("", "maß") == [13, 1, 19, 19]
  expect spelled("", "a🥜") fails Unspellable { character: '🥜' }
}

// The check on every run takes accents off in the same way, so it can't see a slip here.
test "a letter that's more than an accent away from a plain one is spelled too" {
  expect spelled("", "æœøłñ") == spelled("", "aeoeoln")
}

test "a bad clip is refused" {
  row = each("0,zero", "65536,big", "x,ex", "1,again", "2,", "2,?", "2,500 g", "2,½")
  expect parse("number,text\n1,one\n{row}\n") fails Mistake { line: 3, .. }
}
