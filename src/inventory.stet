// The recordings that the scanner has.
import unicode
import ./legacy { Clip }
import ./sheet { Mistake }
import ./wording

// The file has 16 bits for a clip, and uses 0 for a pause.
pub type ClipNumber = u16 where it > 0

pub type Inventory {
  // Each clip's text is in lower case, with single spaces and no punctuation.
  pub readonly clips: List<Clip> = [],
  numbers: Map<Text, ClipNumber> = Map(),
  texts: Map<u16, Text> = Map(),
  // The first words of each phrase, so that a search knows when to stop.
  openings: Set<Text> = Set(),
}

pub fn parse(text: Str) -> Inventory {
  var inventory = Inventory {}
  sheet.each_row(text, ["number", "text"], (line, cells) => {
    number = parse_number(cells[0])
      else fail Mistake { line, message: "a clip's number is from 1 to 65535" }
    if inventory.texts.has(number) {
      fail Mistake { line, message: "clip {number} is listed twice" }
    }

    // 1664 may have been recorded as "sixteen sixty-four", which mustn't end up inside 21664.
    terms = wording.terms(cells[1])
    if terms.is_empty() or terms.any(term => term.is_number) {
      fail Mistake { line, message: "write the words that the clip says, with no digits" }
    }

    inventory.add(number, wording.words_of(terms))
  })

  inventory
}

fn parse_number(digits: Str) -> ClipNumber? { ClipNumber.of(try digits.parse_digits(10)) }

fn Inventory.add(edit self, number: ClipNumber, words: [Text]) {
  text = words.join(" ")
  @clips.push(Clip { number, text })
  @texts[number] = text
  if not @numbers.has(text) { @numbers[text] = number }
  for size in 1..words.size { @openings.add(words[..size].join(" ")) }
}

pub fn Inventory.clip_for(self, words: [Text]) -> ClipNumber? { @numbers.get(words.join(" ")) }

pub fn Inventory.text_of(self, number: u16) -> Str? { @texts.get(number) }

// Returns the size in words of each recording that `words` starts with, shortest first.
pub fn Inventory.phrase_sizes(self, words: [Text]) -> List<Int> {
  var sizes = List<Int>(), phrase = ""
  for at, word in words {
    phrase.add(word)
    if @numbers.has(phrase) { sizes.push(at + 1) }
    if not @openings.has(phrase) { break }
    phrase.push(' ')
  }

  sizes
}

// A character for which there's no clip, not even a plainer form's.
pub data Unspellable { character: Char }

// Returns the clips that spell a word. A letter such as é falls back on e if it isn't recorded.
pub fn Inventory.spell(self, word: Str) -> List<ClipNumber> {
  var clips = List<ClipNumber>()
  for character in word.chars {
    if @numbers.get("{character}") is some(clip) {
      clips.push(clip)
      continue
    }

    for letter in plain_letters(character).chars {
      clips.push(@numbers.get("{letter}") else fail Unspellable { character })
    }
  }

  clips
}

// Returns a Latin letter without its accent, and any other character as it is.
pub fn plain_letters(character: Char) -> Text {
  match character {
    'ß' => "ss"
    'æ' => "ae"
    'œ' => "oe"
    'ø' => "o"
    'ł' => "l"
    else => {
      base = unicode.nfd("{character}").bytes[0]
      if base.is_letter() { "{Char(base)}" } else { "{character}" }
    }
  }
}
