// Inputs and helpers that several modules' tests share.
import ./glossary { Glossary }
import ./inventory { Inventory }
import ./pieces
import ./products { Product }
import ./quantities { Context }
import ./refusals
import ./script { Script }
import ./tokens
import ./voice
import ./wording { words_of }

pub const list_header = "barcode,brand,name,quantity,warning\n"
pub const glossary_header = "column,written,spoken,keep\n"

// The letters are clips 1 to 26, and the phrases, which commas separate, start at 100.
pub fn clip_sheet(phrases: Str) -> Text {
  var sheet = "number,text\n"
  for at, letter in "abcdefghijklmnopqrstuvwxyz".char_list() { sheet.add("{at + 1},{letter}\n") }
  for at, phrase in phrases.split(',').list() {
    if not phrase.is_blank() { sheet.add("{at + 100},{phrase}\n") }
  }

  sheet
}

pub fn recorded(phrases: Str) -> Inventory { inventory.parse(clip_sheet(phrases)) }

pub fn glossary_of(rows: Str) -> Glossary { glossary.parse(glossary_header + rows) }

// The rows of a glossary whose entries are all for names, given their other three cells.
pub fn name_entries(entries: [Text]) -> Text { entries.map(entry => "name,{entry}\n").join("") }

pub fn listed(rows: Str) -> List<Product> { products.parse(list_header + rows) }

pub fn listed_with(entries: Str, rows: Str) -> List<Product> {
  products.parse(list_header + rows, glossary_of(entries))
}

pub fn is_refused(quantity: Str) -> Bool { refusals.reason(tokens.split(quantity)) is not none }

// The words for a text, with a period for a long pause and a comma for a short one.
pub fn worded(text: Str, context: Context = :name) -> Text {
  var shown = ""
  for term in wording.terms(text, context) {
    if not shown.is_empty() {
      shown.add(match term.gap {
        :stop => ". "
        :pause => ", "
        else => " "
      })
    }

    shown.add(term.words.join(" "))
  }

  shown
}

// Reads spoken words back into digits, knowing nothing of how they were made.
pub fn heard_amount(words: [Text]) -> Text {
  small = (
    "zero one two three four five six seven eight nine ten eleven twelve thirteen fourteen "
      + "fifteen sixteen seventeen eighteen nineteen"
  ).split(' ').map(word => "{word}")
  tens = "twenty thirty forty fifty sixty seventy eighty ninety".split(' ').map(word => "{word}")
  var total = 0, group = 0, places = ""
  for word in words {
    if small.find(word) is some(n) {
      if places.is_empty() { group += n } else { places.add_int(n) }
    } else if tens.find(word) is some(n) {
      group += 20 + 10 * n
    } else {
      match word {
        "point" => places = "."
        "hundred" => group *= 100
        "thousand" => total += replace(edit group, 0) * 1000
        "million" => total += replace(edit group, 0) * 1_000_000
        "billion" => total += replace(edit group, 0) * 1_000_000_000
        else => places.add(" {word}")
      }
    }
  }

  "{total + group}{places}"
}

// Shows a script, with a period between its sentences and a comma for any other pause.
pub fn punctuated(sentences: Script) -> Text {
  sentences
    .filter(sentence => not sentence.is_empty())
    .map(sentence => voice.clauses(sentence).map(clause => clause.words.join(" ")).join(", "))
    .join(". ")
}

// The pieces that a listed name may be moved in, with bars between them.
pub fn pieces_of(name: Str, entries: [Text] = [], phrases: Str = "") -> Text {
  all = listed_with(name_entries(entries), "1,,\"{name.replace("\"", "\"\"")}\",,")
  pieces.cut(all[0].wording.name, recorded(phrases))
    .map(piece => words_of(piece).join(" "))
    .join("|")
}

// Some of a name's text has to be heard unbroken, whatever else is on the list.
pub fn expect_never_parted(name: Str, part: Str) {
  moved = " {pieces_of(name).replace("|", " | ")} "
  words = " {words_of(wording.terms(part)).join(" ")} "
  expect moved.contains(words)
}
