import ./samples { listed, punctuated, recorded }

// Each row is a brand, a name, a quantity and a warning.
fn ordered(rows: [Text]) -> List<Script> {
  scripts(listed(List.filled_by(rows.size, at => "{at},{rows[at]}\n").join("")), recorded(""))
}

fn said(rows: [Text]) -> List<Text> { ordered(rows).map(punctuated) }

test "the flavor leads, and the size too if there are several" {
  expect said(["Acme,Soup tomato,1 l,", "Acme,Soup tomato,2 l,", "Acme,Soup leek,3 l,Milk"]) == [
    "tomato. one liter. acme. soup",
    "tomato. two liters. acme. soup",
    "leek. acme. soup. three liters. allergy warning, milk",
  ]
}

test "different brands already start with what differs" {
  expect said(["Acme,Leek soup,,", "Best,Leek soup,,"]) == ["acme. leek soup", "best. leek soup"]
}

test "a warning leads, whole, if nothing else differs" {
  expect said(["Acme,Pie,,Contains milk. No nuts", "Acme,Pie,,"])
    == ["allergy warning, contains milk, no nuts. acme. pie", "acme. pie"]
}

test "there's a pause where a word was taken out" {
  expect said([",Fresh whole milk,,", ",Fresh goat milk,,"])
    == ["whole. fresh, milk", "goat. fresh, milk"]
}

test "words that are first already are left as they are" {
  expect said([",Leek soup,,", ",Pea soup,,"]) == ["leek soup", "pea soup"]
}

test "names with the same words keep their own punctuation" {
  expect said(["Acme,\"No, nuts pie\",1,", "Acme,No nuts pie,2,"])
    == ["one. acme. no, nuts pie", "two. acme. no nuts pie"]
}

test "words aren't moved if that makes two products alike" {
  expect said([",Milk chocolate drink,,", ",Chocolate milk drink,,", ",Chocolate drink,,"])
    == ["milk chocolate drink", "chocolate milk drink", "chocolate drink"]
}

table Sample | text: Str {
  red        | "red"
  hot        | "hot"
  tea        | "tea"
  pie        | "pie"
  denial     | "no"
  free       | "free"
  two        | "2"
}

data Row {
  is_branded: Bool,
  first: Sample,
  rest: List<Sample>,
  is_large: Bool,
  warning: List<Sample>,
}

fn spaced(samples: [Sample]) -> Text { samples.map(sample => sample.text).join(" ") }

fn Row.text(self) -> Text {
  brand = if @is_branded { "red" } else { "" }
  "{brand},{spaced([@first] + @rest)},{if @is_large { 2 } else { 1 }},{spaced(@warning)}"
}

test "reordering loses no word, parts no denial and makes no two products alike" (rows: List<Row>) {
  moved = ordered(rows.map(row => row.text())).map(each => script.words_of(each))
  alone = rows.map(row => script.words_of(ordered([row.text()])[0]))
  for a, row in rows {
    expect moved[a].sorted() == alone[a].sorted()
    name = words_of(wording.terms(spaced([row.first] + row.rest)))
    heard = moved[a].join(" ")
    if name.find("no") is some(at) { expect heard.contains(name[at..].join(" ")) }
    if name.find("free") is some(at) { expect heard.contains(name[..=at].join(" ")) }

    for b in 0..a {
      if alone[a] != alone[b] { expect moved[a] != moved[b] }
    }
  }
}

table LabelWord | written: Str | spoken: Str {
  nut           | "Nut"        | "nut"
  soy           | "Soy"        | "soy"
  bar           | "Bar"        | "bar"
  free          | "Free"       | "free"
  without       | "without"    | "without"
  w_o           | "w/o"        | "without"
  w_out         | "W/OUT"      | "without"
  w             | "w/ "        | "with"
  no            | "No"         | "no"
  negation      | "NOT"        | "not"
  from          | "from"       | "from"
  conjunction   | "and"        | "and"
  two           | "2"          | "two"
}

table Separator | text: Str {
  blank         | " "
  comma         | ", "
  period        | ". "
  dash          | " - "
  opening       | " ("
  closing       | ") "
  line          | " \n"
}

// A name as a label might have it, with any punctuation between its words.
data Label { parts: List<(LabelWord, Separator)> }

// The last word gives every name something in common with the others.
fn Label.row(self) -> Text {
  "Acme,\"{@parts.map(((word, after)) => "{word.written}{after.text}").join("")}Cookies\",,"
}

fn Label.words(self) -> List<Text> { @parts.map(((word, _)) => "{word.spoken}") + ["cookies"] }

// The sentences that are heard for each label, if they're all on one list.
fn announced(labels: [Label]) -> List<List<List<Text>>> {
  ordered(labels.map(label => label.row())).map(sentences => sentences.map(words_of))
}

test "a name is heard unbroken through each free, whatever else is listed" (labels: List<Label>) {
  for index, sentences in announced(labels) {
    name = labels[index].words()
    for at, word in name {
      if word == "free" {
        expect sentences.any(sentence => sentence.starts_with(name[..=at]))
      }
    }
  }
}

test "a name is heard unbroken from each without, in full or in short" (labels: List<Label>) {
  for index, sentences in announced(labels) {
    name = labels[index].words()
    for at, word in name {
      if word == "without" {
        expect sentences.any(sentence => sentence.ends_with(name[at..]))
      }
    }
  }
}

test "a name is heard unbroken from each no, not and free from" (labels: List<Label>) {
  for index, sentences in announced(labels) {
    name = labels[index].words()
    for at in 0..name.size {
      if name[at..] is ["no" | "not", ..] | ["free", "from", ..] {
        expect sentences.any(sentence => sentence.ends_with(name[at..]))
      }
    }
  }
}

test "no added sugar moves as one, and takes along a list that goes on from it" {
  expect said(["Acme,Jam no added sugar plum,,", "Acme,Jam plum,,"])
    == ["no added sugar. acme. jam, plum", "acme. jam plum"]
  expect said([`Acme,"Jam no added sugar, salt",,`, `Acme,"Jam no added sugar, fat",,`])
    == ["no added sugar, salt. acme. jam", "no added sugar, fat. acme. jam"]
}

test "a denial isn't left behind if it's part of a word, or comes last" {
  (name, heard) = each(
    ("Cookies *, Dairyfree", "cookies nut, dairyfree. acme"),
    ("Cookies FreeFrom *", "cookies freefrom nut. acme"),
    ("Cookies, doesn't contain *", "doesnt contain nut. acme. cookies"),
    ("Cookies (*: No)", "cookies, nut, no. acme"),
  )
  rows = ["nut", "egg"].map(food => "Acme,\"{name.replace("*", food)}\",,")
  expect said(rows)[0] == heard
}

// Whether the end of a name is heard unbroken, whichever of its words a similar name lacks.
fn is_heard_whole(end: Str) -> Bool {
  words = words_of(wording.terms(end))
  words.all(missing => {
    rival = words.filter(word => word != missing).join(" ")
    sentences = ordered(["Acme,\"Oat pie {end}\",,", "Acme,Oat pie {rival},,"])[0]
    sentences.any(sentence => words_of(sentence).ends_with(words))
  })
}

test "a name is heard unbroken from each other way to write without" {
  denial = each("sans", "excludes", "excluding", "w.o.", "with-out", "free:")
  for written in ["{denial}", denial.upper_ascii()] {
    for first in Separator.all {
      for second in Separator.all {
        end = "{written}{first.text}soy{second.text}tree nuts"
        expect (end, is_heard_whole(end)) == (end, true)
      }
    }
  }
}

test "zero keeps the next word, and the rest of the name just if a list goes on from there" {
  start = "{each("zero", "ZERO")}{each(Separator.all).text}soy"
  expect is_heard_whole(start)
  expect not is_heard_whole("{start} cherry")
  for link in [", ", " - ", " (", "/", " & ", " and ", " or ", " nor "] {
    expect is_heard_whole("{start}{link}tree nuts")
  }
}

test "a name is the same with its brand and without, whichever copy is heard" {
  expect said(["Acme,Acme Nut Free Bar,1 l,", "Acme,Nut Free Bar,2 l,"])
    == ["one liter. acme nut free bar", "two liters. acme. nut free bar"]
  expect said(["Acme,Acme: Pie,,Milk", "Acme,Pie,,"])
    == ["allergy warning, milk. acme. pie", "acme. pie"]
}

test "a repeated brand is heard once and whole, and so is each denial" (
  first: (LabelWord, Separator),
  second: (LabelWord, Separator)?,
  ends: List<Label>,
) {
  var start: List<(LabelWord, Separator)> = [first]
  if second is some(part) { start.push(part) }
  brand = start.map(((word, _)) => word.spoken).join(" ")
  labels = ends.map(end => Label { parts: start + end.parts })
  for index, sentences in ordered(labels.map(label => label.row().replace("Acme", brand))) {
    name = labels[index].words()
    heard = sentences.map(words_of)
    expect script.words_of(sentences).sorted() == name.sorted()
    expect heard.any(sentence => sentence.starts_with(name[..start.size]))
    for at, word in name {
      if word == "free" {
        expect heard.any(sentence => sentence.starts_with(name[..=at]))
      }

      if word is "no" | "not" | "without" {
        expect heard.any(sentence => sentence.ends_with(name[at..]))
      }
    }
  }
}
