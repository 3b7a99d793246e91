import ./samples { recorded }

// The words that each name leads with.
fn leads(names: [Text]) -> List<Text> {
  clips = recorded("")
  all = names.map(name => pieces.cut(wording.terms(name), clips))
  chosen = leading_pieces(all)
  List.filled_by(all.size, at => {
    var words = List<Text>()
    for index, piece in all[at] {
      if chosen[at][index] { words.extend(wording.words_of(piece)) }
    }

    words.join(" ")
  })
}

test "what differs leads, and what's shared doesn't" {
  expect leads(["Tuna chunks in brine", "Tuna chunks in oil"]) == ["in brine", "in oil"]
  expect leads(["Cola", "Diet cola"]) == ["", "diet"]
}

test "a name with nothing like it is left alone" {
  expect leads(["Salt and vinegar chips", "Fruit and nut bar", "Shampoo"]) == ["", "", ""]
  expect leads([]) == []
}

test "it may take more than one piece to rule out every rival" {
  expect leads(["Smoked back bacon", "Smoked streaky bacon", "Plain back bacon"])
    == ["smoked back", "streaky", "plain"]
}

test "neighbors that do the same job move together" {
  expect leads(["Thick chips sweet chili", "Thick chips sea salt"]) == ["sweet chili", "sea salt"]
}

test "a dash between numbers doesn't make names similar, and isn't the written word" {
  expect leads(["Beef 80-20", "Beef 9-3"]) == ["", ""]
  expect leads(["Dash garlic", "Dash lime"]) == ["garlic", "lime"]
  expect leads(["Spice dash", "Spice, 80-20"]) == ["dash", "eighty dash twenty"]
}

table Sample | text: Str {
  red        | "red"
  hot        | "hot"
  big        | "big"
  tea        | "tea"
  soup       | "soup"
  pie        | "pie"
}

test "the leading words rule out every similar name that any word could" (
  samples: List<List<Sample>>,
) {
  names = samples.map(name => name.map(sample => "{sample.text}"))
  for at, lead in leads(names.map(name => name.join(" "))) {
    own = Set.of(names[at])
    for name in names {
      other = Set.of(name)
      shared = own.intersection(other).size
      if shared > 0 and shared * 2 >= min(own.size, other.size) and shared < own.size {
        expect lead.words().any(word => not other.has(word))
      }
    }
  }
}
