import ./samples { glossary_of, name_entries }

// Puts each match of some written texts in brackets.
fn marked(text: Str, written: [Text]) -> Text {
  wordings = glossary_of(name_entries(written.map(each => "\"{each}\",,")))
  var spelled = Spelled(text)
  for each in find(wordings, :name, spelled) {
    spelled.spellings[each.span.start].insert(0, "[")
    spelled.spellings[each.span.end - 1].add("]")
  }

  spelled.text()
}

test "case, repeated spaces and the style of apostrophe are all that's ignored" {
  expect marked("BEN’S \t Whl\u{a0}Grn", ["Ben's Whl  grn"]) == "[ben's whl grn]"
  (text, written) =
    each(("bens", "ben's"), ("w/o", "without"), ("a-b", "a b"), ("a\nb", "a b"), ("é", "e"))
  expect marked(text, [written]) == text
  expect marked(written, [text]) == written
}

test "an entry only applies to its column" {
  column = each(Column.all)
  expect find(glossary_of("brand,a,b,"), column, Spelled("a")).is_empty() == (column is not :brand)
}

test "the leftmost match wins, and then the longest that splits nothing" {
  expect marked("Whl Grn Tea Whl Grns", ["Whl", "Grn", "Whl Grn", "Grn Tea Whl"])
    == "[whl grn] tea [whl] grns"
  expect marked("Size 1.5", ["Size", "Size 1", "Size 1."]) == "[size] 1.5"
}

test "a match may end where a word meets a number or a mark" {
  expect marked("1doz, 12 oz 1st", ["doz", "oz", "1st"]) == "1[doz], 12 [oz] [1st]"
  expect marked("Dr.Brook Choc-Chip w/OJ", ["Dr.", "Choc", "OJ"]) == "[dr.]brook [choc]-chip w/[oj]"
  expect marked("6-12 B-12 nut free. From", ["12", "free"]) == "6-[12] b-[12] nut [free]. from"
}

const wholes: List<Text> = ["1 1/2", "free from", "free-of", "no added sugar", "no added salt"]
  + ["free* from", "free*:", "no* added** sugar"]
  + tokens.words(
    "choc ben's 80's 21 1.5 .5 1,500 1/2 1-1/2 1½ -18 −18 w/ w/o w/out w.o. with-out free:"
  )

test "no match takes just part of a word, a number or a listed denial" {
  whole = wholes[each(0..wholes.size)]
  text = "q {whole} z"
  chars = text.char_list()
  for start in 0..chars.size {
    for end in start + 1..=chars.size {
      if not [start, end].any(at => 2 < at < chars.size - 2) { continue }
      written = chars[start..end].map(c => "{c}").join("")
      shown = marked(text, [written]) catch _ { continue }
      expect (written, shown) == (written, text)
    }
  }
}

test "a match may take a whole number or denial" {
  whole = wholes[each(0..wholes.size)]
  expect marked("q {whole} z", ["q {whole} z"]) == "[q {whole} z]"
}
