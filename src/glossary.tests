import ./samples { glossary_of }

fn expect_refusal(row: Str, message: Str) {
  expect glossary_of("name,Chkn,chicken,\n{row}\n") fails Mistake { line: 3, message }
}

test "an entry has its line, and its spoken words" {
  expect glossary_of("brand,Dr.,Doctor’s  Café,\n\nName,Vegan,\u{a0},Next\n").entries == [
    Entry { line: 2, column: :brand, written: "Dr.", spoken: ["doctors", "café"], keep: none },
    Entry { line: 4, column: :name, written: "Vegan", spoken: [], keep: :next },
  ]
}

test "an unknown column or keep is refused" {
  expect_refusal("{each("", "barcode")},a,b,", "column has to be brand, name, quantity or warning")
  expect_refusal("name,a,b,{each("both", "none")}", "keep has to be next, previous or empty")
}

test "a column can't have the same written text twice" {
  first = "name,Ben's w/o é,,\n"
  expect glossary_of("{first}name,BEN’S  W/O E\u{301},,next\n") fails Mistake {
    line: 3,
    message: "this written text is also on line 2",
  }

  other = each("name,Bens w/o é,,", "name,Ben's without é,,", "name,Ben,,", "brand,Ben's w/o é,no,")
  expect glossary_of("{first}{other}").entries.size == 2
}

test "written starts with a letter or a digit, and ends with one or a period" {
  for written in ["", ".5", "&", "'n", "½ off"] {
    expect_refusal("name,{written},a,", "written has to start with a letter or a digit")
  }

  for written in ["w/", "2%", "Bens'", "Free:"] {
    expect_refusal("name,{written},,", "written has to end with a letter, a digit or a period")
  }
}

test "spoken has only words" {
  expect_refusal(
    "name,a,\"{each("2", "½", "a-b", "a, b", "dr.", "w/o", "w/ a", "'n", "bens'", "a\nb", "🥜")}\",",
    "spoken can only have letters, spaces and apostrophes inside words",
  )
}

test "only a name's entry may have a keep, or nothing spoken" {
  column = each("brand", "quantity", "warning")
  expect_refusal(
    "{column},a,{each("", "\u{a0}", "\u{ad}")},",
    "spoken can only be empty for a name",
  )
  expect_refusal("{column},a,b,{each("next", "previous")}", "keep is only for a name")
}

const listed_denials: List<Text> = ["no added sugar", "free from", "free: soy"] + tokens.words(
  "no not never without w/o w/out w.o. with-out sans excludes excluding may zero free dairyfree "
    + "freefrom cannot can't don't doesn’t isn't aren't won't"
)

test "a listed denial can only be reworded as another" {
  column = each(Column.all).name
  spoken = each("no nuts", "nutfree", "zero")
  for denial in listed_denials {
    for written in ["{denial}", "Nut {denial} egg"] {
      expect_refusal("{column},{written},nut,", "written has a denial, so spoken needs one too")
    }

    expect glossary_of("name,{denial},,\nbrand,{denial},{spoken},\n").entries.size == 2
  }
}

test "a quantity's numbers and known units can't be reworded" {
  for word in tokens.words("two Twenty hundred half thirds quarter eighths point comma minus") {
    for row in [
      "quantity,a {word},b,",
      "quantity,a,b {word},",
      "quantity,a2,b,",
      "quantity,a½b,b,",
    ] {
      expect_refusal(row, "a quantity's entry can't have a figure or a word for a number")
    }
  }

  for unit in tokens.words("oz OZS ounces lb. g l litres cc dl fl ct pk a%b tin/kg") {
    expect_refusal("quantity,{unit},grams,", "a quantity's known unit can't be reworded")
  }

  accepted = "quantity,bakers' doz,dozen and a spare,\nquantity,grms,grams,\nname,2 oz,two ounces,"
  expect glossary_of(accepted).entries.size == 3
}
