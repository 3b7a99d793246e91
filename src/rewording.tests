import ./samples { listed, listed_with }
import ./sheet { Mistake }
import ./wording { words_of }

const entries = """
  brand,Dr.,doctor,
  brand,Choc,chocolate,
  brand,chocolate,cocoa,
  brand,Fr,free,
  brand,OJ,o j,
  brand,1st,first,
  quantity,doz,dozen,
  quantity,btls,bottles,
  quantity,z,oz,
  quantity,pkg,ct,
  """

test "a brand is heard as if the spoken words had been written, and isn't looked up again" {
  (written, spoken) = each(
    ("Dr. Brook", "doctor Brook"),
    ("Dr.Brook", "doctor Brook"),
    ("Dr.Choc2Go", "doctor chocolate 2Go"),
    ("A1st (Choc-Chip)", "A first (chocolate-Chip)"),
    ("Fr: nuts", "free: nuts"),
  )
  expect listed_with(entries, "1,{written},Pie,,")[0].wording
    == listed("1,{spoken},Pie,,")[0].wording
}

test "a spoken word doesn't merge with what's beside it" {
  expect words_of(listed_with(entries, "1,w/OJ Dr.'s,Pie,,")[0].wording.brand)
    == ["w", "slash", "o", "j", "doctor", "s"]
}

test "a quantity's spoken words follow the rules for units and pairs" {
  (written, spoken) =
    each(("1doz", "1 dozen"), ("½doz", "½ dozen"), ("1z", "1 oz"), ("4-6 z", "4-6 oz"))
  expect listed_with(entries, "1,,Pie,{written},")[0].wording
    == listed("1,,Pie,{spoken},")[0].wording
}

test "a quantity is refused if it would be as written, or as spoken" {
  expect listed("1,,Pie,4-6 oz btls,\n2,,Pie,2 pkg-3 oz,\n3,,Pie,12-8 oz,").size == 3
  expect listed_with(
    entries,
    "1,,Pie,{each("4-6 oz btls", "2 pkg-3 oz", "12-8 z")},",
  ) fails Mistake { line: 2, .. }
}

test "an empty spoken leaves a name's words as they are" {
  row = "1,,Cola 6-12 fl oz w.o. 1.5% salt,,"
  expect words_of(listed_with("name,12 fl,,\nname,w.o. 1.5,,", row)[0].wording.name)
    == words_of(listed(row)[0].wording.name)
}

test "rewording the letters before a figure neither makes a mixed number nor parts one" {
  (written, heard) = each(
    ("Vit D3 1/2 Gal", "vitamin d three one half gallon"),
    ("A2 1/2 Gal", "a two one half gallon"),
    ("2x1 1/2 Gal", "two by one and one half gallons"),
  )
  all = listed_with("name,Vit D,vitamin d,\nname,A2,a two,\nname,x,by,", "1,,{written},,")
  expect words_of(all[0].wording.name).join(" ") == heard
}
