import ./ordering
import ./samples { listed_with, name_entries, punctuated, recorded }

fn repeats(name: Str, brand: Str) -> Bool { is_repeated(wording.terms(brand), wording.terms(name)) }

test "a name repeats its brand if it starts with the same spoken words, whatever the pauses" {
  (name, brand) = each(
    ("Hillside Mustard", "Hillside"),
    ("SALT AND MILLERS - Crackers", "Salt & Miller's"),
    ("Fizz Up", "Fizz-Up"),
    ("(Dr) Brook-Cola", "Dr. Brook"),
    ("Twenty-One Grain", "21"),
    ("21 Grain", "Twenty, One"),
  )
  expect repeats(name, brand)
}

test "part of a brand, a later brand and no brand aren't repeats" {
  expect not repeats(each("Brook Trout", "Brook", "Farm Brook", "Eggs by Brook Farm"), "Brook Farm")
  expect not repeats("Rice", each("", "--"))
}

test "part of a word or a number doesn't count" {
  expect not repeats(each("Oatmeal", "Oat's Bar"), "Oat")
  expect not repeats(
    each("21 Grain", "20.5", "20,5", "20 1/2 oz", "20,000", "20's Mix", "20s", "Twenty-One Grain"),
    each("20", "Twenty"),
  )
  expect not repeats(each("1/2 Pint", "100", "One Hundred Grand"), "1")
  expect not repeats("One Hundred Ten", "100")
  expect not repeats("-18 Sorbet", "Minus")
}

test "a whole number counts, even with a unit or another number after it" {
  expect repeats(each("7Up", "7 oz", "7%", "7-11", "7 5 oz", "Seven Eleven"), "7")
  expect repeats(each("Twenty, One Grain", "Twenty 1 lb"), "20")
}

// What's heard of one brand's names.
fn heard(brand: Str, names: [Text], entries: [Text] = []) -> List<Text> {
  rows = List.filled_by(names.size, at => "{at},\"{brand}\",\"{names[at]}\",,\n").join("")
  ordering.scripts(listed_with(name_entries(entries), rows), recorded("")).map(punctuated)
}

test "just one copy is left out, and the brand keeps its own pauses outside a number" {
  expect heard("Bon", ["Bon Bon Mix"]) == ["bon. bon mix"]
  expect heard("Brook Farm", ["Brook, Farm-Eggs"]) == ["brook farm. eggs"]
  expect heard("Fizz-Up", ["Fizz Up"]) == ["fizz up"]
  expect heard("365", ["365 Milk"]) == ["three hundred sixty five. milk"]
  expect heard("Twenty, One", ["21 Grain"]) == ["twenty one. grain"]
}

test "the name's copy is the one that's heard if a denial may be about it, or starts in it" {
  (brand, name, expected) = each(
    ("Nut", "Nut Free Bar", "nut free bar"),
    ("Almond", "Almond, Soy Free Bar", "almond, soy free bar"),
    ("Nuts", "Nuts: No", "nuts, no"),
    ("Oh No", "Oh No Nuts, Soy", "oh no nuts, soy"),
    ("No Added", "No Added Sugar Jam", "no added sugar jam"),
    ("Cola Zero", "Cola Zero Sugar", "cola zero sugar"),
    ("With", "With-out Nuts", "with out nuts"),
    ("Free", "Free: Nuts", "free, nuts"),
    ("Nut. Free", "Nut Free Bar", "nut free. bar"),
    ("No, Nuts", "No Nuts", "no nuts"),
    ("Non", "Non-Dairy Cream", "non dairy cream"),
  )
  expect heard(brand, [name]) == [expected]
}

test "a brand that's a number stays with its unit or its range" {
  expect heard("100", ["100% Juice"]) == ["one hundred percent juice"]
  expect heard("Stage 6", ["Stage 6-12 Months"]) == ["stage six to twelve months"]
  expect heard("80", ["80-20 Beef"]) == ["eighty dash twenty beef"]
}

test "the name's copy is the one that's heard if a glossary ties it" {
  entry = each("Acme,,next", "Style,,previous", "Acme Style,,")
  expect heard("Acme", ["Acme Style Pie"], [entry]) == ["acme style pie"]
  expect heard("Brook, Farm", ["BF Eggs"], ["BF,brook farm,"]) == ["brook farm. eggs"]
}

test "a brand that's said in the name moves whole" {
  expect heard("Big Cola Zero", ["Big Cola Zero Sugar Can", "Big Cola Zero Caffeine Can"])
    == ["big cola zero sugar can", "big cola zero caffeine can"]
  expect heard("Acme", ["Acme Nut Free Oat Bar", "Acme Nut Free Rye Bar"])
    == ["oat. acme nut free, bar", "rye. acme nut free, bar"]
}

test "a repeat doesn't make names similar, or tell them apart" {
  expect heard("Acme", ["Acme Mustard", "Acme Baked Beans"])
    == ["acme. mustard", "acme. baked beans"]
  expect heard("Acme", ["Acme Sugarfree Mint Gum", "Acme Sugarfree Plum Jam"])
    == ["acme sugarfree mint gum", "acme sugarfree plum jam"]
  expect heard("Acme", ["Acme Nut Free Oat Bar", "Nut Free Rye Bar"])
    == ["oat. acme nut free, bar", "rye. acme. nut free, bar"]
}

test "a name that's listed with its brand and without is only one rival" {
  start = each("Soft", "Nutfree")
  names = ["Red Oat Pie", "Red", "Oat", "Red Pie"].map(end => "{start} {end}")
  expect heard("Acme", names + ["Acme - {start} Oat"])[..4] == heard("Acme", names)
}

test "a name that's only its brand is similar to every other" {
  expect heard("Acme", ["Acme", "Acme Cherry", "Baked Beans", "Acme Plus"])
    == ["acme", "cherry. acme", "baked beans. acme", "plus. acme"]
  expect heard("Acme", ["Acme", "Acme Pea Soup", "Leek Soup"])
    == ["acme", "pea. acme. soup", "leek. acme. soup"]
}
