fn repeats(name: Str, brand: Str) -> Bool { is_repeated(wording.terms(brand), wording.terms(name)) }

test "a name repeats its brand if it starts with the same spoken words, whatever the pauses" {
  (name, brand) = each(
    ("Hillside Mustard", "Hillside"),
    ("SALT AND MILLERS - Crackers", "Salt & Miller's"),
    ("Fizz Up", "Fizz-Up"),
    ("(Dr) Brook-Cola", "Dr. Brook"),
    ("Twenty-One Grain", "21"),
    ("21 Grain", "Twenty, One"),
  )
  expect repeats(name, brand)
}

test "part of a brand, a later brand and no brand aren't repeats" {
  expect not repeats(each("Brook Trout", "Brook", "Farm Brook", "Eggs by Brook Farm"), "Brook Farm")
  expect not repeats("Rice", each("", "--"))
}

test "part of a word or a number doesn't count" {
  expect not repeats(each("Oatmeal", "Oat's Bar"), "Oat")
  expect not repeats(
    each("21 Grain", "20.5", "20,5", "20 1/2 oz", "20,000", "20's Mix", "20s", "Twenty-One Grain"),
    each("20", "Twenty"),
  )
  expect not repeats(each("1/2 Pint", "100", "One Hundred Grand"), "1")
  expect not repeats("One Hundred Ten", "100")
  expect not repeats("-18 Sorbet", "Minus")
}

test "a whole number counts, even with a unit or another number after it" {
  expect repeats(each("7Up", "7 oz", "7%", "7-11", "7 5 oz", "Seven Eleven"), "7")
  expect repeats(each("Twenty, One Grain", "Twenty 1 lb"), "20")
}
