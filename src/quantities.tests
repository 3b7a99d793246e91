import ./samples { heard_amount, worded }
import ./wording { terms, words_of }

test "units are said in full, and agree with their number" {
  expect worded("415g", :quantity) == "four hundred fifteen grams"
  expect worded("1 L", :quantity) == "one liter"
  expect worded("1 lb 4 oz", :quantity) == "one pound four ounces"
  expect worded("16.9 fl. oz.", :quantity) == "sixteen point nine fluid ounces"
  expect worded("250µg ℮", :quantity) == "two hundred fifty micrograms"
  expect worded("12\"", :quantity) == "twelve inches"
  expect worded("80 tea bags", :quantity) == "eighty tea bags"
}

test "every decimal place is said" {
  expect worded("1.05kg", :quantity) == "one point zero five kilograms"
  expect worded("1.000 l", :quantity) == "one point zero zero zero liters"
  expect worded(".5 l", :quantity) == "zero point five liters"
  expect worded("1,250.5 g", :quantity) == "one thousand two hundred fifty point five grams"
}

test "fractions, multipacks and ranges" {
  expect worded("1/2 lb", :quantity) == "one half pound"
  expect worded(each("1 1/2 lb", "1-1/2 lb", "1½lb"), :quantity) == "one and one half pounds"
  expect worded("5/16 oz", :quantity) == "five slash sixteen ounces"
  expect worded(each("4x330ml", "4 × 330 ml", "4*330ml"), :quantity)
    == "four times three hundred thirty milliliters"
  expect worded("4x.5l", :quantity) == "four times zero point five liters"
  expect worded("200-250g", :quantity) == "two hundred to two hundred fifty grams"
}

test "numbers in prose keep their value, and a lone letter isn't taken for a unit" {
  expect worded("2% milk, <10mg/kg") == "two percent milk, less than ten milligrams slash kg"
  expect worded("3M size 2 L") == "three m size two l"
  expect worded("No.5 B12 7-Up") == "no. five b twelve, seven up"
  expect worded("Now...5% or (.5%)") == "now. five percent or, zero point five percent"
  expect worded("Keep at -18°") == "keep at minus eighteen degrees"
  expect worded("0,5 or 1/2/27") == "zero comma five or one slash two slash twenty seven"
}

type Digit = Int where 0 <= it <= 9

test "a listener writes down the amount that was listed" (
  whole: u32,
  places: List<Digit>,
  has_commas: Bool,
) {
  decimals = if places.is_empty() { "" } else { "." + places.map(digit => "{digit}").join("") }
  written = if has_commas { Int(whole).with_commas() } else { "{whole}" }
  expect heard_amount(words_of(terms("{written}{decimals}%", :quantity)))
    == "{whole}{decimals} percent"
}
