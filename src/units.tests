import ./proofreading
import ./samples { glossary_of, is_refused, pieces_of, worded }
import ./wording { terms }

test "the proofreader agrees on each spelling of each unit" {
  for spelling, _ in by_short_form {
    for text in ["1{spelling}", "2 {spelling}"] {
      expect proofreading.is_said_in_full(text, terms(text, :quantity), :quantity)
    }
  }
}

test "a pair, a name's amount and a glossary all know each rare way to write a volume" {
  unit = each("cc", "lts", "fz", "dl", "deciliters", "decilitre", "oz fl", "ounces fluid")
  expect worded("6-3 {unit}", :quantity).starts_with("six times three ")
  expect is_refused("2-3 {unit}")
  expect pieces_of("Jam, 2 {unit} - 5 cl") == "jam|{worded("2 {unit}")} five centiliters"
  expect glossary_of("quantity,{unit},cups,") fails _
}

test "a short unit's period is part of it, whether or not the unit is said in full" {
  expect not pieces_of("2 {each("ml", "mls", "cc", "dl", "lts", "fz", "oz fl")}. 5 cl").has('|')
  expect pieces_of("2 {each("litres", "deciliters", "kilo", "oz fluid")}. 5 cl").has('|')
}

test "a range takes a deciliter for no unit at all" {
  expect worded("2 dl-3 dl", :quantity) == "two dl three dl"
  expect is_refused("5 cl-2 dl")
}

test "a range takes oz fl for ounces" {
  expect worded("4 oz-6 oz fl", :quantity) == "four ounces to six ounces fl"
  expect not is_refused("4 oz-6 oz fl") and is_refused("4 fl oz-6 oz fl")
  expect worded("4 oz fl-6 oz fl", :quantity) == "four ounces fl six ounces fl"
}
