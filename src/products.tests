import ./proofreading
import ./samples { listed }

test "products come in order of barcode, with their words" {
  all = listed("20,Acme,Soup,1 l,\"Milk, egg\"\n10,,Tea,,\n")
  expect all.map(product => (Int(product.barcode), product.line)) == [(10, 3), (20, 2)]
  expect wording.words_of(all[1].wording.quantity) == ["one", "liter"]
  expect wording.words_of(all[1].wording.warning) == ["milk", "egg"]
}

test "leading zeros don't make a different barcode" {
  expect listed("012,,Tea,,\n12,,Tea,,Nuts\n") fails Mistake {
    line: 3,
    message: "this barcode is also on line 2",
  }
}

test "a barcode has to be a number of up to 14 digits" {
  expect listed("99999999999999,,Tea,,\n").size == 1
  expect listed(
    "{each("", "-1", "4.00638E+11", "100000000000000", "99999999999999999999")},,Tea,,\n"
  ) fails Mistake { line: 2, message: "a barcode has 1 to 14 digits" }
}

test "a product is refused if it can't be said truly" {
  expect listed(each("1,Acme,--,,\n", "1,,Tea,,!!\n", "1,,Tea,\"1,5 l\",\n")) fails Mistake {
    line: 2,
    ..,
  }
}

fn in_every_column(text: Str) -> Wording {
  Description { brand: text, name: text, quantity: text, warning: text }.wording()
}

const percentages = "2%|2 %|0.5%|.5%|0,5%|1,000%|½%|1/2%|1 1/2%|1-1/2 %".split('|').list()

test "a warning's bullet before a percentage is heard as if a space followed it" {
  start = each("", "Contains: ", "fish\t", "fish,\u{a0}", "fish\n ", "5% ", "E 220 ", "( ")
  dash = each("-", "–")
  for number in percentages {
    text = "{start}{dash}{number} milk"
    spoken = in_every_column(text)
    expect spoken.warning == in_every_column("{start}{dash} {number} milk").warning
    expect proofreading.is_said_in_full(text, spoken.warning, :warning)
    expect wording.words_of(spoken.name).has("minus")
  }
}

test "a warning's other minus signs are said" {
  text =
    each("at -18°C", "-2 g", "-2 milk 5%", "(-2%)", "≤-2%", "milk,-2%", "+/-2%", `"-2%"`, "−2%")
  expect wording.words_of(in_every_column(text).warning).has("minus")
}

test "a brand's dashes are heard as a name's are, but a warning's aren't" {
  spoken = in_every_column("80-20, 3 - 5")
  expect wording.words_of(spoken.brand) == ["eighty", "dash", "twenty", "three", "five"]
  expect wording.words_of(spoken.warning) == ["eighty", "to", "twenty", "three", "five"]
}
