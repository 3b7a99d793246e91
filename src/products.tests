import ./samples { listed }

test "products come in order of barcode, with their words" {
  all = listed("20,Acme,Soup,1 l,\"Milk, egg\"\n10,,Tea,,\n")
  expect all.map(product => (Int(product.barcode), product.line)) == [(10, 3), (20, 2)]
  expect wording.words_of(all[1].wording.quantity) == ["one", "liter"]
  expect wording.words_of(all[1].wording.warning) == ["milk", "egg"]
}

test "leading zeros don't make a different barcode" {
  expect listed("012,,Tea,,\n12,,Tea,,Nuts\n") fails Mistake {
    line: 3,
    message: "this barcode is also on line 2",
  }
}

test "a barcode has to be a number of up to 14 digits" {
  expect listed("99999999999999,,Tea,,\n").size == 1
  expect listed(
    "{each("", "-1", "4.00638E+11", "100000000000000", "99999999999999999999")},,Tea,,\n"
  ) fails Mistake { line: 2, message: "a barcode has 1 to 14 digits" }
}

test "a product is refused if it can't be said truly" {
  expect listed(each("1,Acme,--,,\n", "1,,Tea,,!!\n", "1,,Tea,\"1,5 l\",\n")) fails Mistake {
    line: 2,
    ..,
  }
}
