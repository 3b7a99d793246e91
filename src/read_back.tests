import ./samples { listed, recorded }

fn accepts(barcode: u64, text: Str) -> Bool {
  all = listed("1,,Pâté,2 g,No nuts\n")
  is_faithful(all, announce.compose(all, recorded("")), [Transcript { barcode, text }])
}

test "a word may be played or spelled" {
  expect accepts(1, "pâté. two grams. allergy warning, no nuts")
  expect accepts(1, "p a t e. two grams. allergy warning, n o, nuts")
}

test "a lost word, a wrong amount or a wrong barcode is caught" {
  expect not accepts(1, "pâté. two grams. allergy warning, nuts")
  expect not accepts(1, "pâté. ten grams. allergy warning, no nuts")
  expect not accepts(2, "pâté. two grams. allergy warning, no nuts")
}
