import ./samples { listed, recorded }

fn accepts(barcode: u64, text: Str) -> Bool {
  all = listed("1,,Pâté,2 g,No nuts\n")
  is_faithful(all, announce.compose(all, recorded("")), [Transcript { barcode, text }])
}

test "a word may be played or spelled" {
  expect accepts(1, "pâté. two grams. allergy warning, no nuts")
  expect accepts(1, "p a t e. two grams. allergy warning, n o, nuts")
}

test "a lost word, a wrong amount or a wrong barcode is caught" {
  expect not accepts(1, "pâté. two grams. allergy warning, nuts")
  expect not accepts(1, "pâté. ten grams. allergy warning, no nuts")
  expect not accepts(2, "pâté. two grams. allergy warning, no nuts")
}

// Acts as if a slip in the wording had turned one description into another.
fn accepts_wording(written: Str, worded: Str) -> Bool {
  all = [Product { ..listed("1,{written}\n")[0], wording: listed("1,{worded}\n")[0].wording }]
  announcements = announce.compose(all, recorded(""))
  text = script.words_of(announcements[0].script).join(" ")
  is_faithful(all, announcements, [Transcript { barcode: 1, text }])
}

test "a word or a digit that's lost before anything is composed is caught" {
  written = "Acme Ltd,No 5 tea,1.05 l,Not tree nuts"
  expect accepts_wording(written, written)
  lost = each("Ltd", "No ", "0", "1.05 l", "Not", "Not tree nuts")
  expect not accepts_wording(written, written.replace(lost, ""))
}

test "a transcript with the right letters in the wrong order, or none at all, is caught" {
  expect not accepts(1, "two grams. pâté. allergy warning, no nuts")
  all = listed("1,,Tea,,\n")
  expect not is_faithful(all, announce.compose(all, recorded("")), [])
}

test "a number that's changed as a quantity is reworded is caught" {
  spoken = each("1.5 dozen", "15 dozen", "1 dozen 5", "5.1 dozen", "dozen")
  description = listed("1,,Eggs,1.5doz,")[0].description
  product = Product { ..listed("1,,Eggs,{spoken},")[0], description }
  expect is_worded_in_full(product) == (spoken == "1.5 dozen")
}

test "a brand whose words are parted is caught" {
  all = listed("1,Brook Farm,Brook Farm Eggs,,\n")
  text = each("brook farm eggs", "brook eggs farm")
  composed = announce.compose(all, recorded(""))[0]
  announcement = Announcement { ..composed, script: [wording.terms(text)] }
  expect is_faithful(all, [announcement], [Transcript { barcode: 1, text }])
    == (text == "brook farm eggs")
}
