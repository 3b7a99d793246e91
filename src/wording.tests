import sim
import ./proofreading
import ./samples { worded }

test "punctuation is a pause, and quotes and trademarks are silent" {
  expect worded("Contains: MILK (cow's). Nut-free") == "contains, milk, cows. nut free"
  expect worded("“Acme”® soup - hot\nand thick") == "acme soup, hot. and thick"
  expect worded(" - ") == ""
}

test "symbols are named, and one with no name is kept" {
  expect worded("M&M's milk/egg <5") == "m and ms milk slash egg less than five"
  expect worded("Contains 🥜") == "contains 🥜"
}

table Fragment | text: Str {
  letters      | "nut"
  accented     | "é"
  blank        | " "
  hyphen       | "-"
  apostrophe   | "'"
  period       | "."
  line         | "\n"
  bracket      | "("
  quote        | "\""
}

test "no letter is lost, whatever the punctuation" (fragments: List<Fragment>) {
  text = fragments.map(fragment => fragment.text).join("")
  letters = fragments.filter(each => each is :letters | :accented).map(each => each.text)
  expect words_of(terms(text)).join("") == letters.join("")
}

// These are all of Unicode's line breaks.
test "every kind of line break is worded alike" (lines: List<List<Fragment>>, context: Context) {
  texts = lines.map(line => line.map(fragment => fragment.text).join("")) + ["w/", "5", "-5"]
  for ending in ["\r", "\r\n", "\u{b}", "\u{c}", "\u{85}", "\u{2028}", "\u{2029}"] {
    expect terms(texts.join(ending), context) == terms(texts.join("\n"), context)
  }
}

table ShortForm | written: Str | in_full: Str {
  w_o           | "w/o"        | "without"
  w_o_upper     | "W/O"        | "without"
  w_out         | "w/out"      | "without"
  w_out_mixed   | "W/Out"      | "without"
  w             | "w/ "        | "with "
  w_upper       | "W/\u{a0}"   | "with "
}

// Anything but a letter, a digit or a slash may stand next to a short form, though an apostrophe
// that has a letter after it may not follow one.
const boundaries = " \n-–,.;:()[]'’\"“%&*+_®".char_list()

test "a short form is worded as if it were written out, whatever is around it" (
  before: Text,
  form: ShortForm,
  after: Text,
  context: Context,
) {
  start = "{before}{sim.one_of(boundaries)}"
  starts_word = tokens.split(after) is [:word(_), ..]
  endings =
    boundaries.filter(c => not (c is '\'' | '’' and starts_word and form.in_full == "without"))
  end = "{sim.one_of(endings)}{after}"
  for (left, right) in [("", ""), (start[..], ""), ("", end[..]), (start[..], end[..])] {
    expect terms("{left}{form.written}{right}", context)
      == terms("{left}{form.in_full}{right}", context)
  }
}

test "a letter, a digit or a slash next to a short form keeps it as it's written" {
  neighbor = each("a", "É", "q\u{301}", "5", "/", "\u{2044}")
  form = each(ShortForm.all)
  expect not worded("{neighbor}{form.written}").contains("with")
  if form.in_full == "without" {
    expect worded("{form.written}{neighbor}").starts_with("w slash o")
  }
}

test "an apostrophe and a letter after w/o or w/out keep it as it's written" {
  mark = each("'", "’")
  expect worded("w/O{mark}Brien") == "w slash obrien"
  expect worded("W/OUT{mark}É") == "w slash outé"
  expect worded("{mark}w/o{mark} nuts") == "without nuts"
  expect worded("w/out{mark}5") == "without five"
  expect worded(each("w/o {mark}nuts{mark}", "w/o‘nuts{mark}")) == "without nuts"
  expect worded("w/ {mark}nuts{mark}") == "with nuts"
}

test "other uses of w and a slash are read out" {
  expect worded("w/oats, 5% w/w, w/ou") == "w slash oats, five percent w slash w, w slash ou"
  expect worded("w/2 dips w/(nuts) w/") == "w slash two dips w slash, nuts, w slash"
  expect worded(each("w/\nnuts", "w/\r\nnuts")) == "w slash. nuts"
}

test "a point between a colon and a digit is a decimal one" {
  expect worded(each("Alcohol:.5%", "Alcohol:“.5%”")) == "alcohol, zero point five percent"
}

test "two numbers in a row don't merge into one" {
  expect worded("20 5mg tablets") == "twenty, five milligrams tablets"
  expect worded("Twenty 5mg") == "twenty, five milligrams"
  expect worded("twenty five") == "twenty five"
}

test "in a name, a word that ends in figures and a fraction are each said as they would be alone" {
  word = each("A2", "Vitamin B12", "CoQ10", "É1,000", "X1", "Pack x1", "2 Max1", "2 Times1", "1lb4")
  for link in ["", " "] {
    for fraction in [" 1/2 Gal", "½ gal", "¾", " 3/8-1/2 lb"] {
      text = "{word}{link}{fraction}"
      expect (text, worded(text)) == (text, "{worded(word)}, {worded(fraction)}")
      expect proofreading.is_said_in_full(text, terms(text), :name)
    }
  }

  expect worded("{word}-1/2 Gal") == "{worded(word)} dash one half gallon"
}

test "a mixed number may follow times, or any letter outside a name" {
  expect worded("{each("2x", "2 X", "2 pk x", "A ", "A-")}1 1/2").ends_with(" one and one half")
  expect worded("wt1 1/2", each(Context.quantity, Context.warning)) == "wt one and one half"
}

test "any text can be worded" (text: Text, context: Context) {
  expect terms(text, context).all(term => term.words.size > 0 and not term.words.has(""))
}

test "the proofreader agrees on what each character is called, or that it's silent" {
  for code in 0x20..=0x3000 {
    text = "{Char.of(u32(code)) else panic("these are all characters")}"
    expect proofreading.is_said_in_full(text, terms(text), :name)
  }
}
