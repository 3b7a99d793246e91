import sim
import ./proofreading
import ./quantities { Context }
import ./samples { is_refused, worded }
import ./wording { Term, terms, words_of }

// Numbers from the smallest up. Those in one row are equal.
const ascending: List<List<Text>> = [
  ["0", "0.00"],
  ["⅛", ".125"],
  ["1/4", "0.250"],
  ["0.3"],
  ["0.333333333333333333333333"],
  ["1/3", "⅓"],
  ["0.333333333333333333333334"],
  ["3/8", ".375"],
  ["1/2", "½", ".5"],
  ["⅝", "0.625"],
  ["2/3"],
  ["0.67"],
  ["3/4", ".75"],
  ["7/8", "0.875"],
  ["1", "01", "1.0"],
  ["1 1/2", "1-1/2", "1½", "1.5"],
  ["9"],
  ["10"],
  ["1,000", "1000"],
  ["99999999999999999999998"],
  ["99999999999999999999998⅛"],
  ["99999999999999999999999"],
]

test "a range in one unit is refused just if its second number isn't larger" {
  (first_unit, second_unit) = each(("", ""), ("", " ct"), ("g", " grams"))
  for low, firsts in ascending {
    for high, seconds in ascending {
      for first in firsts {
        for second in seconds {
          text = "{first}{first_unit}–{second}{second_unit}"
          expect (text, is_refused(text)) == (text, high <= low)
        }
      }
    }
  }
}

test "a range is refused if a dash or a slash joins it directly to a third number" {
  range = each("6-12", "6–12", "6.5-7", "6ct-12", "¼-¾")
  for third in ["9", "20", "2.5"] {
    for link in ["-", "–", "--", "/", "\u{2044}"] {
      for text in ["{third}{link}{range} ct", "{range}{link}{third} oz"] {
        expect (text, is_refused(text)) == (text, true)
      }
    }

    for text in ["{third} x {range} ct", "{third} oz/{range} ct", "{range} ct/{third} oz"] {
      expect (text, is_refused(text)) == (text, false)
    }
  }
}

test "a dash that isn't heard as to needn't rise, but can't lead from a unit to another thing" {
  expect not is_refused(each("12°-8°", "12m²-10m²", "12 to 8 ct", "12 bars-8 oz"))
  expect is_refused("10m²-6 rolls")
}

table worth(word: Str) -> F64? {
  "zero"   => 0.0
  "one"    => 1.0
  "two"    => 2.0
  "five"   => 5.0
  "twelve" => 12.0
  else     => none
}

// The number that a listener takes from a term, if it's one.
fn heard_value(term: Term) -> F64? {
  if term.words.has("comma") or term.words.count(word => word == "point") > 1 { return none }
  var value = 0.0, scale = 1.0
  for word in term.words {
    if word == "point" { scale = 0.1 }
    if word == "half" { value -= 0.5 }  // Its "one" has been counted.
    if worth(word) is some(number) {
      value += number * scale
      if scale < 1.0 { scale /= 10.0 }
    }
  }

  value
}

fn is_heard_rising(first: Term, second: Term) -> Bool {
  is_in_pounds = [first, second].map(term => term.words.last() is some("pound" | "pounds"))
  if first.words.last() is some("ounce" | "ounces") and is_in_pounds[1] { return true }
  (is_in_pounds[1] or not is_in_pounds[0])
    and heard_value(first) is some(low)
    and heard_value(second) is some(high)
    and low < high
}

// Some numbers, with any units and marks between them. It never has the word "to".
fn any_cell() -> Text {
  var text = ""
  for _ in 0..2 + Sim.below(3) {
    if not text.is_empty() {
      text.add(sim.one_of(["-", "-", "-", "–", "--", ")-", "'-", "®-", "/", " ", ",", ".", " x "]))
    }

    text.add(sim.one_of(["0", "1", "2", "5", "12", "1.5", "1/2", "½"]))
    text.add(sim.one_of(["", "", "", " oz", "lb", " ct", "%"]))
  }

  text
}

fn expect_ranges_to_rise(text: Str, heard: [Term]) {
  for at, term in heard {
    if term.words == ["to"] {
      expect (text, is_heard_rising(heard[at - 1], heard[at + 1])) == (text, true)
    }
  }
}

test "a dash is only heard as to before a larger number or a larger unit" (_round: u8) {
  for _ in 0..50 {
    text = any_cell()
    expect_ranges_to_rise(text, terms(text, :name))
    if not is_refused(text) { expect_ranges_to_rise(text, terms(text, :quantity)) }
  }
}

const amounts =
  "2|12|16.9|½|1,5|6 ct|4 oz|24 oz|1 lb|6 fl oz|18 fl oz|12pk|80%|5'|6\"".split('|').list()

test "a name's dash is to just where a quantity's is, and is dash otherwise" {
  start = each("", "Cola ", "Cola,", "Cola btl.", "Size 4 (")
  end = each("", " cans", "/9")
  for first in amounts {
    for second in amounts + ["3 l", "500 g", "8 months"] {
      text = "{first}–{second}{end}"
      is_range = not is_refused(text) and words_of(terms(text, :quantity)).has("to")
      name = terms("{start}{text}", :name)
      said = words_of(name).filter(word => word is "to" | "dash").join(" ")
      expect (text, said) == (text, if is_range { "to" } else { "dash" })
      expect proofreading.is_said_in_full("{start}{text}", name, :name)
    }
  }
}

test "spaces around a dash get a quantity refused if it would be to without them" {
  (dash, spaced) = each(("-", " - "), ("–", " – "), ("-", "- "), ("--", " -- "), (".-", ". - "))
  start = each("", "6 pk - net ", "(")
  all = amounts + ["3/4", "1 1/2", "500g", "1kg", "8 ounces", "2 pounds", "9 fluid ounces"]
  for first in all {
    for second in all {
      closed = "{start}{first}{dash}{second}"
      is_range = not is_refused(closed) and words_of(terms(closed, :quantity)).has("to")

      // Any other is refused just if the two amounts would be with another pause between them.
      text = "{start}{first}{spaced}{second}"
      expect (text, is_refused(text)) == (text, is_range or is_refused("{start}{first}; {second}"))
    }
  }
}

test "a list of amounts with bullets isn't taken for a range" {
  expect not is_refused(each("- 500g\n- 750g", "500g: - 750g"))
}

test "a hyphen after a fraction is read as an en dash is, and so makes no mixed number" {
  slash = each("/", "\u{2044}")
  end = each("1/2 in", "¾ oz", "7/8")
  for bottom in 2..=32 {
    for top in 1..bottom {
      text = "{top}{slash}{bottom}-{end}"
      dashed = text.replace("-", "–")
      expect (text, is_refused(text)) == (text, is_refused(dashed))
      for context in Context.all {
        heard = terms(text, context)
        expect (text, heard) == (text, terms(dashed, context))
        expect proofreading.is_said_in_full(text, heard, context)
      }
    }
  }
}

test "a mixed number may follow a slash that makes no fraction" {
  expect not is_refused(each("6/1-1/2 lb", "2 oz/5-1/2 in"))
}

test "a hyphen before a fraction with no name may or may not be a range" {
  expect is_refused(each("1-5/16 oz", "1-1\u{2044}2 lb", "2 x 1-3/16\"", "10-12/100g"))
  expect is_refused(each("1/16-3/16 oz", "1.5-2/100g"))
  expect not is_refused(each("1-1/2 lb", "16-20/lb", "1 and 5/16 oz"))
}

test "a dash after a unit isn't taken for a range if what follows is another thing" {
  expect is_refused(each("1 lb-4 oz", "1 LB.-4 OZ.", "12 pk-12 oz", "330ml-6 bottles", `5'-6"`))
}

// Roughly how much of its kind each unit is.
table SizedUnit | short: Str | in_full: Str   | kind: Str   | size: Int {
  microgram     | "mcg"      | "micrograms"   | "metric g"  | 1
  milligram     | "mg"       | "milligrams"   | "metric g"  | 1000
  gram          | "g"        | "gms"          | "metric g"  | 1_000_000
  kilogram      | "KG"       | "kilos"        | "metric g"  | 1_000_000_000
  ounce         | "oz"       | "ounces"       | "US weight" | 1
  pound         | "lb"       | "Pounds"       | "US weight" | 16
  milliliter    | "ml"       | "mls"          | "metric l"  | 1
  centiliter    | "cl"       | "centilitres"  | "metric l"  | 10
  liter         | "L"        | "liter"        | "metric l"  | 1000
  fluid_ounce   | "fl oz"    | "fluid ounces" | "US volume" | 1
  pint          | "pt"       | "pints"        | "US volume" | 16
  quart         | "qt"       | "quarts"       | "US volume" | 32
  gallon        | "gal"      | "gallon"       | "US volume" | 128
  millimeter    | "mm"       | "millimeters"  | "metric m"  | 1
  centimeter    | "cm"       | "centimeters"  | "metric m"  | 10
  meter         | "m"        | "meters"       | "metric m"  | 1000
  inch          | "\""       | "inches"       | "US length" | 1
  foot          | "ft"       | "feet"         | "US length" | 12
  piece         | "pcs"      | "pieces"       | "piece"     | 1
  pack          | "pk"       | "pack"         | "pack"      | 1
  count         | "ct"       | "count"        | "count"     | 1
  percent       | "%"        | "percent"      | "percent"   | 1
}

test "a range goes from a unit only to the same one, or to a larger one of its kind" {
  for first in SizedUnit.all {
    for dash in ["-", "–", ".-", ")-", "--"] {
      start = "1½{first.short}{dash}"
      expect is_refused("{start}6") and is_refused("{start}6 bottles")
      for second in SizedUnit.all {
        is_range = first.kind == second.kind and first.size <= second.size
        for text in ["{start}2.5 {second.short}", "{start}3 {second.in_full}"] {
          expect (text, is_refused(text)) == (text, not is_range)
          if is_range { expect words_of(terms(text, :quantity)).has("to") }
        }
      }
    }
  }
}

fn has_to(text: Str, context: Context) -> Bool {
  words_of(terms(text, context)).has("to") and not (context is :quantity and is_refused(text))
}

test "a unit in full gives to just where its short form makes a range" {
  context = each(Context.all)
  link = each("-3", "–3", ")-3", "-1")
  for first in SizedUnit.all {
    for second in SizedUnit.all {
      for end in ["{link} {second.short}", "{link} {second.in_full}"] {
        text = "2 {first.in_full}{end}"

        // A warning's range needn't rise.
        is_range =
          has_to("2{first.short}{end}", :quantity) or (context is :warning and first == second)
        expect (text, has_to(text, context)) == (text, is_range)
        expect not is_refused(text) and not worded(text).contains("dash")
        expect proofreading.is_said_in_full(text, terms(text, context), context)
      }
    }
  }
}

test "so does each other way to write a unit in full" {
  unit = each("fl. ounces", "fluid oz", "litres", "metres", "centimetres", "microgrammes")
  expect has_to("2 {unit}-3 {unit}", each(Context.all))
}
