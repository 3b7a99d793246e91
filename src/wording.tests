import sim
import ./proofreading

fn shown(all: [Term]) -> Text {
  var text = ""
  for term in all {
    if not text.is_empty() {
      text.add(match term.gap {
        :stop => ". "
        :pause => ", "
        else => " "
      })
    }

    text.add(term.words.join(" "))
  }

  text
}

fn said(text: Str) -> Text { shown(terms(text)) }

test "punctuation is a pause, and quotes and trademarks are silent" {
  expect said("Contains: MILK (cow's). Nut-free") == "contains, milk, cows. nut free"
  expect said("“Acme”® soup - hot\nand thick") == "acme soup, hot. and thick"
  expect said(" - ") == ""
}

test "symbols are named, and one with no name is kept" {
  expect said("M&M's milk/egg <5") == "m and ms milk slash egg less than five"
  expect said("Contains 🥜") == "contains 🥜"
}

table Fragment | text: Str {
  letters      | "nut"
  accented     | "é"
  blank        | " "
  hyphen       | "-"
  apostrophe   | "'"
  period       | "."
  line         | "\n"
  bracket      | "("
  quote        | "\""
}

test "no letter is lost, whatever the punctuation" (fragments: List<Fragment>) {
  text = fragments.map(fragment => fragment.text).join("")
  letters = fragments.filter(each => each is :letters | :accented).map(each => each.text)
  expect words_of(terms(text)).join("") == letters.join("")
}

// These are all of Unicode's line breaks.
test "every kind of line break is worded alike" (lines: List<List<Fragment>>, context: Context) {
  texts = lines.map(line => line.map(fragment => fragment.text).join("")) + ["w/", "5", "-5"]
  for ending in ["\r", "\r\n", "\u{b}", "\u{c}", "\u{85}", "\u{2028}", "\u{2029}"] {
    expect terms(texts.join(ending), context) == terms(texts.join("\n"), context)
  }
}

table ShortForm | written: Str | in_full: Str {
  w_o           | "w/o"        | "without"
  w_o_upper     | "W/O"        | "without"
  w_out         | "w/out"      | "without"
  w_out_mixed   | "W/Out"      | "without"
  w             | "w/ "        | "with "
  w_upper       | "W/\u{a0}"   | "with "
}

// Anything but a letter, a digit or a slash may stand next to a short form, though an apostrophe
// that has a letter after it may not follow one.
const boundaries = " \n-–,.;:()[]'’\"“%&*+_®".char_list()

test "a short form is worded as if it were written out, whatever is around it" (
  before: Text,
  form: ShortForm,
  after: Text,
  context: Context,
) {
  start = "{before}{sim.one_of(boundaries)}"
  starts_word = tokens.split(after) is [:word(_), ..]
  endings =
    boundaries.filter(c => not (c is '\'' | '’' and starts_word and form.in_full == "without"))
  end = "{sim.one_of(endings)}{after}"
  for (left, right) in [("", ""), (start[..], ""), ("", end[..]), (start[..], end[..])] {
    expect terms("{left}{form.written}{right}", context)
      == terms("{left}{form.in_full}{right}", context)
  }
}

test "a letter, a digit or a slash next to a short form keeps it as it's written" {
  neighbor = each("a", "É", "q\u{301}", "5", "/", "\u{2044}")
  form = each(ShortForm.all)
  expect not said("{neighbor}{form.written}").contains("with")
  if form.in_full == "without" {
    expect said("{form.written}{neighbor}").starts_with("w slash o")
  }
}

test "an apostrophe and a letter after w/o or w/out keep it as it's written" {
  mark = each("'", "’")
  expect said("w/O{mark}Brien") == "w slash obrien"
  expect said("W/OUT{mark}É") == "w slash outé"
  expect said("{mark}w/o{mark} nuts") == "without nuts"
  expect said("w/out{mark}5") == "without five"
  expect said(each("w/o {mark}nuts{mark}", "w/o‘nuts{mark}")) == "without nuts"
  expect said("w/ {mark}nuts{mark}") == "with nuts"
}

test "other uses of w and a slash are read out" {
  expect said("w/oats, 5% w/w, w/ou") == "w slash oats, five percent w slash w, w slash ou"
  expect said("w/2 dips w/(nuts) w/") == "w slash two dips w slash, nuts, w slash"
  expect said(each("w/\nnuts", "w/\r\nnuts")) == "w slash. nuts"
}

fn quantity(text: Str) -> Text { shown(terms(text, :quantity)) }

test "units are said in full, and agree with their number" {
  expect quantity("415g") == "four hundred fifteen grams"
  expect quantity("1 L") == "one liter"
  expect quantity("1 lb 4 oz") == "one pound four ounces"
  expect quantity("16.9 fl. oz.") == "sixteen point nine fluid ounces"
  expect quantity("250µg ℮") == "two hundred fifty micrograms"
  expect quantity("12\"") == "twelve inches"
  expect quantity("80 tea bags") == "eighty tea bags"
}

test "every decimal place is said" {
  expect quantity("1.05kg") == "one point zero five kilograms"
  expect quantity("1.000 l") == "one point zero zero zero liters"
  expect quantity(".5 l") == "zero point five liters"
  expect quantity("1,250.5 g") == "one thousand two hundred fifty point five grams"
}

test "fractions, multipacks and ranges" {
  expect quantity("1/2 lb") == "one half pound"
  expect quantity(each("1 1/2 lb", "1-1/2 lb", "1½lb")) == "one and one half pounds"
  expect quantity("5/16 oz") == "five slash sixteen ounces"
  expect quantity(each("4x330ml", "4 × 330 ml", "4*330ml"))
    == "four times three hundred thirty milliliters"
  expect quantity("4x.5l") == "four times zero point five liters"
  expect quantity("200-250g") == "two hundred to two hundred fifty grams"
}

test "numbers in prose keep their value, and a lone letter isn't taken for a unit" {
  expect said("2% milk, <10mg/kg") == "two percent milk, less than ten milligrams slash kg"
  expect said("3M size 2 L") == "three m size two l"
  expect said("No.5 B12 7-Up") == "no. five b twelve, seven up"
  expect said("Now...5% or (.5%)") == "now. five percent or, zero point five percent"
  expect said("Keep at -18°") == "keep at minus eighteen degrees"
  expect said("0,5 or 1/2/27") == "zero comma five or one slash two slash twenty seven"
}

test "an inch mark isn't taken for a quotation mark, nor a size for a multipack" {
  expect said("12\" or 14\" pizza") == "twelve inches or fourteen inches pizza"
  expect said("\"Route 66\" pizza") == "route sixty six pizza"
  expect quantity("X large") == "x large"
  expect quantity("x4") == "times four"
}

test "an inch mark is said after a quotation that has ended" {
  expect said(`"Deluxe" 12" pizza`) == "deluxe twelve inches pizza"
  expect said(`10½" or 12" pie`) == "ten and one half inches or twelve inches pie"
}

test "a quantity is refused if a quotation mark would be heard as inches or feet" {
  expect is_ambiguous(each(`6 "Jumbo" eggs`, "6 'Large' eggs", `"Pack of 6"`, "6 ''Jumbo''"))
}

// What a cell may have. A quantity is in doubt if a quote comes after a number and isn't its unit.
table Part     | text: Str       | inches: Int | is_doubtful: Bool {
  word         | "pie"           | 0           | false
  possessive   | "kids' pie"     | 0           | false
  size         | `12"`           | 1           | false
  curly_size   | "10½”"          | 1           | false
  fraction     | `¾" pie`        | 1           | false
  sizes        | `9"x13"`        | 2           | false
  quotation    | `pie "Hot!"`    | 0           | false
  curly        | "pie “Hot”"     | 0           | false
  single       | "pie 'n' mash"  | 0           | false
  closes_on    | `"Route 66"`    | 0           | true
  closes_curly | "“#1 Route 66”" | 0           | true
  closes_tight | `pie"Route 66"` | 0           | true
  closes_one   | "‘Route 66’"    | 0           | true
  opens_after  | `6 "Jumbo"`     | 0           | true
  opens_one    | "6 'Jumbo'"     | 0           | true
}

test "inches are heard just where a size was written" (parts: List<Part>, context: Context) {
  text = parts.map(part => part.text).join(sim.one_of([" ", ", ", "/"]))
  if context is :quantity {
    expect is_ambiguous(text) == parts.any(part => part.is_doubtful)
    if is_ambiguous(text) { return }
  }

  heard = words_of(terms(text, context))
  expect heard.count(word => word is "inch" | "inches" | "foot" | "feet")
    == parts.sum(part => part.inches)
}

test "a space before an inch mark doesn't make it a quotation mark" {
  size = each(`12 " x 14 "`, `(12 ") x 14"`, "12 '' x 14 ''", "12''x14''")
  expect not is_ambiguous(size)
  expect quantity(size).replace(",", "") == "twelve inches times fourteen inches"
}

test "an apostrophe is feet, but not if it's doubled or makes a plural" {
  expect quantity("5'x3'") == "five feet times three feet"
  expect quantity(each("12''", "12’’")) == "twelve inches"
  expect quantity(each("80's", "80’S")) == "eighty s"
}

test "a point between a colon and a digit is a decimal one" {
  expect said(each("Alcohol:.5%", "Alcohol:“.5%”")) == "alcohol, zero point five percent"
}

test "a minus sign or a decimal point isn't lost after another mark" {
  expect said("Store at ≤-18°C") == "store at at most minus eighteen degrees c"
  expect said("Contains milk,.5% nuts") == "contains milk, zero point five percent nuts"
  expect quantity("5g +/-1%") == "five grams plus slash minus one percent"
}

test "a number is said the same after any mark that can't end a word or a number" {
  for mark in " \t([\{,;|•—<>≤≥~=+×*/@&$£€".chars {
    for quote in ["", "\"", "'", "“", "‘", "«"] {
      start = "nuts{mark}{quote}"
      for number in ["-18", "–2.5%", "-.5", "-½", ".5%", ".05 mg"] {
        expect (start, words_of(terms("{start}{number}")))
          == (start, words_of(terms(start) + terms(number)))
      }
    }
  }
}

test "a dash after a line break or a colon is a minus sign only in a temperature" {
  start = each("Contains\n", "Contains:\r\n", "Contains:")
  for number in ["-18°C", "–0.4 °F", ".5%"] {
    expect words_of(terms("{start}{number}")) == words_of(terms(start) + terms(number))
  }

  expect words_of(terms("{start}-2% milk")) == ["contains", "two", "percent", "milk"]
  expect said("-E 220\n-2% milk") == "e two hundred twenty. two percent milk"
}

test "a dash after a word, an inch mark or another dash is no minus sign" {
  expect said("B-12, 'B'-12") == "b twelve, b, twelve"
  expect quantity(each("12\"-14\"", "12 ''-14 ''")) == "twelve inches to fourteen inches"
  expect quantity("3--4 lb") == "three to four pounds"
}

test "two numbers in a row don't merge into one" {
  expect said("20 5mg tablets") == "twenty, five milligrams tablets"
  expect said("Twenty 5mg") == "twenty, five milligrams"
  expect said("twenty five") == "twenty five"
}

test "in a name, a word that ends in figures and a fraction are each said as they would be alone" {
  word = each("A2", "Vitamin B12", "CoQ10", "É1,000", "X1", "Pack x1", "2 Max1", "2 Times1", "1lb4")
  for link in ["", " "] {
    for fraction in [" 1/2 Gal", "½ gal", "¾", " 3/8-1/2 lb"] {
      text = "{word}{link}{fraction}"
      expect (text, said(text)) == (text, "{said(word)}, {said(fraction)}")
      expect proofreading.is_said_in_full(text, terms(text), :name)
    }
  }

  expect said("{word}-1/2 Gal") == "{said(word)} dash one half gallon"
}

test "a mixed number may follow times, or any letter outside a name" {
  expect said("{each("2x", "2 X", "2 pk x", "A ", "A-")}1 1/2").ends_with(" one and one half")
  expect shown(terms("wt1 1/2", each(Context.quantity, Context.warning))) == "wt one and one half"
}

test "a quantity with two possible values is ambiguous" {
  expect is_ambiguous(each("1,5 l", "0,330 l", "1 500 g", "1'500 g", "1.000,5 g", ",5 l", "ca.5 l"))
}

test "a hyphen before a fraction with no name may or may not be a range" {
  expect is_ambiguous(each("1-5/16 oz", "1-1\u{2044}2 lb", "2 x 1-3/16\"", "10-12/100g"))
  expect is_ambiguous(each("1/16-3/16 oz", "1.5-2/100g"))
  expect not is_ambiguous(each("1-1/2 lb", "16-20/lb", "1 and 5/16 oz"))
}

test "a dash after a unit isn't taken for a range if what follows is another thing" {
  expect is_ambiguous(each("1 lb-4 oz", "1 LB.-4 OZ.", "12 pk-12 oz", "330ml-6 bottles", `5'-6"`))
}

// Roughly how much of its kind each unit is.
table SizedUnit | short: Str | in_full: Str   | kind: Str   | size: Int {
  microgram     | "mcg"      | "micrograms"   | "metric g"  | 1
  milligram     | "mg"       | "milligrams"   | "metric g"  | 1000
  gram          | "g"        | "gms"          | "metric g"  | 1_000_000
  kilogram      | "KG"       | "kilos"        | "metric g"  | 1_000_000_000
  ounce         | "oz"       | "ounces"       | "US weight" | 1
  pound         | "lb"       | "Pounds"       | "US weight" | 16
  milliliter    | "ml"       | "mls"          | "metric l"  | 1
  centiliter    | "cl"       | "centilitres"  | "metric l"  | 10
  liter         | "L"        | "liter"        | "metric l"  | 1000
  fluid_ounce   | "fl oz"    | "fluid ounces" | "US volume" | 1
  pint          | "pt"       | "pints"        | "US volume" | 16
  quart         | "qt"       | "quarts"       | "US volume" | 32
  gallon        | "gal"      | "gallon"       | "US volume" | 128
  millimeter    | "mm"       | "millimeters"  | "metric m"  | 1
  centimeter    | "cm"       | "centimeters"  | "metric m"  | 10
  meter         | "m"        | "meters"       | "metric m"  | 1000
  inch          | "\""       | "inches"       | "US length" | 1
  foot          | "ft"       | "feet"         | "US length" | 12
  piece         | "pcs"      | "pieces"       | "piece"     | 1
  pack          | "pk"       | "pack"         | "pack"      | 1
  count         | "ct"       | "count"        | "count"     | 1
  percent       | "%"        | "percent"      | "percent"   | 1
}

test "a range goes from a unit only to the same one, or to a larger one of its kind" {
  for first in SizedUnit.all {
    for dash in ["-", "–", ".-", ")-", "--"] {
      start = "1½{first.short}{dash}"
      expect is_ambiguous("{start}6") and is_ambiguous("{start}6 bottles")
      for second in SizedUnit.all {
        is_range = first.kind == second.kind and first.size <= second.size
        for text in ["{start}2.5 {second.short}", "{start}3 {second.in_full}"] {
          expect (text, is_ambiguous(text)) == (text, not is_range)
          if is_range { expect words_of(terms(text, :quantity)).has("to") }
        }
      }
    }
  }
}

fn has_to(text: Str, context: Context) -> Bool {
  words_of(terms(text, context)).has("to") and not (context is :quantity and is_ambiguous(text))
}

test "a unit in full gives to just where its short form makes a range" {
  context = each(Context.all)
  link = each("-3", "–3", ")-3", "-1")
  for first in SizedUnit.all {
    for second in SizedUnit.all {
      for end in ["{link} {second.short}", "{link} {second.in_full}"] {
        text = "2 {first.in_full}{end}"

        // A warning's range needn't rise.
        is_range =
          has_to("2{first.short}{end}", :quantity) or (context is :warning and first == second)
        expect (text, has_to(text, context)) == (text, is_range)
        expect not is_ambiguous(text) and not said(text).contains("dash")
        expect proofreading.is_said_in_full(text, terms(text, context), context)
      }
    }
  }
}

test "so does each other way to write a unit in full" {
  unit = each("fl. ounces", "fluid oz", "litres", "metres", "centimetres", "microgrammes")
  expect has_to("2 {unit}-3 {unit}", each(Context.all))
}

test "a quantity with several numbers needn't be ambiguous" {
  expect not is_ambiguous(each("", "1,500 g", "1 1/2 lb", "1 lb 4 oz", "6 x 25g", "4x.5l"))
  expect not is_ambiguous(each("1 lb to 20 oz", "12 pk - 12 oz", "12 oz can-6", "1 lb 4 oz-2 lb"))
}

// Where a dash would be heard as "minus".
const sign_openings =
  `,24 ,net wt ,(,5 g ≤,5 g +,5 g/,5 g + /,5 g +/ ,5 g +/-1% ,net ",6 x `.split(',').list()

test "a quantity is refused for any minus sign, unless it's that of +/-" {
  number = each("2 l", ".5%", "½", "18°C")
  for sign in ["-", "–", "−"] {
    for start in sign_openings {
      expect (start, sign, is_ambiguous("{start}{sign}{number}")) == (start, sign, true)
    }

    tolerance = "5 g +/{sign}{number}"
    expect not is_ambiguous(tolerance)
    expect quantity(tolerance) == "five grams plus slash minus {quantity(number)}"
  }
}

test "a quantity isn't refused for a dash that's silent or a range" {
  expect not is_ambiguous(each("Net - 12 oz", "Net:-12 oz", "Net\n-12 oz", "B-12", `12 "-14 "`))
}

const sign_fragments = "2|.5|½| |-|-|–|−|+|/|+/|#|g|x|:|(|\"|°|\n".split('|').list()

test "a quantity is never heard as negative, nor with a number sign that numbers nothing" (
  _round: u8,
) {
  for _ in 0..50 {
    text = List.filled_by(Sim.below(7), _ => "{sim.one_of(sign_fragments)}").join("")
    if is_ambiguous(text) { continue }
    heard = quantity(text)
    expect (text, heard.count("minus")) == (text, heard.count("plus slash minus"))
    expect (text, heard.count("number")) == (text, text.count("#2"))
  }
}

// Reads spoken words back into digits, knowing nothing of how they were made.
fn heard_amount(words: [Text]) -> Text {
  small = (
    "zero one two three four five six seven eight nine ten eleven twelve thirteen fourteen "
      + "fifteen sixteen seventeen eighteen nineteen"
  ).split(' ').map(word => "{word}")
  tens = "twenty thirty forty fifty sixty seventy eighty ninety".split(' ').map(word => "{word}")
  var total = 0, group = 0, places = ""
  for word in words {
    if small.find(word) is some(n) {
      if places.is_empty() { group += n } else { places.add_int(n) }
    } else if tens.find(word) is some(n) {
      group += 20 + 10 * n
    } else {
      match word {
        "point" => places = "."
        "hundred" => group *= 100
        "thousand" => total += replace(edit group, 0) * 1000
        "million" => total += replace(edit group, 0) * 1_000_000
        "billion" => total += replace(edit group, 0) * 1_000_000_000
        else => places.add(" {word}")
      }
    }
  }

  "{total + group}{places}"
}

type Digit = Int where 0 <= it <= 9

test "a listener writes down the amount that was listed" (
  whole: u32,
  places: List<Digit>,
  has_commas: Bool,
) {
  decimals = if places.is_empty() { "" } else { "." + places.map(digit => "{digit}").join("") }
  written = if has_commas { Int(whole).with_commas() } else { "{whole}" }
  expect heard_amount(words_of(terms("{written}{decimals}%", :quantity)))
    == "{whole}{decimals} percent"
}

const weights: List<Text> =
  tokens.words("mcg µg mg g gr KG oz ozs lb lbs grams gramme kilos Ounce pounds")

const volumes: List<Text> = (
  "ml,cl,L,ltr,floz,FL OZ,fl. oz.,pt,qts,gal,liter,litres,fluid oz,fl ounces,Fluid Ounce,gallons,"
    + "FZ,dl,deciliters,decilitre,cc,oz fl,OZ. FLUID"
).split(',').map(unit => "{unit}")

// What may stand between a number and its unit.
const unit_openings =
  " ,,-, (,\n, US , U.S. , UK , Imp. , imperial , dry , liq. , liquid , NET WT. , wt ".split(',')
    .list()

// Two numbers, a dash and a unit, and the cell around them.
data PairSample {
  before: Text,
  first: Int,
  dash: Text,
  whole: Int,
  decimals: Text,
  opening: Text,
  unit: Text,
  after: Text,
  has_commas: Bool,
}

fn any_pair() -> PairSample {
  wholes = [0, 1, 2, 9, 10, 24, 99, 100, 999, 1000, 1024, Sim.below(120), Sim.below(2_000_000)]
  first = sim.one_of(wholes)
  PairSample {
    before: sim.one_of(["", "net wt ", "(", "2x", "case/", "cans, ", "1.5 kg / "]),
    first,
    dash: sim.one_of(["-", "–"]),
    whole: sim.one_of([first, sim.one_of(wholes), sim.one_of(wholes)]),
    decimals: sim.one_of(["", "", ".0", ".00", ".01", ".5", ".9", ".00000000000000000000001"]),
    opening: sim.one_of([" ", sim.one_of(unit_openings)]),
    unit: sim.one_of(weights + volumes),
    after: sim.one_of(["", "", " each", " bag", " cans", ") glass JARS"]),
    has_commas: sim.one_of([false, true]),
  }
}

fn PairSample.text(self) -> Text {
  wholes = [@first, @whole].map(n => if @has_commas { n.with_commas() } else { "{n}" })
  "{@before}{wholes.join(@dash)}{@decimals}{@opening}{@unit}{@after}"
}

fn PairSample.rises(self) -> Bool {
  @whole > @first or (@whole == @first and @decimals is not "" | ".0" | ".00")
}

test "a pair that's heard has both its numbers, and is a range only if they rise" (_round: u8) {
  pair = any_pair()
  if is_ambiguous(pair.text()) { return }
  expect proofreading.is_said_in_full(pair.text(), terms(pair.text(), :quantity), :quantity)
  start = terms(pair.before, :quantity).size
  heard = terms(pair.text(), :quantity)[start..].map(term => term.words)
  expect heard_amount(heard[0]) == "{pair.first}"
  expect heard[1] == ["times"] or (heard[1] == ["to"] and pair.rises())
  expect heard_amount(heard[2]).cut(' ').0 == "{pair.whole}{pair.decimals}"
}

test "a pair is a multipack, refused or a range, by the first rule that fits" (_round: u8) {
  pair = any_pair()
  text = pair.text()
  if 1 <= pair.first <= 99 and not pair.rises() {
    expect not is_ambiguous(text)
    expect terms(text, :quantity) == terms(PairSample { ..pair, dash: " x " }.text(), :quantity)
  } else if volumes.has(pair.unit) or not pair.rises() or pair.after is " cans" | ") glass JARS" {
    expect is_ambiguous(text)
  } else {
    expect not is_ambiguous(text)
    expect quantity(text) == quantity(PairSample { ..pair, dash: " to " }.text())
  }
}

test "any text can be worded" (text: Text, context: Context) {
  expect terms(text, context).all(term => term.words.size > 0 and not term.words.has(""))
}

test "the proofreader agrees on what each character is called, or that it's silent" {
  for code in 0x20..=0x3000 {
    text = "{Char.of(u32(code)) else panic("these are all characters")}"
    expect proofreading.is_said_in_full(text, terms(text), :name)
  }
}
