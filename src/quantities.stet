// Says amounts such as 1,250.5 g and 1 1/2 lb. Nothing is rounded, and no unit is converted.
import ./magnitudes { Magnitude, TwentyFourths, is_less }
import ./numbers
import ./quotes
import ./tokens { Token }

// In the quantity column, 2 l is surely two liters. In prose, such as "Size 2 L" or "3M", a single
// letter may mean anything, so there it's left as a letter. A brand is worded as a name is.
pub type Context = name | quantity | warning

// A number's words, and the position of the first token that they don't cover. One such as 1,5 or
// 1.2.3 has no magnitude that's known.
pub data Reading { words: List<Text>, end: Int, magnitude: Magnitude? }

// The digits before and after a number's point, either of which may be empty, and the position of
// the first token after them.
pub data Numeral { whole: Text, places: Text, end: Int }

pub type Measure = weight | volume

pub table Unit | spellings: Str | singular: Str | plural: Str    | measure: Measure? {
  microgram    | "mcg ug µg μg" | "microgram"   | "micrograms"   | :weight
  milligram    | "mg"           | "milligram"   | "milligrams"   | :weight
  gram         | "g gr gm"      | "gram"        | "grams"        | :weight
  kilogram     | "kg kgs"       | "kilogram"    | "kilograms"    | :weight
  milliliter   | "ml"           | "milliliter"  | "milliliters"  | :volume
  centiliter   | "cl"           | "centiliter"  | "centiliters"  | :volume
  liter        | "l ltr"        | "liter"       | "liters"       | :volume
  ounce        | "oz"           | "ounce"       | "ounces"       | :weight
  fluid_ounce  | "floz"         | "fluid ounce" | "fluid ounces" | :volume
  pound        | "lb lbs"       | "pound"       | "pounds"       | :weight
  pint         | "pt"           | "pint"        | "pints"        | :volume
  quart        | "qt"           | "quart"       | "quarts"       | :volume
  gallon       | "gal"          | "gallon"      | "gallons"      | :volume
  millimeter   | "mm"           | "millimeter"  | "millimeters"  | none
  centimeter   | "cm"           | "centimeter"  | "centimeters"  | none
  meter        | "m"            | "meter"       | "meters"       | none
  inch         | "\" ”"         | "inch"        | "inches"       | none
  foot         | "ft ' ’"       | "foot"        | "feet"         | none
  piece        | "pc pcs"       | "piece"       | "pieces"       | none
  pack         | "pk"           | "pack"        | "pack"         | none
  count        | "ct"           | "count"       | "count"        | none
  percent      | "%"            | "percent"     | "percent"      | none
}

const units: Map<Text, Unit> = Map.of_pairs(
  Unit.all.flat_map(unit => tokens.words(unit.spellings).map(spelling => (spelling, unit)))
)

const units_by_name: Map<Text, Unit> = Map.of_pairs(
  Unit.all.flat_map(unit => [unit.singular, unit.plural].map(name => ("{name}", unit)))
)

// The units that a range may climb through, as 500g-1kg does, each from the smallest up.
const ladders: List<List<Unit>> = [
  [:microgram, :milligram, :gram, :kilogram],
  [:milliliter, :centiliter, :liter],
  [:ounce, :pound],
  [:fluid_ounce, :pint, :quart, :gallon],
  [:millimeter, :centimeter, :meter],
  [:inch, :foot],
]

// More spellings. These are said as they're written.
table other_unit(word: Str) -> Unit? {
  "microgramme"          => :microgram
  "milligramme"          => :milligram
  "gramme"               => :gram
  "kilo" or "kilogramme" => :kilogram
  "millilitre" or "cc"   => :milliliter
  "centilitre"           => :centiliter
  "litre" or "lt"        => :liter
  "fz"                   => :fluid_ounce
  "millimetre"           => :millimeter
  "centimetre"           => :centimeter
  "metre"                => :meter
  else                   => none
}

table named_fraction(written: Str) -> (Str, TwentyFourths)? {
  "1/2" or "½" => ("one half", 12)
  "1/3" or "⅓" => ("one third", 8)
  "2/3" or "⅔" => ("two thirds", 16)
  "1/4" or "¼" => ("one quarter", 6)
  "3/4" or "¾" => ("three quarters", 18)
  "1/8" or "⅛" => ("one eighth", 3)
  "3/8" or "⅜" => ("three eighths", 9)
  "5/8" or "⅝" => ("five eighths", 15)
  "7/8" or "⅞" => ("seven eighths", 21)
  else         => none
}

fn has(all: [Token], at: Int, token: Token) -> Bool {
  all.get(at) is some(found) and found == token
}

fn digits_at(all: [Token], at: Int) -> Str? {
  if all.get(at) is some(:digits(digits)) { digits } else { none }
}

fn digits_after(all: [Token], at: Int, mark: Char) -> Str? {
  if has(all, at, :mark(mark)) { digits_at(all, at + 1) } else { none }
}

pub fn past_separator(all: [Token], at: Int) -> Int {
  if all.get(at) is some(:space | :mark('-')) { at + 1 } else { at }
}

pub fn past_period(all: [Token], at: Int) -> Int {
  if has(all, at, :mark('.')) { at + 1 } else { at }
}

fn past_abbreviation(all: [Token], at: Int) -> Int { past_separator(all, past_period(all, at + 1)) }

// If a word such as "billion" follows a number, the position after it.
pub fn past_scale(all: [Token], number_end: Int) -> Int? {
  at = past_separator(all, number_end)
  if all.get(at) is some(:word(word)) and numbers.is_scale(word) { at + 1 } else { none }
}

fn read_fraction(written: Str, end: Int) -> Reading? {
  (name, twenty_fourths) = try named_fraction(written)
  Reading { words: tokens.words(name), end, magnitude: Magnitude { twenty_fourths } }
}

fn fraction_at(all: [Token], at: Int) -> Reading? {
  if all.get(at) is some(:mark(mark)) { return read_fraction("{mark}", at + 1) }
  written = "{try digits_at(all, at)}/{try digits_after(all, at + 1, '/')}"

  // These are no fractions: 1/2/2027, 5/1/2 and 1/2.5.
  if has(all, at - 1, :mark('/')) { return none }
  if ['/', '.', ','].any(mark => digits_after(all, at + 3, mark) is not none) { return none }
  read_fraction(written, at + 3)
}

// Whether a token is clear of any word or number before it, as the dash in ≤-18 is but not in B-12.
fn starts_afresh(all: [Token], at: Int) -> Bool {
  match all.get(quotes.look_back(all, at)) {
    none | some(:space) => true
    some(:mark(mark)) => "\n([\{,;|•—<>≤≥~=+−×*/@&$£€".contains("{mark}")
    some(:word(_) | :digits(_)) => false
  }
}

// The point in .5 starts a number, but the one in No.5 doesn't.
pub fn is_leading_point(all: [Token], at: Int) -> Bool {
  if digits_after(all, at, '.') is none { return false }
  starts_afresh(all, at)
    or all.get(quotes.look_back(all, at)) is some(:mark(':' | '-' | '–') | :word("x"))
}

// Whether there's a point or a comma that may or may not be a decimal one, as in ca.5 and ,5.
pub fn has_stray_point(all: [Token]) -> Bool {
  any at in 0..all.size {
    all[at] is :mark('.' | ',')
      and digits_at(all, at + 1) is not none
      and digits_at(all, at - 1) is none
      and not is_leading_point(all, at)
  }
}

// Reads 1500 or 1,500.
fn whole_at(all: [Token], at: Int) -> Numeral? {
  if is_leading_point(all, at) { return Numeral { whole: "", places: "", end: at } }

  var digits = "{try digits_at(all, at)}", end = at + 1
  if digits.size <= 3 and not digits.starts_with("0") {
    while digits_after(all, end, ',') is some(group) and group.size == 3 {
      digits.add(group)
      end += 2
    }
  }

  Numeral { whole: digits, places: "", end }
}

// Reads 1500, 1,500.25 or .25.
pub fn numeral_at(all: [Token], at: Int) -> Numeral? {
  numeral = try whole_at(all, at)
  places = digits_after(all, numeral.end, '.') else return numeral
  Numeral { ..numeral, places, end: numeral.end + 2 }
}

// The fraction of the mixed number that starts at a token. The 16 in 5/16-1/2 starts none, since it
// ends a fraction itself.
fn mixed_fraction(all: [Token], at: Int, whole_end: Int) -> Reading? {
  ends_fraction = all[..=at] is [.., :digits(top), :mark('/' | '\u{2044}'), :digits(bottom)]
    and is_less(top, bottom)
  if ends_fraction and has(all, whole_end, :mark('-')) { return none }
  fraction_at(all, past_separator(all, whole_end))
}

// If a mixed number starts at a token, the position after its whole part.
pub fn mixed_whole_end(all: [Token], at: Int) -> Int? {
  end = (try whole_at(all, at)).end
  if mixed_fraction(all, at, end) is none { none } else { end }
}

fn number_at(all: [Token], at: Int) -> Reading? {
  Numeral { whole: whole_digits, end: whole_end, .. } = try whole_at(all, at)
  whole = numbers.say_whole(if whole_digits.is_empty() { "0" } else { whole_digits[..] })
  if mixed_fraction(all, at, whole_end) is some(fraction) {
    magnitude = fraction.magnitude.map(part => Magnitude { ..part, digits: whole_digits })
    return Reading { words: whole + ["and"] + fraction.words, end: fraction.end, magnitude }
  }

  // A comma that doesn't mark thousands is said aloud, since its meaning isn't known.
  var words = whole, end = whole_end, magnitude: Magnitude? = Magnitude { digits: whole_digits }
  while (digits_after(all, end, '.') else digits_after(all, end, ',')) is some(digits) {
    is_point = has(all, end, :mark('.'))
    words.push(if is_point { "point" } else { "comma" })
    words.append(numbers.say_digits(digits))
    decimal = Magnitude { digits: whole_digits + digits, places: digits.size }
    magnitude = if is_point and end == whole_end { decimal } else { none }
    end += 2
  }

  Reading { words, end, magnitude }
}

pub fn fraction_or_number_at(all: [Token], at: Int) -> Reading? {
  fraction_at(all, at) else number_at(all, at)
}

// The mark in 12" pizza is a unit, but the last one in "Route 66" closes a quotation.
fn is_inch_mark(all: [Token], at: Int) -> Bool {
  all[at] is :mark('"' | '”')
    and all[at - 1] is not :space
    and not quotes.is_quotation_mark(all, at)
}

fn unit_at(all: [Token], at: Int, context: Context) -> (Unit, Int)? {
  if has(all, at, :word("fl")) {
    next = past_abbreviation(all, at)
    return if has(all, next, :word("oz")) { (:fluid_ounce, next + 1) } else { none }
  }

  // Neither 12'' nor 80's is in feet.
  match all[at..] {
    [:mark('\'' | '’'), :mark('\'' | '’'), ..] if context is :quantity => return (:inch, at + 2)
    [:mark('\'' | '’'), :word("s"), ..] => return none
    else => {}
  }

  spelling = match try all.get(at) {
    :word(word) => "{word}"
    :mark(mark) if digits_at(all, at + 1) is none => "{mark}"
    else => return none
  }

  is_sure = spelling.char_count() > 1 or spelling == "%" or is_inch_mark(all, at)
  if context is not :quantity and not is_sure { return none }
  (try units.get(spelling), at + 1)
}

// The unit that starts at a token, in short or in full, and the position after it.
fn any_unit_at(all: [Token], at: Int) -> (Unit, Int)? {
  if unit_at(all, at, :quantity) is some(found) { return found }
  some(:word(word)) = all.get(at) else return none
  if word is "fl" | "fluid" {
    next = past_abbreviation(all, at)
    if all.get(next) is not some(:word("oz" | "ozs" | "ounce" | "ounces")) { return none }
    return (:fluid_ounce, next + 1)
  }

  singular = word.trim_suffix("s")
  (try ((units_by_name.get(word) else units.get(singular)) else other_unit(singular)), at + 1)
}

// The position after the unit that directly follows a number. A lone letter may mean anything.
pub fn past_unit_in_words(all: [Token], number_end: Int) -> Int? {
  at = past_separator(all, number_end)
  (_, end) = try any_unit_at(all, at)
  if all[at] is :word(word) and word.size > 1 { end } else { none }
}

fn is_deciliter(word: Str) -> Bool { word.trim_suffix("s") is "dl" | "deciliter" | "decilitre" }

// Whether some text with no numbers has a unit, or the first half of fl oz. A quote mark is only a
// unit after a number.
pub fn has_unit(all: [Token]) -> Bool {
  any at, token in all {
    (any_unit_at(all, at) is not none and not quotes.is_mark(token))
      or (token is :word(word) and (word is "fl" | "fluid" or is_deciliter(word)))
  }
}

// Whether a word is one that numbers are said with. The "and" of a mixed number isn't counted.
pub fn is_used_for_numbers(word: Str) -> Bool {
  numbers.is_number_word(word)
    or word is "half" | "point" | "comma" | "minus"
    or word.trim_suffix("s") is "third" | "quarter" | "eighth"
}

// Words that only say which unit is meant, as in 1 U.S. pint and 2 wt oz.
const qualifiers: List<Text> = tokens.words("us u s uk imp imperial dry liq liquid net wt")

// The position of the unit after a number, if it has one.
fn unit_start(all: [Token], number_end: Int) -> Int {
  var at = number_end
  loop {
    match all.get(at) {
      some(:space | :mark('-' | '(' | '\n')) => at += 1
      some(:word(word)) if qualifiers.has(word) => at = past_abbreviation(all, at)
      else => return at
    }
  }
}

// What the unit after a number measures.
pub fn measure_after(all: [Token], number_end: Int) -> Measure? {
  at = unit_start(all, number_end)
  some(:word(word)) = all.get(at) else return none
  if is_deciliter(word) { return :volume }
  (unit, _) = try any_unit_at(all, at)
  is_fluid = unit is :ounce and all.get(past_abbreviation(all, at)) is some(:word("fl" | "fluid"))
  if is_fluid { :volume } else { unit.measure }
}

fn is_short(word: Str) -> Bool {
  singular = word.trim_suffix("s")
  units.has(singular) or singular is "cc" | "dl" | "fl" | "fz" | "lt"
}

// The unit after a number, and the position after all of it, with a short unit's period. A
// deciliter has no Unit.
pub fn whole_unit_after(all: [Token], number_end: Int) -> (Unit?, Int)? {
  var at = unit_start(all, number_end)
  if all.get(at) is some(:word("sq" | "square" | "cu" | "cubic")) {
    at = past_abbreviation(all, at)
  }

  if all[at..] is [:word("pack"), :space, :word("of"), ..] { return none }

  var unit: Unit? = none, end = at + 1
  if not (all.get(at) is some(:word(word)) and is_deciliter(word)) {
    found = try any_unit_at(all, at)
    unit = found.0
    end = found.1
  }

  next = past_abbreviation(all, at)
  if unit == :ounce and all.get(next) is some(:word("fl" | "fluid")) {
    unit = :fluid_ounce
    end = next + 1
  }

  (unit, if all[end - 1] is :word(last) and is_short(last) { past_period(all, end) } else { end })
}

// How one number's unit compares with an earlier one's. If that has none, as in 3-4 lb, it's
// shared.
pub type UnitStep = same | larger | other

pub fn unit_step(all: [Token], first: Reading, second: Reading) -> UnitStep {
  (from, _) = any_unit_at(all, past_separator(all, first.end)) else return :same
  (to, _) = any_unit_at(all, unit_start(all, second.end)) else return :other
  if to == from { return :same }
  climbs = ladders.any(ladder => ladder.find(from) is some(rung) and ladder[rung..].has(to))
  if climbs { :larger } else { :other }
}

// Reads the number that starts at a token, and its unit if it has one.
pub fn amount_at(all: [Token], at: Int, context: Context) -> Reading? {
  fraction = fraction_at(all, at)
  is_fraction = fraction is not none
  number = try (fraction else number_at(all, at))
  (unit, end) = unit_at(all, past_separator(all, number.end), context) else return number
  name = if is_fraction or number.words == ["one"] { unit.singular } else { unit.plural }
  Reading { ..number, words: number.words + tokens.words(name), end }
}

// Whether a warning's dash is the bullet of an item such as "2% milk".
fn is_bullet(all: [Token], at: Int) -> Bool {
  all.get(at - 1) is none | some(:space)
    and fraction_or_number_at(all, at + 1) is some(number)
    and has(all, past_separator(all, number.end), :mark('%'))
}

// Whether a dash goes on from the amount before it. The quote mark in 12 "-14 " belongs to that.
pub fn links_back(all: [Token], at: Int) -> Bool {
  all[at - 1] is not :mark('\n' | ':')
    and (quotes.is_mark(all[at - 1]) or not starts_afresh(all, at))
}

// Names a sign by the numbers around it, as in 4 x 330, 6-12 and -18.
pub fn sign_at(all: [Token], at: Int, follows_number: Bool, context: Context) -> Str? {
  match all[at] {
    :word("x") | :mark('*') => {
      precedes_number = amount_at(all, past_separator(all, at + 1), context) is not none
      is_product = if context is :quantity and all[at] is :word(_) {
        follows_number or precedes_number
      } else {
        follows_number and precedes_number
      }

      if is_product { "times" } else { none }
    }
    :mark('-' | '–') => {
      amount = try amount_at(all, at + 1, context)
      if follows_number and links_back(all, at) { return "to" }

      // Here a dash is often a bullet, and "minus two percent milk" would sound like a denial.
      if all.get(at - 1) is some(:mark('\n' | ':')) {
        return if has(all, past_separator(all, amount.end), :mark('°')) { "minus" } else { none }
      }

      if context is :warning and is_bullet(all, at) { return none }
      if starts_afresh(all, at) { "minus" } else { none }
    }
    else => none
  }
}
