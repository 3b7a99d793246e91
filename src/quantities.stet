// Says amounts such as 1,250.5 g and 1 1/2 lb. Nothing is rounded, and no unit is converted.
import ./numerals { Reading }
import ./quotes
import ./tokens { Token }

// In the quantity column, 2 l is surely two liters. In prose, such as "Size 2 L" or "3M", a single
// letter may mean anything, so there it's left as a letter. A brand is worded as a name is.
pub type Context = name | quantity | warning

pub type Measure = weight | volume

pub table Unit | spellings: Str | singular: Str | plural: Str    | measure: Measure? {
  microgram    | "mcg ug µg μg" | "microgram"   | "micrograms"   | :weight
  milligram    | "mg"           | "milligram"   | "milligrams"   | :weight
  gram         | "g gr gm"      | "gram"        | "grams"        | :weight
  kilogram     | "kg kgs"       | "kilogram"    | "kilograms"    | :weight
  milliliter   | "ml"           | "milliliter"  | "milliliters"  | :volume
  centiliter   | "cl"           | "centiliter"  | "centiliters"  | :volume
  liter        | "l ltr"        | "liter"       | "liters"       | :volume
  ounce        | "oz"           | "ounce"       | "ounces"       | :weight
  fluid_ounce  | "floz"         | "fluid ounce" | "fluid ounces" | :volume
  pound        | "lb lbs"       | "pound"       | "pounds"       | :weight
  pint         | "pt"           | "pint"        | "pints"        | :volume
  quart        | "qt"           | "quart"       | "quarts"       | :volume
  gallon       | "gal"          | "gallon"      | "gallons"      | :volume
  millimeter   | "mm"           | "millimeter"  | "millimeters"  | none
  centimeter   | "cm"           | "centimeter"  | "centimeters"  | none
  meter        | "m"            | "meter"       | "meters"       | none
  inch         | "\" ”"         | "inch"        | "inches"       | none
  foot         | "ft ' ’"       | "foot"        | "feet"         | none
  piece        | "pc pcs"       | "piece"       | "pieces"       | none
  pack         | "pk"           | "pack"        | "pack"         | none
  count        | "ct"           | "count"       | "count"        | none
  percent      | "%"            | "percent"     | "percent"      | none
}

const units: Map<Text, Unit> = Map.of_pairs(
  Unit.all.flat_map(unit => tokens.words(unit.spellings).map(spelling => (spelling, unit)))
)

const units_by_name: Map<Text, Unit> = Map.of_pairs(
  Unit.all.flat_map(unit => [unit.singular, unit.plural].map(name => ("{name}", unit)))
)

// The units that a range may climb through, as 500g-1kg does, each from the smallest up.
const ladders: List<List<Unit>> = [
  [:microgram, :milligram, :gram, :kilogram],
  [:milliliter, :centiliter, :liter],
  [:ounce, :pound],
  [:fluid_ounce, :pint, :quart, :gallon],
  [:millimeter, :centimeter, :meter],
  [:inch, :foot],
]

// More spellings. These are said as they're written.
table other_unit(word: Str) -> Unit? {
  "microgramme"          => :microgram
  "milligramme"          => :milligram
  "gramme"               => :gram
  "kilo" or "kilogramme" => :kilogram
  "millilitre" or "cc"   => :milliliter
  "centilitre"           => :centiliter
  "litre" or "lt"        => :liter
  "fz"                   => :fluid_ounce
  "millimetre"           => :millimeter
  "centimetre"           => :centimeter
  "metre"                => :meter
  else                   => none
}

fn past_abbreviation(all: [Token], at: Int) -> Int {
  tokens.past_separator(all, tokens.past_period(all, at + 1))
}

// The mark in 12" pizza is a unit, but the last one in "Route 66" closes a quotation.
fn is_inch_mark(all: [Token], at: Int) -> Bool {
  all[at] is :mark('"' | '”')
    and all[at - 1] is not :space
    and not quotes.is_quotation_mark(all, at)
}

fn unit_at(all: [Token], at: Int, context: Context) -> (Unit, Int)? {
  if tokens.has(all, at, :word("fl")) {
    next = past_abbreviation(all, at)
    return if tokens.has(all, next, :word("oz")) { (:fluid_ounce, next + 1) } else { none }
  }

  // Neither 12'' nor 80's is in feet.
  match all[at..] {
    [:mark('\'' | '’'), :mark('\'' | '’'), ..] if context is :quantity => return (:inch, at + 2)
    [:mark('\'' | '’'), :word("s"), ..] => return none
    else => {}
  }

  spelling = match try all.get(at) {
    :word(word) => "{word}"
    :mark(mark) if numerals.digits_at(all, at + 1) is none => "{mark}"
    else => return none
  }

  is_sure = spelling.char_count() > 1 or spelling == "%" or is_inch_mark(all, at)
  if context is not :quantity and not is_sure { return none }
  (try units.get(spelling), at + 1)
}

// The unit that starts at a token, in short or in full, and the position after it.
fn any_unit_at(all: [Token], at: Int) -> (Unit, Int)? {
  if unit_at(all, at, :quantity) is some(found) { return found }
  some(:word(word)) = all.get(at) else return none
  if word is "fl" | "fluid" {
    next = past_abbreviation(all, at)
    if all.get(next) is not some(:word("oz" | "ozs" | "ounce" | "ounces")) { return none }
    return (:fluid_ounce, next + 1)
  }

  singular = word.trim_suffix("s")
  (try ((units_by_name.get(word) else units.get(singular)) else other_unit(singular)), at + 1)
}

// The position after the unit that directly follows a number. A lone letter may mean anything.
pub fn past_unit_in_words(all: [Token], number_end: Int) -> Int? {
  at = tokens.past_separator(all, number_end)
  (_, end) = try any_unit_at(all, at)
  if all[at] is :word(word) and word.size > 1 { end } else { none }
}

fn is_deciliter(word: Str) -> Bool { word.trim_suffix("s") is "dl" | "deciliter" | "decilitre" }

// Whether some text with no numbers has a unit, or the first half of fl oz. A quote mark is only a
// unit after a number.
pub fn has_unit(all: [Token]) -> Bool {
  any at, token in all {
    (any_unit_at(all, at) is not none and not quotes.is_mark(token))
      or (token is :word(word) and (word is "fl" | "fluid" or is_deciliter(word)))
  }
}

// Words that only say which unit is meant, as in 1 U.S. pint and 2 wt oz.
const qualifiers: List<Text> = tokens.words("us u s uk imp imperial dry liq liquid net wt")

// The position of the unit after a number, if it has one.
fn unit_start(all: [Token], number_end: Int) -> Int {
  var at = number_end
  loop {
    match all.get(at) {
      some(:space | :mark('-' | '(' | '\n')) => at += 1
      some(:word(word)) if qualifiers.has(word) => at = past_abbreviation(all, at)
      else => return at
    }
  }
}

// What the unit after a number measures.
pub fn measure_after(all: [Token], number_end: Int) -> Measure? {
  at = unit_start(all, number_end)
  some(:word(word)) = all.get(at) else return none
  if is_deciliter(word) { return :volume }
  (unit, _) = try any_unit_at(all, at)
  is_fluid = unit is :ounce and all.get(past_abbreviation(all, at)) is some(:word("fl" | "fluid"))
  if is_fluid { :volume } else { unit.measure }
}

fn is_short(word: Str) -> Bool {
  singular = word.trim_suffix("s")
  units.has(singular) or singular is "cc" | "dl" | "fl" | "fz" | "lt"
}

// The unit after a number, and the position after all of it, with a short unit's period. A
// deciliter has no Unit.
pub fn whole_unit_after(all: [Token], number_end: Int) -> (Unit?, Int)? {
  var at = unit_start(all, number_end)
  if all.get(at) is some(:word("sq" | "square" | "cu" | "cubic")) {
    at = past_abbreviation(all, at)
  }

  if all[at..] is [:word("pack"), :space, :word("of"), ..] { return none }

  var unit: Unit? = none, end = at + 1
  if not (all.get(at) is some(:word(word)) and is_deciliter(word)) {
    found = try any_unit_at(all, at)
    unit = found.0
    end = found.1
  }

  next = past_abbreviation(all, at)
  if unit == :ounce and all.get(next) is some(:word("fl" | "fluid")) {
    unit = :fluid_ounce
    end = next + 1
  }

  (
    unit,
    if all[end - 1] is :word(last) and is_short(last) { tokens.past_period(all, end) } else { end },
  )
}

// How one number's unit compares with an earlier one's. If that has none, as in 3-4 lb, it's
// shared.
pub type UnitStep = same | larger | other

pub fn unit_step(all: [Token], first: Reading, second: Reading) -> UnitStep {
  (from, _) = any_unit_at(all, tokens.past_separator(all, first.end)) else return :same
  (to, _) = any_unit_at(all, unit_start(all, second.end)) else return :other
  if to == from { return :same }
  climbs = ladders.any(ladder => ladder.find(from) is some(rung) and ladder[rung..].has(to))
  if climbs { :larger } else { :other }
}

// Reads the number that starts at a token, and its unit if it has one.
pub fn amount_at(all: [Token], at: Int, context: Context) -> Reading? {
  fraction = numerals.fraction_at(all, at)
  is_fraction = fraction is not none
  number = try (fraction else numerals.number_at(all, at))
  (unit, end) = unit_at(all, tokens.past_separator(all, number.end), context) else return number
  name = if is_fraction or number.words == ["one"] { unit.singular } else { unit.plural }
  Reading { ..number, words: number.words + tokens.words(name), end }
}

// Whether a warning's dash is the bullet of an item such as "2% milk".
fn is_bullet(all: [Token], at: Int) -> Bool {
  all.get(at - 1) is none | some(:space)
    and numerals.fraction_or_number_at(all, at + 1) is some(number)
    and tokens.has(all, tokens.past_separator(all, number.end), :mark('%'))
}

// Whether a dash goes on from the amount before it. The quote mark in 12 "-14 " belongs to that.
pub fn links_back(all: [Token], at: Int) -> Bool {
  all[at - 1] is not :mark('\n' | ':')
    and (quotes.is_mark(all[at - 1]) or not numerals.starts_afresh(all, at))
}

// Names a sign by the numbers around it, as in 4 x 330, 6-12 and -18.
pub fn sign_at(all: [Token], at: Int, follows_number: Bool, context: Context) -> Str? {
  match all[at] {
    :word("x") | :mark('*') => {
      precedes_number = amount_at(all, tokens.past_separator(all, at + 1), context) is not none
      is_product = if context is :quantity and all[at] is :word(_) {
        follows_number or precedes_number
      } else {
        follows_number and precedes_number
      }

      if is_product { "times" } else { none }
    }
    :mark('-' | '–') => {
      amount = try amount_at(all, at + 1, context)
      if follows_number and links_back(all, at) { return "to" }

      // Here a dash is often a bullet, and "minus two percent milk" would sound like a denial.
      if all.get(at - 1) is some(:mark('\n' | ':')) {
        return if tokens.has(all, tokens.past_separator(all, amount.end), :mark('°')) {
          "minus"
        } else {
          none
        }
      }

      if context is :warning and is_bullet(all, at) { return none }
      if numerals.starts_afresh(all, at) { "minus" } else { none }
    }
    else => none
  }
}
