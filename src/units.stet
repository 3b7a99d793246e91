// The known units, and the ways to write them. To add a unit, give it a row in `Unit`, and a place
// on a ladder if it has one. The proofreader needs its short forms too, in its own table.
//
// A written unit is read in three ways:
// - `short_form_at` finds just the short forms that are said in full, such as g and fl oz.
// - `unit_at` finds a unit however it's written. Pairs, a name's amounts and the glossary use it.
// - `range_unit_at` is the same with two exceptions, and only ranges use it.
import ./quotes
import ./tokens { Token, has, past_period, past_separator }

pub type Measure = weight | volume

// A short form that ends in s has to be listed without it too, as lbs is.
pub table Unit | short_forms: Str | singular: Str | plural: Str    | measure: Measure? {
  microgram    | "mcg ug µg μg"   | "microgram"   | "micrograms"   | :weight
  milligram    | "mg"             | "milligram"   | "milligrams"   | :weight
  gram         | "g gr gm"        | "gram"        | "grams"        | :weight
  kilogram     | "kg kgs"         | "kilogram"    | "kilograms"    | :weight
  milliliter   | "ml"             | "milliliter"  | "milliliters"  | :volume
  centiliter   | "cl"             | "centiliter"  | "centiliters"  | :volume
  deciliter    | ""               | "deciliter"   | "deciliters"   | :volume
  liter        | "l ltr"          | "liter"       | "liters"       | :volume
  ounce        | "oz"             | "ounce"       | "ounces"       | :weight
  fluid_ounce  | "floz"           | "fluid ounce" | "fluid ounces" | :volume
  pound        | "lb lbs"         | "pound"       | "pounds"       | :weight
  pint         | "pt"             | "pint"        | "pints"        | :volume
  quart        | "qt"             | "quart"       | "quarts"       | :volume
  gallon       | "gal"            | "gallon"      | "gallons"      | :volume
  millimeter   | "mm"             | "millimeter"  | "millimeters"  | none
  centimeter   | "cm"             | "centimeter"  | "centimeters"  | none
  meter        | "m"              | "meter"       | "meters"       | none
  inch         | "\" ”"           | "inch"        | "inches"       | none
  foot         | "ft ' ’"         | "foot"        | "feet"         | none
  piece        | "pc pcs"         | "piece"       | "pieces"       | none
  pack         | "pk"             | "pack"        | "pack"         | none
  count        | "ct"             | "count"       | "count"        | none
  percent      | "%"              | "percent"     | "percent"      | none
}

// These short forms are said as they're written.
table other_short_form(singular: Str) -> Unit? {
  "cc" => :milliliter
  "dl" => :deciliter
  "lt" => :liter
  "fz" => :fluid_ounce
  else => none
}

// So are these names.
table other_name(singular: Str) -> Unit? {
  "microgramme"          => :microgram
  "milligramme"          => :milligram
  "gramme"               => :gram
  "kilo" or "kilogramme" => :kilogram
  "millilitre"           => :milliliter
  "centilitre"           => :centiliter
  "decilitre"            => :deciliter
  "litre"                => :liter
  "millimetre"           => :millimeter
  "centimetre"           => :centimeter
  "metre"                => :meter
  else                   => none
}

// The units that a range may climb through, as 500g-1kg does, each from the smallest up.
const ladders: List<List<Unit>> = [
  [:microgram, :milligram, :gram, :kilogram],
  [:milliliter, :centiliter, :liter],
  [:ounce, :pound],
  [:fluid_ounce, :pint, :quart, :gallon],
  [:millimeter, :centimeter, :meter],
  [:inch, :foot],
]

// Words that only say which unit is meant, as in 1 U.S. pint and 2 wt oz.
const qualifiers: List<Text> = tokens.words("us u s uk imp imperial dry liq liquid net wt")

const by_short_form: Map<Text, Unit> =
  Map.of_pairs(Unit.all.flat_map(unit => unit.short_forms.words().map(form => ("{form}", unit))))

const by_name: Map<Text, Unit> = Map.of_pairs(
  Unit.all.flat_map(unit => [unit.singular, unit.plural].map(name => ("{name}", unit)))
)

fn from_short_form(word: Str) -> Unit? {
  singular = word.trim_suffix("s")
  by_short_form.get(singular) else other_short_form(singular)
}

fn from_name(word: Str) -> Unit? { by_name.get(word) else other_name(word.trim_suffix("s")) }

// A unit, and the position of the first token after it.
pub data Found { unit: Unit, end: Int }

fn past_abbreviation(all: [Token], at: Int) -> Int { past_separator(all, past_period(all, at + 1)) }

fn is_fluid(all: [Token], at: Int) -> Bool { all.get(at) is some(:word("fl" | "fluid")) }

// The short form that starts at a token, if it's one that's said in full.
pub fn short_form_at(all: [Token], at: Int) -> Found? {
  match all[at..] {
    [:word("fl"), ..] => {
      next = past_abbreviation(all, at)
      if has(all, next, :word("oz")) { Found { unit: :fluid_ounce, end: next + 1 } } else { none }
    }
    [:word(word), ..] => Found { unit: try by_short_form.get(word), end: at + 1 }
    // Neither 12'' nor 80's is in feet.
    [:mark('\'' | '’'), :mark('\'' | '’'), ..] => Found { unit: :inch, end: at + 2 }
    [:mark('\'' | '’'), :word("s"), ..] | [:mark(_), :digits(_), ..] => none
    [:mark(mark), ..] => Found { unit: try by_short_form.get("{mark}"), end: at + 1 }
    else => none
  }
}

// The unit that starts at a token, in short or in full. It reads just the oz of oz fl.
fn any_form_at(all: [Token], at: Int) -> Found? {
  some(:word(word)) = all.get(at) else return short_form_at(all, at)
  if not is_fluid(all, at) {
    return Found { unit: try (from_short_form(word) else from_name(word)), end: at + 1 }
  }

  next = past_abbreviation(all, at)
  if all.get(next) is not some(:word("oz" | "ozs" | "ounce" | "ounces")) { return none }
  Found { unit: :fluid_ounce, end: next + 1 }
}

// The unit that starts at a token, however it's written.
fn unit_at(all: [Token], at: Int) -> Found? {
  found = try any_form_at(all, at)
  next = past_abbreviation(all, at)
  if found.unit is not :ounce or not is_fluid(all, next) { return found }
  Found { unit: :fluid_ounce, end: next + 1 }
}

// A range knows no deciliter, and takes oz fl for ounces. So 2 dl-3 dl has no "to".
fn range_unit_at(all: [Token], at: Int) -> Found? {
  found = try any_form_at(all, at)
  if found.unit is :deciliter { none } else { found }
}

// Whether some text with no numbers has a unit, or the first half of fl oz. A quote mark is only a
// unit after a number.
pub fn has_unit(all: [Token]) -> Bool {
  any at, token in all {
    is_fluid(all, at) or (unit_at(all, at) is not none and not quotes.is_mark(token))
  }
}

// The position of the unit after a number, if it has one.
fn unit_start(all: [Token], number_end: Int) -> Int {
  var at = number_end
  loop {
    match all.get(at) {
      some(:space | :mark('-' | '(' | '\n')) => at += 1
      some(:word(word)) if qualifiers.has(word) => at = past_abbreviation(all, at)
      else => return at
    }
  }
}

// What the unit after a number measures.
pub fn measure_after(all: [Token], number_end: Int) -> Measure? {
  (try unit_at(all, unit_start(all, number_end))).unit.measure
}

// The unit after a number in a name, with all that has to move with it: a word such as "square"
// before it, and a short form's period after it.
pub fn whole_unit_after(all: [Token], number_end: Int) -> Found? {
  var at = unit_start(all, number_end)
  if all.get(at) is some(:word("sq" | "square" | "cu" | "cubic")) {
    at = past_abbreviation(all, at)
  }

  if all[at..] is [:word("pack"), :space, :word("of"), ..] { return none }

  Found { unit, end } = try unit_at(all, at)
  is_short = all[end - 1] is :word(last) and (last == "fl" or from_short_form(last) is not none)
  Found { unit, end: if is_short { past_period(all, end) } else { end } }
}

// The position after the unit of a range's first number, as in 8 ounces-1 pound. A lone letter may
// mean anything, so it doesn't count.
pub fn past_first_in_range(all: [Token], number_end: Int) -> Int? {
  at = past_separator(all, number_end)
  if all.get(at) is some(:word(word)) and word.size > 1 {
    range_unit_at(all, at)?.end
  } else {
    none
  }
}

// How the unit of a range's second number compares with its first's. If that has none, as in
// 3-4 lb, they share one.
pub type Step = same | larger | other

pub fn step_in_range(all: [Token], first_end: Int, second_end: Int) -> Step {
  from = range_unit_at(all, past_separator(all, first_end))?.unit else return :same
  to = range_unit_at(all, unit_start(all, second_end))?.unit else return :other
  if to == from { return :same }
  climbs = ladders.any(ladder => ladder.find(from) is some(rung) and ladder[rung..].has(to))
  if climbs { :larger } else { :other }
}
