// Says amounts such as 1,250.5 g and 1 1/2 lb. Nothing is rounded, and no unit is converted.
import ./numerals { Reading }
import ./quotes
import ./tokens { Token }
import ./units

// In the quantity column, 2 l is surely two liters. In prose, such as "Size 2 L" or "3M", a single
// letter may mean anything, so there it's left as a letter. A brand is worded as a name is.
pub type Context = name | quantity | warning

// Whether a short form is surely a unit, even in prose. The mark in 12" pizza is one, but the last
// one in "Route 66" closes a quotation.
fn is_sure_unit(all: [Token], at: Int) -> Bool {
  match all[at] {
    :word(word) => word.char_count() > 1
    :mark('%') => true
    :mark('"' | '”') => all[at - 1] is not :space and not quotes.is_quotation_mark(all, at)
    else => false
  }
}

// Reads the number that starts at a token, and its unit if that's a short form to say in full.
pub fn amount_at(all: [Token], at: Int, context: Context) -> Reading? {
  fraction = numerals.fraction_at(all, at)
  is_fraction = fraction is not none
  number = try (fraction else numerals.number_at(all, at))
  unit_start = tokens.past_separator(all, number.end)
  units.Found { unit, end } = units.short_form_at(all, unit_start) else return number
  if context is not :quantity and not is_sure_unit(all, unit_start) { return number }
  name = if is_fraction or number.words == ["one"] { unit.singular } else { unit.plural }
  Reading { ..number, words: number.words + tokens.words(name), end }
}

// Whether a token is an x or a star that's heard as "times", as in 4 x 330.
pub fn is_times(all: [Token], at: Int, follows_number: Bool, context: Context) -> Bool {
  if all[at] is not :word("x") | :mark('*') { return false }
  precedes_number = amount_at(all, tokens.past_separator(all, at + 1), context) is not none
  if context is :quantity and all[at] is :word(_) {
    follows_number or precedes_number
  } else {
    follows_number and precedes_number
  }
}
