// Says amounts such as 1,250.5 g and 1 1/2 lb. Nothing is rounded, and no unit is converted.
import ./numerals { Reading }
import ./quotes
import ./tokens { Token }
import ./units

// In the quantity column, 2 l is surely two liters. In prose, such as "Size 2 L" or "3M", a single
// letter may mean anything, so there it's left as a letter. A brand is worded as a name is.
pub type Context = name | quantity | warning

// Whether a short form is surely a unit, even in prose. The mark in 12" pizza is one, but the last
// one in "Route 66" closes a quotation.
fn is_sure_unit(all: [Token], at: Int) -> Bool {
  match all[at] {
    :word(word) => word.char_count() > 1
    :mark('%') => true
    :mark('"' | '”') => all[at - 1] is not :space and not quotes.is_quotation_mark(all, at)
    else => false
  }
}

// Reads the number that starts at a token, and its unit if that's a short form to say in full.
pub fn amount_at(all: [Token], at: Int, context: Context) -> Reading? {
  fraction = numerals.fraction_at(all, at)
  is_fraction = fraction is not none
  number = try (fraction else numerals.number_at(all, at))
  unit_start = tokens.past_separator(all, number.end)
  units.Found { unit, end } = units.short_form_at(all, unit_start) else return number
  if context is not :quantity and not is_sure_unit(all, unit_start) { return number }
  name = if is_fraction or number.words == ["one"] { unit.singular } else { unit.plural }
  Reading { ..number, words: number.words + tokens.words(name), end }
}

// Whether a warning's dash is the bullet of an item such as "2% milk".
fn is_bullet(all: [Token], at: Int) -> Bool {
  all.get(at - 1) is none | some(:space)
    and numerals.fraction_or_number_at(all, at + 1) is some(number)
    and tokens.has(all, tokens.past_separator(all, number.end), :mark('%'))
}

// Whether a dash goes on from the amount before it. The quote mark in 12 "-14 " belongs to that.
pub fn links_back(all: [Token], at: Int) -> Bool {
  all[at - 1] is not :mark('\n' | ':')
    and (quotes.is_mark(all[at - 1]) or not numerals.starts_afresh(all, at))
}

// Names a sign by the numbers around it, as in 4 x 330, 6-12 and -18.
pub fn sign_at(all: [Token], at: Int, follows_number: Bool, context: Context) -> Str? {
  match all[at] {
    :word("x") | :mark('*') => {
      precedes_number = amount_at(all, tokens.past_separator(all, at + 1), context) is not none
      is_product = if context is :quantity and all[at] is :word(_) {
        follows_number or precedes_number
      } else {
        follows_number and precedes_number
      }

      if is_product { "times" } else { none }
    }
    :mark('-' | '–') => {
      amount = try amount_at(all, at + 1, context)
      if follows_number and links_back(all, at) { return "to" }

      // Here a dash is often a bullet, and "minus two percent milk" would sound like a denial.
      if all.get(at - 1) is some(:mark('\n' | ':')) {
        return if tokens.has(all, tokens.past_separator(all, amount.end), :mark('°')) {
          "minus"
        } else {
          none
        }
      }

      if context is :warning and is_bullet(all, at) { return none }
      if numerals.starts_afresh(all, at) { "minus" } else { none }
    }
    else => none
  }
}
