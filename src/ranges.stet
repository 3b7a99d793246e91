// Whether the dash between two numbers can mean "to". pairs.stet has more rules for 6-12 fl oz.
import ./numerals { Reading }
import ./quantities
import ./quotes
import ./tokens { Token, is_figure }
import ./units

fn number_at(all: [Token], at: Int) -> Reading {
  numerals.fraction_or_number_at(all, at) else panic("\"to\" is between two numbers")
}

fn rises(all: [Token], first: Reading, second: Reading) -> Bool {
  match units.step_in_range(all, first.end, second.end) {
    :same => first.magnitude is some(low) and second.magnitude is some(high) and low.is_below(high)
    :larger => true
    :other => false
  }
}

fn is_link(token: Token) -> Bool { token is :mark('-' | '–' | '—' | '/' | '\u{2044}') }

// Whether a dash or a slash joins the number that starts at a token to one before it.
fn has_link_before(all: [Token], start: Int) -> Bool {
  all[..start].find_last_where(token => not is_link(token)) is some(at)
    and at < start - 1
    and is_figure(all[at])
}

fn has_link_after(all: [Token], end: Int) -> Bool {
  all[end..].find_where(token => not is_link(token)) is some(links)
    and links > 0
    and numerals.fraction_or_number_at(all, end + links) is not none
}

// Whether the numbers that start at two tokens can be the ends of a range. Those in 12-8 and in
// 4/6-12 can't.
pub fn is_possible(all: [Token], first_start: Int, second_start: Int) -> Bool {
  second = number_at(all, second_start)
  rises(all, number_at(all, first_start), second)
    and not has_link_before(all, first_start)
    and not has_link_after(all, second.end)
}

// The same for just their units, whether or not the numbers rise.
pub fn units_fit(all: [Token], first_start: Int, second_start: Int) -> Bool {
  first = number_at(all, first_start)
  units.step_in_range(all, first.end, number_at(all, second_start).end) is not :other
}

// Whether a dash goes on from the amount before it. The quote mark in 12 "-14 " belongs to that.
fn links_back(all: [Token], at: Int) -> Bool {
  all[at - 1] is not :mark('\n' | ':')
    and (quotes.is_mark(all[at - 1]) or not numerals.starts_afresh(all, at))
}

// Whether a token after an amount is a dash that leads from it to another.
pub fn links_amounts(all: [Token], at: Int) -> Bool {
  tokens.is_dash(all[at])
    and numerals.fraction_or_number_at(all, at + 1) is not none
    and links_back(all, at)
}

// Whether two neighboring amounts of a quantity would be a range but for the spaces around a dash.
// With no space after it, the dash is "to" or "minus".
pub fn is_spaced_range(all: [Token], first_start: Int, second_start: Int) -> Bool {
  if all[..second_start] is not [.., :mark('-' | '–'), :space] { return false }
  closed_up = all[first_start..second_start].filter(token => token is not :space)
  links_back(closed_up, closed_up.size - 1) and is_possible(all, first_start, second_start)
}

// Whether a dash leads from a unit to another thing, as in 1 lb-4 oz. This counts one that a symbol
// makes silent too, as in 10m²-6 rolls.
pub fn has_dash_across_units(all: [Token]) -> Bool {
  var last: Reading? = none, at = 0
  while at < all.size {
    if quantities.amount_at(all, at, :quantity) is some(amount) {
      last = number_at(all, at)
      at = amount.end
      continue
    }

    if all[at] is :word(_) { last = none }
    if last is some(first)
        and links_amounts(all, at)
        and units.step_in_range(all, first.end, number_at(all, at + 1).end) is :other {
      return true
    }

    at += 1
  }

  false
}
