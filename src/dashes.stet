// Decides how a hyphen or an en dash is heard. Two kinds never get here: the one in 1-1/2 or 12-oz
// is read with its amount, and pairs.stet has turned that of a quantity's multipack into an x.
import ./additives
import ./numerals
import ./pairs
import ./quantities { Context }
import ./ranges
import ./tokens { Token, has, is_dash, past_separator }

pub type Word = to | minus | dash

// The amount that a dash comes after. A unit in full is one such as the "ounces" of 8 ounces.
pub data AmountBefore { start: Int, has_unit_in_full: Bool }

// What's worked out once for all the dashes of a cell.
pub type Dashes {
  context: Context,
  in_doubtful_pairs: Set<Int>,  // The positions of a name's, as in Cola 6-12 fl oz.
}

pub fn Dashes.new(all: [Token], context: Context) -> Dashes {
  needs_pairs = context is :name and all.any(is_dash)
  Dashes {
    context,
    in_doubtful_pairs: if needs_pairs { pairs.dashes(all, :doubtful) } else { Set() },
  }
}

// The word for the dash at a position. With none, it's only punctuation.
pub fn Dashes.word_for(self, all: [Token], at: Int, before: AmountBefore?) -> Word? {
  if @context is :warning and additives.links_rising_e_numbers(all, at) { return :to }
  if before is some(first)
      and ranges.links_amounts(all, at)
      and @between_amounts(all, at, first) is some(word) {
    return word
  }

  if is_minus(all, at, @context) { :minus } else { none }
}

fn Dashes.between_amounts(self, all: [Token], at: Int, first: AmountBefore) -> Word? {
  // After a unit in full, a dash that makes no range is silent, as in 1 pound-4 ounces.
  if first.has_unit_in_full {
    return if @makes_range(all, at, first) { :to } else { none }
  }

  // refusals.stet refuses a quantity if this is no range, and a warning is taken as it comes.
  if @context is not :name { return :to }

  // A name isn't refused, so there such a dash is called what it is.
  if @makes_range(all, at, first) and not @in_doubtful_pairs.has(at) { :to } else { :dash }
}

// A warning's range needn't rise.
fn Dashes.makes_range(self, all: [Token], at: Int, first: AmountBefore) -> Bool {
  if @context is :warning { return ranges.units_fit(all, first.start, at + 1) }
  ranges.is_possible(all, first.start, at + 1)
}

fn is_minus(all: [Token], at: Int, context: Context) -> Bool {
  amount = quantities.amount_at(all, at + 1, context) else return false

  // Here a dash is often a bullet, and "minus two percent milk" would sound like a denial.
  if all.get(at - 1) is some(:mark('\n' | ':')) {
    return has(all, past_separator(all, amount.end), :mark('°'))
  }

  numerals.starts_afresh(all, at) and not (context is :warning and is_bullet(all, at))
}

// Whether a warning's dash is the bullet of an item such as "2% milk".
fn is_bullet(all: [Token], at: Int) -> Bool {
  all.get(at - 1) is none | some(:space)
    and numerals.fraction_or_number_at(all, at + 1) is some(number)
    and has(all, past_separator(all, number.end), :mark('%'))
}
