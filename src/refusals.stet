// Decides which quantities are refused, since a shopper might hear the wrong amount.
import ./numerals
import ./pairs
import ./quotes
import ./ranges
import ./tokens { Token }
import ./wording { Cell }

pub type Reason =
  | stray_point        // ca.5 l
  | dash_across_units  // 1 lb-4 oz
  | doubtful_pair      // 6-12 fl oz
  | doubtful_quote     // 6 "Jumbo"
  | spoken_comma       // 1,5 l
  | false_range        // 12-8 ct
  | spaced_range       // 1/2 - 1 lb
  | merging_numbers    // 1 500 g
  | negative           // 24 -2 l
  | stray_number_sign  // 5#

// The first reason to refuse a quantity, if there's any.
pub fn reason(take quantity: List<Token>) -> Reason? {
  if numerals.has_stray_point(quantity) { return :stray_point }
  if ranges.has_dash_across_units(quantity) { return :dash_across_units }
  if pairs.has_doubtful(quantity) { return :doubtful_pair }
  if quotes.has_doubtful(quantity) { return :doubtful_quote }

  // A multipack keeps its dash here, since that may join a range to a third number, as in 4-6-4 oz.
  multipacks = pairs.dashes(quantity, :multipack)
  cell = Cell(quantity, :quantity)
  for index, span in cell.spans {
    if cell.terms[index].words.has("comma") { return :spoken_comma }
    if is_false_range(cell, index) and not multipacks.has(span.start) { return :false_range }
    if ends_spaced_range(cell, index) { return :spaced_range }
    if merges_with_last_number(cell, index) { return :merging_numbers }
    if makes_negative(cell, index) { return :negative }
    if is_stray_number_sign(cell.written, span.start) { return :stray_number_sign }
  }

  none
}

fn is_false_range(cell: Cell, index: Int) -> Bool {
  if not cell.says_mark_as(index, "to") { return false }
  first = cell.amount_before(index) else panic("\"to\" comes after an amount")
  not ranges.is_possible(cell.written, first.start, cell.spans[index + 1].start)
}

fn ends_spaced_range(cell: Cell, index: Int) -> Bool {
  cell.terms[index].is_number
    and cell.amount_before(index) is some(first)
    and ranges.is_spaced_range(cell.written, first.start, cell.spans[index].start)
}

fn merges_with_last_number(cell: Cell, index: Int) -> Bool {
  cell.terms[..=index] is [.., last, term] and term.is_number and wording.runs_together(last, term)
}

// The "minus" of +/- is only a tolerance.
fn makes_negative(cell: Cell, index: Int) -> Bool {
  cell.says_mark_as(index, "minus")
    and cell.written[..cell.spans[index].start] is not [.., :mark('+'), :mark('/')]
}

// A # is said as "number", which is right in #10 can, but not in 5#.
fn is_stray_number_sign(all: [Token], at: Int) -> Bool {
  all[at] is :mark('#') and all.get(at + 1) is not some(:digits(_))
}
