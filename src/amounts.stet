// Finds the amounts in a name, which only move whole (rule 8 in NOTES.md).
import ./numbers
import ./numerals
import ./tokens { Span, Token }
import ./units { Unit }
import ./wording { Cell }

// A number, any word such as "billion", and any unit.
data Amount { span: Span, unit: Unit? = none, is_age: Bool = false }

fn past_scales(all: [Token], number_end: Int) -> Int {
  var end = number_end
  while numerals.past_scale(all, end) is some(next) { end = next }
  end
}

// If a word such as "months" follows a number, the position after it and any period that it has.
fn past_age(all: [Token], number_end: Int) -> Int? {
  at = tokens.past_separator(all, number_end)
  some(:word(word)) = all.get(at) else return none
  match word.trim_suffix("s") {
    "day" | "week" | "month" | "year" => at + 1
    "wk" | "mo" | "yr" => tokens.past_period(all, at + 1)
    else => none
  }
}

// A number in words needs a unit to be an amount. So do the figures of A2, and they belong to their
// word and not to the amount, since they may end a brand.
fn amount_at(name: Cell, index: Int) -> Amount? {
  term = name.terms[index]
  if not numbers.is_number_word(term.words[0]) { return none }

  // The words of a number move together already, so just the last has to find the unit.
  number_end = name.number(index)?.end else name.spans[index].end
  end = if term.is_number { past_scales(name.written, number_end) } else { number_end }
  is_in_word = name.is_end_of_word(name.spans[index].start) and end == number_end
  start = if is_in_word { end } else { name.spans[index].start }
  if units.whole_unit_after(name.written, end) is some(found) {
    return Amount { span: Span { start, end: found.end }, unit: found.unit }
  }

  if is_in_word or not term.is_number { return none }
  age_end = past_age(name.written, end) else return Amount { span: Span { start, end } }
  Amount { span: Span { start, end: age_end }, is_age: true }
}

fn are_linked(all: [Token], first: Amount, second: Amount) -> Bool {
  if first.is_age and not second.is_age { return false }
  allows_comma = first.unit == :pound and second.unit == :ounce
  all[first.span.end..second.span.start].all(
    token => token is :space | :mark('-' | '–' | '—' | '−')
      or (allows_comma and token is :mark(','))
  )
}

// A number stays with the word after it, so 10 Billion has to stay with its CFU.
fn with_word_after_scale(all: [Token], amount: Span) -> Span {
  goes_on = all[amount.end - 1..] is [:word(word), :space, :word(_), ..] and numbers.is_scale(word)
  if goes_on { Span { ..amount, end: amount.end + 2 } } else { amount }
}

// The spans to tie together. They may overlap.
pub fn spans(name: Cell) -> List<Span> {
  var found = List<Span>(), last: Amount? = none
  for index, span in name.spans {
    if last is some(before) and span.start < before.span.end { continue }
    amount = amount_at(name, index) else continue
    if last is some(before) and are_linked(name.written, before, amount) {
      found.push(Span { start: before.span.start, end: amount.span.end })
    }

    found.push(with_word_after_scale(name.written, amount.span))
    last = amount
  }

  found
}
