// Finds a warning's lists and ranges of additive codes, such as 220,223 and E220-E228.
import ./magnitudes { is_less }
import ./tokens { Token }

fn is_code(digits: Str) -> Bool { digits.size is 3 | 4 and not digits.starts_with("0") }

// The positions of the commas inside the lists, in order.
pub fn list_commas(all: [Token]) -> List<Int> {
  var found = List<Int>(), start = 0
  while start < all.size {
    var last = start
    while all[last..] is [:digits(_), :mark(','), :digits(_), ..] { last += 2 }
    if not all[start..=last].any(token => token is :digits(group) and not is_code(group)) {
      for comma in start + 1..last by 2 { found.push(comma) }
    }

    start = last + 1
  }

  found
}

// E150a has the digits 150 and the letter a. `end` is the position of the token after it.
data ENumber { digits: Text, letter: Text, end: Int }

fn e_number_at(all: [Token], at: Int) -> ENumber? {
  if all.get(at) is not some(:word("e")) { return none }
  start = if all.get(at + 1) is some(:space | :mark('-')) { at + 2 } else { at + 1 }
  match all[start..] {
    [:digits(digits), :word(letter), ..] if letter.size == 1 => ENumber {
      digits,
      letter,
      end: start + 2,
    }
    [:digits(digits), ..] => ENumber { digits, letter: "", end: start + 1 }
    else => none
  }
}

fn ENumber.is_below(self, other: ENumber) -> Bool {
  if @digits == other.digits { @letter < other.letter } else { is_less(@digits, other.digits) }
}

const max_e_number_tokens = 4

// Whether a token is a dash that leads from one E number to a larger one.
pub fn links_rising_e_numbers(all: [Token], at: Int) -> Bool {
  tokens.is_dash(all[at])
    and e_number_at(all, at + 1) is some(second)
    and any start in at - max_e_number_tokens..at {
      e_number_at(all, start) is some(first) and first.end == at and first.is_below(second)
    }
}
