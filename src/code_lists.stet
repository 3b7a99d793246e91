// Finds a warning's lists of additive codes, such as 220,223, which look like one number.
import ./tokens { Token }

fn is_code(digits: Str) -> Bool { digits.size is 3 | 4 and not digits.starts_with("0") }

// The positions of the commas inside the lists, in order.
pub fn commas(all: [Token]) -> List<Int> {
  var found = List<Int>(), start = 0
  while start < all.size {
    var last = start
    while all[last..] is [:digits(_), :mark(','), :digits(_), ..] { last += 2 }
    if not all[start..=last].any(token => token is :digits(group) and not is_code(group)) {
      for comma in start + 1..last by 2 { found.push(comma) }
    }

    start = last + 1
  }

  found
}
