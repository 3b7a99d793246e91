// Compares written numbers exactly, however long they are.

// The number that some digits spell.
pub spec fn value(digits: [u8]) -> Int { value_of_digits(digits, 10) }

// Place 0 is the ones, place 1 is the tens, and so on.
fn digit_in(digits: [u8], place: Size) -> Int {
  if place < digits.size { Int(digits[digits.size - 1 - place] - '0') } else { 0 }
}

// The number that's left when the digits below a place are dropped.
spec fn value_from(digits: [u8], place: Size) -> Int {
  value(digits[..max(digits.size - place, 0)])
}

// Compares two runs of digits, which may be too long for an Int.
pub fn is_less(left: [u8], right: [u8]) -> Bool {
  require left.all(digit => digit.is_digit()), right.all(digit => digit.is_digit())
  claim result == (value(left) < value(right))

  var difference = 0  // At the highest place where they differ.
  for place in reverse 0..max(left.size, right.size) {
    invariant difference.sign() == (value_from(left, place) - value_from(right, place)).sign()

    if difference == 0 { difference = digit_in(left, place) - digit_in(right, place) }
  }

  difference < 0
}

// How large a number is. 1.25 has the digits 125 and two places, and 1½ has the digit 1 and twelve
// twenty-fourths. Every fraction that has a name is a whole number of those.
pub data Magnitude { digits: Text = "", places: Size = 0, twenty_fourths: TwentyFourths = 0 }

pub type TwentyFourths = Int where 0 <= it < 24

// The number times 24, and times ten for each of some places, which are no fewer than its own.
spec fn Magnitude.scaled(self, places: Int) -> Int {
  if places <= @places { value(@digits) * 24 + @twenty_fourths } else { @scaled(places - 1) * 10 }
}

// Its digits as far as some decimal places, by long division.
fn Magnitude.digits_to(self, places: Int) -> List<u8> {
  require places >= @places
  claim value(result) * 24 <= @scaled(places) < (value(result) + 1) * 24

  var digits = copy @digits.bytes, rest: Int = @twenty_fourths
  for place in @places..places {
    invariant 0 <= rest < 24 and value(digits) * 24 + rest == @scaled(place)

    digits.push('0' + u8(rest * 10 / 24))
    rest = rest * 10 % 24
  }

  digits
}

pub fn Magnitude.is_below(self, other: Magnitude) -> Bool {
  claim result == (@scaled(max(@places, other.places)) < other.scaled(max(@places, other.places)))

  // Two more places are enough to tell a fraction from any number that isn't equal to it.
  places = max(@places, other.places) + 2
  is_less(@digits_to(places), other.digits_to(places))
}

test "a third is between the decimals on either side of it, and an eighth is equal to its own" {
  third = Magnitude { twenty_fourths: 8 }
  expect Magnitude { digits: "333", places: 3 }.is_below(third)
  expect third.is_below(Magnitude { digits: "334", places: 3 })

  eighth = Magnitude { twenty_fourths: 3 }
  decimal = Magnitude { digits: "125", places: 3 }
  expect not eighth.is_below(decimal) and not decimal.is_below(eighth)
}
