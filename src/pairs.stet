// In a quantity, the dash in 24-16.9 fl oz marks a multipack, and the one in 3-4 lb a range.
import ./magnitudes { is_less, value }
import ./numerals { Numeral }
import ./tokens { Token }
import ./units { Measure }

// A whole number, a dash, and a whole or decimal number with a unit of weight or volume.
data Pair {
  first: Text,
  dash: Int,  // Its position among the tokens.
  second: Numeral,
  measure: Measure,
  precedes_containers: Bool,
}

pub type Meaning = multipack | doubtful | range

const containers: List<Text> =
  tokens.words("cans bottles jars cups bags bars boxes packs packets pouches")

spec fn Pair.has_larger_second(self) -> Bool {
  value(@second.whole) > value(@first)
    or (value(@second.whole) == value(@first) and value(@second.places) > 0)
}

fn Pair.rises(self) -> Bool {
  claim result == @has_larger_second()

  if is_less("0", @second.places) {
    not is_less(@second.whole, @first)
  } else {
    is_less(@first, @second.whole)
  }
}

fn Pair.meaning(self) -> Meaning {
  // README.md gives the three rules.
  claim (result is :range)
    == (@has_larger_second() and @measure is :weight and not @precedes_containers)
  claim (result is :multipack) == (1 <= value(@first) <= 99 and not @has_larger_second())

  if not @rises() {
    if @first.parse_digits(10) is some(1..=99) { :multipack } else { :doubtful }
  } else if @measure is :volume or @precedes_containers {
    :doubtful
  } else {
    :range
  }
}

// Whether a token goes on from a number, as the last digits of 1.5, 1,024 and 1/2 do.
fn continues_number(all: [Token], at: Int) -> Bool {
  all[..at] is [.., :digits(_), :mark('.' | ',' | '/' | '\u{2044}')]
    or numerals.is_leading_point(all, at - 1)
}

fn pair_at(all: [Token], at: Int, last_containers: Int?) -> Pair? {
  if continues_number(all, at) { return none }
  first = try numerals.numeral_at(all, at)
  if not first.places.is_empty() or all.get(first.end) is not some(:mark('-' | '–')) { return none }
  second = try numerals.numeral_at(all, first.end + 1)
  Pair {
    first: first.whole,
    dash: first.end,
    second,
    measure: try units.measure_after(all, second.end),
    precedes_containers: last_containers is some(last) and last > at,
  }
}

fn find(all: [Token]) -> List<Pair> {
  claim every pair in result { all.get(pair.dash) is some(:mark('-' | '–')) }

  last_containers = all.find_last_where(token => token is :word(word) and containers.has(word))
  var found = List<Pair>()
  for at in 0..all.size {
    if pair_at(all, at, last_containers) is some(pair) { found.push(pair) }
  }

  found
}

// The positions of the dashes of the pairs that have some meaning.
pub fn dashes(all: [Token], meaning: Meaning) -> Set<Int> {
  Set.of(find(all).filter(pair => pair.meaning() == meaning).map(pair => pair.dash))
}

// Whether there's a pair that may be a multipack or a range, as in 6-12 fl oz.
pub fn has_doubtful(all: [Token]) -> Bool {
  // No pair that's let through is left as a range that doesn't rise (rule 7 in NOTES.md).
  claim result
    or every pair in find(all) { pair.meaning() is :multipack or pair.has_larger_second() }

  find(all).any(pair => pair.meaning() is :doubtful)
}

spec fn numbers_in(all: [Token]) -> [Token] {
  all.filter(token => token is :digits(_) | :mark('.' | ','))
}

// Turns 24-16.9 fl oz into 24 x 16.9 fl oz, so that nothing later can tell them apart.
pub fn write_out_multipacks(all: [Token]) -> List<Token> {
  // The numbers stay as they were written (rule 2 in NOTES.md).
  claim numbers_in(result) == numbers_in(all)

  var written = List<Token>(), done = 0
  for pair in find(all) {
    invariant numbers_in(written) == numbers_in(all[..done])

    if pair.meaning() is :multipack {
      written.extend(all[done..pair.dash])
      written.append([:space, :word("x"), :space])
      done = pair.dash + 1
    }
  }

  written + all[done..]
}
