// Reads a number that's written in figures, such as 1,250.5 or 1 1/2. numbers.stet has its words.
import ./magnitudes { Magnitude, TwentyFourths, is_less }
import ./numbers
import ./quotes
import ./tokens { Token, has, past_separator }

// A number's words, and the position of the first token that they don't cover. One such as 1,5 or
// 1.2.3 has no magnitude that's known.
pub data Reading { words: List<Text>, end: Int, magnitude: Magnitude? }

// The digits before and after a number's point, either of which may be empty, and the position of
// the first token after them.
pub data Numeral { whole: Text, places: Text, end: Int }

table named_fraction(written: Str) -> (Str, TwentyFourths)? {
  "1/2" or "½" => ("one half", 12)
  "1/3" or "⅓" => ("one third", 8)
  "2/3" or "⅔" => ("two thirds", 16)
  "1/4" or "¼" => ("one quarter", 6)
  "3/4" or "¾" => ("three quarters", 18)
  "1/8" or "⅛" => ("one eighth", 3)
  "3/8" or "⅜" => ("three eighths", 9)
  "5/8" or "⅝" => ("five eighths", 15)
  "7/8" or "⅞" => ("seven eighths", 21)
  else         => none
}

pub fn digits_at(all: [Token], at: Int) -> Str? {
  if all.get(at) is some(:digits(digits)) { digits } else { none }
}

fn digits_after(all: [Token], at: Int, mark: Char) -> Str? {
  if has(all, at, :mark(mark)) { digits_at(all, at + 1) } else { none }
}

// If a word such as "billion" follows a number, the position after it.
pub fn past_scale(all: [Token], number_end: Int) -> Int? {
  at = past_separator(all, number_end)
  if all.get(at) is some(:word(word)) and numbers.is_scale(word) { at + 1 } else { none }
}

fn read_fraction(written: Str, end: Int) -> Reading? {
  (name, twenty_fourths) = try named_fraction(written)
  Reading { words: tokens.words(name), end, magnitude: Magnitude { twenty_fourths } }
}

pub fn fraction_at(all: [Token], at: Int) -> Reading? {
  if all.get(at) is some(:mark(mark)) { return read_fraction("{mark}", at + 1) }
  written = "{try digits_at(all, at)}/{try digits_after(all, at + 1, '/')}"

  // These are no fractions: 1/2/2027, 5/1/2 and 1/2.5.
  if has(all, at - 1, :mark('/')) { return none }
  if ['/', '.', ','].any(mark => digits_after(all, at + 3, mark) is not none) { return none }
  read_fraction(written, at + 3)
}

// Whether a token is clear of any word or number before it, as the dash in ≤-18 is but not in B-12.
pub fn starts_afresh(all: [Token], at: Int) -> Bool {
  match all.get(quotes.look_back(all, at)) {
    none | some(:space) => true
    some(:mark(mark)) => "\n([\{,;|•—<>≤≥~=+−×*/@&$£€".contains("{mark}")
    some(:word(_) | :digits(_)) => false
  }
}

// The point in .5 starts a number, but the one in No.5 doesn't.
pub fn is_leading_point(all: [Token], at: Int) -> Bool {
  if digits_after(all, at, '.') is none { return false }
  starts_afresh(all, at)
    or all.get(quotes.look_back(all, at)) is some(:mark(':' | '-' | '–') | :word("x"))
}

// Whether there's a point or a comma that may or may not be a decimal one, as in ca.5 and ,5.
pub fn has_stray_point(all: [Token]) -> Bool {
  any at in 0..all.size {
    all[at] is :mark('.' | ',')
      and digits_at(all, at + 1) is not none
      and digits_at(all, at - 1) is none
      and not is_leading_point(all, at)
  }
}

// Reads 1500 or 1,500.
fn whole_at(all: [Token], at: Int) -> Numeral? {
  if is_leading_point(all, at) { return Numeral { whole: "", places: "", end: at } }

  var digits = "{try digits_at(all, at)}", end = at + 1
  if digits.size <= 3 and not digits.starts_with("0") {
    while digits_after(all, end, ',') is some(group) and group.size == 3 {
      digits.add(group)
      end += 2
    }
  }

  Numeral { whole: digits, places: "", end }
}

// Reads 1500, 1,500.25 or .25.
pub fn numeral_at(all: [Token], at: Int) -> Numeral? {
  numeral = try whole_at(all, at)
  places = digits_after(all, numeral.end, '.') else return numeral
  Numeral { ..numeral, places, end: numeral.end + 2 }
}

// The fraction of the mixed number that starts at a token. The 16 in 5/16-1/2 starts none, since it
// ends a fraction itself.
fn mixed_fraction(all: [Token], at: Int, whole_end: Int) -> Reading? {
  ends_fraction = all[..=at] is [.., :digits(top), :mark('/' | '\u{2044}'), :digits(bottom)]
    and is_less(top, bottom)
  if ends_fraction and has(all, whole_end, :mark('-')) { return none }
  fraction_at(all, past_separator(all, whole_end))
}

// If a mixed number starts at a token, the position after its whole part.
pub fn mixed_whole_end(all: [Token], at: Int) -> Int? {
  end = (try whole_at(all, at)).end
  if mixed_fraction(all, at, end) is none { none } else { end }
}

pub fn number_at(all: [Token], at: Int) -> Reading? {
  Numeral { whole: whole_digits, end: whole_end, .. } = try whole_at(all, at)
  whole = numbers.say_whole(if whole_digits.is_empty() { "0" } else { whole_digits[..] })
  if mixed_fraction(all, at, whole_end) is some(fraction) {
    magnitude = fraction.magnitude.map(part => Magnitude { ..part, digits: whole_digits })
    return Reading { words: whole + ["and"] + fraction.words, end: fraction.end, magnitude }
  }

  // A comma that doesn't mark thousands is said aloud, since its meaning isn't known.
  var words = whole
  var end = whole_end
  var magnitude: Magnitude? = Magnitude { digits: whole_digits }
  while (digits_after(all, end, '.') else digits_after(all, end, ',')) is some(digits) {
    is_point = has(all, end, :mark('.'))
    words.push(if is_point { "point" } else { "comma" })
    words.append(numbers.say_digits(digits))
    decimal = Magnitude { digits: whole_digits + digits, places: digits.size }
    magnitude = if is_point and end == whole_end { decimal } else { none }
    end += 2
  }

  Reading { words, end, magnitude }
}

pub fn fraction_or_number_at(all: [Token], at: Int) -> Reading? {
  fraction_at(all, at) else number_at(all, at)
}

// Whether a word is one that numbers are said with. The "and" of a mixed number isn't counted.
pub fn is_used_for_numbers(word: Str) -> Bool {
  numbers.is_number_word(word)
    or word is "half" | "point" | "comma" | "minus"
    or word.trim_suffix("s") is "third" | "quarter" | "eighth"
}
