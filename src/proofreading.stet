// Checks the words for a cell of the product list against its written text, as a proofreader would:
// each has to be written next, and only punctuation may be passed over. It calls nothing that works
// the words out, and has its own tables, so that one slip can't change both.
import unicode
import ./quantities { Context }
import ./wording { Term }

// In these two tables, a form comes before any shorter one that it starts with.
table unit_forms(word: Str) -> Str? {
  "microgram" or "micrograms"   => "mcg ug µg μg"
  "milligram" or "milligrams"   => "mg"
  "gram" or "grams"             => "gr gm g"
  "kilogram" or "kilograms"     => "kgs kg"
  "milliliter" or "milliliters" => "ml"
  "centiliter" or "centiliters" => "cl"
  "liter" or "liters"           => "ltr l"
  "fluid"                       => "fl. fl"
  "ounce" or "ounces"           => "oz"
  "pound" or "pounds"           => "lbs lb"
  "pint" or "pints"             => "pt"
  "quart" or "quarts"           => "qt"
  "gallon" or "gallons"         => "gal"
  "millimeter" or "millimeters" => "mm"
  "centimeter" or "centimeters" => "cm"
  "meter" or "meters"           => "m"
  "inch" or "inches"            => "\" ” '' ’’ '’ ’'"
  "foot" or "feet"              => "ft ' ’"
  "piece" or "pieces"           => "pcs pc"
  "pack"                        => "pk"
  "count"                       => "ct"
  "percent"                     => "%"
  else                          => none
}

table symbol_forms(phrase: Str) -> Str? {
  "about"       => "~"
  "and"         => "&"
  "at"          => "@"
  "at least"    => "≥"
  "at most"     => "≤"
  "degrees"     => "°"
  "dollar sign" => "$"
  "equals"      => "="
  "euro sign"   => "€"
  "less than"   => "<"
  "minus"       => "−"
  "more than"   => ">"
  "number"      => "#"
  "percent"     => "%"
  "plus"        => "+"
  "pound sign"  => "£"
  "slash"       => "/ \u{2044}"
  "squared"     => "²"
  "star"        => "*"
  "times"       => "× x *"
  else          => none
}

table denominator(word: Str) -> Int? {
  "half"                  => 2
  "third" or "thirds"     => 3
  "quarter" or "quarters" => 4
  "eighth" or "eighths"   => 8
  else                    => none
}

fn counting(words: Str, first: Int, step: Int) -> List<(Text, Int)> {
  all = words.words().list()
  List.filled_by(all.size, at => ("{all[at]}", first + at * step))
}

const values: Map<Text, Int> = Map.of_pairs(
  counting("zero one two three four five six seven eight nine ten eleven twelve", 0, 1)
    + counting("thirteen fourteen fifteen sixteen seventeen eighteen nineteen", 13, 1)
    + counting("twenty thirty forty fifty sixty seventy eighty ninety hundred", 20, 10)
    + [("thousand", 1000), ("million", 1_000_000), ("billion", 1_000_000_000)]
)

// The digits that a listener writes down for the values of some number words.
fn digits_for(heard: [Int]) -> Text {
  if heard.all(value => value <= 9) { return heard.map(value => "{value}").join("") }
  var finished = 0, group = 0
  for value in heard {
    match value {
      0..=99 => group += value
      100 => group *= 100
      else => finished += replace(edit group, 0) * value
    }
  }

  "{finished + group}"
}

// A text in lower case, without its invisible characters. Each method that's named `past_…` returns
// the position after something, or none if that isn't written at the position that it's given.
type Written { chars: List<Char>, context: Context }

fn Written.has_digit(self, at: Int) -> Bool { @chars.get(at) is some('0'..='9') }
fn Written.has_letter(self, at: Int) -> Bool { @chars.get(at) is some(c) and unicode.is_letter(c) }

fn Written.has_number_part(self, at: Int) -> Bool { @chars.get(at) is some('0'..='9' | '.' | ',') }

fn Written.has_inner_apostrophe(self, at: Int) -> Bool {
  @chars.get(at) is some('\'' | '’') and @has_letter(at - 1) and @has_letter(at + 1)
}

fn Written.text(self, start: Int, end: Int) -> Text { @chars[start..end].map(c => "{c}").join("") }

// For ½, returns 1/2.
fn Written.fraction_sign(self, at: Int) -> Text? {
  parts = unicode.nfkd("{try @chars.get(at)}")
  if parts.contains("\u{2044}") { parts.replace("\u{2044}", "/") } else { none }
}

fn Written.has_dash_before_number(self, at: Int) -> Bool {
  match @chars[at..] {
    ['-' | '–', '0'..='9', ..] | ['-' | '–', '.', '0'..='9', ..] => true
    ['-' | '–', '¼'..='¾' | '⅓' | '⅔' | '⅛'..='⅞', ..] => true
    else => false
  }
}

fn Written.has_dash_before_e_number(self, at: Int) -> Bool {
  @chars[at..] is ['-' | '–', 'e', ..] and @has_digit(@skip_separators(at + 2))
}

// Whether there's a dash between a count from 1 to 99 and a size that's no larger, as in 24-16.9.
fn Written.has_dash_after_count(self, at: Int) -> Bool {
  if @context is not :quantity or not @has_dash_before_number(at) { return false }
  var start = at, end = at + 1
  while @has_number_part(start - 1) { start -= 1 }
  while @has_number_part(end) { end += 1 }
  @text(start, at).parse_digits(10) is some(count)
    and 1 <= count <= 99
    and @text(at + 1, end).to_float() is some(size)
    and size <= F64(count)
}

fn Written.is_inside_word_or_number(self, at: Int) -> Bool {
  if @has_letter(at - 1) { return @has_letter(at) }
  @has_digit(at - 1) and @has_digit(if @chars.get(at) is some('.' | ',') { at + 1 } else { at })
}

// Whether a dash or a point after a character has to be about the number that follows it.
fn leads_to_number(c: Char) -> Bool {
  c.is_digit() or c.is_space() or "([\{,;|•—<>≤≥~=+×*/@&$£€".contains("{c}")
}

fn Written.follows_line_break(self, at: Int) -> Bool {
  @chars.get(at - 1) is some('\n'..='\r' | '\u{85}' | '\u{2028}' | '\u{2029}')
}

// Whether a dash in a warning starts an item such as -2% milk.
fn Written.has_bullet(self, at: Int) -> Bool {
  if @context is not :warning or (at > 0 and not @chars[at - 1].is_space()) { return false }
  var end = at + 1
  while @has_number_part(end) or @chars.get(end) == '/' or @fraction_sign(end) is not none {
    end = @skip_separators(end + 1)
  }

  @chars.get(end) == '%'
}

fn Written.may_go_unsaid(self, at: Int) -> Bool {
  c = @chars.get(at) else return false
  follows_prose = @chars.get(at - 1) is some(before) and not leads_to_number(before)
  match c {
    // These have a meaning in .5, -18 and 6-12, but none in No.5 and B-12.
    '.' if @has_digit(at + 1) => follows_prose and @context is not :quantity
    '-' | '–' if @has_bullet(at) => true
    '-' | '–' => follows_prose or @follows_line_break(at) or not @has_dash_before_number(at)
    // These are feet and inches, except in 80's.
    '\'' | '’' | '"' | '”' if @context is :quantity =>
      not @has_digit(at - 1) or @chars.get(at + 1) is some('0'..='9' | 's')
    else => c.is_space() or ".,;:!?|•()[]\{}…—'\"`´‘’“”«»_®™©℮".contains("{c}")
  }
}

fn Written.past(self, start: Int, form: Str) -> Int? {
  var at = start
  for c in form.chars {
    // An apostrophe inside a word is silent, as in lb's.
    if @has_inner_apostrophe(at) { at += 1 }
    if @chars.get(at) != c { return none }
    at += 1
  }

  at
}

fn Written.past_any(self, start: Int, forms: Str) -> Int? {
  for form in forms.split(' ') {
    if @past(start, form) is some(end) { return end }
  }

  none
}

fn Written.skip_separators(self, start: Int) -> Int {
  var at = start
  while @chars.get(at) is some(c) and (c == '-' or c.is_space()) { at += 1 }
  at
}

fn Written.past_word(self, start: Int, word: Str) -> Int? {
  var at = start, rest = word
  while rest.bytes.decode_char(0) is some((letter, size)) {
    match @chars[at..] {
      ['w', '/', 'o', ..] if rest.starts_with("without") => {
        at += if @chars[at + 3..] is ['u', 't', ..] { 5 } else { 3 }
        if @has_inner_apostrophe(at) { return none }
        rest = rest.trim_prefix("without")
      }
      ['w', '/', next, ..] if next.is_space() and rest == "with" => return at + 2
      [c, ..] if c == letter => {
        at += 1
        rest = rest[size..]
      }
      ['\'' | '’', ..] if at > start => at += 1
      else => return none
    }
  }

  at
}

fn Written.past_whole(self, start: Int, digits: Str) -> Int? {
  if digits == "0" and @chars[start..] is ['.', '0'..='9', ..] { return start }
  var at = start
  for done, digit in digits.bytes {
    if done > 0 and (digits.size - done) % 3 == 0 and @chars.get(at) == ',' { at += 1 }
    if @chars.get(at) != Char(digit) { return none }
    at += 1
  }

  if @has_digit(at) { none } else { at }
}

// For words that start with "three quarters", returns 3/4.
fn fraction_for(words: [Text]) -> Text? {
  bottom = try denominator(try words.get(1))
  "{try values.get(words[0])}/{bottom}"
}

fn Written.past_amount(self, start: Int, words: [Text]) -> Int? {
  var whole = List<Int>(), rest = words
  while rest.first() is some(word)
      and values.get(word) is some(value)
      and fraction_for(rest) is none {
    whole.push(value)
    rest = rest[1..]
  }

  var at = if whole.is_empty() { start } else { try @past_whole(start, digits_for(whole)) }
  while rest.first() is some(word) {
    if fraction_for(rest) is some(fraction) {
      at = if @fraction_sign(at) == fraction { at + 1 } else { try @past(at, fraction) }
      rest = rest[2..]
      continue
    }

    at = match word {
      "point" => try @past(at, ".")
      "comma" => try @past(at, ",")
      "and" => @skip_separators(at)
      _ if values.get(word) is some(digit) and digit <= 9 => try @past(at, "{digit}")
      else => try @past_any(@skip_separators(at), try unit_forms(word))
    }

    rest = rest[1..]
  }

  at
}

fn Written.past_term(self, start: Int, term: Term) -> Int? {
  phrase = term.words.join(" ")
  end = if term.is_number {
    try @past_amount(start, term.words)
  } else if phrase is "to" | "minus" and @has_dash_before_number(start) {
    start + 1
  } else if phrase == "to" and @context is :warning and @has_dash_before_e_number(start) {
    start + 1
  } else if phrase == "dash" and @context is :name and @has_dash_before_number(start) {
    start + 1
  } else if phrase == "times" and @has_dash_after_count(start) {
    start + 1
  } else {
    @past_word(start, phrase) else try @past_any(start, try symbol_forms(phrase))
  }

  if end == start or @is_inside_word_or_number(end) { none } else { end }
}

// Puts a space after each comma in a list of codes, such as 220,223.
fn Written.with_codes_apart(self) -> Written {
  var chars = List<Char>(), start = 0
  while start < @chars.size {
    var end = start + 1
    while @has_digit(start) and @has_digit(if @chars.get(end) == ',' { end + 1 } else { end }) {
      end += 1
    }

    is_list = @has_digit(start)
      and @text(start, end).split(',').all(group => 3 <= group.size <= 4 and group[0] != '0')
    for c in @chars[start..end] {
      chars.push(c)
      if is_list and c == ',' { chars.push(' ') }
    }

    start = end
  }

  Written { chars, context: @context }
}

// Whether the terms say every word, digit and symbol of a text, in order, and nothing else.
pub fn is_said_in_full(text: Str, terms: [Term], context: Context) -> Bool {
  var chars = unicode.lower_simple(unicode.nfc(text)).char_list()
  chars.retain(c => not unicode.is_default_ignorable(c))
  var written = Written { chars, context }, at = 0, done = 0
  if context is :warning { written = written.with_codes_apart() }
  while at < written.chars.size {
    if terms.get(done) is some(term) and written.past_term(at, term) is some(end) {
      at = end
      done += 1
    } else if written.may_go_unsaid(at) {
      at += 1
    } else {
      return false
    }
  }

  done == terms.size
}

// Each run of figures in a text, with the points, commas, slashes and dashes that lead to one.
pub fn numbers_in(text: Str) -> List<Text> {
  chars = text.char_list().filter(c => not unicode.is_default_ignorable(c))
  var figures = ""
  for at, c in chars {
    leads_on = c is '.' | ',' | '/' | '-' | '–' and chars.get(at + 1) is some('0'..='9')
    figures.push_char(if leads_on or c is '0'..='9' | '¼'..='¾' | '⅐'..='⅞' { c } else { ' ' })
  }

  figures.words().map(number => "{number}")
}
