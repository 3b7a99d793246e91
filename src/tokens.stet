// Splits text into words, digits and marks.
import unicode

pub type Token =
  | word(Text)  // In lower case, and without its apostrophes.
  | digits(Text)
  | mark(Char)  // Every kind of line break is an LF.
  | space

// A run of tokens: the position of its first, and the position after its last.
pub data Span { start: Int, end: Int }

pub fn is_figure(token: Token) -> Bool { token is :digits(_) | :mark('¼'..='¾' | '⅐'..='⅞') }

// A hyphen or an en dash. An em dash is only ever a pause.
pub fn is_dash(token: Token) -> Bool { token is :mark('-' | '–') }

pub fn has(all: [Token], at: Int, token: Token) -> Bool {
  all.get(at) is some(found) and found == token
}

pub fn past_separator(all: [Token], at: Int) -> Int {
  if all.get(at) is some(:space | :mark('-')) { at + 1 } else { at }
}

pub fn past_period(all: [Token], at: Int) -> Int {
  if has(all, at, :mark('.')) { at + 1 } else { at }
}

fn is_accent(c: Char) -> Bool { unicode.category(c).label.starts_with("M") }

// Whether a neighbor makes a short form part of something longer, as in w/oats and b/w/o.
fn extends_short_form(c: Char) -> Bool {
  unicode.is_letter(c) or is_accent(c) or unicode.is_digit(c) or c is '/' | '\u{2044}'
}

// Whether there's an apostrophe that a word goes on after, as in O'Brien.
fn is_inner_apostrophe(chars: [Char], at: Int) -> Bool {
  chars[at..] is ['\'' | '’', next, ..] and unicode.is_letter(next)
}

// Returns the word that the short form at a position stands for, and the position after it.
fn short_form_at(chars: [Char], at: Int) -> (Str, Int)? {
  (word, end) = match chars[at..] {
    ['w', '/', 'o', 'u', 't', ..] => ("without", at + 5)
    ['w', '/', 'o', ..] => ("without", at + 3)
    ['w', '/', next, ..] if is_space(next) => ("with", at + 2)
    else => return none
  }

  if [at - 1, end].any(side => chars.get(side) is some(c) and extends_short_form(c)) { return none }
  if is_inner_apostrophe(chars, end) { return none }
  (word, end)
}

// This comes before any splitting, so that nothing later can tell a short form from its word.
fn write_out_short_forms(chars: [Char]) -> List<Char> {
  var in_full = List<Char>(), at = 0
  while at < chars.size {
    if short_form_at(chars, at) is some((word, end)) {
      in_full.append(word.char_list())
      at = end
    } else {
      in_full.push(chars[at])
      at += 1
    }
  }

  in_full
}

fn visible_chars(text: Str) -> List<Char> {
  unicode.lower_simple(unicode.nfc(text))
    .char_list()
    .filter(c => not unicode.is_default_ignorable(c))
    .map(c => if is_line_break(c) { '\n' } else { c })
}

pub fn split(text: Str) -> List<Token> {
  chars = write_out_short_forms(visible_chars(text))
  var tokens = List<Token>()
  for at, c in chars {
    if edit tokens.last() is some(last) {
      match edit last {
        :word(word) if unicode.is_letter(c) or is_accent(c) => {
          word.push_char(c)
          continue
        }
        :word(_) if is_inner_apostrophe(chars, at) => continue
        :digits(digits) if c.is_digit() => {
          digits.push_char(c)
          continue
        }
        :space if is_space(c) => continue
        else => {}
      }
    }

    tokens.push(
      if unicode.is_letter(c) {
        :word("{c}")
      } else if c.is_digit() {
        :digits("{c}")
      } else if is_space(c) {
        :space
      } else {
        :mark(c)
      }
    )
  }

  tokens
}

// A text's tokens, and how each was written, apart from case and the style of space or apostrophe.
pub data Spelled { tokens: List<Token> = [], spellings: List<Text> = [] }

// The position after a word that starts at a position, with its apostrophes and short forms.
fn past_word(chars: [Char], start: Int, word: Str) -> Int {
  var at = start, left = word.size
  while left > 0 {
    if short_form_at(chars, at) is some((in_full, end)) {
      left -= in_full.size
      at = end
    } else {
      if not is_inner_apostrophe(chars, at) { left -= chars[at].utf8_size() }
      at += 1
    }
  }

  at
}

pub fn spelling(chars: [Char]) -> Text {
  var text = ""
  for c in chars {
    // This invisible character keeps a loose accent from joining its letter if it's read again.
    if is_accent(c) { text.push_char('\u{34f}') }
    text.push_char(if c == '’' { '\'' } else { c })
  }

  text
}

pub fn Spelled.new(text: Str) -> Spelled {
  chars = visible_chars(text)
  tokens = split(text)
  var spellings = List<Text>(), at = 0
  for token in tokens {
    end = match token {
      :word(word) => past_word(chars, at, word)
      :digits(digits) => at + digits.size
      :mark(_) => at + 1
      :space => at + (chars[at..].find_where(c => not is_space(c)) else (chars.size - at))
    }

    spellings.push(if token is :space { " " } else { spelling(chars[at..end]) })
    at = end
  }

  if at != chars.size { panic("the tokens cover the text") }
  Spelled { tokens, spellings }
}

pub fn Spelled.text(self) -> Text { @spellings.join("") }

pub fn Spelled.push(edit self, take token: Token, take text: Text) {
  @tokens.push(token)
  @spellings.push(text)
}

// Splits a phrase that's already in its spoken form.
pub fn words(phrase: Str) -> List<Text> { phrase.split(' ').map(word => "{word}") }

fn is_line_break(c: Char) -> Bool { c is '\n'..='\r' | '\u{85}' | '\u{2028}' | '\u{2029}' }

// A line break isn't a space, since it calls for a pause.
fn is_space(c: Char) -> Bool { not is_line_break(c) and unicode.trim("{c}").is_empty() }

expect split("Ben’s  CRE\u{300}ME, 4x\n") == [
  :word("bens"),
  :space,
  :word("crème"),
  :mark(','),
  :space,
  :digits("4"),
  :word("x"),
  :mark('\n'),
]

expect split("pea\u{ad}nut\u{a0}1½") == [:word("peanut"), :space, :digits("1"), :mark('½')]
