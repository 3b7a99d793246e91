// Splits text into words, digits and marks.
import unicode

pub type Token =
  | word(Text)  // In lower case, and without its apostrophes.
  | digits(Text)
  | mark(Char)
  | space

fn is_accent(c: Char) -> Bool { unicode.category(c).label.starts_with("M") }

pub fn split(text: Str) -> List<Token> {
  chars = unicode.lower_simple(unicode.nfc(text))
    .char_list()
    .filter(c => not unicode.is_default_ignorable(c))
  var tokens = List<Token>()
  for at, c in chars {
    if edit tokens.last() is some(last) {
      match edit last {
        :word(word) if unicode.is_letter(c) or is_accent(c) => {
          word.push_char(c)
          continue
        }
        :word(_)
          if c is '\'' | '’' and chars.get(at + 1) is some(next) and unicode.is_letter(next) =>
            continue
        :digits(digits) if c.is_digit() => {
          digits.push_char(c)
          continue
        }
        :space if is_space(c) => continue
        else => {}
      }
    }

    tokens.push(
      if unicode.is_letter(c) {
        :word("{c}")
      } else if c.is_digit() {
        :digits("{c}")
      } else if is_space(c) {
        :space
      } else {
        :mark(c)
      }
    )
  }

  tokens
}

// Splits a phrase that's already in its spoken form.
pub fn words(phrase: Str) -> List<Text> { phrase.split(' ').map(word => "{word}") }

// A line break isn't a space, since it calls for a pause.
fn is_space(c: Char) -> Bool { c != '\n' and unicode.trim("{c}").is_empty() }

expect split("Ben’s  CRE\u{300}ME, 4x\n") == [
  :word("bens"),
  :space,
  :word("crème"),
  :mark(','),
  :space,
  :digits("4"),
  :word("x"),
  :mark('\n'),
]

expect split("pea\u{ad}nut\u{a0}1½") == [:word("peanut"), :space, :digits("1"), :mark('½')]
