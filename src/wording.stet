// Works out the words that a person would say for a piece of text.
import ./numbers
import ./tokens { Token }

// What comes before a term. `joined` is a hyphen or nothing at all.
pub type Gap = joined | space | pause

// A written word, or a number along with its unit.
pub data Term { words: List<Text>, gap: Gap = :space, is_number: Bool = false }

table symbol_name(mark: Char) -> Str? {
  '%'               => "percent"
  '&'               => "and"
  '+'               => "plus"
  '/' or '\u{2044}' => "slash"
  '×'               => "times"
  '<'               => "less than"
  '>'               => "more than"
  '≤'               => "at most"
  '≥'               => "at least"
  '='               => "equals"
  '~'               => "about"
  '−'               => "minus"
  '*'               => "star"
  '#'               => "number"
  '@'               => "at"
  '°'               => "degrees"
  '²'               => "squared"
  '$'               => "dollar sign"
  '£'               => "pound sign"
  '€'               => "euro sign"
  else              => none
}

fn is_pause(mark: Char) -> Bool { ",.;:!?()[]\{}|•…–—\n".char_list().has(mark) }
fn is_silent(mark: Char) -> Bool { "'\"`´‘’“”«»_®™©℮".char_list().has(mark) }

// Returns the term that starts at a token, and the position after it. Punctuation has no term.
fn term_at(all: [Token], at: Int) -> (Term, Int)? {
  match all[at] {
    :word(word) => (Term { words: [word] }, at + 1)
    :digits(digits) => (Term { words: numbers.say_whole(digits), is_number: true }, at + 1)
    :space => none
    :mark(mark) if mark == '-' or is_pause(mark) or is_silent(mark) => none
    // A symbol with no name is a word of its own, so that it can't go unsaid.
    :mark(mark) => (Term { words: split_words(symbol_name(mark) else "{mark}") }, at + 1)
  }
}

fn split_words(phrase: Str) -> List<Text> { phrase.split(' ').map(word => "{word}") }

fn widened(gap: Gap, token: Token) -> Gap {
  match token {
    :mark(mark) if is_pause(mark) => :pause
    :mark('-') => if gap is :joined { :joined } else { :pause }
    else => if gap is :pause { :pause } else { :space }
  }
}

pub fn terms(text: Str) -> List<Term> {
  all = tokens.split(text)
  var found = List<Term>(), gap = Gap.space, at = 0
  while at < all.size {
    if term_at(all, at) is some((term, end)) {
      found.push(Term { ..term, gap })
      gap = :joined
      at = end
    } else {
      gap = widened(gap, all[at])
      at += 1
    }
  }

  found
}

pub fn words_of(all: [Term]) -> List<Text> { all.flat_map(term => term.words) }
