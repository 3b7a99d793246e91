// Works out the words that a person would say for a piece of text.
import ./additives
import ./dashes { AmountBefore, Dashes }
import ./numbers
import ./numerals { Reading }
import ./pairs
import ./quantities { Context }
import ./tokens { Span, Token }
import ./units

// What comes before a term, from least to most. `joined` is a hyphen or nothing at all, and `stop`
// is the end of a sentence.
pub type Gap = joined | space | pause | stop

pub fn Gap.is_heard(self) -> Bool { self is :pause | :stop }

pub fn Gap.at_least(self, other: Gap) -> Gap {
  if Int(self) < Int(other) { other } else { self }
}

// A written word, or a number along with its unit.
pub data Term {
  words: List<Text>,
  gap: Gap = :space,
  is_number: Bool = false,
  is_dash: Bool = false,  // It's the "dash" between the numbers of 80-20, and not a written word.
  is_punctuated_denial: Bool = false,  // It starts w.o., with-out or free:.
  is_answer: Bool = false,  // It's a "no" after a colon, as in Nuts: No.
  is_numbering: Bool = false,  // It's a "no" that's written as in No. 5.
  // It's tied to the term before it, for a reason that the terms don't show. tying.stet sets this
  // for amounts, stars and a glossary, and Title.new for a brand that's said in the name.
  is_marked_tied: Bool = false,
}

table symbol_name(mark: Char) -> Str? {
  '%'               => "percent"
  '&'               => "and"
  '+'               => "plus"
  '/' or '\u{2044}' => "slash"
  '×'               => "times"
  '<'               => "less than"
  '>'               => "more than"
  '≤'               => "at most"
  '≥'               => "at least"
  '='               => "equals"
  '~'               => "about"
  '−'               => "minus"
  '*'               => "star"
  '#'               => "number"
  '@'               => "at"
  '°'               => "degrees"
  '²'               => "squared"
  '$'               => "dollar sign"
  '£'               => "pound sign"
  '€'               => "euro sign"
  else              => none
}

fn is_stop(mark: Char) -> Bool { ".;!?|•\n".char_list().has(mark) }
fn is_pause(mark: Char) -> Bool { is_stop(mark) or ",:()[]\{}…–—".char_list().has(mark) }
fn is_silent(mark: Char) -> Bool { "'\"`´‘’“”«»_®™©℮".char_list().has(mark) }

fn is_punctuation(mark: Char) -> Bool { mark == '-' or is_pause(mark) or is_silent(mark) }

// Whether there's a colon in the punctuation before a token.
fn follows_colon(all: [Token], at: Int) -> Bool {
  for token in reverse all[..at] {
    match token {
      :mark(':') => return true
      :mark(mark) if is_punctuation(mark) => {}
      :space => {}
      else => break
    }
  }

  false
}

// The words of these don't show that they mean "without". Returns how many tokens one has.
pub fn punctuated_denial_size(all: [Token]) -> Int? {
  match all {
    [:word("w"), :mark('.'), :word("o"), :mark('.'), ..] => 4
    [:word("with"), :mark('-'), :word("out"), ..] => 3
    [:word("free"), :mark(':'), ..] => 2
    else => none
  }
}

// Returns the term that starts at a token, and the position after it. Punctuation has no term.
fn term_at(all: [Token], at: Int, follows_number: Bool, context: Context) -> (Term, Int)? {
  if quantities.amount_at(all, at, context) is some(amount) {
    return (Term { words: amount.words, is_number: true }, amount.end)
  }

  if quantities.is_times(all, at, follows_number, context) {
    return (Term { words: ["times"] }, at + 1)
  }

  match all[at] {
    :word("no") => {
      is_numbering =
        all[at + 1..] is [:mark('.'), :digits(_), ..] | [:mark('.'), :space, :digits(_), ..]
      (Term { words: ["no"], is_answer: follows_colon(all, at), is_numbering }, at + 1)
    }
    :word(word) => {
      is_punctuated_denial = punctuated_denial_size(all[at..]) is not none
      (Term { words: [word], is_punctuated_denial }, at + 1)
    }
    :digits(_) => panic("digits always start an amount")
    :space => none
    :mark(mark) if is_punctuation(mark) => none
    // A symbol with no name is a word of its own, so that it can't go unsaid.
    :mark(mark) => (Term { words: tokens.words(symbol_name(mark) else "{mark}") }, at + 1)
  }
}

// Whether the end of one term and the start of another could be heard as one number, as "twenty"
// and "five grams" could.
pub fn runs_together(first: Term, second: Term) -> Bool {
  first.words.last() is some(end)
    and numbers.is_number_word(end)
    and second.words.first() is some(start)
    and numbers.is_number_word(start)
}

fn widened(gap: Gap, token: Token) -> Gap {
  match token {
    :mark(mark) if is_stop(mark) => :stop
    :mark('-') if gap is :joined => :joined
    :mark(mark) if is_pause(mark) or mark == '-' => gap.at_least(:pause)
    else => gap.at_least(:space)
  }
}

// A cell's tokens and its terms, with the span of tokens that each term says.
pub data Cell { written: List<Token>, terms: List<Term>, spans: List<Span> }

pub fn Cell.new(take all: List<Token>, context: Context) -> Cell {
  commas = if context is :warning { additives.list_commas(all) } else { [] }
  cell_dashes = Dashes(all, context)
  var cell = Cell { written: all, terms: [], spans: [] }, gap = Gap.space, at = 0
  while at < cell.written.size {
    // A number stops at the next comma of a list, or before a fraction that isn't its own.
    var limit = commas.get(commas.partition_point(comma => comma <= at)) else cell.written.size
    if context is :name and cell.false_whole_end(at) is some(end) { limit = end }

    if cell.next_term(at, limit, context, cell_dashes) is some((term, end)) {
      if cell.needs_pause_before(term, end, context) { gap = gap.at_least(:pause) }
      cell.terms.push(Term { ..term, gap })
      cell.spans.push(Span { start: at, end })
      gap = :joined
      at = end
    } else {
      gap = widened(gap, cell.written[at])
      at += 1
    }
  }

  cell
}

// Reads on from the terms so far, as far as a limit.
fn Cell.next_term(
  self,
  at: Int,
  limit: Int,
  context: Context,
  cell_dashes: Dashes,
) -> (Term, Int)? {
  all = @written[..limit]
  if tokens.is_dash(all[at]) {
    word = try cell_dashes.word_for(all, at, @amount_before(@terms.size))
    return (Term { words: [word.name], is_dash: word is :dash }, at + 1)
  }

  follows_number = @terms.last() is some(last) and last.is_number
  term_at(all, at, follows_number, context)
}

// Whether the last term so far and the next would wrongly be heard as one number. A name's
// 10 Billion is one.
fn Cell.needs_pause_before(self, next: Term, next_end: Int, context: Context) -> Bool {
  last = @terms.size - 1
  @terms.get(last) is some(term)
    and (term.is_number or next.is_number)
    and runs_together(term, next)
    and (context is not :name
      or numerals.past_scale(@written, @spans[last].end) != next_end
      or @is_end_of_word(@spans[last].start))
}

// The amount just before a term. A unit in full is a term of its own, or two.
pub fn Cell.amount_before(self, index: Int) -> AmountBefore? {
  for first in reverse max(index - 3, 0)..index {
    if not @terms[first].is_number { continue }
    start = @spans[first].start
    if first == index - 1 { return AmountBefore { start, has_unit_in_full: false } }
    if @number(first) is some(number)
        and units.past_first_in_range(@written, number.end) == @spans[index - 1].end {
      return AmountBefore { start, has_unit_in_full: true }
    }
  }

  none
}

// Whether a token is figures that end a word, as in A2, but not in 2x1.
pub fn Cell.is_end_of_word(self, at: Int) -> Bool {
  if at == 0 or @written[at - 1..] is not [:word(_), :digits(_), ..] { return false }
  letters = @terms[@spans.partition_point(span => span.end < at)]
  not (@written[at - 1] is :word("x") and letters.words == ["times"])
}

// If a token only looks like the start of a mixed number, as in A2 1/2, where its own number ends.
pub fn Cell.false_whole_end(self, at: Int) -> Int? {
  if @is_end_of_word(at) { numerals.mixed_whole_end(@written, at) } else { none }
}

// The number that a term starts with, if it's one.
pub fn Cell.number(self, index: Int) -> Reading? {
  numerals.fraction_or_number_at(@written[..@spans[index].end], @spans[index].start)
}

// Whether a term is a certain word that stands for a mark, and so wasn't written as a word.
pub fn Cell.says_mark_as(self, index: Int, word: Str) -> Bool {
  @written[@spans[index].start] is :mark(_) and @terms[index].words == [word]
}

pub fn terms(text: Str, context: Context = :name) -> List<Term> {
  terms_of(tokens.split(text), context)
}

pub fn terms_of(take all: List<Token>, context: Context) -> List<Term> {
  Cell(if context is :quantity { pairs.write_out_multipacks(all) } else { all }, context).terms
}

pub spec fn said(all: [Term]) -> [Text] { all.flat_map(term => term.words) }

// Whether some terms start with all the words of others.
pub spec fn says_first(all: [Term], start: [Term]) -> Bool {
  said(start).size <= said(all).size and said(all)[..said(start).size] == said(start)
}

pub fn words_of(all: [Term]) -> List<Text> { all.flat_map(term => term.words) }
