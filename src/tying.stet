// Makes a name's terms, and marks the ties that they alone don't show: those of its amounts, its
// denials with stars, and a glossary's matches.
import ./amounts
import ./glossary { Keep }
import ./matching { Match }
import ./pieces
import ./rewording { Reworded }
import ./stars
import ./tokens { Span, Token }
import ./wording { Cell, Term }

// How many terms have started before a token, and how many have ended.
fn started_before(name: Cell, at: Int) -> Int {
  name.spans.partition_point(span => span.start < at)
}

fn ended_before(name: Cell, at: Int) -> Int { name.spans.partition_point(span => span.end <= at) }

// Ties together the terms that have any of a span's tokens.
fn tie(edit name: Cell, span: Span) {
  for index in ended_before(name, span.start) + 1..started_before(name, span.end) {
    name.terms[index].is_marked_tied = true
  }
}

// Widens a match to any neighbor that it keeps. In 12 oz, that may be part of the same term.
fn with_neighbor(name: Cell, span: Span, keep: Keep?) -> Span {
  if keep == :previous and name.spans.get(started_before(name, span.start) - 1) is some(previous) {
    return Span { ..span, start: previous.start }
  }

  if keep == :next and name.spans.get(ended_before(name, span.end)) is some(next) {
    return Span { ..span, end: next.end }
  }

  span
}

// The span of each run of tied terms, given whether each term is tied to the one before it.
fn tied_spans(name: Cell, is_tied: [Bool]) -> List<Span> {
  var spans = List<Span>(), first = 0
  for last in 0..is_tied.size {
    if is_tied.get(last + 1) == true { continue }
    if first < last {
      spans.push(Span { start: name.spans[first].start, end: name.spans[last].end })
    }

    first = last + 1
  }

  spans
}

// A name, with the ties of its amounts and of its denials with stars marked.
fn marked_cell(take all: List<Token>) -> Cell {
  var name = Cell(all, :name)
  for span in amounts.spans(name) { tie(edit name, span) }
  if stars.left_out(name) is some(starless) {
    plain = Cell(starless.tokens, :name)
    for span in tied_spans(plain, pieces.extended_denial_ties(plain.terms)) + amounts.spans(plain) {
      tie(edit name, starless.place_of(span))
    }
  }

  name
}

// The terms of a name in which a glossary has no match.
pub fn written_name(take written: List<Token>) -> List<Term> { marked_cell(written).terms }

// The terms of one in which it has some. All that was tied as it was written is still tied.
pub fn reworded_name(written: [Token], matches: [Match], reworded: Reworded) -> List<Term> {
  var spoken = marked_cell(reworded.spoken.tokens)
  for found in matches {
    tie(edit spoken, with_neighbor(spoken, reworded.place_of(found.span), found.entry.keep))
  }

  listed = marked_cell(written)
  for span in tied_spans(listed, pieces.all_ties(listed.terms)) {
    tie(edit spoken, reworded.place_of(span))
  }

  spoken.terms
}
