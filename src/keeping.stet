// Ties together the terms of a name's amounts, its denials with stars, and a glossary's matches.
import ./amounts
import ./glossary { Keep }
import ./matching { Match }
import ./pieces
import ./rewording { Reworded }
import ./stars
import ./tokens { Span, Token }
import ./wording { Cell, Term }

// How many terms have started before a token, and how many have ended.
fn started_before(name: Cell, at: Int) -> Int {
  name.spans.partition_point(span => span.start < at)
}

fn ended_before(name: Cell, at: Int) -> Int { name.spans.partition_point(span => span.end <= at) }

// Ties together the terms that have any of a span's tokens.
fn tie(edit name: Cell, span: Span) {
  for index in ended_before(name, span.start) + 1..started_before(name, span.end) {
    name.terms[index].is_kept = true
  }
}

// Widens a match to any neighbor that it keeps. In 12 oz, that may be part of the same term.
fn with_neighbor(name: Cell, span: Span, keep: Keep?) -> Span {
  match keep {
    some(:previous)
      if name.spans.get(started_before(name, span.start) - 1) is some(previous) => Span {
        ..span,
        start: previous.start,
      }
    some(:next) if name.spans.get(ended_before(name, span.end)) is some(next) => Span {
      ..span,
      end: next.end,
    }
    else => span
  }
}

// Each run of tokens that's kept together, given whether each term is held to the one before it.
fn held_runs(name: Cell, held: [Bool]) -> List<Span> {
  var runs = List<Span>(), first = 0
  for last in 0..held.size {
    if held.get(last + 1) == true { continue }
    if first < last {
      runs.push(Span { start: name.spans[first].start, end: name.spans[last].end })
    }

    first = last + 1
  }

  runs
}

// A name, with the ties that its terms alone don't show.
pub fn tied_name(take all: List<Token>) -> Cell {
  var name = Cell(all, :name)
  for span in amounts.spans(name) { tie(edit name, span) }
  if stars.left_out(name) is some(starless) {
    plain = Cell(starless.tokens, :name)
    for span in held_runs(plain, pieces.denial_reach(plain.terms)) + amounts.spans(plain) {
      tie(edit name, starless.place_of(span))
    }
  }

  name
}

// A reworded name keeps together all that the written one would.
pub fn name_terms(written: [Token], matches: [Match], reworded: Reworded) -> List<Term> {
  var spoken = tied_name(reworded.spoken.tokens)
  for found in matches {
    tie(edit spoken, with_neighbor(spoken, reworded.place_of(found.span), found.entry.keep))
  }

  listed = tied_name(written)
  for span in held_runs(listed, pieces.ties(listed.terms)) {
    tie(edit spoken, reworded.place_of(span))
  }

  spoken.terms
}
