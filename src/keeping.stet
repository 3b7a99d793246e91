// Ties together the terms of a name's amounts, its denials with stars, and a glossary's matches.
import ./amounts
import ./matching { Match }
import ./pieces
import ./rewording { Reworded, Span }
import ./stars
import ./tokens { Token }
import ./wording { Cell, Term }

// The terms that have any of a run of tokens.
fn terms_over(cell: Cell, run: Span) -> Span {
  Span {
    start: cell.ends.partition_point(end => end <= run.start),
    end: cell.starts.partition_point(start => start < run.end),
  }
}

// A match's terms, and any neighbor that it keeps. In 12 oz, that may be part of the same term.
fn kept_by(found: Match, reworded: Reworded, spoken: Cell) -> Span {
  place = reworded.place_of(found.start, found.end)
  Span { start, end } = terms_over(spoken, place)
  match found.entry.keep {
    some(:previous) if start > 0 and spoken.starts[start] >= place.start => Span {
      start: start - 1,
      end,
    }
    some(:next) if end < spoken.terms.size and spoken.ends[end - 1] <= place.end => Span {
      start,
      end: end + 1,
    }
    else => Span { start, end }
  }
}

// Each run of tokens that's kept together, given whether each term is held to the one before it.
fn held_runs(name: Cell, held: [Bool]) -> List<Span> {
  var runs = List<Span>(), first = 0
  for last in 0..held.size {
    if held.get(last + 1) == true { continue }
    if first < last {
      runs.push(Span { start: name.starts[first], end: name.ends[last] })
    }

    first = last + 1
  }

  runs
}

fn tie(edit name: List<Term>, run: Span) {
  for at in run.start + 1..run.end { name[at].is_kept = true }
}

// A name, with the ties that its terms alone don't show.
pub fn tied_name(take all: List<Token>) -> Cell {
  var name = wording.name_cell(all)
  for run in amounts.runs(name) { tie(edit name.terms, terms_over(name, run)) }
  if stars.left_out(name) is some(starless) {
    plain = wording.name_cell(starless.tokens)
    for run in held_runs(plain, pieces.denial_reach(plain.terms)) + amounts.runs(plain) {
      tie(edit name.terms, terms_over(name, starless.place_of(run.start, run.end)))
    }
  }

  name
}

// A reworded name keeps together all that the written one would.
pub fn name_terms(written: [Token], matches: [Match], reworded: Reworded) -> List<Term> {
  var spoken = tied_name(reworded.spoken.tokens)
  listed = tied_name(written)
  runs = matches.map(found => kept_by(found, reworded, spoken))
    + held_runs(listed, pieces.ties(listed.terms))
      .map(run => terms_over(spoken, reworded.place_of(run.start, run.end)))
  for run in runs { tie(edit spoken.terms, run) }
  spoken.terms
}
