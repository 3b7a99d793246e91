// Cuts a product's name into the pieces that can be moved without changing what they mean.
//
// A term is tied if it has to be heard directly after the one before it, and the claims say that no
// tie is broken. A denial's ties are found here, from the terms. Any other is marked on its term.
// A name also isn't cut between words that just belong together, or inside a recorded phrase, but
// those aren't ties, so a repeated brand may end there.
import ./denials
import ./inventory { Inventory }
import ./numbers
import ./voice
import ./wording { Term }

// Words that make no sense without the one after them.
const leaning_forward: Set<Text> = Set.of([
  "a", "added", "anti", "extra", "for", "from", "half", "high", "in", "less", "low", "lower",
  "minus", "no", "non", "reduced", "semi", "the", "very", "with", "zero",
])

// Words that join the ones on both sides.
const conjunctions: Set<Text> =
  Set.of(["and", "n", "nor", "of", "or", "plus", "slash", "than", "times", "to"])

pub fn is_filler(term: Term) -> Bool {
  term.is_dash
    or term.words.all(word => conjunctions.has(word) or word is "a" | "for" | "in" | "the" | "with")
}

fn starts(term: Term) -> Str { term.words[0] }
fn ends(term: Term) -> Str { term.words[term.words.size - 1] }

// As in "size 4" and "vitamin C".
fn is_label(term: Term) -> Bool {
  if term.is_number { numbers.is_number_word(ends(term)) } else { starts(term).char_count() == 1 }
}

// Whether two neighbors would sound odd apart, as those of "semi skimmed" and "size 4" would.
fn belong_together(first: Term, second: Term) -> Bool {
  claim if first.words == ["no"] or first.words == ["added"] { result }
  claim if denials.is_written_zero(first) { result }

  if first.is_dash or second.is_dash { return true }
  if conjunctions.has(ends(first)) or conjunctions.has(starts(second)) { return true }
  if leaning_forward.has(ends(first)) { return true }
  match second.gap {
    :joined => true
    :pause | :stop => false
    :space => first.is_number
      or is_label(second)
      or wording.runs_together(first, second)
      or (ends(first) == "free" and starts(second) == "range")
  }
}

fn denies_next_word(term: Term) -> Bool {
  starts(term) == "no" or (term.words == ["zero"] and not term.is_number)
}

fn list_goes_on(name: [Term], at: Int) -> Bool {
  name.get(at) is some(next) and (next.gap.is_heard() or conjunctions.has(starts(next)))
}

// There's no telling where "no nuts, milk or egg" ends, so it's taken to run to the end of the
// name.
fn denies_what_follows(name: [Term], at: Int) -> Bool {
  claim if denials.denies_the_rest(name, at) { result }

  if name[at].is_punctuated_denial { return true }
  match name[at..].first_items(3).map(term => "{starts(term)}") {
    ["no", "added", "sugar" | "salt"] => list_goes_on(name, at + 3)
    ["zero", ..] if not name[at].is_number => list_goes_on(name, at + 2)
    ["sans" | "excludes" | "excluding", ..] => true
    ["no" | "not" | "never" | "without" | "may", ..] | ["free", "from" | "of", ..] => true
    ["arent" | "cannot" | "cant" | "doesnt" | "dont" | "isnt" | "wont" | "freefrom", ..] => true
    else => false
  }
}

// There's no telling where the list in "cookies, nut, dairy free" or "nut, dairy: no" starts, so
// it's taken to run from the start of the name.
fn denies_what_precedes(name: [Term], at: Int) -> Bool {
  claim if denials.denies_the_start(name, at) { result }

  if starts(name[at]) == "no" {
    next = name.get(at + 1) else return true
    if name[at].is_answer or starts(next) == "slash" { return true }
    if next.gap.is_heard() and not (name[at].is_numbering and next.is_number) { return true }
  }

  name[at].words.any(word => word.ends_with("free") or word == "freefrom")
}

// Whether there's a denial, even one with nothing beside it to deny.
pub fn has_denial(terms: [Term]) -> Bool {
  any at, term in terms {
    denies_next_word(term) or denies_what_follows(terms, at) or denies_what_precedes(terms, at)
  }
}

fn last_backward_denial(name: [Term]) -> Int? {
  claim every at in 0..name.size {
    if denials.denies_the_start(name, at) { result is some(last) and at <= last }
  }

  for at in reverse 0..name.size {
    if denies_what_precedes(name, at) { return at }
  }

  none
}

// Whether a term comes directly after "zero", "no" or "no added".
fn follows_short_denial(name: [Term], at: Int) -> Bool {
  (at > 0 and denies_next_word(name[at - 1]))
    or (at > 1 and name[at - 1].words == ["added"] and starts(name[at - 2]) == "no")
}

// For each term, whether a denial ties it to the one before it.
fn denial_ties(name: [Term]) -> List<Bool> {
  claim result.size == name.size
  claim every at in 1..name.size {
    if denials.is_tied_by_denial(name, at) { result[at] }
  }

  var is_tied = List.filled_by(name.size, at => follows_short_denial(name, at))
  for at in 0..name.size {
    invariant every denial in 0..at {
      if denials.denies_the_rest(name, denial) {
        every later in denial + 1..name.size { is_tied[later] }
      }
    }

    invariant every later in 1..name.size {
      if follows_short_denial(name, later) { is_tied[later] }
    }

    if denies_what_follows(name, at) {
      for later in at + 1..name.size { is_tied[later] = true }
    }
  }

  if last_backward_denial(name) is some(denial) {
    for earlier in 1..=denial { is_tied[earlier] = true }
  }

  is_tied
}

// The same, along with the words that belong with a denied one, as in "zero added nuts", or with
// "non". tying.stet marks these across a footnote's star, which would otherwise part them.
pub fn extended_denial_ties(name: [Term]) -> List<Bool> {
  var is_tied = denial_ties(name)
  for at in 1..name.size {
    follows_denial = is_tied[at - 1] or name[at - 1].words == ["non"]
    if follows_denial and belong_together(name[at - 1], name[at]) { is_tied[at] = true }
  }

  is_tied
}

// For each term, whether a denial ties it to the one before it, or it's marked as tied.
pub fn all_ties(name: [Term]) -> List<Bool> {
  claim result.size == name.size
  claim every at in 1..name.size {
    if denials.is_tied(name, at) { result[at] }
  }

  denied = denial_ties(name)
  List.filled_by(name.size, at => denied[at] or name[at].is_marked_tied)
}

// For each term, whether it goes in the same piece as the one before it.
fn continues_piece(name: [Term], clips: Inventory) -> List<Bool> {
  claim every at in 1..name.size {
    if denials.is_tied(name, at) { result[at] }
  }

  var in_same_piece = all_ties(name)
  for at in 1..name.size {
    if belong_together(name[at - 1], name[at]) { in_same_piece[at] = true }
  }

  // A recorded phrase is one idea, and its words may have no clips of their own.
  is_inside_phrase = voice.clauses(name)
    .flat_map(clause => voice.choose_phrases(clips, clause.words))
    .flat_map(phrase => List.filled_by(phrase.words.size, at => at > 0))
  var word_count = 0
  for at, term in name {
    if is_inside_phrase[word_count] { in_same_piece[at] = true }
    word_count += term.words.size
  }

  in_same_piece
}

pub fn cut(name: [Term], clips: Inventory) -> List<List<Term>> {
  claim result.flat_map(piece => piece) == name
  claim denials.breaks_no_tie(name, result)
  claim every piece in result { not piece.is_empty() }

  in_same_piece = continues_piece(name, clips)
  var all = List<List<Term>>(), start = 0
  for end in 1..name.size {
    if in_same_piece[end] { continue }
    proof next_piece_has_its_runs(name, all, start, end)
    all.push(name[start..end])
    start = end
  }

  if start < name.size {
    proof next_piece_has_its_runs(name, all, start, name.size)
    all.push(name[start..])
  }

  all
}

// Whether the pieces have each run of tied terms that starts before a position.
spec fn has_runs_before(name: [Term], all: [List<Term>], limit: Int) -> Bool {
  every start in 0..limit {
    every end in 0..=name.size {
      if denials.is_tied_run(name, start, end) { denials.has_unbroken(all, name[start..end]) }
    }
  }
}

// A run that starts in a piece ends in it too, since the piece ends where nothing is tied.
proof fn next_piece_has_its_runs(name: [Term], all: [List<Term>], from: Int, to: Int) {
  require 0 <= from < to <= name.size, to == name.size or not denials.is_tied(name, to)
  require has_runs_before(name, all, from)
  claim has_runs_before(name, all + [name[from..to]], to)

  prove every start in 0..to {
    every end in 0..=name.size {
      if denials.is_tied_run(name, start, end) {
        denials.has_unbroken(all + [name[from..to]], name[start..end])
      }
    }
  } by {
    if start >= from {
      prove denials.says_at(name[from..to], name[start..end], start - from)
    }
  }
}
