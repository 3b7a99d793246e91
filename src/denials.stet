// Which words of a name have to be heard together (rules 5 and 8 in NOTES.md).
// Only claims use this. It shares nothing with the code that cuts names, so one slip can't change
// both.
import ./wording { Term }

spec fn is_word(name: [Term], at: Int, word: Str) -> Bool {
  name.get(at) is some(term) and term.words.first() is some(first) and first == word
}

spec fn starts_no_added(name: [Term], at: Int) -> Bool {
  is_word(name, at, "no")
    and is_word(name, at + 1, "added")
    and name.get(at + 2) is some(term)
    and term.words.first() is some("sugar" | "salt")
}

spec fn continues_list(name: [Term], at: Int) -> Bool {
  (name.get(at) is some(term) and term.gap is :pause | :stop)
    or is_word(name, at, "and")
    or is_word(name, at, "or")
    or is_word(name, at, "nor")
    or is_word(name, at, "slash")
}

// The figure 0 has the same word, but denies nothing.
pub spec fn is_written_zero(term: Term) -> Bool { term.words == ["zero"] and not term.is_number }

// A word has lost its apostrophe by now.
spec fn is_short_for_not(name: [Term], at: Int) -> Bool {
  name.get(at) is some(term)
    and term.words.first()
      is some("arent" | "cannot" | "cant" | "doesnt" | "dont" | "isnt" | "wont")
}

// Whether a word may be about all that follows it in the name.
pub spec fn denies_the_rest(name: [Term], at: Int) -> Bool {
  opaque

  if name.get(at) is some(term) and term.is_punctuated_denial { return true }
  if starts_no_added(name, at) { return continues_list(name, at + 3) }
  if name.get(at) is some(term) and is_written_zero(term) { return continues_list(name, at + 2) }
  is_word(name, at, "no")
    or is_word(name, at, "not")
    or is_short_for_not(name, at)
    or is_word(name, at, "freefrom")
    or is_word(name, at, "never")
    or is_word(name, at, "without")
    or is_word(name, at, "sans")
    or is_word(name, at, "excludes")
    or is_word(name, at, "excluding")
    or is_word(name, at, "may")
    or (is_word(name, at, "free")
      and (is_word(name, at + 1, "from") or is_word(name, at + 1, "of")))
}

// Whether a word may be about all that comes before it, as in "nut, dairyfree" and "nuts: no".
pub spec fn denies_the_start(name: [Term], at: Int) -> Bool {
  opaque

  (name.get(at) is some(term) and any word in term.words { word.ends_with("free") })
    or is_word(name, at, "freefrom")
    or (is_word(name, at, "no")
      and (name[at].is_answer
        or at == name.size - 1
        or is_word(name, at + 1, "slash")
        or (name[at + 1].gap is :pause | :stop
          and not (name[at].is_numbering and name[at + 1].is_number))))
}

pub spec fn is_tied_by_denial(name: [Term], at: Int) -> Bool {
  (any later in 0..name.size { later >= at and denies_the_start(name, later) })
    or (any earlier in 0..at { denies_the_rest(name, earlier) })
    or (name.get(at - 1) is some(term) and is_written_zero(term))
    or starts_no_added(name, at - 1)
    or (starts_no_added(name, at - 2) and name[at - 1].words == ["added"])
}

// Whether a term has to be heard directly after the one before it.
pub spec fn is_tied(name: [Term], at: Int) -> Bool {
  is_tied_by_denial(name, at) or (name.get(at) is some(term) and term.is_marked_tied)
}

pub spec fn is_tied_run(name: [Term], start: Int, end: Int) -> Bool {
  0 <= start < end <= name.size and every at in start + 1..end { is_tied(name, at) }
}

// Whether a run's words are said from a position on, with the same pauses between them.
pub spec fn says_at(sentence: [Term], run: [Term], start: Int) -> Bool {
  0 <= start <= sentence.size - run.size and every at in 0..run.size {
    sentence[start + at].words == run[at].words
      and (at == 0 or sentence[start + at].gap == run[at].gap)
  }
}

pub spec fn says_unbroken(sentence: [Term], run: [Term]) -> Bool {
  any start in 0..=sentence.size { says_at(sentence, run, start) }
}

pub spec fn has_unbroken(parts: [List<Term>], run: [Term]) -> Bool {
  any part in parts { says_unbroken(part, run) }
}

// Whether each run of tied terms in a name is unbroken within one of some pieces or sentences.
pub spec fn breaks_no_tie(name: [Term], parts: [List<Term>]) -> Bool {
  every start in 0..name.size {
    every end in 0..=name.size {
      if is_tied_run(name, start, end) { has_unbroken(parts, name[start..end]) }
    }
  }
}

proof fn unbroken_within(sentence: [Term], piece: [Term], run: [Term]) {
  require says_unbroken(sentence, piece), says_unbroken(piece, run)
  claim says_unbroken(sentence, run)

  prove every outer in 0..=sentence.size {
    every inner in 0..=piece.size {
      if says_at(sentence, piece, outer) and says_at(piece, run, inner) {
        says_unbroken(sentence, run)
      }
    }
  } by {
    prove says_at(sentence, run, outer + inner)
  }
}

pub proof fn whole_pieces_break_no_tie(
  name: [Term],
  pieces: [List<Term>],
  sentences: [List<Term>],
) {
  require breaks_no_tie(name, pieces), every piece in pieces { has_unbroken(sentences, piece) }
  claim breaks_no_tie(name, sentences)

  prove every start in 0..name.size {
    every end in 0..=name.size {
      if is_tied_run(name, start, end) { has_unbroken(sentences, name[start..end]) }
    }
  } by {
    if pieces.first_where(each => says_unbroken(each, name[start..end])) is some(piece) {
      if sentences.first_where(each => says_unbroken(each, piece)) is some(sentence) {
        unbroken_within(sentence, piece, name[start..end])
      }
    }
  }
}

// Whether some terms are the end of a name, with the same pauses between them and no fewer ties.
pub spec fn is_end_of(name: [Term], rest: [Term]) -> Bool {
  rest.size <= name.size and every at, term in rest {
    listed = name[name.size - rest.size + at]
    term.words == listed.words
      and term.is_number == listed.is_number
      and term.is_punctuated_denial == listed.is_punctuated_denial
      and term.is_numbering == listed.is_numbering
      and (at == 0
        or (term.gap == listed.gap
          and term.is_answer == listed.is_answer
          and (term.is_marked_tied or not listed.is_marked_tied)))
  }
}

// Whether a name is split where nothing is tied, and a sentence has the runs before that place.
pub spec fn is_safe_split(name: [Term], sentence: [Term], rest: [Term]) -> Bool {
  from = name.size - rest.size
  is_end_of(name, rest)
    and (from == 0 or from == name.size or not is_tied(name, from))
    and every start in 0..from {
      every end in 0..=from {
        if is_tied_run(name, start, end) { says_at(sentence, name[start..end], start) }
      }
    }
}

proof fn end_has_its_tie(name: [Term], rest: [Term], from: Int, at: Int) {
  require is_end_of(name, rest), from == name.size - rest.size, from < at < name.size
  require from == 0 or not is_tied(name, from), is_tied(name, at)
  claim is_tied(rest, at - from)

  prove every other in from..name.size {
    denies_the_rest(rest, other - from) == denies_the_rest(name, other)
      and (other == from or denies_the_start(rest, other - from) == denies_the_start(name, other))
  }
}

pub proof fn safe_split_breaks_no_tie(
  name: [Term],
  sentence: List<Term>,
  rest: [Term],
  sentences: [List<Term>],
) {
  require is_safe_split(name, sentence, rest),
    sentences.has(sentence),
    breaks_no_tie(rest, sentences)
  claim breaks_no_tie(name, sentences)

  from = name.size - rest.size
  prove every start in 0..name.size {
    every end in 0..=name.size {
      if is_tied_run(name, start, end) { has_unbroken(sentences, name[start..end]) }
    }
  } by {
    // No run crosses the split, so one that starts before it is in the sentence.
    if start >= from {
      prove every at in start - from + 1..end - from { is_tied(rest, at) } by {
        end_has_its_tie(name, rest, from, from + at)
      }

      run = rest[start - from..end - from]
      prove is_tied_run(rest, start - from, end - from)
      prove says_at(run, name[start..end], 0)
    }
  }
}
