// Finds a brand that's repeated at the start of its product's name.
import ./numbers
import ./quantities
import ./wording { Term }

// Whether two terms are heard as one word or number, as those of 80's, -18 and "twenty one" are.
fn are_heard_as_one(first: Term, second: Term) -> Bool {
  if second.gap.is_heard() { return false }
  if first.is_number { return second.words == ["s"] }
  (first.words == ["minus"] and second.is_number)
    or numbers.are_one_number(first.words[0], second.words[0])
}

// Where a repeat ends: after some whole terms, or else before the unit in the term after those.
data Repeat { size: Int, ends_inside_term: Bool }

fn find(brand: [Term], name: [Term]) -> Repeat? {
  var at = 0, said = 0
  for term in brand {
    for word in term.words {
      if (try name.get(at)).words[said] != word { return none }
      said += 1
      if said == name[at].words.size {
        at += 1
        said = 0
      }
    }
  }

  if said > 0 {
    next = name[at].words[said]
    if next == "and" or quantities.is_used_for_numbers(next) { return none }
  } else if at == 0 or (at < name.size and are_heard_as_one(name[at - 1], name[at])) {
    return none
  }

  Repeat { size: at, ends_inside_term: said > 0 }
}

pub fn is_repeated(brand: [Term], name: [Term]) -> Bool { find(brand, name) is not none }
