// Finds the pieces of a name that tell it from the similar names of its brand.
import ./pieces
import ./wording { Term }

// A name, with each term replaced by a number so that comparing is quick.
type Name {
  pieces: List<List<Int>>,
  terms: List<Int>,
  // The terms that count toward being similar: each one once, and no fillers such as "and".
  telling: List<Int>,
}

fn numbered(name: [List<Term>], edit numbers: Map<List<Text>, Int>) -> Name {
  claim result.pieces.size == name.size

  var result = Name { pieces: [], terms: [], telling: [] }
  for piece in name {
    var ids = List<Int>()
    for term in piece {
      next = numbers.size
      id: Int = numbers.get_or_insert(if term.is_dash { ["-"] } else { term.words }, next)
      ids.push(id)
      result.terms.push_unique(id)
      if not pieces.is_filler(term) { result.telling.push_unique(id) }
    }

    result.pieces.push(ids)
  }

  result
}

// Two names are similar if they share at least half of the shorter one's words.
fn are_similar(a: Name, b: Name, shared: Int) -> Bool {
  shared * 2 >= min(a.telling.size, b.telling.size)
}

fn rules_out(piece: [Int], rival: Name) -> Bool { piece.any(term => not rival.terms.has(term)) }

// Takes the piece that rules out the most rivals, and so on until no piece rules out any more.
fn choose(name: Name, all: [Name], take rivals: List<Int>) -> List<Bool> {
  claim result.size == name.pieces.size

  var leads = List.filled(name.pieces.size, false)
  loop {
    left = name.pieces.map(piece => rivals.filter(rival => not rules_out(piece, all[rival])))
    best = left.find_min_by(each => each.size) else return leads
    if left[best].size == rivals.size { return leads }

    // The next piece comes too if it does the same job, as "chili" does in "sweet chili".
    var at = best
    while at < left.size and left[at] == left[best] {
      leads[at] = true
      at += 1
    }

    rivals = left[best]
  }
}

// For each piece of each name, whether it should be said first. The names are one brand's.
pub fn leading_pieces(names: [List<List<Term>>]) -> List<List<Bool>> {
  claim result.size == names.size
  claim every at, name in names { result[at].size == name.size }

  var numbers = Map<List<Text>, Int>(), all = List<Name>()
  for name in names { all.push(numbered(name, edit numbers)) }

  // A name that's listed both with its brand and without is only one rival.
  var users = List.filled(numbers.size, List<Int>()), seen = Set<List<Term>>()
  for at, name in all {
    if not seen.add(names[at].flat_map(piece => piece)) { continue }
    for term in name.telling { users[term].push(at) }
  }

  // A name that was only its brand is similar to every other.
  only_brand = all.find_where(name => name.terms.is_empty())

  // A name only meets those that it shares a word with. `shared` is all zeros between names.
  var shared = List.filled(all.size, 0), leads = List<List<Bool>>()
  for name in all {
    var met = List<Int>()
    for term in name.telling {
      for other in users[term] {
        if shared[other] == 0 { met.push(other) }
        shared[other] += 1
      }
    }

    var rivals = met.filter(other => are_similar(name, all[other], shared[other]))
    if only_brand is some(other) { rivals.push(other) }
    leads.push(choose(name, all, rivals))
    for other in met { shared[other] = 0 }
  }

  leads
}
