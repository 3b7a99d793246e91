// Finds a brand that's repeated at the start of its product's name, and chooses the copy to say.
import ./denials
import ./numbers
import ./numerals
import ./pieces
import ./wording { Term, said, says_first }

// Whether two terms are heard as one word or number, as those of 80's, -18 and "twenty one" are.
fn are_heard_as_one(first: Term, second: Term) -> Bool {
  if second.gap.is_heard() { return false }
  if first.is_number {
    return second.words == ["s"] or wording.runs_together(first, second)
  }

  (first.words == ["minus"] and second.is_number)
    or numbers.are_one_number(first.words[0], second.words[0])
}

// Where a repeat ends: after some whole terms, or else before the unit in the term after those.
data Repeat { size: Int, ends_inside_term: Bool }

fn find(brand: [Term], name: [Term]) -> Repeat? {
  claim if result is some(found) {
    0 <= found.size <= name.size
      and says_first(name, brand)
      and (found.size == name.size or says_first(name[..=found.size], brand))
      and if found.ends_inside_term {
        found.size < name.size
      } else {
        said(name[..found.size]) == said(brand)
      }
  }

  words = wording.words_of(brand)
  var size = 0, left = words[..]
  while name.get(size) is some(term) and left.starts_with(term.words) {
    invariant 0 <= size <= name.size and said(name[..size]) + left == words

    left = left[term.words.size..]
    size += 1
  }

  if not left.is_empty() {
    partial = (try name.get(size)).words
    if not partial.starts_with(left) { return none }
    next = partial[left.size]
    if next == "and" or numerals.is_used_for_numbers(next) { return none }
  } else if size == 0 or (size < name.size and are_heard_as_one(name[size - 1], name[size])) {
    return none
  }

  Repeat { size, ends_inside_term: not left.is_empty() }
}

pub fn is_repeated(brand: [Term], name: [Term]) -> Bool {
  claim if result { says_first(name, brand) }

  find(brand, name) is not none
}

// Whether the rest of a name would mislead on its own, as that of Non-Dairy and 6-12 Months would.
fn needs_term_before(before: Term, rest: [Term]) -> Bool {
  if rest is [sign, next, ..] and before.is_number and next.is_number {
    return sign.words is ["to" | "dash" | "times" | "slash"]
  }

  before.words == ["non"]
}

// The rest of a name, as it would be if it had been listed with no repeat.
fn after_repeat(name: [Term], size: Int) -> List<Term> {
  if size == 0 or size == name.size { return name[size..] }
  [Term { ..name[size], gap: :space, is_answer: false, is_marked_tied: false }] + name[size + 1..]
}

// What's said of a product's brand and name.
pub data Title {
  brand: List<Term>,  // It's empty if the brand is said as the start of the name.
  name: List<Term>,
  repeat_size: Int = 0,  // How many of that name's terms are the brand's.
}

// Whether a title has the whole brand, and parts no tied words, of the product that was listed.
pub spec fn Title.is_true_to(self, brand: [Term], name: [Term]) -> Bool {
  denials.is_safe_split(name, @brand, @name)
    and (said(@brand) == said(brand)
      or (denials.is_tied_run(@name, 0, @repeat_size + 1)
        and says_first(@name[..=@repeat_size], brand)))
}

// Leaves out one copy of a repeated brand. The name's can't go if any of it is tied to a neighbor,
// since Nut Free Bar by Nut would then be "nut. free bar".
pub fn Title.new(brand: [Term], name: [Term]) -> Title {
  claim result.is_true_to(brand, name)
  claim said(result.brand) + said(result.name)
    == if is_repeated(brand, name) { said(name) } else { said(brand) + said(name) }
  claim if not says_first(name, brand) { result == Title { brand, name } }

  Repeat { size, ends_inside_term } = find(brand, name) else return Title { brand, name }
  is_tied = pieces.all_ties(name)
  if size < name.size
      and (ends_inside_term or is_tied[size] or needs_term_before(name[size - 1], name[size..])) {
    var whole = copy name
    for at in 1..=size { whole[at].is_marked_tied = true }
    return Title { brand: [], name: whole, repeat_size: size }
  }

  // The brand's own pauses mustn't come between tied words, or inside a number.
  is_alike = brand.size == size and every at in 0..size { brand[at].words == name[at].words }
  chosen = if is_alike and not is_tied[..size].has(true) { brand } else { name[..size] }
  Title { brand: chosen, name: after_repeat(name, size) }
}

// The words that decide whether two names are the same.
pub fn Title.own_words(self) -> List<Text> { wording.words_of(@name[@repeat_size..]) }

// The pieces of the name, as they're compared with other names.
pub fn Title.own_pieces(self, take all: List<List<Term>>) -> List<List<Term>> {
  if @repeat_size > 0 { all[0] = after_repeat(all[0], @repeat_size) }
  all
}
