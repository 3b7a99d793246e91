// Finds where a glossary's entries match in a cell of the product list.
import ./glossary { Column, Entry, Glossary }
import ./quantities { Context }
import ./stars
import ./tokens { Span, Spelled }
import ./wording { Cell, Term }

// An entry, and the tokens that it takes.
pub data Match {
  entry: Entry,
  span: Span,
  stays_joined: Bool,  // A space after it would make a mixed number, as after the D of D3 1/2.
}

// How many terms there are in the denial of several words that some terms start with.
fn denying_phrase_size(terms: [Term]) -> Int? {
  size = match terms.first_items(3).map(term => term.words[0][..]) {
    ["free", "from" | "of", ..] => 2
    ["no", "added", "sugar" | "salt"] => 3
    else => return none
  }

  if terms[1..size].any(term => term.gap.is_heard()) { none } else { size }
}

// The position after the word, number or denial that starts with a term.
fn end_of_whole(cell: Cell, index: Int) -> Int {
  start = cell.spans[index].start
  if cell.number(index) is some(number) {
    is_plural = cell.written[number.end..] is [:mark('\'' | '’'), :word("s"), ..]
    return if is_plural { number.end + 2 } else { number.end }
  }

  if cell.says_mark_as(index, "minus")
      and cell.spans.get(index + 1)?.start == start + 1
      and cell.number(index + 1) is some(number) {
    return number.end
  }

  if wording.punctuated_denial_size(cell.written[start..]) is some(size) { return start + size }
  cell.spans[index + (denying_phrase_size(cell.terms[index..]) else 1) - 1].start + 1
}

fn unsplit_spans(cell: Cell) -> List<Span> {
  List.filled_by(cell.terms.size, at => Span {
    start: cell.spans[at].start,
    end: end_of_whole(cell, at),
  })
}

// For each token, and for the end of the text, whether a match may start or end just before it.
fn edges(cell: Cell, context: Context) -> List<Bool> {
  var spans = unsplit_spans(cell), is_edge = List.filled(cell.written.size + 1, true)
  if stars.left_out(cell) is some(starless) {
    spans += unsplit_spans(Cell(starless.tokens, context)).map(span => starless.place_of(span))
  }

  for span in spans {
    for at in span.start + 1..span.end { is_edge[at] = false }
  }

  is_edge
}

// Goes from left to right, and takes the longest match each time.
pub fn find(wordings: Glossary, column: Column, text: Spelled) -> List<Match> {
  cell = Cell(text.tokens, column.context)
  is_edge = edges(cell, column.context)
  var found = List<Match>(), at = 0
  while at < text.tokens.size {
    candidates = wordings.look_up(column, text.spellings[at..])
    if is_edge[at]
        and candidates.last_where(((_, size)) => is_edge[at + size]) is some((entry, size)) {
      stays_joined = column.context is :name and cell.false_whole_end(at + size) is not none
      span = Span { start: at, end: at + size }
      found.push(Match { entry: wordings.entries[entry], span, stays_joined })
      at += size
    } else {
      at += 1
    }
  }

  found
}
