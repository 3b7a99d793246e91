// A footnote's star is said, but mustn't hide a denial or an amount, so those are looked for
// without it too.
import ./tokens { Span, Token }
import ./wording { Cell }

pub type Starless {
  pub readonly tokens: List<Token> = [],
  places: List<Int> = [],  // Each token's position among those that had the stars.
}

// Returns none if the cell has no star. One that's heard as "times" doesn't count.
pub fn left_out(cell: Cell) -> Starless? {
  if not cell.written.has(:mark('*')) { return none }

  var stars = Set<Int>(), starless = Starless {}
  for index, span in cell.spans {
    if cell.says_mark_as(index, "star") { stars.add(span.start) }
  }

  for at, token in cell.written {
    if stars.has(at) or (token is :space and starless.tokens is [.., :space]) { continue }
    starless.tokens.push(token)
    starless.places.push(at)
  }

  starless
}

// Where a run of its tokens was written, with the stars between them.
pub fn Starless.place_of(self, span: Span) -> Span {
  Span { start: @places[span.start], end: @places[span.end - 1] + 1 }
}
