// Puts a glossary's spoken words in place of its matches in a brand, a name or a quantity.
import ./matching { Match }
import ./tokens { Span, Spelled, Token }

pub type Reworded {
  pub readonly spoken: Spelled = Spelled {},
  places: List<Span> = [],  // For each written token, the spoken ones that stand for it.
}

// The spoken tokens that stand for a run of written ones.
pub fn Reworded.place_of(self, written: Span) -> Span {
  Span { start: @places[written.start].start, end: @places[written.end - 1].end }
}

fn Reworded.copy_until(edit self, written: Spelled, end: Int) {
  for at in @places.size..end {
    @places.push(Span { start: @spoken.tokens.size, end: @spoken.tokens.size + 1 })
    @spoken.push(written.tokens[at], written.spellings[at])
  }
}

// Whether a word would run into the tokens on one side of it, given nearest first. A space beside
// any other mark would change how Choc-Chip and Fr: are heard.
fn needs_space(side: [Token]) -> Bool {
  match side {
    [:word(_), ..] | [:mark('\'' | '’'), :word(_), ..] => true
    [nearest, ..] => tokens.is_figure(nearest)
    [] => false
  }
}

// This adds tokens, and not text, so that "o j" for the OJ in w/OJ doesn't make a w/o.
fn Reworded.say(edit self, written: Spelled, found: Match) {
  if needs_space(@spoken.tokens.last_items(2).reversed()) { @spoken.push(:space, " ") }
  start = @spoken.tokens.size
  for at, word in found.entry.spoken {
    if at > 0 { @spoken.push(:space, " ") }
    @spoken.push(:word(word), tokens.spelling(word.char_list()))
  }

  @places.grow_to(found.span.end, Span { start, end: @spoken.tokens.size })
  if needs_space(written.tokens[found.span.end..]) and not found.stays_joined {
    @spoken.push(:space, " ")
  }
}

pub fn reword(written: Spelled, matches: [Match]) -> Reworded {
  var reworded = Reworded {}
  for found in matches {
    if found.entry.spoken.is_empty() { continue }
    reworded.copy_until(written, found.span.start)
    reworded.say(written, found)
  }

  reworded.copy_until(written, written.tokens.size)
  reworded
}
