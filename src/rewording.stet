// Puts a glossary's spoken words in place of its matches in a brand, a name or a quantity.
import ./matching { Match }
import ./tokens { Spelled, Token }

fn is_word_or_figure(token: Token) -> Bool { token is :word(_) or tokens.is_figure(token) }

// This works on tokens, and not on text, so that "o j" for the OJ in w/OJ doesn't make a w/o. It
// adds no space beside a mark, since that would change how Choc-Chip and Fr: are heard.
pub fn reword(written: Spelled, matches: [Match]) -> Spelled {
  var spoken = Spelled {}, done = 0
  for found in matches {
    if found.entry.spoken.is_empty() { continue }
    spoken.extend(written, done, found.start)
    for word in found.entry.spoken {
      if spoken.tokens.last() is some(last) and is_word_or_figure(last) { spoken.push(:space, " ") }
      spoken.push(:word(word), tokens.spelling(word.char_list()))
    }

    if written.tokens.get(found.end) is some(next) and is_word_or_figure(next) {
      spoken.push(:space, " ")
    }

    done = found.end
  }

  spoken.extend(written, done, written.tokens.size)
  spoken
}
