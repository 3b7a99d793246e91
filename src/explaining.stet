// Composes the sentences that a glossary adds after a warning.
import ./glossary { Entry }
import ./matching { Match }
import ./wording { Term }

fn sentence(entry: Entry) -> List<Term> {
  var written = wording.terms(entry.written, :warning)
  written[0].gap = :stop

  // With its period, veg. oil would end in the sentence "oil means soy".
  for at in 1..written.size {
    if written[at].gap is :stop {
      written[at].gap = if wording.runs_together(written[at - 1], written[at]) {
        :pause
      } else {
        :space
      }
    }
  }

  written + [Term { words: ["means"] }] + entry.spoken.map(word => Term { words: [word] })
}

// One for each entry, in order of its first match.
pub fn sentences(matches: [Match]) -> List<Term> {
  var terms = List<Term>(), explained = Set<Int>()
  for found in matches {
    if explained.has(found.entry.line) { continue }
    explained.add(found.entry.line)
    terms.append(sentence(found.entry))
  }

  terms
}
