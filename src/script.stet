// Puts a product's words in the order in which they're announced.
import ./products { Wording }
import ./wording { Term }

// The sentences of an announcement. Some may be empty.
pub type Script = List<List<Term>>

spec fn said(terms: [Term]) -> [Text] { terms.flat_map(term => term.words) }

fn after_pause(terms: [Term]) -> List<Term> {
  claim said(result) == said(terms)

  if terms.is_empty() { return [] }
  [Term { ..terms[0], gap: terms[0].gap.at_least(:pause) }] + terms[1..]
}

// A warning may be no more than "Milk, egg", so it's introduced.
pub fn warning_sentence(warning: [Term]) -> List<Term> {
  claim if warning.size > 0 { said(result) == ["allergy", "warning"] + said(warning) }

  if warning.is_empty() { return [] }
  [Term { words: ["allergy", "warning"] }] + after_pause(warning)
}

// The order of the list: brand, name, quantity and warning.
pub fn plain(product: Wording) -> Script {
  claim result.has(product.quantity) and result.has(warning_sentence(product.warning))

  [product.brand, product.name, product.quantity, warning_sentence(product.warning)]
}

// A piece of a name, and whether it's said before the brand.
pub data Piece { terms: List<Term>, leads: Bool }

// What tells a product from those like it.
pub data Lead { name: List<Piece>, quantity: Bool, warning: Bool }

// Joins the pieces that lead, or those that don't. There's a pause wherever a piece is left out, so
// that words which weren't neighbors aren't heard as if they were.
fn gather(name: [Piece], leads: Bool) -> List<Term> {
  claim said(result)
    == name.filter(piece => piece.leads == leads).flat_map(piece => said(piece.terms))

  var terms = List<Term>()
  for at, piece in name {
    invariant said(terms)
      == name[..at].filter(each => each.leads == leads).flat_map(each => said(each.terms))

    if piece.leads != leads { continue }
    terms.append(
      if at > 0 and name[at - 1].leads != leads { after_pause(piece.terms) } else { piece.terms }
    )
  }

  terms
}

// Says what tells the product apart, and then the rest in the order of the list.
pub fn reordered(product: Wording, lead: Lead) -> Script {
  // The quantity and the warning are only ever moved whole.
  claim result.has(product.quantity) and result.has(warning_sentence(product.warning))

  var front: Script = [gather(lead.name, true)]
  var back: Script = [product.brand, gather(lead.name, false)]
  if lead.quantity { front.push(product.quantity) } else { back.push(product.quantity) }
  warning = warning_sentence(product.warning)
  if lead.warning { front.push(warning) } else { back.push(warning) }
  front + back
}

pub fn words_of(sentences: Script) -> List<Text> { sentences.flat_map(wording.words_of) }
