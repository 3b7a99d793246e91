// Puts a product's words in the order in which they're announced.
import ./denials
import ./products { Wording }
import ./repeats { Title }
import ./wording { Term, said, says_first }

// The sentences of an announcement. Some may be empty.
pub type Script = List<List<Term>>

spec fn introduced(warning: [Term]) -> [Text] {
  if warning.is_empty() { [] } else { ["allergy", "warning"] + said(warning) }
}

spec fn gives_warning(sentence: [Term], warning: [Term]) -> Bool {
  said(sentence) == introduced(warning)
    and denials.says_at(sentence, warning, sentence.size - warning.size)
}

// All that's asked of the order of an announcement (rules 1, 2, 3, 5, 8 and 9 in NOTES.md).
pub spec fn is_safe(sentences: Script, product: Wording) -> Bool {
  opaque

  has_every_word(sentences, product)
    and has_whole_brand(sentences, product.brand)
    and sentences.has(product.quantity)
    and (any sentence in sentences {
      gives_warning(sentence, product.warning + product.explanations)
    })
    and denials.breaks_no_tie(product.name, sentences)
}

spec fn has_whole_brand(sentences: Script, brand: [Term]) -> Bool {
  any sentence in sentences {
    any start in 0..=sentence.size { says_first(sentence[start..], brand) }
  }
}

// Each word is said as often as it's listed, less one copy of a repeated brand, and no other is.
spec fn has_every_word(sentences: Script, product: Wording) -> Bool {
  is_permutation(
    sentences.flat_map(sentence => said(sentence)),
    (if repeats.is_repeated(product.brand, product.name) { [] } else { said(product.brand) })
      + said(product.name)
      + said(product.quantity)
      + introduced(product.warning + product.explanations),
  )
}

fn after_pause(terms: [Term]) -> List<Term> {
  claim said(result) == said(terms)
  claim result.size == terms.size and denials.says_at(result, terms, 0)

  if terms.is_empty() { return [] }
  [Term { ..terms[0], gap: terms[0].gap.at_least(:pause) }] + terms[1..]
}

// A warning may be no more than "Milk, egg", so it's introduced.
pub fn warning_sentence(warning: [Term]) -> List<Term> {
  claim if warning.size > 0 { said(result) == ["allergy", "warning"] + said(warning) }
  claim gives_warning(result, warning)

  if warning.is_empty() { return [] }
  [Term { words: ["allergy", "warning"] }] + after_pause(warning)
}

// The order of the list: brand, name, quantity and warning.
pub fn plain(product: Wording) -> Script {
  claim result.has(product.quantity) and result.has(warning_sentence(product.explained_warning()))
  claim is_safe(result, product)

  title = product.title()
  spec listed = title
  sentences: Script = [
    title.brand,
    title.name,
    product.quantity,
    warning_sentence(product.explained_warning()),
  ]
  proof true_title_is_enough(product, listed, sentences)
  sentences
}

// A piece of a name, and whether it's said before the brand.
pub data Piece { terms: List<Term>, leads: Bool }

// What tells a product from those like it.
pub data Lead { name: List<Piece>, quantity: Bool, warning: Bool }

// Whether the pieces make up a name, and can be moved without breaking a denial in it.
pub spec fn is_safe_cut(pieces: [Piece], name: [Term]) -> Bool {
  opaque

  pieces.flat_map(piece => piece.terms) == name
    and denials.breaks_no_tie(name, pieces.map(piece => piece.terms))
}

// Joins the pieces that lead, or those that don't. There's a pause wherever a piece is left out, so
// that words which weren't neighbors aren't heard as if they were.
fn gather(name: [Piece], leads: Bool) -> List<Term> {
  claim said(result)
    == name.filter(piece => piece.leads == leads).flat_map(piece => said(piece.terms))
  claim every piece in name {
    if piece.leads == leads { denials.says_unbroken(result, piece.terms) }
  }

  var terms = List<Term>()
  for at, piece in name {
    if piece.leads != leads { continue }
    spec before = terms
    terms.append(
      if at > 0 and name[at - 1].leads != leads { after_pause(piece.terms) } else { piece.terms }
    )

    prove denials.says_at(terms, piece.terms, before.size)
  }

  terms
}

// Says what tells the product apart, and then the rest in the order of the list.
pub fn reordered(product: Wording, lead: Lead) -> Script {
  // The quantity and the warning are only ever moved whole.
  claim result.has(product.quantity) and result.has(warning_sentence(product.explained_warning()))
  claim if is_safe_cut(lead.name, product.title().name) { is_safe(result, product) }

  var front: Script = [gather(lead.name, true)]
  var back: Script = [product.title().brand, gather(lead.name, false)]
  spec title = product.title()
  spec leading = front[0]
  spec trailing = back[1]
  if lead.quantity { front.push(product.quantity) } else { back.push(product.quantity) }
  warning = warning_sentence(product.explained_warning())
  if lead.warning { front.push(warning) } else { back.push(warning) }
  sentences = front + back
  prove if is_safe_cut(lead.name, title.name) { has_every_word(sentences, product) } by {
    sorting_pieces_keeps_words(lead.name)
    prove is_permutation(said(leading) + said(trailing), said(title.name))
  }

  prove if is_safe_cut(lead.name, title.name) {
    denials.breaks_no_tie(product.name, sentences) and has_whole_brand(sentences, product.brand)
  } by {
    prove sentences.has(leading) and sentences.has(trailing)
    prove every piece in lead.name { denials.has_unbroken(sentences, piece.terms) }
    denials.whole_pieces_break_no_tie(title.name, lead.name.map(piece => piece.terms), sentences)
    true_title_is_enough(product, title, sentences)
  }

  sentences
}

pub fn words_of(sentences: Script) -> List<Text> { sentences.flat_map(wording.words_of) }

proof fn sorting_pieces_keeps_words(name: [Piece]) {
  claim is_permutation(
    name.filter(piece => piece.leads == true).flat_map(piece => said(piece.terms))
      + name.filter(piece => piece.leads == false).flat_map(piece => said(piece.terms)),
    said(name.flat_map(piece => piece.terms)),
  )
}

proof fn true_title_is_enough(product: Wording, title: Title, sentences: Script) {
  require title.is_true_to(product.brand, product.name)
  require sentences.has(title.brand), denials.breaks_no_tie(title.name, sentences)
  claim denials.breaks_no_tie(product.name, sentences)
  claim has_whole_brand(sentences, product.brand)

  denials.safe_split_breaks_no_tie(product.name, title.brand, title.name, sentences)

  // A brand that's said in the name is part of a tied run.
  if said(title.brand) != said(product.brand) {
    run = title.name[0..title.repeat_size + 1]
    prove denials.has_unbroken(sentences, run)
    prove every sentence in sentences {
      every start in 0..=sentence.size {
        if denials.says_at(sentence, run, start) { says_first(sentence[start..], product.brand) }
      }
    } by {
      flat_map_same(sentence[start..start + run.size], term => term.words, run, term => term.words)
    }
  }
}
