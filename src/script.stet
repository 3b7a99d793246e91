// Puts a product's words in the order in which they're announced.
import ./products { Wording }
import ./wording { Term }

// The sentences of an announcement. Some may be empty.
pub type Script = List<List<Term>>

spec fn said(terms: [Term]) -> [Text] { terms.flat_map(term => term.words) }

// A warning may be no more than "Milk, egg", so it's introduced.
pub fn warning_sentence(warning: [Term]) -> List<Term> {
  claim if warning.size > 0 { said(result) == ["allergy", "warning"] + said(warning) }

  if warning.is_empty() { return [] }
  [Term { words: ["allergy", "warning"] }, Term { ..warning[0], gap: :pause }] + warning[1..]
}

// The order of the list: brand, name, quantity and warning.
pub fn plain(product: Wording) -> Script {
  [product.brand, product.name, product.quantity, warning_sentence(product.warning)]
}
