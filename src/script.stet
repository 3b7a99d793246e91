// Puts a product's words in the order in which they're announced.
import ./products { Wording }
import ./wording { Term }

// The sentences of an announcement. Some may be empty.
pub type Script = List<List<Term>>

// A warning may be no more than "Milk, egg", so it's introduced.
pub fn warning_sentence(warning: [Term]) -> List<Term> {
  claim result.flat_map(term => term.words).ends_with(warning.flat_map(term => term.words))

  if warning.is_empty() { return [] }
  [Term { words: ["allergy", "warning"] }, Term { ..warning[0], gap: :pause }] + warning[1..]
}

// The order of the list: brand, name, quantity and warning.
pub fn plain(product: Wording) -> Script {
  [product.brand, product.name, product.quantity, warning_sentence(product.warning)]
}
