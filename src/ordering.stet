// Decides, for a whole list, what each product says first.
import ./clashes
import ./inventory { Inventory }
import ./pieces
import ./products { Product, Wording }
import ./script { Lead, Piece, Script }
import ./similar
import ./wording { words_of }

// Groups positions in the list by one part of their products.
fn grouped<K: Key + Owned + Copy>(
  all: [Product],
  positions: [Int],
  part: fn(Wording) -> K,
) -> List<List<Int>> {
  var groups = Map<K, List<Int>>()
  for at in positions { groups.get_or_insert(part(all[at].wording), []).push(at) }
  groups.values()
}

fn mark_names(all: [Product], brand: [Int], clips: Inventory, edit leads: [Lead]) {
  groups = grouped(all, brand, product => product.name)
  names = groups.map(group => pieces.cut(all[group[0]].wording.name, clips))
  for index, chosen in similar.leading_pieces(names) {
    name = List.filled_by(chosen.size, at => Piece { terms: names[index][at], leads: chosen[at] })
    for at in groups[index] { leads[at].name = name }
  }
}

// Twins have the same brand and name, so only a quantity or else a warning can tell them apart.
fn mark_twins(all: [Product], brand: [Int], edit leads: [Lead]) {
  for twins in grouped(all, brand, product => words_of(product.name)) {
    sizes = grouped(all, twins, product => words_of(product.quantity))
    for size in sizes {
      warnings = grouped(all, size, product => words_of(product.warning))
      for at in size {
        leads[at].quantity = sizes.size > 1
        leads[at].warning = warnings.size > 1
      }
    }
  }
}

// If the leading words were first already, more pauses wouldn't help.
fn script_for(product: Wording, lead: Lead) -> Script {
  listed = script.plain(product)
  moved = script.reordered(product, lead)
  if script.words_of(moved) == script.words_of(listed) { listed } else { moved }
}

// Moving words can make two products alike, as it can "milk chocolate drink" and "chocolate milk
// drink". Those go back to the order of the list.
fn undo_new_clashes(all: [Product], edit scripts: List<Script>) {
  listed = all.map(product => script.words_of(script.plain(product.wording)).join(" "))
  var sounds = scripts.map(each => script.words_of(each).join(" "))
  loop {
    // Each clash has a product that's still reordered, so this ends.
    clashing = clashes.find(sounds, listed).values().flat_map(group => group)
    if clashing.is_empty() { return }
    for at in clashing {
      scripts[at] = script.plain(all[at].wording)
      sounds[at] = listed[at]
    }
  }
}

// Returns a script for each product, in the same order.
pub fn scripts(all: [Product], clips: Inventory) -> List<Script> {
  var leads = List.filled(all.size, Lead { name: [], quantity: false, warning: false })
  for brand in grouped(
    all,
    List.filled_by(all.size, at => at),
    product => words_of(product.brand),
  ) {
    mark_names(all, brand, clips, edit leads)
    mark_twins(all, brand, edit leads)
  }

  var found = List.filled_by(all.size, at => script_for(all[at].wording, leads[at]))
  undo_new_clashes(all, edit found)
  found
}
