// Decides, for a whole list, what each product says first.
import ./clashes
import ./inventory { Inventory }
import ./pieces
import ./products { Product, Wording }
import ./repeats { Title }
import ./script { Lead, Piece, Script }
import ./similar
import ./wording { words_of }

// Groups positions in the list by one part of their products.
fn grouped<K: Key + Owned + Copy>(
  all: [Product],
  positions: [Int],
  part: fn(Wording) -> K,
) -> List<List<Int>> {
  claim every at in positions {
    any group in result { group.has(at) }
  }

  claim every group in result {
    every at in group {
      0 <= at < all.size
        and 0 <= group[0] < all.size
        and part(all[at].wording) == part(all[group[0]].wording)
    }
  }

  var groups = Map<K, List<Int>>()
  for done, at in positions {
    invariant every earlier in positions[..done] {
      0 <= earlier < all.size
        and groups.get(part(all[earlier].wording)) is some(group)
        and group.has(earlier)
    }

    invariant every key, group in groups {
      every member in group { 0 <= member < all.size and part(all[member].wording) == key }
    }

    groups.get_or_insert(part(all[at].wording), []).push(at)
  }

  groups.values()
}

// Whether a product has been given the pieces of its own name.
spec fn is_marked(all: [Product], leads: [Lead], at: Int) -> Bool {
  0 <= at < min(all.size, leads.size)
    and script.is_safe_cut(leads[at].name, all[at].wording.title().name)
}

fn mark_names(all: [Product], brand: [Int], clips: Inventory, edit leads: [Lead]) {
  claim every at in 0..all.size {
    if brand.has(at) or is_marked(all, old leads, at) { is_marked(all, leads, at) }
  }

  groups = grouped(all, brand, product => Title { ..product.title(), brand: [] })
  titles = groups.map(group => all[group[0]].wording.title())
  names = titles.map(title => pieces.cut(title.name, clips))
  compared = List.filled_by(names.size, at => titles[at].own_pieces(names[at]))
  for index, chosen in similar.leading_pieces(compared) {
    invariant every at in 0..all.size {
      if is_marked(all, old leads, at) { is_marked(all, leads, at) }
    }

    invariant every done in 0..index {
      every at in groups[done] { is_marked(all, leads, at) }
    }

    name = List.filled_by(chosen.size, at => Piece { terms: names[index][at], leads: chosen[at] })
    proof flat_map_same(name, piece => piece.terms, names[index], piece => piece)
    prove script.is_safe_cut(name, all[groups[index][0]].wording.title().name)
    for at in groups[index] { leads[at].name = name }
  }
}

// Twins have the same brand and name, so only a quantity or else a warning can tell them apart.
fn mark_twins(all: [Product], brand: [Int], edit leads: [Lead]) {
  claim every at, lead in leads { lead.name == (old leads)[at].name }

  for twins in grouped(all, brand, product => product.title().own_words()) {
    sizes = grouped(all, twins, product => words_of(product.quantity))
    for size in sizes {
      warnings = grouped(all, size, product => words_of(product.explained_warning()))
      for at in size {
        leads[at].quantity = sizes.size > 1
        leads[at].warning = warnings.size > 1
      }
    }
  }
}

// If the leading words were first already, more pauses wouldn't help.
fn script_for(product: Wording, lead: Lead) -> Script {
  claim if script.is_safe_cut(lead.name, product.title().name) { script.is_safe(result, product) }

  listed = script.plain(product)
  moved = script.reordered(product, lead)
  if script.words_of(moved) == script.words_of(listed) { listed } else { moved }
}

spec fn are_safe(all: [Product], scripts: [Script]) -> Bool {
  scripts.size == all.size
    and every at, product in all { script.is_safe(scripts[at], product.wording) }
}

// Moving words can make two products alike, as it can "milk chocolate drink" and "chocolate milk
// drink". Those go back to the order of the list.
fn undo_new_clashes(all: [Product], edit scripts: List<Script>) {
  claim if are_safe(all, old scripts) { are_safe(all, scripts) }

  listed = all.map(product => script.words_of(script.plain(product.wording)).join(" "))
  var sounds = scripts.map(each => script.words_of(each).join(" "))
  loop {
    // Each clash has a product that's still reordered, so this ends.
    clashing = clashes.find(sounds, listed).values().flat_map(group => group)
    if clashing.is_empty() { return }
    for at in clashing {
      scripts[at] = script.plain(all[at].wording)
      sounds[at] = listed[at]
    }
  }
}

// Returns a script for each product, in the same order.
pub fn scripts(all: [Product], clips: Inventory) -> List<Script> {
  claim are_safe(all, result)

  var leads = List.filled(all.size, Lead { name: [], quantity: false, warning: false })
  positions = List.filled_by(all.size, at => at)
  brands = grouped(all, positions, product => words_of(product.brand))
  for index, brand in brands {
    invariant every done in 0..index {
      every at in brands[done] { is_marked(all, leads, at) }
    }

    mark_names(all, brand, clips, edit leads)
    mark_twins(all, brand, edit leads)
  }

  var found = List.filled_by(all.size, at => script_for(all[at].wording, leads[at]))
  undo_new_clashes(all, edit found)
  found
}
