// The reports that are saved beside the product file.
import ./clashes
import ./glossary { Glossary }
import ./legacy { Transcript }
import ./products { Product }
import ./wording

// One line that shows a product as it's listed.
fn heading(product: Product) -> Text {
  written = product.description
  cells = [written.brand, written.name, written.quantity, written.warning].join(" | ")
  "{products.show_barcode(u64(product.barcode))} {cells.words().list().join(" ").trim()}"
}

// A product's line in the report of those that sound the same.
pub fn entry(product: Product) -> Text {
  claim result.starts_with("  line {product.line}: {"{product.barcode}".pad_start(13, '0')} ")

  "  line {product.line}: {heading(product)}\n"
}

// Lists each group of products that sound the same, and is empty if there are none.
pub fn same_sound(all: [Product], transcripts: [Transcript], groups: [List<Int>]) -> Text {
  claim every group in groups {
    every at in group { 0 <= at < all.size and result.contains(entry(all[at])) }
  }

  claim result.is_empty() == groups.is_empty()

  var report = ""
  for group in groups {
    report.add("These all say: {transcripts[group[0]].text}\n")
    for at in group { report.add(entry(all[at])) }
  }

  report
}

// The old writer puts the warning last.
fn says_warning(product: Product, before: Transcript) -> Bool {
  warning = wording.words_of(product.wording.warning)
  warning.is_empty() or " {before.text}".ends_with(" {warning.join(" ")}")
}

pub data Comparison { text: Text, changed: Int, warnings_missed: Int, alike: Int }

// Sets each product's old transcript above its new one, and notes what was wrong with the old.
pub fn compare(all: [Product], before: [Transcript], after: [Transcript]) -> Comparison {
  alike = Set.of(clashes.among(all, before).flat_map(group => group))
  var comparison = Comparison { text: "", changed: 0, warnings_missed: 0, alike: alike.size }
  for at, product in all {
    comparison.text.add("{heading(product)}\n  old: {before[at].text}\n  new: {after[at].text}\n")
    if clashes.sound_of(before[at].text) != clashes.sound_of(after[at].text) {
      comparison.changed += 1
    }

    if not says_warning(product, before[at]) {
      comparison.warnings_missed += 1
      comparison.text.add("  The old one doesn't say the warning word for word.\n")
    }

    if alike.has(at) {
      comparison.text.add("  The old one sounds the same as a different product.\n")
    }

    if not product.glossary_lines.is_empty() {
      lines = product.glossary_lines.map(line => "{line}").join(", ")
      comparison.text.add("  Glossary lines: {lines}\n")
    }
  }

  comparison
}

// The last line of the summary, if there's a glossary.
pub fn glossary_use(all: [Product], wordings: Glossary) -> Text {
  used = Set.of(all.flat_map(product => product.glossary_lines))
  "Glossary entries used: {used.size} of {wordings.entries.size}"
}
