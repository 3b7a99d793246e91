// The reports that are saved beside the product file.
import ./legacy { Transcript }
import ./products { Product }

// One line that shows a product as it's listed.
fn heading(product: Product) -> Text {
  written = product.description
  cells = [written.brand, written.name, written.quantity, written.warning].join(" | ")
  "{products.show_barcode(u64(product.barcode))} {cells.words().list().join(" ").trim()}"
}

// Lists each group of products that sound the same, and is empty if there are none.
pub fn same_sound(all: [Product], transcripts: [Transcript], groups: [List<Int>]) -> Text {
  var report = ""
  for group in groups {
    report.add("These all say: {transcripts[group[0]].text}\n")
    for at in group { report.add("  line {all[at].line}: {heading(all[at])}\n") }
  }

  report
}
