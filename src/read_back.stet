// The last check before a file is saved. It runs from each written description to the old
// reader's transcript, and so doesn't rely on the code that chose the words or the clips.
import ./announce { Announcement }
import ./inventory
import ./legacy { Transcript }
import ./products { Product }
import ./proofreading
import ./script
import ./wording { Term }

// Drops spaces, pauses and accents, so that a word is the same whether it's played or spelled.
fn letters(text: Str) -> Text {
  var kept = ""
  for c in text.chars {
    if c is 'a'..='z' {
      kept.push_char(c)
    } else if c is not ' ' | ',' | '.' {
      kept.add(inventory.plain_letters(c))
    }
  }

  kept
}

fn letters_of(terms: [Term]) -> Text { letters(wording.words_of(terms).join("")) }

fn is_true_to(product: Product, announcement: Announcement, transcript: Transcript) -> Bool {
  heard = letters(transcript.text)
  transcript.barcode == product.barcode
    and heard == announcement.script.map(letters_of).join("")
    and heard.bytes.sorted()
      == script.plain(product.wording).map(letters_of).join("").bytes.sorted()
    and heard.contains(letters_of(product.wording.explained_warning()))
    and heard.contains(letters_of(product.wording.quantity))
    and heard.contains(letters_of(product.wording.brand))
}

fn is_worded_in_full(product: Product) -> Bool {
  written = product.description
  reworded = product.reworded
  proofreading.is_said_in_full(reworded.brand, product.wording.brand, :name)
    and proofreading.is_said_in_full(reworded.name, product.wording.name, :name)
    and proofreading.is_said_in_full(written.warning, product.wording.warning, :warning)
    and proofreading.is_said_in_full(reworded.quantity, product.wording.quantity, :quantity)
    and (reworded.quantity == written.quantity
      or proofreading.numbers_in(reworded.quantity) == proofreading.numbers_in(written.quantity))
}

// Whether each product is heard just as it was composed, with all that was written of it.
pub fn is_faithful(
  all: [Product],
  announcements: [Announcement],
  transcripts: [Transcript],
) -> Bool {
  transcripts.size == all.size
    and all.all(is_worded_in_full)
    and every at in 0..all.size { is_true_to(all[at], announcements[at], transcripts[at]) }
}
