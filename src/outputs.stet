// Makes everything that `write` saves.
import ./announce
import ./inventory { Inventory }
import ./legacy { Legacy }
import ./phrase_file { Entry }
import ./products { Product }
import ./read_back

pub data Outputs { file: List<u8> }

pub fn make(all: [Product], clips: Inventory) -> Outputs {
  announcements = announce.compose(all, clips)
  file = phrase_file.encode(List.filled_by(all.size, at => Entry {
    barcode: u64(all[at].barcode),
    codes: announcements[at].speech.codes,
  }))

  transcripts = Legacy.read_file(file, clips.clips)
  if not read_back.is_faithful(all, announcements, transcripts) {
    panic("the old reader doesn't hear what was composed")
  }

  Outputs { file }
}
