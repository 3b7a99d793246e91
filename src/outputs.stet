// Makes everything that `write` saves.
import ./announce
import ./clashes
import ./inventory { Inventory }
import ./legacy { Legacy }
import ./phrase_file { Entry }
import ./products { Product }
import ./read_back
import ./reports
import ./worth_recording

pub data Outputs { file: List<u8>, same_sound: Text, to_record: Text, clash_count: Int }

pub fn make(all: [Product], clips: Inventory) -> Outputs {
  announcements = announce.compose(all, clips)
  file = phrase_file.encode(List.filled_by(all.size, at => Entry {
    barcode: u64(all[at].barcode),
    codes: announcements[at].speech.codes,
  }))

  transcripts = Legacy.read_file(file, clips.clips)
  if not read_back.is_faithful(all, announcements, transcripts) {
    panic("the old reader doesn't hear what was composed")
  }

  groups = clashes.find(
    transcripts.map(transcript => clashes.sound_of(transcript.text)),
    all.map(product => product.description),
  ).values()
  Outputs {
    file,
    same_sound: reports.same_sound(all, transcripts, groups),
    to_record: worth_recording.sheet(worth_recording.rank(all, announcements)),
    clash_count: groups.sum(group => group.size),
  }
}
