// Makes everything that `write` saves.
import ./announce
import ./clashes
import ./inventory { Inventory }
import ./legacy { Legacy, Transcript }
import ./phrase_file { Entry }
import ./products { Description, Product }
import ./read_back
import ./reports
import ./worth_recording

pub data Outputs {
  file: List<u8>,
  same_sound: Text,
  to_record: Text,
  comparison: Text,
  summary: Text,
  clash_count: Int,
}

// What the scanner would say if the old writer made the file.
fn old_transcripts(all: [Product], clips: Inventory) -> List<Transcript> {
  listed = all.map(product => {
    Description { brand, name, quantity, warning } = product.description
    legacy.Product { barcode: u64(product.barcode), brand, name, quantity, warning }
  })

  Legacy.read_file(Legacy.write_file(listed, clips.clips), clips.clips)
}

// Whether each product that sounds like a different one is reported, with no false alarm.
spec fn Outputs.tells_of_clashes(self, all: [Product], heard: [Transcript]) -> Bool {
  (@clash_count > 0) == (any at in 0..all.size { clashes.has_clash(all, heard, at) })
    and @same_sound.is_empty() == (@clash_count == 0)
    and every at, product in all {
      if clashes.has_clash(all, heard, at) { @same_sound.contains(reports.entry(product)) }
    }
}

pub fn make(all: [Product], clips: Inventory) -> Outputs {
  // The old reader has read this very file, and what it heard passed the check against
  // announcements that keep the rules.
  claim if succeeds {
    any announce.compose(_, _) returned announcements {
      announce.are_safe(all, announcements)
        and any Legacy.read_file(file, texts) returned heard {
          file == result.file
            and texts == clips.clips
            and read_back.is_faithful(all, announcements, heard)
        }
    }
  }

  // The clashes are those in what it heard.
  claim if succeeds {
    any Legacy.read_file(file, texts) returned heard {
      file == result.file and texts == clips.clips and result.tells_of_clashes(all, heard)
    }
  }

  announcements = announce.compose(all, clips)
  file = phrase_file.encode(List.filled_by(all.size, at => Entry {
    barcode: u64(all[at].barcode),
    codes: announcements[at].speech.codes,
  }))

  transcripts = Legacy.read_file(file, clips.clips)
  if not read_back.is_faithful(all, announcements, transcripts) {
    panic("the old reader doesn't hear what was listed")
  }

  groups = clashes.among(all, transcripts)
  clash_count = groups.sum(group => group.size)
  same_sound = reports.same_sound(all, transcripts, groups)
  prove (clash_count > 0) == (groups.size > 0) and clash_count >= 0
  prove every at in 0..all.size {
    if clashes.has_clash(all, transcripts, at) {
      groups.size > 0 and same_sound.contains(reports.entry(all[at]))
    }
  }

  words = worth_recording.rank(all, announcements)
  comparison = reports.compare(all, old_transcripts(all, clips), transcripts)
  Outputs {
    file,
    same_sound,
    to_record: worth_recording.sheet(words),
    comparison: comparison.text,
    summary: """
      Products: {all.size}, of which {comparison.changed} changed
      Warnings not said word for word: old {comparison.warnings_missed}, new 0
      Products that sound like a different one: old {comparison.alike}, new {clash_count}
      Words worth recording: {words.size}
      """,
    clash_count,
  }
}
