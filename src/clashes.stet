// Finds products that differ, yet sound the same.
import ./legacy { Transcript }
import ./products { Product }

spec fn without_pauses(transcript: [u8]) -> [u8] {
  transcript.filter(byte => byte != ',').filter(byte => byte != '.')
}

// Whether two products on a list differ, yet sound the same.
pub spec fn is_clash(all: [Product], transcripts: [Transcript], a: Int, b: Int) -> Bool {
  transcripts.size == all.size
    and 0 <= a < all.size
    and 0 <= b < all.size
    and all[a].description != all[b].description
    and without_pauses(transcripts[a].text.bytes) == without_pauses(transcripts[b].text.bytes)
}

pub spec fn has_clash(all: [Product], transcripts: [Transcript], at: Int) -> Bool {
  any other in 0..all.size { is_clash(all, transcripts, at, other) }
}

// Leaves a transcript's pauses out, since they're easily missed.
pub fn sound_of(transcript: Str) -> Text {
  claim result.bytes == without_pauses(transcript.bytes)

  proof removing_is_filtering(transcript.bytes, ',')
  proof removing_is_filtering(transcript.bytes.replace(",", ""), '.')
  transcript.replace(",", "").replace(".", "")
}

proof fn removing_is_filtering(text: [u8], mark: u8) {
  decreases text.size
  claim text.replace([mark], []) == text.filter(byte => byte != mark)

  if text.find_bytes([mark]) is some(at) {
    removing_is_filtering(text[at + 1..], mark)
    prove text[..at].filter(byte => byte != mark) == text[..at]
  }
}

spec fn is_shared<T: Equal>(sounds: [Text], meanings: [T], a: Int) -> Bool {
  sounds.size == meanings.size
    and 0 <= a < sounds.size
    and any b in 0..sounds.size { sounds[a] == sounds[b] and meanings[a] != meanings[b] }
}

// Returns each sound that belongs to more than one meaning.
fn shared_sounds<T: Equal>(sounds: [Text], meanings: [T]) -> Set<Text> {
  require sounds.size == meanings.size
  claim every a in 0..sounds.size {
    every b in 0..sounds.size {
      if sounds[a] == sounds[b] and meanings[a] != meanings[b] { result.has(sounds[a]) }
    }
  }

  claim every a in 0..sounds.size {
    if result.has(sounds[a]) { is_shared(sounds, meanings, a) }
  }

  var first = Map<Text, Int>(), found = Set<Text>()
  for at, sound in sounds {
    invariant every key, earlier in first { 0 <= earlier < at and sounds[earlier] == key }
    invariant every a in 0..sounds.size {
      if found.has(sounds[a]) { is_shared(sounds, meanings, a) }
    }

    invariant every done in 0..at {
      first.get(sounds[done]) is some(earlier)
        and (found.has(sounds[done]) or meanings[earlier] == meanings[done])
    }

    if first.get(sound) is some(earlier) {
      if meanings[earlier] != meanings[at] { found.add(sound) }
    } else {
      first[sound] = at
    }
  }

  found
}

// Returns those sounds, each with the position of every product that has it.
pub fn find<T: Equal>(sounds: [Text], meanings: [T]) -> Map<Text, List<Int>> {
  require sounds.size == meanings.size

  // Any two products that differ and sound the same are listed under that sound.
  claim every a in 0..sounds.size {
    every b in 0..sounds.size {
      if sounds[a] == sounds[b] and meanings[a] != meanings[b] {
        result.get(sounds[a]) is some(group) and group.has(a) and group.has(b)
      }
    }
  }

  // No other product is.
  claim every _, group in result {
    group.size > 0 and every a in group { is_shared(sounds, meanings, a) }
  }

  clashing = shared_sounds(sounds, meanings)
  var groups = Map<Text, List<Int>>()
  for at, sound in sounds {
    invariant every done in 0..at {
      if clashing.has(sounds[done]) { groups.get(sounds[done]) is some(group) and group.has(done) }
    }

    invariant every _, group in groups {
      group.size > 0 and every a in group { is_shared(sounds, meanings, a) }
    }

    if clashing.has(sound) { groups.get_or_insert(sound, []).push(at) }
  }

  groups
}

// Returns the groups of products whose transcripts don't tell them apart. Any difference in how
// they're listed counts, even one of case or punctuation.
pub fn among(all: [Product], transcripts: [Transcript]) -> List<List<Int>> {
  claim every a in 0..all.size {
    every b in 0..all.size {
      if is_clash(all, transcripts, a, b) {
        any group in result { group.has(a) and group.has(b) }
      }
    }
  }

  claim every group in result {
    group.size > 0 and every at in group { has_clash(all, transcripts, at) }
  }

  find(transcripts.map(each => sound_of(each.text)), all.map(product => product.description))
    .values()
}
