// Finds products that differ, yet sound the same.
import ./legacy { Transcript }
import ./products { Product }

// Leaves a transcript's pauses out, since they're easily missed.
pub fn sound_of(transcript: Str) -> Text { transcript.replace(",", "").replace(".", "") }

// Returns each sound that belongs to more than one meaning.
fn shared_sounds<T: Equal>(sounds: [Text], meanings: [T]) -> Set<Text> {
  require sounds.size == meanings.size
  claim every a in 0..sounds.size {
    every b in 0..sounds.size {
      if sounds[a] == sounds[b] and meanings[a] != meanings[b] { result.has(sounds[a]) }
    }
  }

  var first = Map<Text, Int>(), found = Set<Text>()
  for at, sound in sounds {
    invariant every _, earlier in first { 0 <= earlier < at }
    invariant every done in 0..at {
      first.get(sounds[done]) is some(earlier)
        and (found.has(sounds[done]) or meanings[earlier] == meanings[done])
    }

    if first.get(sound) is some(earlier) {
      if meanings[earlier] != meanings[at] { found.add(sound) }
    } else {
      first[sound] = at
    }
  }

  found
}

// Returns those sounds, each with the position of every product that has it.
pub fn find<T: Equal>(sounds: [Text], meanings: [T]) -> Map<Text, List<Int>> {
  require sounds.size == meanings.size

  // Any two products that differ and sound the same are listed under that sound.
  claim every a in 0..sounds.size {
    every b in 0..sounds.size {
      if sounds[a] == sounds[b] and meanings[a] != meanings[b] {
        result.get(sounds[a]) is some(group) and group.has(a) and group.has(b)
      }
    }
  }

  clashing = shared_sounds(sounds, meanings)
  var groups = Map<Text, List<Int>>()
  for at, sound in sounds {
    invariant every done in 0..at {
      if clashing.has(sounds[done]) { groups.get(sounds[done]) is some(group) and group.has(done) }
    }

    if clashing.has(sound) { groups.get_or_insert(sound, []).push(at) }
  }

  groups
}

// Returns the groups of products whose transcripts don't tell them apart. Any difference in how
// they're listed counts, even one of case or punctuation.
pub fn among(all: [Product], transcripts: [Transcript]) -> List<List<Int>> {
  find(transcripts.map(each => sound_of(each.text)), all.map(product => product.description))
    .values()
}
