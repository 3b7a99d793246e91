// Chooses the recordings that say some words.
import ./inventory { ClipNumber, Inventory }
import ./wording { Gap, Term }

// A run of words and the clip that says it, or else one word that has to be spelled.
pub data Phrase { words: List<Text>, clip: ClipNumber? }

// For each position, the size of the phrase to start there. The plan spells as few letters as it
// can, and then plays as few clips. Always taking the longest phrase wouldn't do that, since it may
// leave a word stranded.
fn plan(clips: Inventory, words: [Text]) -> List<Int> {
  var sizes = List.filled(words.size, 1), costs = List.filled(words.size + 1, (0, 0))
  for at in reverse 0..words.size {
    costs[at] = (costs[at + 1].0 + words[at].size, costs[at + 1].1 + 1)
    for size in clips.phrase_sizes(words[at..]) {
      cost = (costs[at + size].0, costs[at + size].1 + 1)
      if cost <= costs[at] {
        costs[at] = cost
        sizes[at] = size
      }
    }
  }

  sizes
}

pub fn choose_phrases(clips: Inventory, words: [Text]) -> List<Phrase> {
  // Every word is said once, in order, by a clip with just those words, and only spelled if there
  // is none.
  claim result.flat_map(phrase => phrase.words) == words
  claim every phrase in result { phrase.clip == clips.clip_for(phrase.words) }

  sizes = plan(clips, words)
  var phrases = List<Phrase>(), at = 0
  while at < words.size {
    chosen = words[at..at + sizes[at]]
    phrases.push(Phrase { words: chosen, clip: clips.clip_for(chosen) })
    at += chosen.size
  }

  phrases
}

pub data Clause { words: List<Text>, gap: Gap }

// Splits terms into the runs of words between their pauses. No clip reaches across a pause.
pub fn clauses(terms: [Term]) -> List<Clause> {
  var all = List<Clause>()
  for term in terms {
    if all.is_empty() or term.gap.is_heard() { all.push(Clause { words: [], gap: term.gap }) }
    all[all.size - 1].words.extend(term.words)
  }

  all
}

const pause_code: u16 = 0

table Pause | code_count: Int {
  no_pause  | 0
  short     | 1
  long      | 2
}

// The codes for the file, and each word that they spell out.
pub type Speech {
  pub readonly codes: List<u16> = [],
  pub readonly spelled: List<Text> = [],
  owed: Pause = :no_pause,
}

fn Speech.pause(edit self, pause: Pause) {
  if pause.code_count > @owed.code_count { @owed = pause }
}

fn Speech.play(edit self, clip: ClipNumber) {
  if not @codes.is_empty() { @codes.grow_by(@owed.code_count, pause_code) }
  @owed = :no_pause
  @codes.push(clip)
}

// The pauses show where a spelled word starts and ends.
fn Speech.spell(edit self, clips: Inventory, word: Str) {
  @pause(:short)
  for letter in clips.spell(word) { @play(letter) }
  @pause(:short)
  @spelled.push(word)
}

// Says each sentence, with a long pause between them.
pub fn speak(clips: Inventory, sentences: [List<Term>]) -> Speech {
  var speech = Speech {}
  for sentence in sentences {
    speech.pause(:long)
    for clause in clauses(sentence) {
      speech.pause(if clause.gap is :stop { :long } else { :short })
      for phrase in choose_phrases(clips, clause.words) {
        if phrase.clip is some(clip) {
          speech.play(clip)
        } else {
          for word in phrase.words { speech.spell(clips, word) }
        }
      }
    }
  }

  speech
}
