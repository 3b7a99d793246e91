// Composes the announcements for a whole product list.
import ./inventory { Inventory, Unspellable }
import ./ordering
import ./products { Product }
import ./script { Script }
import ./sheet { Mistake }
import ./voice { Speech }

pub data Announcement { script: Script, speech: Speech }

// One mistake for each character that needs a recording, at the first product that shows it.
pub data MissingClips { mistakes: List<Mistake> }

pub spec fn are_safe(all: [Product], announcements: [Announcement]) -> Bool {
  announcements.size == all.size
    and every at, product in all { script.is_safe(announcements[at].script, product.wording) }
}

// Returns an announcement for each product, in the same order.
pub fn compose(all: [Product], clips: Inventory) -> List<Announcement> {
  // Whatever else is on the list, no word is lost, and no denial, quantity or warning is broken up.
  claim if succeeds { are_safe(all, result) }

  var announcements = List<Announcement>(), missing = Map<Char, Mistake>()
  for at, sentences in ordering.scripts(all, clips) {
    invariant if missing.is_empty() {
      announcements.size == at and every done in 0..at {
        script.is_safe(announcements[done].script, all[done].wording)
      }
    }

    speech = voice.speak(clips, sentences) catch Unspellable { character } {
      message =
        "there's no clip to spell \"{character}\" (U+{Int(character).hex(4).upper_ascii()}) with"
      _ = missing.get_or_insert(character, Mistake { line: all[at].line, message })
      continue
    }

    announcements.push(Announcement { script: sentences, speech })
  }

  if not missing.is_empty() {
    fail MissingClips { mistakes: missing.values().sorted_by(each => each.line) }
  }

  announcements
}
