// Ranks the words that had to be spelled.
import csv
import ./announce { Announcement }
import ./products { Product }
import ./script
import ./wording

// How many products spell a word, and how many of them have it in their warning.
pub data Word { text: Text, products: Int = 0, warnings: Int = 0 }

fn Word.letters(self) -> Int { @products * @text.char_count() }

// Words in warnings come first, and then those that cost listeners the most letters.
pub fn rank(all: [Product], announcements: [Announcement]) -> List<Word> {
  var words = Map<Text, Word>()
  for at, announcement in announcements {
    warning = wording.words_of(script.warning_sentence(all[at].wording.explained_warning()))
    for text in Set.of(announcement.speech.spelled) {
      edit word = words.get_or_insert(text, Word { text })
      word.products += 1
      if warning.has(text) { word.warnings += 1 }
    }
  }

  words.values().sorted_by(word => (word.warnings == 0, -word.letters(), word.text[..]))
}

pub fn sheet(words: [Word]) -> Text {
  var writer = csv.Writer.for_people(',', line_ending: :lf)
  writer.write_row(["word", "products", "warnings", "letters"])
  for word in words {
    writer.write_row([word.text, "{word.products}", "{word.warnings}", "{word.letters()}"])
  }

  "\u{feff}{writer.take_text()}"
}
