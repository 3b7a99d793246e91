// A shop's own wordings.
import unicode
import ./numerals
import ./pieces
import ./quantities { Context }
import ./sheet { Mistake }
import ./tokens { Spelled, Token }
import ./units
import ./wording

pub table Column | context: Context {
  brand          | :name
  name           | :name
  quantity       | :quantity
  warning        | :warning
}

// The neighboring word that a match is tied to.
pub type Keep = next | previous

pub data Entry {
  line: Int,
  column: Column,
  written: Text,
  spoken: List<Text>,  // Its words. With none, a match is heard as it's written.
  keep: Keep?,
}

pub type Glossary {
  pub readonly entries: List<Entry> = [],
  // A trie of the written texts, by their bytes. Its first nodes are the columns' roots.
  branches: Map<(Int, u8), Int> = Map(),
  entry_by_node: Map<Int, Int> = Map(),
}

fn Glossary.add(edit self, take entry: Entry) {
  var node = Int(entry.column)
  for byte in Spelled(entry.written).text().bytes {
    unused = Column.all.size + @branches.size
    node = @branches.get_or_insert((node, byte), unused)
  }

  if @entry_by_node.get(node) is some(first) {
    fail Mistake {
      line: entry.line,
      message: "this written text is also on line {@entries[first].line}",
    }
  }

  @entry_by_node[node] = @entries.size
  @entries.push(entry)
}

// Returns each entry that's written as the first few of some spellings, shortest first: its
// position among the entries, and how many spellings it covers.
pub fn Glossary.look_up(self, column: Column, spellings: [Text]) -> List<(Int, Int)> {
  var found = List<(Int, Int)>(), node = Int(column)
  for at, spelling in spellings {
    for byte in spelling.bytes { node = @branches.get((node, byte)) else return found }
    if @entry_by_node.get(node) is some(entry) { found.push((entry, at + 1)) }
  }

  found
}

// Returns none unless there are only letters, spaces and apostrophes inside words.
fn spoken_words(text: Str) -> List<Text>? {
  all = tokens.split(text)

  // The token for w/o is a word.
  if text.has('/') or all.any(token => token is :digits(_) | :mark(_)) { return none }
  all.filter_map(token => if token is :word(word) { some("{word}") } else { none })
}

fn is_about_numbers(token: Token) -> Bool {
  match token {
    :word(word) => numerals.is_used_for_numbers(word)
    :mark(mark) if unicode.is_digit(mark) => true
    else => tokens.is_figure(token)
  }
}

fn has_denial(text: Str) -> Bool { pieces.has_denial(wording.terms(text)) }

fn Entry.fault(self) -> Text? {
  written = tokens.split(@written)
  spoken = @spoken.join(" ")
  if written is not [:word(_) | :digits(_), ..] {
    return "written has to start with a letter or a digit"
  }

  if written is not [.., :word(_) | :digits(_) | :mark('.')] {
    return "written has to end with a letter, a digit or a period"
  }

  if @column is not :name {
    if spoken.is_empty() { return "spoken can only be empty for a name" }
    if @keep is not none { return "keep is only for a name" }
  }

  if has_denial(@written) and not spoken.is_empty() and not has_denial(spoken) {
    return "written has a denial, so spoken needs one too"
  }

  if @column is :quantity {
    if (written + tokens.split(spoken)).any(is_about_numbers) {
      return "a quantity's entry can't have a figure or a word for a number"
    }

    if units.has_unit(written) { return "a quantity's known unit can't be reworded" }
  }

  none
}

fn parse_entry(line: Int, cells: [Text]) -> Entry {
  column = Column.from_name(cells[0].lower_ascii())
    else fail Mistake { line, message: "column has to be brand, name, quantity or warning" }
  spoken = spoken_words(cells[2]) else fail Mistake {
    line,
    message: "spoken can only have letters, spaces and apostrophes inside words",
  }

  keep = Keep.from_name(cells[3].lower_ascii())
  if keep is none and not cells[3].is_empty() {
    fail Mistake { line, message: "keep has to be next, previous or empty" }
  }

  entry = Entry { line, column, written: cells[1], spoken, keep }
  if entry.fault() is some(message) { fail Mistake { line, message } }
  entry
}

pub fn parse(text: Str) -> Glossary {
  var glossary = Glossary {}
  sheet.each_row(text, ["column", "written", "spoken", "keep"], (line, cells) => {
    glossary.add(parse_entry(line, cells))
  })

  glossary
}
