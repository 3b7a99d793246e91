// Reads a CSV file that has a known set of columns.
import csv

// Something in an input file that its owner has to mend.
pub data Mistake { line: Int, message: Text }

// Passes each row's line number and its trimmed cells, in the order of `columns`, to `read_row`.
// Any other column is refused, since it might hold a warning that would then go unsaid.
pub fn each_row(text: Str, columns: [Text], read_row: fn(Int, [Text]) fails Mistake) {
  {
    var reader = csv.named_reader(text, ',')
    names = reader.names.map(name => "{name.trim().lower_ascii()}")
    if names.sorted() != columns.sorted() {
      fail Mistake { line: 1, message: "the columns have to be {columns.join(", ")}" }
    }

    positions = columns.map(column => names.find(column) else panic("the header has every column"))
    while reader.next() {
      cells = positions.map(at => "{reader.row[at].trim()}")
      if cells.any(cell => cell.bytes.any(is_control)) {
        fail Mistake { line: reader.line, message: "there's a control character" }
      }

      if cells.any(cell => not cell.is_empty()) { read_row(reader.line, cells) }
    }
  } catch csv.ParseError(e) {
    fail Mistake { line: e.line, message: "{e.kind.message()}" }
  }
}

fn is_control(byte: u8) -> Bool {
  byte == 0x7f or (byte < ' ' and byte is not '\t' | '\n' | '\r')
}
