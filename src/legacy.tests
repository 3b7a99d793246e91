// These tests call the real C code, in its sandbox.
import crc

fn clips() -> List<Clip> {
  [
    Clip { number: 1, text: "milk" },
    Clip { number: 2, text: "one" },
    Clip { number: 3, text: "five" },
    Clip { number: 300, text: "contains" },
  ]
}

fn product(barcode: u64, name: Str, quantity: Str = "", warning: Str = "") -> Product {
  Product { barcode, brand: "", name, quantity, warning }
}

fn heard(products: [Product]) -> List<Text> {
  Legacy.read_file(Legacy.write_file(products, clips()), clips()).map(each => each.text)
}

// Builds a file by hand, with a good checksum. An entry is a barcode, a start and a length.
fn sealed(count: u32, entries: [(u64, u32, u32)], codes: [u16]) -> List<u8> {
  var file = copy "TSPF".bytes
  file.put_le32(count)
  for (barcode, first, length) in entries {
    file.put_le64(barcode)
    file.put_le32(first)
    file.put_le32(length)
  }

  for code in codes { file.put_le16(code) }
  file.put_le32(crc.crc32(0, file))
  file
}

test "the old writer lays a file out as its header says" {
  file = Legacy.write_file([product(9, "Milk", warning: "Contains milk"), product(7, "1")], clips())
  expect file == sealed(2, [(7, 0, 1), (9, 1, 3)], [2, 1, 300, 1])
  expect Legacy.write_file([], []) == sealed(0, [], [])
}

test "the old writer drops words, mangles quantities and cuts warnings short" {
  expect heard([product(1, "Oat milk", warning: "Contains nuts")]) == ["milk contains"]
  expect heard([product(1, "Milk", "1.5 l"), product(2, "Milk", "15 l")])
    == ["milk one five", "milk one five"]
  expect heard([product(1, "one ".repeat(23), warning: "Contains milk")])
    == ["one ".repeat(23) + "contains"]
  expect heard([product(1, "x".repeat(500) + " milk")]) == ["milk"]
}

test "the old writer refuses a repeated barcode, and text that C would cut short" {
  expect heard([product(1, "a"), product(1, "b")]) fails Refused {
    reason: "a barcode is listed twice",
  }

  expect heard([product(1, "a\0b")]) fails Refused { reason: "a text has a zero byte" }
}

test "the reader shows pauses, and clips that aren't listed" {
  file = sealed(1, [(5, 0, 7)], [1, 0, 0, 300, 0, 77, 1])
  expect Legacy.read_file(file, clips())
    == [Transcript { barcode: 5, text: "milk. contains, [#77] milk" }]
}

fn refusal(file: [u8]) -> Text {
  _ = Legacy.read_file(file, clips()) catch e { return e.reason }
  "none"
}

test "the reader refuses an index that doesn't fit its file" {
  expect refusal([]) == "not a product file"
  expect refusal(sealed(0xffff_ffff, [], [])) == "the index is cut short"
  expect refusal(sealed(2, [(2, 0, 0), (1, 0, 0)], [])) == "the index is out of order"
  expect refusal(sealed(1, [(1, 0, 2)], [1])) == "the index doesn't match the codes"
  expect refusal(sealed(1, [(1, 1, 1)], [1])) == "the index doesn't match the codes"
}

test "the reader notices any damaged byte, and a file that's cut short" {
  var file = sealed(1, [(5, 0, 2)], [1, 300])
  at = each(0..32)
  expect refusal(file[..at]) != "none"
  file[at] ^= 0x10
  expect refusal(file) != "none"
}

test "no index crashes the reader" (count: u32, entries: List<(u64, u32, u32)>, codes: List<u16>) {
  _ = refusal(sealed(count, entries, codes))
}
