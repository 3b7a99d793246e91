// Writes the scanner's product file. legacy/phrasefile.h describes the format.
import crc

pub data Entry { barcode: u64, codes: List<u16> }

// The format counts products and codes in 32 bits.
pub data TooLarge {}

pub fn encode(entries: [Entry]) -> List<u8> {
  // The scanner searches the index by halves.
  require every at in 1..entries.size { entries[at - 1].barcode < entries[at].barcode }

  var file = copy "TSPF".bytes, code_count: u32 = 0
  file.put_le32(u32.of(entries.size) else fail TooLarge {})
  for entry in entries {
    length = u32.of(entry.codes.size) else fail TooLarge {}
    file.put_le64(entry.barcode)
    file.put_le32(code_count)
    file.put_le32(length)
    code_count = code_count.checked_add(length) else fail TooLarge {}
  }

  for entry in entries {
    for code in entry.codes { file.put_le16(code) }
  }

  file.put_le32(crc.crc32(0, file))
  file
}
