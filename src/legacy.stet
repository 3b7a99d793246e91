// The older C writer and transcript reader, which are in legacy/. legacy.c answers the port.

pub data Clip { number: u16, text: Text }
pub data Product { barcode: u64, brand: Text, name: Text, quantity: Text, warning: Text }

// What the scanner says for a barcode. A comma is a short pause, and a period a long one.
pub data Transcript { barcode: u64, text: Text }

pub data Refused { reason: Text }

pub port Legacy {
  write_file(products: [Product], clips: [Clip]) readonly -> List<u8> fails Refused
  read_file(file: [u8], clips: [Clip]) readonly -> List<Transcript> fails Refused
}
