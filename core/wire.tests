// Writes user data as a sender would, a bit at a time, for the other tests.

import codec

pub fn hex(digits: Str) -> List<u8> { codec.from_hex(digits) else panic("not hex") }

fn with_size(elements: [u8]) -> List<u8> {
  if elements.is_empty() { [] } else { concat([[u8(elements.size)], elements]) }
}

// There's a header unless `elements` is empty.
pub fn seven_bit(elements: [u8], septets: [u8]) -> List<u8> {
  var bits = List<u8>()
  for byte in with_size(elements) {
    for i in 0..8 { bits.push((byte >> i) & 1) }
  }

  while bits.size % 7 != 0 { bits.push(0) }
  for septet in septets {
    for i in 0..7 { bits.push((septet >> i) & 1) }
  }

  var out: List<u8> = [u8(bits.size / 7)]
  for i, bit in bits {
    if i % 8 == 0 { out.push(0) }
    out[1 + i / 8] |= bit << (i % 8)
  }

  out
}

pub fn sixteen_bit(elements: [u8], bytes: [u8]) -> List<u8> {
  header = with_size(elements)
  concat([[u8(header.size + bytes.size)], header, bytes])
}
