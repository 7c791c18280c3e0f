// Reads one part's user data, as 3GPP TS 23.040 (9.2.3.24) and TS 23.038 lay it out.

// Why a part wasn't accepted.
pub type Refusal =
  | wrong_length      // The length prefix is missing, or doesn't match the bytes after it.
  | not_text          // The coding scheme is for binary or compressed data.
  | bad_header        // The header overruns the part, or one of its elements has the wrong size.
  | bad_number        // The part's number is zero, or is above the total.
  | no_sender         // The sender is empty, so different people's parts could be joined.
  | unknown_language  // The header names a language whose table wasn't supplied.

pub type Coding = seven_bit | sixteen_bit

// Where a part belongs in a long message. A wide reference has 16 bits, and is never the same
// reference as one of 8 bits.
pub data Place { reference: u16, is_wide: Bool, total: u8, number: u8 } where 1 <= number <= total

// The national languages whose tables a seven-bit part is written in. Zero is the default alphabet.
pub data Languages { basic: u8 = 0, extension: u8 = 0 }

// A part's text, which can't be decoded by itself, since it may begin or end inside a character.
// Each code is a septet, or half of a UTF-16 unit.
pub data Body { languages: Languages, codes: List<u8> }

Languages is Ordered
Body is Ordered

// `place` is none for a message that was sent in one piece.
pub data UserData { coding: Coding, place: Place?, body: Body }

data Header { place: Place? = none, languages: Languages = Languages {} }

// Reads a length byte (TP-UDL) and the user data that follows it.
pub fn read(scheme: u8, has_header: Bool, prefixed: [u8]) -> UserData fails Refusal {
  coding = coding_of(scheme) else fail :not_text
  length = Int(prefixed.first() else fail :wrong_length)
  bytes = prefixed[1..]

  // The length counts codes, and the header is padded to a whole number of them.
  code_bits = if coding is :seven_bit { 7 } else { 8 }
  if bytes.size != (length * code_bits).ceil_div(8) { fail :wrong_length }
  header_size = if has_header { 1 + Int(bytes.first() else fail :bad_header) } else { 0 }
  start = (header_size * 8).ceil_div(code_bits)
  if start > length { fail :bad_header }

  header = if has_header { read_header(bytes[1..header_size]) } else { Header {} }
  body = match coding {
    :seven_bit => Body { languages: header.languages, codes: unpack(bytes, start, length) }
    :sixteen_bit => Body { languages: Languages {}, codes: bytes[start..] }
  }

  UserData { coding, place: header.place, body }
}

// Interprets TP-DCS. The standard has a receiver read the reserved values as seven-bit text.
fn coding_of(scheme: u8) -> Coding? {
  match scheme >> 4 {
    0 | 1 | 4 | 5 => match (scheme >> 2) & 3 {
      1 => none
      2 => :sixteen_bit
      else => :seven_bit
    }
    2 | 3 | 6 | 7 => none  // These are compressed.
    14 => :sixteen_bit
    15 if (scheme & 4) != 0 => none
    else => :seven_bit
  }
}

const narrow_reference = 0x00
const wide_reference = 0x08
const single_shift = 0x24
const locking_shift = 0x25

// If an element is repeated, the last one counts. The standard would have a damaged header ignored,
// but that would pass one part off as a whole message, so it's refused.
fn read_header(elements: [u8]) -> Header fails Refusal {
  var header = Header {}, rest = elements
  while not rest.is_empty() {
    decreases rest.size

    [kind, size, ..] = rest else fail :bad_header
    value = rest.slice(2, 2 + Int(size)) else fail :bad_header
    rest = rest[2 + Int(size)..]

    match kind {
      user_data.narrow_reference => {
        [reference, total, number] = value else fail :bad_header
        header.place = place(reference, false, total, number)
      }
      user_data.wide_reference => {
        [high, low, total, number] = value else fail :bad_header
        header.place = place(u16(high) * 256 + low, true, total, number)
      }
      user_data.single_shift => header.languages.extension = language(value)
      user_data.locking_shift => header.languages.basic = language(value)
      else => {}
    }
  }

  header
}

fn place(reference: u16, is_wide: Bool, total: u8, number: u8) -> Place fails Refusal {
  if not 1 <= number <= total { fail :bad_number }
  Place { reference, is_wide, total, number }
}

fn language(value: [u8]) -> u8 fails Refusal {
  [identifier] = value else fail :bad_header
  identifier
}

// Returns the septets from `start` up to `end`, which are packed from each byte's lowest bit.
fn unpack(packed: [u8], start: Int, end: Int) -> List<u8> {
  require 0 <= start <= end <= 255, end * 7 <= packed.size * 8

  List.filled_by(end - start, i => {
    bit = (start + i) * 7

    // A septet that ends in the byte where it starts takes nothing from the next.
    pair = Int(packed[bit >> 3]) + Int(packed[(bit + 6) >> 3]) * 256
    u8((pair >> (bit & 7)) & 0x7f)
  })
}
