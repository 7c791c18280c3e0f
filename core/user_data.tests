import ./wire { hex, seven_bit, sixteen_bit }

test "a short seven-bit message is unpacked" {
  part = read(0, false, hex("0ae8329bfd4697d9ec37"))
  expect part.coding == :seven_bit and part.place is none
  expect part.body.codes == "hellohello".bytes
}

test "the fill bit after a header is skipped" {
  part = read(0, true, hex("12050003cc0201906536fb0dbabfe56c32"))
  expect part.place == Place { reference: 0xcc, is_wide: false, total: 2, number: 1 }
  expect part.body.codes == "Hello world".bytes
}

test "a wide reference and sixteen-bit text are read" {
  part = read(8, true, hex("0b06080412340303004b20ac"))
  expect part.place == Place { reference: 0x1234, is_wide: true, total: 3, number: 3 }
  expect part.coding == :sixteen_bit and part.body.codes == hex("004b20ac")
}

test "every length of text comes back after every length of header" {
  for filler in 0..8 {
    unknown_element = concat([[0x70, u8(filler)], List.filled(filler, u8(0xff))])
    for length in 0..=160 {
      septets = List.filled_by(length, i => u8((i * 37 + length) % 128))
      expect read(0, true, seven_bit(unknown_element, septets)).body.codes == septets
    }
  }
}

test "every length of sixteen-bit text comes back" {
  for length in 0..=140 {
    bytes = List.filled_by(length, i => u8((i * 37 + length) % 256))
    expect read(8, false, sixteen_bit([], bytes)).body.codes == bytes
  }
}

test "any place and languages are read as they were written" (place: Place, languages: Languages) {
  [high, low] = place.reference.be_bytes()
  reference: List<u8> = if place.is_wide { [8, 4, high, low] } else { [0, 3, low] }
  shifts = [0x24, 1, languages.extension, 0x25, 1, languages.basic]
  part = read(0, true, seven_bit(concat([reference, [place.total, place.number], shifts]), "a"))
  expect part.place
    == Place { ..place, reference: if place.is_wide { place.reference } else { low } }
  expect part.body == Body { languages, codes: "a" }
}

test "seven spare bits aren't taken for a character" {
  expect read(0, false, seven_bit([], "1234567")).body.codes.size == 7
  expect read(0, false, seven_bit([], "1234567\0")).body.codes.size == 8
}

test "only seven-bit text has languages" {
  shifts = hex("240102250101")
  expect read(0, true, seven_bit(shifts, "a")).body.languages
    == Languages { basic: 1, extension: 2 }
  expect read(8, true, sixteen_bit(shifts, "\0a")).body.languages == Languages {}
}

test "the last of two references counts" {
  part = read(0, true, seven_bit(hex("00030102010003090302"), "a"))
  expect part.place == Place { reference: 9, is_wide: false, total: 3, number: 2 }
}

test "the coding scheme decides how the text is read" {
  for scheme in hex("00110c405180c8d0f0f3") { expect coding_of(scheme) == :seven_bit }
  for scheme in hex("08194858e0") { expect coding_of(scheme) == :sixteen_bit }
  expect read(each(0x04, 0x15, 0x44, 0x20, 0x38, 0x60, 0x78, 0xf4), false, [0]) fails :not_text
}

test "all 256 coding schemes are read as TS 23.038 lists them" {
  // A row for each high digit, and a letter for every four low ones: seven-bit, sixteen-bit or
  // neither.
  rows = "7-S7 7-S7 ---- ---- 7-S7 7-S7 ---- ---- 7777 7777 7777 7777 7777 7777 SSSS 7-7-"
  for scheme in 0..256 {
    expect coding_of(u8(scheme)) == match rows[scheme / 16 * 5 + scheme % 16 / 4] {
      '7' => Coding.seven_bit
      'S' => Coding.sixteen_bit
      else => none
    }
  }
}

test "a length that doesn't match is refused" {
  expect read(each(0, 8), false, hex(each("", "01", "0041", "0241", "01410a"))) fails :wrong_length
}

test "a header that overruns its part is refused" {
  expect read(each(0, 8), true, hex(each("00", "0101", "020500"))) fails :bad_header

  // Six bytes of header take seven septets.
  expect read(0, true, hex("06050003010201")) fails :bad_header
}

test "a damaged element is refused" {
  elements = each("00", "00030102", "00020102", "0803010201", "2400", "25020101", "000301020170")
  expect read(0, true, seven_bit(hex(elements), "a")) fails :bad_header
}

test "an impossible number is refused" {
  elements = each("0003010200", "0003010203", "0003010000", "080400010203")
  expect read(0, true, seven_bit(hex(elements), "a")) fails :bad_number
}

test "any bytes are read or refused" (has_header: Bool, bytes: List<u8>) {
  if bytes.size > 200 { return }
  for (scheme, length) in [(u8(0), bytes.size * 8 / 7), (u8(8), bytes.size)] {
    part = read(scheme, has_header, concat([[u8(length)], bytes])) catch refusal {
      expect has_header and refusal is :bad_header | :bad_number
      continue
    }

    expect part.body.codes.size <= length
  }
}
