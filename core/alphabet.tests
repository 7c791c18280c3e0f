import random
import ./sample_tables { sample_tables }
import ./wire { hex }

fn decoded(coding: Coding, parts: [[u8]]) -> Text {
  bodies = parts.map(codes => Body { languages: Languages {}, codes })
  Alphabet(sample_tables()).decode(coding, bodies)
}

test "septets are looked up in the supplied tables" {
  expect decoded(:seven_bit, [hex("0001351b651b28")]) == "@£5€\{"
}

test "an escape with no character of its own falls back as the standard says" {
  expect decoded(:seven_bit, [hex("1b411b1b65")]) == "A e"
}

test "what isn't a character is marked" {
  expect decoded(:seven_bit, [hex(each("4102", "411b02", "411b"))]) == "A\u{fffd}"
  expect decoded(:sixteen_bit, [hex(each("004100", "0041d83d", "0041de00"))]) == "A\u{fffd}"
}

test "each part is read in its own languages" {
  codes = hex("071b53")
  bodies = [(0, 0), (1, 0), (0, 1)].map(((basic, extension)) => {
    Body { languages: Languages { basic: u8(basic), extension: u8(extension) }, codes }
  })

  expect Alphabet(sample_tables()).decode(:seven_bit, bodies) == "ìSıSìŞ"
}

test "a split character that the escape's table lacks falls back on its own part's basic table" {
  first = Body { languages: Languages { extension: 1 }, codes: hex("1b") }
  second = Body { languages: Languages { basic: 1 }, codes: hex("07") }
  expect Alphabet(sample_tables()).decode(:seven_bit, [first, second]) == "ı"
}

test "any language's table can hold any character" {
  language = each(u8(2), 0x10, 0x81, 0xff)
  character = each('a', '\u{d7ff}', '\u{e000}', '\u{ffff}')
  table = Table { language, kind: :basic, characters: [u16(Int(character)); 128] }
  body = Body { languages: Languages { basic: language }, codes: [0, 127] }
  expect Alphabet(sample_tables() + [table]).decode(:seven_bit, [body]) == "{character}{character}"
}

test "a character comes out whole wherever the parts are cut" {
  samples = [
    (Coding.seven_bit, hex("1b651b65351b1b1b28"), "€€5 \{"),
    (Coding.sixteen_bit, hex("d83ddcb020acd83dde000041"), "💰€😀A"),
  ]

  for (coding, codes, text) in samples {
    for first in 0..=codes.size {
      for second in first..=codes.size {
        expect decoded(coding, [codes[..first], codes[first..second], codes[second..]]) == text
      }
    }
  }
}

// The sender cuts a text anywhere, even into empty parts. For each "Ş", it names Turkish on just
// one of the parts that hold its two septets, so most parts name no table.
test "a text comes back if each character's table is named by a part that holds it" (seed: u64) {
  var rng = random.new(seed), text = ""
  var bodies: List<Body> = [Body { languages: Languages {}, codes: [] }]
  for _ in 0..12 {
    is_turkish = rng.below(2) == 0
    text += if is_turkish { "Ş" } else { "S" }

    var holders = List<Int>()
    for code in hex(if is_turkish { "1b53" } else { "53" }) {
      while rng.below(2) == 0 { bodies.push(Body { languages: Languages {}, codes: [] }) }
      bodies[bodies.size - 1].codes.push(code)
      holders.push(bodies.size - 1)
    }

    if is_turkish { bodies[holders[rng.below(2)]].languages.extension = 1 }
  }

  expect Alphabet(sample_tables()).decode(:seven_bit, bodies) == text
}

test "any sixteen-bit text comes back, even a byte at a time" (text: Text) {
  var units = List<u16>(), bytes = List<u8>()
  units.extend_utf16(text)
  for unit in units { bytes.put_be16(unit) }
  expect decoded(:sixteen_bit, bytes.chunks(1).list()) == text
}

test "tables that can't be used are refused" {
  var tables = sample_tables()
  expect Alphabet(tables[..each(0, 1)]) fails :no_default
  expect Alphabet(tables[1..]) fails :no_default
  expect Alphabet(tables + [tables[1]]) fails :repeated(4)

  tables[2].characters[5] = each(0xd800, 0xdfff)
  expect Alphabet(tables) fails :surrogate(2)
}
