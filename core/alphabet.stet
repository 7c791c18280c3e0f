// Turns the codes of consecutive parts into text, by the character tables that the gateway
// supplies.

import ./user_data { Body, Coding, Languages }

// An extension table gives the character for the septet after an escape.
pub type TableKind = basic | extension

// One character table of 3GPP TS 23.038.
pub data Table {
  language: u8,  // The national language identifier, or zero for the default alphabet.
  kind: TableKind,
  characters: [u16; 128],  // Each septet's code point, or zero if it has none.
}

// Why the tables weren't accepted. A number is the position of the table that's at fault.
pub type BadTables =
  | no_default       // Language zero needs both a basic table and an extension table.
  | repeated(Size)   // An earlier table has the same language and kind.
  | surrogate(Size)  // An entry is half of a UTF-16 pair, and so isn't a character.

pub type Alphabet { tables: Map<(u8, TableKind), [u16; 128]> }

pub fn Alphabet.new(tables: [Table]) -> Alphabet fails BadTables {
  var alphabet = Alphabet { tables: Map() }
  for at, table in tables {
    if table.characters.any(unit => unit is 0xd800..=0xdfff) { fail :surrogate(at) }
    if alphabet.tables.has((table.language, table.kind)) { fail :repeated(at) }
    alphabet.tables[(table.language, table.kind)] = table.characters
  }

  if not alphabet.knows(Languages {}) { fail :no_default }
  alphabet
}

pub fn Alphabet.knows(self, languages: Languages) -> Bool {
  @tables.has((languages.basic, :basic)) and @tables.has((languages.extension, :extension))
}

// Decodes consecutive parts as one text. What isn't a character becomes U+FFFD.
pub fn Alphabet.decode(self, coding: Coding, bodies: [Body]) -> Text {
  Text.from_utf16(match coding {
    :seven_bit => @spell(bodies)
    :sixteen_bit => pair_up(bodies.flat_map(body => body.codes))
  })
}

const escape = 0x1b
const replacement: u16 = 0xfffd

// An escape at the end of one part applies to the first septet of the next.
fn Alphabet.spell(self, bodies: [Body]) -> List<u16> {
  var units = List<u16>(), is_escaped = false
  for body in bodies {
    basic = @tables.get((body.languages.basic, :basic)) else panic("languages are checked first")
    extension =
      @tables.get((body.languages.extension, :extension)) else panic("languages are checked first")

    units.reserve(body.codes.size)
    for septet in body.codes {
      if is_escaped {
        units.push(escaped_character(basic, extension, septet))
        is_escaped = false
      } else if septet == escape {
        is_escaped = true
      } else {
        units.push(character(basic, septet) else replacement)
      }
    }
  }

  if is_escaped { units.push(replacement) }
  units
}

// The standard shows a second escape as a space, and falls back on the basic table.
fn escaped_character(basic: [u16; 128], extension: [u16; 128], septet: u8) -> u16 {
  if septet == escape { return ' ' }
  character(extension, septet) else character(basic, septet) else replacement
}

fn character(table: [u16; 128], septet: u8) -> u16? {
  unit = table[septet]
  if unit == 0 { none } else { unit }
}

fn pair_up(bytes: [u8]) -> List<u16> {
  List.filled_by(bytes.size.ceil_div(2), i => bytes.be16(2 * i) else replacement)
}
