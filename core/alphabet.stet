// Turns the codes of consecutive parts into text, by the character tables that the gateway
// supplies.

import ./user_data { Body, Coding, Languages }

// An extension table gives the character for the septet after an escape.
pub type TableKind = basic | extension

// One character table of 3GPP TS 23.038.
pub data Table {
  language: u8,  // The national language identifier, or zero for the default alphabet.
  kind: TableKind,
  characters: [u16; 128],  // Each septet's code point, or zero if it has none.
}

// Why the tables weren't accepted. A number is the position of the table that's at fault.
pub type BadTables =
  | no_default       // Language zero needs both a basic table and an extension table.
  | repeated(Size)   // An earlier table has the same language and kind.
  | surrogate(Size)  // An entry is half of a UTF-16 pair, and so isn't a character.

pub type Alphabet { tables: Map<(u8, TableKind), [u16; 128]> }

pub fn Alphabet.new(tables: [Table]) -> Alphabet fails BadTables {
  var alphabet = Alphabet { tables: Map() }
  for at, table in tables {
    if table.characters.any(unit => unit is 0xd800..=0xdfff) { fail :surrogate(at) }
    if alphabet.tables.has((table.language, table.kind)) { fail :repeated(at) }
    alphabet.tables[(table.language, table.kind)] = table.characters
  }

  if not alphabet.knows(Languages {}) { fail :no_default }
  alphabet
}

pub fn Alphabet.knows(self, languages: Languages) -> Bool {
  @tables.has((languages.basic, :basic)) and @tables.has((languages.extension, :extension))
}

// Decodes consecutive parts as one text. What isn't a character becomes U+FFFD.
pub fn Alphabet.decode(self, coding: Coding, bodies: [Body]) -> Text {
  // The text depends on the codes, and not on where they were cut.
  claim result == @text_of(coding, bodies)

  Text.from_utf16(match coding {
    :seven_bit => @spell(bodies)
    :sixteen_bit => pair_up(bodies.flat_map(body => body.codes))
  })
}

const escape = 0x1b
const replacement: u16 = 0xfffd

// An escape at the end of one part applies to the next septet, and brings its part's extension
// table with it, unless that's the default one.
fn Alphabet.spell(self, bodies: [Body]) -> List<u16> {
  claim result == @spelled(bodies.flat_map(septets_of))

  var units = List<u16>()
  var escaped_in: u8? = none  // The extension language of an escape that awaits its septet.
  spec var done = List<Septet>()
  for at, body in bodies {
    invariant done == bodies[..at].flat_map(septets_of)
    invariant units == @spelled_so_far(done)
    invariant escaped_in == if ends_in_escape(done) { done.last()?.0.extension } else { none }

    basic = @tables.get((body.languages.basic, :basic)) else panic("languages are checked first")
    extension =
      @tables.get((body.languages.extension, :extension)) else panic("languages are checked first")

    units.reserve(body.codes.size)
    for septet in body.codes {
      invariant units == @spelled_so_far(done)
      invariant escaped_in == if ends_in_escape(done) { done.last()?.0.extension } else { none }

      spec done = done + [(body.languages, septet)]
      if escaped_in is some(named) {
        table = if named == 0 or named == body.languages.extension {
          extension
        } else {
          @tables.get((named, :extension)) else panic("languages are checked first")
        }

        units.push(escaped_character(basic, table, septet))
        escaped_in = none
      } else if septet == escape {
        escaped_in = body.languages.extension
      } else {
        units.push(character(basic, septet) else replacement)
      }
    }
  }

  if escaped_in is not none { units.push(replacement) }
  units
}

// The standard shows a second escape as a space, and falls back on the basic table.
fn escaped_character(basic: [u16; 128], extension: [u16; 128], septet: u8) -> u16 {
  if septet == escape { return ' ' }
  character(extension, septet) else character(basic, septet) else replacement
}

fn character(table: [u16; 128], septet: u8) -> u16? {
  unit = table.get(septet) else panic("a septet has seven bits")
  if unit == 0 { none } else { unit }
}

fn pair_up(bytes: [u8]) -> List<u16> {
  claim result == paired(bytes)

  List.filled_by(bytes.size.ceil_div(2), i => bytes.be16(2 * i) else replacement)
}

// The rest says what a text is, given all of its codes in one list, with no trace of the cuts.

pub spec fn Alphabet.text_of(self, coding: Coding, bodies: [Body]) -> [u8] {
  opaque

  utf8_of_utf16(match coding {
    :seven_bit => @spelled(bodies.flat_map(septets_of))
    :sixteen_bit => paired(bodies.flat_map(body => body.codes))
  })
}

spec fn paired(bytes: [u8]) -> [u16] {
  range_list(0, bytes.size.ceil_div(2)).map(i => bytes.be16(2 * i) else replacement)
}

type Septet = (Languages, u8)

spec fn septets_of(body: Body) -> List<Septet> { body.codes.map(code => (body.languages, code)) }

spec fn ends_in_escape(septets: [Septet]) -> Bool {
  (_, code) = septets.last() else return false
  code == escape and not ends_in_escape(septets[..septets.size - 1])
}

spec fn Alphabet.look_up(self, language: u8, kind: TableKind, code: u8) -> u16? {
  table = try @tables.get((language, kind))
  if code < 128 and table[code] != 0 { table[code] } else { none }
}

spec fn Alphabet.spelled_so_far(self, septets: [Septet]) -> List<u16> {
  (languages, code) = septets.last() else return []
  earlier = septets[..septets.size - 1]
  plain = @look_up(languages.basic, :basic, code) else replacement

  // An escape's own table counts, unless that's the default one.
  named = earlier.last()?.0.extension else 0
  extension = if named != 0 { named } else { languages.extension }
  shifted = @look_up(extension, :extension, code) else plain
  @spelled_so_far(earlier) + match (ends_in_escape(earlier), code == escape) {
    (false, false) => [plain]
    (false, true) => []
    (true, false) => [shifted]
    (true, true) => [' ']
  }
}

spec fn Alphabet.spelled(self, septets: [Septet]) -> List<u16> {
  @spelled_so_far(septets) + if ends_in_escape(septets) { [replacement] } else { [] }
}
