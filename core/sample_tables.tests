// Character tables for the other tests.

import ./alphabet { Table, TableKind }

pub fn table_of(language: u8, kind: TableKind, entries: [(u8, Char)]) -> Table {
  var characters = [u16(0); 128]
  if kind is :basic {
    for septet in 0x20..0x7b { characters[septet] = u16(septet) }
  }

  for (septet, character) in entries { characters[septet] = u16(Int(character)) }
  Table { language, kind, characters }
}

// A little of the default alphabet and of Turkish, which is language 1, with ASCII for the rest.
pub fn sample_tables() -> List<Table> {
  [
    table_of(0, :basic, [(0x00, '@'), (0x01, '£'), (0x07, 'ì')]),
    table_of(0, :extension, [(0x28, '{'), (0x65, '€')]),
    table_of(1, :basic, [(0x00, '@'), (0x01, '£'), (0x07, 'ı')]),
    table_of(1, :extension, [(0x53, 'Ş'), (0x65, '€')]),
  ]
}
