// Examples of a character that's split between parts, which may name different tables.

import ../core/sample_tables { sample_tables, table_of }
import ../core/wire { hex }
import ./calls { brief, customer, new_joiner, outcome, push, send }

// Pushes both parts, in either order, and describes the message. Each may name an extension table.
fn joined(first: (u8?, Str), last: (u8?, Str)) -> Text {
  var it = new_joiner(tables: sample_tables() + [table_of(2, :extension, [('S', 'Š')])]), shown = ""
  for at, number in each([1, 2], [2, 1]) {
    (language, text) = if number == 1 { first } else { last }
    var elements: List<u8> = [0, 3, 7, 2, u8(number)]
    if language is some(named) { elements.extend([0x24, 1, named]) }
    shown += outcome(push(edit it, at * 1000, elements, text, customer))
  }

  shown
}

test "a split character comes out whole if either part names its table" {
  expect joined((1, "to \u{1b}"), (none, "Sen")) == "0712345678: to Şen"
  expect joined((none, "to \u{1b}"), (1, "Sen")) == "0712345678: to Şen"
  expect joined((1, "to \u{1b}"), (1, "Sen")) == "0712345678: to Şen"
  expect joined((none, "to \u{1b}"), (none, "Sen")) == "0712345678: to Sen"
}

test "if both name one, the escape's table counts, and only for that character" {
  expect joined((1, "to \u{1b}"), (2, "Sen \u{1b}S")) == "0712345678: to Şen Š"
}

test "naming the default table is the same as naming none" {
  expect joined((0, "to \u{1b}"), (1, "Sen")) == "0712345678: to Şen"
  expect joined((1, "to \u{1b}"), (0, "Sen \u{1b}S")) == "0712345678: to Şen S"
}

test "a character that's split between parts comes out whole" {
  var it = new_joiner(brief)
  expect send(edit it, 0, 2, "e5") == "" and send(edit it, 1, 1, "Pay \u{1b}") == "Pay €5"

  _ = push(edit it, 2, hex("0003090202"), hex("dcb0"), is_sixteen_bit: true)
  expect outcome(push(edit it, 3, hex("0003090201"), hex("d83d"), is_sixteen_bit: true)) == "💰"
}
