// Examples of parts with sent times. Times are in milliseconds.

import ../core/sample_tables { sample_tables }
import ../core/wire { seven_bit }
import ../joiner { Incomplete, Joiner, Message, Part, Settings }

const second = 1000

fn new_joiner(remember_ms: Int = 600 * second, spread_ms: Int = 10 * second) -> Joiner {
  Joiner(Settings { wait_ms: 60 * second, remember_ms, spread_ms }, sample_tables())
}

// Pushes a seven-bit part, and describes what came of it.
fn push(edit target: Joiner, elements: [u8], text: Str, at: Int, sent: Int?) -> Text {
  data = seven_bit(elements, text)
  receipt = target.push(Part {
    sender: "ann".bytes,
    arrived_at_ms: at,
    coding_scheme: 0,
    has_header: not elements.is_empty(),
    user_data: data,
    sent_at_ms: sent,
  })

  shown(receipt.messages) + if receipt.is_retransmission { "(dropped)" } else { "" }
}

// Pushes a part on reference 7.
fn send(edit target: Joiner, number: u8, total: u8, text: Str, at: Int, sent: Int?) -> Text {
  push(edit target, [0, 3, 7, total, number], text, at, sent)
}

fn shown(messages: [Message]) -> Text {
  messages
    .map(message => {
      content = match message.content {
        :whole(text) => text
        :doubtful(text) => "doubtful {text}"
        :incomplete(Incomplete { cause, gaps, fragments, guess }) => {
          text = fragments.map(run => run.text).join("|")
          "{cause} {text}, lacks {gaps.map(gap => Int(gap))}"
            + (guess.map(all => ", may be {all}") else "")
        }
      }

      content + (message.sent_at_ms.map(at => ", sent {at}") else "")
    })
    .join("; ")
}

test "messages that share words come out whole, and a real copy is dropped" {
  var it = new_joiner()
  expect send(edit it, 1, 2, "Pay 100 ", 0, 0) == ""
  expect send(edit it, 2, 2, "to Ann", 1000, 1000) == "Pay 100 to Ann, sent 0"
  expect send(edit it, 1, 2, "Pay 100 ", 20_000, 20_000) == ""
  expect send(edit it, 2, 2, "to Bob", 21_000, 21_000) == "Pay 100 to Bob, sent 20000"
  expect send(edit it, 1, 2, "Pay 9000 ", 40_000, 40_000) == ""
  expect send(edit it, 2, 2, "to Ann", 41_000, 1000) == "(dropped)"
  expect send(edit it, 2, 2, "to Ann", 42_000, 41_000) == "Pay 9000 to Ann, sent 40000"
}

test "a loss doesn't spoil a message that reuses its reference at once" {
  var it = new_joiner()
  expect send(edit it, 1, 2, "Pay 100 ", 0, 500_000) == ""
  expect send(edit it, 2, 2, "to Bob", 1000, 531_000) == "" and it.waiting() == 2
  expect send(edit it, 1, 2, "Pay 9000 ", 2000, 530_000) == "Pay 9000 to Bob, sent 530000"
  expect shown(it.expire(59_999)) == ""
  expect shown(it.expire(60_000)) == "expired Pay 100 , lacks [2], sent 500000"
}

test "a part fits up to exactly the spread from every other" {
  var it = new_joiner()
  expect send(edit it, 1, 3, "a", 0, 0) == "" and send(edit it, 2, 3, "b", 1000, 10_000) == ""
  if each(true, false) {
    expect send(edit it, 3, 3, "c", 2000, 5000) == "abc, sent 0"
  } else {
    expect send(edit it, 3, 3, "c", 2000, 10_001) == ""
    expect shown(it.flush()) == "flushed ab, lacks [3], sent 0; flushed c, lacks [1, 2], sent 10001"
  }
}

test "the least and the greatest sent times don't join, even with the greatest spread" {
  var it = new_joiner(spread_ms: Int.max_value())
  sent = each(Int.min_value(), Int.max_value())
  expect send(edit it, 1, 2, "a", 0, sent) == "" and send(edit it, 2, 2, "b", 0, ~sent) == ""
  expect it.waiting() == 2
}

test "with no spread, only equal sent times join" {
  var it = new_joiner(spread_ms: 0)
  expect send(edit it, 1, 2, "a", 0, -5) == "" and send(edit it, 2, 2, "x", 0, each(-6, -4)) == ""
  expect send(edit it, 2, 2, "b", 0, -5) == "ab, sent -5"
}

test "the same words with another sent time are a conflict" {
  var it = new_joiner()
  expect send(edit it, 1, 2, "a", 0, 0) == ""
  expect send(edit it, 1, 2, "a", 0, 1) == "conflict(1) a, lacks [2], sent 0" and it.waiting() == 1
}

test "a part that ends the first message that it fits doesn't try the next" {
  var it = new_joiner()
  expect send(edit it, 1, 2, "a", 60_000, 0) == ""
    and send(edit it, 1, 2, "b", 30_000, 16_000) == ""
  expect send(edit it, 2, 2, "c", 0, 8000) == "expired a, lacks [2], sent 0" and it.waiting() == 2
}

test "a copy of a waiting part is dropped, even once that part is forgotten" {
  var it = new_joiner(remember_ms: 60_000)
  expect send(edit it, 1, 3, "a", 50_000, 0) == "" and send(edit it, 2, 3, "b", 0, 0) == ""
  expect send(edit it, 2, 3, "b", 60_000, 0) == "(dropped)"
  expect send(edit it, 3, 3, "c", 60_000, 0) == "abc, sent 0"
}

test "parts with and without sent times don't join, and aren't each other's copies" {
  var it = new_joiner()
  expect send(edit it, 1, 2, "Pay 100 ", 0, 0) == ""
  expect send(edit it, 2, 2, "to Ann", 1000, none) == "" and it.waiting() == 2
  expect send(edit it, 1, 2, "Pay 100 ", 2000, none) == "Pay 100 to Ann"
  expect send(edit it, 2, 2, "to Bob", 3000, 1000) == "Pay 100 to Bob, sent 0"
}

test "parts with and without sent times give each other no doubt and no guess" {
  var it = new_joiner()
  (troubled, other) = each((some(0), none), (none, some(0)))
  sent = other.map(at => ", sent {at}") else ""
  expect send(edit it, 2, 2, "x", 0, troubled) == "" and it.flush().size == 1
  expect send(edit it, 2, 2, "x", 0, troubled) == "(dropped)"
  expect send(edit it, 1, 2, "a", 0, other) == ""
    and send(edit it, 2, 2, "b", 0, other) == "ab{sent}"
  expect send(edit it, 1, 2, "c", 0, other) == ""
    and shown(it.flush()) == "flushed c, lacks [2]{sent}"
}

test "a message is doubtful after a conflict, but the next one that's sent later isn't" {
  var it = new_joiner()
  expect send(edit it, 1, 2, "Pay 100 ", 0, 100_000) == ""
  expect send(edit it, 1, 2, "Pay 9000 ", 1000, 103_000)
    == "conflict(1) Pay 100 , lacks [2], sent 100000"
  expect send(edit it, 2, 2, "to Bob", 2000, 104_000) == "doubtful Pay 9000 to Bob, sent 103000"
  expect send(edit it, 1, 2, "Pay 5 ", 3000, 115_000) == ""
  expect send(edit it, 2, 2, "to Cy", 4000, 115_000) == "Pay 5 to Cy, sent 115000"
}

test "a rival counts if it was remembered when the message began" {
  var it = new_joiner(remember_ms: 60_000)
  expect send(edit it, 1, 3, "a", 0, 100_000) == ""
  expect send(edit it, 1, 3, "b", 50_000, 103_000) == "conflict(1) a, lacks [2, 3], sent 100000"
  expect send(edit it, 2, 3, "c", 55_000, 101_000) == ""
  expect send(edit it, 3, 3, "d", 100_000, 104_000) == "doubtful bcd, sent 101000"
}

test "a part that fits two messages goes to the first, which is then doubtful" {
  var it = new_joiner()
  expect send(edit it, 1, 2, "Pay 100 ", 0, 16_000) == ""
    and send(edit it, 1, 2, "Pay 9000 ", 1000, 0) == ""
  expect send(edit it, 2, 2, "to Ann", 2000, 8000) == "doubtful Pay 100 to Ann, sent 8000"
  expect shown(it.flush()) == "flushed Pay 9000 , lacks [2], sent 0"
}

test "a rival counts up to exactly the spread, and for less than the memory time" {
  var it = new_joiner()
  (sent, is_near) = each((-10_001, false), (-10_000, true), (15_000, true), (15_001, false))
  (at, is_remembered) = each((599_999, true), (600_000, false))
  expect send(edit it, 1, 2, "x", 0, sent) == "" and it.flush().size == 1
  expect send(edit it, 1, 2, "a", at, 0) == ""
  expect send(edit it, 2, 2, "b", at + 59_999, 5000)
    == if is_near and is_remembered { "doubtful ab, sent 0" } else { "ab, sent 0" }
}

test "a forgotten message that comes again isn't its own rival" {
  var it = new_joiner()
  expect send(edit it, 1, 2, "a", 0, 0) == "" and send(edit it, 2, 2, "b", 5000, 0) == "ab, sent 0"
  expect send(edit it, 1, 2, "a", 600_000, 0) == ""
    and send(edit it, 2, 2, "b", 605_000, 0) == "ab, sent 0"
}

test "a numbered message of one part is never doubtful" {
  var it = new_joiner()
  expect send(edit it, 1, 1, "a", 0, 0) == "a, sent 0"
    and send(edit it, 1, 1, "b", 0, 0) == "b, sent 0"
}

test "a doubtful message with sent times doesn't put one without in doubt" {
  var it = new_joiner()
  for text in ["x", "a"] { _ = send(edit it, 1, 2, text, 0, 0) }
  expect send(edit it, 2, 2, "b", 0, 0) == "doubtful ab, sent 0"
  expect send(edit it, 1, 2, "c", 0, none) == "" and send(edit it, 2, 2, "d", 0, none) == "cd"
}

test "a short message is dropped if it has the same sent time as one that's remembered" {
  var it = new_joiner()
  expect push(edit it, [], "BAL", 0, 7000) == "BAL, sent 7000"
  expect push(edit it, [], "BAL", 30_000, 7000) == "(dropped)"
  expect push(edit it, [], "BAL", 31_000, 8000) == "BAL, sent 8000"
  expect push(edit it, [], "BAL", 32_000, none) == "BAL"
  expect push(edit it, [], "BAL", 599_999, 7000) == "(dropped)"
  expect push(edit it, [], "BAL", 600_000, 7000) == "BAL, sent 7000"
}

test "a short message isn't a copy of one that differs in any other way" {
  var it = new_joiner()
  data = seven_bit([], "a")
  part = Part {
    sender: "ann".bytes,
    arrived_at_ms: 5,
    coding_scheme: 0,
    has_header: false,
    user_data: data,
    sent_at_ms: 0,
  }

  expect it.push(part).messages == [
    Message {
      sender: "ann",
      reference: none,
      total: 1,
      began_at_ms: 5,
      content: :whole("a"),
      sent_at_ms: 0,
    },
  ]

  for other in [Part { ..part, sender: "bob".bytes }, Part { ..part, coding_scheme: 8 }] {
    expect it.push(other).messages.size == 1
  }

  // These have other codes, another table, and a reference.
  expect push(edit it, [], "b", 5, 0) == "b, sent 0"
  expect push(edit it, [0x25, 1, 1], "a", 5, 0) == "a, sent 0"
  expect push(edit it, [0, 3, 0, 1, 1], "a", 5, 0) == "a, sent 0"
  expect it.push(part).is_retransmission
}
