// Examples of parts with sent times.

import ../core/wire { seven_bit }
import ../joiner { Message, Part, Settings }
import ./calls { new_joiner, outcome, push, send, send_short, sent_note, shown, usual }

test "messages that share words come out whole, and a real copy is dropped" {
  var it = new_joiner()
  expect send(edit it, 0, 1, "Pay 100 ", sent: 0) == ""
  expect send(edit it, 1000, 2, "to Ann", sent: 1000) == "Pay 100 to Ann, sent 0"
  expect send(edit it, 20_000, 1, "Pay 100 ", sent: 20_000) == ""
  expect send(edit it, 21_000, 2, "to Bob", sent: 21_000) == "Pay 100 to Bob, sent 20000"
  expect send(edit it, 40_000, 1, "Pay 9000 ", sent: 40_000) == ""
  expect send(edit it, 41_000, 2, "to Ann", sent: 1000) == "(dropped)"
  expect send(edit it, 42_000, 2, "to Ann", sent: 41_000) == "Pay 9000 to Ann, sent 40000"
}

test "a loss doesn't spoil a message that reuses its reference at once" {
  var it = new_joiner()
  expect send(edit it, 0, 1, "Pay 100 ", sent: 500_000) == ""
  expect send(edit it, 1000, 2, "to Bob", sent: 531_000) == "" and it.waiting() == 2
  expect send(edit it, 2000, 1, "Pay 9000 ", sent: 530_000) == "Pay 9000 to Bob, sent 530000"
  expect shown(it.expire(59_999)) == ""
  expect shown(it.expire(60_000)) == "expired Pay 100 , lacks [2], sent 500000"
}

test "a part fits up to exactly the spread from every other" {
  var it = new_joiner()
  expect send(edit it, 0, 1, "a", total: 3, sent: 0) == ""
    and send(edit it, 1000, 2, "b", total: 3, sent: 10_000) == ""
  if each(true, false) {
    expect send(edit it, 2000, 3, "c", total: 3, sent: 5000) == "abc, sent 0"
  } else {
    expect send(edit it, 2000, 3, "c", total: 3, sent: 10_001) == ""
    expect shown(it.flush()) == "flushed ab, lacks [3], sent 0; flushed c, lacks [1, 2], sent 10001"
  }
}

test "the least and the greatest sent times don't join, even with the greatest spread" {
  var it = new_joiner(Settings { ..usual, spread_ms: Int.max_value() })
  sent = each(Int.min_value(), Int.max_value())
  expect send(edit it, 0, 1, "a", sent: sent) == "" and send(edit it, 0, 2, "b", sent: ~sent) == ""
  expect it.waiting() == 2
}

test "with no spread, only equal sent times join" {
  var it = new_joiner(Settings { ..usual, spread_ms: 0 })
  expect send(edit it, 0, 1, "a", sent: -5) == ""
    and send(edit it, 0, 2, "x", sent: each(-6, -4)) == ""
  expect send(edit it, 0, 2, "b", sent: -5) == "ab, sent -5"
}

test "the same words with another sent time are a conflict" {
  var it = new_joiner()
  expect send(edit it, 0, 1, "a", sent: 0) == ""
  expect send(edit it, 0, 1, "a", sent: 1) == "conflict(1) a, lacks [2], sent 0"
    and it.waiting() == 1
}

test "a part that ends the first message that it fits doesn't try the next" {
  var it = new_joiner()
  expect send(edit it, 60_000, 1, "a", sent: 0) == ""
    and send(edit it, 30_000, 1, "b", sent: 16_000) == ""
  expect send(edit it, 0, 2, "c", sent: 8000) == "expired a, lacks [2], sent 0"
    and it.waiting() == 2
}

test "a copy of a waiting part is dropped, even once that part is forgotten" {
  var it = new_joiner(Settings { ..usual, remember_ms: 60_000 })
  expect send(edit it, 50_000, 1, "a", total: 3, sent: 0) == ""
    and send(edit it, 0, 2, "b", total: 3, sent: 0) == ""
  expect send(edit it, 60_000, 2, "b", total: 3, sent: 0) == "(dropped)"
  expect send(edit it, 60_000, 3, "c", total: 3, sent: 0) == "abc, sent 0"
}

test "parts with and without sent times don't join, and aren't each other's copies" {
  var it = new_joiner()
  expect send(edit it, 0, 1, "Pay 100 ", sent: 0) == ""
  expect send(edit it, 1000, 2, "to Ann") == "" and it.waiting() == 2
  expect send(edit it, 2000, 1, "Pay 100 ") == "Pay 100 to Ann"
  expect send(edit it, 3000, 2, "to Bob", sent: 1000) == "Pay 100 to Bob, sent 0"
}

test "parts with and without sent times give each other no doubt and no guess" {
  var it = new_joiner()
  (troubled, other) = each((some(0), none), (none, some(0)))
  sent = sent_note(other)
  expect send(edit it, 0, 2, "x", sent: troubled) == "" and it.flush().size == 1
  expect send(edit it, 0, 2, "x", sent: troubled) == "(dropped)"
  expect send(edit it, 0, 1, "a", sent: other) == ""
    and send(edit it, 0, 2, "b", sent: other) == "ab{sent}"
  expect send(edit it, 0, 1, "c", sent: other) == ""
    and shown(it.flush()) == "flushed c, lacks [2]{sent}"
}

test "a message is doubtful after a conflict, but the next one that's sent later isn't" {
  var it = new_joiner()
  expect send(edit it, 0, 1, "Pay 100 ", sent: 100_000) == ""
  expect send(edit it, 1000, 1, "Pay 9000 ", sent: 103_000)
    == "conflict(1) Pay 100 , lacks [2], sent 100000"
  expect send(edit it, 2000, 2, "to Bob", sent: 104_000) == "doubtful Pay 9000 to Bob, sent 103000"
  expect send(edit it, 3000, 1, "Pay 5 ", sent: 115_000) == ""
  expect send(edit it, 4000, 2, "to Cy", sent: 115_000) == "Pay 5 to Cy, sent 115000"
}

test "a rival counts if it was remembered when the message began" {
  var it = new_joiner(Settings { ..usual, remember_ms: 60_000 })
  expect send(edit it, 0, 1, "a", total: 3, sent: 100_000) == ""
  expect send(edit it, 50_000, 1, "b", total: 3, sent: 103_000)
    == "conflict(1) a, lacks [2, 3], sent 100000"
  expect send(edit it, 55_000, 2, "c", total: 3, sent: 101_000) == ""
  expect send(edit it, 100_000, 3, "d", total: 3, sent: 104_000) == "doubtful bcd, sent 101000"
}

test "a part that fits two messages goes to the first, which is then doubtful" {
  var it = new_joiner()
  expect send(edit it, 0, 1, "Pay 100 ", sent: 16_000) == ""
    and send(edit it, 1000, 1, "Pay 9000 ", sent: 0) == ""
  expect send(edit it, 2000, 2, "to Ann", sent: 8000) == "doubtful Pay 100 to Ann, sent 8000"
  expect shown(it.flush()) == "flushed Pay 9000 , lacks [2], sent 0"
}

test "a rival counts up to exactly the spread, and for less than the memory time" {
  var it = new_joiner()
  (sent, is_near) = each((-10_001, false), (-10_000, true), (15_000, true), (15_001, false))
  (at, is_remembered) = each((599_999, true), (600_000, false))
  expect send(edit it, 0, 1, "x", sent: sent) == "" and it.flush().size == 1
  expect send(edit it, at, 1, "a", sent: 0) == ""
  expect send(edit it, at + 59_999, 2, "b", sent: 5000)
    == if is_near and is_remembered { "doubtful ab, sent 0" } else { "ab, sent 0" }
}

test "a forgotten message that comes again isn't its own rival" {
  var it = new_joiner()
  expect send(edit it, 0, 1, "a", sent: 0) == ""
    and send(edit it, 5000, 2, "b", sent: 0) == "ab, sent 0"
  expect send(edit it, 600_000, 1, "a", sent: 0) == ""
    and send(edit it, 605_000, 2, "b", sent: 0) == "ab, sent 0"
}

test "a numbered message of one part is never doubtful" {
  var it = new_joiner()
  expect send(edit it, 0, 1, "a", total: 1, sent: 0) == "a, sent 0"
    and send(edit it, 0, 1, "b", total: 1, sent: 0) == "b, sent 0"
}

test "a doubtful message with sent times doesn't put one without in doubt" {
  var it = new_joiner()
  for text in ["x", "a"] { _ = send(edit it, 0, 1, text, sent: 0) }
  expect send(edit it, 0, 2, "b", sent: 0) == "doubtful ab, sent 0"
  expect send(edit it, 0, 1, "c") == "" and send(edit it, 0, 2, "d") == "cd"
}

test "a short message is dropped if it has the same sent time as one that's remembered" {
  var it = new_joiner()
  expect send_short(edit it, 0, "BAL", sent: 7000) == "BAL, sent 7000"
  expect send_short(edit it, 30_000, "BAL", sent: 7000) == "(dropped)"
  expect send_short(edit it, 31_000, "BAL", sent: 8000) == "BAL, sent 8000"
  expect send_short(edit it, 32_000, "BAL") == "BAL"
  expect send_short(edit it, 599_999, "BAL", sent: 7000) == "(dropped)"
  expect send_short(edit it, 600_000, "BAL", sent: 7000) == "BAL, sent 7000"
}

test "a short message isn't a copy of one that differs in any other way" {
  var it = new_joiner()
  data = seven_bit([], "a")
  part = Part {
    sender: "ann".bytes,
    arrived_at_ms: 5,
    coding_scheme: 0,
    has_header: false,
    user_data: data,
    sent_at_ms: 0,
  }

  expect it.push(part).messages == [
    Message {
      sender: "ann",
      reference: none,
      total: 1,
      began_at_ms: 5,
      content: :whole("a"),
      sent_at_ms: 0,
    },
  ]

  for other in [Part { ..part, sender: "bob".bytes }, Part { ..part, coding_scheme: 8 }] {
    expect it.push(other).messages.size == 1
  }

  // These have other codes, another table, and a reference.
  expect send_short(edit it, 5, "b", sent: 0) == "b, sent 0"
  expect outcome(push(edit it, 5, [0x25, 1, 1], "a", sent: 0)) == "a, sent 0"
  expect outcome(push(edit it, 5, [0, 3, 0, 1, 1], "a", sent: 0)) == "a, sent 0"
  expect it.push(part).is_retransmission
}
