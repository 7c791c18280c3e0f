// Examples of parts without sent times that come twice.

import ../core/wire { seven_bit }
import ../joiner { Message, Part }
import ./calls { brief, new_joiner, send }

test "a message with no reference is returned each time that it comes" {
  var it = new_joiner(brief)
  data = seven_bit([], "BAL")
  part = Part {
    sender: "ann".bytes,
    arrived_at_ms: 1,
    coding_scheme: 0,
    has_header: false,
    user_data: data,
  }

  message = Message {
    sender: "ann",
    reference: none,
    total: 1,
    began_at_ms: 1,
    content: :whole("BAL"),
    sent_at_ms: none,
  }

  for _ in 0..2 { expect it.push(part).messages == [message] }
}

test "a copy of a waiting part is dropped" {
  var it = new_joiner(brief)
  expect send(edit it, 0, 1, "a") == "" and send(edit it, 1, 1, "a") == "(dropped)"
  expect send(edit it, 2, 2, "b") == "ab"
}

test "a message that's sent again is dropped until it's forgotten" {
  var it = new_joiner(brief)
  expect send(edit it, 0, 1, "a") == "" and send(edit it, 0, 2, "b") == "ab"
  expect send(edit it, 299, 1, "a") == "(dropped)" and send(edit it, 299, 2, "b") == "(dropped)"
  expect send(edit it, -5000, 1, "a") == "(dropped)" and it.waiting() == 0
  expect send(edit it, 300, 1, "a") == "" and send(edit it, 300, 2, "b") == "doubtful ab"
}

test "a copy of an expired part is dropped" {
  var it = new_joiner(brief)
  expect send(edit it, 0, 1, "a") == ""
    and send(edit it, 150, 1, "a") == "expired a, lacks [2](dropped)"
  expect it.waiting() == 0
}

test "a numbered message of one part is delivered once" {
  var it = new_joiner(brief)
  expect send(edit it, 0, 1, "a", total: 1) == "a"
    and send(edit it, 1, 1, "a", total: 1) == "(dropped)"
  expect send(edit it, 2, 1, "b", total: 1) == "b"
    and send(edit it, 3, 1, "a", "bob", total: 1) == "bob: a"
}
