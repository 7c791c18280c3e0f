// Examples of which parts join, how long a message waits, and which parts are refused.

import ../core/wire { hex }
import ../joiner { Content, Message }
import ./calls { brief, new_joiner, push, send, shown }

test "shuffled parts come out as one message" {
  var it = new_joiner(brief)
  expect send(edit it, 5, 3, "Wanjiku", total: 3) == ""
    and send(edit it, 6, 1, "Send ", total: 3) == ""
  expect it.waiting() == 1

  receipt = push(edit it, 7, hex("0003070302"), "500 to ")
  content = Content.whole("Send 500 to Wanjiku")
  expect receipt.messages == [
    Message { sender: "ann", reference: 7, total: 3, began_at_ms: 5, content, sent_at_ms: none },
  ]
  expect it.waiting() == 0 and it.expire(1000).is_empty()
}

test "another reference, width, total or coding is another message" {
  var it = new_joiner(brief)
  expect send(edit it, 0, 1, "a") == ""
  for elements in ["0003080202", "080400070202", "0003070302"] {
    expect push(edit it, 1, hex(elements), "x").messages.is_empty()
  }

  expect push(edit it, 1, hex("0003070202"), "\0x", is_sixteen_bit: true).messages.is_empty()
  expect send(edit it, 2, 2, "b") == "ab" and it.waiting() == 4
}

test "every bit of a wide reference counts, and is returned" {
  var it = new_joiner(brief)
  other = u16(7 ^ (1 << each(0..16)))
  for (reference, number, text) in [(u16(7), 1, "a"), (other, 2, "y"), (other, 1, "x")] {
    elements = concat([[8, 4], reference.be_bytes(), [2, u8(number)]])
    messages = push(edit it, 0, elements, text).messages
    expect messages.map(message => (message.reference, message.content))
      == if text == "x" { [(other, :whole("xy"))] } else { [] }
  }
}

test "a conflicting part returns the old message and begins a new one" {
  var it = new_joiner(brief)
  expect send(edit it, 0, 1, "Send 50") == ""
  expect send(edit it, 60, 1, "Send 900") == "conflict(1) Send 50, lacks [2]"
  expect it.expire(159).is_empty()
  expect shown(it.expire(160)) == "expired Send 900, lacks [2]"
}

test "a part that's refused changes nothing" {
  var it = new_joiner(brief)
  expect send(edit it, 0, 1, "a") == ""
  expect send(edit it, 999, 2, "b", "") fails :no_sender
  expect send(edit it, 999, 3, "b") fails :bad_number
  for shift in ["240109", "250109"] {
    expect push(edit it, 999, hex("0003070202{shift}"), "b") fails :unknown_language
  }

  expect send(edit it, 1, 2, "b") == "ab"
}

test "the wait runs from the first part to arrive" {
  var it = new_joiner(brief)
  expect send(edit it, 0, 4, "d", total: 5) == "" and send(edit it, 99, 2, "b", total: 5) == ""
  expect it.expire(99).is_empty()
  expect shown(it.expire(100)) == "expired b|d, lacks [1, 3, 5]"
}

test "a part that's too late isn't joined, even if expire wasn't called" {
  var it = new_joiner(brief)
  expect send(edit it, 0, 1, "a") == "" and send(edit it, 100, 2, "b") == "expired a, lacks [2]"
}

test "flush returns what's waiting, oldest first" {
  var it = new_joiner(brief)
  expect send(edit it, 9, 1, "a") == "" and send(edit it, 8, 2, "b", reference: 8) == ""
  expect shown(it.flush()) == "flushed b, lacks [1]; flushed a, lacks [2]"
  expect it.waiting() == 0
}
