// Examples of senders that are written in more than one way. Times are in seconds.

import ../joiner { Joiner }
import ./calls { new_joiner, push, second, send, shown }

test "parts that take three routes join, under the form that was pushed first" {
  var it = new_joiner()
  expect send(edit it, 2, 3, "b", "0712345678", 0) == ""
  expect send(edit it, 1, 3, "a", "+254712345678", 1) == ""
  expect send(edit it, 3, 3, "c", "712345678", 2) == "0712345678: abc"
}

test "parts with sent times do too" {
  var it = new_joiner()
  expect send(edit it, 2, 3, "b", "0712345678", 0, 5) == ""
  expect send(edit it, 1, 3, "a", "+254712345678", 1, 4) == ""
  expect send(edit it, 3, 3, "c", "712345678", 2, 6) == "0712345678: abc, sent 4000 ms"
}

fn after_paying_ann() -> Joiner {
  var it = new_joiner()
  expect send(edit it, 1, 2, "Pay 100 ", "254712345678", 0) == ""
  expect send(edit it, 2, 2, "to Ann", "254712345678", 1) == "254712345678: Pay 100 to Ann"
  it
}

test "a retransmission by another route is dropped" {
  var it = after_paying_ann()
  expect send(edit it, 1, 2, "Pay 100 ", "+254712345678", 30) == "(dropped)"
  expect send(edit it, 2, 2, "to Ann", "+254712345678", 31) == "(dropped)"
  expect it.flush().is_empty()
}

test "parts conflict across routes, and each message keeps its own form" {
  var it = new_joiner()
  expect send(edit it, 1, 2, "Pay 100 ", "+254712345678", 0) == ""
  expect send(edit it, 1, 2, "Pay 9000 ", "0712345678", 1)
    == "+254712345678: conflict(1) Pay 100 , lacks [2]"
  expect send(edit it, 2, 2, "to Bob", "254712345678", 2) == "0712345678: doubtful Pay 9000 to Bob"
}

test "a copy from another route gives a guess" {
  var it = after_paying_ann()
  expect send(edit it, 1, 2, "Pay 5 ", "0712345678", 20) == ""
  expect send(edit it, 2, 2, "to Ann", "+254712345678", 21) == "(dropped)"
  expect shown(it.expire(80 * second))
    == "0712345678: expired Pay 5 , lacks [2], may be Pay 5 to Ann"
}

test "a short message is known again by another route, if it has a sent time" {
  var it = new_joiner()
  expect push(edit it, [], "BAL", "0110123456", 0, 7) == "0110123456: BAL, sent 7000 ms"
  expect push(edit it, [], "BAL", "+254110123456", 30, 7) == "(dropped)"
  expect push(edit it, [], "BAL", "+254110123456", 31, 8) == "+254110123456: BAL, sent 8000 ms"
  expect push(edit it, [], "BAL", "254110123456", 32, none) == "254110123456: BAL"
}

test "senders that aren't phone numbers are compared byte for byte" {
  var it = new_joiner()
  (one, other) = each(("MPESA", "Mpesa"), ("12345678", "+12345678"), ("0712 345678", "0712345678"))
  expect send(edit it, 1, 2, "a", one, 0) == "" and send(edit it, 2, 2, "b", other, 1) == ""
  expect it.waiting() == 2
}

test "the form is that of the first part to be pushed, and not the earliest stamp" {
  var it = new_joiner()
  expect send(edit it, 2, 3, "b", "0712345678", 30) == ""
  expect send(edit it, 1, 3, "a", "+254712345678", 0) == ""
  expect shown(it.flush()) == "0712345678: flushed ab, lacks [3]"
}

test "a part that's dropped or refused doesn't give a message its form" {
  var it = after_paying_ann()
  expect send(edit it, 1, 2, "Pay 100 ", "+254712345678", 100) == "(dropped)"
  expect send(edit it, 3, 2, "x", "712345678", 200) fails :bad_number
  expect send(edit it, 1, 2, "a", "0712345678", 200) == ""
  expect send(edit it, 1, 2, "a", "+254712345678", 201) == "(dropped)"
  expect send(edit it, 2, 2, "b", "254712345678", 202) == "0712345678: ab"
}

test "a phone abroad can't finish a customer's message, or have it dropped" {
  var it = new_joiner()
  customer = each("+254712345678", "254712345678", "0712345678", "712345678")
  sent = each(none, some(0))
  stamp = if sent is none { "" } else { ", sent 0 ms" }
  expect send(edit it, 1, 2, "Pay 100 ", customer, 0, sent) == ""
  expect send(edit it, 2, 2, "to Ann", "+255712345678", 1, sent) == ""
  expect send(edit it, 1, 2, "Pay 5 ", "255712345678", 2, sent)
    == "+255712345678: Pay 5 to Ann{stamp}"
  expect send(edit it, 2, 2, "to Ann", customer, 3, sent) == "{customer}: Pay 100 to Ann{stamp}"
}

test "a number of nine digits in all isn't a Kenyan one, if it has a +" {
  var it = new_joiner()
  expect send(edit it, 1, 2, "Pay 100 ", "+254298123456", 0) == ""
  expect send(edit it, 2, 2, "to Bob", "+298123456", 1) == "" and it.waiting() == 2
  expect send(edit it, 1, 2, "Pay 5 ", "+298123456", 2) == "+298123456: Pay 5 to Bob"
  expect send(edit it, 2, 2, "to Ann", "298123456", 3) == "+254298123456: Pay 100 to Ann"
}

// This is why README.md has a gateway pass no sent times unless every route has them.
test "a retransmission by a route without sent times is only dropped if the first had none" {
  var it = new_joiner()
  (sent, stamp, again) = each<(Int?, Str, List<Text>)>(
    (0, ", sent 0 ms", ["", "+254712345678: Pay 100 to Ann"]),
    (none, "", ["(dropped)", "(dropped)"]),
  )

  expect send(edit it, 1, 2, "Pay 100 ", "0712345678", 0, sent) == ""
  expect send(edit it, 2, 2, "to Ann", "0712345678", 1, sent) == "0712345678: Pay 100 to Ann{stamp}"
  expect send(edit it, 1, 2, "Pay 100 ", "+254712345678", 30) == again[0]
  expect send(edit it, 2, 2, "to Ann", "+254712345678", 31) == again[1]
}
