// Examples of senders that are kept apart, or are one sender written in several ways.

import ../joiner { Joiner }
import ./calls { brief, new_joiner, send, send_short, sent_note, shown }

test "parts that take three routes join, under the form that was pushed first" {
  var it = new_joiner()
  expect send(edit it, 0, 2, "b", "0712345678", total: 3) == ""
  expect send(edit it, 1000, 1, "a", "+254712345678", total: 3) == ""
  expect send(edit it, 2000, 3, "c", "712345678", total: 3) == "0712345678: abc"
}

test "parts with sent times do too" {
  var it = new_joiner()
  expect send(edit it, 0, 2, "b", "0712345678", total: 3, sent: 5000) == ""
  expect send(edit it, 1000, 1, "a", "+254712345678", total: 3, sent: 4000) == ""
  expect send(edit it, 2000, 3, "c", "712345678", total: 3, sent: 6000)
    == "0712345678: abc, sent 4000"
}

fn after_paying_ann() -> Joiner {
  var it = new_joiner()
  expect send(edit it, 0, 1, "Pay 100 ", "254712345678") == ""
  expect send(edit it, 1000, 2, "to Ann", "254712345678") == "254712345678: Pay 100 to Ann"
  it
}

test "a retransmission by another route is dropped" {
  var it = after_paying_ann()
  expect send(edit it, 30_000, 1, "Pay 100 ", "+254712345678") == "(dropped)"
  expect send(edit it, 31_000, 2, "to Ann", "+254712345678") == "(dropped)"
  expect it.flush().is_empty()
}

test "parts conflict across routes, and each message keeps its own form" {
  var it = new_joiner()
  expect send(edit it, 0, 1, "Pay 100 ", "+254712345678") == ""
  expect send(edit it, 1000, 1, "Pay 9000 ", "0712345678")
    == "+254712345678: conflict(1) Pay 100 , lacks [2]"
  expect send(edit it, 2000, 2, "to Bob", "254712345678") == "0712345678: doubtful Pay 9000 to Bob"
}

test "a copy from another route gives a guess" {
  var it = after_paying_ann()
  expect send(edit it, 20_000, 1, "Pay 5 ", "0712345678") == ""
  expect send(edit it, 21_000, 2, "to Ann", "+254712345678") == "(dropped)"
  expect shown(it.expire(80_000)) == "0712345678: expired Pay 5 , lacks [2], may be Pay 5 to Ann"
}

test "a short message is known again by another route, if it has a sent time" {
  var it = new_joiner()
  expect send_short(edit it, 0, "BAL", "0110123456", sent: 7000) == "0110123456: BAL, sent 7000"
  expect send_short(edit it, 30_000, "BAL", "+254110123456", sent: 7000) == "(dropped)"
  expect send_short(edit it, 31_000, "BAL", "+254110123456", sent: 8000)
    == "+254110123456: BAL, sent 8000"
  expect send_short(edit it, 32_000, "BAL", "254110123456") == "254110123456: BAL"
}

test "senders that aren't phone numbers are compared byte for byte" {
  var it = new_joiner()
  (one, other) = each(("MPESA", "Mpesa"), ("12345678", "+12345678"), ("0712 345678", "0712345678"))
  expect send(edit it, 0, 1, "a", one) == "" and send(edit it, 1000, 2, "b", other) == ""
  expect it.waiting() == 2
}

test "the form is that of the first part to be pushed, and not the earliest stamp" {
  var it = new_joiner()
  expect send(edit it, 30_000, 2, "b", "0712345678", total: 3) == ""
  expect send(edit it, 0, 1, "a", "+254712345678", total: 3) == ""
  expect shown(it.flush()) == "0712345678: flushed ab, lacks [3]"
}

test "a part that's dropped or refused doesn't give a message its form" {
  var it = after_paying_ann()
  expect send(edit it, 100_000, 1, "Pay 100 ", "+254712345678") == "(dropped)"
  expect send(edit it, 200_000, 3, "x", "712345678") fails :bad_number
  expect send(edit it, 200_000, 1, "a", "0712345678") == ""
  expect send(edit it, 201_000, 1, "a", "+254712345678") == "(dropped)"
  expect send(edit it, 202_000, 2, "b", "254712345678") == "0712345678: ab"
}

test "a phone abroad can't finish a customer's message, or have it dropped" {
  var it = new_joiner()
  customer = each("+254712345678", "254712345678", "0712345678", "712345678")
  sent = each(none, some(0))
  stamp = sent_note(sent)
  expect send(edit it, 0, 1, "Pay 100 ", customer, sent: sent) == ""
  expect send(edit it, 1000, 2, "to Ann", "+255712345678", sent: sent) == ""
  expect send(edit it, 2000, 1, "Pay 5 ", "255712345678", sent: sent)
    == "+255712345678: Pay 5 to Ann{stamp}"
  expect send(edit it, 3000, 2, "to Ann", customer, sent: sent)
    == "{customer}: Pay 100 to Ann{stamp}"
}

test "a number of nine digits in all isn't a Kenyan one, if it has a +" {
  var it = new_joiner()
  expect send(edit it, 0, 1, "Pay 100 ", "+254298123456") == ""
  expect send(edit it, 1000, 2, "to Bob", "+298123456") == "" and it.waiting() == 2
  expect send(edit it, 2000, 1, "Pay 5 ", "+298123456") == "+298123456: Pay 5 to Bob"
  expect send(edit it, 3000, 2, "to Ann", "298123456") == "+254298123456: Pay 100 to Ann"
}

// This is why README.md has a gateway pass no sent times unless every route has them.
test "a retransmission by a route without sent times is only dropped if the first had none" {
  var it = new_joiner()
  (sent, stamp, again) = each<(Int?, Str, List<Text>)>(
    (0, ", sent 0", ["", "+254712345678: Pay 100 to Ann"]),
    (none, "", ["(dropped)", "(dropped)"]),
  )

  expect send(edit it, 0, 1, "Pay 100 ", "0712345678", sent: sent) == ""
  expect send(edit it, 1000, 2, "to Ann", "0712345678", sent: sent)
    == "0712345678: Pay 100 to Ann{stamp}"
  expect send(edit it, 30_000, 1, "Pay 100 ", "+254712345678") == again[0]
  expect send(edit it, 31_000, 2, "to Ann", "+254712345678") == again[1]
}

test "senders who use the same reference are kept apart" {
  var it = new_joiner(brief)
  expect send(edit it, 0, 1, "a1") == "" and send(edit it, 1, 2, "b2", "bob") == ""
  expect send(edit it, 2, 1, "b1", "bob") == "bob: b1b2" and send(edit it, 3, 2, "a2") == "a1a2"
}
