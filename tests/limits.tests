// Examples of the limits that README.md warns of. These answers follow the rules, though a gateway
// would rather not get them.

import ../core/wire { hex }
import ../joiner { Content, Joiner }
import ./calls { customer, new_joiner, push, send, send_both, send_short, shown }

fn after_paying_ann() -> Joiner {
  var it = new_joiner()
  expect send_both(edit it, 0, "Pay 100 ", "to Ann") == ["", "{customer}: Pay 100 to Ann"]
  it
}

test "after one lost part, mixes go on until the sender pauses" {
  var it = new_joiner()
  expect send(edit it, 0, 2, "to Ann", customer) == ""
  expect send_both(edit it, 30_000, "Pay 100 ", "to Bob") == ["{customer}: Pay 100 to Ann", ""]
  expect send_both(edit it, 60_000, "Pay 200 ", "to Cy") == ["{customer}: Pay 200 to Bob", ""]
  expect shown(it.expire(121_000)) == "{customer}: expired to Cy, lacks [1]"
  expect send_both(edit it, 181_000, "Pay 300 ", "to Di") == ["", "{customer}: Pay 300 to Di"]
}

test "after one harmless copy, doubts go on until the sender pauses" {
  var it = after_paying_ann()
  expect send(edit it, 5000, 2, "to Ann", customer) == "(dropped)"
  expect send_both(edit it, 50_000, "Pay 5 ", "to Bob") == ["", "{customer}: doubtful Pay 5 to Bob"]
  expect send_both(edit it, 100_000, "Pay 6 ", "to Cy") == ["", "{customer}: doubtful Pay 6 to Cy"]
  expect send_both(edit it, 161_000, "Pay 7 ", "to Di") == ["", "{customer}: Pay 7 to Di"]
}

test "a copy that comes as the memory time ends makes a whole mix" {
  var it = after_paying_ann()
  expect send(edit it, 601_000, 2, "to Ann", customer) == ""
  expect send(edit it, 630_000, 1, "Pay 9000 ", customer) == "{customer}: Pay 9000 to Ann"
}

test "a copy that comes just before the memory time ends only casts a doubt" {
  var it = after_paying_ann()
  expect send(edit it, 600_000, 2, "to Ann", customer) == "(dropped)"
  expect send_both(edit it, 630_000, "Pay 9000 ", "to Bob")
    == ["", "{customer}: doubtful Pay 9000 to Bob"]
}

test "sending an expired message again doesn't rescue it" {
  var it = new_joiner()
  expect send(edit it, 0, 1, "Pay 100 ", customer, sent: 0) == ""
  expect shown(it.expire(60_000)) == "{customer}: expired Pay 100 , lacks [2], sent 0"
  expect send_both(edit it, 100_000, "Pay 100 ", "to Ann", sent: 0) == ["(dropped)", ""]
  expect shown(it.expire(161_000)) == "{customer}: expired to Ann, lacks [1], sent 0"
  expect send_both(edit it, 200_000, "Pay 100 ", "to Ann", sent: 0) == ["(dropped)", "(dropped)"]
  expect it.flush().is_empty()
}

test "a part that sat in the gateway's queue only joins if it's pushed before the call to expire" {
  var it = new_joiner()
  is_pushed_first = each(true, false)
  expect send(edit it, 0, 1, "Pay 100 ", customer) == ""
  if is_pushed_first {
    expect send(edit it, 2000, 2, "to Ann", customer) == "{customer}: Pay 100 to Ann"
    expect it.expire(60_000).is_empty()
  } else {
    expect shown(it.expire(60_000)) == "{customer}: expired Pay 100 , lacks [2]"
    expect send(edit it, 2000, 2, "to Ann", customer) == ""
    expect shown(it.flush()) == "{customer}: flushed to Ann, lacks [1]"
  }
}

test "a stamp a year ahead expires everyone's messages" {
  var it = new_joiner()
  expect send(edit it, 0, 1, "Pay 100 ", customer) == ""
  expect send(edit it, 1000, 1, "Pay 5 ", "0722000000") == ""
  expect send_short(edit it, 31_536_000_000, "x", "MPESA")
    == "{customer}: expired Pay 100 , lacks [2]; 0722000000: expired Pay 5 , lacks [2]; MPESA: x"
  expect send_both(edit it, 2000, "Pay 100 ", "to Ann") == ["(dropped)", ""]
  expect shown(it.flush()) == "{customer}: flushed to Ann, lacks [1], may be Pay 100 to Ann"
}

test "a text can hold a zero byte" {
  var it = new_joiner()
  first = push(edit it, 0, hex("0003070201"), hex("003100300000"), customer, is_sixteen_bit: true)
  last = push(edit it, 1000, hex("0003070202"), hex("00300030"), customer, is_sixteen_bit: true)
  expect first.messages.is_empty()
  expect last.messages.map(message => message.content) == [Content.whole("10\u{0}00")]
}

test "a foreign number of nine digits passes for a Kenyan one without its +" {
  var it = new_joiner()
  expect send(edit it, 0, 1, "Pay 100 ", "+254298123456") == ""
  expect send(edit it, 1000, 2, "to Bob", "00298123456") == "+254298123456: Pay 100 to Bob"
}

test "a customer's nine digits after a bare + are another sender" {
  var it = new_joiner()
  expect send(edit it, 0, 1, "Pay 100 ", customer) == ""
  expect send(edit it, 1000, 2, "to Ann", "+712345678") == "" and it.waiting() == 2
}
