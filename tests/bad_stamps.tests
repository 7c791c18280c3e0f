// Examples of arrival stamps that are far from the true clock. Times are in seconds.

import ../joiner { Joiner }
import ./calls { new_joiner, push, second, send, shown }

const year = 31_536_000
const customer = "0712345678"

type Carrier = short_message | expire

// Makes a call at each of these times, which has nothing to do with the customer.
fn stamp(edit it: Joiner, carrier: Carrier, times: [Int]) {
  for at in times {
    match carrier {
      :short_message => expect push(edit it, [], "x", "MPESA", at, none) == "MPESA: x"
      :expire => expect it.expire(at * second).is_empty()
    }
  }
}

// Pushes the payment's two parts, a second apart, and describes what came of them.
fn pay(edit it: Joiner, at: Int, sent: Int?) -> List<Text> {
  first = send(edit it, 1, 2, "Pay 100 ", customer, at, sent)
  [first, send(edit it, 2, 2, "to Ann", customer, at + 1, sent)]
}

fn paid(sent: Int?) -> List<Text> {
  ["", "{customer}: Pay 100 to Ann" + (sent.map(at => ", sent {at * second} ms") else "")]
}

const dropped: List<Text> = ["(dropped)", "(dropped)"]

// Leaves the reference in doubt, with "to Ann" still to come.
fn conflict(edit it: Joiner, at: Int) {
  expect send(edit it, 1, 2, "Pay 100 ", customer, at) == ""
  expect send(edit it, 1, 2, "Pay 9000 ", customer, at + 1)
    == "{customer}: conflict(1) Pay 100 , lacks [2]"
  expect send(edit it, 2, 2, "to Bob", customer, at + 2) == "{customer}: doubtful Pay 9000 to Bob"
}

fn expect_a_doubtful_mix(edit it: Joiner, at: Int) {
  expect send(edit it, 2, 2, "to Ann", customer, at) == ""
  expect send(edit it, 1, 2, "Pay 5 ", customer, at + 1) == "{customer}: doubtful Pay 5 to Ann"
}

test "after two bad stamps in a row, a single one doesn't repeat a payment" {
  var it = new_joiner()
  carrier = each(Carrier.all)
  sent = each(none, some(5))
  at = each(86_400, 2)
  stamp(edit it, carrier, [0, year, year + 60, 1])
  expect pay(edit it, at, sent) == paid(sent)
  stamp(edit it, carrier, [year])
  expect pay(edit it, at + 30, sent) == dropped
  expect pay(edit it, at + 700, sent) == paid(sent)
}

test "after two bad stamps in a row, a single one doesn't lose a doubt" {
  var it = new_joiner()
  stamp(edit it, :short_message, [0, year, year + 60, 1])
  conflict(edit it, 86_400)
  stamp(edit it, :expire, [year, 86_403])
  expect_a_doubtful_mix(edit it, 86_404)
}

test "after a step back, two bad stamps with a true one between don't repeat a payment" {
  var it = new_joiner()
  carrier = each(Carrier.all)
  sent = each(none, some(5))
  stamp(edit it, carrier, [0])
  expect pay(edit it, 100, sent) == paid(sent)
  stamp(edit it, carrier, [160, 110, year, 150, year + 60])
  expect pay(edit it, 151, sent) == dropped
}

test "after a step back, two bad stamps with a true one between don't lose a doubt" {
  var it = new_joiner()
  carrier = each(Carrier.all)
  stamp(edit it, carrier, [0, 100, 160])
  conflict(edit it, 110)
  stamp(edit it, carrier, [year, 150, year + 60])
  expect_a_doubtful_mix(edit it, 151)
}
