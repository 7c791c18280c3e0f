// Examples of arrival stamps that are far from the true clock.

import ../joiner { Joiner }
import ./calls { customer, new_joiner, send, send_short, sent_note }

const year = 31_536_000_000

type Carrier = short_message | expire

// Makes a call at each of these times, which has nothing to do with the customer.
fn stamp(edit it: Joiner, carrier: Carrier, times: [Int]) {
  for at in times {
    match carrier {
      :short_message => expect send_short(edit it, at, "x", "MPESA") == "MPESA: x"
      :expire => expect it.expire(at).is_empty()
    }
  }
}

// Pushes the payment's two parts, a second apart, and describes what came of them.
fn pay(edit it: Joiner, at: Int, sent: Int?) -> List<Text> {
  first = send(edit it, at, 1, "Pay 100 ", customer, sent: sent)
  [first, send(edit it, at + 1000, 2, "to Ann", customer, sent: sent)]
}

fn paid(sent: Int?) -> List<Text> { ["", "{customer}: Pay 100 to Ann{sent_note(sent)}"] }

const dropped: List<Text> = ["(dropped)", "(dropped)"]

// Leaves the reference in doubt, with "to Ann" still to come.
fn conflict(edit it: Joiner, at: Int) {
  expect send(edit it, at, 1, "Pay 100 ", customer) == ""
  expect send(edit it, at + 1000, 1, "Pay 9000 ", customer)
    == "{customer}: conflict(1) Pay 100 , lacks [2]"
  expect send(edit it, at + 2000, 2, "to Bob", customer) == "{customer}: doubtful Pay 9000 to Bob"
}

fn expect_a_doubtful_mix(edit it: Joiner, at: Int) {
  expect send(edit it, at, 2, "to Ann", customer) == ""
  expect send(edit it, at + 1000, 1, "Pay 5 ", customer) == "{customer}: doubtful Pay 5 to Ann"
}

test "after two bad stamps in a row, a single one doesn't repeat a payment" {
  var it = new_joiner()
  carrier = each(Carrier.all)
  sent = each(none, some(5000))
  at = each(86_400_000, 2000)
  stamp(edit it, carrier, [0, year, year + 60_000, 1000])
  expect pay(edit it, at, sent) == paid(sent)
  stamp(edit it, carrier, [year])
  expect pay(edit it, at + 30_000, sent) == dropped
  expect pay(edit it, at + 700_000, sent) == paid(sent)
}

test "after two bad stamps in a row, a single one doesn't lose a doubt" {
  var it = new_joiner()
  stamp(edit it, :short_message, [0, year, year + 60_000, 1000])
  conflict(edit it, 86_400_000)
  stamp(edit it, :expire, [year, 86_403_000])
  expect_a_doubtful_mix(edit it, 86_404_000)
}

test "after a step back, two bad stamps with a true one between don't repeat a payment" {
  var it = new_joiner()
  carrier = each(Carrier.all)
  sent = each(none, some(5000))
  stamp(edit it, carrier, [0])
  expect pay(edit it, 100_000, sent) == paid(sent)
  stamp(edit it, carrier, [160_000, 110_000, year, 150_000, year + 60_000])
  expect pay(edit it, 151_000, sent) == dropped
}

test "after a step back, two bad stamps with a true one between don't lose a doubt" {
  var it = new_joiner()
  carrier = each(Carrier.all)
  stamp(edit it, carrier, [0, 100_000, 160_000])
  conflict(edit it, 110_000)
  stamp(edit it, carrier, [year, 150_000, year + 60_000])
  expect_a_doubtful_mix(edit it, 151_000)
}
