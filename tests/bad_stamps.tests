// Examples of arrival stamps that are far from the true clock.

import ../joiner { Joiner }
import ./calls { brief, customer, new_joiner, send, send_both, send_short, sent_note, shown }

const year = 31_536_000_000

type Carrier = short_message | expire

// Makes a call at each of these times, which has nothing to do with the customer.
fn stamp(edit it: Joiner, carrier: Carrier, times: [Int]) {
  for at in times {
    match carrier {
      :short_message => expect send_short(edit it, at, "x", "MPESA") == "MPESA: x"
      :expire => expect it.expire(at).is_empty()
    }
  }
}

fn pay(edit it: Joiner, at: Int, sent: Int?) -> List<Text> {
  send_both(edit it, at, "Pay 100 ", "to Ann", sent)
}

fn paid(sent: Int?) -> List<Text> { ["", "{customer}: Pay 100 to Ann{sent_note(sent)}"] }

const dropped: List<Text> = ["(dropped)", "(dropped)"]

// Leaves the reference in doubt, with "to Ann" still to come.
fn conflict(edit it: Joiner, at: Int) {
  expect send(edit it, at, 1, "Pay 100 ", customer) == ""
  expect send(edit it, at + 1000, 1, "Pay 9000 ", customer)
    == "{customer}: conflict(1) Pay 100 , lacks [2]"
  expect send(edit it, at + 2000, 2, "to Bob", customer) == "{customer}: doubtful Pay 9000 to Bob"
}

fn expect_a_doubtful_mix(edit it: Joiner, at: Int) {
  expect send(edit it, at, 2, "to Ann", customer) == ""
  expect send(edit it, at + 1000, 1, "Pay 5 ", customer) == "{customer}: doubtful Pay 5 to Ann"
}

test "after two bad stamps in a row, a single one doesn't repeat a payment" {
  var it = new_joiner()
  carrier = each(Carrier.all)
  sent = each(none, some(5000))
  at = each(86_400_000, 2000)
  stamp(edit it, carrier, [0, year, year + 60_000, 1000])
  expect pay(edit it, at, sent) == paid(sent)
  stamp(edit it, carrier, [year])
  expect pay(edit it, at + 30_000, sent) == dropped
  expect pay(edit it, at + 700_000, sent) == paid(sent)
}

test "after two bad stamps in a row, a single one doesn't lose a doubt" {
  var it = new_joiner()
  stamp(edit it, :short_message, [0, year, year + 60_000, 1000])
  conflict(edit it, 86_400_000)
  stamp(edit it, :expire, [year, 86_403_000])
  expect_a_doubtful_mix(edit it, 86_404_000)
}

test "after a step back, two bad stamps with a true one between don't repeat a payment" {
  var it = new_joiner()
  carrier = each(Carrier.all)
  sent = each(none, some(5000))
  stamp(edit it, carrier, [0])
  expect pay(edit it, 100_000, sent) == paid(sent)
  stamp(edit it, carrier, [160_000, 110_000, year, 150_000, year + 60_000])
  expect pay(edit it, 151_000, sent) == dropped
}

test "after a step back, two bad stamps with a true one between don't lose a doubt" {
  var it = new_joiner()
  carrier = each(Carrier.all)
  stamp(edit it, carrier, [0, 100_000, 160_000])
  conflict(edit it, 110_000)
  stamp(edit it, carrier, [year, 150_000, year + 60_000])
  expect_a_doubtful_mix(edit it, 151_000)
}

test "a time far in the future doesn't put a reference in doubt for good" {
  var it = new_joiner(brief)
  expect send(edit it, each(101, Int.max_value()), 1, "a1") == "" and it.flush().size == 1
  expect send(edit it, 0, 1, "b1") == "" and send(edit it, 0, 2, "b2") == "doubtful b1b2"
  expect send(edit it, 200, 1, "c1") == "" and send(edit it, 200, 2, "c2") == "c1c2"
}

test "one wild time doesn't stop later messages from joining or expiring" {
  var it = new_joiner(brief)
  expect send(edit it, each(Int.max_value(), Int.min_value()), 1, "x", "bob") == ""
  _ = it.expire(0)
  expect send(edit it, 0, 1, "a") == "" and send(edit it, 1, 2, "b") == "ab"
  expect send(edit it, 2, 1, "c") == "" and shown(it.expire(102)) == "expired c, lacks [2]"
}

test "another sender's part from far in the future doesn't make a mix whole" {
  var it = new_joiner(brief)
  expect send(edit it, 0, 1, "50 to ") == ""
  expect send(edit it, each(300, Int.max_value()), 1, "x", "bob") == "expired 50 to , lacks [2]"
  expect send(edit it, 90, 2, "Ali") == ""
    and send(edit it, 110, 1, "900 to ") == "doubtful 900 to Ali"
}

test "a time far in the future doesn't let a copy through" {
  var it = new_joiner(brief)
  expect send(edit it, 0, 1, "a", total: 1) == "a"
  expect it.expire(each(400, Int.max_value())).is_empty()
  expect send(edit it, 1, 1, "a", total: 1) == "(dropped)"
}

test "a part from far in the past doesn't cut the doubt short" {
  var it = new_joiner(brief)
  expect send(edit it, 9000, 1, "a1") == "" and send(edit it, 0, 1, "x1") == "expired a1, lacks [2]"
  expect send(edit it, 9090, 2, "a2") == "expired x1, lacks [2]"
  expect send(edit it, 9110, 1, "b1") == "doubtful b1a2"
}

test "a copy from far in the past doesn't cut the doubt short" {
  var it = new_joiner(brief)
  expect send(edit it, 9000, 1, "a1") == "" and it.expire(9100).size == 1
  expect send(edit it, 0, 1, "a1") == "(dropped)"
  expect send(edit it, 9110, 2, "a2") == "" and send(edit it, 9120, 1, "b1") == "doubtful b1a2"
}

test "cutting a doubt from far in the future leaves enough for the one that it replaced" {
  var it = new_joiner(brief)
  expect send(edit it, 100, 1, "a1") == ""
    and send(edit it, 9000, 1, "x1") == "expired a1, lacks [2]"
  expect send(edit it, 0, 1, "b1") == "expired x1, lacks [2]"
  expect send(edit it, 0, 2, "b2") == "doubtful b1b2"
  expect send(edit it, 199, 2, "a2") == "" and send(edit it, 199, 1, "c1") == "doubtful c1a2"
}
