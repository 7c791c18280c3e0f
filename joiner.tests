import ./core/sample_tables { sample_tables }
import ./core/wire { hex, seven_bit }
import ./tests/calls { brief, new_joiner, outcome, push, send, shown }

test "shuffled parts come out as one message" {
  var it = new_joiner(brief)
  expect send(edit it, 5, 3, "Wanjiku", total: 3) == ""
    and send(edit it, 6, 1, "Send ", total: 3) == ""
  expect it.waiting() == 1

  receipt = push(edit it, 7, hex("0003070302"), "500 to ")
  content = Content.whole("Send 500 to Wanjiku")
  expect receipt.messages == [
    Message { sender: "ann", reference: 7, total: 3, began_at_ms: 5, content, sent_at_ms: none },
  ]
  expect it.waiting() == 0 and it.expire(1000).is_empty()
}

test "a message with no reference is returned each time that it comes" {
  var it = new_joiner(brief)
  data = seven_bit([], "BAL")
  part = Part {
    sender: "ann".bytes,
    arrived_at_ms: 1,
    coding_scheme: 0,
    has_header: false,
    user_data: data,
  }

  message = Message {
    sender: "ann",
    reference: none,
    total: 1,
    began_at_ms: 1,
    content: :whole("BAL"),
    sent_at_ms: none,
  }

  for _ in 0..2 { expect it.push(part).messages == [message] }
}

test "senders who use the same reference are kept apart" {
  var it = new_joiner(brief)
  expect send(edit it, 0, 1, "a1") == "" and send(edit it, 1, 2, "b2", "bob") == ""
  expect send(edit it, 2, 1, "b1", "bob") == "bob: b1b2" and send(edit it, 3, 2, "a2") == "a1a2"
}

test "another reference, width, total or coding is another message" {
  var it = new_joiner(brief)
  expect send(edit it, 0, 1, "a") == ""
  for elements in ["0003080202", "080400070202", "0003070302"] {
    expect push(edit it, 1, hex(elements), "x").messages.is_empty()
  }

  expect push(edit it, 1, hex("0003070202"), "\0x", is_sixteen_bit: true).messages.is_empty()
  expect send(edit it, 2, 2, "b") == "ab" and it.waiting() == 4
}

test "every bit of a wide reference counts, and is returned" {
  var it = new_joiner(brief)
  other = u16(7 ^ (1 << each(0..16)))
  for (reference, number, text) in [(u16(7), 1, "a"), (other, 2, "y"), (other, 1, "x")] {
    elements = concat([[8, 4], reference.be_bytes(), [2, u8(number)]])
    messages = push(edit it, 0, elements, text).messages
    expect messages.map(message => (message.reference, message.content))
      == if text == "x" { [(other, :whole("xy"))] } else { [] }
  }
}

test "a character that's split between parts comes out whole" {
  var it = new_joiner(brief)
  expect send(edit it, 0, 2, "e5") == "" and send(edit it, 1, 1, "Pay \u{1b}") == "Pay €5"

  _ = push(edit it, 2, hex("0003090202"), hex("dcb0"), is_sixteen_bit: true)
  expect outcome(push(edit it, 3, hex("0003090201"), hex("d83d"), is_sixteen_bit: true)) == "💰"
}

test "a copy of a waiting part is dropped" {
  var it = new_joiner(brief)
  expect send(edit it, 0, 1, "a") == "" and send(edit it, 1, 1, "a") == "(dropped)"
  expect send(edit it, 2, 2, "b") == "ab"
}

test "a copy of a waiting part is dropped, even once that part is forgotten" {
  var it = new_joiner(Settings { wait_ms: 100, remember_ms: 100 })
  expect send(edit it, 500, 1, "a", total: 3) == "" and send(edit it, 401, 2, "b", total: 3) == ""
  expect send(edit it, 550, 2, "b", total: 3) == "(dropped)"
  expect send(edit it, 551, 3, "c", total: 3) == "abc"
}

test "a message that's sent again is dropped until it's forgotten" {
  var it = new_joiner(brief)
  expect send(edit it, 0, 1, "a") == "" and send(edit it, 0, 2, "b") == "ab"
  expect send(edit it, 299, 1, "a") == "(dropped)" and send(edit it, 299, 2, "b") == "(dropped)"
  expect send(edit it, -5000, 1, "a") == "(dropped)" and it.waiting() == 0
  expect send(edit it, 300, 1, "a") == "" and send(edit it, 300, 2, "b") == "doubtful ab"
}

test "a copy of an old part isn't joined to the next message on its reference" {
  var it = new_joiner(brief)
  expect send(edit it, 0, 1, "50 to ") == "" and send(edit it, 1, 2, "Ali") == "50 to Ali"
  expect send(edit it, 2, 1, "900 to ") == ""
  expect send(edit it, 3, 2, "Ali") == "(dropped)" and send(edit it, 4, 1, "50 to ") == "(dropped)"
  expect send(edit it, 5, 2, "Zawadi") == "doubtful 900 to Zawadi"
}

test "a reference is trusted again one wait after a copy was dropped" {
  var it = new_joiner(brief)
  expect send(edit it, 0, 1, "a") == "" and send(edit it, 0, 2, "b") == "ab"
  expect send(edit it, 50, 2, "b") == "(dropped)"
  expect send(edit it, 150, 1, "c") == "" and send(edit it, 150, 2, "d") == "cd"
}

test "a message that begins like the last one isn't made whole by the next" {
  var it = new_joiner(brief)
  expect send(edit it, 0, 1, "500 to ") == "" and send(edit it, 0, 2, "Ali") == "500 to Ali"
  expect send(edit it, 110, 1, "500 to ") == "(dropped)" and send(edit it, 150, 2, "Baraka") == ""
  expect send(edit it, each(151, 249), 1, "9000 to ") == "doubtful 9000 to Baraka"
}

test "a conflict that's dropped as a copy doesn't make the waiting message whole" {
  var it = new_joiner(brief)
  expect send(edit it, 0, 1, "500 to ") == "" and send(edit it, 0, 2, "Ali") == "500 to Ali"
  expect send(edit it, 10, 1, "9000 to ") == ""
  expect send(edit it, 20, 1, "500 to ") == "(dropped)"
  expect send(edit it, 21, 2, "Baraka") == "doubtful 9000 to Baraka"
}

test "a message that ends like the last one is incomplete, with a guess" {
  var it = new_joiner(brief)
  expect send(edit it, 0, 1, "50 ") == "" and send(edit it, 1, 2, "sent") == "50 sent"
  expect send(edit it, 150, 1, "900 ") == ""
    and send(edit it, each(51, 249), 2, "sent") == "(dropped)"
  expect shown(it.expire(249)) == ""
  expect shown(it.expire(9999)) == "expired 900 , lacks [2], may be 900 sent"
}

test "there's no guess unless every gap had a copy dropped within the wait" {
  var it = new_joiner(brief)
  for number in 1..=3 { _ = send(edit it, 0, u8(number), "a", total: 3) }
  expect send(edit it, 50, 2, "a", total: 3) == "(dropped)"
    and send(edit it, 51, 3, "a", total: 3) == "(dropped)"
  expect send(edit it, 150, 1, "b", total: 3) == ""
  expect shown(it.expire(250)) == "expired b, lacks [2, 3]"
}

test "there's no guess from a copy that's stamped a whole wait after the message began" {
  var it = new_joiner(brief)
  expect send(edit it, 0, 1, "50 ") == "" and send(edit it, 0, 2, "sent") == "50 sent"
  expect send(edit it, 200, 2, "sent") == "(dropped)" and send(edit it, 100, 1, "900 ") == ""
  expect shown(it.expire(200)) == "expired 900 , lacks [2]"
}

test "a copy of an expired part is dropped" {
  var it = new_joiner(brief)
  expect send(edit it, 0, 1, "a") == ""
    and send(edit it, 150, 1, "a") == "expired a, lacks [2](dropped)"
  expect it.waiting() == 0
}

test "a numbered message of one part is delivered once" {
  var it = new_joiner(brief)
  expect send(edit it, 0, 1, "a", total: 1) == "a"
    and send(edit it, 1, 1, "a", total: 1) == "(dropped)"
  expect send(edit it, 2, 1, "b", total: 1) == "b"
    and send(edit it, 3, 1, "a", "bob", total: 1) == "bob: a"
}

test "a conflicting part returns the old message and begins a new one" {
  var it = new_joiner(brief)
  expect send(edit it, 0, 1, "Send 50") == ""
  expect send(edit it, 60, 1, "Send 900") == "conflict(1) Send 50, lacks [2]"
  expect it.expire(159).is_empty()
  expect shown(it.expire(160)) == "expired Send 900, lacks [2]"
}

test "a part that could belong to either side of a conflict doesn't make a whole message" {
  var it = new_joiner(brief)
  expect send(edit it, 0, 1, "50 to ") == ""
  expect send(edit it, 1, 1, "900 to ") == "conflict(1) 50 to , lacks [2]"
  expect send(edit it, 2, 2, "Ali") == "doubtful 900 to Ali"
}

test "a part that comes after its message expired doesn't make the next one whole" {
  var it = new_joiner(brief)
  expect send(edit it, 0, 1, "50 to ") == "" and it.expire(each(100, 150)).size == 1
  expect send(edit it, 199, 2, "Ali") == ""
    and send(edit it, 250, 1, "900 to ") == "doubtful 900 to Ali"
}

test "a reference is trusted again one wait after its message expired" {
  var it = new_joiner(brief)
  expect send(edit it, 0, 1, "a") == "" and it.expire(each(100, 199)).size == 1
  expect send(edit it, 199, 1, "x", "bob") == "" and send(edit it, 199, 2, "y", "bob") == "bob: xy"
  expect send(edit it, 200, 1, "b") == "" and send(edit it, 201, 2, "c") == "bc"
}

test "doubt lasts while a mix could be putting later messages out of step" {
  var it = new_joiner(brief)
  expect send(edit it, 0, 1, "a1") == ""
    and send(edit it, 10, 1, "b1") == "conflict(1) a1, lacks [2]"
  expect send(edit it, 90, 2, "a2") == "doubtful b1a2"
  expect send(edit it, 105, 2, "b2") == "" and send(edit it, 180, 1, "c1") == "doubtful c1b2"
  expect send(edit it, 270, 2, "c2") == "" and send(edit it, 300, 1, "d1") == "doubtful d1c2"
  expect send(edit it, 400, 1, "e1") == "" and send(edit it, 401, 2, "e2") == "e1e2"
}

test "a part that comes after a flush doesn't make the next message whole" {
  var it = new_joiner(brief)
  expect send(edit it, 0, 1, "a1") == "" and it.flush().size == 1
  expect send(edit it, 1, 2, "a2") == "" and send(edit it, 2, 1, "b1") == "doubtful b1a2"
}

test "a message that's stamped earlier doesn't cut the doubt short" {
  var it = new_joiner(brief)
  expect send(edit it, 0, 1, "a1") == ""
    and send(edit it, 90, 1, "b1") == "conflict(1) a1, lacks [2]"
  expect send(edit it, 50, 2, "a2") == "doubtful b1a2"
  expect send(edit it, 189, 2, "b2") == "" and send(edit it, 189, 1, "c1") == "doubtful c1b2"
}

test "a message that's completed by a part with an earlier stamp is doubted from its latest" {
  var it = new_joiner(brief)
  expect send(edit it, 0, 1, "a1") == "" and send(edit it, 180, 1, "b1") == "expired a1, lacks [2]"
  expect send(edit it, 90, 2, "a2") == "doubtful b1a2"
  expect send(edit it, 279, 2, "b2") == "" and send(edit it, 300, 1, "c1") == "doubtful c1b2"
}

test "a message that's ended by a conflict with an earlier stamp is doubted from its latest" {
  var it = new_joiner(brief)
  expect send(edit it, 100, 1, "a1") == ""
    and send(edit it, 10, 1, "b1") == "conflict(1) a1, lacks [2]"
  expect send(edit it, 10, 2, "b2") == "doubtful b1b2"
  expect send(edit it, 199, 2, "a2") == "" and send(edit it, 210, 1, "c1") == "doubtful c1a2"
}

test "a part that's stamped within the doubt counts, even if its message began after that" {
  var it = new_joiner(brief)
  expect send(edit it, 0, 1, "a1") == ""
    and send(edit it, 1, 1, "b1") == "conflict(1) a1, lacks [2]"
  expect send(edit it, 2, 2, "b2") == "doubtful b1b2"
  expect send(edit it, 120, 1, "c1") == "" and send(edit it, 50, 2, "a2") == "doubtful c1a2"
}

test "a message soon after a flush doesn't cut the doubt short" {
  var it = new_joiner(brief)
  expect send(edit it, 100, 1, "a1") == "" and it.flush().size == 1
  at = each(0, 100)
  expect send(edit it, at, 1, "b1") == "" and send(edit it, at, 2, "b2") == "doubtful b1b2"
  expect send(edit it, 299, 2, "a2") == "" and send(edit it, 299, 1, "c1") == "doubtful c1a2"
}

test "a message that a step back expired counts as ending when its wait ran out" {
  var it = new_joiner(brief)
  expect send(edit it, 500, 1, "a1") == ""
    and send(edit it, 400, 1, "b1") == "expired a1, lacks [2]"
  expect send(edit it, 400, 2, "b2") == "doubtful b1b2"
  expect send(edit it, 699, 2, "a2") == "" and send(edit it, 699, 1, "c1") == "doubtful c1a2"
}

test "a time far in the future doesn't put a reference in doubt for good" {
  var it = new_joiner(brief)
  expect send(edit it, each(101, Int.max_value()), 1, "a1") == "" and it.flush().size == 1
  expect send(edit it, 0, 1, "b1") == "" and send(edit it, 0, 2, "b2") == "doubtful b1b2"
  expect send(edit it, 200, 1, "c1") == "" and send(edit it, 200, 2, "c2") == "c1c2"
}

test "the wait runs from the first part to arrive" {
  var it = new_joiner(brief)
  expect send(edit it, 0, 4, "d", total: 5) == "" and send(edit it, 99, 2, "b", total: 5) == ""
  expect it.expire(99).is_empty()
  expect shown(it.expire(100)) == "expired b|d, lacks [1, 3, 5]"
}

test "a part that's too late isn't joined, even if expire wasn't called" {
  var it = new_joiner(brief)
  expect send(edit it, 0, 1, "a") == "" and send(edit it, 100, 2, "b") == "expired a, lacks [2]"
}

test "times that step back are joined only within the wait" {
  var it = new_joiner(brief)
  expect send(edit it, 500, 1, "a") == "" and send(edit it, 401, 2, "b") == "ab"
  expect send(edit it, 500, 1, "c") == "" and send(edit it, 400, 2, "d") == "expired c, lacks [2]"
}

test "a copy that's stamped up to a wait before the last call is still dropped" {
  var it = new_joiner(brief)
  expect send(edit it, 0, 1, "a", total: 1) == "a" and it.expire(each(300, 399)).is_empty()
  expect send(edit it, 299, 1, "a", total: 1) == "(dropped)"
}

test "a part that's stamped up to a wait before the last call is still doubted" {
  var it = new_joiner(brief)
  expect send(edit it, 0, 1, "50 to ") == "" and it.expire(100).size == 1
  expect it.expire(each(200, 299)).is_empty()
  expect send(edit it, 199, 2, "Ali") == ""
    and send(edit it, 199, 1, "900 to ") == "doubtful 900 to Ali"
}

test "a message that's stamped up to a wait before the last call still gets its guess" {
  var it = new_joiner(brief)
  expect send(edit it, 0, 1, "50 ") == "" and send(edit it, 0, 2, "sent") == "50 sent"
  expect send(edit it, 1, 2, "sent") == "(dropped)" and it.expire(200).is_empty()
  expect send(edit it, 100, 1, "900 ") == ""
  expect shown(it.expire(200)) == "expired 900 , lacks [2], may be 900 sent"
}

test "one wild time doesn't stop later messages from joining or expiring" {
  var it = new_joiner(brief)
  expect send(edit it, each(Int.max_value(), Int.min_value()), 1, "x", "bob") == ""
  _ = it.expire(0)
  expect send(edit it, 0, 1, "a") == "" and send(edit it, 1, 2, "b") == "ab"
  expect send(edit it, 2, 1, "c") == "" and shown(it.expire(102)) == "expired c, lacks [2]"
}

test "another sender's part from far in the future doesn't make a mix whole" {
  var it = new_joiner(brief)
  expect send(edit it, 0, 1, "50 to ") == ""
  expect send(edit it, each(300, Int.max_value()), 1, "x", "bob") == "expired 50 to , lacks [2]"
  expect send(edit it, 90, 2, "Ali") == ""
    and send(edit it, 110, 1, "900 to ") == "doubtful 900 to Ali"
}

test "a time far in the future doesn't let a copy through" {
  var it = new_joiner(brief)
  expect send(edit it, 0, 1, "a", total: 1) == "a"
  expect it.expire(each(400, Int.max_value())).is_empty()
  expect send(edit it, 1, 1, "a", total: 1) == "(dropped)"
}

test "a part from far in the past doesn't cut the doubt short" {
  var it = new_joiner(brief)
  expect send(edit it, 9000, 1, "a1") == "" and send(edit it, 0, 1, "x1") == "expired a1, lacks [2]"
  expect send(edit it, 9090, 2, "a2") == "expired x1, lacks [2]"
  expect send(edit it, 9110, 1, "b1") == "doubtful b1a2"
}

test "a copy from far in the past doesn't cut the doubt short" {
  var it = new_joiner(brief)
  expect send(edit it, 9000, 1, "a1") == "" and it.expire(9100).size == 1
  expect send(edit it, 0, 1, "a1") == "(dropped)"
  expect send(edit it, 9110, 2, "a2") == "" and send(edit it, 9120, 1, "b1") == "doubtful b1a2"
}

test "cutting a doubt from far in the future leaves enough for the one that it replaced" {
  var it = new_joiner(brief)
  expect send(edit it, 100, 1, "a1") == ""
    and send(edit it, 9000, 1, "x1") == "expired a1, lacks [2]"
  expect send(edit it, 0, 1, "b1") == "expired x1, lacks [2]"
  expect send(edit it, 0, 2, "b2") == "doubtful b1b2"
  expect send(edit it, 199, 2, "a2") == "" and send(edit it, 199, 1, "c1") == "doubtful c1a2"
}

test "flush returns what's waiting, oldest first" {
  var it = new_joiner(brief)
  expect send(edit it, 9, 1, "a") == "" and send(edit it, 8, 2, "b", reference: 8) == ""
  expect shown(it.flush()) == "flushed b, lacks [1]; flushed a, lacks [2]"
  expect it.waiting() == 0
}

test "a part that's refused changes nothing" {
  var it = new_joiner(brief)
  expect send(edit it, 0, 1, "a") == ""
  expect send(edit it, 999, 2, "b", "") fails :no_sender
  expect send(edit it, 999, 3, "b") fails :bad_number
  for shift in ["240109", "250109"] {
    expect push(edit it, 999, hex("0003070202{shift}"), "b") fails :unknown_language
  }

  expect send(edit it, 1, 2, "b") == "ab"
}

// How many entries each of the joiner's stores holds.
fn Joiner.held(self) -> List<Int> {
  [@drafts.by_id.size, @timers.size, @accepted.size(), @in_doubt.size(), @dropped.size()]
}

test "memory stays level under a steady stream, and is all freed once that stops" {
  bad_time = each(none, some(0), some(Int.min_value()))
  var it = new_joiner(brief)
  for now in 0..5000 {
    // Each sender leaves a waiting message, a remembered part and a dropped copy, and then a doubt.
    for _ in 0..2 { _ = send(edit it, now, 1, "a", "{now}") }
    if now % 10 == 0 { _ = it.expire(bad_time else now) }

    expect it.held().all(count => count <= 2 * (brief.remember_ms + brief.wait_ms))
  }

  expect it.held().all(count => count >= brief.wait_ms)
  for now in 6000..6500 { _ = it.expire(now) }

  expect it.held() == [0, 0, 0, 0, 0]
}

test "memory stays level after bad stamps, and while they keep coming" {
  // These offsets from the true clock come again after each period.
  (period, offsets) = each<(Int, List<Int>)>(
    (5000, [1_000_000, 1_000_100]),
    (5000, [-1_000_000, -999_900]),
    (1, [1_000_000]),
    (2 * brief.wait_ms, [-1_000_000]),
  )

  var it = new_joiner(brief)
  for now in 0..5000 {
    for _ in 0..2 { _ = send(edit it, now, 1, "a", "{now}") }
    if now % period == 0 {
      for offset in offsets { _ = it.expire(now + offset) }
    }

    expect it.held().all(count => count <= 2 * (brief.remember_ms + brief.wait_ms))
  }

  for now in 6000..6500 { _ = it.expire(now) }

  expect it.held() == [0, 0, 0, 0, 0]
}

test "memory stays level with sent times too, and is all freed" {
  (senders, pace) = each((1, 0), (1, 1), (1, 100), (5000, 1))
  var it = new_joiner(Settings { ..brief, spread_ms: 10 })
  for now in 0..5000 {
    number: u8 = if now % 3 == 0 { 2 } else { 1 }
    _ = send(edit it, now, number, "{now}", "{now % senders}", sent: now * pace)

    limit = 2 * (brief.remember_ms + brief.wait_ms)
    expect it.held().all(count => count <= limit)
    if now % 100 == 0 {
      expect it.history.parts.map((_, parts) => parts.size).sum() <= limit
    }
  }

  for now in 6000..6500 { _ = it.expire(now) }

  expect it.held() == [0, 0, 0, 0, 0] and it.history.parts.is_empty()
}

test "the shortest and the longest waits work" {
  wait_ms = each(1, Int.max_value())
  var it = new_joiner(Settings { wait_ms, remember_ms: wait_ms })
  at = each(Int.min_value(), 0, Int.max_value())
  expect send(edit it, at, 1, "a") == "" and send(edit it, at, 2, "b") == "ab"
  expect send(edit it, at, 2, "b") == "(dropped)" and send(edit it, at, 1, "c") == ""
  expect shown(it.flush()) == "flushed c, lacks [2], may be cb"
}

test "a setup that can't work is refused" {
  tables = sample_tables()
  expect Joiner(Settings { ..brief, wait_ms: each(0, -1) }, tables) fails :wait_not_positive
  expect Joiner(Settings { ..brief, remember_ms: 99 }, tables) fails :remember_less_than_wait
  expect Joiner(Settings { ..brief, spread_ms: -1 }, tables) fails :negative_spread
  expect Joiner(brief, []) fails :tables(:no_default)
}
