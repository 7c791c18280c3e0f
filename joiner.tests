import ./core/sample_tables { sample_tables }
import ./core/wire { hex, seven_bit, sixteen_bit }

const settings = Settings { wait_ms: 100, remember_ms: 300 }

fn new_joiner() -> Joiner { Joiner(settings, sample_tables()) }

// Pushes user data that has a header.
fn Joiner.push_data(edit self, at: Int, sender: Str, scheme: u8, data: [u8]) -> Receipt {
  @push(Part {
    sender: sender.bytes,
    arrived_at_ms: at,
    coding_scheme: scheme,
    has_header: true,
    user_data: data,
  })
}

// Pushes a seven-bit part, and describes what came of it.
fn Joiner.send(
  edit self,
  at: Int,
  number: u8,
  text: Str,
  total: u8 = 2,
  sender: Str = "ann",
  reference: u8 = 7,
) -> Text {
  receipt = @push_data(at, sender, 0, seven_bit([0, 3, reference, total, number], text))
  shown(receipt.messages) + if receipt.is_retransmission { "(dropped)" } else { "" }
}

fn shown(messages: [Message]) -> Text {
  messages
    .map(message => match message.content {
      :whole(text) => text
      :doubtful(text) => "doubtful {text}"
      :incomplete(Incomplete { cause, gaps, fragments, guess }) => {
        text = fragments.map(run => run.text).join("|")
        "{cause} {text}, lacks {gaps.map(gap => Int(gap))}"
          + (guess.map(all => ", may be {all}") else "")
      }
    })
    .join("; ")
}

test "shuffled parts come out as one message" {
  var joiner = new_joiner()
  expect joiner.send(5, 3, "Wanjiku", total: 3) == "" and joiner.send(6, 1, "Send ", total: 3) == ""
  expect joiner.waiting() == 1

  receipt = joiner.push_data(7, "ann", 0, seven_bit(hex("0003070302"), "500 to "))
  content = Content.whole("Send 500 to Wanjiku")
  expect receipt.messages == [
    Message { sender: "ann", reference: 7, total: 3, began_at_ms: 5, content, sent_at_ms: none },
  ]
  expect joiner.waiting() == 0 and joiner.expire(1000).is_empty()
}

test "a message with no reference is returned each time that it comes" {
  var joiner = new_joiner()
  data = seven_bit([], "BAL")
  part = Part {
    sender: "ann".bytes,
    arrived_at_ms: 1,
    coding_scheme: 0,
    has_header: false,
    user_data: data,
  }

  message = Message {
    sender: "ann",
    reference: none,
    total: 1,
    began_at_ms: 1,
    content: :whole("BAL"),
    sent_at_ms: none,
  }

  for _ in 0..2 { expect joiner.push(part).messages == [message] }
}

test "senders who use the same reference are kept apart" {
  var joiner = new_joiner()
  expect joiner.send(0, 1, "a1") == "" and joiner.send(1, 2, "b2", sender: "bob") == ""
  expect joiner.send(2, 1, "b1", sender: "bob") == "b1b2" and joiner.send(3, 2, "a2") == "a1a2"
}

test "another reference, width, total or coding is another message" {
  var joiner = new_joiner()
  expect joiner.send(0, 1, "a") == ""
  for elements in ["0003080202", "080400070202", "0003070302"] {
    expect joiner.push_data(1, "ann", 0, seven_bit(hex(elements), "x")).messages.is_empty()
  }

  expect joiner.push_data(1, "ann", 8, sixteen_bit(hex("0003070202"), "\0x")).messages.is_empty()
  expect joiner.send(2, 2, "b") == "ab" and joiner.waiting() == 4
}

test "every bit of a wide reference counts, and is returned" {
  var joiner = new_joiner()
  other = u16(7 ^ (1 << each(0..16)))
  for (reference, number, text) in [(u16(7), 1, "a"), (other, 2, "y"), (other, 1, "x")] {
    elements = concat([[8, 4], reference.be_bytes(), [2, u8(number)]])
    messages = joiner.push_data(0, "ann", 0, seven_bit(elements, text)).messages
    expect messages.map(message => (message.reference, message.content))
      == if text == "x" { [(other, :whole("xy"))] } else { [] }
  }
}

test "a character that's split between parts comes out whole" {
  var joiner = new_joiner()
  expect joiner.send(0, 2, "e5") == "" and joiner.send(1, 1, "Pay \u{1b}") == "Pay €5"

  _ = joiner.push_data(2, "ann", 8, sixteen_bit(hex("0003090202"), hex("dcb0")))
  expect shown(joiner.push_data(3, "ann", 8, sixteen_bit(hex("0003090201"), hex("d83d"))).messages)
    == "💰"
}

test "a copy of a waiting part is dropped" {
  var joiner = new_joiner()
  expect joiner.send(0, 1, "a") == "" and joiner.send(1, 1, "a") == "(dropped)"
  expect joiner.send(2, 2, "b") == "ab"
}

test "a copy of a waiting part is dropped, even once that part is forgotten" {
  var joiner = Joiner(Settings { wait_ms: 100, remember_ms: 100 }, sample_tables())
  expect joiner.send(500, 1, "a", total: 3) == "" and joiner.send(401, 2, "b", total: 3) == ""
  expect joiner.send(550, 2, "b", total: 3) == "(dropped)"
  expect joiner.send(551, 3, "c", total: 3) == "abc"
}

test "a message that's sent again is dropped until it's forgotten" {
  var joiner = new_joiner()
  expect joiner.send(0, 1, "a") == "" and joiner.send(0, 2, "b") == "ab"
  expect joiner.send(299, 1, "a") == "(dropped)" and joiner.send(299, 2, "b") == "(dropped)"
  expect joiner.send(-5000, 1, "a") == "(dropped)" and joiner.waiting() == 0
  expect joiner.send(300, 1, "a") == "" and joiner.send(300, 2, "b") == "doubtful ab"
}

test "a copy of an old part isn't joined to the next message on its reference" {
  var joiner = new_joiner()
  expect joiner.send(0, 1, "50 to ") == "" and joiner.send(1, 2, "Ali") == "50 to Ali"
  expect joiner.send(2, 1, "900 to ") == ""
  expect joiner.send(3, 2, "Ali") == "(dropped)" and joiner.send(4, 1, "50 to ") == "(dropped)"
  expect joiner.send(5, 2, "Zawadi") == "doubtful 900 to Zawadi"
}

test "a reference is trusted again one wait after a copy was dropped" {
  var joiner = new_joiner()
  expect joiner.send(0, 1, "a") == "" and joiner.send(0, 2, "b") == "ab"
  expect joiner.send(50, 2, "b") == "(dropped)"
  expect joiner.send(150, 1, "c") == "" and joiner.send(150, 2, "d") == "cd"
}

test "a message that begins like the last one isn't made whole by the next" {
  var joiner = new_joiner()
  expect joiner.send(0, 1, "500 to ") == "" and joiner.send(0, 2, "Ali") == "500 to Ali"
  expect joiner.send(110, 1, "500 to ") == "(dropped)" and joiner.send(150, 2, "Baraka") == ""
  expect joiner.send(each(151, 249), 1, "9000 to ") == "doubtful 9000 to Baraka"
}

test "a conflict that's dropped as a copy doesn't make the waiting message whole" {
  var joiner = new_joiner()
  expect joiner.send(0, 1, "500 to ") == "" and joiner.send(0, 2, "Ali") == "500 to Ali"
  expect joiner.send(10, 1, "9000 to ") == ""
  expect joiner.send(20, 1, "500 to ") == "(dropped)"
  expect joiner.send(21, 2, "Baraka") == "doubtful 9000 to Baraka"
}

test "a message that ends like the last one is incomplete, with a guess" {
  var joiner = new_joiner()
  expect joiner.send(0, 1, "50 ") == "" and joiner.send(1, 2, "sent") == "50 sent"
  expect joiner.send(150, 1, "900 ") == "" and joiner.send(each(51, 249), 2, "sent") == "(dropped)"
  expect shown(joiner.expire(249)) == ""
  expect shown(joiner.expire(9999)) == "expired 900 , lacks [2], may be 900 sent"
}

test "there's no guess unless every gap had a copy dropped within the wait" {
  var joiner = new_joiner()
  for number in 1..=3 { _ = joiner.send(0, u8(number), "a", total: 3) }
  expect joiner.send(50, 2, "a", total: 3) == "(dropped)"
    and joiner.send(51, 3, "a", total: 3) == "(dropped)"
  expect joiner.send(150, 1, "b", total: 3) == ""
  expect shown(joiner.expire(250)) == "expired b, lacks [2, 3]"
}

test "there's no guess from a copy that's stamped a whole wait after the message began" {
  var joiner = new_joiner()
  expect joiner.send(0, 1, "50 ") == "" and joiner.send(0, 2, "sent") == "50 sent"
  expect joiner.send(200, 2, "sent") == "(dropped)" and joiner.send(100, 1, "900 ") == ""
  expect shown(joiner.expire(200)) == "expired 900 , lacks [2]"
}

test "a copy of an expired part is dropped" {
  var joiner = new_joiner()
  expect joiner.send(0, 1, "a") == ""
    and joiner.send(150, 1, "a") == "expired a, lacks [2](dropped)"
  expect joiner.waiting() == 0
}

test "a numbered message of one part is delivered once" {
  var joiner = new_joiner()
  expect joiner.send(0, 1, "a", total: 1) == "a" and joiner.send(1, 1, "a", total: 1) == "(dropped)"
  expect joiner.send(2, 1, "b", total: 1) == "b"
    and joiner.send(3, 1, "a", total: 1, sender: "bob") == "a"
}

test "a conflicting part returns the old message and begins a new one" {
  var joiner = new_joiner()
  expect joiner.send(0, 1, "Send 50") == ""
  expect joiner.send(60, 1, "Send 900") == "conflict(1) Send 50, lacks [2]"
  expect joiner.expire(159).is_empty()
  expect shown(joiner.expire(160)) == "expired Send 900, lacks [2]"
}

test "a part that could belong to either side of a conflict doesn't make a whole message" {
  var joiner = new_joiner()
  expect joiner.send(0, 1, "50 to ") == ""
  expect joiner.send(1, 1, "900 to ") == "conflict(1) 50 to , lacks [2]"
  expect joiner.send(2, 2, "Ali") == "doubtful 900 to Ali"
}

test "a part that comes after its message expired doesn't make the next one whole" {
  var joiner = new_joiner()
  expect joiner.send(0, 1, "50 to ") == "" and joiner.expire(each(100, 150)).size == 1
  expect joiner.send(199, 2, "Ali") == ""
    and joiner.send(250, 1, "900 to ") == "doubtful 900 to Ali"
}

test "a reference is trusted again one wait after its message expired" {
  var joiner = new_joiner()
  expect joiner.send(0, 1, "a") == "" and joiner.expire(each(100, 199)).size == 1
  expect joiner.send(199, 1, "x", sender: "bob") == ""
    and joiner.send(199, 2, "y", sender: "bob") == "xy"
  expect joiner.send(200, 1, "b") == "" and joiner.send(201, 2, "c") == "bc"
}

test "doubt lasts while a mix could be putting later messages out of step" {
  var joiner = new_joiner()
  expect joiner.send(0, 1, "a1") == "" and joiner.send(10, 1, "b1") == "conflict(1) a1, lacks [2]"
  expect joiner.send(90, 2, "a2") == "doubtful b1a2"
  expect joiner.send(105, 2, "b2") == "" and joiner.send(180, 1, "c1") == "doubtful c1b2"
  expect joiner.send(270, 2, "c2") == "" and joiner.send(300, 1, "d1") == "doubtful d1c2"
  expect joiner.send(400, 1, "e1") == "" and joiner.send(401, 2, "e2") == "e1e2"
}

test "a part that comes after a flush doesn't make the next message whole" {
  var joiner = new_joiner()
  expect joiner.send(0, 1, "a1") == "" and joiner.flush().size == 1
  expect joiner.send(1, 2, "a2") == "" and joiner.send(2, 1, "b1") == "doubtful b1a2"
}

test "a message that's stamped earlier doesn't cut the doubt short" {
  var joiner = new_joiner()
  expect joiner.send(0, 1, "a1") == "" and joiner.send(90, 1, "b1") == "conflict(1) a1, lacks [2]"
  expect joiner.send(50, 2, "a2") == "doubtful b1a2"
  expect joiner.send(189, 2, "b2") == "" and joiner.send(189, 1, "c1") == "doubtful c1b2"
}

test "a message that's completed by a part with an earlier stamp is doubted from its latest" {
  var joiner = new_joiner()
  expect joiner.send(0, 1, "a1") == "" and joiner.send(180, 1, "b1") == "expired a1, lacks [2]"
  expect joiner.send(90, 2, "a2") == "doubtful b1a2"
  expect joiner.send(279, 2, "b2") == "" and joiner.send(300, 1, "c1") == "doubtful c1b2"
}

test "a message that's ended by a conflict with an earlier stamp is doubted from its latest" {
  var joiner = new_joiner()
  expect joiner.send(100, 1, "a1") == "" and joiner.send(10, 1, "b1") == "conflict(1) a1, lacks [2]"
  expect joiner.send(10, 2, "b2") == "doubtful b1b2"
  expect joiner.send(199, 2, "a2") == "" and joiner.send(210, 1, "c1") == "doubtful c1a2"
}

test "a part that's stamped within the doubt counts, even if its message began after that" {
  var joiner = new_joiner()
  expect joiner.send(0, 1, "a1") == "" and joiner.send(1, 1, "b1") == "conflict(1) a1, lacks [2]"
  expect joiner.send(2, 2, "b2") == "doubtful b1b2"
  expect joiner.send(120, 1, "c1") == "" and joiner.send(50, 2, "a2") == "doubtful c1a2"
}

test "a message soon after a flush doesn't cut the doubt short" {
  var joiner = new_joiner()
  expect joiner.send(100, 1, "a1") == "" and joiner.flush().size == 1
  at = each(0, 100)
  expect joiner.send(at, 1, "b1") == "" and joiner.send(at, 2, "b2") == "doubtful b1b2"
  expect joiner.send(299, 2, "a2") == "" and joiner.send(299, 1, "c1") == "doubtful c1a2"
}

test "a message that a step back expired counts as ending when its wait ran out" {
  var joiner = new_joiner()
  expect joiner.send(500, 1, "a1") == "" and joiner.send(400, 1, "b1") == "expired a1, lacks [2]"
  expect joiner.send(400, 2, "b2") == "doubtful b1b2"
  expect joiner.send(699, 2, "a2") == "" and joiner.send(699, 1, "c1") == "doubtful c1a2"
}

test "a time far in the future doesn't put a reference in doubt for good" {
  var joiner = new_joiner()
  expect joiner.send(each(101, Int.max_value()), 1, "a1") == "" and joiner.flush().size == 1
  expect joiner.send(0, 1, "b1") == "" and joiner.send(0, 2, "b2") == "doubtful b1b2"
  expect joiner.send(200, 1, "c1") == "" and joiner.send(200, 2, "c2") == "c1c2"
}

test "the wait runs from the first part to arrive" {
  var joiner = new_joiner()
  expect joiner.send(0, 4, "d", total: 5) == "" and joiner.send(99, 2, "b", total: 5) == ""
  expect joiner.expire(99).is_empty()
  expect shown(joiner.expire(100)) == "expired b|d, lacks [1, 3, 5]"
}

test "a part that's too late isn't joined, even if expire wasn't called" {
  var joiner = new_joiner()
  expect joiner.send(0, 1, "a") == "" and joiner.send(100, 2, "b") == "expired a, lacks [2]"
}

test "times that step back are joined only within the wait" {
  var joiner = new_joiner()
  expect joiner.send(500, 1, "a") == "" and joiner.send(401, 2, "b") == "ab"
  expect joiner.send(500, 1, "c") == "" and joiner.send(400, 2, "d") == "expired c, lacks [2]"
}

test "a copy that's stamped up to a wait before the last call is still dropped" {
  var joiner = new_joiner()
  expect joiner.send(0, 1, "a", total: 1) == "a" and joiner.expire(each(300, 399)).is_empty()
  expect joiner.send(299, 1, "a", total: 1) == "(dropped)"
}

test "a part that's stamped up to a wait before the last call is still doubted" {
  var joiner = new_joiner()
  expect joiner.send(0, 1, "50 to ") == "" and joiner.expire(100).size == 1
  expect joiner.expire(each(200, 299)).is_empty()
  expect joiner.send(199, 2, "Ali") == ""
    and joiner.send(199, 1, "900 to ") == "doubtful 900 to Ali"
}

test "a message that's stamped up to a wait before the last call still gets its guess" {
  var joiner = new_joiner()
  expect joiner.send(0, 1, "50 ") == "" and joiner.send(0, 2, "sent") == "50 sent"
  expect joiner.send(1, 2, "sent") == "(dropped)" and joiner.expire(200).is_empty()
  expect joiner.send(100, 1, "900 ") == ""
  expect shown(joiner.expire(200)) == "expired 900 , lacks [2], may be 900 sent"
}

test "one wild time doesn't stop later messages from joining or expiring" {
  var joiner = new_joiner()
  expect joiner.send(each(Int.max_value(), Int.min_value()), 1, "x", sender: "bob") == ""
  _ = joiner.expire(0)
  expect joiner.send(0, 1, "a") == "" and joiner.send(1, 2, "b") == "ab"
  expect joiner.send(2, 1, "c") == "" and shown(joiner.expire(102)) == "expired c, lacks [2]"
}

test "another sender's part from far in the future doesn't make a mix whole" {
  var joiner = new_joiner()
  expect joiner.send(0, 1, "50 to ") == ""
  expect joiner.send(each(300, Int.max_value()), 1, "x", sender: "bob")
    == "expired 50 to , lacks [2]"
  expect joiner.send(90, 2, "Ali") == "" and joiner.send(110, 1, "900 to ") == "doubtful 900 to Ali"
}

test "a time far in the future doesn't let a copy through" {
  var joiner = new_joiner()
  expect joiner.send(0, 1, "a", total: 1) == "a"
  expect joiner.expire(each(400, Int.max_value())).is_empty()
  expect joiner.send(1, 1, "a", total: 1) == "(dropped)"
}

test "a part from far in the past doesn't cut the doubt short" {
  var joiner = new_joiner()
  expect joiner.send(9000, 1, "a1") == "" and joiner.send(0, 1, "x1") == "expired a1, lacks [2]"
  expect joiner.send(9090, 2, "a2") == "expired x1, lacks [2]"
  expect joiner.send(9110, 1, "b1") == "doubtful b1a2"
}

test "a copy from far in the past doesn't cut the doubt short" {
  var joiner = new_joiner()
  expect joiner.send(9000, 1, "a1") == "" and joiner.expire(9100).size == 1
  expect joiner.send(0, 1, "a1") == "(dropped)"
  expect joiner.send(9110, 2, "a2") == "" and joiner.send(9120, 1, "b1") == "doubtful b1a2"
}

test "cutting a doubt from far in the future leaves enough for the one that it replaced" {
  var joiner = new_joiner()
  expect joiner.send(100, 1, "a1") == "" and joiner.send(9000, 1, "x1") == "expired a1, lacks [2]"
  expect joiner.send(0, 1, "b1") == "expired x1, lacks [2]"
  expect joiner.send(0, 2, "b2") == "doubtful b1b2"
  expect joiner.send(199, 2, "a2") == "" and joiner.send(199, 1, "c1") == "doubtful c1a2"
}

test "flush returns what's waiting, oldest first" {
  var joiner = new_joiner()
  expect joiner.send(9, 1, "a") == "" and joiner.send(8, 2, "b", reference: 8) == ""
  expect shown(joiner.flush()) == "flushed b, lacks [1]; flushed a, lacks [2]"
  expect joiner.waiting() == 0
}

test "a part that's refused changes nothing" {
  var joiner = new_joiner()
  expect joiner.send(0, 1, "a") == ""
  expect joiner.send(999, 2, "b", sender: "") fails :no_sender
  expect joiner.send(999, 3, "b") fails :bad_number
  for shift in ["240109", "250109"] {
    expect joiner.push_data(
      999,
      "ann",
      0,
      seven_bit(hex("0003070202{shift}"), "b"),
    ) fails :unknown_language
  }

  expect joiner.send(1, 2, "b") == "ab"
}

// How many entries each of the joiner's stores holds.
fn Joiner.held(self) -> List<Int> {
  [@drafts.by_id.size, @timers.size, @accepted.size(), @in_doubt.size(), @dropped.size()]
}

test "memory stays level under a steady stream, and is all freed once that stops" {
  bad_time = each(none, some(0), some(Int.min_value()))
  var joiner = new_joiner()
  for now in 0..5000 {
    // Each sender leaves a waiting message, a remembered part and a dropped copy, and then a doubt.
    for _ in 0..2 { _ = joiner.send(now, 1, "a", sender: "{now}") }
    if now % 10 == 0 { _ = joiner.expire(bad_time else now) }

    expect joiner.held().all(count => count <= 2 * (settings.remember_ms + settings.wait_ms))
  }

  expect joiner.held().all(count => count >= settings.wait_ms)
  for now in 6000..6500 { _ = joiner.expire(now) }

  expect joiner.held() == [0, 0, 0, 0, 0]
}

test "memory stays level after bad stamps, and while they keep coming" {
  // These offsets from the true clock come again after each period.
  (period, offsets) = each<(Int, List<Int>)>(
    (5000, [1_000_000, 1_000_100]),
    (5000, [-1_000_000, -999_900]),
    (1, [1_000_000]),
    (2 * settings.wait_ms, [-1_000_000]),
  )

  var joiner = new_joiner()
  for now in 0..5000 {
    for _ in 0..2 { _ = joiner.send(now, 1, "a", sender: "{now}") }
    if now % period == 0 {
      for offset in offsets { _ = joiner.expire(now + offset) }
    }

    expect joiner.held().all(count => count <= 2 * (settings.remember_ms + settings.wait_ms))
  }

  for now in 6000..6500 { _ = joiner.expire(now) }

  expect joiner.held() == [0, 0, 0, 0, 0]
}

test "memory stays level with sent times too, and is all freed" {
  (senders, pace) = each((1, 0), (1, 1), (1, 100), (5000, 1))
  var joiner = Joiner(Settings { ..settings, spread_ms: 10 }, sample_tables())
  for now in 0..5000 {
    data = seven_bit([0, 3, 7, 2, if now % 3 == 0 { 2 } else { 1 }], "{now}")
    sender = "{now % senders}"
    _ = joiner.push(Part {
      sender: sender.bytes,
      arrived_at_ms: now,
      coding_scheme: 0,
      has_header: true,
      user_data: data,
      sent_at_ms: now * pace,
    })

    limit = 2 * (settings.remember_ms + settings.wait_ms)
    expect joiner.held().all(count => count <= limit)
    if now % 100 == 0 {
      expect joiner.history.parts.map((_, parts) => parts.size).sum() <= limit
    }
  }

  for now in 6000..6500 { _ = joiner.expire(now) }

  expect joiner.held() == [0, 0, 0, 0, 0] and joiner.history.parts.is_empty()
}

test "the shortest and the longest waits work" {
  wait_ms = each(1, Int.max_value())
  var joiner = Joiner(Settings { wait_ms, remember_ms: wait_ms }, sample_tables())
  at = each(Int.min_value(), 0, Int.max_value())
  expect joiner.send(at, 1, "a") == "" and joiner.send(at, 2, "b") == "ab"
  expect joiner.send(at, 2, "b") == "(dropped)" and joiner.send(at, 1, "c") == ""
  expect shown(joiner.flush()) == "flushed c, lacks [2], may be cb"
}

test "a setup that can't work is refused" {
  tables = sample_tables()
  expect Joiner(Settings { ..settings, wait_ms: each(0, -1) }, tables) fails :wait_not_positive
  expect Joiner(Settings { ..settings, remember_ms: 99 }, tables) fails :remember_less_than_wait
  expect Joiner(Settings { ..settings, spread_ms: -1 }, tables) fails :negative_spread
  expect Joiner(settings, []) fails :tables(:no_default)
}
