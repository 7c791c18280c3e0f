// Generated streams, checked against a plain model and against what must never happen.

import random
import ../joiner { Joiner, Message, Receipt, Settings }
import ./calls { new_joiner, push, sent_note }

const wait = 6
const remember = 15
const spread = 3
const settings = Settings { wait_ms: wait, remember_ms: remember, spread_ms: spread }
const kenyan = "+254712345678"

// What the parts of one message have in common. A phone is named by its number in full, with a +.
data Thread { sender: Text, reference: u16, is_wide: Bool, total: u8, is_sixteen_bit: Bool }

// As much of a thread as a returned message shows.
fn Thread.head(self) -> Text { "{@sender} {@reference} {@total}" }
fn Thread.name(self) -> Text { "{@head()} {@is_wide} {@is_sixteen_bit}" }

// A part whose text names all its other fields, apart from the times and the route. Turkish shows
// in one letter, which has the same septet in either language.
data Sent {
  at: Int,
  thread: Thread,
  number: u8,
  version: Int,
  is_turkish: Bool = false,
  sent_at: Int? = none,
  route: Int = 0,
}

const routes = 5

// The sender as this part's route writes it. A foreign number always has its country code, and one
// of nine digits in all has its + too.
fn Sent.written(self) -> Text {
  if @thread.sender.strip_prefix("+254") is some(national) {
    return ["+254", "254", "0", "", "00254"][@route] + national
  }

  digits = @thread.sender.strip_prefix("+") else return @thread.sender
  if digits.size == 9 { return @thread.sender }
  ["+", "", "00"][@route % 3] + digits
}

fn Sent.name(self) -> Text { "<{@thread.name()} {@number} v{@version}" }

fn Sent.text(self) -> Text {
  @name() + if @is_turkish { "ı>" } else { "ì>" }
}

fn Sent.codes(self) -> List<u8> {
  if not @thread.is_sixteen_bit { return concat([@name(), "\u{7}>"]) }

  var units = List<u16>(), bytes = List<u8>()
  units.extend_utf16(@text())
  for unit in units { bytes.put_be16(unit) }
  bytes
}

fn deliver(edit target: Joiner, sent: Sent) -> Receipt {
  deliver_codes(edit target, sent, sent.codes())
}

fn deliver_codes(edit target: Joiner, sent: Sent, codes: [u8]) -> Receipt {
  Thread { sender: _, reference, is_wide, total, is_sixteen_bit } = sent.thread
  [high, low] = reference.be_bytes()
  var elements: List<u8> = if is_wide { [8, 4, high, low] } else { [0, 3, low] }
  elements.extend([total, sent.number])
  if sent.is_turkish { elements.extend([0x25, 1, 1]) }

  push(edit target, sent.at, elements, codes, sent.written(), sent.sent_at, is_sixteen_bit)
}

// All the text that a message holds, with nothing in its gaps.
fn text_of(message: Message) -> Text {
  match message.content {
    :whole(text) | :doubtful(text) => text
    :incomplete(it) => it.fragments.map(run => run.text).join("")
  }
}

fn gaps_of(message: Message) -> List<u8> {
  if message.content is :incomplete(it) { it.gaps } else { [] }
}

fn any_thread(edit rng: random.Rng, sender: Str) -> Thread {
  is_wide = rng.below(2) == 0
  Thread {
    sender,
    reference: u16(rng.below(if is_wide and rng.below(2) == 0 { 65536 } else { 256 })),
    is_wide,
    total: u8(1 + rng.below(3)),
    is_sixteen_bit: rng.below(2) == 0,
  }
}

// Returns a thread that's easy to mistake for `thread`.
fn neighbor(edit rng: random.Rng, thread: Thread) -> Thread {
  bit = u16(1 << rng.below(if thread.is_wide { 16 } else { 8 }))
  lookalikes = if thread.sender == kenyan {
    ["+255712345678", "+254112345678", "+712345678"]
  } else {
    ["Ann", "anna", "ann "]
  }

  match rng.below(5) {
    0 => Thread { ..thread, sender: lookalikes[rng.below(3)] }
    1 => Thread { ..thread, total: thread.total % 3 + 1 }
    2 => Thread { ..thread, is_sixteen_bit: not thread.is_sixteen_bit }
    3 if thread.reference < 256 => Thread { ..thread, is_wide: not thread.is_wide }
    else => Thread { ..thread, reference: thread.reference ^ bit }
  }
}

// A stream has few threads, and each has few versions, so that parts often collide.
fn any_threads(edit rng: random.Rng, sender: Str = "ann") -> List<Thread> {
  first = any_thread(edit rng, sender)
  var threads: List<Thread> = [first, first]
  for _ in 0..1 + rng.below(5) { threads.push(neighbor(edit rng, first)) }

  threads
}

fn any_part(edit rng: random.Rng, threads: [Thread], at: Int) -> Sent {
  thread = threads[rng.below(threads.size)]
  number = u8(1 + rng.below(thread.total))
  route = rng.below(routes)
  Sent { at, thread, number, version: rng.below(3), is_turkish: rng.below(6) == 0, route }
}

// Returns a sent time for `timed_parts` parts in 4.
fn any_sent_time(edit rng: random.Rng, timed_parts: Int) -> Int? {
  if rng.below(4) < timed_parts { some(rng.below(4 * spread)) } else { none }
}

data Step { flushes_first: Bool, sent: Sent }

// Returns a stream whose clock wanders both ways, and now and then gives the least or the greatest
// time of all.
fn any_wild_stream(edit rng: random.Rng, threads: [Thread], timed_parts: Int) -> List<Step> {
  var steps = List<Step>(), now = 0
  for _ in 0..120 {
    now += rng.below(7) - 2
    at = match rng.below(40) {
      0 => Int.min_value()
      1 => Int.max_value()
      else => now
    }

    flushes_first = rng.below(40) == 0
    sent_at = any_sent_time(edit rng, timed_parts)
    steps.push(Step { flushes_first, sent: Sent { ..any_part(edit rng, threads, at), sent_at } })
  }

  steps
}

fn described(message: Message) -> Text {
  head = "{message.sender.utf8_lossy()} {message.reference else 999} {message.total} {message.began_at_ms}"
    + sent_note(message.sent_at_ms)
  text = text_of(message)
  match message.content {
    :whole(_) => "{head} whole {text}"
    :doubtful(_) => "{head} doubtful {text}"
    :incomplete(it) => "{head} {it.cause} {text} {it.gaps.map(gap => Int(gap))} {it.guess else ""}"
  }
}

// The model keeps its whole history in lists, and searches them.
data Waiting { parts: List<Sent>, is_in_doubt: Bool }

type Model {
  remember_ms: Int,
  spread_ms: Int = spread,
  waiting: List<Waiting> = [],  // In the order that their first parts were pushed.
  accepted: List<Sent> = [],
  dropped: List<Sent> = [],
  troubles: List<(Thread, Int)> = [],
  returned: List<(Int, Text)> = [],  // When each message began, and its description.
}

fn joined(parts: [Sent]) -> Text {
  parts.sorted_by(part => part.number).map(part => part.text()).join("")
}

fn is_same(a: Sent, b: Sent) -> Bool { a.text() == b.text() and a.sent_at == b.sent_at }

fn Model.could_join(self, a: Sent, b: Sent) -> Bool {
  a.thread == b.thread and match (a.sent_at, b.sent_at) {
    (none, none) => true
    (some(one), some(other)) => (one - other).abs() <= @spread_ms
    else => false
  }
}

fn Model.has_rival(self, parts: [Sent]) -> Bool {
  @accepted.any(other => {
    not parts.any(part => is_same(part, other))
      and parts.any(part => @could_join(part, other))
      and parts[0].at - other.at < @remember_ms
  })
}

fn Model.end(edit self, position: Int, cause: Str, now: Int) {
  Waiting { parts, is_in_doubt } = @waiting.remove(position)
  first = parts[0]
  head = "{first.written()} {first.thread.reference} {first.thread.total} {first.at}"
    + sent_note(parts.filter_map(part => part.sent_at).min())
  gaps = [1, 2, 3].filter(n => n <= first.thread.total and not parts.any(part => part.number == n))
  if first.sent_at is none and (is_in_doubt or not gaps.is_empty()) {
    for at in [now] + parts.map(part => part.at) { @troubles.push((first.thread, at)) }
  }

  if gaps.is_empty() {
    is_doubtful = if first.sent_at is none {
      is_in_doubt
    } else {
      parts.size > 1 and @has_rival(parts)
    }

    form = if is_doubtful { "doubtful" } else { "whole" }
    @returned.push((first.at, "{head} {form} {joined(parts)}"))
    return
  }

  var filled = copy parts
  for gap in gaps {
    if @dropped.last_where(part => part.thread == first.thread and part.number == gap)
        is some(part) {
      if (first.at - part.at).abs() < wait { filled.push(part) }
    }
  }

  guess = if first.sent_at is none and filled.size == first.thread.total {
    joined(filled)
  } else {
    ""
  }

  @returned.push((first.at, "{head} {cause} {joined(parts)} {gaps} {guess}"))
}

// Ends the messages whose wait is over by `now`, oldest first.
fn Model.expire(edit self, now: Int, cause: Str = "expired") {
  while @waiting.find_min_by(it => it.parts[0].at) is some(position) {
    deadline = @waiting[position].parts[0].at + wait
    if deadline > now { return }
    @end(position, cause, deadline)
  }
}

// Returns true for a retransmission.
fn Model.push(edit self, sent: Sent) -> Bool {
  @expire(sent.at)
  is_waiting = @waiting.any(it => it.parts.any(part => is_same(part, sent)))
  if is_waiting or @accepted.any(part => is_same(part, sent) and sent.at - part.at < @remember_ms) {
    if sent.sent_at is not none { return true }
    if not is_waiting and sent.thread.total > 1 { @troubles.push((sent.thread, sent.at)) }
    @dropped.push(sent)
    return true
  }

  @accepted.push(sent)
  var fit = @waiting.find_where(it => it.parts.all(part => @could_join(part, sent)))
  if fit is some(at) and @waiting[at].parts[0].at - sent.at >= wait {
    @end(at, "expired", @waiting[at].parts[0].at + wait)
    fit = none
  }

  if fit is some(at) and @waiting[at].parts.any(part => part.number == sent.number) {
    @end(at, "conflict({sent.number})", sent.at)
    fit = none
  }

  if fit is none { @waiting.push(Waiting { parts: [], is_in_doubt: false }) }

  position = fit else @waiting.size - 1
  @waiting[position].parts.push(sent)
  if @troubles.any(((thread, at)) => thread == sent.thread and sent.at - at < wait) {
    @waiting[position].is_in_doubt = true
  }

  if @waiting[position].parts.size == sent.thread.total { @end(position, "", sent.at) }
  false
}

type Pair { real: Joiner, model: Model }

fn Pair.new(remember_ms: Int, spread_ms: Int = spread) -> Pair {
  real = new_joiner(Settings { wait_ms: wait, remember_ms, spread_ms })
  Pair { real, model: Model { remember_ms, spread_ms } }
}

fn Pair.push(edit self, sent: Sent) {
  receipt = deliver(edit @real, sent)
  expect receipt.is_retransmission == @model.push(sent)
  @compare(receipt.messages)
}

fn Pair.expire(edit self, now: Int) {
  @model.expire(now)
  @compare(@real.expire(now))
}

fn Pair.flush(edit self) {
  @model.expire(Int.max_value(), "flushed")
  @compare(@real.flush())
}

// Messages that began together may come in any order.
fn Pair.compare(edit self, messages: [Message]) {
  expected = replace(edit @model.returned, [])
  expect messages.map(described).sorted() == expected.map(it => it.1).sorted()
  expect messages.map(message => message.began_at_ms) == expected.map(it => it.0)
  expect @real.waiting() == @model.waiting.size
}

// The model forgets nothing, so this also shows that no answer depends on what has been swept.
test "the joiner agrees with a plain model, while time steps back or briefly leaps" (seed: u64) {
  var rng = random.new(seed), clock = 0
  may_leap = each(false, true)
  timed_parts = each(0, 2, 4)  // How many parts in 4 have a sent time.
  spread_ms = [0, 1, spread][rng.below(3)]
  sent_times = 1 + rng.below(1 << rng.below(6))
  remember_ms = [wait, wait + 1, remember][rng.below(3)]
  var pair = Pair(remember_ms, spread_ms)
  threads = any_threads(edit rng, each("ann", kenyan))
  pace = 2 + rng.below(4)
  burst = 1 + rng.below(1 + timed_parts)
  largest_step_back = [0, 1, wait, wait][rng.below(4)]
  for _ in 0..120 {
    clock += rng.below(if rng.below(20) == 0 { 4 * wait } else { pace })
    now = clock - if rng.below(2) == 0 { rng.below(largest_step_back + 1) } else { 0 }
    match rng.below(40) {
      0 => pair.flush()
      1..=5 => pair.expire(now)
      6..=8 if may_leap => {
        ahead = clock + wait + 1 + rng.below(1 << rng.below(40))
        for _ in 0..1 + rng.below(4) { pair.expire(ahead + rng.below(wait)) }

        clock += 1
        pair.expire(clock)
      }
      else => {
        for _ in 0..1 + rng.below(burst) {
          sent_at = if rng.below(4) < timed_parts { some(rng.below(sent_times) - 2) } else { none }
          pair.push(Sent { ..any_part(edit rng, threads, now), sent_at })
        }
      }
    }
  }
}

// Gives a bad stamp to `expire`, or to a stranger's message of one part, whose words are new.
fn Pair.stamp(edit self, edit rng: random.Rng, at: Int) {
  if rng.below(2) == 0 { return @expire(at) }

  thread = Thread { sender: "MPESA", reference: 0, is_wide: false, total: 1, is_sixteen_bit: false }
  @push(Sent { at, thread, number: 1, version: @model.accepted.size })
}

// Returns a time that's more than a wait ahead of `clock`, and often near an earlier such time.
fn any_time_ahead(edit rng: random.Rng, clock: Int) -> Int {
  [clock + wait + 1, 1_000_000, 2_000_000][rng.below(3)] + rng.below(4 * wait)
}

// Each spell begins with stamps that may fool the joiner, when it has nothing to lose. The bad
// stamps after those are the ones that README.md says are survived.
test "bad stamps make nothing be forgotten, whatever ones came before" (seed: u64) {
  var rng = random.new(seed), clock = 0
  timed_parts = each(0, 2)  // How many parts in 4 have a sent time.
  remember_ms = [wait, remember][rng.below(2)]
  var pair = Pair(remember_ms)
  threads = any_threads(edit rng)
  for _ in 0..3 {
    for _ in 0..rng.below(6) { pair.stamp(edit rng, any_time_ahead(edit rng, clock)) }

    var last = clock, ahead = any_time_ahead(edit rng, clock)
    for step in 0..30 {
      now = if step == 0 { clock } else { clock + rng.below(2 * wait) - wait }
      clock = max(clock, now)
      if now != last { ahead = any_time_ahead(edit rng, clock) }
      last = now

      sent_at = any_sent_time(edit rng, timed_parts)
      pair.push(Sent { ..any_part(edit rng, threads, now), sent_at })
      for _ in 0..rng.below(4) {
        pair.stamp(edit rng, match rng.below(8) {
          0 => -1000
          1 => clock - wait - 1 - rng.below(100)
          else => ahead + rng.below(wait)
        })
      }
    }

    pair.flush()
    clock += remember + 6 * wait  // All has lapsed by then, and no stamp has given that time.
  }
}

test "whatever the clock does, each accepted part comes back once, in its own place" (seed: u64) {
  var rng = random.new(seed), real = new_joiner(settings)
  var accepted = List<Text>(), messages = List<Message>()
  timed_parts = each(0, 3)  // How many parts in 4 have a sent time.
  threads = any_threads(edit rng)
  for Step { flushes_first, sent } in any_wild_stream(edit rng, threads, timed_parts) {
    if flushes_first { messages.append(real.flush()) }

    receipt = deliver(edit real, sent)
    if not receipt.is_retransmission { accepted.push(sent.text()) }
    messages.append(receipt.messages)
  }

  messages.append(real.flush())
  var returned = List<Text>()
  for message in messages {
    text = text_of(message)
    gaps = gaps_of(message)
    expect (message.content is :incomplete(_)) == not gaps.is_empty()
    head = "{message.sender.utf8_lossy()} {message.reference else 999} {message.total}"
    numbers = [u8(1), 2, 3].filter(n => n <= message.total and not gaps.has(n))
    pieces = text.split('>').filter(piece => not piece.is_empty())
    expect pieces.size == numbers.size
    thread = threads.first_where(it => text.starts_with("<{it.name()} ")) else panic("never sent")
    expect thread.head() == head
    for i, piece in pieces {
      expect piece.starts_with("<{thread.name()} {numbers[i]} ")
      returned.push("{piece}>")
    }
  }

  expect returned.sorted() == accepted.sorted() and real.waiting() == 0
}

// The model can't follow a clock as wild as this, and leaves the order of ties open.
test "whatever the clock does, routes only change the form of a message's sender" (seed: u64) {
  var rng = random.new(seed), direct = new_joiner(settings), routed = new_joiner(settings)
  timed_parts = each(0, 3)  // How many parts in 4 have a sent time.
  threads = any_threads(edit rng, kenyan)
  for Step { flushes_first, sent } in any_wild_stream(edit rng, threads, timed_parts) {
    if flushes_first { expect_same_but_for_form(routed.flush(), direct.flush()) }

    receipt = deliver(edit routed, sent)
    expected = deliver(edit direct, Sent { ..sent, route: 0 })
    expect receipt.is_retransmission == expected.is_retransmission
    expect_same_but_for_form(receipt.messages, expected.messages)
  }

  expect_same_but_for_form(routed.flush(), direct.flush())
}

fn expect_same_but_for_form(messages: [Message], expected: [Message]) {
  expect messages.size == expected.size
  for i, message in messages {
    expect Message { ..message, sender: expected[i].sender } == expected[i]
    expect message.sender.last_items(9) == expected[i].sender.last_items(9)
  }
}

// Puts a character across each cut between parts: an escape and its septet, or a surrogate pair
// that's cut after one, two or three bytes.
fn Sent.codes_across_cuts(self) -> List<u8> {
  character: List<u8> = if @thread.is_sixteen_bit { [0xd8, 0x3d, 0xdc, 0xb0] } else { [0x1b, 0x65] }
  cut = 1 + @version % (character.size - 1)
  before = character[if @number > 1 { cut } else { character.size }..]
  after = character[..if @number < @thread.total { cut } else { 0 }]
  concat([before, @codes(), after])
}

// Each sender has one reference, and reuses it once its last message's parts have all had time to
// arrive. If the link is crowded, a retransmission may still land among the next message's parts.
test "a lossy, repeating, shuffled link delivers just what got through" (seed: u64) {
  var rng = random.new(seed), link = List<Sent>(), intact = List<Text>(), broken = 0
  is_crowded = each(true, false)
  for sender in ["ann", "bob", "cy"] {
    var start = rng.below(wait)
    usual = any_thread(edit rng, sender)
    for version in 0..8 {
      total = 2 + rng.below(2)
      var arrived = List<Sent>()
      for number in 1..=total {
        if rng.below(8) == 0 { continue }
        sent = Sent {
          at: start + rng.below(wait),
          thread: Thread { ..usual, total: u8(total) },
          number: u8(number),
          version,
          is_turkish: rng.below(2) == 0,
        }

        arrived.push(sent)
        if rng.below(2) == 0 {
          link.push(Sent { ..sent, at: sent.at + rng.below(remember) })
        }
      }

      if arrived.size == total {
        intact.push(
          arrived.map(sent => sent.text()).join(if usual.is_sixteen_bit { "💰" } else { "€" })
        )
      } else if arrived.size > 0 {
        broken += 1
      }

      start += if arrived.size == total { wait } else { 3 * wait }
      if not is_crowded { start += remember + wait }
      link.append(arrived)
    }
  }

  rng.shuffle(edit link)
  var real = new_joiner(settings)
  messages = link
      .sorted_by(sent => sent.at)
      .flat_map(sent => deliver_codes(edit real, sent, sent.codes_across_cuts()).messages)
    + real.flush()
  complete = messages.filter_map(message => match message.content {
    :whole(text) => copy text
    :doubtful(text) if is_crowded => copy text
    else => none
  })

  expect complete.sorted() == intact.sorted() and messages.size == intact.size + broken
}

// A part that's shared with an earlier message is dropped, which leaves a gap that the link didn't.
test "on a link that loses nothing, a whole message was sent, however alike they are" (seed: u64) {
  var rng = random.new(seed), real = new_joiner(settings), sent = List<Text>(), now = 0
  thread = any_thread(edit rng, "ann")
  versions = 2 + rng.below(8)
  for _ in 0..40 {
    start = now + rng.below(3 * wait)
    times = List.filled_by(thread.total, _ => start + rng.below(wait)).sorted()
    var numbers = List.filled_by(thread.total, i => u8(i + 1)), parts = List<Sent>()
    rng.shuffle(edit numbers)
    for i, at in times {
      parts.push(Sent { at, thread, number: numbers[i], version: rng.below(versions) })
    }

    sent.push(joined(parts))
    for part in parts {
      now = part.at
      for message in deliver(edit real, part).messages {
        if message.content is :whole(text) { expect sent.has(text) }
      }
    }
  }
}

// Watches for a whole message that holds a stray part of one that has already come back broken. Any
// two parts on a thread could be one message's, if they're stamped within a wait of each other.
type Lookout { pushed: List<Sent> = [], broken: List<Sent> = [] }

fn Lookout.has_stray(edit self, message: Message) -> Bool {
  text = text_of(message)
  parts = @pushed.filter(part => text.contains(part.text()))
  if message.content is not :whole(_) {
    @broken.append(parts)
    return false
  }

  parts.any(part => {
    @broken.any(other => other.thread == part.thread and (other.at - part.at).abs() < wait)
  })
}

test "no whole message holds a stray part of a broken one" (seed: u64) {
  bad_stamps = each(0, 4)  // How many calls in 40 are a part whose time is far out, either way.
  var rng = random.new(seed), real = new_joiner(settings), lookout = Lookout {}, clock = 0
  threads = any_threads(edit rng)
  pace = 2 + rng.below(wait)
  for version in 0..80 {
    clock += rng.below(pace)
    now = clock - rng.below(wait + 1)
    messages = match rng.below(40) {
      0 => real.flush()
      1..=3 => real.expire(now)
      roll if roll >= 40 - bad_stamps => {
        at = clock + [-1000, 1000][rng.below(2)] * (version + 1)
        clock += 1
        deliver(edit real, Sent { ..any_part(edit rng, threads, at), version }).messages
          + real.expire(clock)
      }
      else => {
        sent = Sent { ..any_part(edit rng, threads, now), version }
        lookout.pushed.push(sent)
        deliver(edit real, sent).messages
      }
    }

    for message in messages { expect not lookout.has_stray(message) }
  }
}

// Each message has a slot of sent times to itself, so a returned sent time shows which one it is.
// The slots have nothing to do with the order of arrival.
test "messages that are sent far enough apart never mix, however alike they are" (seed: u64) {
  runs_forward = each(true, false)
  var rng = random.new(seed), link = List<Sent>(), arrivals = List<List<Sent>>()
  thread = Thread { ..any_thread(edit rng, "ann"), total: u8(2 + rng.below(2)) }
  slot_size = 2 * spread + 1
  period = 1 + rng.below(10 * wait)
  versions = 1 + rng.below(3)
  for slot in 0..20 {
    start = rng.below(period)
    var arrived = List<Sent>()
    for number in 1..=thread.total {
      if rng.below(8) == 0 { continue }
      at = start + rng.below(if rng.below(8) == 0 { 3 * wait } else { wait })
      sent_at = slot * slot_size + rng.below(spread + 1)
      sent = Sent { at, thread, number, version: rng.below(versions), sent_at }
      arrived.push(sent)
      if rng.below(2) == 0 { link.push(Sent { ..sent, at: at + rng.below(remember) }) }
    }

    link.extend(arrived)
    arrivals.push(arrived)
  }

  rng.shuffle(edit link)
  if runs_forward { link.sort_by(sent => sent.at) }

  var real = new_joiner(settings), whole = List<Int>()
  for message in link.flat_map(sent => deliver(edit real, sent).messages) + real.flush() {
    sent_at = message.sent_at_ms else panic("its parts had sent times")
    expect message.content is not :doubtful(_)  // It has no rival.

    gaps = gaps_of(message)
    parts = arrivals[sent_at / slot_size].filter(part => not gaps.has(part.number))
    expect text_of(message) == joined(parts) and parts.size + gaps.size == thread.total
    expect sent_at == parts.filter_map(part => part.sent_at).min()
    if gaps.is_empty() { whole.push(sent_at / slot_size) }
  }

  if not runs_forward { return }
  for slot, parts in arrivals {
    is_prompt = parts.all(a => parts.all(b => a.at - b.at < wait))
    expect whole.count(it => it == slot)
      == if parts.size == thread.total and is_prompt { 1 } else { 0 }
  }
}
