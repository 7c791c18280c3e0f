// Joins the parts of long text messages, for a gateway written in C. The gateway keeps the carrier
// link and the clock: it pushes each part, and calls `expire` now and then.

// A panic would end the gateway, so every index and sum has to be proved.
must only panic explicitly

part terms, laws

import ./core/alphabet { Alphabet, BadTables, Table }
import ./core/doubts { Doubts }
import ./core/draft { Draft, DraftId, Fragment, Label, Segment, are_sent_within }
import ./core/drafts { Drafts }
import ./core/history { History }
import ./core/senders { key_of }
import ./core/times { Deadline, SteadyClock, end_of_time, is_within }
import ./core/user_data { Body, Coding, Place, Refusal, UserData }

pub data Settings {
  // How long a message waits for its other parts, from when its first one arrives.
  wait_ms: Int,
  // How long after a part arrives a copy of it counts as a retransmission. It can't be less than
  // the wait.
  remember_ms: Int,
  // How far apart the sent times of one message's parts may be. It can't be negative.
  spread_ms: Int = 0,
}

pub type BadSetup =
  | wait_not_positive
  | remember_less_than_wait
  | tables(BadTables)
  | negative_spread

// A part as the carrier delivered it. The library copies what it keeps.
pub data Part {
  sender: [u8],        // A phone number matches its other forms, and any other sender just itself.
  arrived_at_ms: Int,  // This can be by any clock, so long as every call uses the same one.
  coding_scheme: u8,   // TP-DCS.
  has_header: Bool,    // TP-UDHI.
  user_data: [u8],     // The length byte TP-UDL, and then TP-UD.
  // When the carrier says that it was sent, which a retransmission has to repeat. This is by the
  // carrier's clock, and is never compared with an arrival time. If any route lacks these, pass
  // none at all, or a retransmission by another route is delivered again.
  sent_at_ms: Int? = none,
}

// Why a message stopped waiting for its parts.
pub type Cause =
  | expired
  | conflict(u8)  // A different version of this part arrived, and began a new message.
  | flushed

pub data Incomplete {
  cause: Cause,
  gaps: List<u8>,             // The numbers of the missing parts, in order.
  fragments: List<Fragment>,  // The text that did arrive, in order.
  // A part that's the same as one of an earlier message is dropped as a retransmission, although
  // two messages can begin or end alike. If such parts would fill every gap, this is the result.
  // Never act on it as if it were whole. A message with sent times has none.
  guess: Text?,
}

// Text is UTF-8, with no zero byte after it.
pub type Content =
  | whole(Text)
  // There's a part for every number, but they may come from two messages, since another one with
  // this reference could still have had parts on their way, or had one sent at about the same time.
  | doubtful(Text)
  | incomplete(Incomplete)

pub data Message {
  sender: List<u8>,  // As it was written on the first of its parts to be pushed.
  reference: u16?,   // A message that was sent in one piece has none.
  total: u8,         // How many parts it was sent in.
  began_at_ms: Int,  // When the first of them to be pushed arrived.
  content: Content,
  sent_at_ms: Int?,  // The earliest sent time of its parts, if they had them.
}

pub data Receipt {
  is_retransmission: Bool,  // If this is true, the part was dropped.
  messages: List<Message>,  // Those that had expired, and then those that the part ended.
}

// A timer isn't removed when its draft ends early, and is ignored when it comes up.
data Timer { began_at: Int, id: DraftId }

fn is_earlier(a: Timer, b: Timer) -> Bool { a.began_at < b.began_at }

pub type Joiner {
  settings: Settings,
  alphabet: Alphabet,
  clock: SteadyClock,  // This only decides when memory is freed.
  drafts: Drafts = Drafts.new(),
  next_serial: Int = 0,
  timers: Heap<Timer> = Heap(),
  accepted: History = History.new(),
  doubts: Doubts,
  // The draft behind each message with a reference that has ever been returned. Only proofs see it.
  returned: ProofOnly<List<Draft>> = proof_only([]),
}
  claim 0 < @settings.wait_ms <= @settings.remember_ms and @settings.spread_ms >= 0
  // Each new draft's serial number is above those of all that are waiting.
  claim every id, _ in @drafts.by_id {
    if id.serial is some(serial) { serial < @next_serial }
  }
  // No message holds two parts that were sent more than the spread apart.
  claim every _, draft in @drafts.by_id { is_sent_within(@settings.spread_ms, draft) }
  claim every draft in @returned { is_sent_within(@settings.spread_ms, draft) }
  // A message doesn't wait once it has all its parts.
  claim every _, draft in @drafts.by_id { 0 < draft.segments.size < draft.label.total }
  // Nor does it wait for ever.
  claim every id, draft in @drafts.by_id {
    @timers.items().has(Timer { began_at: draft.began_at, id })
  }
  // Its parts are remembered until after it began, so they aren't freed while it waits.
  claim every _, draft in @drafts.by_id {
    every segment in draft.segments {
      @accepted.until(segment) is some(until) and draft.began_at < until
    }
  }
  claim is_heap(@timers.items(), is_earlier)
  // So the other claims are about the settings and the tables that the gateway chose.
  claim every method {
    @settings == old @settings and identical(@alphabet, old @alphabet)
  }

// The tables are copied.
export fn Joiner.new(settings: Settings, tables: [Table]) -> Joiner fails BadSetup {
  claim if succeeds { result.settings == settings }

  if settings.wait_ms <= 0 { fail :wait_not_positive }
  if settings.remember_ms < settings.wait_ms { fail :remember_less_than_wait }
  if settings.spread_ms < 0 { fail :negative_spread }
  alphabet = Alphabet(tables) catch problem { fail :tables(problem) }
  Joiner {
    settings,
    alphabet,
    clock: SteadyClock(settings.wait_ms),
    doubts: Doubts(settings.wait_ms),
  }
}

// Takes one part, after expiring what was due when it arrived. A part that's refused changes
// nothing.
export fn Joiner.push(edit self, part: Part) -> Receipt fails Refusal {
  spec parsed = user_data.read(part.coding_scheme, part.has_header, part.user_data)
  spec arrival = part.arrived_at_ms

  // A part is refused just if it can't be read, or has no sender or no table.
  claim succeeds
    == (parsed succeeds and part.sender.size > 0 and @alphabet.knows(parsed.body.languages))
  claim if fails { identical(self, old self) }

  // A part never adds to or ends another sender's message, unless that was due to expire. The same
  // goes for a message with sent times if the part has none, and the other way round.
  claim every id, draft in old @drafts.by_id {
    (key_of(draft.sender) == key_of(part.sender)
        and draft.label.has_sent_times == (part.sent_at_ms is not none))
      or @deadline(draft.began_at) <= part.arrived_at_ms
      or @drafts.by_id.get(id) == draft
  }

  claim if succeeds {
    every message in result.messages {
      has_gaps(message) or key_of(message.sender) == key_of(part.sender)
    }
  }

  // A numbered part that isn't dropped joins the first message that it fits or begins one, and so
  // is in one more message than it was. Each message that stops waiting is in the receipt.
  claim if succeeds
      and parsed.place is not none
      and segment_of(part, parsed) is some(segment)
      and not result.is_retransmission {
    @accounts_for(old self, result.messages)
      and @gained(old self, segment)
      and every earlier: Draft? {
        if (old self).is_first_fit(earlier, segment, arrival) {
          @placed(old self, segment, part.sender, arrival, earlier, result.messages)
        }
      }
  }

  // Each message that was due is returned as expired.
  claim if succeeds {
    every _, draft in old @drafts.by_id {
      if @is_due(draft, arrival) {
        any message in result.messages {
          reports(@alphabet, message, draft) and ended_by(message, :expired)
        }
      }
    }
  }

  // A part is dropped just if the same one is remembered or still waiting. Otherwise it's
  // remembered from now on. Nothing else is, and nothing is forgotten early.
  claim if succeeds and segment_of(part, parsed) is some(segment) {
    result.is_retransmission == (old self).has_seen(segment, arrival)
      and (result.is_retransmission or @accepted.until(segment) == arrival + @settings.remember_ms)
  }

  claim if succeeds {
    every held: Segment {
      @keeps_memory(old self, held, arrival)
        or (held == segment_of(part, parsed) and not result.is_retransmission)
    }
  }

  // A part that's dropped adds to no message, and delivers none.
  claim if succeeds and result.is_retransmission {
    @gave_up(old self, result.messages, arrival, :expired)
  }

  // A short message comes back whole at once, after the messages that were due, unless it has a
  // sent time and is dropped.
  claim if succeeds and parsed.place is none and not result.is_retransmission {
    result.messages.last() is some(last)
      and reports_unnumbered(@alphabet, last, part, parsed)
      and @gave_up(old self, result.messages[..result.messages.size - 1], arrival, :expired)
  }

  claim if succeeds and segment_of(part, parsed) is none { not result.is_retransmission }

  data = user_data.read(part.coding_scheme, part.has_header, part.user_data)
  if part.sender.is_empty() { fail :no_sender }
  if not @alphabet.knows(data.body.languages) { fail :unknown_language }

  now = part.arrived_at_ms
  var messages = @expire(now)
  spec expired = messages

  // Expiring took just the drafts that were due, so the part meets what the claims say it does.
  prove every id: DraftId { @waiting_at(id, now) == (old self).waiting_at(id, now) }
  prove if segment_of(part, parsed) is some(segment) {
    @has_seen(segment, now) == (old self).has_seen(segment, now) and every earlier: Draft? {
      if (old self).is_first_fit(earlier, segment, now) { @is_first_fit(earlier, segment, now) }
    }
  }

  // Those drafts' messages stay in the receipt, whatever is added to it.
  prove every _, draft in old @drafts.by_id {
    if @is_due(draft, now) {
      any message in expired {
        reports(@alphabet, message, draft) and ended_by(message, :expired)
      }
    }
  }

  var is_retransmission = false
  if data.place is none {
    match @accept_short(part, data) {
      some(message) => messages.push(message)
      none => is_retransmission = true
    }
  } else {
    segment = Segment(part.sender, part.sent_at_ms, data)
    is_retransmission = @is_retransmission(segment, now)
    if is_retransmission {
      @doubts.note_copy(segment, now, @drafts)
    } else {
      messages.append(@accept(segment, part.sender, now))
    }
  }

  prove expired.is_prefix_of(messages)
  Receipt { is_retransmission, messages }
}

// Returns the messages whose wait is over, oldest first.
export fn Joiner.expire(edit self, now_ms: Int) -> List<Message> {
  // Just the messages that were due stop waiting, and each is returned once.
  claim @gave_up(old self, result, now_ms, :expired)

  claim every segment: Segment { @keeps_memory(old self, segment, now_ms) }

  messages = @give_up_until(now_ms, :expired)

  // The next call may be stamped up to a wait before this one, and has to find all that it needs.
  // No message that's still waiting began before that, so its rivals are kept too.
  earliest = i128(@clock.follow(now_ms)) - @settings.wait_ms
  @accepted.sweep(earliest)
  @doubts.sweep(earliest)
  messages
}

// Returns every message that's still waiting, oldest first. Call it before shutting down.
export fn Joiner.flush(edit self) -> List<Message> {
  // Nothing is left waiting, and each message that was is returned once. The first claim also ties
  // that to the count that the gateway sees.
  claim @waiting() == 0
  claim @gave_up(old self, result, end_of_time, :flushed)

  claim identical(@accepted, old @accepted)

  @give_up_until(end_of_time, :flushed)
}

// Returns how many messages are waiting for parts.
export fn Joiner.waiting(self) -> Int { @drafts.by_id.size }

fn Joiner.deadline(self, from: Int) -> Deadline { i128(from) + @settings.wait_ms }

fn Joiner.give_up_until(edit self, now: Deadline, cause: Cause) -> List<Message> {
  claim @gave_up(old self, result, now, cause)

  spec start = self
  var messages = List<Message>()
  while @timers.peek() is some(next) and @deadline(next.began_at) <= now {
    invariant @accounts_for(start, messages)
    invariant every segment: Segment { @copies_of(segment) == start.copies_of(segment) }
    invariant every id: DraftId {
      @drafts.by_id.get(id) == start.drafts.by_id.get(id)
        or (not @drafts.by_id.has(id) and start.waiting_at(id, now) is none)
    }

    invariant every id, draft in start.drafts.by_id {
      @drafts.by_id.has(id) or @returned[start.returned.size..].has(draft)
    }

    invariant every i in start.returned.size..@returned.size {
      start.is_due(@returned[i], now) and start.drafts.by_id.get(@returned[i].id()) == @returned[i]
    }

    invariant every message in messages { ended_by(message, cause) }
    invariant every message in messages {
      every timer in @timers.items() { message.began_at_ms <= timer.began_at }
    }

    invariant is_oldest_first(messages)
    decreases @timers.size

    draft = @pop_timer() else continue
    messages.push(@give_up(draft, cause, @deadline(draft.began_at)))
  }

  proof heap_root_is_minimum(@timers.items(), is_earlier)
  messages
}

// Removes the earliest timer, and returns its draft if that was still waiting.
fn Joiner.pop_timer(edit self) -> Draft? {
  claim @timers.size == max(old @timers.size - 1, 0)
  claim every timer in @timers.items() { (old @timers).items().has(timer) }
  claim if result is some(draft) {
    (old @drafts).by_id.get(draft.id()) == draft
      and (old @timers).peek()?.began_at == draft.began_at
      and every timer in @timers.items() { draft.began_at <= timer.began_at }
  }

  claim every id: DraftId {
    @drafts.by_id.get(id) == if result?.id() == id { none } else { (old @drafts).by_id.get(id) }
  }

  timer = try @timers.pop(is_earlier)
  if @drafts.by_id.get(timer.id)?.began_at != timer.began_at { return none }
  @drafts.remove(timer.id)
}

// If times have stepped back, a draft can outlast the memory of its own parts. They aren't freed
// while it waits, so a new part needs no search of the drafts.
fn Joiner.is_retransmission(self, segment: Segment, now: Int) -> Bool {
  proved require every _, draft in @drafts.by_id { not @is_due(draft, now) }
  claim result == @has_seen(segment, now)

  until = @accepted.until(segment) else return false
  now < until or @drafts.hold(segment, @settings.spread_ms)
}

// Returns a short message, which is whole at once and needs no draft, or none if it's a copy.
fn Joiner.accept_short(edit self, part: Part, take data: UserData) -> Message? {
  proved require data.place is none
  proved require every _, draft in @drafts.by_id { not @is_due(draft, part.arrived_at_ms) }

  // With no sent time, there's no telling a retransmission from the same words sent twice.
  if part.sent_at_ms is none { return @short_message(part, data.coding, take data.body) }

  now = part.arrived_at_ms
  segment = Segment(part.sender, part.sent_at_ms, data)
  if @is_retransmission(segment, now) { return none }
  @accepted.remember(segment, i128(now) + @settings.remember_ms)

  // This timer ends nothing, but messages that began together would expire in another order if the
  // heap didn't hold it.
  Segment { label, sent_at: _, number: _, body } = take segment
  coding = label.coding
  @timers.push(Timer { began_at: now, id: DraftId { label, serial: none } }, is_earlier)
  @short_message(part, coding, body)
}

fn Joiner.short_message(self, part: Part, coding: Coding, take body: Body) -> Message {
  Message {
    sender: part.sender,
    reference: none,
    total: 1,
    began_at_ms: part.arrived_at_ms,
    content: :whole(@alphabet.decode(coding, [body])),
    sent_at_ms: part.sent_at_ms,
  }
}

// Returns why `draft` has to end, if a part with this number and time begins a new message.
fn reason_to_end(draft: Draft, number: u8, now: Int, wait: Int) -> Cause? {
  if not is_within(wait, draft.began_at, now) { return :expired }  // The clock has stepped back.
  if draft.has(number) { :conflict(number) } else { none }
}

fn Joiner.accept(edit self, take segment: Segment, sender: [u8], now: Int) -> List<Message> {
  proved require key_of(sender) == segment.label.sender_key
  proved require every _, draft in @drafts.by_id { not @is_due(draft, now) }
  proved require not @has_seen(segment, now)

  claim every id, draft in old @drafts.by_id {
    id.label == segment.label or @drafts.by_id.get(id) == draft
  }

  claim every message in result { key_of(message.sender) == segment.label.sender_key }
  claim @accounts_for(old self, result) and @gained(old self, old segment)
  claim every earlier: Draft? {
    if (old self).is_first_fit(earlier, old segment, now) {
      @placed(old self, old segment, sender, now, earlier, result)
    }
  }

  claim @accepted.until(old segment) == now + @settings.remember_ms
  claim every other: Segment {
    other == old segment or @accepted.until(other) == (old @accepted).until(other)
  }

  // The rest say more than `placed`, which leaves open what else is among the messages. A part ends
  // at most one, and that's only complete if each of its other parts was waiting.
  claim result.size <= 1
  claim every earlier: Draft? {
    if (old self).is_first_fit(earlier, old segment, now)
        and result.any(message => not has_gaps(message)) {
      every number: u8 {
        not 1 <= number <= segment.label.total
          or number == segment.number
          or (earlier is some(draft) and draft.has(number))
      }
    }
  }

  // Nor does `placed` say when a message with sent times is doubtful. A single part never is.
  claim if segment.label.total == 1 and segment.label.has_sent_times {
    result.size == 1 and result[0].content is :whole(_)
  }

  var messages = List<Message>()
  var found = @drafts.remove_first_fit(segment, @settings.spread_ms)
  prove every earlier: Draft? {
    if (old self).is_first_fit(earlier, segment, now) { earlier == found }
  }

  if found is some(earlier)
      and reason_to_end(earlier, segment.number, now, @settings.wait_ms) is some(cause) {
    ended_at: Deadline = if cause is :expired { @deadline(earlier.began_at) } else { now }
    messages.push(@give_up(earlier, cause, ended_at))
    found = none
  }

  @accepted.remember(segment, i128(now) + @settings.remember_ms)
  prove every _, other in @drafts.by_id {
    every held in other.segments { @accepted.until(held) is some(end) and other.began_at < end }
  }

  var draft = found else @begin(segment, sender, now)
  prove every held: Segment {
    @copies_of(held) + (if draft.segments.has(held) { 1 } else { 0 }) == (old self).copies_of(held)
  }

  prove not draft.segments.has(segment)
  if @doubts.cover(segment.label, now) { draft.doubt() }
  draft.add(segment, now)

  // The part fitted and came in time, so the draft still meets the joiner's claims.
  prove is_sent_within(@settings.spread_ms, draft)
  prove every held in draft.segments { @accepted.until(held) is some(end) and draft.began_at < end }

  if draft.is_complete() {
    if @accepted.has_rival(draft, @settings.spread_ms) { draft.doubt() }
    messages.push(@finish(draft))
  } else {
    @drafts.add(draft)
  }

  messages
}

// Returns an empty draft for this part.
fn Joiner.begin(edit self, segment: Segment, sender: [u8], now: Int) -> Draft {
  proved require key_of(sender) == segment.label.sender_key

  serial: Int? = if segment.label.has_sent_times { @next_serial } else { none }
  draft = Draft(segment.label, sender, now, serial)
  @next_serial += 1
  @timers.push(Timer { began_at: now, id: draft.id() }, is_earlier)
  draft
}

fn Joiner.finish(edit self, draft: Draft) -> Message {
  proved require draft.is_complete(), is_sent_within(@settings.spread_ms, draft)

  claim reports(@alphabet, result, draft) and @returned == old @returned + [draft]

  @returned = proof_only(@returned + [draft])
  text = draft.text(@alphabet)
  if not draft.is_in_doubt { return message_of(draft, :whole(text)) }

  @doubts.note_doubtful(draft)
  message_of(draft, :doubtful(text))
}

fn Joiner.give_up(edit self, draft: Draft, cause: Cause, ended_at: Deadline) -> Message {
  proved require not draft.is_complete(), is_sent_within(@settings.spread_ms, draft)

  claim reports(@alphabet, result, draft) and @returned == old @returned + [draft]
  claim ended_by(result, cause)

  @returned = proof_only(@returned + [draft])
  @doubts.note_incomplete(draft, ended_at)
  fragments = draft.fragments(@alphabet)
  guess = @doubts.guess(draft, @alphabet)
  message_of(draft, :incomplete(Incomplete { cause, gaps: draft.gaps(), fragments, guess }))
}

fn message_of(draft: Draft, take content: Content) -> Message {
  Message {
    sender: draft.sender,
    reference: draft.label.reference,
    total: draft.label.total,
    began_at_ms: draft.began_at,
    content,
    sent_at_ms: draft.sent?.earliest,
  }
}
