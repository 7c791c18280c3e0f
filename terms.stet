// The terms that the joiner's claims use. None of this is built.

part of joiner

spec fn has_gaps(message: Message) -> Bool {
  message.content is :incomplete(incomplete) and incomplete.gaps.size > 0
}

spec fn ended_by(message: Message, cause: Cause) -> Bool {
  has_gaps(message) and message.content is :incomplete(incomplete) and incomplete.cause == cause
}

spec fn is_oldest_first(messages: [Message]) -> Bool {
  every i in 0..messages.size, j in i + 1..messages.size {
    messages[i].began_at_ms <= messages[j].began_at_ms
  }
}

spec fn is_sent_within(spread: Int, draft: Draft) -> Bool {
  every a in draft.segments, b in draft.segments { are_sent_within(spread, a, b) }
}

// The message tells the truth about the draft. This leaves out its cause, and the text of a guess.
spec fn reports(alphabet: Alphabet, message: Message, draft: Draft) -> Bool {
  is_complete = every number: u8 { not draft.lacks(number) }
  message.sender == draft.sender
    and message.reference == draft.label.reference
    and message.total == draft.label.total
    and message.began_at_ms == draft.began_at
    and message.sent_at_ms == draft.sent?.earliest
    and match message.content {
      :whole(text) =>
        is_complete and not draft.is_in_doubt and text == draft.text_of(alphabet, draft.segments)
      :doubtful(text) =>
        is_complete and draft.is_in_doubt and text == draft.text_of(alphabet, draft.segments)
      :incomplete(incomplete) => not is_complete
        and not (draft.label.has_sent_times and incomplete.guess is not none)
        and (every number: u8 { incomplete.gaps.has(number) == draft.lacks(number) })
        and draft.is_cut_into(alphabet, incomplete.fragments)
    }
}

spec fn reports_unnumbered(
  alphabet: Alphabet,
  message: Message,
  part: Part,
  parsed: UserData,
) -> Bool {
  message.sender == part.sender
    and message.reference is none
    and message.total == 1
    and message.began_at_ms == part.arrived_at_ms
    and message.sent_at_ms == part.sent_at_ms
    and message.content is :whole(text)
    and text == alphabet.text_of(parsed.coding, [parsed.body])
}

// `returned` has grown by one draft for each of the messages, which reports it. This is what ties
// that list to what the gateway really gets.
spec fn Joiner.accounts_for(self, before: Joiner, messages: [Message]) -> Bool {
  @returned.size == before.returned.size + messages.size
    and before.returned.is_prefix_of(@returned)
    and every i, message in messages {
      reports(@alphabet, message, @returned[before.returned.size + i])
    }
}

// How many messages have this part, among those that are waiting and those that were ever returned.
spec fn Joiner.copies_of(self, segment: Segment) -> Int {
  @returned.count(ended => ended.segments.has(segment)) + @drafts.copies_of(segment)
}

// This part is in one more message than it was, and no other is gained or lost.
spec fn Joiner.gained(self, before: Joiner, segment: Segment) -> Bool {
  every held: Segment {
    @copies_of(held) == before.copies_of(held) + if held == segment { 1 } else { 0 }
  }
}

spec fn Joiner.is_due(self, draft: Draft, now: Int) -> Bool {
  draft.began_at + @settings.wait_ms <= now
}

// The draft with this id, unless its wait is over by `now`.
spec fn Joiner.waiting_at(self, id: DraftId, now: Int) -> Draft? {
  draft = try @drafts.by_id.get(id)
  if @is_due(draft, now) { none } else { draft }
}

// Just the drafts that were due by `now` have stopped waiting. The messages are theirs, one for
// each and oldest first, so no part is gained or lost.
spec fn Joiner.gave_up(self, before: Joiner, messages: [Message], now: Int, cause: Cause) -> Bool {
  @accounts_for(before, messages)
    and (every id: DraftId { @drafts.by_id.get(id) == before.waiting_at(id, now) })
    and (every segment: Segment { @copies_of(segment) == before.copies_of(segment) })
    and (every _, draft in before.drafts.by_id {
      if before.is_due(draft, now) { @returned[before.returned.size..].has(draft) }
    })
    and (every i in before.returned.size..@returned.size {
      before.is_due(@returned[i], now)
        and before.drafts.by_id.get(@returned[i].id()) == @returned[i]
    })
    and (every message in messages { ended_by(message, cause) })
    and is_oldest_first(messages)
}

// A part is known by its sender's key, its sent time and all that its header says. It isn't known
// again if it has neither a reference nor a sent time.
spec fn segment_of(part: Part, parsed: UserData) -> Segment? {
  UserData { coding, place, body } = parsed
  sender_key = key_of(part.sender)
  has_sent_times = part.sent_at_ms is not none
  some(Place { reference, is_wide, total, number }) = place else {
    label = Label { sender_key, reference: none, is_wide: false, total: 1, coding, has_sent_times }
    return Segment { label, sent_at: try part.sent_at_ms, number: 1, body }
  }

  label = Label { sender_key, reference, is_wide, total, coding, has_sent_times }
  Segment { label, sent_at: part.sent_at_ms, number, body }
}

// `found` is the first to have begun of the waiting drafts that the part fits, or none if it fits
// none. Just one value meets this.
spec fn Joiner.is_first_fit(self, found: Draft?, segment: Segment, now: Int) -> Bool {
  spread = @settings.spread_ms
  (if found is some(first) {
    @waiting_at(first.id(), now) == first and first.fits(segment, spread)
  } else {
    true
  })
    and every _, draft in @drafts.by_id {
      @is_due(draft, now)
        or not draft.fits(segment, spread)
        or (found is some(first) and (first.serial else 0) <= (draft.serial else 0))
    }
}

// The id that a draft would get if this part began one.
spec fn Joiner.next_id(self, segment: Segment) -> DraftId {
  DraftId {
    label: segment.label,
    serial: if segment.label.has_sent_times { @next_serial } else { none },
  }
}

// The part was added to `earlier`, the draft that it went to, if there's room and time for it
// there. Otherwise it ended `earlier`, and began a new draft. No other draft is disturbed.
spec fn Joiner.placed(
  self,
  start: Joiner,
  segment: Segment,
  sender: [u8],
  now: Int,
  earlier: Draft?,
  messages: [Message],
) -> Bool {
  joined = if earlier is some(it) and @cause_of_end(it, segment, now) is none {
    earlier
  } else {
    none
  }

  id = joined?.id() else start.next_id(segment)
  draft = @waiting_or_completed(id, messages) else return false

  @left_the_rest(start, id, earlier?.id(), now)
    and @is_doubted_rightly(draft, joined, segment.label, now)
    and match joined {
      some(before) => has_grown_by(segment, before, draft)
      none => is_begun_by(segment, sender, now, draft) and @ended(earlier, segment, now, messages)
    }
}

// Why a part can't be added to the draft that it goes to, or none if it can.
spec fn Joiner.cause_of_end(self, draft: Draft, segment: Segment, now: Int) -> Cause? {
  if (draft.began_at - now).abs() >= @settings.wait_ms { return :expired }
  if draft.has(segment.number) { :conflict(segment.number) } else { none }
}

// The draft with this id if it's waiting, or else the last to be returned, if that was complete.
spec fn Joiner.waiting_or_completed(self, id: DraftId, messages: [Message]) -> Draft? {
  if @drafts.by_id.get(id) is some(waiting) { return waiting }

  draft = try @returned.last()
  last = try messages.last()
  if reports(@alphabet, last, draft) and not has_gaps(last) { draft } else { none }
}

// Apart from the draft that `took` the part, just the one that it `met` and those that were due
// have stopped waiting, and the others haven't changed.
spec fn Joiner.left_the_rest(self, start: Joiner, took: DraftId, met: DraftId?, now: Int) -> Bool {
  every id: DraftId {
    id == took or @drafts.by_id.get(id) == if met == id { none } else { start.waiting_at(id, now) }
  }
}

// Without sent times, a draft is in doubt just if it was `before`, or its reference now is.
spec fn Joiner.is_doubted_rightly(
  self,
  draft: Draft,
  before: Draft?,
  label: Label,
  now: Int,
) -> Bool {
  label.has_sent_times
    or draft.is_in_doubt == (before?.is_in_doubt == true or @doubts.cover(label, now))
}

// The draft has gained just this part, and keeps its form of the sender and its start.
spec fn has_grown_by(segment: Segment, before: Draft, draft: Draft) -> Bool {
  draft.sender == before.sender and draft.began_at == before.began_at and every held: Segment {
    draft.segments.has(held) == (before.segments.has(held) or held == segment)
  }
}

spec fn is_begun_by(segment: Segment, sender: [u8], now: Int, draft: Draft) -> Bool {
  draft.sender == sender and draft.began_at == now and draft.segments == [segment]
}

// The draft that couldn't take the part, if there was one, is among the messages, with the reason.
spec fn Joiner.ended(
  self,
  earlier: Draft?,
  segment: Segment,
  now: Int,
  messages: [Message],
) -> Bool {
  some(draft) = earlier else return true
  cause = @cause_of_end(draft, segment, now) else return false
  any message in messages {
    reports(@alphabet, message, draft) and ended_by(message, cause)
  }
}

// The same part is remembered, or is in a message that's still waiting.
spec fn Joiner.has_seen(self, segment: Segment, now: Int) -> Bool {
  (@accepted.until(segment) is some(until) and now < until)
    or any _, draft in @drafts.by_id { not @is_due(draft, now) and draft.segments.has(segment) }
}

// A part is remembered for as long as it was, unless that ended a whole wait before `now`.
spec fn Joiner.keeps_memory(self, before: Joiner, segment: Segment, now: Int) -> Bool {
  some(until) = before.accepted.until(segment) else return @accepted.until(segment) is none
  @accepted.until(segment) == until
    or (@accepted.until(segment) is none and until + @settings.wait_ms <= now)
}
