// The terms that the joiner's claims use. None of this is built.

part of joiner

spec fn has_gaps(message: Message) -> Bool {
  message.content is :incomplete(incomplete) and incomplete.gaps.size > 0
}

spec fn ended_by(message: Message, cause: Cause) -> Bool {
  has_gaps(message) and message.content is :incomplete(incomplete) and incomplete.cause == cause
}

spec fn is_oldest_first(messages: [Message]) -> Bool {
  every i in 0..messages.size, j in i + 1..messages.size {
    messages[i].began_at_ms <= messages[j].began_at_ms
  }
}

// The message tells the truth about the draft. This leaves out its cause and its guess.
spec fn reports(alphabet: Alphabet, message: Message, draft: Draft) -> Bool {
  is_complete = every number: u8 { not draft.lacks(number) }
  message.sender == draft.label.sender
    and message.reference == draft.label.reference
    and message.total == draft.label.total
    and message.began_at_ms == draft.began_at
    and match message.content {
      :whole(text) =>
        is_complete and not draft.is_in_doubt and text == draft.text_of(alphabet, draft.segments)
      :doubtful(text) =>
        is_complete and draft.is_in_doubt and text == draft.text_of(alphabet, draft.segments)
      :incomplete(incomplete) => not is_complete
        and (every number: u8 { incomplete.gaps.has(number) == draft.lacks(number) })
        and draft.is_cut_into(alphabet, incomplete.fragments)
    }
}

// `returned` has grown by one draft for each of the messages, which reports it. This is what ties
// that list to what the gateway really gets.
spec fn Joiner.accounts_for(self, before: Joiner, messages: [Message]) -> Bool {
  @returned.size == before.returned.size + messages.size
    and before.returned.is_prefix_of(@returned)
    and every i, message in messages {
      reports(@alphabet, message, @returned[before.returned.size + i])
    }
}

// How many messages have this part, among those that are waiting and those that were ever returned.
spec fn Joiner.copies_of(self, segment: Segment) -> Int {
  is_waiting = @drafts.get(segment.label) is some(draft) and draft.segments.has(segment)
  @returned.count(ended => ended.segments.has(segment)) + if is_waiting { 1 } else { 0 }
}

spec fn Joiner.is_due(self, draft: Draft, now: Int) -> Bool {
  draft.began_at + @settings.wait_ms <= now
}

// The draft under this label, unless its wait is over by `now`.
spec fn Joiner.waiting_at(self, label: Label, now: Int) -> Draft? {
  draft = try @drafts.get(label)
  if @is_due(draft, now) { none } else { draft }
}

// The messages are those of the drafts that were due by `now`, oldest first.
spec fn Joiner.gave_up(self, before: Joiner, messages: [Message], now: Int, cause: Cause) -> Bool {
  @accounts_for(before, messages)
    and (every _, draft in before.drafts {
      if before.is_due(draft, now) { @returned[before.returned.size..].has(draft) }
    })
    and (every i in before.returned.size..@returned.size {
      before.is_due(@returned[i], now) and before.drafts.get(@returned[i].label) == @returned[i]
    })
    and (every message in messages { ended_by(message, cause) })
    and is_oldest_first(messages)
}
