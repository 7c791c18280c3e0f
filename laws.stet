// The rules that span many calls. Each function makes the real calls, in any order that a gateway
// could, and is proved to return true. Nothing calls them, so they aren't in the library.

part of joiner

pub type Call = push(Part) | expire(Int) | flush

spec fn Call.is_before(self, limit: Int) -> Bool {
  match self {
    :push(part) => part.arrived_at_ms < limit
    :expire(now) => now < limit
    :flush => true
  }
}

// Once a part with a reference or a sent time is accepted, a copy that's stamped less than
// `remember_ms` later is dropped, and completes no message. Any calls may come in between, unless
// one is stamped a whole wait after that time ran out.
pub fn a_copy_is_dropped(
  edit joiner: Joiner,
  part: Part,
  between: [Call],
  copied_at: Int,
) -> ProofOnly<Bool> {
  spec forgotten_at = part.arrived_at_ms + (old joiner).settings.remember_ms
  spec parsed = user_data.read(part.coding_scheme, part.has_header, part.user_data)
  proved require parsed succeeds and (parsed.place is not none or part.sent_at_ms is not none)
  proved require copied_at < forgotten_at
  proved require every call in between { call.is_before(forgotten_at + joiner.settings.wait_ms) }

  claim result

  first = joiner.push(part) catch _ { return proof_only(true) }
  if first.is_retransmission { return proof_only(true) }

  for call in between {
    invariant segment_of(part, parsed) is some(segment)
      and joiner.accepted.until(segment) is some(until)
      and until >= forgotten_at

    match call {
      :push(other) => {
        _ = joiner.push(other) catch _ { continue }
      }
      :expire(now) => { _ = joiner.expire(now) }
      :flush => { _ = joiner.flush() }
    }
  }

  again = joiner.push(Part { ..part, arrived_at_ms: copied_at }) catch _ {
    return proof_only(false)
  }

  proof_only(again.is_retransmission and every message in again.messages { has_gaps(message) })
}

// Take any calls on a new joiner, and then a flush. Each message that came back with a reference
// reports one draft, and those drafts hold a numbered part just as many times as it was accepted.
// A short message never waits, and `push` claims that it comes back at once.
pub fn no_part_vanishes(
  settings: Settings,
  tables: [Table],
  calls: [Call],
  segment: Segment,
) -> ProofOnly<Bool> {
  claim result

  var joiner = Joiner(settings, tables) catch _ { return proof_only(true) }
  spec start = joiner
  spec var times_accepted = 0
  spec var numbered = List<Message>()
  for call in calls {
    invariant joiner.accounts_for(start, numbered)
    invariant joiner.copies_of(segment) == times_accepted

    match call {
      :push(part) => {
        receipt = joiner.push(part) catch _ { continue }
        spec parsed = user_data.read(part.coding_scheme, part.has_header, part.user_data)
        spec is_short = parsed.place is none and not receipt.is_retransmission
        spec is_accepted = segment_of(part, parsed) == segment and not receipt.is_retransmission
        spec times_accepted += if is_accepted and not is_short { 1 } else { 0 }
        spec numbered += receipt.messages[..receipt.messages.size - if is_short { 1 } else { 0 }]
      }
      :expire(now) => {
        messages = joiner.expire(now)
        spec numbered += messages
      }
      :flush => {
        messages = joiner.flush()
        spec numbered += messages
      }
    }
  }

  last = joiner.flush()
  proof_only(
    joiner.accounts_for(start, numbered + last)
      and joiner.returned.size == (numbered + last).size
      and joiner.returned.count(draft => draft.segments.has(segment)) == times_accepted
  )
}
