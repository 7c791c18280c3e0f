// A plain model of the joiner, which keeps its whole history in lists, and searches them. It shares
// no code with the library.

import ../calls { sent_note }
import ./parts { Sent, Thread, joined, wait }

pub data Waiting { parts: List<Sent>, is_in_doubt: Bool }

pub data Model {
  remember_ms: Int,
  spread_ms: Int,
  waiting: List<Waiting> = [],  // In the order that their first parts were pushed.
  accepted: List<Sent> = [],
  dropped: List<Sent> = [],
  troubles: List<(Thread, Int)> = [],
  returned: List<(Int, Text)> = [],  // When each message began, and its description.
}

fn is_same(a: Sent, b: Sent) -> Bool { a.text() == b.text() and a.sent_at == b.sent_at }

fn Model.could_join(self, a: Sent, b: Sent) -> Bool {
  a.thread == b.thread and match (a.sent_at, b.sent_at) {
    (none, none) => true
    (some(one), some(other)) => (one - other).abs() <= @spread_ms
    else => false
  }
}

fn Model.has_rival(self, parts: [Sent]) -> Bool {
  @accepted.any(other => {
    not parts.any(part => is_same(part, other))
      and parts.any(part => @could_join(part, other))
      and parts[0].at - other.at < @remember_ms
  })
}

fn Model.end(edit self, position: Int, cause: Str, now: Int) {
  Waiting { parts, is_in_doubt } = @waiting.remove(position)
  first = parts[0]
  head = "{first.written()} {first.thread.reference} {first.thread.total} {first.at}"
    + sent_note(parts.filter_map(part => part.sent_at).min())
  gaps = [1, 2, 3].filter(n => n <= first.thread.total and not parts.any(part => part.number == n))
  if first.sent_at is none and (is_in_doubt or not gaps.is_empty()) {
    for at in [now] + parts.map(part => part.at) { @troubles.push((first.thread, at)) }
  }

  if gaps.is_empty() {
    is_doubtful = if first.sent_at is none {
      is_in_doubt
    } else {
      parts.size > 1 and @has_rival(parts)
    }

    form = if is_doubtful { "doubtful" } else { "whole" }
    @returned.push((first.at, "{head} {form} {joined(parts)}"))
    return
  }

  var filled = copy parts
  for gap in gaps {
    if @dropped.last_where(part => part.thread == first.thread and part.number == gap)
        is some(part) {
      if (first.at - part.at).abs() < wait { filled.push(part) }
    }
  }

  guess = if first.sent_at is none and filled.size == first.thread.total {
    joined(filled)
  } else {
    ""
  }

  @returned.push((first.at, "{head} {cause} {joined(parts)} {gaps} {guess}"))
}

// Ends the messages whose wait is over by `now`, oldest first.
pub fn Model.expire(edit self, now: Int, cause: Str = "expired") {
  while @waiting.find_min_by(it => it.parts[0].at) is some(position) {
    deadline = @waiting[position].parts[0].at + wait
    if deadline > now { return }
    @end(position, cause, deadline)
  }
}

// Returns true for a retransmission.
pub fn Model.push(edit self, sent: Sent) -> Bool {
  @expire(sent.at)
  is_waiting = @waiting.any(it => it.parts.any(part => is_same(part, sent)))
  if is_waiting or @accepted.any(part => is_same(part, sent) and sent.at - part.at < @remember_ms) {
    if sent.sent_at is not none { return true }
    if not is_waiting and sent.thread.total > 1 { @troubles.push((sent.thread, sent.at)) }
    @dropped.push(sent)
    return true
  }

  @accepted.push(sent)
  var fit = @waiting.find_where(it => it.parts.all(part => @could_join(part, sent)))
  if fit is some(at) and @waiting[at].parts[0].at - sent.at >= wait {
    @end(at, "expired", @waiting[at].parts[0].at + wait)
    fit = none
  }

  if fit is some(at) and @waiting[at].parts.any(part => part.number == sent.number) {
    @end(at, "conflict({sent.number})", sent.at)
    fit = none
  }

  if fit is none { @waiting.push(Waiting { parts: [], is_in_doubt: false }) }

  position = fit else @waiting.size - 1
  @waiting[position].parts.push(sent)
  if @troubles.any(((thread, at)) => thread == sent.thread and sent.at - at < wait) {
    @waiting[position].is_in_doubt = true
  }

  if @waiting[position].parts.size == sent.thread.total { @end(position, "", sent.at) }
  false
}
