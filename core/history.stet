// The remembered parts that have sent times, in the order that they were sent. They show whether a
// complete message could be a mix.

import sorted { SortedMap }
import ./draft { Draft, Label, Segment }
import ./user_data { Body }

// A part's sent time, number and body, which tell it from any other under its label.
pub type Mark = (Int, u8, Body)

// Each part is kept with the time when its memory lapses.
pub type History { pub readonly parts: Map<Label, SortedMap<Mark, i128>> }

pub fn History.new() -> History { History { parts: Map() } }

// A part with no sent time is nobody's rival, and nor is a message of one part.
fn mark_of(segment: Segment) -> Mark? {
  if segment.label.total == 1 { return none }
  (try segment.sent_at, segment.number, segment.body)
}

pub fn History.remember(edit self, segment: Segment, until: i128) {
  mark = mark_of(segment) else return
  _ = @parts.get_or_insert_by(segment.label, () => SortedMap.new()).put(mark, until)
}

pub fn History.forget(edit self, segment: Segment) {
  mark = mark_of(segment) else return
  edit parts = @parts.get(segment.label) else panic("the part was remembered")
  _ = parts.remove(mark)
  if parts.is_empty() { @parts.swap_remove(segment.label) }
}

// Returns true if a part that isn't one of the draft's was sent within the spread of one that is,
// and its memory hadn't lapsed when the draft began.
pub fn History.has_rival(self, draft: Draft, spread: Int) -> Bool {
  claim if result { draft.has_sent_times() and draft.label.total > 1 }

  some(sent) = draft.sent else return false
  own = draft.segments.filter_map(mark_of)
  start = own.first() else return false
  parts = @parts.get(draft.label) else panic("a waiting part is remembered")

  // The draft's own times are at most the spread apart, so this range has no holes.
  near = sent.widened(spread)

  // A backlog that has lapsed may not be freed yet. Searching outward both ways at once stops at
  // the nearest rival, so that each message doesn't cross the same backlog again.
  var later = parts.iter().greater_than(start)
  var earlier = parts.iter().less_than(start).descending()
  loop {
    var is_over = true
    for next in [later.next(), earlier.next()] {
      if next is some(part) and near.earliest <= part.key.0 <= near.latest {
        if draft.began_at < part.value and not own.has(part.key) { return true }
        is_over = false
      }
    }

    if is_over { return false }
  }
}
