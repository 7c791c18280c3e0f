// The parts that were accepted lately. They show whether a part is a retransmission, and whether a
// complete message with sent times could be a mix.

import sorted { SortedMap }
import ./draft { Draft, Label, Segment }
import ./recent { Recent, sweep_size }
import ./user_data { Body }

// A part's sent time, number and body, which tell it from any other under its label.
pub type Mark = (Int, u8, Body)

pub type History {
  parts: Recent<Segment, ()>,
  // An index of those that could be rivals, in the order that they were sent. It repeats when each
  // lapses, since asking `parts` made a search across a lapsed backlog over three times as slow.
  pub readonly by_sent: Map<Label, SortedMap<Mark, i128>>,
}

pub fn History.new() -> History { History { parts: Recent.new(), by_sent: Map() } }

// Counts the parts that take up memory, including lapsed ones that haven't been swept.
pub fn History.size(self) -> Size { @parts.size() }

// Returns when the part's memory lapses, even if it already has, unless it's been swept.
pub fn History.until(self, segment: Segment) -> i128? { @parts.until(segment) }

pub fn History.remember(edit self, segment: Segment, until: i128) {
  claim @until(segment) == until
  claim every other: Segment { other == segment or @until(other) == (old self).until(other) }

  @parts.put(segment, (), until)
  if mark_of(segment) is some(mark) {
    _ = @by_sent.get_or_insert_by(segment.label, () => SortedMap.new()).put(mark, until)
  }
}

// Frees any of the next few parts that have lapsed.
pub fn History.sweep(edit self, now: i128) {
  claim every segment: Segment {
    @until(segment) == (old self).until(segment)
      or (@until(segment) is none and (old self).until(segment) is some(until) and until <= now)
  }

  if @size() == 0 { return }
  for _ in 0..sweep_size {
    segment = @parts.sweep_one(now) else continue
    mark = mark_of(segment) else continue
    edit marks = @by_sent.get(segment.label) else panic("a part with a mark is indexed")
    _ = marks.remove(mark)
    if marks.is_empty() { @by_sent.swap_remove(segment.label) }
  }
}

// A part with no sent time is nobody's rival, and nor is a message of one part.
fn mark_of(segment: Segment) -> Mark? {
  if segment.label.total == 1 { return none }
  (try segment.sent_at, segment.number, segment.body)
}

// Returns true if a part that isn't one of the draft's was sent within the spread of one that is,
// and its memory hadn't lapsed when the draft began.
pub fn History.has_rival(self, draft: Draft, spread: Int) -> Bool {
  claim if result { draft.label.has_sent_times and draft.label.total > 1 }

  some(sent) = draft.sent else return false
  own = draft.segments.filter_map(mark_of)
  start = own.first() else return false
  marks = @by_sent.get(draft.label) else panic("a waiting part is remembered")

  // The draft's own times are at most the spread apart, so this range has no holes.
  near = sent.widened(spread)

  // A backlog that has lapsed may not be freed yet. Searching outward both ways at once stops at
  // the nearest rival, so that each message doesn't cross the same backlog again.
  var later = marks.iter().greater_than(start)
  var earlier = marks.iter().less_than(start).descending()
  loop {
    var is_over = true
    for next in [later.next(), earlier.next()] {
      if next is some(part) and near.earliest <= part.key.0 <= near.latest {
        if draft.began_at < part.value and not own.has(part.key) { return true }
        is_over = false
      }
    }

    if is_over { return false }
  }
}
