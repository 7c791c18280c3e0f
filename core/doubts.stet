// The rules for parts without sent times, whose messages can't be told apart on one reference.
//
// A doubt begins when a message ends as incomplete or doubtful, or a late copy is dropped, since
// stray parts may then be on their way. It ends one wait after the last of those. A message that
// takes a part in the meantime is doubtful. Dropped copies are also kept for a wait, for guesses.
//
// Nothing is kept under a label with sent times. history.stet says when such a message is doubtful.

import ./alphabet { Alphabet }
import ./draft { Draft, Label, Segment }
import ./drafts { Drafts }
import ./recent { Recent }
import ./times { Deadline, is_within }
import ./user_data { Body }

data Retransmission { body: Body, arrived_at: Int }

pub type Doubts {
  wait: Int,
  in_doubt: Recent<Label, ()>,
  dropped: Recent<(Label, u8), Retransmission>,  // The latest for each number.
}
  claim @wait > 0
  claim every label: Label {
    if label.has_sent_times { @in_doubt.until(label) is none }
  }

pub fn Doubts.new(wait: Int) -> Doubts {
  proved require wait > 0

  Doubts { wait, in_doubt: Recent.new(), dropped: Recent.new() }
}

// Returns true if a part with this label and time puts its message in doubt.
pub fn Doubts.cover(self, label: Label, now: Int) -> Bool { @in_doubt.has(label, now) }

// Takes a part that was dropped as a retransmission.
pub fn Doubts.note_copy(edit self, take segment: Segment, now: Int, waiting: Drafts) {
  // A sent time shows that it really is a copy.
  if segment.label.has_sent_times { return }

  // This may belong to a new message that's partly the same as an old one. If so, its other parts
  // are left with a gap, which a third message could fill.
  if segment.label.total > 1 and not waiting.hold(segment, spread: 0) { @cast(segment.label, now) }

  // It may suit a draft that begins up to one wait later. It isn't swept while such a draft waits.
  Segment { label, sent_at: _, number, body } = take segment
  @dropped.put((label, number), Retransmission { body, arrived_at: now }, i128(now) + @wait)
}

// Takes a message that ended with gaps, whose missing parts may still come.
pub fn Doubts.note_incomplete(edit self, draft: Draft, ended_at: Deadline) {
  @cast(draft.label, max(ended_at, draft.latest_at))
}

// Takes a message that ended as doubtful. If it's a mix, then the part that it displaced is still
// to come, and could spoil the next.
pub fn Doubts.note_doubtful(edit self, draft: Draft) {
  claim every now: Int {
    if now <= draft.latest_at and not draft.label.has_sent_times { @cover(draft.label, now) }
  }

  @cast(draft.label, draft.latest_at)

  // Several parts agree on this time, where a single stamp could be far in the past by mistake.
  @cut_if_endless(draft.label, draft.latest_at)
}

// Allows one more wait for stray parts, unless a longer doubt stands.
fn Doubts.cast(edit self, label: Label, from: Deadline) {
  if label.has_sent_times { return }

  until = i128(from) + @wait
  @in_doubt.put(label, (), max(until, @in_doubt.until(label) else until))
}

// A flush can make a doubt last two waits, and time can then step back by one. Any that's longer
// still came from a time far in the future, and would never lapse. It may have taken the place of a
// true one, so enough is left for the strays of a part that's stamped up to a wait after `now`.
fn Doubts.cut_if_endless(edit self, label: Label, now: Int) {
  wait = i128(@wait)
  if @in_doubt.until(label) is some(until) and until > now + 3 * wait {
    @in_doubt.put(label, (), now + 2 * wait)
  }
}

// Returns an incomplete message's full text, if dropped copies would fill every gap.
pub fn Doubts.guess(self, draft: Draft, alphabet: Alphabet) -> Text? {
  claim if draft.label.has_sent_times { result is none }

  if draft.label.has_sent_times { return none }

  var filled = copy draft
  gaps = draft.gaps()
  for at, number in gaps {
    invariant every n: u8 { filled.lacks(n) == gaps[at..].has(n) }

    dropped = try @dropped.get((draft.label, number), draft.began_at)
    if not is_within(@wait, draft.began_at, dropped.arrived_at) { return none }
    filled.add(Segment { label: draft.label, number, body: dropped.body }, dropped.arrived_at)
  }

  filled.text(alphabet)
}

// Frees any of the next few doubts and copies that have lapsed.
pub fn Doubts.sweep(edit self, now: i128) {
  @in_doubt.sweep(now)
  @dropped.sweep(now)
}

// Counts the doubts and the copies that take up memory.
pub fn Doubts.sizes(self) -> List<Int> { [@in_doubt.size(), @dropped.size()] }
