// A message with a reference, as it's put together from its numbered parts.

import ./alphabet { Alphabet }
import ./senders { key_of }
import ./times { Span }
import ./user_data { Body, Coding, UserData }

// What all the parts of one message have in common.
pub data Label {
  sender_key: List<u8>,
  reference: u16?,
  is_wide: Bool,
  total: u8,
  coding: Coding,
  has_sent_times: Bool,
}

// A part as the joiner compares and remembers it, so a retransmission equals the original. A short
// message with a sent time is remembered as part 1 of 1, with no reference.
pub data Segment { label: Label, sent_at: Int? = none, number: u8, body: Body }
  where 1 <= number <= label.total and label.has_sent_times == (sent_at is not none)

pub fn Segment.new(sender: [u8], sent_at: Int?, take parsed: UserData) -> Segment {
  UserData { coding, place, body } = take parsed
  label = Label {
    sender_key: key_of(sender),
    reference: place?.reference,
    is_wide: place?.is_wide else false,
    total: place?.total else 1,
    coding,
    has_sent_times: sent_at is not none,
  }

  Segment { label, sent_at, number: place?.number else 1, body }
}

// Many messages with sent times may wait under one label, so each has a serial number, which rises
// in the order that they began. Only one without sent times may, and it has none.
pub data DraftId { label: Label, serial: Int? }

// The text of the consecutive parts from `first` to `last`.
pub data Fragment { first: u8, last: u8, text: Text }

pub type Draft {
  pub readonly label: Label,
  pub readonly sender: List<u8>,  // As it was written on the first part to be pushed.
  pub readonly serial: Int?,
  pub readonly began_at: Int,
  pub readonly latest_at: Int,     // Time may step back, so this needn't be the last part's stamp.
  pub readonly is_in_doubt: Bool,  // Another message's parts may have been mistaken for its own.
  pub readonly sent: Span?,        // From the first of its parts to be sent to the last.
  pub readonly segments: List<Segment>,
}
  // Parts from different senders are never joined, and nor are parts with a sent time and without.
  claim every segment in @segments { segment.label == @label }
  claim key_of(@sender) == @label.sender_key
  claim @label.has_sent_times == (@serial is not none)
  claim every segment in @segments {
    if segment.sent_at is some(at) { @sent is some(span) and span.earliest <= at <= span.latest }
  }
  claim if @sent is some(span) {
    (any segment in @segments { segment.sent_at == span.earliest })
      and any segment in @segments { segment.sent_at == span.latest }
  }
  // There's at most one version of each part, and they're in order.
  claim every i in 0..@segments.size, j in i + 1..@segments.size {
    @segments[i].number < @segments[j].number
  }

pub fn Draft.new(take label: Label, sender: [u8], began_at: Int, serial: Int? = none) -> Draft {
  proved require key_of(sender) == label.sender_key, label.has_sent_times == (serial is not none)

  Draft {
    label,
    sender,
    serial,
    began_at,
    latest_at: began_at,
    is_in_doubt: false,
    sent: none,
    segments: [],
  }
}

pub fn Draft.id(self) -> DraftId { DraftId { label: @label, serial: @serial } }

// The part belongs with this message, and was sent within the spread of every part in it.
pub spec fn Draft.fits(self, segment: Segment, spread: Int) -> Bool {
  segment.label == @label and every held in @segments { are_sent_within(spread, held, segment) }
}

pub spec fn are_sent_within(spread: Int, a: Segment, b: Segment) -> Bool {
  if a.sent_at is some(one) and b.sent_at is some(other) {
    (one - other).abs() <= spread
  } else {
    true
  }
}

pub fn Draft.doubt(edit self) { @is_in_doubt = true }

pub fn Draft.has(self, number: u8) -> Bool { @segments.any(segment => segment.number == number) }

pub fn Draft.add(edit self, take segment: Segment, arrived_at: Int) {
  proved require segment.label == @label, not @has(segment.number)

  // Nothing is overwritten.
  claim @segments.size == old @segments.size + 1 and @segments.has(segment)
  claim every held: Segment {
    @segments.has(held) == ((old @segments).has(held) or held == segment)
  }

  claim every number: u8 {
    @has(number) == ((old self).has(number) or number == segment.number)
  }

  claim identical(self, Draft {
    ..old self,
    segments: @segments,
    latest_at: @latest_at,
    sent: @sent,
  })

  claim @latest_at == max(old @latest_at, arrived_at)

  @latest_at = max(@latest_at, arrived_at)
  if segment.sent_at is some(time) {
    @sent = Span {
      earliest: min(time, @sent?.earliest else time),
      latest: max(time, @sent?.latest else time),
    }
  }

  at = @segments.find_where(held => held.number > segment.number) else @segments.size
  @segments.insert(at, segment)
}

pub fn Draft.is_complete(self) -> Bool {
  claim result == every number: u8 { not @lacks(number) }
  claim if result {
    every i, segment in @segments { segment.number == i + 1 }
  }

  proof numbers_rise(self, @segments.size)

  // The first position that doesn't hold its own number shows which part is missing.
  spec in_place =
    range_list(0, @segments.size).find_where(i => @segments[i].number != i + 1) else @segments.size
  prove if @segments.size < @label.total { @lacks(u8(in_place + 1)) }

  prove if @segments.size == @label.total {
    every number: u8 {
      if 1 <= number <= @label.total { @segments[number - 1].number == number }
    }
  }

  @segments.size == @label.total
}

// Among the first `count` segments, each has a number at least one above the last.
proof fn numbers_rise(draft: Draft, count: Int) {
  require 0 <= count <= draft.segments.size
  claim every i in 0..count, j in i..count {
    Int(draft.segments[j].number) - draft.segments[i].number >= j - i
  }

  if count > 0 { numbers_rise(draft, count - 1) }
}

pub spec fn Draft.lacks(self, number: u8) -> Bool {
  1 <= number <= @label.total and not @has(number)
}

// Returns the numbers of the parts that are missing, in order.
pub fn Draft.gaps(self) -> List<u8> {
  claim every number: u8 { result.has(number) == @lacks(number) }
  claim result.is_empty() == @is_complete()
  claim every i in 0..result.size, j in i + 1..result.size { result[i] < result[j] }

  var gaps = List<u8>()
  for number in 1..Int(@label.total) + 1 {
    if not @has(u8(number)) { gaps.push(u8(number)) }
  }

  gaps
}

pub spec fn Draft.text_of(self, alphabet: Alphabet, run: [Segment]) -> [u8] {
  alphabet.text_of(@label.coding, run.map(segment => segment.body))
}

pub fn Draft.text(self, alphabet: Alphabet) -> Text {
  proved require @is_complete()
  claim result == @text_of(alphabet, @segments)

  @decode(alphabet, @segments)
}

spec fn Fragment.covers(self, number: Int) -> Bool { @first <= number <= @last }

// A fragment runs from one gap to the next, and has the text of just the parts in between.
spec fn Draft.has_run(self, alphabet: Alphabet, fragment: Fragment) -> Bool {
  run = @segments.filter(segment => fragment.covers(segment.number))
  0 < run.size == fragment.last - fragment.first + 1
    and (every segment in @segments {
      segment.number != fragment.first - 1 and segment.number != fragment.last + 1
    })
    and fragment.text == @text_of(alphabet, run)
}

// The fragments are in order, and each part is in exactly one.
pub spec fn Draft.is_cut_into(self, alphabet: Alphabet, fragments: [Fragment]) -> Bool {
  opaque

  (every fragment in fragments { @has_run(alphabet, fragment) })
    and (every i in 0..fragments.size, j in i + 1..fragments.size {
      fragments[i].last < fragments[j].first
    })
    and (every segment in @segments {
      any fragment in fragments { fragment.covers(segment.number) }
    })
}

// Each run of parts is decoded by itself, so that no character is made from both sides of a gap.
pub fn Draft.fragments(self, alphabet: Alphabet) -> List<Fragment> {
  claim @is_cut_into(alphabet, result)

  var fragments = List<Fragment>(), start = 0
  for at, segment in @segments {
    invariant 0 <= start <= at and (at < @segments.size or start == at)
    invariant every i in start..min(at + 1, @segments.size) {
      @segments[i].number == @segments[start].number + i - start
    }

    invariant every fragment in fragments {
      start > 0 and fragment.last <= @segments[start - 1].number
    }

    invariant every i in 0..start {
      any fragment in fragments { fragment.covers(@segments[i].number) }
    }

    if @segments.get(at + 1) is some(next) and next.number - 1 == segment.number { continue }
    text = @decode(alphabet, @segments[start..at + 1])
    fragments.push(Fragment { first: @segments[start].number, last: segment.number, text })
    proof run_is_slice(self, start, at, fragments[fragments.size - 1])
    start = at + 1
  }

  fragments
}

proof fn run_is_slice(draft: Draft, start: Int, end: Int, fragment: Fragment) {
  require 0 <= start <= end < draft.segments.size
  require fragment.first == draft.segments[start].number,
    fragment.last == draft.segments[end].number
  claim draft.segments.filter(segment => fragment.covers(segment.number))
    == draft.segments[start..end + 1]

  before = draft.segments[..start]
  run = draft.segments[start..end + 1]
  after = draft.segments[end + 1..]

  // The numbers rise, so the filter drops what comes before the run.
  prove before.filter(segment => fragment.covers(segment.number)) == []

  // It keeps all of the run.
  prove run.filter(segment => fragment.covers(segment.number)) == run

  // It drops what comes after, too.
  prove after.filter(segment => fragment.covers(segment.number)) == []
}

fn Draft.decode(self, alphabet: Alphabet, run: [Segment]) -> Text {
  claim result == @text_of(alphabet, run)

  alphabet.decode(@label.coding, run.map(segment => segment.body))
}
