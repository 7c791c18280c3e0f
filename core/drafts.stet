// The messages that are waiting for parts, kept so that a backlog doesn't slow the search for the
// one that a part fits.

import sorted { SortedMap }
import ./draft { Draft, DraftId, Label, Segment }
import ./times { Span }

// Maps each draft's earliest sent time and serial number to its latest sent time.
type Index = SortedMap<(Int, Int), Int>

pub type Drafts {
  pub readonly by_id: Map<DraftId, Draft>,
  by_sent: Map<Label, Index>,  // This has just the drafts with sent times.
}
  // A draft is only ever found under its own sender and reference.
  claim every id, draft in @by_id { draft.id() == id }

pub fn Drafts.new() -> Drafts { Drafts { by_id: Map(), by_sent: Map() } }

// How many of the drafts have this part.
pub spec fn Drafts.copies_of(self, segment: Segment) -> Int {
  @by_id.values().count(draft => draft.segments.has(segment))
}

pub fn Drafts.add(edit self, take draft: Draft) {
  proved require not @by_id.has(draft.id()), draft.segments.size > 0

  if draft.serial is some(serial) and draft.sent is some(sent) {
    edit index = @by_sent.get_or_insert_by(draft.label, () => Index.new())
    _ = index.put((sent.earliest, serial), sent.latest)
  }

  @by_id.put(draft.id(), draft)
}

pub fn Drafts.remove(edit self, id: DraftId) -> Draft? {
  draft = try @by_id.swap_remove(id)
  if draft.serial is some(serial) and draft.sent is some(sent) {
    edit index = @by_sent.get(id.label) else panic("a draft with sent times is indexed")
    _ = index.remove((sent.earliest, serial))
    if index.is_empty() { @by_sent.swap_remove(id.label) }
  }

  draft
}

// Removes and returns the first to begin of the drafts that the part fits.
pub fn Drafts.remove_first_fit(edit self, segment: Segment, spread: Int) -> Draft? {
  some(sent_at) =
    segment.sent_at else return @remove(DraftId { label: segment.label, serial: none })
  serial = try @fitting(segment.label, sent_at, spread).min()
  @remove(DraftId { label: segment.label, serial })
}

// Returns true if the same part is in a draft, which needn't be the first that it fits.
pub fn Drafts.hold(self, segment: Segment, spread: Int) -> Bool {
  some(sent_at) = segment.sent_at else return @holds_at(none, segment)
  @fitting(segment.label, sent_at, spread).any(serial => @holds_at(serial, segment))
}

fn Drafts.holds_at(self, serial: Int?, segment: Segment) -> Bool {
  @by_id.get(DraftId { label: segment.label, serial }) is some(draft)
    and draft.segments.has(segment)
}

// Returns the serial numbers of the drafts whose parts were all sent within `spread` of `sent_at`.
fn Drafts.fitting(self, label: Label, sent_at: Int, spread: Int) -> List<Int> {
  index = @by_sent.get(label) else return []
  near = Span { earliest: sent_at, latest: sent_at }.widened(spread)
  index.iter()
    .at_least((near.earliest, Int.min_value()))
    .at_most((near.latest, Int.max_value()))
    .filter_map(((_, serial), latest) => if latest <= near.latest { serial } else { none })
}
