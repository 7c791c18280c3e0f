// The messages that are waiting for parts, kept so that a backlog doesn't slow the search for the
// one that a part fits.

import sorted { SortedMap }
import ./draft { Draft, DraftId, Label, Segment }
import ./times { Span }

// Maps each draft's earliest sent time and serial number to its latest sent time.
type Index = SortedMap<(Int, Int), Int>

pub type Drafts {
  pub readonly by_id: Map<DraftId, Draft>,
  by_sent: Map<Label, Index>,  // This has just the drafts with sent times.
}
  // A draft is only ever found under its own sender and reference.
  claim every id, draft in @by_id { draft.id() == id }
  claim every _, draft in @by_id { draft.segments.size > 0 }
  // The index has an entry for each draft with sent times, and no other.
  claim every _, index in @by_sent { index.is_valid() }
  claim every id, draft in @by_id {
    if id.serial is some(serial) {
      draft.sent is some(sent) and @indexed(id.label, sent.earliest, serial) == sent.latest
    }
  }
  claim every label: Label, earliest: Int, serial: Int {
    if @indexed(label, earliest, serial) is some(latest) {
      @by_id.get(DraftId { label, serial })?.sent == Span { earliest, latest }
    }
  }

spec fn Drafts.indexed(self, label: Label, earliest: Int, serial: Int) -> Int? {
  index = try @by_sent.get(label)
  index.get((earliest, serial))
}

pub fn Drafts.new() -> Drafts { Drafts { by_id: Map(), by_sent: Map() } }

// How many of the drafts have this part.
pub spec fn Drafts.copies_of(self, segment: Segment) -> Int {
  @by_id.values().count(draft => draft.segments.has(segment))
}

pub spec fn copies_in(found: Draft?, segment: Segment) -> Int {
  if found is some(draft) and draft.segments.has(segment) { 1 } else { 0 }
}

// Just this draft, if any, is gone.
pub spec fn Drafts.lost(self, before: Drafts, gone: Draft?) -> Bool {
  (every id: DraftId {
    @by_id.get(id) == if gone?.id() == id { none } else { before.by_id.get(id) }
  })
    and every segment: Segment {
      @copies_of(segment) == before.copies_of(segment) - copies_in(gone, segment)
    }
}

pub fn Drafts.add(edit self, take draft: Draft) {
  proved require not @by_id.has(draft.id()), draft.segments.size > 0

  claim every id: DraftId {
    @by_id.get(id) == if id == (old draft).id() { old draft } else { (old @by_id).get(id) }
  }

  claim every segment: Segment {
    @copies_of(segment) == (old self).copies_of(segment) + copies_in(old draft, segment)
  }

  if draft.serial is some(serial) and draft.sent is some(sent) {
    edit index = @by_sent.get_or_insert_by(draft.label, () => Index.new())
    _ = index.put((sent.earliest, serial), sent.latest)
  }

  @by_id.put(draft.id(), draft)
}

pub fn Drafts.remove(edit self, id: DraftId) -> Draft? {
  claim result == (old @by_id).get(id) and @lost(old self, result)

  draft = try @by_id.swap_remove(id)
  if draft.serial is some(serial) and draft.sent is some(sent) {
    edit index = @by_sent.get(id.label) else panic("a draft with sent times is indexed")
    _ = index.remove((sent.earliest, serial))
    if index.is_empty() { @by_sent.swap_remove(id.label) }
  }

  draft
}

// Removes and returns the first to begin of the drafts that the part fits.
pub fn Drafts.remove_first_fit(edit self, segment: Segment, spread: Int) -> Draft? {
  proved require spread >= 0

  claim @lost(old self, result)
  claim if result is some(first) {
    (old @by_id).get(first.id()) == first and first.fits(segment, spread)
  }

  claim every _, draft in old @by_id {
    if draft.fits(segment, spread) {
      result is some(first) and (first.serial else 0) <= (draft.serial else 0)
    }
  }

  some(sent_at) =
    segment.sent_at else return @remove(DraftId { label: segment.label, serial: none })
  serial = try @fitting(segment.label, sent_at, spread).min()
  @remove(DraftId { label: segment.label, serial })
}

// Returns true if the same part is in a draft, which needn't be the first that it fits.
pub fn Drafts.hold(self, segment: Segment, spread: Int) -> Bool {
  proved require spread >= 0

  claim result
    == any _, draft in @by_id { draft.fits(segment, spread) and draft.segments.has(segment) }

  some(sent_at) = segment.sent_at else return @holds_at(none, segment)
  @fitting(segment.label, sent_at, spread).any(serial => @holds_at(serial, segment))
}

fn Drafts.holds_at(self, serial: Int?, segment: Segment) -> Bool {
  @by_id.get(DraftId { label: segment.label, serial }) is some(draft)
    and draft.segments.has(segment)
}

// Returns the serial numbers of the drafts whose parts were all sent within `spread` of `sent_at`.
fn Drafts.fitting(self, label: Label, sent_at: Int, spread: Int) -> List<Int> {
  proved require spread >= 0

  claim every serial: Int {
    result.has(serial)
      == (@by_id.get(DraftId { label, serial })?.sent is some(sent)
        and sent_at - sent.earliest <= spread
        and sent.latest - sent_at <= spread)
  }

  index = @by_sent.get(label) else return []
  spans_inside(index, Span { earliest: sent_at, latest: sent_at }.widened(spread))
}

// Returns the serial numbers of the entries that begin and end inside `near`.
fn spans_inside(index: Index, near: Span) -> List<Int> {
  proved require index.is_valid()

  claim every serial in result {
    any entry in index.entries() {
      entry.key.1 == serial
        and index.get(entry.key) == entry.value
        and near.earliest <= entry.key.0
        and entry.value <= near.latest
    }
  }

  claim every earliest: Int, serial: Int {
    if index.get((earliest, serial)) is some(latest)
        and near.earliest <= earliest <= latest <= near.latest {
      result.has(serial)
    }
  }

  range =
    index.iter().at_least((near.earliest, Int.min_value())).at_most((near.latest, Int.max_value()))
  prove every entry in index.entries() {
    if near.earliest <= entry.key.0 <= near.latest { range.entries().has(entry) }
  }

  prove every earliest: Int, serial: Int {
    if index.get((earliest, serial)) is some(latest) {
      any entry in index.entries() { entry.key == (earliest, serial) and entry.value == latest }
    }
  }

  serials =
    range.filter_map(((_, serial), latest) => if latest <= near.latest { serial } else { none })
  prove every entry in range.entries() {
    if entry.value <= near.latest { serials.has(entry.key.1) }
  }

  serials
}
