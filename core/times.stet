// Compares the gateway's times, or the carrier's. A clock may step either way, so any two Ints can
// be compared.

// A time, or a time with a wait added to it.
pub type Deadline = i128 where -(1 << 64) <= it <= 1 << 64

// No deadline is later than this.
pub const end_of_time: Deadline = 1 << 64

// Returns true if the two times are less than `span` apart, in either order.
pub fn is_within(span: Int, a: Int, b: Int) -> Bool { (i128(a) - i128(b)).abs() < span }

expect is_within(10, 0, 9) and is_within(10, 9, 0)
expect not is_within(10, 0, 10) and not is_within(10, 10, 0)
expect not is_within(Int.max_value(), Int.min_value(), Int.max_value())

// The times from `earliest` to `latest`, including both.
pub data Span { earliest: Int, latest: Int }

// Returns the times that are at most `margin` from one of these. No time lies beyond an Int's
// range, so stopping at its ends leaves none out.
pub fn Span.widened(self, margin: Int) -> Span {
  Span { earliest: @earliest.saturating_sub(margin), latest: @latest.saturating_add(margin) }
}

// Follows the gateway's clock. It believes each stamp at once, however early, except for a leap of
// more than `span` ahead. That's only believed if the clock runs on from it for as long again,
// before any other stamp is believed. A stamp that's stuck is ignored.
pub type SteadyClock {
  span: Int,
  believed: Int,
  leap: Leap?,
  // The last stamp that fell back by more than `span`, unless the clock has gone on from there.
  fell_to: Int?,
}
  claim @span > 0
  claim if @fell_to is some(low) { low <= @believed }
  claim if @leap is some(leap) {
    @believed + @span < leap.earliest <= leap.last < leap.earliest + @span
  }

// The earliest and the last of the times that are too far ahead to be believed yet.
data Leap { earliest: Int, last: Int }

pub fn SteadyClock.new(span: Int) -> SteadyClock {
  proved require span > 0

  SteadyClock { span, believed: Int.min_value(), leap: none, fell_to: none }
}

// Takes a call's time, and returns as much of it as can be believed.
pub fn SteadyClock.follow(edit self, now: Int) -> Int {
  claim result <= now

  // If a stuck stamp counted each time, no leap away from it would last, and nothing be freed.
  if now == @believed or now == @fell_to { return now }

  // That bears out the leap, but not `now`, which may be a leap of its own.
  if @leap is some(leap) and i128(now) - leap.earliest >= @span {
    @believed = leap.last
    @leap = none
  }

  if i128(now) - @believed > @span {
    @leap = Leap { earliest: min(now, @leap?.earliest else now), last: now }
    return @believed
  }

  if i128(@believed) - now > @span {
    @fell_to = now
  } else if @fell_to is some(low) and i128(now) - low <= @span {
    @fell_to = none
  }

  @believed = now
  @leap = none
  now
}

// A call's time, and whether it came from the true clock, which `follow` can't tell.
pub data Stamp { at: Int, is_true: Bool }

// Whatever came before, take a true time that no call has given yet, and then any stamps. The time
// that's believed never passes the latest true one, unless a stamp that's far ahead is followed by
// another a whole span later, before the true time has changed. Nothing calls this.
pub fn bad_stamps_are_not_believed(
  span: Int,
  before: [Int],
  first: Int,
  stamps: [Stamp],
) -> ProofOnly<Bool> {
  proved require span > 0, first > Int.min_value(), not before.has(first)

  claim result

  var clock = SteadyClock(span)
  for at in before {
    invariant clock.believed != first and clock.fell_to != first and clock.leap?.last != first

    _ = clock.follow(at)
  }

  _ = clock.follow(first)
  var last = first, latest = first
  var ahead: Int? = none  // The earliest that was far ahead, since the true time changed.
  for stamp in stamps {
    invariant clock.span == span and latest - span <= last <= latest

    // So the true clock is never taken for a stuck stamp, once its time has changed.
    invariant clock.believed == last or clock.believed < latest - span
    invariant if clock.fell_to is some(low) { low == last or low < latest - span }

    // A leap that a bad stamp could bear out doesn't end in one that's far ahead.
    invariant if clock.leap is some(leap) {
      leap.last == last
        or leap.last < latest - span
        or (ahead is some(earliest) and earliest <= leap.earliest and latest + span < leap.earliest)
    }

    lead = i128(stamp.at) - latest
    if lead > span and not stamp.is_true {
      if ahead is some(earliest) and i128(stamp.at) - earliest >= span { return proof_only(true) }
      ahead = min(stamp.at, ahead else stamp.at)
    } else if lead >= -span {
      // The true clock may step this far, so a stamp that's only a little out counts as true.
      if stamp.at != last { ahead = none }
      last = stamp.at
      latest = max(latest, last)
    }

    if clock.follow(stamp.at) > latest { return proof_only(false) }
  }

  proof_only(true)
}
