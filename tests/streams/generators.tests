// Draws threads, parts and times that are likely to collide.

import random
import ./parts { Sent, Thread, kenyan, routes, spread, wait }

pub fn any_thread(edit rng: random.Rng, sender: Str) -> Thread {
  is_wide = rng.below(2) == 0
  Thread {
    sender,
    reference: u16(rng.below(if is_wide and rng.below(2) == 0 { 65536 } else { 256 })),
    is_wide,
    total: u8(1 + rng.below(3)),
    is_sixteen_bit: rng.below(2) == 0,
  }
}

// Returns a thread that's easy to mistake for `thread`.
fn neighbor(edit rng: random.Rng, thread: Thread) -> Thread {
  bit = u16(1 << rng.below(if thread.is_wide { 16 } else { 8 }))
  lookalikes = if thread.sender == kenyan {
    ["+255712345678", "+254112345678", "+712345678"]
  } else {
    ["Ann", "anna", "ann "]
  }

  match rng.below(5) {
    0 => Thread { ..thread, sender: lookalikes[rng.below(3)] }
    1 => Thread { ..thread, total: thread.total % 3 + 1 }
    2 => Thread { ..thread, is_sixteen_bit: not thread.is_sixteen_bit }
    3 if thread.reference < 256 => Thread { ..thread, is_wide: not thread.is_wide }
    else => Thread { ..thread, reference: thread.reference ^ bit }
  }
}

// A stream has few threads, and each has few versions, so that parts often collide.
pub fn any_threads(edit rng: random.Rng, sender: Str = "ann") -> List<Thread> {
  first = any_thread(edit rng, sender)
  var threads: List<Thread> = [first, first]
  for _ in 0..1 + rng.below(5) { threads.push(neighbor(edit rng, first)) }

  threads
}

pub fn any_part(edit rng: random.Rng, threads: [Thread], at: Int) -> Sent {
  thread = threads[rng.below(threads.size)]
  number = u8(1 + rng.below(thread.total))
  route = rng.below(routes)
  Sent { at, thread, number, version: rng.below(3), is_turkish: rng.below(6) == 0, route }
}

// Returns a sent time for `timed_parts` parts in 4.
pub fn any_sent_time(edit rng: random.Rng, timed_parts: Int) -> Int? {
  if rng.below(4) < timed_parts { some(rng.below(4 * spread)) } else { none }
}

// Returns a time that's more than a wait ahead of `clock`, and often near an earlier such time.
pub fn any_time_ahead(edit rng: random.Rng, clock: Int) -> Int {
  [clock + wait + 1, 1_000_000, 2_000_000][rng.below(3)] + rng.below(4 * wait)
}

pub data Step { flushes_first: Bool, sent: Sent }

// Returns a stream whose clock wanders both ways, and now and then gives the least or the greatest
// time of all.
pub fn any_wild_stream(edit rng: random.Rng, threads: [Thread], timed_parts: Int) -> List<Step> {
  var steps = List<Step>(), now = 0
  for _ in 0..120 {
    now += rng.below(7) - 2
    at = match rng.below(40) {
      0 => Int.min_value()
      1 => Int.max_value()
      else => now
    }

    flushes_first = rng.below(40) == 0
    sent_at = any_sent_time(edit rng, timed_parts)
    steps.push(Step { flushes_first, sent: Sent { ..any_part(edit rng, threads, at), sent_at } })
  }

  steps
}
