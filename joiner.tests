// Tests of the memory that a joiner holds, which have to see its private fields. The tests of its
// answers are in tests/, by subject.

import ./tests/calls { brief, new_joiner, send }

// How many entries each of the joiner's stores holds.
fn Joiner.held(self) -> List<Int> {
  [@drafts.by_id.size, @timers.size, @accepted.size()] + @doubts.sizes()
}

test "memory stays level under a steady stream, and is all freed once that stops" {
  bad_time = each(none, some(0), some(Int.min_value()))
  var it = new_joiner(brief)
  for now in 0..5000 {
    // Each sender leaves a waiting message, a remembered part and a dropped copy, and then a doubt.
    for _ in 0..2 { _ = send(edit it, now, 1, "a", "{now}") }
    if now % 10 == 0 { _ = it.expire(bad_time else now) }

    expect it.held().all(count => count <= 2 * (brief.remember_ms + brief.wait_ms))
  }

  expect it.held().all(count => count >= brief.wait_ms)
  for now in 6000..6500 { _ = it.expire(now) }

  expect it.held() == [0, 0, 0, 0, 0]
}

test "memory stays level after bad stamps, and while they keep coming" {
  // These offsets from the true clock come again after each period.
  (period, offsets) = each<(Int, List<Int>)>(
    (5000, [1_000_000, 1_000_100]),
    (5000, [-1_000_000, -999_900]),
    (1, [1_000_000]),
    (2 * brief.wait_ms, [-1_000_000]),
  )

  var it = new_joiner(brief)
  for now in 0..5000 {
    for _ in 0..2 { _ = send(edit it, now, 1, "a", "{now}") }
    if now % period == 0 {
      for offset in offsets { _ = it.expire(now + offset) }
    }

    expect it.held().all(count => count <= 2 * (brief.remember_ms + brief.wait_ms))
  }

  for now in 6000..6500 { _ = it.expire(now) }

  expect it.held() == [0, 0, 0, 0, 0]
}

test "memory stays level with sent times too, and is all freed" {
  (senders, pace) = each((1, 0), (1, 1), (1, 100), (5000, 1))
  var it = new_joiner(Settings { ..brief, spread_ms: 10 })
  for now in 0..5000 {
    number: u8 = if now % 3 == 0 { 2 } else { 1 }
    _ = send(edit it, now, number, "{now}", "{now % senders}", sent: now * pace)

    limit = 2 * (brief.remember_ms + brief.wait_ms)
    expect it.held().all(count => count <= limit)
    if now % 100 == 0 {
      expect it.accepted.by_sent.map((_, parts) => parts.size).sum() <= limit
    }
  }

  for now in 6000..6500 { _ = it.expire(now) }

  expect it.held() == [0, 0, 0, 0, 0] and it.accepted.by_sent.is_empty()
}
