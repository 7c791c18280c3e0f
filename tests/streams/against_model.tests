// Generated streams, whose every answer is compared with the model's.

import random
import ./generators { any_part, any_sent_time, any_threads, any_time_ahead }
import ./pair { Pair }
import ./parts { Sent, kenyan, remember, spread, wait }

// The model forgets nothing, so this also shows that no answer depends on what has been swept.
test "the joiner agrees with a plain model, while time steps back or briefly leaps" (seed: u64) {
  var rng = random.new(seed), clock = 0
  may_leap = each(false, true)
  timed_parts = each(0, 2, 4)  // How many parts in 4 have a sent time.
  spread_ms = [0, 1, spread][rng.below(3)]
  sent_times = 1 + rng.below(1 << rng.below(6))
  remember_ms = [wait, wait + 1, remember][rng.below(3)]
  var pair = Pair(remember_ms, spread_ms)
  threads = any_threads(edit rng, each("ann", kenyan))
  pace = 2 + rng.below(4)
  burst = 1 + rng.below(1 + timed_parts)
  largest_step_back = [0, 1, wait, wait][rng.below(4)]
  for _ in 0..120 {
    clock += rng.below(if rng.below(20) == 0 { 4 * wait } else { pace })
    now = clock - if rng.below(2) == 0 { rng.below(largest_step_back + 1) } else { 0 }
    match rng.below(40) {
      0 => pair.flush()
      1..=5 => pair.expire(now)
      6..=8 if may_leap => {
        ahead = clock + wait + 1 + rng.below(1 << rng.below(40))
        for _ in 0..1 + rng.below(4) { pair.expire(ahead + rng.below(wait)) }

        clock += 1
        pair.expire(clock)
      }
      else => {
        for _ in 0..1 + rng.below(burst) {
          sent_at = if rng.below(4) < timed_parts { some(rng.below(sent_times) - 2) } else { none }
          pair.push(Sent { ..any_part(edit rng, threads, now), sent_at })
        }
      }
    }
  }
}

// Each spell begins with stamps that may fool the joiner, when it has nothing to lose. The bad
// stamps after those are the ones that README.md says are survived.
test "bad stamps make nothing be forgotten, whatever ones came before" (seed: u64) {
  var rng = random.new(seed), clock = 0
  timed_parts = each(0, 2)  // How many parts in 4 have a sent time.
  remember_ms = [wait, remember][rng.below(2)]
  var pair = Pair(remember_ms)
  threads = any_threads(edit rng)
  for _ in 0..3 {
    for _ in 0..rng.below(6) { pair.stamp(edit rng, any_time_ahead(edit rng, clock)) }

    var last = clock, ahead = any_time_ahead(edit rng, clock)
    for step in 0..30 {
      now = if step == 0 { clock } else { clock + rng.below(2 * wait) - wait }
      clock = max(clock, now)
      if now != last { ahead = any_time_ahead(edit rng, clock) }
      last = now

      sent_at = any_sent_time(edit rng, timed_parts)
      pair.push(Sent { ..any_part(edit rng, threads, now), sent_at })
      for _ in 0..rng.below(4) {
        pair.stamp(edit rng, match rng.below(8) {
          0 => -1000
          1 => clock - wait - 1 - rng.below(100)
          else => ahead + rng.below(wait)
        })
      }
    }

    pair.flush()
    clock += remember + 6 * wait  // All has lapsed by then, and no stamp has given that time.
  }
}
