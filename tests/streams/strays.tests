// Generated streams, watched for a stray part that gets into a whole message.

import random
import ../../joiner { Message }
import ../calls { new_joiner }
import ./generators { any_part, any_threads }
import ./parts { Sent, deliver, settings, text_of, wait }

// Watches for a whole message that holds a stray part of one that has already come back broken. Any
// two parts on a thread could be one message's, if they're stamped within a wait of each other.
type Lookout { pushed: List<Sent> = [], broken: List<Sent> = [] }

fn Lookout.has_stray(edit self, message: Message) -> Bool {
  text = text_of(message)
  parts = @pushed.filter(part => text.contains(part.text()))
  if message.content is not :whole(_) {
    @broken.append(parts)
    return false
  }

  parts.any(part => {
    @broken.any(other => other.thread == part.thread and (other.at - part.at).abs() < wait)
  })
}

test "no whole message holds a stray part of a broken one" (seed: u64) {
  bad_stamps = each(0, 4)  // How many calls in 40 are a part whose time is far out, either way.
  var rng = random.new(seed), real = new_joiner(settings), lookout = Lookout {}, clock = 0
  threads = any_threads(edit rng)
  pace = 2 + rng.below(wait)
  for version in 0..80 {
    clock += rng.below(pace)
    now = clock - rng.below(wait + 1)
    messages = match rng.below(40) {
      0 => real.flush()
      1..=3 => real.expire(now)
      roll if roll >= 40 - bad_stamps => {
        at = clock + [-1000, 1000][rng.below(2)] * (version + 1)
        clock += 1
        deliver(edit real, Sent { ..any_part(edit rng, threads, at), version }).messages
          + real.expire(clock)
      }
      else => {
        sent = Sent { ..any_part(edit rng, threads, now), version }
        lookout.pushed.push(sent)
        deliver(edit real, sent).messages
      }
    }

    for message in messages { expect not lookout.has_stray(message) }
  }
}
