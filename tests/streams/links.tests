// Generated messages cross a link, and what comes back is compared with what was really sent.

import random
import ../calls { new_joiner }
import ./generators { any_thread }
import ./parts {
  Sent, Thread, deliver, deliver_codes, gaps_of, joined, remember, settings, spread, text_of, wait,
}

// Puts a character across each cut between parts: an escape and its septet, or a surrogate pair
// that's cut after one, two or three bytes.
fn Sent.codes_across_cuts(self) -> List<u8> {
  character: List<u8> = if @thread.is_sixteen_bit { [0xd8, 0x3d, 0xdc, 0xb0] } else { [0x1b, 0x65] }
  cut = 1 + @version % (character.size - 1)
  before = character[if @number > 1 { cut } else { character.size }..]
  after = character[..if @number < @thread.total { cut } else { 0 }]
  concat([before, @codes(), after])
}

// Each sender has one reference, and reuses it once its last message's parts have all had time to
// arrive. If the link is crowded, a retransmission may still land among the next message's parts.
test "a lossy, repeating, shuffled link delivers just what got through" (seed: u64) {
  var rng = random.new(seed), link = List<Sent>(), intact = List<Text>(), broken = 0
  is_crowded = each(true, false)
  for sender in ["ann", "bob", "cy"] {
    var start = rng.below(wait)
    usual = any_thread(edit rng, sender)
    for version in 0..8 {
      total = 2 + rng.below(2)
      var arrived = List<Sent>()
      for number in 1..=total {
        if rng.below(8) == 0 { continue }
        sent = Sent {
          at: start + rng.below(wait),
          thread: Thread { ..usual, total: u8(total) },
          number: u8(number),
          version,
          is_turkish: rng.below(2) == 0,
        }

        arrived.push(sent)
        if rng.below(2) == 0 {
          link.push(Sent { ..sent, at: sent.at + rng.below(remember) })
        }
      }

      if arrived.size == total {
        intact.push(
          arrived.map(sent => sent.text()).join(if usual.is_sixteen_bit { "💰" } else { "€" })
        )
      } else if arrived.size > 0 {
        broken += 1
      }

      start += if arrived.size == total { wait } else { 3 * wait }
      if not is_crowded { start += remember + wait }
      link.append(arrived)
    }
  }

  rng.shuffle(edit link)
  var real = new_joiner(settings)
  messages = link
      .sorted_by(sent => sent.at)
      .flat_map(sent => deliver_codes(edit real, sent, sent.codes_across_cuts()).messages)
    + real.flush()
  complete = messages.filter_map(message => match message.content {
    :whole(text) => copy text
    :doubtful(text) if is_crowded => copy text
    else => none
  })

  expect complete.sorted() == intact.sorted() and messages.size == intact.size + broken
}

// A part that's shared with an earlier message is dropped, which leaves a gap that the link didn't.
test "on a link that loses nothing, a whole message was sent, however alike they are" (seed: u64) {
  var rng = random.new(seed), real = new_joiner(settings), sent = List<Text>(), now = 0
  thread = any_thread(edit rng, "ann")
  versions = 2 + rng.below(8)
  for _ in 0..40 {
    start = now + rng.below(3 * wait)
    times = List.filled_by(thread.total, _ => start + rng.below(wait)).sorted()
    var numbers = List.filled_by(thread.total, i => u8(i + 1)), parts = List<Sent>()
    rng.shuffle(edit numbers)
    for i, at in times {
      parts.push(Sent { at, thread, number: numbers[i], version: rng.below(versions) })
    }

    sent.push(joined(parts))
    for part in parts {
      now = part.at
      for message in deliver(edit real, part).messages {
        if message.content is :whole(text) { expect sent.has(text) }
      }
    }
  }
}

// Each message has a slot of sent times to itself, so a returned sent time shows which one it is.
// The slots have nothing to do with the order of arrival.
test "messages that are sent far enough apart never mix, however alike they are" (seed: u64) {
  runs_forward = each(true, false)
  var rng = random.new(seed), link = List<Sent>(), arrivals = List<List<Sent>>()
  thread = Thread { ..any_thread(edit rng, "ann"), total: u8(2 + rng.below(2)) }
  slot_size = 2 * spread + 1
  period = 1 + rng.below(10 * wait)
  versions = 1 + rng.below(3)
  for slot in 0..20 {
    start = rng.below(period)
    var arrived = List<Sent>()
    for number in 1..=thread.total {
      if rng.below(8) == 0 { continue }
      at = start + rng.below(if rng.below(8) == 0 { 3 * wait } else { wait })
      sent_at = slot * slot_size + rng.below(spread + 1)
      sent = Sent { at, thread, number, version: rng.below(versions), sent_at }
      arrived.push(sent)
      if rng.below(2) == 0 { link.push(Sent { ..sent, at: at + rng.below(remember) }) }
    }

    link.extend(arrived)
    arrivals.push(arrived)
  }

  rng.shuffle(edit link)
  if runs_forward { link.sort_by(sent => sent.at) }

  var real = new_joiner(settings), whole = List<Int>()
  for message in link.flat_map(sent => deliver(edit real, sent).messages) + real.flush() {
    sent_at = message.sent_at_ms else panic("its parts had sent times")
    expect message.content is not :doubtful(_)  // It has no rival.

    gaps = gaps_of(message)
    parts = arrivals[sent_at / slot_size].filter(part => not gaps.has(part.number))
    expect text_of(message) == joined(parts) and parts.size + gaps.size == thread.total
    expect sent_at == parts.filter_map(part => part.sent_at).min()
    if gaps.is_empty() { whole.push(sent_at / slot_size) }
  }

  if not runs_forward { return }
  for slot, parts in arrivals {
    is_prompt = parts.all(a => parts.all(b => a.at - b.at < wait))
    expect whole.count(it => it == slot)
      == if parts.size == thread.total and is_prompt { 1 } else { 0 }
  }
}
