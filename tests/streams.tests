// Generated streams, checked against a plain model and against what must never happen.

import random
import ../core/sample_tables { sample_tables }
import ../core/wire { seven_bit }
import ../joiner { Joiner, Message, Part, Receipt, Settings }

const wait = 6
const remember = 15

// A part of a seven-bit message. Its text names all the other fields, apart from the time.
data Sent { at: Int, sender: Text, reference: u8, total: u8, number: u8, version: Int }

fn Sent.thread(self) -> Text { "{@sender} {@reference} {@total}" }
fn Sent.text(self) -> Text { "<{@thread()} {@number} v{@version}>" }

fn new_joiner() -> Joiner {
  Joiner(Settings { wait_ms: wait, remember_ms: remember }, sample_tables())
}

fn push(edit target: Joiner, sent: Sent) -> Receipt {
  data = seven_bit([0, 3, sent.reference, sent.total, sent.number], sent.text())
  target.push(Part {
    sender: sent.sender.bytes,
    arrived_at_ms: sent.at,
    coding_scheme: 0,
    has_header: true,
    user_data: data,
  })
}

// There are few choices for each field, so that parts often collide.
fn any_part(edit rng: random.Rng, at: Int) -> Sent {
  total = 1 + rng.below(3)
  Sent {
    at,
    sender: if rng.below(4) == 0 { "bob" } else { "ann" },
    reference: if rng.below(4) == 0 { 1 } else { 0 },
    total: u8(total),
    number: u8(1 + rng.below(total)),
    version: rng.below(3),
  }
}

fn described(message: Message) -> Text {
  head = "{message.sender.utf8_lossy()} {message.reference else 999} {message.total} {message.began_at_ms}"
  match message.content {
    :whole(text) => "{head} whole {text}"
    :doubtful(text) => "{head} doubtful {text}"
    :incomplete(it) => {
      text = it.fragments.map(run => run.text).join("")
      "{head} {it.cause} {text} {it.gaps.map(gap => Int(gap))} {it.guess else ""}"
    }
  }
}

// The model keeps its whole history in lists, and searches them.
data Waiting { parts: List<Sent>, is_in_doubt: Bool }

type Model {
  waiting: List<Waiting> = [],
  accepted: List<Sent> = [],
  dropped: List<Sent> = [],
  troubles: List<(Text, Int)> = [],
  returned: List<Text> = [],
}

fn joined(parts: [Sent]) -> Text {
  parts.sorted_by(part => part.number).map(part => part.text()).join("")
}

fn Model.end(edit self, position: Int, cause: Str, now: Int) {
  Waiting { parts, is_in_doubt } = @waiting.remove(position)
  first = parts[0]
  head = "{first.thread()} {first.at}"
  gaps = [1, 2, 3].filter(n => n <= first.total and not parts.any(part => part.number == n))
  if is_in_doubt or not gaps.is_empty() { @troubles.push((first.thread(), now)) }
  if gaps.is_empty() {
    @returned.push("{head} {if is_in_doubt { "doubtful" } else { "whole" }} {joined(parts)}")
    return
  }

  var filled = copy parts
  for gap in gaps {
    if @dropped.last_where(part => part.thread() == first.thread() and part.number == gap)
        is some(part) {
      if first.at - part.at < wait { filled.push(part) }
    }
  }

  guess = if filled.size == first.total { joined(filled) } else { "" }
  @returned.push("{head} {cause} {joined(parts)} {gaps} {guess}")
}

fn Model.expire(edit self, now: Int) {
  while @waiting.find_where(it => it.parts[0].at + wait <= now) is some(position) {
    @end(position, "expired", @waiting[position].parts[0].at + wait)
  }
}

fn Model.position(self, sent: Sent) -> Int? {
  @waiting.find_where(it => it.parts[0].thread() == sent.thread())
}

// Returns true for a retransmission.
fn Model.push(edit self, sent: Sent) -> Bool {
  @expire(sent.at)
  if @accepted.any(part => part.text() == sent.text() and sent.at - part.at < remember) {
    @dropped.push(sent)
    return true
  }

  @accepted.push(sent)
  if @position(sent) is some(at) and @waiting[at].parts.any(part => part.number == sent.number) {
    @end(at, "conflict({sent.number})", sent.at)
  }

  if @position(sent) is none {
    is_in_doubt = @troubles.any(((thread, at)) => thread == sent.thread() and sent.at - at < wait)
    @waiting.push(Waiting { parts: [], is_in_doubt })
  }

  position = @waiting.find_where(it => it.parts.all(part => part.thread() == sent.thread()))
    else panic("it was just added")
  @waiting[position].parts.push(sent)
  if @waiting[position].parts.size == sent.total { @end(position, "", sent.at) }
  false
}

test "the joiner agrees with a plain model" (seed: u64) {
  var rng = random.new(seed), real = new_joiner(), model = Model {}, now = 0
  pace = 2 + rng.below(4)
  for _ in 0..120 {
    now += rng.below(pace)
    messages = if rng.below(8) == 0 {
      model.expire(now)
      real.expire(now)
    } else {
      sent = any_part(edit rng, now)
      receipt = push(edit real, sent)
      expect receipt.is_retransmission == model.push(sent)
      receipt.messages
    }

    expect messages.map(described).sorted() == replace(edit model.returned, []).sorted()
    expect real.waiting() == model.waiting.size
  }
}

test "whatever the clock does, each accepted part comes back once, in its own place" (seed: u64) {
  var rng = random.new(seed), real = new_joiner(), now = 0
  var accepted = List<Text>(), messages = List<Message>()
  for _ in 0..120 {
    now += rng.below(7) - 2
    at = match rng.below(40) {
      0 => Int.min_value()
      1 => Int.max_value()
      else => now
    }

    if rng.below(40) == 0 { messages.append(real.flush()) }

    sent = any_part(edit rng, at)
    receipt = push(edit real, sent)
    if not receipt.is_retransmission { accepted.push(sent.text()) }
    messages.append(receipt.messages)
  }

  messages.append(real.flush())
  var returned = List<Text>()
  for message in messages {
    (text, gaps) = match message.content {
      :whole(text) | :doubtful(text) => (text, List<u8>())
      :incomplete(it) => (it.fragments.map(run => run.text).join(""), it.gaps)
    }

    expect (message.content is :incomplete(_)) == not gaps.is_empty()
    thread = "{message.sender.utf8_lossy()} {message.reference else 999} {message.total}"
    numbers = [u8(1), 2, 3].filter(n => n <= message.total and not gaps.has(n))
    pieces = text.split('>').filter(piece => not piece.is_empty())
    expect pieces.size == numbers.size
    for i, piece in pieces {
      expect piece.starts_with("<{thread} {numbers[i]} ")
      returned.push("{piece}>")
    }
  }

  expect returned.sorted() == accepted.sorted() and real.waiting() == 0
}

// Each sender has one reference, and reuses it once its last message's parts have all had time to
// arrive. A retransmission may still land among the next message's parts.
test "a lossy, repeating, shuffled link delivers just what got through" (seed: u64) {
  var rng = random.new(seed), link = List<Sent>(), intact = List<Text>(), broken = 0
  for sender in ["ann", "bob", "cy"] {
    var start = rng.below(wait)
    for version in 0..8 {
      total = 2 + rng.below(2)
      var arrived = List<Sent>()
      for number in 1..=total {
        if rng.below(8) == 0 { continue }
        sent = Sent {
          at: start + rng.below(wait),
          sender,
          reference: 0,
          total: u8(total),
          number: u8(number),
          version,
        }

        arrived.push(sent)
        if rng.below(2) == 0 {
          link.push(Sent { ..sent, at: sent.at + rng.below(remember) })
        }
      }

      if arrived.size == total {
        intact.push(joined(arrived))
      } else if arrived.size > 0 {
        broken += 1
      }

      start += if arrived.size == total { wait } else { 3 * wait }
      link.append(arrived)
    }
  }

  rng.shuffle(edit link)
  var real = new_joiner()
  messages =
    link.sorted_by(sent => sent.at).flat_map(sent => push(edit real, sent).messages) + real.flush()
  whole =
    messages.filter_map(message => if message.content is :whole(text) { copy text } else { none })
  expect whole.sorted() == intact.sorted() and messages.size == intact.size + broken
}
