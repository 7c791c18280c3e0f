// Makes each call on both a joiner and the model, and expects the same answers.

import random
import ../../joiner { Joiner, Message, Settings }
import ../calls { new_joiner, sent_note }
import ./model { Model }
import ./parts { Sent, Thread, deliver, spread, text_of, wait }

pub type Pair { real: Joiner, model: Model }

pub fn Pair.new(remember_ms: Int, spread_ms: Int = spread) -> Pair {
  real = new_joiner(Settings { wait_ms: wait, remember_ms, spread_ms })
  Pair { real, model: Model { remember_ms, spread_ms } }
}

pub fn Pair.push(edit self, sent: Sent) {
  receipt = deliver(edit @real, sent)
  expect receipt.is_retransmission == @model.push(sent)
  @compare(receipt.messages)
}

pub fn Pair.expire(edit self, now: Int) {
  @model.expire(now)
  @compare(@real.expire(now))
}

pub fn Pair.flush(edit self) {
  @model.expire(Int.max_value(), "flushed")
  @compare(@real.flush())
}

// Gives a bad stamp to `expire`, or to a stranger's message of one part, whose words are new.
pub fn Pair.stamp(edit self, edit rng: random.Rng, at: Int) {
  if rng.below(2) == 0 { return @expire(at) }

  thread = Thread { sender: "MPESA", reference: 0, is_wide: false, total: 1, is_sixteen_bit: false }
  @push(Sent { at, thread, number: 1, version: @model.accepted.size })
}

// Messages that began together may come in any order.
fn Pair.compare(edit self, messages: [Message]) {
  expected = replace(edit @model.returned, [])
  expect messages.map(described).sorted() == expected.map(it => it.1).sorted()
  expect messages.map(message => message.began_at_ms) == expected.map(it => it.0)
  expect @real.waiting() == @model.waiting.size
}

fn described(message: Message) -> Text {
  head = "{message.sender.utf8_lossy()} {message.reference else 999} {message.total} {message.began_at_ms}"
    + sent_note(message.sent_at_ms)
  text = text_of(message)
  match message.content {
    :whole(_) => "{head} whole {text}"
    :doubtful(_) => "{head} doubtful {text}"
    :incomplete(it) => "{head} {it.cause} {text} {it.gaps.map(gap => Int(gap))} {it.guess else ""}"
  }
}
