// Generated streams that check what must hold whatever the clock does.

import random
import ../../joiner { Message }
import ../calls { new_joiner }
import ./generators { Step, any_threads, any_wild_stream }
import ./parts { Sent, deliver, gaps_of, kenyan, settings, text_of }

test "whatever the clock does, each accepted part comes back once, in its own place" (seed: u64) {
  var rng = random.new(seed), real = new_joiner(settings)
  var accepted = List<Text>(), messages = List<Message>()
  timed_parts = each(0, 3)  // How many parts in 4 have a sent time.
  threads = any_threads(edit rng)
  for Step { flushes_first, sent } in any_wild_stream(edit rng, threads, timed_parts) {
    if flushes_first { messages.append(real.flush()) }

    receipt = deliver(edit real, sent)
    if not receipt.is_retransmission { accepted.push(sent.text()) }
    messages.append(receipt.messages)
  }

  messages.append(real.flush())
  var returned = List<Text>()
  for message in messages {
    text = text_of(message)
    gaps = gaps_of(message)
    expect (message.content is :incomplete(_)) == not gaps.is_empty()
    head = "{message.sender.utf8_lossy()} {message.reference else 999} {message.total}"
    numbers = [u8(1), 2, 3].filter(n => n <= message.total and not gaps.has(n))
    pieces = text.split('>').filter(piece => not piece.is_empty())
    expect pieces.size == numbers.size
    thread = threads.first_where(it => text.starts_with("<{it.name()} ")) else panic("never sent")
    expect thread.head() == head
    for i, piece in pieces {
      expect piece.starts_with("<{thread.name()} {numbers[i]} ")
      returned.push("{piece}>")
    }
  }

  expect returned.sorted() == accepted.sorted() and real.waiting() == 0
}

// The model can't follow a clock as wild as this, and leaves the order of ties open.
test "whatever the clock does, routes only change the form of a message's sender" (seed: u64) {
  var rng = random.new(seed), direct = new_joiner(settings), routed = new_joiner(settings)
  timed_parts = each(0, 3)  // How many parts in 4 have a sent time.
  threads = any_threads(edit rng, kenyan)
  for Step { flushes_first, sent } in any_wild_stream(edit rng, threads, timed_parts) {
    if flushes_first { expect_same_but_for_form(routed.flush(), direct.flush()) }

    receipt = deliver(edit routed, sent)
    expected = deliver(edit direct, Sent { ..sent, route: 0 })
    expect receipt.is_retransmission == expected.is_retransmission
    expect_same_but_for_form(receipt.messages, expected.messages)
  }

  expect_same_but_for_form(routed.flush(), direct.flush())
}

fn expect_same_but_for_form(messages: [Message], expected: [Message]) {
  expect messages.size == expected.size
  for i, message in messages {
    expect Message { ..message, sender: expected[i].sender } == expected[i]
    expect message.sender.last_items(9) == expected[i].sender.last_items(9)
  }
}
