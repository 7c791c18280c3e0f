// Calls a joiner as the examples do. Times are in seconds.

import ../core/alphabet { Table }
import ../core/sample_tables { sample_tables }
import ../core/wire { seven_bit }
import ../joiner { Incomplete, Joiner, Message, Part, Settings }

pub const second = 1000

pub fn new_joiner(tables: [Table] = sample_tables()) -> Joiner {
  settings = Settings { wait_ms: 60 * second, remember_ms: 600 * second, spread_ms: 10 * second }
  Joiner(settings, tables)
}

// Pushes a seven-bit part, and describes what came of it.
pub fn push(
  edit target: Joiner,
  elements: [u8],
  text: Str,
  sender: Str,
  at: Int,
  sent: Int?,
) -> Text {
  data = seven_bit(elements, text)
  receipt = target.push(Part {
    sender: sender.bytes,
    arrived_at_ms: at * second,
    coding_scheme: 0,
    has_header: not elements.is_empty(),
    user_data: data,
    sent_at_ms: sent.map(time => time * second),
  })

  shown(receipt.messages) + if receipt.is_retransmission { "(dropped)" } else { "" }
}

// Pushes a part on reference 7.
pub fn send(
  edit target: Joiner,
  number: u8,
  total: u8,
  text: Str,
  sender: Str,
  at: Int,
  sent: Int? = none,
) -> Text {
  push(edit target, [0, 3, 7, total, number], text, sender, at, sent)
}

pub fn shown(messages: [Message]) -> Text {
  messages
    .map(message => {
      content = match message.content {
        :whole(text) => text
        :doubtful(text) => "doubtful {text}"
        :incomplete(Incomplete { cause, gaps, fragments, guess }) => {
          text = fragments.map(run => run.text).join("|")
          "{cause} {text}, lacks {gaps.map(gap => Int(gap))}"
            + (guess.map(all => ", may be {all}") else "")
        }
      }

      sent = message.sent_at_ms.map(at => ", sent {at} ms") else ""
      "{message.sender.utf8_lossy()}: {content}{sent}"
    })
    .join("; ")
}
