// How every example calls a joiner, and describes its answers. All times are in milliseconds.

import ../core/alphabet { Table }
import ../core/sample_tables { sample_tables }
import ../core/wire { seven_bit, sixteen_bit }
import ../joiner { Incomplete, Joiner, Message, Part, Receipt, Settings }

// These are a real gateway's settings.
pub const usual = Settings { wait_ms: 60_000, remember_ms: 600_000, spread_ms: 10_000 }

// These keep the numbers small, in an example that counts each millisecond.
pub const brief = Settings { wait_ms: 100, remember_ms: 300 }

pub const customer = "0712345678"

// Parts come from this sender unless an example names another, and `shown` only names the others.
const default_sender = "ann"

pub fn new_joiner(settings: Settings = usual, tables: [Table] = sample_tables()) -> Joiner {
  Joiner(settings, tables)
}

// Pushes a part, which has a header unless `elements` is empty.
pub fn push(
  edit target: Joiner,
  at: Int,
  elements: [u8],
  codes: [u8],
  sender: Str = default_sender,
  sent: Int? = none,
  is_sixteen_bit: Bool = false,
) -> Receipt {
  data = if is_sixteen_bit { sixteen_bit(elements, codes) } else { seven_bit(elements, codes) }
  target.push(Part {
    sender: sender.bytes,
    arrived_at_ms: at,
    coding_scheme: if is_sixteen_bit { 8 } else { 0 },
    has_header: not elements.is_empty(),
    user_data: data,
    sent_at_ms: sent,
  })
}

// Pushes a numbered seven-bit part, and describes what came of it.
pub fn send(
  edit target: Joiner,
  at: Int,
  number: u8,
  text: Str,
  sender: Str = default_sender,
  total: u8 = 2,
  reference: u8 = 7,
  sent: Int? = none,
) -> Text {
  outcome(push(edit target, at, [0, 3, reference, total, number], text, sender, sent))
}

// Pushes the customer's two parts, a second apart, and describes what came of each.
pub fn send_both(
  edit target: Joiner,
  at: Int,
  first: Str,
  second: Str,
  sent: Int? = none,
) -> List<Text> {
  earlier = send(edit target, at, 1, first, customer, sent: sent)
  [earlier, send(edit target, at + 1000, 2, second, customer, sent: sent)]
}

// Pushes a short message with no reference, and describes what came of it.
pub fn send_short(
  edit target: Joiner,
  at: Int,
  text: Str,
  sender: Str = default_sender,
  sent: Int? = none,
) -> Text {
  outcome(push(edit target, at, [], text, sender, sent))
}

pub fn outcome(receipt: Receipt) -> Text {
  shown(receipt.messages) + if receipt.is_retransmission { "(dropped)" } else { "" }
}

pub fn shown(messages: [Message]) -> Text { messages.map(described).join("; ") }

fn described(message: Message) -> Text {
  content = match message.content {
    :whole(text) => text
    :doubtful(text) => "doubtful {text}"
    :incomplete(Incomplete { cause, gaps, fragments, guess }) => {
      text = fragments.map(run => run.text).join("|")
      "{cause} {text}, lacks {gaps.map(gap => Int(gap))}"
        + (guess.map(all => ", may be {all}") else "")
    }
  }

  sender = if message.sender == default_sender { "" } else { "{message.sender.utf8_lossy()}: " }
  "{sender}{content}{sent_note(message.sent_at_ms)}"
}

// How the description of a message with this sent time ends.
pub fn sent_note(sent: Int?) -> Text { sent.map(at => ", sent {at}") else "" }
