// The parts that generated streams are made of, how they're pushed, and how answers are read.

import ../../joiner { Joiner, Message, Receipt, Settings }
import ../calls { push }

pub const wait = 6
pub const remember = 15
pub const spread = 3
pub const settings = Settings { wait_ms: wait, remember_ms: remember, spread_ms: spread }
pub const kenyan = "+254712345678"

// What the parts of one message have in common. A phone is named by its number in full, with a +.
pub data Thread { sender: Text, reference: u16, is_wide: Bool, total: u8, is_sixteen_bit: Bool }

// As much of a thread as a returned message shows.
pub fn Thread.head(self) -> Text { "{@sender} {@reference} {@total}" }
pub fn Thread.name(self) -> Text { "{@head()} {@is_wide} {@is_sixteen_bit}" }

// A part whose text names all its other fields, apart from the times and the route. Turkish shows
// in one letter, which has the same septet in either language.
pub data Sent {
  at: Int,
  thread: Thread,
  number: u8,
  version: Int,
  is_turkish: Bool = false,
  sent_at: Int? = none,
  route: Int = 0,
}

pub const routes = 5

// The sender as this part's route writes it. A foreign number always has its country code, and one
// of nine digits in all has its + too.
pub fn Sent.written(self) -> Text {
  if @thread.sender.strip_prefix("+254") is some(national) {
    return ["+254", "254", "0", "", "00254"][@route] + national
  }

  digits = @thread.sender.strip_prefix("+") else return @thread.sender
  if digits.size == 9 { return @thread.sender }
  ["+", "", "00"][@route % 3] + digits
}

fn Sent.name(self) -> Text { "<{@thread.name()} {@number} v{@version}" }

pub fn Sent.text(self) -> Text {
  @name() + if @is_turkish { "ı>" } else { "ì>" }
}

pub fn Sent.codes(self) -> List<u8> {
  if not @thread.is_sixteen_bit { return concat([@name(), "\u{7}>"]) }

  var units = List<u16>(), bytes = List<u8>()
  units.extend_utf16(@text())
  for unit in units { bytes.put_be16(unit) }
  bytes
}

pub fn deliver(edit target: Joiner, sent: Sent) -> Receipt {
  deliver_codes(edit target, sent, sent.codes())
}

pub fn deliver_codes(edit target: Joiner, sent: Sent, codes: [u8]) -> Receipt {
  Thread { sender: _, reference, is_wide, total, is_sixteen_bit } = sent.thread
  [high, low] = reference.be_bytes()
  var elements: List<u8> = if is_wide { [8, 4, high, low] } else { [0, 3, low] }
  elements.extend([total, sent.number])
  if sent.is_turkish { elements.extend([0x25, 1, 1]) }

  push(edit target, sent.at, elements, codes, sent.written(), sent.sent_at, is_sixteen_bit)
}

// All the text that a message holds, with nothing in its gaps.
pub fn text_of(message: Message) -> Text {
  match message.content {
    :whole(text) | :doubtful(text) => text
    :incomplete(it) => it.fragments.map(run => run.text).join("")
  }
}

pub fn gaps_of(message: Message) -> List<u8> {
  if message.content is :incomplete(it) { it.gaps } else { [] }
}

pub fn joined(parts: [Sent]) -> Text {
  parts.sorted_by(part => part.number).map(part => part.text()).join("")
}
