// A long message whose parts are still arriving.

import ./alphabet { Alphabet }
import ./user_data { Body, Coding }

// What all the parts of one message have in common.
pub data Label { sender: List<u8>, reference: u16, is_wide: Bool, total: u8, coding: Coding }

// One part of a long message. A retransmission equals the original.
pub data Segment { label: Label, number: u8, body: Body } where 1 <= number <= label.total

// The text of the consecutive parts from `first` to `last`.
pub data Fragment { first: u8, last: u8, text: Text }

// The segments are in the order of their numbers.
pub type Draft {
  pub readonly label: Label,
  pub readonly began_at: Int,
  pub readonly is_in_doubt: Bool,  // An earlier message's parts may have been mistaken for its own.
  pub readonly segments: List<Segment>,
}

pub fn Draft.new(take label: Label, began_at: Int, is_in_doubt: Bool) -> Draft {
  Draft { label, began_at, is_in_doubt, segments: [] }
}

pub fn Draft.has(self, number: u8) -> Bool { @segments.any(segment => segment.number == number) }

pub fn Draft.add(edit self, take segment: Segment) {
  proved require segment.label == @label, not @has(segment.number)

  at = @segments.find_where(held => held.number > segment.number) else @segments.size
  @segments.insert(at, segment)
}

pub fn Draft.is_complete(self) -> Bool { @segments.size == @label.total }

// Returns the numbers of the parts that are missing, in order.
pub fn Draft.gaps(self) -> List<u8> {
  var gaps = List<u8>()
  for number in 1..Int(@label.total) + 1 {
    if not @has(u8(number)) { gaps.push(u8(number)) }
  }

  gaps
}

pub fn Draft.text(self, alphabet: Alphabet) -> Text {
  proved require @is_complete()

  @decode(alphabet, @segments)
}

// Each run of parts is decoded by itself, so that no character is made from both sides of a gap.
pub fn Draft.fragments(self, alphabet: Alphabet) -> List<Fragment> {
  var fragments = List<Fragment>(), start = 0
  for at, segment in @segments {
    if @segments.get(at + 1) is some(next) and next.number - 1 == segment.number { continue }
    text = @decode(alphabet, @segments[start..at + 1])
    fragments.push(Fragment { first: @segments[start].number, last: segment.number, text })
    start = at + 1
  }

  fragments
}

fn Draft.decode(self, alphabet: Alphabet, run: [Segment]) -> Text {
  alphabet.decode(@label.coding, run.map(segment => segment.body))
}
