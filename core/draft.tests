import ./sample_tables { sample_tables }
import ./user_data { Languages }

fn draft_of(total: u8, parts: [(u8, Str)]) -> Draft {
  require Set.of(parts.map(part => part.0)).size == parts.size

  label = Label {
    sender_key: "700000001",
    reference: 7,
    is_wide: false,
    total,
    coding: :seven_bit,
    has_sent_times: false,
  }

  var draft = Draft(label, "254700000001", 0)
  for (number, codes) in parts {
    body = Body { languages: Languages {}, codes: codes.bytes }
    draft.add(Segment { label, number, body }, 0)
  }

  draft
}

test "parts are joined in the order of their numbers" {
  draft = draft_of(3, [(3, "Wanjiku"), (1, "Send "), (2, "500 to ")])
  expect draft.is_complete() and draft.gaps().is_empty()
  expect draft.text(Alphabet(sample_tables())) == "Send 500 to Wanjiku"
}

test "gaps are listed, and the runs between them are kept apart" {
  draft = draft_of(7, [(6, "f"), (3, "c"), (2, "b")])
  expect not draft.is_complete() and draft.gaps() == [1, 4, 5, 7]
  expect draft.fragments(Alphabet(sample_tables()))
    == [Fragment { first: 2, last: 3, text: "bc" }, Fragment { first: 6, last: 6, text: "f" }]
}

test "an escape doesn't reach across a gap" {
  draft = draft_of(3, [(1, "5\u{1b}"), (3, "each")])
  expect draft.fragments(Alphabet(sample_tables())).map(run => run.text) == ["5\u{fffd}", "each"]
}

test "the last of 255 parts can be missing or present" {
  expect draft_of(255, [(1, "a")]).gaps().last() == 255
  expect draft_of(255, [(255, "z"), (254, "y")]).fragments(Alphabet(sample_tables()))
    == [Fragment { first: 254, last: 255, text: "yz" }]
}
