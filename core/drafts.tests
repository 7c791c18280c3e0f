import ./user_data { Body, Languages }

fn part(number: u8, sent_at: Int?) -> Segment {
  label = Label {
    sender_key: "ann",
    reference: 7,
    is_wide: false,
    total: 9,
    coding: :seven_bit,
    has_sent_times: sent_at is not none,
  }

  Segment { label, sent_at, number, body: Body { languages: Languages {}, codes: [] } }
}

// Makes a draft from each list of sent times, and numbers them in order.
fn drafts_of(sent_times: [List<Int>]) -> Drafts {
  var drafts = Drafts.new()
  for serial, times in sent_times {
    var draft = Draft(part(1, 0).label, "ann", 0, serial)
    for i, time in times { draft.add(part(u8(i + 1), time), 0) }
    drafts.add(draft)
  }

  drafts
}

test "a part fits a draft if it was sent within the spread of all its parts" {
  sent_at = each(-10..20)
  var drafts = drafts_of([[3, 7, 0]])
  expect drafts.remove_first_fit(part(9, sent_at), 10)?.sent
    == if -3 <= sent_at <= 10 { Span { earliest: 0, latest: 7 } } else { none }
}

test "the drafts that a part fits are found in the order that they began" {
  var drafts = drafts_of([[99], [16], [0], [9, 19], [8]])
  for serial in [1, 2, 4] {
    expect drafts.remove_first_fit(part(9, 8), 10)?.serial == serial
  }

  expect drafts.remove_first_fit(part(9, 8), 10) is none and drafts.by_id.size == 2
}

test "a part is held only with its own sent time, by any draft" {
  drafts = drafts_of([[5], [0, 6]])
  expect drafts.hold(part(2, 6), 10) and drafts.hold(part(1, 5), 10)
  expect not drafts.hold(part(2, each(none, some(5))), 10)
}

test "a part with no sent time fits no draft that has them" {
  var drafts = drafts_of([[0]])
  expect drafts.remove_first_fit(part(2, none), 10) is none
}

test "the ends of time are further apart than any spread" {
  var drafts = drafts_of([[Int.min_value()], [Int.max_value()]])
  expect drafts.remove_first_fit(part(2, 0), Int.max_value())?.serial == 1
  expect drafts.remove_first_fit(part(2, 0), Int.max_value()) is none
  expect drafts.remove_first_fit(part(2, -1), Int.max_value())?.serial == 0
  expect drafts.by_sent.is_empty()
}
