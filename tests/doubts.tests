// Examples of doubts and guesses, for parts without sent times.

import ./calls { brief, new_joiner, send, shown }

test "a copy of an old part isn't joined to the next message on its reference" {
  var it = new_joiner(brief)
  expect send(edit it, 0, 1, "50 to ") == "" and send(edit it, 1, 2, "Ali") == "50 to Ali"
  expect send(edit it, 2, 1, "900 to ") == ""
  expect send(edit it, 3, 2, "Ali") == "(dropped)" and send(edit it, 4, 1, "50 to ") == "(dropped)"
  expect send(edit it, 5, 2, "Zawadi") == "doubtful 900 to Zawadi"
}

test "a reference is trusted again one wait after a copy was dropped" {
  var it = new_joiner(brief)
  expect send(edit it, 0, 1, "a") == "" and send(edit it, 0, 2, "b") == "ab"
  expect send(edit it, 50, 2, "b") == "(dropped)"
  expect send(edit it, 150, 1, "c") == "" and send(edit it, 150, 2, "d") == "cd"
}

test "a message that begins like the last one isn't made whole by the next" {
  var it = new_joiner(brief)
  expect send(edit it, 0, 1, "500 to ") == "" and send(edit it, 0, 2, "Ali") == "500 to Ali"
  expect send(edit it, 110, 1, "500 to ") == "(dropped)" and send(edit it, 150, 2, "Baraka") == ""
  expect send(edit it, each(151, 249), 1, "9000 to ") == "doubtful 9000 to Baraka"
}

test "a conflict that's dropped as a copy doesn't make the waiting message whole" {
  var it = new_joiner(brief)
  expect send(edit it, 0, 1, "500 to ") == "" and send(edit it, 0, 2, "Ali") == "500 to Ali"
  expect send(edit it, 10, 1, "9000 to ") == ""
  expect send(edit it, 20, 1, "500 to ") == "(dropped)"
  expect send(edit it, 21, 2, "Baraka") == "doubtful 9000 to Baraka"
}

test "a part that could belong to either side of a conflict doesn't make a whole message" {
  var it = new_joiner(brief)
  expect send(edit it, 0, 1, "50 to ") == ""
  expect send(edit it, 1, 1, "900 to ") == "conflict(1) 50 to , lacks [2]"
  expect send(edit it, 2, 2, "Ali") == "doubtful 900 to Ali"
}

test "a part that comes after its message expired doesn't make the next one whole" {
  var it = new_joiner(brief)
  expect send(edit it, 0, 1, "50 to ") == "" and it.expire(each(100, 150)).size == 1
  expect send(edit it, 199, 2, "Ali") == ""
    and send(edit it, 250, 1, "900 to ") == "doubtful 900 to Ali"
}

test "a reference is trusted again one wait after its message expired" {
  var it = new_joiner(brief)
  expect send(edit it, 0, 1, "a") == "" and it.expire(each(100, 199)).size == 1
  expect send(edit it, 199, 1, "x", "bob") == "" and send(edit it, 199, 2, "y", "bob") == "bob: xy"
  expect send(edit it, 200, 1, "b") == "" and send(edit it, 201, 2, "c") == "bc"
}

test "doubt lasts while a mix could be putting later messages out of step" {
  var it = new_joiner(brief)
  expect send(edit it, 0, 1, "a1") == ""
    and send(edit it, 10, 1, "b1") == "conflict(1) a1, lacks [2]"
  expect send(edit it, 90, 2, "a2") == "doubtful b1a2"
  expect send(edit it, 105, 2, "b2") == "" and send(edit it, 180, 1, "c1") == "doubtful c1b2"
  expect send(edit it, 270, 2, "c2") == "" and send(edit it, 300, 1, "d1") == "doubtful d1c2"
  expect send(edit it, 400, 1, "e1") == "" and send(edit it, 401, 2, "e2") == "e1e2"
}

test "a part that comes after a flush doesn't make the next message whole" {
  var it = new_joiner(brief)
  expect send(edit it, 0, 1, "a1") == "" and it.flush().size == 1
  expect send(edit it, 1, 2, "a2") == "" and send(edit it, 2, 1, "b1") == "doubtful b1a2"
}

test "a message soon after a flush doesn't cut the doubt short" {
  var it = new_joiner(brief)
  expect send(edit it, 100, 1, "a1") == "" and it.flush().size == 1
  at = each(0, 100)
  expect send(edit it, at, 1, "b1") == "" and send(edit it, at, 2, "b2") == "doubtful b1b2"
  expect send(edit it, 299, 2, "a2") == "" and send(edit it, 299, 1, "c1") == "doubtful c1a2"
}

test "a message that ends like the last one is incomplete, with a guess" {
  var it = new_joiner(brief)
  expect send(edit it, 0, 1, "50 ") == "" and send(edit it, 1, 2, "sent") == "50 sent"
  expect send(edit it, 150, 1, "900 ") == ""
    and send(edit it, each(51, 249), 2, "sent") == "(dropped)"
  expect shown(it.expire(249)) == ""
  expect shown(it.expire(9999)) == "expired 900 , lacks [2], may be 900 sent"
}

test "there's no guess unless every gap had a copy dropped within the wait" {
  var it = new_joiner(brief)
  for number in 1..=3 { _ = send(edit it, 0, u8(number), "a", total: 3) }
  expect send(edit it, 50, 2, "a", total: 3) == "(dropped)"
    and send(edit it, 51, 3, "a", total: 3) == "(dropped)"
  expect send(edit it, 150, 1, "b", total: 3) == ""
  expect shown(it.expire(250)) == "expired b, lacks [2, 3]"
}
