// Examples of a clock that steps back.

import ../joiner { Settings }
import ./calls { brief, new_joiner, send, shown }

test "a copy of a waiting part is dropped, even once that part is forgotten" {
  var it = new_joiner(Settings { wait_ms: 100, remember_ms: 100 })
  expect send(edit it, 500, 1, "a", total: 3) == "" and send(edit it, 401, 2, "b", total: 3) == ""
  expect send(edit it, 550, 2, "b", total: 3) == "(dropped)"
  expect send(edit it, 551, 3, "c", total: 3) == "abc"
}

test "there's no guess from a copy that's stamped a whole wait after the message began" {
  var it = new_joiner(brief)
  expect send(edit it, 0, 1, "50 ") == "" and send(edit it, 0, 2, "sent") == "50 sent"
  expect send(edit it, 200, 2, "sent") == "(dropped)" and send(edit it, 100, 1, "900 ") == ""
  expect shown(it.expire(200)) == "expired 900 , lacks [2]"
}

test "a message that's stamped earlier doesn't cut the doubt short" {
  var it = new_joiner(brief)
  expect send(edit it, 0, 1, "a1") == ""
    and send(edit it, 90, 1, "b1") == "conflict(1) a1, lacks [2]"
  expect send(edit it, 50, 2, "a2") == "doubtful b1a2"
  expect send(edit it, 189, 2, "b2") == "" and send(edit it, 189, 1, "c1") == "doubtful c1b2"
}

test "a message that's completed by a part with an earlier stamp is doubted from its latest" {
  var it = new_joiner(brief)
  expect send(edit it, 0, 1, "a1") == "" and send(edit it, 180, 1, "b1") == "expired a1, lacks [2]"
  expect send(edit it, 90, 2, "a2") == "doubtful b1a2"
  expect send(edit it, 279, 2, "b2") == "" and send(edit it, 300, 1, "c1") == "doubtful c1b2"
}

test "a message that's ended by a conflict with an earlier stamp is doubted from its latest" {
  var it = new_joiner(brief)
  expect send(edit it, 100, 1, "a1") == ""
    and send(edit it, 10, 1, "b1") == "conflict(1) a1, lacks [2]"
  expect send(edit it, 10, 2, "b2") == "doubtful b1b2"
  expect send(edit it, 199, 2, "a2") == "" and send(edit it, 210, 1, "c1") == "doubtful c1a2"
}

test "a part that's stamped within the doubt counts, even if its message began after that" {
  var it = new_joiner(brief)
  expect send(edit it, 0, 1, "a1") == ""
    and send(edit it, 1, 1, "b1") == "conflict(1) a1, lacks [2]"
  expect send(edit it, 2, 2, "b2") == "doubtful b1b2"
  expect send(edit it, 120, 1, "c1") == "" and send(edit it, 50, 2, "a2") == "doubtful c1a2"
}

test "a message that a step back expired counts as ending when its wait ran out" {
  var it = new_joiner(brief)
  expect send(edit it, 500, 1, "a1") == ""
    and send(edit it, 400, 1, "b1") == "expired a1, lacks [2]"
  expect send(edit it, 400, 2, "b2") == "doubtful b1b2"
  expect send(edit it, 699, 2, "a2") == "" and send(edit it, 699, 1, "c1") == "doubtful c1a2"
}

test "times that step back are joined only within the wait" {
  var it = new_joiner(brief)
  expect send(edit it, 500, 1, "a") == "" and send(edit it, 401, 2, "b") == "ab"
  expect send(edit it, 500, 1, "c") == "" and send(edit it, 400, 2, "d") == "expired c, lacks [2]"
}

test "a copy that's stamped up to a wait before the last call is still dropped" {
  var it = new_joiner(brief)
  expect send(edit it, 0, 1, "a", total: 1) == "a" and it.expire(each(300, 399)).is_empty()
  expect send(edit it, 299, 1, "a", total: 1) == "(dropped)"
}

test "a part that's stamped up to a wait before the last call is still doubted" {
  var it = new_joiner(brief)
  expect send(edit it, 0, 1, "50 to ") == "" and it.expire(100).size == 1
  expect it.expire(each(200, 299)).is_empty()
  expect send(edit it, 199, 2, "Ali") == ""
    and send(edit it, 199, 1, "900 to ") == "doubtful 900 to Ali"
}

test "a message that's stamped up to a wait before the last call still gets its guess" {
  var it = new_joiner(brief)
  expect send(edit it, 0, 1, "50 ") == "" and send(edit it, 0, 2, "sent") == "50 sent"
  expect send(edit it, 1, 2, "sent") == "(dropped)" and it.expire(200).is_empty()
  expect send(edit it, 100, 1, "900 ") == ""
  expect shown(it.expire(200)) == "expired 900 , lacks [2], may be 900 sent"
}
