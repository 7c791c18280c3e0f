// Examples of the settings and tables that a joiner accepts or refuses.

import ../core/sample_tables { sample_tables }
import ../joiner { Joiner, Settings }
import ./calls { brief, new_joiner, send, shown }

test "the shortest and the longest waits work" {
  wait_ms = each(1, Int.max_value())
  var it = new_joiner(Settings { wait_ms, remember_ms: wait_ms })
  at = each(Int.min_value(), 0, Int.max_value())
  expect send(edit it, at, 1, "a") == "" and send(edit it, at, 2, "b") == "ab"
  expect send(edit it, at, 2, "b") == "(dropped)" and send(edit it, at, 1, "c") == ""
  expect shown(it.flush()) == "flushed c, lacks [2], may be cb"
}

test "a setup that can't work is refused" {
  tables = sample_tables()
  expect Joiner(Settings { ..brief, wait_ms: each(0, -1) }, tables) fails :wait_not_positive
  expect Joiner(Settings { ..brief, remember_ms: 99 }, tables) fails :remember_less_than_wait
  expect Joiner(Settings { ..brief, spread_ms: -1 }, tables) fails :negative_spread
  expect Joiner(brief, []) fails :tables(:no_default)
}
