fn followed(times: [Int]) -> List<Int> {
  var clock = SteadyClock(10)
  _ = clock.follow(-10)
  times.map(now => clock.follow(now))
}

test "a clock that runs steadily, or steps back, is believed at once" {
  expect followed([0, 10, 20, 12, 21, -500]) == [0, 10, 20, 12, 21, -500]
}

test "coming back from far in the past is a leap" {
  expect followed([0, 10, 20, 12, -500, 21, 30, 31]) == [0, 10, 20, 12, -500, -500, -500, 31]
}

test "a leap is believed once the clock has run on from it" {
  expect followed([0, 100, 109, 110, 111]) == [0, 0, 0, 110, 111]
}

test "a leap is forgotten once the clock is back" {
  expect followed([0, 100, 109, 1, 200, 2]) == [0, 0, 0, 1, 1, 2]
}

test "calls that are far apart are each believed by the next" {
  expect followed([0, 100, 200, 300]) == [0, 0, 100, 200]
}

test "a stamp that's stuck doesn't stop a leap from being believed" {
  expect followed([0, 100, 0, 105, 0, 110]) == [0, 0, 0, 0, 0, 110]
}

test "a stamp that's stuck far in the past only counts the first time" {
  expect followed([0, -500, 1, -500, 11, -500, 12]) == [0, -500, -500, -500, 11, -500, 12]
}

test "a time that the clock has gone on from isn't taken for a stuck stamp" {
  expect followed([100, 110, 5, 3, 100, 110, 5, 100]) == [-10, 110, 5, 3, 3, 110, 5, 5]
}
