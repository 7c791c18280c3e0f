test "an entry lapses at its deadline, whether or not it was swept" {
  var recent = Recent<Int, Int>.new()
  recent.put(1, 50, 10)
  recent.sweep(9)
  expect recent.get(1, 9) == 50 and recent.has(1, -99)
  expect not recent.has(1, 10) and not recent.has(2, 0)
}

test "a steady stream keeps every live entry, and few lapsed ones" {
  var recent = Recent<Int, Int>.new()
  for now in 0..20_000 {
    recent.sweep(now)
    recent.put(now, 0, now + 1000)
    expect recent.has(max(now - 999, 0), now) and recent.entries.size <= 1500
  }

  for _ in 0..400 { recent.sweep(30_000) }
  expect recent.entries.is_empty()
}
