// A map whose entries lapse. Times are the gateway's, and a deadline is an i128 so that adding a
// wait to any time fits.

data Entry<V: Owned> { value: V, until: i128 }

pub type Recent<K: Key + Owned, V: Owned> { entries: Map<K, Entry<V>>, next_to_sweep: Size }

pub fn Recent.new() -> Recent<K, V> { Recent { entries: Map(), next_to_sweep: 0 } }

// Counts the entries that take up memory, including lapsed ones that haven't been swept.
pub fn Recent.size(self) -> Size { @entries.size }

pub fn Recent.put(edit self, take key: K, take value: V, until: i128) {
  claim @until(old key) == until
  claim every other: K { other == old key or @until(other) == (old self).until(other) }

  _ = @entries.put(key, Entry { value, until })
}

pub fn Recent.get(self, key: read K, now: Int) -> read V? {
  entry = try @entries.get(key)
  if now < entry.until { entry.value } else { none }
}

pub fn Recent.has(self, key: read K, now: Int) -> Bool { @get(key, now) is not none }

// Returns when the entry lapses, even if it already has, unless it's been swept.
pub fn Recent.until(self, key: read K) -> i128? { @entries.get(key)?.until }

// This has to be more than the one entry that a push adds, or lapsed entries would pile up.
pub const sweep_size = 4

// Frees any of the next few entries that have lapsed. Doing a little each time means that no call
// pauses.
pub fn Recent.sweep<K: Key + Owned + Copy, V: Owned>(edit self, now: i128) {
  claim every key: K {
    @until(key) == (old self).until(key)
      or (@until(key) is none and (old self).until(key) is some(until) and until <= now)
  }

  if @entries.is_empty() { return }
  for _ in 0..sweep_size { _ = @sweep_one(now) }
}

// Looks at the next entry in turn. If that has lapsed, this frees it and returns its key.
pub fn Recent.sweep_one<K: Key + Owned + Copy, V: Owned>(edit self, now: i128) -> K? {
  if @entries.is_empty() { return none }
  if @next_to_sweep >= @entries.size { @next_to_sweep = 0 }

  if now < @entries.value_at(@next_to_sweep).until {
    @next_to_sweep += 1
    return none
  }

  key = copy @entries.key_at(@next_to_sweep)
  _ = @entries.swap_remove(key)
  key
}
