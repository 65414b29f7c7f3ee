// Why the table in `mark_seen` acts as a plain map from keys to the neighbors that they've had.

part of counts

spec fn has_bit(bits: u8, n: Int) -> Bool { 0 <= n < 8 and (bits >> n) & 1 == 1 }

spec fn has_key(entry: u64, key: Key) -> Bool { entry != 0 and entry >> 8 == key }
spec fn ends_search(entry: u64, key: Key) -> Bool { entry == 0 or entry >> 8 == key }

// Whether a search for the key gets as far as this entry.
spec fn reaches(seen: [u64], key: Key, to: Int) -> Bool {
  seen.size <= Size.largest() and every at, entry in seen {
    if is_on_the_way(first_entry(seen.size, key), at, to) { not ends_search(entry, key) }
  }
}

spec fn are_findable(seen: [u64]) -> Bool {
  every at, entry in seen {
    every key: Key {
      if has_key(entry, key) { reaches(seen, key, at) }
    }
  }
}

spec fn marks(seen: [u64], key: Key) -> u8 { marks_before(seen, key, seen.size) }

spec fn marks_before(seen: [u64], key: Key, end: Int) -> u8 {
  decreases end
  claim if every entry in seen { not has_key(entry, key) } { result == 0 }

  if end <= 0 { return 0 }
  if seen.get(end - 1) is some(entry) and has_key(entry, key) {
    u8.wrap(entry)
  } else {
    marks_before(seen, key, end - 1)
  }
}

proof fn one_entry(seen: [u64], key: Key, at: Int) {
  require are_findable(seen),
    0 <= at < seen.size,
    reaches(seen, key, at),
    ends_search(seen[at], key)
  claim every i, entry in seen {
    if has_key(entry, key) { i == at }
  }
}

proof fn entry_is_found(seen: [u64], key: Key, at: Int) {
  require are_findable(seen),
    0 <= at < seen.size,
    reaches(seen, key, at),
    ends_search(seen[at], key)
  claim marks(seen, key) == u8.wrap(seen[at])

  one_entry(seen, key, at)
}

proof fn only_one_entry_changed(before: [u64], after: [u64], key: Key, at: Int) {
  require are_findable(before),
    0 <= at < before.size,
    reaches(before, key, at),
    ends_search(before[at], key)
  require after.size == before.size, every i in 0..after.size { i == at or after[i] == before[i] }
  require after[at] >> 8 == key, before[at] == 0 or after[at] != 0
  claim are_findable(after) and marks(after, key) == u8.wrap(after[at])
  claim every other: Key {
    if other != key { marks(after, other) == marks(before, other) }
  }

  entry_is_found(after, key, at)
}
