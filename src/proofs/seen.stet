// Why the table in `mark_seen` acts as a plain map from keys to the neighbors that they've had.

part of counts

spec fn has_bit(bits: u8, n: Int) -> Bool { 0 <= n < 8 and (bits >> n) & 1 == 1 }

spec fn has_key(entry: u64, key: Key) -> Bool { entry != 0 and entry >> 8 == key }
spec fn ends_search(entry: u64, key: Key) -> Bool { entry == 0 or entry >> 8 == key }

// Whether a search for the key gets as far as this entry.
spec fn reaches(seen: [u64], key: Key, to: Int) -> Bool {
  seen.size <= Size.largest() and every at, entry in seen {
    if is_on_the_way(first_entry(seen.size, key), at, to) { not ends_search(entry, key) }
  }
}

spec fn are_findable(seen: [u64]) -> Bool {
  every at, entry in seen {
    every key: Key {
      if has_key(entry, key) { reaches(seen, key, at) }
    }
  }
}

spec fn marks(seen: [u64], key: Key) -> u8 { marks_before(seen, key, seen.size) }

spec fn marks_before(seen: [u64], key: Key, end: Int) -> u8 {
  decreases end
  claim if every entry in seen { not has_key(entry, key) } { result == 0 }

  if end <= 0 { return 0 }
  if seen.get(end - 1) is some(entry) and has_key(entry, key) {
    u8.wrap(entry)
  } else {
    marks_before(seen, key, end - 1)
  }
}

proof fn one_entry(seen: [u64], key: Key, at: Int) {
  require are_findable(seen),
    0 <= at < seen.size,
    reaches(seen, key, at),
    ends_search(seen[at], key)
  claim every i, entry in seen {
    if has_key(entry, key) { i == at }
  } by {
    prove reaches(seen, key, i)
    prove not is_on_the_way(first_entry(seen.size, key), i, at)
    prove not is_on_the_way(first_entry(seen.size, key), at, i)
  }
}

proof fn marks_are_there(seen: [u64], key: Key, at: Int, end: Int) {
  require 0 <= at < seen.size, ends_search(seen[at], key)
  require every i, entry in seen {
    if has_key(entry, key) { i == at }
  }

  decreases end
  claim marks_before(seen, key, end) == if at < end { u8.wrap(seen[at]) } else { 0 }

  if end > 0 { marks_are_there(seen, key, at, end - 1) }
}

proof fn entry_is_found(seen: [u64], key: Key, at: Int) {
  require are_findable(seen),
    0 <= at < seen.size,
    reaches(seen, key, at),
    ends_search(seen[at], key)
  claim marks(seen, key) == u8.wrap(seen[at])

  one_entry(seen, key, at)
  marks_are_there(seen, key, at, seen.size)
}

proof fn marking(entry: u64, key: Key, neighbors: u8) {
  require ends_search(entry, key)

  spec marked = entry | ((key << 8) | u64(neighbors))
  claim marked >> 8 == key and (entry == 0 or marked != 0) by bits
  claim every n in 0..8 {
    has_bit(u8.wrap(marked), n) == (has_bit(u8.wrap(entry), n) or has_bit(neighbors, n))
  } by bits

  claim every n in 0..8 {
    has_bit(neighbors & ~u8.wrap(entry), n)
      == (has_bit(neighbors, n) and not has_bit(u8.wrap(entry), n))
  } by bits
}

proof fn other_marks_stay(before: [u64], after: [u64], other: Key, end: Int) {
  require after.size == before.size
  require every i in 0..after.size {
    after[i] == before[i] or not (has_key(before[i], other) or has_key(after[i], other))
  }

  decreases end
  claim marks_before(after, other, end) == marks_before(before, other, end)

  if end > 0 { other_marks_stay(before, after, other, end - 1) }
}

proof fn only_one_entry_changed(before: [u64], after: [u64], key: Key, at: Int) {
  require are_findable(before),
    0 <= at < before.size,
    reaches(before, key, at),
    ends_search(before[at], key)
  require after.size == before.size, every i in 0..after.size { i == at or after[i] == before[i] }
  require after[at] >> 8 == key, before[at] == 0 or after[at] != 0
  claim are_findable(after) and marks(after, key) == u8.wrap(after[at])
  claim every other: Key {
    if other != key { marks(after, other) == marks(before, other) }
  } by {
    other_marks_stay(before, after, other, after.size)
  }

  one_entry(before, key, at)
  prove reaches(after, key, at)
  prove every i, entry in after {
    every other: Key {
      if has_key(entry, other) { reaches(after, other, i) }
    }
  } by {
    if other != key { prove reaches(before, other, i) }
  }

  entry_is_found(after, key, at)
}
