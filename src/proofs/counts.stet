// Why a shard's buckets act as a plain map from keys to tallies.

part of counts

spec fn is_stop(bucket: Bucket, slot: Int, key: u32) -> Bool {
  0 <= slot < bucket_size and (bucket.keys[slot] == key or bucket.tallies[slot] == 0)
}

// Whether a search that goes round from `from` to `to` looks at `at` on the way.
spec fn is_on_the_way(from: Int, at: Int, to: Int) -> Bool {
  if from <= to { from <= at < to } else { from <= at or at < to }
}

// Whether a search for the key gets as far as this bucket.
spec fn passes_over(buckets: [Bucket], key: u32, to: Int) -> Bool {
  buckets.size <= Size.largest() and every at, bucket in buckets {
    if is_on_the_way(home(buckets.size, key), at, to) {
      every k in 0..bucket_size { not is_stop(bucket, k, key) }
    }
  }
}

// Whether a search for the key ends at this slot.
spec fn is_position(buckets: [Bucket], key: u32, at: Int, slot: Int) -> Bool {
  0 <= at < buckets.size
    and passes_over(buckets, key, at)
    and is_stop(buckets[at], slot, key)
    and every k in 0..slot { not is_stop(buckets[at], k, key) }
}

// Every key that's stored is where a search for it ends, so none is lost or stored twice.
spec fn is_searchable(buckets: [Bucket]) -> Bool {
  every at, bucket in buckets {
    every k in 0..bucket_size {
      if bucket.tallies[k] != 0 { is_position(buckets, bucket.keys[k], at, k) }
    }
  }
}

spec fn stored(buckets: [Bucket], key: u32) -> u32 {
  stored_before(buckets, key, bucket_size * buckets.size)
}

// The key's tally if it's in one of the first `end` slots, and otherwise 0.
spec fn stored_before(buckets: [Bucket], key: u32, end: Int) -> u32 {
  decreases end
  claim result == 0 or any at, bucket in buckets {
    any k in 0..bucket_size {
      bucket_size * at + k < end and bucket.keys[k] == key and bucket.tallies[k] == result
    }
  }

  claim every at, bucket in buckets {
    every k in 0..bucket_size {
      if bucket_size * at + k < end and bucket.keys[k] == key and bucket.tallies[k] != 0 {
        result != 0
      }
    }
  }

  if end <= 0 { return 0 }
  k = (end - 1) % bucket_size
  if buckets.get((end - 1) / bucket_size) is some(bucket)
      and bucket.keys[k] == key
      and bucket.tallies[k] != 0 {
    return bucket.tallies[k]
  }

  stored_before(buckets, key, end - 1)
}

spec fn count_in(buckets: [Bucket], key: u32, n: Int) -> Int {
  if 0 <= n < 8 { Tally { bits: stored(buckets, key) }.count(u8(n)) } else { 0 }
}

spec fn times_seen(sightings: [Sighting], key: u32, n: Int) -> Int {
  sightings.count(
    sighting => sighting.key == key and 0 <= n < 8 and (sighting.ones >> (4 * n)) & 1 == 1
  )
}

spec fn kept(bits: u32, min_count: Count) -> u32 {
  if Tally { bits }.has_enough(min_count) { bits } else { 0 }
}

spec fn is_moved(from: [Bucket], to: [Bucket], end: Int, min_count: Count) -> Bool {
  every key: u32 {
    stored(to, key) == kept(stored_before(from, key, end), min_count)
  }
}

proof fn search_finds_it(buckets: [Bucket], key: u32, at: Int, slot: Int) {
  require is_searchable(buckets), is_position(buckets, key, at, slot)
  claim stored(buckets, key) == buckets[at].tallies[slot]
}

proof fn one_more_slot(buckets: [Bucket], at: Int, slot: Int) {
  require is_searchable(buckets), 0 <= at < buckets.size, 0 <= slot < bucket_size

  spec end = bucket_size * at + slot
  spec bits = buckets[at].tallies[slot]
  claim every key: u32 {
    stored_before(buckets, key, end + 1)
      == if key == buckets[at].keys[slot] and bits != 0 {
        bits
      } else {
        stored_before(buckets, key, end)
      }
  }

  claim if bits != 0 { stored_before(buckets, buckets[at].keys[slot], end) == 0 }
}

spec fn is_put(before: [Bucket], after: [Bucket], at: Int, slot: Int, key: u32, bits: u32) -> Bool {
  after.size == before.size and every b in 0..after.size {
    every k in 0..bucket_size {
      if b == at and k == slot {
        after[b].keys[k] == key and after[b].tallies[k] == bits
      } else {
        after[b].keys[k] == before[b].keys[k] and after[b].tallies[k] == before[b].tallies[k]
      }
    }
  }
}

proof fn position_stays(
  before: [Bucket],
  after: [Bucket],
  at: Int,
  slot: Int,
  key: u32,
  bits: u32,
  other: u32,
  b: Int,
  k: Int,
) {
  require is_position(before, key, at, slot), bits != 0, is_put(before, after, at, slot, key, bits)
  require is_position(before, other, b, k), if b == at and k == slot { other == key }
  claim is_position(after, other, b, k)
}

proof fn only_one_changed(
  before: [Bucket],
  after: [Bucket],
  at: Int,
  slot: Int,
  key: u32,
  bits: u32,
) {
  require is_searchable(before), is_position(before, key, at, slot), bits != 0
  require is_put(before, after, at, slot, key, bits)
  claim is_searchable(after)
  claim every other: u32 {
    stored(after, other) == if other == key { bits } else { stored(before, other) }
  }

  prove every b, bucket in after {
    every k in 0..bucket_size {
      if bucket.tallies[k] != 0 { is_position(after, bucket.keys[k], b, k) }
    }
  } by {
    position_stays(before, after, at, slot, key, bits, bucket.keys[k], b, k)
  }

  search_finds_it(after, key, at, slot)
  prove every other: u32 {
    if other != key { stored(after, other) == stored(before, other) }
  } by {
    others_stay(before, after, at, slot, key, bits, other, bucket_size * after.size)
  }
}

proof fn others_stay(
  before: [Bucket],
  after: [Bucket],
  at: Int,
  slot: Int,
  key: u32,
  bits: u32,
  other: u32,
  end: Int,
) {
  require is_position(before, key, at, slot),
    is_put(before, after, at, slot, key, bits),
    other != key
  decreases end
  claim stored_before(after, other, end) == stored_before(before, other, end)

  if end > 0 {
    others_stay(before, after, at, slot, key, bits, other, end - 1)
  }
}

spec fn has_added(before: Shard, after: Shard, batches: [Sightings], number: Int) -> Bool {
  0 <= number < shard_count and every key: u32 {
    every n in 0..8 {
      count_in(after.buckets, key, n) == min(
        count_in(before.buckets, key, n)
          + batches.sum(batch => times_seen(batch.by_shard[number], key, n)),
        max_count,
      )
    }
  }
}

// Whether the entries are what's left of the first `end` slots when they're trimmed.
spec fn are_listed(buckets: [Bucket], end: Int, min_count: Count, entries: [Entry]) -> Bool {
  (every entry in entries {
    entry.tally == trimmed_before(buckets, entry.key, end, min_count)
  })
    and every key: u32 {
      trimmed_before(buckets, key, end, min_count).bits == 0
        or any entry in entries { entry.key == key }
    }
}

spec fn trimmed_before(buckets: [Bucket], key: u32, end: Int, min_count: Count) -> Tally {
  Tally { bits: stored_before(buckets, key, end) }.trimmed(min_count)
}

// Whether the buckets have each entry's key, and only tallies that an entry gave.
spec fn are_stored(entries: [Entry], buckets: [Bucket]) -> Bool {
  (every entry in entries { stored(buckets, entry.key) != 0 }) and every key: u32 {
    stored(buckets, key) == 0 or any entry in entries {
      entry.key == key and entry.tally.bits == stored(buckets, key)
    }
  }
}
