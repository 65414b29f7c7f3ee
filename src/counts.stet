// Counts how many reads have each letter beside each context.
//
// The counts are exact, up to 15. A sketch would take less memory, but it could make a rare letter
// look well supported. The keys are divided among shards by their high bits, so that threads can
// count side by side, and so that only the rest of a key has to be stored.

import ./contexts { Key, Neighbor }

const shard_count = 1 << (contexts.key_bits - 32)
const bucket_size = 8
const prefetch_distance = 16

pub const max_count = 15
pub type Count = u8 where it <= max_count

// The counts of a context's eight neighbors, in four bits each.
pub data Tally { bits: u32 }

pub fn Tally.count(self, neighbor: Neighbor) -> Count {
  u8((u64(@bits) >> (4 * neighbor)) & max_count)
}

// Whether at least `min_count` reads have some other letter in this neighbor's place.
pub fn Tally.has_rival(self, neighbor: Neighbor, min_count: Count) -> Bool {
  claim result == any n in 0..8 {
    n / 4 == neighbor / 4 and n != neighbor and @count(u8(n)) >= min_count
  } by bits

  @enough(min_count) & rivals[neighbor] != 0
}

// Returns a one in the place of each count that's at least `min_count`.
fn Tally.enough(self, min_count: Count) -> u32 {
  claim every n in 0..8 { (result >> (4 * n)) & 15 == Int(@count(u8(n)) >= min_count) } by bits

  // Each count is given a byte of its own, in which adding this carries into bit 4 if it's enough.
  boost = (16 - u32(min_count)) * 0x0101_0101
  even = (((@bits & 0x0f0f_0f0f) + boost) >> 4) & 0x0101_0101
  odd = (((@bits >> 4) & 0x0f0f_0f0f) + boost) & 0x1010_1010
  even | odd
}

// For each neighbor, the counts of the other three letters on its side.
const rivals: [u32; 9] = [
  0x0000_fff0, 0x0000_ff0f, 0x0000_f0ff, 0x0000_0fff,
  0xfff0_0000, 0xff0f_0000, 0xf0ff_0000, 0x0fff_0000,
  0,
]

// Adds one to the count of each neighbor that has a one in `ones`, unless that count is full.
fn Tally.plus(self, ones: u32) -> Tally {
  claim every n in 0..8 {
    result.count(u8(n)) == min(@count(u8(n)) + ((ones >> (4 * n)) & 1), max_count)
  } by bits

  full = @bits & (@bits >> 1) & (@bits >> 2) & (@bits >> 3)
  Tally { bits: @bits +% (ones & ~full & 0x1111_1111) }
}

// A bucket fills a cache line, and is searched with one vector comparison. It has the low 32 bits
// of up to eight keys, and their tallies. Its slots are taken in order, and a free one's tally
// is 0. A key that doesn't fit goes in the next bucket.
data Bucket {
  keys: [u32; bucket_size] = [0; bucket_size],
  tallies: [u32; bucket_size] = [0; bucket_size],
}

type Shard { buckets: List<Bucket> = [Bucket {}], used: Size = 0 }

// The low 32 bits of a key, and a one in the place of each count that a read adds to.
data Sighting { key: u32, ones: u32 }

pub type Counts { shards: List<Shard> }

pub fn Counts.new() -> Counts { Counts { shards: List.filled(shard_count, Shard {}) } }

// To save memory, the keys can be counted in several passes, each of which takes some shards.
pub type PassCount = Int where 1 <= it <= shard_count, "must be from 1 to 1024"
pub type Pass { first_shard: Int, end_shard: Int }

pub fn passes(count: PassCount) -> List<Pass> {
  List.filled_by(count, i => Pass {
    first_shard: shard_count * i / count,
    end_shard: shard_count * (i + 1) / count,
  })
}

fn Pass.has(self, key: Key) -> Bool { @first_shard <= shard_of(key) < @end_shard }

fn shard_of(key: Key) -> Int { Int(key >> 32) }

// Returns the bucket where the search for a key begins.
inline fn home(buckets: [Bucket], key: u32) -> Int {
  Int((u64(key) << 32).mul_high(u64(buckets.size)))
}

// Returns the bucket and the slot that have the key, or else the free ones where it belongs.
inline fn position(buckets: [Bucket], key: u32) -> (Int, Int) {
  var at = home(buckets, key)
  loop {
    bucket = buckets[at]
    var found: u32 = 0
    for k in 0..bucket_size {
      found |= if (bucket.keys[k] == key) | (bucket.tallies[k] == 0) { u32(1) << k } else { 0 }
    }

    if found != 0 { return (at, found.trailing_zeros()) }
    at = if at + 1 == buckets.size { 0 } else { at + 1 }
  }
}

pub inline fn Counts.prefetch(self, key: Key) {
  buckets = @shards[shard_of(key)].buckets[..]
  buckets.prefetch(home(buckets, u32.wrap(key)))
}

pub inline fn Counts.get(self, key: Key) -> Tally {
  buckets = @shards[shard_of(key)].buckets[..]
  (at, slot) = position(buckets, u32.wrap(key))
  Tally { bits: buckets[at].tallies[slot] }
}

pub fn Counts.add(edit self, batches: [Sightings]) {
  @shards.parallel_each((number, edit shard) => {
    for batch in batches { shard.add(batch.by_shard[number]) }
  })
}

// Forgets the pass's contexts that can neither support a letter nor dispute one. Every misread
// letter makes 21 of those, so they're usually most of the table.
pub fn Counts.finish(edit self, pass: Pass, min_count: Count) {
  @shards[pass.first_shard..pass.end_shard].parallel_each((_, edit shard) => {
    shard.used = shard.buckets.sum(bucket => {
      bucket.tallies.count(bits => Tally { bits }.enough(min_count) != 0)
    })

    shard.rebuild(3 * shard.used / 2, min_count)
  })
}

simd fn Shard.add(edit self, sightings: [Sighting]) {
  // A search only ends at a free slot, so a quarter of them are kept free.
  needed = @used + sightings.size
  if 4 * needed > 3 * bucket_size * @buckets.size { @rebuild(2 * needed, 1) }

  edit buckets = @buckets[..]
  for first in sightings.first_items(prefetch_distance) {
    buckets.prefetch(home(buckets, first.key))
  }

  var added = 0
  for i, sighting in sightings {
    if sightings.get(i + prefetch_distance) is some(later) {
      buckets.prefetch(home(buckets, later.key))
    }

    (at, slot) = position(buckets, sighting.key)
    edit bucket = buckets[at]
    added += Int(bucket.tallies[slot] == 0)
    bucket.keys[slot] = sighting.key
    bucket.tallies[slot] = Tally { bits: bucket.tallies[slot] }.plus(sighting.ones).bits
  }

  @used += added
}

// Moves the contexts that have a count of at least `min_count` to a table of more than `slots`.
simd fn Shard.rebuild(edit self, slots: Size, min_count: Count) {
  require min_count > 0

  var buckets = List.filled(slots / bucket_size + 1, Bucket {})
  for bucket in @buckets {
    for k, bits in bucket.tallies {
      if Tally { bits }.enough(min_count) == 0 { continue }
      (at, slot) = position(buckets, bucket.keys[k])
      buckets[at].keys[slot] = bucket.keys[k]
      buckets[at].tallies[slot] = bits
    }
  }

  @buckets = buckets
}

// What some reads add to the counts, sorted by shard.
pub type Sightings { by_shard: List<List<Sighting>> }

pub fn Sightings.new() -> Sightings { Sightings { by_shard: List.filled(shard_count, []) } }

// Replaces the sightings with those of these reads. A read counts only once for a neighbor, however
// often it repeats the context, or a repetitive read would vouch for itself.
pub fn Sightings.collect(edit self, letters: [u8], lengths: [Size], pass: Pass) {
  require lengths.sum() == letters.size

  for edit sightings in @by_shard { sightings.clear() }

  var seen = List<u64>(), at = 0
  for length in lengths {
    seen.clear()
    seen.grow_to(4 << (length.bit_width()), 0)
    for context in contexts.of(letters[at..at + length]) {
      if not pass.has(context.key) { continue }
      neighbors = u8.wrap((u32(1) << context.before) | (u32(1) << context.after))
      unseen = mark_seen(edit seen, context.key, neighbors)
      if unseen != 0 {
        @by_shard[shard_of(context.key)].push(Sighting {
          key: u32.wrap(context.key),
          ones: spread(unseen),
        })
      }
    }

    at += length
  }
}

// `seen` is a hash table of one read's keys, each above a bit for each neighbor that it has had.
// Returns the bits that are new.
inline fn mark_seen(edit seen: [u64], key: Key, neighbors: u8) -> u8 {
  var at = Int((key << (64 - contexts.key_bits)).mul_high(u64(seen.size)))
  while seen[at] != 0 and seen[at] >> 8 != key {
    at = if at + 1 == seen.size { 0 } else { at + 1 }
  }

  unseen = neighbors & ~u8.wrap(seen[at])
  seen[at] |= (key << 8) | u64(neighbors)
  unseen
}

// Moves each neighbor's bit to the bottom of its count.
fn spread(neighbors: u8) -> u32 {
  claim every n in 0..8 { (result >> (4 * n)) & 15 == (neighbors >> n) & 1 } by bits

  halves = (u32(neighbors) | (u32(neighbors) << 12)) & 0x000f_000f
  pairs = (halves | (halves << 6)) & 0x0303_0303
  (pairs | (pairs << 3)) & 0x1111_1111
}
