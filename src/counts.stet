// Counts how many reads have each letter beside each context.
//
// The counts are exact, up to 15. A sketch would take less memory, but it could make a rare letter
// look well supported. The keys are divided among shards by their high bits, so that threads can
// count side by side, and so that only the rest of a key has to be stored.

part proofs/counts, proofs/seen

import ./contexts { Key, Neighbor }
import ./fastq { letters_of_read }

pub const shard_count = 1 << (contexts.key_bits - 32)
const bucket_size = 8
const prefetch_distance = 16

pub const max_count = 15
pub type Count = u8 where it <= max_count

// The counts of a context's eight neighbors, in four bits each.
pub data Tally { bits: u32 }

pub fn Tally.count(self, neighbor: Neighbor) -> Count {
  u8((u64(@bits) >> (4 * neighbor)) & max_count)
}

// Whether at least `min_count` reads have some other letter in this neighbor's place.
pub fn Tally.has_rival(self, neighbor: Neighbor, min_count: Count) -> Bool {
  claim result == any n in 0..8 {
    n / 4 == neighbor / 4 and n != neighbor and @count(u8(n)) >= min_count
  } by bits

  @enough(min_count) & rivals[neighbor] != 0
}

pub spec fn Tally.has_enough(self, min_count: Count) -> Bool {
  any n in 0..8 { @count(u8(n)) >= min_count }
}

// Returns a one in the place of each count that's at least `min_count`.
fn Tally.enough(self, min_count: Count) -> u32 {
  claim every n in 0..8 { (result >> (4 * n)) & 15 == Int(@count(u8(n)) >= min_count) } by bits

  claim (result != 0) == @has_enough(min_count) by bits

  // Each count is given a byte of its own, in which adding this carries into bit 4 if it's enough.
  boost = (16 - u32(min_count)) * 0x0101_0101
  even = (((@bits & 0x0f0f_0f0f) + boost) >> 4) & 0x0101_0101
  odd = (((@bits >> 4) & 0x0f0f_0f0f) + boost) & 0x1010_1010
  even | odd
}

// Zeroes the counts that are below `min_count`, which can neither support a letter nor dispute one.
fn Tally.trimmed(self, min_count: Count) -> Tally {
  claim every n in 0..8 {
    result.count(u8(n)) == if @count(u8(n)) >= min_count { @count(u8(n)) } else { 0 }
  } by bits

  claim if @bits == 0 { result.bits == 0 } by bits

  Tally { bits: @bits & (@enough(min_count) *% max_count) }
}

// For each neighbor, the counts of the other three letters on its side.
const rivals: [u32; 9] = [
  0x0000_fff0, 0x0000_ff0f, 0x0000_f0ff, 0x0000_0fff,
  0xfff0_0000, 0xff0f_0000, 0xf0ff_0000, 0x0fff_0000,
  0,
]

// Adds one to the count of each neighbor that has a one in `ones`, unless that count is full.
fn Tally.plus(self, ones: u32) -> Tally {
  claim every n in 0..8 {
    result.count(u8(n)) == min(@count(u8(n)) + ((ones >> (4 * n)) & 1), max_count)
  } by bits

  claim if ones & 0x1111_1111 != 0 { result.bits != 0 } by bits

  full = @bits & (@bits >> 1) & (@bits >> 2) & (@bits >> 3)
  Tally { bits: @bits +% (ones & ~full & 0x1111_1111) }
}

// A bucket fills a cache line, and is searched with one vector comparison. It has the low 32 bits
// of up to eight keys, and their tallies. Its slots are taken in order, and a free one's tally
// is 0. A key that doesn't fit goes in the next bucket.
data Bucket {
  keys: [u32; bucket_size] = [0; bucket_size],
  tallies: [u32; bucket_size] = [0; bucket_size],
}

pub type Shard { buckets: List<Bucket> = [Bucket {}], used: Size = 0 }
  claim is_searchable(@buckets)

// The low 32 bits of a key, and a one in the place of each count that a read adds to.
type Sighting { key: u32, ones: u32 }
  claim @ones & 0x1111_1111 != 0

pub type Counts { shards: List<Shard> }
  claim @shards.size == shard_count

// What the table holds for a key, wherever that is.
pub spec fn Counts.tally(self, key: Key) -> Tally {
  Tally { bits: stored(@shards[shard_of(key)].buckets, u32.wrap(key)) }
}

// Whether each count is how many of these reads show it, up to 15. One that doesn't come to
// `min_count` may have been forgotten.
pub spec fn Counts.are_exact(self, reads: [List<u8>], min_count: Count) -> Bool {
  every key: Key {
    every n in 0..8 {
      showing = reads.count(letters => contexts.shows(letters, key, n))
      @tally(key).count(u8(n)) == min(showing, max_count)
        or (@tally(key).count(u8(n)) == 0 and showing < min_count)
    }
  }
}

pub fn Counts.new() -> Counts {
  claim every key: Key { result.tally(key).bits == 0 }

  Counts { shards: List.filled(shard_count, Shard {}) }
}

// To save memory, the keys can be counted in several passes, each of which takes some shards.
pub type PassCount = Int where 1 <= it <= shard_count, "must be from 1 to 1024"
pub type Pass { first_shard: Int, end_shard: Int }

pub fn passes(count: PassCount) -> List<Pass> {
  // Every key is counted in exactly one of them.
  claim every key: Key {
    any pass in result { pass.has(key) }
  } by {
    prove result[((shard_of(key) + 1) * count - 1) / shard_count].has(key)
  }

  claim every j in 0..result.size {
    every i in 0..j { result[i].end_shard <= result[j].first_shard }
  }

  List.filled_by(count, i => Pass {
    first_shard: shard_count * i / count,
    end_shard: shard_count * (i + 1) / count,
  })
}

pub fn Pass.has(self, key: Key) -> Bool { @first_shard <= shard_of(key) < @end_shard }

fn shard_of(key: Key) -> Int { Int(key >> 32) }

// Returns the bucket where the search for a key begins.
inline fn home(bucket_count: Size, key: u32) -> Int {
  Int((u64(key) << 32).mul_high(u64(bucket_count)))
}

// Returns the bucket and the slot that have the key, or else the free ones where it belongs.
inline fn position(buckets: [Bucket], key: u32) -> (Int, Int) {
  claim is_position(buckets, key, result.0, result.1)

  var at = home(buckets.size, key)
  loop {
    // No bucket on the way here had the key, or room for it.
    invariant passes_over(buckets, key, at)

    found = buckets[at].stops(key)
    if found != 0 { return (at, first_slot(found)) }
    at = if at + 1 == buckets.size { 0 } else { at + 1 }
  }
}

// Returns a bit for each slot that has the key or is free.
inline fn Bucket.stops(self, key: u32) -> u32 {
  claim result < 256 and every k in 0..8 { ((result >> k) & 1 == 1) == is_stop(self, k, key) }

  var found: u32 = 0
  for k in 0..bucket_size {
    found |= if (@keys[k] == key) | (@tallies[k] == 0) { u32(1) << k } else { 0 }
  }

  found
}

inline fn first_slot(found: u32) -> Int {
  proved require 0 < found < 256
  claim 0 <= result < 8 and every k in 0..8 {
    if k <= result { ((found >> k) & 1 == 1) == (k == result) }
  } by bits

  found.trailing_zeros()
}

// Sets a key's tally, at the position that a search for it gave.
inline fn put(edit buckets: [Bucket], at: Int, slot: Int, key: u32, bits: u32) {
  proved require is_searchable(buckets) and is_position(buckets, key, at, slot) and bits != 0
  claim is_searchable(buckets)
  claim every other: u32 {
    stored(buckets, other) == if other == key { bits } else { stored(old buckets, other) }
  }

  edit bucket = buckets[at]
  bucket.keys[slot] = key
  bucket.tallies[slot] = bits
  proof only_one_changed(old buckets, buckets, at, slot, key, bits)
}

pub inline fn Counts.prefetch(self, key: Key) {
  buckets = @shards[shard_of(key)].buckets[..]
  buckets.prefetch(home(buckets.size, u32.wrap(key)))
}

pub inline fn Counts.get(self, key: Key) -> Tally {
  claim result == @tally(key)

  buckets = @shards[shard_of(key)].buckets[..]
  (at, slot) = position(buckets, u32.wrap(key))
  Tally { bits: buckets[at].tallies[slot] }
}

pub fn Counts.add(edit self, batches: [Sightings]) {
  // Every sighting is counted once, however full the table is and whatever else it has.
  claim every key: Key {
    every n in 0..8 {
      @tally(key).count(u8(n)) == min(
        (old self).tally(key).count(u8(n)) + batches.sum(batch => batch.times(key, n)),
        max_count,
      )
    }
  }

  @shards.parallel_each((number, edit shard) => {
    invariant @shards.size == shard_count
    invariant every i in 0..number { has_added(old @shards[i], @shards[i], batches, i) }
    invariant every i in number..shard_count { @shards[i] == old @shards[i] }

    shard.add_all(batches, number)
  })
}

// Forgets the pass's contexts that can neither support a letter nor dispute one. Every misread
// letter makes 21 of those, so they're usually most of the table.
pub fn Counts.finish(edit self, pass: Pass, min_count: Count) {
  claim every key: Key {
    is_forgotten = pass.has(key) and not (old self).tally(key).has_enough(min_count)
    @tally(key).bits == if is_forgotten { 0 } else { (old self).tally(key).bits }
  }

  @shards[pass.first_shard..pass.end_shard].parallel_each(
    (_, edit shard) => shard.finish(min_count)
  )
}

fn Shard.finish(edit self, min_count: Count) {
  @used =
    @buckets.sum(bucket => bucket.tallies.count(bits => Tally { bits }.enough(min_count) != 0))
  @rebuild(3 * @used / 2, min_count)
}

fn Shard.add_all(edit self, batches: [Sightings], number: Int) {
  proved require 0 <= number < shard_count
  claim has_added(old self, self, batches, number)

  for i, batch in batches {
    invariant has_added(old self, self, batches[..i], number)

    @add(batch.by_shard[number])
  }
}

simd fn Shard.add(edit self, sightings: [Sighting]) {
  claim every key: u32 {
    every n in 0..8 {
      count_in(@buckets, key, n)
        == min(count_in(old @buckets, key, n) + times_seen(sightings, key, n), max_count)
    }
  }

  // A search only ends at a free slot, so a quarter of them are kept free.
  needed = @used + sightings.size
  if 4 * needed > 3 * bucket_size * @buckets.size { @rebuild(2 * needed, 1) }

  edit buckets = @buckets[..]
  for first in sightings.first_items(prefetch_distance) {
    buckets.prefetch(home(buckets.size, first.key))
  }

  var added = 0
  for i, sighting in sightings {
    invariant every key: u32 {
      every n in 0..8 {
        count_in(buckets, key, n)
          == min(count_in(old @buckets, key, n) + times_seen(sightings[..i], key, n), max_count)
      }
    }

    if sightings.get(i + prefetch_distance) is some(later) {
      buckets.prefetch(home(buckets.size, later.key))
    }

    (at, slot) = position(buckets, sighting.key)
    tally = Tally { bits: buckets[at].tallies[slot] }
    proof search_finds_it(buckets, sighting.key, at, slot)
    added += Int(tally.bits == 0)
    put(edit buckets, at, slot, sighting.key, tally.plus(sighting.ones).bits)
  }

  @used += added
}

// Moves the contexts that have a count of at least `min_count` to a table of more than `slots`.
simd fn Shard.rebuild(edit self, slots: Size, min_count: Count) {
  require min_count > 0

  claim every key: u32 {
    stored(@buckets, key) == kept(stored(old @buckets, key), min_count)
  }

  var buckets = List.filled(slots / bucket_size + 1, Bucket {})
  for number, bucket in @buckets {
    for k, bits in bucket.tallies {
      invariant is_searchable(buckets)
        and is_moved(@buckets, buckets, bucket_size * number + k, min_count)

      proof one_more_slot(@buckets, number, k)
      if Tally { bits }.enough(min_count) == 0 { continue }
      (at, slot) = position(buckets, bucket.keys[k])
      put(edit buckets, at, slot, bucket.keys[k], bits)
    }
  }

  @buckets = buckets
}

// The low 32 bits of a key, and its tally, as they're saved.
pub data Entry { key: u32, tally: Tally } where tally.bits != 0

// Returns a shard's counts that are at least `min_count`. They're in the order of their keys, since
// their order in the table depends on how they were counted.
pub fn Counts.entries(self, shard: Size, min_count: Count) -> List<Entry> {
  require shard < shard_count

  claim @has_entries(shard, min_count, result)

  var entries = List<Entry>()
  buckets = @shards[shard].buckets[..]
  for number, bucket in buckets {
    for k, bits in bucket.tallies {
      invariant are_listed(buckets, bucket_size * number + k, min_count, entries)

      proof one_more_slot(buckets, number, k)
      tally = Tally { bits }.trimmed(min_count)
      if tally.bits != 0 { entries.push(Entry { key: bucket.keys[k], tally }) }
    }
  }

  entries.sort_by_int(entry => entry.key)
  entries
}

pub fn Counts.key_count(self, shard: Size) -> Size { @shards[shard].used }

// Whether these are all of a shard's counts that are at least `min_count`, and nothing else.
pub spec fn Counts.has_entries(self, shard: Int, min_count: Count, entries: [Entry]) -> Bool {
  found = @shards.get(shard) else return false
  are_listed(found.buckets, bucket_size * found.buckets.size, min_count, entries)
}

// Whether this has the counts of that shard that are at least `min_count`, and no others.
pub spec fn Shard.restores(self, counted: Counts, shard: Int, min_count: Count) -> Bool {
  original = counted.shards.get(shard) else return false
  every key: u32 {
    stored(@buckets, key) == Tally { bits: stored(original.buckets, key) }.trimmed(min_count).bits
  }
}

pub fn Shard.of(entries: [Entry]) -> Shard {
  claim every counted: Counts {
    every shard in 0..shard_count {
      every min_count: Count {
        if counted.has_entries(shard, min_count, entries) {
          result.restores(counted, shard, min_count)
        }
      }
    }
  }

  var buckets = List.filled(3 * entries.size / 2 / bucket_size + 1, Bucket {})
  for i, entry in entries {
    invariant is_searchable(buckets) and are_stored(entries[..i], buckets)

    (at, slot) = position(buckets, entry.key)
    put(edit buckets, at, slot, entry.key, entry.tally.bits)
  }

  Shard { buckets, used: entries.size }
}

pub fn Counts.of(take shards: List<Shard>) -> Counts {
  require shards.size == shard_count

  // Exact counts are still exact once they've been saved and loaded.
  claim every counted: Counts {
    every min_count: Count {
      every reads: List<List<u8>> {
        is_restored = every i, shard in old shards { shard.restores(counted, i, min_count) }
        if is_restored and counted.are_exact(reads, min_count) {
          result.are_exact(reads, min_count)
        }
      }
    }
  }

  Counts { shards }
}

// What some reads add to the counts, sorted by shard.
pub type Sightings { by_shard: List<List<Sighting>> }
  claim @by_shard.size == shard_count

// How many times these add to a neighbor's count.
pub spec fn Sightings.times(self, key: Key, neighbor: Int) -> Int {
  times_seen(@by_shard[shard_of(key)], u32.wrap(key), neighbor)
}

pub fn Sightings.new() -> Sightings { Sightings { by_shard: List.filled(shard_count, []) } }

// Replaces the sightings with those of these reads. A read counts only once for a neighbor, however
// often it repeats the context, or a repetitive read would vouch for itself.
pub fn Sightings.collect(edit self, letters: [u8], lengths: [Size], pass: Pass) {
  require lengths.sum() == letters.size

  claim every key: Key {
    every n in 0..8 {
      @times(key, n) == if pass.has(key) { reads_showing(letters, lengths, key, n) } else { 0 }
    }
  }

  for edit sightings in @by_shard { sightings.clear() }

  var seen = List<u64>(), at = 0
  for number, length in lengths {
    invariant at == lengths[..number].sum() and @by_shard.size == shard_count
    invariant every key: Key {
      every n in 0..8 {
        @times(key, n)
          == if pass.has(key) { first_reads_showing(letters, lengths, number, key, n) } else { 0 }
      }
    }

    seen.clear()
    seen.grow_to(4 << (length.bit_width()), 0)
    prove letters[at..at + length] == letters_of_read(letters, lengths, number)
    @add_read(letters[at..at + length], pass, edit seen)
    at += length
  }
}

pub spec fn reads_showing(letters: [u8], lengths: [Size], key: Key, neighbor: Int) -> Int {
  first_reads_showing(letters, lengths, lengths.size, key, neighbor)
}

spec fn first_reads_showing(
  letters: [u8],
  lengths: [Size],
  count: Int,
  key: Key,
  neighbor: Int,
) -> Int {
  range_list(0, count)
    .count(number => contexts.shows(letters_of_read(letters, lengths, number), key, neighbor))
}

inline fn Sightings.add_read(edit self, letters: [u8], pass: Pass, edit seen: [u64]) {
  proved require every entry in seen { entry == 0 }
  claim every key: Key {
    every n in 0..8 {
      @times(key, n)
        == (old self).times(key, n) + Int(pass.has(key) and contexts.shows(letters, key, n))
    }
  }

  var scan = contexts.of(letters)
  loop {
    invariant every key: Key {
      every n in 0..8 {
        has_bit(marks(seen, key), n)
          == (pass.has(key) and contexts.shows_before(letters, key, n, scan.position()))
      }
    }

    invariant every key: Key {
      every n in 0..8 {
        @times(key, n) == (old self).times(key, n) + Int(has_bit(marks(seen, key), n))
      }
    }

    context = scan.next() else break
    if not pass.has(context.key) { continue }
    unseen = mark_seen(edit seen, context.key, neighbor_bits(context.before, context.after))
    if unseen != 0 { @push(context.key, unseen) }
  }
}

inline fn neighbor_bits(before: Neighbor, after: Neighbor) -> u8 {
  claim every n in 0..8 { has_bit(result, n) == (n == before or n == after) } by bits

  u8.wrap((u32(1) << before) | (u32(1) << after))
}

inline fn Sightings.push(edit self, key: Key, neighbors: u8) {
  proved require neighbors != 0
  claim every other: Key {
    every n in 0..8 {
      @times(other, n) == (old self).times(other, n) + Int(other == key and has_bit(neighbors, n))
    }
  }

  @by_shard[shard_of(key)].push(Sighting { key: u32.wrap(key), ones: spread(neighbors) })
}

// `seen` is a hash table of one read's keys, each above a bit for each neighbor that it has had.
// Returns the bits that are new.
inline fn mark_seen(edit seen: [u64], key: Key, neighbors: u8) -> u8 {
  proved require are_findable(seen)
  claim are_findable(seen)
  claim every n in 0..8 {
    has_bit(result, n) == (has_bit(neighbors, n) and not has_bit(marks(old seen, key), n))
  }

  claim every other: Key {
    every n in 0..8 {
      has_bit(marks(seen, other), n)
        == (has_bit(marks(old seen, other), n) or (other == key and has_bit(neighbors, n)))
    }
  }

  var at = first_entry(seen.size, key)
  while seen[at] != 0 and seen[at] >> 8 != key {
    at = if at + 1 == seen.size { 0 } else { at + 1 }
  }

  proof entry_is_found(seen, key, at)
  unseen = neighbors & ~u8.wrap(seen[at])
  seen[at] |= (key << 8) | u64(neighbors)
  proof only_one_entry_changed(old seen, seen, key, at)
  unseen
}

inline fn first_entry(entry_count: Size, key: Key) -> Int {
  Int((key << (64 - contexts.key_bits)).mul_high(u64(entry_count)))
}

// Moves each neighbor's bit to the bottom of its count.
fn spread(neighbors: u8) -> u32 {
  claim every n in 0..8 { (result >> (4 * n)) & 15 == (neighbors >> n) & 1 } by bits
  claim every n in 0..8 { ((result >> (4 * n)) & 1 == 1) == has_bit(neighbors, n) } by bits
  claim if neighbors != 0 { result & 0x1111_1111 != 0 } by bits

  halves = (u32(neighbors) | (u32(neighbors) << 12)) & 0x000f_000f
  pairs = (halves | (halves << 6)) & 0x0303_0303
  (pairs | (pairs << 3)) & 0x1111_1111
}
