import random
import ./samples { PlainCounts }

pub fn count_reads(reads: [List<u8>], min_count: Count = 1, pass_count: PassCount = 1) -> Counts {
  var counts = Counts.new(), batch = [Sightings.new()]
  for pass in passes(pass_count) {
    for part in reads.chunks(16) {
      batch[0].collect(part.flatten(), part.map(letters => letters.size), pass)
      counts.add(batch)
    }

    counts.finish(pass, min_count)
  }

  counts
}

test "every shard is in exactly one pass" (count: PassCount) {
  shards = passes(count).flat_map(pass => {
    List.filled_by(pass.end_shard - pass.first_shard, i => pass.first_shard + i)
  })

  expect shards == List.filled_by(shard_count, i => i)
}

test "contexts that too few reads have are forgotten" {
  reads = List.filled(2, copy "A".repeat(30).bytes) + List.filled(3, copy "C".repeat(30).bytes)
  expect count_reads(reads, 2).shards.sum(shard => shard.used) == 2
  expect count_reads(reads, 3).shards.sum(shard => shard.used) == 1
}

test "the counts match a plain map's" (seed: Int) {
  reads = samples.mixed_reads(seed, 40)
  expect_plain_counts(count_reads(reads), reads)
}

test "the counts match a plain map's when every shard has grown several times" {
  set_time_limit(120s)
  var rng = random.new(1)
  genome = samples.random_letters(edit rng, 40_000)
  reads = List.filled_by(500, _ => copy genome[rng.below(genome.size)..].first_items(150))
  counts = count_reads(reads)
  expect counts.shards.all(shard => shard.used > bucket_size)
  expect_plain_counts(counts, reads)
}

// The keys crowd around the last bucket and the first, so searches are long, and go round the end.
// The proofs don't say that a search ends, which takes a free slot.
test "a crowded shard matches a plain map, and keeps a free slot" (seed: Int) {
  var rng = random.new(seed), shard = Shard {}, plain = Map<u32, [Int; 8]>()
  for _ in 0..12 {
    sightings = List.filled_by(rng.below(60), _ => Sighting {
      key: u32.wrap(rng.between(-50, 20)),
      ones: spread(u8(rng.between(1, 255))),
    })

    shard.add(sightings)
    for sighting in sightings {
      edit expected = plain.get_or_insert(sighting.key, [0; 8])
      for n in 0..8 {
        expected[n] = min(expected[n] + ((sighting.ones >> (4 * n)) & 1), 15)
      }
    }

    if rng.chance(0.3) {
      min_count = u8(rng.between(1, 3))
      shard.finish(min_count)
      plain.retain((_, expected) => expected.any(count => count >= min_count))
    }

    expect shard.used == plain.size and shard.used < bucket_size * shard.buckets.size
    for number in -51..22 {
      (at, slot) = position(shard.buckets, u32.wrap(number))
      tally = Tally { bits: shard.buckets[at].tallies[slot] }
      expected = plain.get(u32.wrap(number)) else [0; 8]
      for n in 0..8 { expect tally.count(u8(n)) == expected[n] }
    }
  }
}

fn expect_plain_counts(counts: Counts, reads: [List<u8>]) {
  plain = PlainCounts.of(reads)
  for letters in reads {
    var before = List.filled(letters.size, 0), after = List.filled(letters.size, 0)
    for context in contexts.of(letters) {
      before[context.start] = counts.get(context.key).count(context.before)
      after[context.start] = counts.get(context.key).count(context.after)
    }

    for start in 0..letters.size {
      expect before[start] == min(plain.get(letters.slice(start - 1, start + 21) else []), 15)
      expect after[start] == min(plain.get(letters.slice(start, start + 22) else []), 15)
    }
  }
}

fn count_of_poly_a(reads: [List<u8>]) -> Count {
  counts = count_reads(reads)
  var found: Count = 0
  for context in contexts.of("A".repeat(22)) {
    if context.start == 0 { found = counts.get(context.key).count(context.after) }
  }

  found
}

test "a read counts once, however often it repeats itself" {
  expect count_of_poly_a([concat(["A".repeat(100), "T".repeat(100)])]) == 1
}

test "a count stops at 15" {
  expect count_of_poly_a(List.filled(14, copy "T".repeat(30).bytes)) == 14
  expect count_of_poly_a(List.filled(40, copy "T".repeat(30).bytes)) == 15
}

pub fn all_entries(counts: Counts, min_count: Count) -> List<List<Entry>> {
  List.filled_by(shard_count, number => counts.entries(number, min_count))
}

test "a table that's made from the entries has just the counts that were enough" (seed: Int) {
  reads = samples.mixed_reads(seed, 40)
  min_count = u8(random.new(seed).between(2, 15))
  counts = count_reads(reads)
  restored = Counts.of(all_entries(counts, min_count).map(entries => Shard.of(entries)))
  for letters in reads {
    for context in contexts.of(letters) {
      for n in 0..8 {
        count = counts.get(context.key).count(u8(n))
        expect restored.get(context.key).count(u8(n)) == if count >= min_count { count } else { 0 }
      }
    }
  }
}

test "the entries don't depend on the order of the reads, or on the passes" {
  var rng = random.new(1)
  reads = List.filled_by(40, _ => samples.random_letters(edit rng, 150))
  expect all_entries(count_reads(reads + reads, 2), 2)
    == all_entries(count_reads(reads.reversed() + reads, 2, 3), 2)
}
