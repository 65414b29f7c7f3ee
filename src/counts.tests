import ./samples { PlainCounts }

pub fn count_reads(reads: [List<u8>], min_count: Count = 1, pass_count: PassCount = 1) -> Counts {
  var counts = Counts.new(), batch = [Sightings.new()]
  for pass in passes(pass_count) {
    for part in reads.chunks(16) {
      batch[0].collect(part.flatten(), part.map(letters => letters.size), pass)
      counts.add(batch)
    }

    counts.finish(pass, min_count)
  }

  counts
}

test "every shard is in exactly one pass" (count: PassCount) {
  shards = passes(count).flat_map(pass => {
    List.filled_by(pass.end_shard - pass.first_shard, i => pass.first_shard + i)
  })

  expect shards == List.filled_by(shard_count, i => i)
}

test "contexts that too few reads have are forgotten" {
  reads = List.filled(2, copy "A".repeat(30).bytes) + List.filled(3, copy "C".repeat(30).bytes)
  expect count_reads(reads, 2).shards.sum(shard => shard.used) == 2
  expect count_reads(reads, 3).shards.sum(shard => shard.used) == 1
}

test "the counts match a plain map's" (seed: Int) {
  reads = samples.mixed_reads(seed, 40)
  counts = count_reads(reads)
  plain = PlainCounts.of(reads)
  for letters in reads {
    var before = List.filled(letters.size, 0), after = List.filled(letters.size, 0)
    for context in contexts.of(letters) {
      before[context.start] = counts.get(context.key).count(context.before)
      after[context.start] = counts.get(context.key).count(context.after)
    }

    for start in 0..letters.size {
      expect before[start] == min(plain.get(letters.slice(start - 1, start + 21) else []), 15)
      expect after[start] == min(plain.get(letters.slice(start, start + 22) else []), 15)
    }
  }
}

fn count_of_poly_a(reads: [List<u8>]) -> Count {
  counts = count_reads(reads)
  var found: Count = 0
  for context in contexts.of("A".repeat(22)) {
    if context.start == 0 { found = counts.get(context.key).count(context.after) }
  }

  found
}

test "a read counts once, however often it repeats itself" {
  expect count_of_poly_a([concat(["A".repeat(100), "T".repeat(100)])]) == 1
}

test "a count stops at 15" {
  expect count_of_poly_a(List.filled(14, copy "T".repeat(30).bytes)) == 14
  expect count_of_poly_a(List.filled(40, copy "T".repeat(30).bytes)) == 15
}
