// Made-up DNA for the other tests, and a plain way to count it.
import random

pub fn random_letters(edit rng: random.Rng, size: Size) -> List<u8> {
  List.filled_by(size, _ => "ACGT".bytes[rng.below(4)])
}

// These are backward, so that `mixed_reads` doesn't have them even if it's given the same seed.
pub fn unrelated_letters(size: Size) -> List<u8> {
  var rng = random.new(1)
  random_letters(edit rng, size).reversed()
}

pub fn other_strand(letters: [u8]) -> List<u8> {
  letters.reversed().map(letter => match letter {
    'A' => 'T'
    'C' => 'G'
    'G' => 'C'
    'T' => 'A'
    else => letter
  })
}

// Returns reads from both strands of two varieties, with misread, unknown and lower-case letters.
// The genome ends in repeats.
pub fn mixed_reads(seed: Int, count: Size) -> List<List<u8>> {
  var rng = random.new(seed)
  first = concat([random_letters(edit rng, 200), "AT".repeat(15), "A".repeat(25)])
  var second = copy first
  for _ in 0..3 { second[rng.below(200)] = 'G' }
  second.remove(rng.below(200))

  var reads = List<List<u8>>()
  for _ in 0..count {
    genome = if rng.chance(0.5) { first[..] } else { second[..] }
    var letters = copy genome[rng.below(genome.size - 90)..].first_items(rng.between(15, 170))
    for edit letter in letters {
      if rng.chance(0.01) { letter = "ACGTN".bytes[rng.below(5)] }
    }

    if rng.chance(0.5) { letters = other_strand(letters) }
    reads.push(if rng.chance(0.1) { letters.lower_ascii() } else { letters })
  }

  reads
}

// Says how many reads have each sequence of 22 letters, on either strand.
pub type PlainCounts { reads_with: Map<List<u8>, Int> }

pub fn PlainCounts.of(reads: [List<u8>]) -> PlainCounts {
  var reads_with = Map<List<u8>, Int>()
  for each_read in reads {
    var found = Set<List<u8>>()
    for strand in [each_read.upper_ascii(), other_strand(each_read.upper_ascii())] {
      for end in 22..=strand.size { found.add(copy strand[end - 22..end]) }
    }

    for sequence in found {
      if sequence.all(letter => "ACGT".has(letter)) { reads_with.increment(sequence) }
    }
  }

  PlainCounts { reads_with }
}

pub fn PlainCounts.get(self, sequence: [u8]) -> Int {
  @reads_with.get(sequence.upper_ascii()) else 0
}
