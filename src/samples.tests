// Made-up DNA and FASTQ for the other tests, and a plain way to count it.
import random

pub fn random_letters(edit rng: random.Rng, size: Size) -> List<u8> {
  List.filled_by(size, _ => "ACGT".bytes[rng.below(4)])
}

// These are backward, so that `mixed_reads` doesn't have them even if it's given the same seed.
pub fn unrelated_letters(size: Size) -> List<u8> {
  var rng = random.new(1)
  random_letters(edit rng, size).reversed()
}

pub fn other_strand(letters: [u8]) -> List<u8> {
  letters.reversed().map(letter => match letter {
    'A' => 'T'
    'C' => 'G'
    'G' => 'C'
    'T' => 'A'
    else => letter
  })
}

// Returns reads from both strands of two varieties, with misread, unknown and lower-case letters.
// The genome ends in repeats.
pub fn mixed_reads(seed: Int, count: Size) -> List<List<u8>> {
  var rng = random.new(seed)
  first = concat([random_letters(edit rng, 200), "AT".repeat(15), "A".repeat(25)])
  var second = copy first
  for _ in 0..3 { second[rng.below(200)] = 'G' }
  second.remove(rng.below(200))

  var reads = List<List<u8>>()
  for _ in 0..count {
    genome = if rng.chance(0.5) { first[..] } else { second[..] }
    var letters = copy genome[rng.below(genome.size - 90)..].first_items(rng.between(15, 170))
    for edit letter in letters {
      if rng.chance(0.01) { letter = "ACGTN".bytes[rng.below(5)] }
    }

    if rng.chance(0.5) { letters = other_strand(letters) }
    reads.push(if rng.chance(0.1) { letters.lower_ascii() } else { letters })
  }

  reads
}

// The scores are repeated until there's one for each letter.
pub fn fastq_read(name: Str, letters: [u8], scores: [u8] = "I") -> Text {
  line = List.filled_by(letters.size, at => scores[at % scores.size])
  "@{name}\n{letters.utf8_lossy()}\n+\n{line.utf8_lossy()}\n"
}

// Reads that only differ in their names.
pub fn copies_of(letters: Str, scores: Str, count: Size) -> Text {
  List.filled_by(count, i => fastq_read("bean.{i}", letters, scores)).join("")
}

// Gives each letter a random score, from `lowest` to `highest`.
pub fn scored_fastq(
  edit rng: random.Rng,
  name: Str,
  reads: [List<u8>],
  lowest: u8 = '#',
  highest: u8 = 'J',
) -> Text {
  var text = ""
  for i, letters in reads {
    text.add(fastq_read("{name}.{i}", letters, letters.map(_ => u8(rng.between(lowest, highest)))))
  }

  text
}

// Reads that agree, and whose scores waver so much that any limit above 0 saves enough. With these
// beside them, a few other reads are smoothed too, and so can show which scores are protected.
pub fn ballast(name: Str) -> Text {
  var rng = random.new(1)
  scored_fastq(edit rng, name, List.filled(30, unrelated_letters(400)), 'H', 'I')
}

// Says how many reads have each sequence of 22 letters, on either strand.
pub type PlainCounts { reads_with: Map<List<u8>, Int> }

pub fn PlainCounts.of(reads: [List<u8>]) -> PlainCounts {
  var reads_with = Map<List<u8>, Int>()
  for each_read in reads {
    var found = Set<List<u8>>()
    for strand in [each_read.upper_ascii(), other_strand(each_read.upper_ascii())] {
      for end in 22..=strand.size { found.add(copy strand[end - 22..end]) }
    }

    for sequence in found {
      if sequence.all(letter => "ACGT".has(letter)) { reads_with.increment(sequence) }
    }
  }

  PlainCounts { reads_with }
}

pub fn PlainCounts.get(self, sequence: [u8]) -> Int {
  @reads_with.get(sequence.upper_ascii()) else 0
}
