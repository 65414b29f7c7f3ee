// These tests use tiny pieces, so that a few reads fill many blocks and many batches.
import random
import system { FakeDisk }
import ./samples { PlainCounts }
import ./unpacking

with Fs, Disk, FileInfo, FileControl = FakeDisk.new(), Stdin = system.FakeStdin.new([])

pub fn packed_in_pieces(text: Str, piece_size: Size) -> List<u8> {
  settings = Settings { limit: 8, rules: Rules { min_count: 3, margin: 3 }, pass_count: 1 }
  var packed = List<u8>()
  _ = pack([source.source_of(text, piece_size)], settings, bytes => packed.extend(bytes))
  packed
}

fn fastq_of(reads: [List<u8>], scores: [List<u8>]) -> List<u8> {
  List
    .filled_by(reads.size, i => concat(["@r{i}\r\n", reads[i], "\r\n+\r\n", scores[i], "\r\n"]))
    .flatten()
}

test "reads in many blocks come back in order, smoothed just where all the reads agree" (
  seed: Int,
) {
  var rng = random.new(seed)
  mixed = samples.mixed_reads(seed, 40)
  rules = Rules { min_count: u8(rng.between(2, 4)), margin: rng.below(4) }
  settings = Settings { limit: 8, rules, pass_count: rng.between(1, 3) }

  // Each piece has a copy of the ballast, whose wavering scores make its block worth smoothing.
  ballast = samples.unrelated_letters(300)
  var own = [copy "N".bytes].list()
  for letters in mixed[..25] { own.extend([letters, ballast]) }
  others = mixed[25..]

  // The first read's H becomes the only level, so any other score that comes back was kept.
  before = own.map(letters => {
    if letters.size == 1 { return copy "H".bytes }
    letters.map(_ => if letters == ballast { u8(rng.between('I', 'L')) } else { 'I' })
  })

  input = source.source_of(fastq_of(own, before), rng.between(1400, 3000), "own")
  other_text = fastq_of(others, others.map(letters => letters.map(_ => u8('~'))))
  var packed = List<u8>()
  inputs = [input, source.source_of(other_text, 300, "other")]
  report = pack(inputs, settings, bytes => packed.extend(bytes))

  plain = PlainCounts.of(own + others)
  var after = copy before
  for i, letters in own {
    for at, level in support.plain_support(letters, plain, rules) {
      if level is :low | :medium | :high { after[i][at] = 'H' }
    }
  }

  expect report.levels.values == ['H']
  expect unpacking.unpacked(packed) == fastq_of(own, after)
  expect (report.read_count, report.packed_size) == (own.size, packed.size)
}

// A sequencer writes a few scores or many, and mostly the first of them.
fn random_scores(edit rng: random.Rng, reads: [List<u8>]) -> List<List<u8>> {
  written = List.filled_by(rng.between(1, 9), _ => u8(rng.between(55, 74)))
  wavering = [0.01, 0.1, 1.0][rng.below(3)]
  reads.map(letters => {
    letters.map(_ => written[if rng.chance(wavering) { rng.below(written.size) } else { 0 }])
  })
}

test "whatever the scores are, none is lowered unless that beats a limit of 0" (seed: Int) {
  var rng = random.new(seed)
  reads = samples.mixed_reads(seed, 60)
  split = rng.below(reads.size)
  scores = random_scores(edit rng, reads[..split]) + random_scores(edit rng, reads[split..])
  text = fastq_of(reads, scores)
  piece_size = if rng.chance(0.5) { text.size } else { rng.between(1000, 8000) }
  inputs = [source.source_of(text, piece_size)]
  rules = Rules { min_count: 2, margin: rng.below(4) }
  settings = Settings { limit: rng.between(1, 20), rules, pass_count: 1 }

  var packed = List<u8>(), exact = List<u8>()
  report = pack(inputs, settings, bytes => packed.extend(bytes))
  _ = pack(inputs, Settings { ..settings, limit: 0 }, bytes => exact.extend(bytes))
  after = unpacking.unpacked(packed)
  lowered = List.filled_by(text.size, at => Int(after[at] != text[at])).sum()
  expect if lowered == 0 { packed == exact } else { packed.size < exact.size }
  if lowered > 0 and piece_size == text.size { expect 100 * packed.size <= 99 * exact.size }

  totals = report.text().lines().first_where(line => line.starts_with("all "))
  expect totals?.words().get(3) == lowered.with_commas()
}

test saves_enough {
  960, 950  => true
  961, 951  => false
  960, 951  => false
  10, 10    => false
  960, 1000 => false
}

test "a file of one block is only as much larger as it's weighed to be" {
  text = "@a\nAC\n+\nII\n"
  expect packed_in_pieces(text, 99).size
    == block.encode(fastq.parse(text)).size + frames.one_block_overhead
}

test "levels are chosen from the scores of every piece, each counted once" {
  text = "ABCDEFGHI".bytes.map(score => "@r\nAC\n+\n{Char(score)}#\n").join("")
  (_, histogram) = survey([source.source_of(text, 16)], 3, each(1, 3))
  expect histogram[..] == List.filled_by(256, i => if i == '#' { 9 } else { Int('A' <= i <= 'I') })
}
