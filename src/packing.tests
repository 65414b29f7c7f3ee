// These tests use tiny pieces, so that a few reads fill many blocks and many batches.
import random
import system { FakeDisk }
import ./samples { PlainCounts }

with Fs, Disk, FileInfo, FileControl = FakeDisk.new(), Stdin = system.FakeStdin.new([])

fn unpack_to(edit text: List<u8>, packed: [u8]) {
  Fs.files["packed"] = copy packed
  var reader = frames.Reader.start(:packed, io.reader("packed"))
  unpack(edit reader, bytes => text.extend(bytes))
}

fn unpacked(packed: [u8]) -> List<u8> {
  var text = List<u8>()
  unpack_to(edit text, packed)
  text
}

fn fastq_of(reads: [List<u8>], scores: [List<u8>]) -> List<u8> {
  List
    .filled_by(reads.size, i => concat(["@r{i}\r\n", reads[i], "\r\n+\r\n", scores[i], "\r\n"]))
    .flatten()
}

test "reads in many blocks come back in order, smoothed just where all the reads agree" (
  seed: Int,
) {
  var rng = random.new(seed)
  mixed = samples.mixed_reads(seed, 40)
  rules = Rules { min_count: u8(rng.between(2, 4)), margin: rng.below(4) }
  settings = Settings { limit: 8, rules, pass_count: rng.between(1, 3) }

  // Each piece has a copy of the ballast, whose wavering scores make its block worth smoothing.
  ballast = samples.unrelated_letters(300)
  var own = [copy "N".bytes].list()
  for letters in mixed[..25] { own.extend([letters, ballast]) }
  others = mixed[25..]

  // The first read's H becomes the only level, so any other score that comes back was kept.
  before = own.map(letters => {
    if letters.size == 1 { return copy "H".bytes }
    letters.map(_ => if letters == ballast { u8(rng.between('I', 'L')) } else { 'I' })
  })

  input = source.source_of(fastq_of(own, before), rng.between(1400, 3000), "own")
  other_text = fastq_of(others, others.map(letters => letters.map(_ => u8('~'))))
  var packed = List<u8>()
  inputs = [input, source.source_of(other_text, 300, "other")]
  report = pack(inputs, settings, bytes => packed.extend(bytes))

  plain = PlainCounts.of(own + others)
  var after = copy before
  for i, letters in own {
    for at, level in support.plain_support(letters, plain, rules) {
      if level is :low | :medium | :high { after[i][at] = 'H' }
    }
  }

  expect report.levels.values == ['H']
  expect unpacked(packed) == fastq_of(own, after)
  expect (report.read_count, report.packed_size) == (own.size, packed.size)
}

// A sequencer writes a few scores or many, and mostly the first of them.
fn random_scores(edit rng: random.Rng, reads: [List<u8>]) -> List<List<u8>> {
  written = List.filled_by(rng.between(1, 9), _ => u8(rng.between(55, 74)))
  wavering = [0.01, 0.1, 1.0][rng.below(3)]
  reads.map(letters => {
    letters.map(_ => written[if rng.chance(wavering) { rng.below(written.size) } else { 0 }])
  })
}

test "whatever the scores are, none is lowered unless that beats a limit of 0" (seed: Int) {
  var rng = random.new(seed)
  reads = samples.mixed_reads(seed, 60)
  split = rng.below(reads.size)
  scores = random_scores(edit rng, reads[..split]) + random_scores(edit rng, reads[split..])
  text = fastq_of(reads, scores)
  piece_size = if rng.chance(0.5) { text.size } else { rng.between(1000, 8000) }
  inputs = [source.source_of(text, piece_size)]
  rules = Rules { min_count: 2, margin: rng.below(4) }
  settings = Settings { limit: rng.between(1, 20), rules, pass_count: 1 }

  var packed = List<u8>(), exact = List<u8>()
  report = pack(inputs, settings, bytes => packed.extend(bytes))
  _ = pack(inputs, Settings { ..settings, limit: 0 }, bytes => exact.extend(bytes))
  after = unpacked(packed)
  lowered = List.filled_by(text.size, at => Int(after[at] != text[at])).sum()
  expect if lowered == 0 { packed == exact } else { packed.size < exact.size }
  if lowered > 0 and piece_size == text.size { expect 100 * packed.size <= 99 * exact.size }

  totals = report.text().lines().first_where(line => line.starts_with("all "))
  expect totals?.words().get(3) == lowered.with_commas()
}

test saves_enough {
  960, 950  => true
  961, 951  => false
  960, 951  => false
  10, 10    => false
  960, 1000 => false
}

test "a file of one block is only as much larger as it's weighed to be" {
  text = "@a\nAC\n+\nII\n"
  expect packed_in_pieces(text, 99).size
    == block.encode(fastq.parse(text)).size + frames.one_block_overhead
}

test "levels are chosen from the scores of every piece, each counted once" {
  text = "ABCDEFGHI".bytes.map(score => "@r\nAC\n+\n{Char(score)}#\n").join("")
  (_, histogram) = survey([source.source_of(text, 16)], 3, each(1, 3), (_, _) => {})
  expect histogram[..] == List.filled_by(256, i => if i == '#' { 9 } else { Int('A' <= i <= 'I') })
}

test "a block that's invalid is refused, even if its checksums are right" {
  reads = fastq.parse("@a\nAC\n+\nII\n")
  invalid = each([u8(1), 2, 3].list(), block.encode(Reads { ..reads, lengths: [1] }))
  var packed = List<u8>()
  var writer = frames.Writer.start(:packed, bytes => packed.extend(bytes))
  writer.put(block.encode(reads), bytes => packed.extend(bytes))
  writer.put(invalid, bytes => packed.extend(bytes))
  writer.finish(bytes => packed.extend(bytes))
  expect unpacked(packed) fails frames.Damage.corrupt
}

test "a damaged file of many blocks is refused, and no wrong read comes out first" {
  text = List.filled_by(9, i => "@r{i}\nACGT\n+\nII#5\n").join("")
  settings = Settings { limit: 8, rules: Rules { min_count: 3, margin: 3 }, pass_count: 1 }
  var packed = List<u8>()
  _ = pack([source.source_of(text, 20)], settings, bytes => packed.extend(bytes))
  expect unpacked(packed) == text.bytes

  for at in 0..packed.size {
    var flipped = copy packed
    flipped[at] ^= u8(1) << (at % 8)
    for damaged in [flipped[..], packed[..at]] {
      var printed = List<u8>()
      expect unpack_to(edit printed, damaged) fails frames.Damage
      expect text.bytes.starts_with(printed)
    }
  }
}

fn unpack_first_to(edit text: List<u8>, packed: [u8], count: Size) {
  Fs.files["packed"] = copy packed
  var reader = frames.Reader.start(:packed, io.reader("packed"))
  unpack_first(edit reader, count, bytes => text.extend(bytes))
}

fn packed_in_pieces(text: Str, piece_size: Size) -> List<u8> {
  settings = Settings { limit: 8, rules: Rules { min_count: 3, margin: 3 }, pass_count: 1 }
  var packed = List<u8>()
  _ = pack([source.source_of(text, piece_size)], settings, bytes => packed.extend(bytes))
  packed
}

test "the first reads come back whole, wherever the blocks and batches end" (seed: Int) {
  var rng = random.new(seed)
  texts = List.filled_by(rng.below(25), i => {
    size = rng.below(4)
    end = ["\n", "\r\n"][rng.below(2)]
    comment = ["", "r{i}", "@note"][rng.below(3)]
    blank_lines = ["", "", "\n", "\r\n\r\n", "\n\n\n\n"][rng.below(5)]
    "@r{i}{end}{"ACG"[..size]}{end}+{comment}{end}{"@+@"[..size]}{end}{blank_lines}"
  })

  packed = packed_in_pieces(texts.join(""), rng.between(16, 120))
  for count in 1..texts.size + 3 {
    var text = List<u8>()
    unpack_first_to(edit text, packed, count)
    expect text == texts.first_items(count).join("").bytes
  }
}

test "a damaged file is refused, even if the first reads come before the damage" {
  text = List.filled_by(9, i => "@r{i}\nACGT\n+\nII#5\n").join("")
  packed = packed_in_pieces(text, 20)
  for at in 0..packed.size {
    var flipped = copy packed
    flipped[at] ^= u8(1) << (at % 8)
    for damaged in [flipped, copy packed[..at], packed + [packed[at]]] {
      var printed = List<u8>()
      expect unpack_first_to(edit printed, damaged, 1) fails frames.Damage
      expect "@r0\nACGT\n+\nII#5\n".starts_with(printed)
    }
  }
}

test "a block is only decoded if it has some of the first reads" {
  reads = fastq.parse("@a\nAC\n+\nII\n")
  invalid = each(
    [u8(1), 2, 3].list(),
    block.encode(Reads { ..reads, lengths: [1] }),
    block.encode(Reads { ..reads, scores: [' ', ' '] }),
  )

  var packed = List<u8>(), text = List<u8>()
  var writer = frames.Writer.start(:packed, bytes => packed.extend(bytes))
  for bytes in [block.encode(reads), invalid] { writer.put(bytes, part => packed.extend(part)) }
  writer.finish(bytes => packed.extend(bytes))
  unpack_first_to(edit text, packed, 1)
  expect text == reads.text()
  expect unpack_first_to(edit text, packed, 2) fails frames.Damage.corrupt
}

test "each member's fingerprint has all of its pieces once, in any number of passes" {
  texts = ["a", "b"].map(name => List.filled_by(9, i => "@{name}{i}\nAC\n+\nII\n").join(""))
  inputs = [source.source_of(texts[0], 20, "a"), source.source_of(texts[1], 50, "b")]
  for i, member in count_library(inputs, 3, each(1, 3)).header.members {
    var whole = Fingerprint {}
    whole.add([fastq.parse(texts[i])])
    expect member == Member { name: copy inputs[i].name.bytes, reads: whole }
  }
}
