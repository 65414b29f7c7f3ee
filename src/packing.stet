// Packs and unpacks whole files. Packing reads its input twice: once to count, and once to smooth
// and compress. Each core works on one piece at a time, so only the counts grow with the input.

import cores
import io
import parallel
import system
import ./block
import ./contexts { Key }
import ./counts { Counts, Pass, PassCount, Sightings }
import ./counts_file { Header, Library }
import ./fastq { Form, Reads }
import ./frames
import ./members { Fingerprint, Member }
import ./overlaps { FirstReads }
import ./report { Changes, Report }
import ./smoothing { Histogram, Levels, Limit }
import ./source { Piece, Source }
import ./support { MinCount, Rules, Support }

pub data Settings { limit: Limit, rules: Rules, pass_count: PassCount }

// The first input is packed, and the others are only counted.
pub fn pack<E>(inputs: [Source], settings: Settings, add: fn([u8]) fails E) -> Report {
  require not inputs.is_empty()

  claim if succeeds { result.levels.limit == settings.limit }

  (counted, histogram) = survey(inputs, settings.rules.min_count, settings.pass_count, (_, _) => {})
  write_packed(inputs[0], counted, histogram, settings, add)
}

pub data NotMember { name: Text }

NotMember is Shown {
  fn text(self) -> Text { "{@name}: not a member of these counts" }
}

pub data MinCountTooLow { lowest: MinCount }

MinCountTooLow is Shown {
  fn text(self) -> Text { "--min-count must be at least {@lowest} with these counts" }
}

// Packs by saved counts. The input is still read twice, first for its fingerprint and its scores.
pub fn pack_member<E>(
  input: Source,
  library: Library,
  settings: Settings,
  add: fn([u8]) fails E,
) -> Report {
  // No score is judged by counts that lack these reads, or that left out any that would matter.
  claim before write_packed(_, _, _, used, _) {
    used.rules.min_count >= library.header.min_count and any identify(_) returned found {
      any member in library.header.members { member.reads == found.0 }
    }
  }

  claim if succeeds { result.levels.limit == settings.limit }

  lowest = library.header.min_count
  if settings.rules.min_count < lowest { fail MinCountTooLow { lowest } }

  (reads, histogram) = identify(input)
  if not library.header.members.any(member => member.reads == reads) {
    fail NotMember { name: input.name }
  }

  write_packed(input, library.counted, histogram, settings, add)
}

// Returns the reads' fingerprint, and how often each score occurs in them.
fn identify(input: Source) -> (Fingerprint, Histogram) {
  var fingerprint = Fingerprint {}, histograms = List.filled(cores.count(), [0; 256])
  input.each_batch(histograms.size, batch => {
    parsed = parallel.map(batch, piece => piece.parse())
    parallel.each_index(parsed.size, k => add_scores(edit histograms[k], parsed[k].scores))
    fingerprint.add(parsed)
  })

  (fingerprint, total_of(histograms))
}

fn write_packed<E>(
  input: Source,
  counted: Counts,
  histogram: Histogram,
  settings: Settings,
  add: fn([u8]) fails E,
) -> Report {
  claim if succeeds { result.levels.limit == settings.limit }

  levels = Levels.choose(histogram, settings.limit)

  var report = Report { levels, min_count: settings.rules.min_count, fastq_size: input.size }
  var writer = frames.Writer.start(:packed, add)
  input.each_batch(cores.count(), batch => {
    blocks = parallel.map(batch, piece => pack_block(piece, counted, settings.rules, levels))
    for packed in blocks {
      writer.put(packed.bytes, add)
      report.changes.add(packed.changes)
      report.kept_count += packed.kept_count
      report.read_count += packed.read_count
    }
  })

  writer.finish(add)
  Report { ..report, packed_size: writer.size }
}

pub fn count_library(inputs: [Source], min_count: MinCount, pass_count: PassCount) -> Library {
  var found =
    inputs.map(input => Member { name: system.raw_name_bytes(input.name), reads: Fingerprint {} })
  (counted, _) =
    survey(inputs, min_count, pass_count, (number, batch) => found[number].reads.add(batch))
  Library { header: Header { min_count, members: found }, counted }
}

// Returns the counts of all the reads, and how often each score occurs in those of the first input.
// `see` is shown each input's reads once and in order, with the input's number.
fn survey(
  inputs: [Source],
  min_count: MinCount,
  pass_count: PassCount,
  see: fn(Size, [Reads]),
) -> (Counts, Histogram) {
  // An input that's alone can't share reads, so it isn't searched.
  var firsts = FirstReads.new()
  if inputs.size > 1 {
    for input in inputs { firsts.add(input) }
  }

  var counted = Counts.new(), histogram = [0; 256]
  for i, pass in counts.passes(pass_count) {
    for number, input in inputs {
      scores =
        count(input, number, firsts, pass, edit counted, batch => if i == 0 { see(number, batch) })
      if number == 0 { histogram = scores }
    }

    counted.finish(pass, min_count)
  }

  (counted, histogram)
}

// Adds the reads to the counts, and returns how often each score occurs in them. Shared reads are
// looked for on the way, which saves reading every input once more. `number` is its place in
// `firsts`.
fn count(
  input: Source,
  number: Size,
  firsts: FirstReads,
  pass: Pass,
  edit counted: Counts,
  see: fn([Reads]),
) -> Histogram {
  var sightings = List.filled(cores.count(), Sightings.new())
  var histograms = List.filled(sightings.size, [0; 256])
  input.each_batch_to_count(sightings.size, batch => {
    parsed = parallel.map(batch, piece => {
      reads = piece.parse()
      firsts.refuse_shared(number, reads)
      reads
    })

    see(parsed)
    count_batch(parsed, pass, edit sightings, edit histograms, edit counted)
  })

  total_of(histograms)
}

fn total_of(histograms: [Histogram]) -> Histogram {
  var total = [0; 256]
  for score in 0..256 { total[score] = histograms.sum(histogram => histogram[score]) }
  total
}

// Each piece has its own sightings and histogram, so that they can be filled side by side.
fn count_batch(
  batch: [Reads],
  pass: Pass,
  edit sightings: [Sightings],
  edit histograms: [Histogram],
  edit counted: Counts,
) {
  require batch.size <= sightings.size

  // Each read of the batch adds one to the counts that it shows, if they're in this pass.
  claim every key: Key {
    every n in 0..8 {
      added = batch.sum(reads => counts.reads_showing(reads.letters, reads.lengths, key, n))
      before = (old counted).tally(key).count(u8(n))
      counted.tally(key).count(u8(n))
        == if pass.has(key) { min(before + added, counts.max_count) } else { before }
    }
  }

  parallel.each_index(batch.size, k => {
    invariant every key: Key {
      every n in 0..8 {
        every i in 0..k {
          sightings[i].times(key, n)
            == if pass.has(key) {
              counts.reads_showing(batch[i].letters, batch[i].lengths, key, n)
            } else {
              0
            }
        }
      }
    }

    sightings[k].collect(batch[k].letters, batch[k].lengths, pass)
    add_scores(edit histograms[k], batch[k].scores)
  })

  counted.add(sightings[..batch.size])
}

fn add_scores(edit histogram: Histogram, scores: [u8]) {
  for score in scores { histogram[score] += 1 }
}

data PackedBlock { bytes: List<u8>, changes: Changes, kept_count: Int, read_count: Size }

fn pack_block(piece: Piece, counted: Counts, rules: Rules, levels: Levels) -> PackedBlock {
  // The block unpacks to the piece's very bytes, apart from its scores.
  claim if succeeds {
    is_rescored(
      piece.text,
      piece.parse(),
      block.unpack(result.bytes),
      block.decode(result.bytes).scores,
    )
  }

  // The scores only differ as the spec allows.
  claim if succeeds {
    is_faithful_copy(
      piece.parse(),
      block.decode(result.bytes),
      support.support_of(piece.parse().letters, piece.parse().lengths, counted, rules),
      levels.limit,
    )
  }

  // No score is given up unless the block is at least 1% smaller than with all of them kept.
  claim if succeeds and block.decode(result.bytes).scores != piece.parse().scores {
    if block.encode(piece.parse()) returns exact { 100 * result.bytes.size <= 99 * exact.size }
  }

  var reads = piece.parse()
  judged = support.judge(reads.letters, reads.lengths, counted, rules)
  smoothed = smoothing.smooth(reads.scores, judged, levels)
  read_count = reads.lengths.size
  exact = block.Draft.of(reads)
  if smoothed != reads.scores {
    lowered = exact.with_scores(smoothed)
    if saves_enough(exact.size(), lowered.size()) {
      changes = Changes.between(reads.scores, smoothed, judged)
      reads.scores = smoothed
      return PackedBlock { bytes: lowered.finish(reads), changes, kept_count: 0, read_count }
    }
  }

  var kept_count = 0
  for at, score in reads.scores { kept_count += Int(smoothed[at] != score) }
  changes = Changes.between(reads.scores, reads.scores, judged)
  PackedBlock { bytes: exact.finish(reads), changes, kept_count, read_count }
}

// A block is weighed as a packed file of its own, so that a small file really shrinks by 1% too.
fn saves_enough(exact_size: Int, lowered_size: Int) -> Bool {
  100 * (exact_size - lowered_size) >= exact_size + frames.one_block_overhead
}

// Whether `before` is the text of these reads, and `after` is the same with these scores.
spec fn is_rescored(before: [u8], reads: Reads, after: [u8], scores: [u8]) -> Bool {
  any form: Form {
    reads.has_form(form)
      and before == form.filled_with(reads.scores)
      and after == form.filled_with(scores)
  }
}

spec fn is_faithful_copy(before: Reads, after: Reads, judged: [Support], limit: Int) -> Bool {
  after.names == before.names
    and after.lengths == before.lengths
    and after.letters == before.letters
    and after.layouts == before.layouts
    and after.scores.size == before.scores.size
    and judged.size == before.scores.size
    and every at in 0..judged.size {
      smoothing.is_faithful(before.scores[at], after.scores[at], judged[at], limit)
    }
}

pub fn unpack<E>(edit reader: frames.Reader, add: fn([u8]) fails E) {
  // It only succeeds after the reader has found the file's end, and has refused nothing.
  claim if succeeds {
    last frames.Reader.next_block returned none and frames.Reader.next_block never failed
  }

  batch_size = cores.count()
  loop {
    batch = reader.next_batch(batch_size)
    if batch.is_empty() { return }
    for text in parallel.map(batch, block.unpack) { add(text) }
  }
}

// Gives only the first `count` reads. The blocks after those aren't decoded, which is nearly all of
// the work. They're still read and checked, or a damaged file would pass for a sound one.
pub fn unpack_first<E>(edit reader: frames.Reader, count: Size, add: fn([u8]) fails E) {
  // However few reads are wanted, the reader has found the file's end, and has refused nothing.
  claim if succeeds {
    last frames.Reader.next_block returned none and frames.Reader.next_block never failed
  }

  var left = count
  loop {
    batch = reader.next_batch(cores.count())
    if batch.is_empty() { return }
    shares = shares_of(batch, left)
    left -= shares.sum()
    for text in parallel.filled_by(shares.size, i => block.unpack_first(batch[i], shares[i])) {
      add(text)
    }
  }
}

// Returns how many of the first `count` reads each block has, and leaves out the blocks after them.
fn shares_of(blocks: [List<u8>], count: Size) -> List<Size> {
  // No read is skipped, since each block but the last gives all that it has.
  claim if succeeds {
    result.size <= blocks.size and every i, share in result {
      share <= block.read_count(blocks[i])
        and (share == block.read_count(blocks[i])
          or (i == result.size - 1 and result.sum() == count))
    }
  }

  // They come to `count`, unless the blocks run out.
  claim if succeeds {
    result.sum() == count or (result.sum() < count and result.size == blocks.size)
  }

  var shares = List<Size>(), left = count
  for packed in blocks {
    if left == 0 { break }
    share = min(block.read_count(packed), left)
    shares.push(share)
    left -= share
  }

  shares
}
