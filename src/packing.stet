// Packs a FASTQ file, by fresh counts or saved ones. It's read twice: once to count its reads or
// to recognize them, and once to smooth and compress. Each core works on one piece at a time, so
// only the counts grow with the input.

import cores
import parallel
import ./block
import ./counting
import ./counts { Counts, PassCount }
import ./counts_file { Library }
import ./fastq { Form, Reads }
import ./frames
import ./members { Fingerprint }
import ./report { Changes, Report }
import ./smoothing { Histogram, Levels, Limit }
import ./source { Piece, Source }
import ./support { MinCount, Rules, Support }

pub data Settings { limit: Limit, rules: Rules, pass_count: PassCount }

// The first input is packed, and the others are only counted.
pub fn pack<E>(inputs: [Source], settings: Settings, add: fn([u8]) fails E) -> Report {
  require not inputs.is_empty()

  claim if succeeds { result.levels.limit == settings.limit }

  (counted, histogram) = survey(inputs, settings.rules.min_count, settings.pass_count)
  write_packed(inputs[0], counted, histogram, settings, add)
}

// Returns the counts of all the reads, and how often each score occurs in those of the first input.
fn survey(inputs: [Source], min_count: MinCount, pass_count: PassCount) -> (Counts, Histogram) {
  var histogram = [0; 256]
  counted = counting.count_all(inputs, min_count, pass_count, (number, batch) => {
    if number == 0 { add_scores(edit histogram, batch) }
  })

  (counted, histogram)
}

pub data NotMember { name: Text }

NotMember is Shown {
  fn text(self) -> Text { "{@name}: not a member of these counts" }
}

pub data MinCountTooLow { lowest: MinCount }

MinCountTooLow is Shown {
  fn text(self) -> Text { "--min-count must be at least {@lowest} with these counts" }
}

// Packs by saved counts. The input is still read twice, first for its fingerprint and its scores.
pub fn pack_member<E>(
  input: Source,
  library: Library,
  settings: Settings,
  add: fn([u8]) fails E,
) -> Report {
  // No score is judged by counts that lack these reads, or that left out any that would matter.
  claim before write_packed(_, _, _, used, _) {
    used.rules.min_count >= library.header.min_count and any identify(_) returned found {
      any member in library.header.members { member.reads == found.0 }
    }
  }

  claim if succeeds { result.levels.limit == settings.limit }

  lowest = library.header.min_count
  if settings.rules.min_count < lowest { fail MinCountTooLow { lowest } }

  (reads, histogram) = identify(input)
  if not library.header.members.any(member => member.reads == reads) {
    fail NotMember { name: input.name }
  }

  write_packed(input, library.counted, histogram, settings, add)
}

// Returns the reads' fingerprint, and how often each score occurs in them.
fn identify(input: Source) -> (Fingerprint, Histogram) {
  var fingerprint = Fingerprint {}, histogram = [0; 256]
  input.each_batch(cores.count(), batch => {
    parsed = parallel.map(batch, piece => piece.parse())
    add_scores(edit histogram, parsed)
    fingerprint.add(parsed)
  })

  (fingerprint, histogram)
}

fn add_scores(edit total: Histogram, batch: [Reads]) {
  for histogram in parallel.map(batch, histogram_of) {
    for score, count in histogram { total[score] += count }
  }
}

fn histogram_of(reads: Reads) -> Histogram {
  var histogram = [0; 256]
  for score in reads.scores { histogram[score] += 1 }
  histogram
}

fn write_packed<E>(
  input: Source,
  counted: Counts,
  histogram: Histogram,
  settings: Settings,
  add: fn([u8]) fails E,
) -> Report {
  claim if succeeds { result.levels.limit == settings.limit }

  levels = Levels.choose(histogram, settings.limit)

  var report = Report { levels, min_count: settings.rules.min_count, fastq_size: input.size }
  var writer = frames.Writer.start(:packed, add)
  input.each_batch(cores.count(), batch => {
    blocks = parallel.map(batch, piece => pack_block(piece, counted, settings.rules, levels))
    for packed in blocks {
      writer.put(packed.bytes, add)
      report.changes.add(packed.changes)
      report.spared_count += packed.spared_count
      report.read_count += packed.read_count
    }
  })

  writer.finish(add)
  Report { ..report, packed_size: writer.size }
}

data PackedBlock { bytes: List<u8>, changes: Changes, spared_count: Int, read_count: Size }

fn pack_block(piece: Piece, counted: Counts, rules: Rules, levels: Levels) -> PackedBlock {
  // The block unpacks to the piece's very bytes, apart from its scores.
  claim if succeeds {
    is_rescored(
      piece.text,
      piece.parse(),
      block.unpack(result.bytes),
      block.decode(result.bytes).scores,
    )
  }

  // The scores only differ as the spec allows.
  claim if succeeds {
    is_faithful_copy(
      piece.parse(),
      block.decode(result.bytes),
      support.support_of(piece.parse().letters, piece.parse().lengths, counted, rules),
      levels.limit,
    )
  }

  // No score is given up unless the block is at least 1% smaller than with all of them kept.
  claim if succeeds and block.decode(result.bytes).scores != piece.parse().scores {
    if block.encode(piece.parse()) returns exact { 100 * result.bytes.size <= 99 * exact.size }
  }

  var reads = piece.parse()
  judged = support.judge(reads.letters, reads.lengths, counted, rules)
  smoothed = smoothing.smooth(reads.scores, judged, levels)
  exact = block.Draft.of(reads)
  lowered = if smoothed == reads.scores { none } else { cheaper_draft(exact, smoothed) }

  scores = if lowered is none { reads.scores[..] } else { smoothed[..] }
  changes = Changes.between(reads.scores, scores, judged)
  spared_count = if lowered is none { count_differences(scores, smoothed) } else { 0 }
  if lowered is not none { reads.scores = smoothed }
  bytes = (lowered else exact).finish(reads)
  PackedBlock { bytes, changes, spared_count, read_count: reads.lengths.size }
}

// Returns the draft with these scores, if that saves enough.
fn cheaper_draft(exact: block.Draft, scores: [u8]) -> block.Draft? {
  lowered = exact.with_scores(scores)
  if saves_enough(exact.size(), lowered.size()) { lowered } else { none }
}

fn count_differences(before: [u8], after: [u8]) -> Int {
  var count = 0
  for at, score in before { count += Int(after[at] != score) }
  count
}

// A block is weighed as a packed file of its own, so that a small file really shrinks by 1% too.
fn saves_enough(exact_size: Int, lowered_size: Int) -> Bool {
  100 * (exact_size - lowered_size) >= exact_size + frames.one_block_overhead
}

// Whether `before` is the text of these reads, and `after` is the same with these scores.
spec fn is_rescored(before: [u8], reads: Reads, after: [u8], scores: [u8]) -> Bool {
  any form: Form {
    reads.has_form(form)
      and before == form.filled_with(reads.scores)
      and after == form.filled_with(scores)
  }
}

spec fn is_faithful_copy(before: Reads, after: Reads, judged: [Support], limit: Int) -> Bool {
  after.names == before.names
    and after.lengths == before.lengths
    and after.letters == before.letters
    and after.layouts == before.layouts
    and after.scores.size == before.scores.size
    and judged.size == before.scores.size
    and every at in 0..judged.size {
      smoothing.is_faithful(before.scores[at], after.scores[at], judged[at], limit)
    }
}
