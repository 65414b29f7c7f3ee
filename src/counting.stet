// Counts the reads of several inputs together, for `pack` to judge by or for `count` to save.

import cores
import parallel
import system
import ./contexts { Key }
import ./counts { Counts, Pass, PassCount, Sightings }
import ./counts_file { Header, Library }
import ./fastq { Reads }
import ./members { Fingerprint, Member }
import ./overlaps { FirstReads }
import ./source { Source }
import ./support { MinCount }

// Each input becomes a member.
pub fn count_library(inputs: [Source], min_count: MinCount, pass_count: PassCount) -> Library {
  var found =
    inputs.map(input => Member { name: system.raw_name_bytes(input.name), reads: Fingerprint {} })
  counted =
    count_all(inputs, min_count, pass_count, (number, batch) => found[number].reads.add(batch))
  Library { header: Header { min_count, members: found }, counted }
}

// `see` is shown each input's reads once and in order, with the input's number. So a caller can
// learn more about them without reading them again.
pub fn count_all(
  inputs: [Source],
  min_count: MinCount,
  pass_count: PassCount,
  see: fn(Size, [Reads]),
) -> Counts {
  // An input that's alone can't share reads, so it isn't searched.
  var firsts = FirstReads.new()
  if inputs.size > 1 {
    for input in inputs { firsts.add(input) }
  }

  var counted = Counts.new()
  for i, pass in counts.passes(pass_count) {
    for number, input in inputs {
      count_input(input, number, firsts, pass, edit counted, batch => if i == 0 {
        see(number, batch)
      })
    }

    counted.finish(pass, min_count)
  }

  counted
}

// Shared reads are looked for on the way, which saves reading every input once more. `number` is
// the input's place in `firsts`.
fn count_input(
  input: Source,
  number: Size,
  firsts: FirstReads,
  pass: Pass,
  edit counted: Counts,
  see: fn([Reads]),
) {
  var sightings = List.filled(cores.count(), Sightings.new())
  input.each_batch_to_count(sightings.size, batch => {
    parsed = parallel.map(batch, piece => {
      reads = piece.parse()
      firsts.refuse_shared(number, reads)
      reads
    })

    see(parsed)
    count_batch(parsed, pass, edit sightings, edit counted)
  })
}

// Each piece has its own sightings, so that they can be filled side by side.
fn count_batch(batch: [Reads], pass: Pass, edit sightings: [Sightings], edit counted: Counts) {
  require batch.size <= sightings.size

  // Each read of the batch adds one to the counts that it shows, if they're in this pass.
  claim every key: Key {
    every n in 0..8 {
      added = batch.sum(reads => counts.reads_showing(reads.letters, reads.lengths, key, n))
      before = (old counted).tally(key).count(u8(n))
      counted.tally(key).count(u8(n))
        == if pass.has(key) { min(before + added, counts.max_count) } else { before }
    }
  }

  parallel.each_index(batch.size, k => {
    invariant every key: Key {
      every n in 0..8 {
        every i in 0..k {
          sightings[i].times(key, n)
            == if pass.has(key) {
              counts.reads_showing(batch[i].letters, batch[i].lengths, key, n)
            } else {
              0
            }
        }
      }
    }

    sightings[k].collect(batch[k].letters, batch[k].lengths, pass)
  })

  counted.add(sightings[..batch.size])
}
