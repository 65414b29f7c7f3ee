// Compresses some thousands of reads, exactly. Blocks don't depend on each other, so they can be
// made and read on all cores. A block has the reads' columns, each compressed by itself:
//
//   lengths   a varint for each read
//   layouts   see the fastq module
//   names     see the names module
//   scores
//   letters   see the letters module. There are as many as there are scores

import cursor
import leb128
import ./fastq { Reads }
import ./frames
import ./letters
import ./names
import ./rans { Invalid }

// Only claims and tests call this. Packing goes by way of a Draft, so that it can try other scores.
pub fn encode(reads: Reads) -> List<u8> {
  claim decode(result) == reads
  claim result.size == Draft.of(reads).size()

  Draft.of(reads).finish(reads)
}

// The compressed columns. Other scores can be tried in it, without compressing the rest again.
pub type Draft { before_scores: List<u8>, scores: List<u8>, letters: List<u8> }

pub fn Draft.of(reads: Reads) -> Draft {
  var lengths = List<u8>(), draft = Draft { before_scores: [], scores: [], letters: [] }
  for length in reads.lengths { leb128.put(edit lengths, u64(length)) }
  rans.put(edit draft.before_scores, lengths, :previous_byte)
  rans.put(edit draft.before_scores, reads.layouts, :previous_byte)
  names.put(edit draft.before_scores, reads.names)
  letters.put(edit draft.letters, reads.letters)
  draft.with_scores(reads.scores)
}

pub fn Draft.with_scores(self, scores: [u8]) -> Draft {
  var compressed = List<u8>()
  rans.put(edit compressed, scores, :runs)
  Draft { ..self, scores: compressed }
}

pub fn Draft.size(self) -> Int { @before_scores.size + @scores.size + @letters.size }

// The block is decoded again before it's returned, since people delete what they've packed.
pub fn Draft.finish(self, reads: Reads) -> List<u8> {
  claim decode(result) == reads
  claim result.size == @size()

  out = @before_scores + @scores + @letters
  decoded = decode(out) catch _ { panic("a block that was just encoded can't be decoded") }
  if decoded != reads { panic("a block that was just encoded has other reads") }
  out
}

pub fn decode(block: [u8]) -> Reads fails Invalid {
  var input = cursor.new(block), reads = Reads {}
  reads.lengths = parse_lengths(rans.get(edit input, :previous_byte))
  reads.layouts = rans.get(edit input, :previous_byte)
  reads.names = names.get(edit input, reads.lengths.size)
  reads.scores = rans.get(edit input, :runs)
  reads.letters = letters.get(edit input, reads.scores.size)
  if not input.is_at_end() { fail Invalid {} }
  reads
}

// Returns the block's reads as FASTQ.
pub fn unpack(block: List<u8>) -> List<u8> {
  decode(block).text() catch _ { fail frames.Damage.corrupt }
}

// Returns the start of what `unpack` does, as far as the end of the first `count` reads.
pub fn unpack_first(block: List<u8>, count: Size) -> List<u8> {
  claim if succeeds { unpack(block).starts_with(result) }
  claim if succeeds {
    any number in 0..=count {
      fastq.is_whole_reads(result, number) and (number == count or result == unpack(block))
    }
  }

  claim if succeeds and 0 < result.size < unpack(block).size {
    unpack(block)[result.size] is not '\r' | '\n'
  }

  fastq.first_reads(unpack(block), count) catch _ { fail frames.Damage.corrupt }
}

// This only decodes the lengths, so it's much quicker than unpacking the block.
pub fn read_count(block: [u8]) -> Size {
  var input = cursor.new(block)
  parse_lengths(rans.get(edit input, :previous_byte)).size catch _ { fail frames.Damage.corrupt }
}

fn parse_lengths(varints: [u8]) -> List<Size> {
  var input = cursor.new(varints), lengths = List<Size>()
  while not input.is_at_end() {
    lengths.push(input.varint_size() catch _ { fail Invalid {} })
  }

  lengths
}
