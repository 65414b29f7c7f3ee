// Turns a packed file back into FASTQ, or just into its first reads. Each core works on one block
// at a time.

import cores
import parallel
import ./block
import ./frames

pub fn unpack<E>(edit reader: frames.Reader, add: fn([u8]) fails E) {
  // It only succeeds after the reader has found the file's end, and has refused nothing.
  claim if succeeds {
    last frames.Reader.next_block returned none and frames.Reader.next_block never failed
  }

  batch_size = cores.count()
  loop {
    batch = reader.next_batch(batch_size)
    if batch.is_empty() { return }
    for text in parallel.map(batch, block.unpack) { add(text) }
  }
}

// Gives only the first `count` reads. The blocks after those aren't decoded, which is nearly all of
// the work. They're still read and checked, or a damaged file would pass for a sound one.
pub fn unpack_first<E>(edit reader: frames.Reader, count: Size, add: fn([u8]) fails E) {
  // However few reads are wanted, the reader has found the file's end, and has refused nothing.
  claim if succeeds {
    last frames.Reader.next_block returned none and frames.Reader.next_block never failed
  }

  var left = count
  loop {
    batch = reader.next_batch(cores.count())
    if batch.is_empty() { return }
    shares = shares_of(batch, left)
    left -= shares.sum()
    for text in parallel.filled_by(shares.size, i => block.unpack_first(batch[i], shares[i])) {
      add(text)
    }
  }
}

// Returns how many of the first `count` reads each block has, and leaves out the blocks after them.
fn shares_of(blocks: [List<u8>], count: Size) -> List<Size> {
  // No read is skipped, since each block but the last gives all that it has.
  claim if succeeds {
    result.size <= blocks.size and every i, share in result {
      share <= block.read_count(blocks[i])
        and (share == block.read_count(blocks[i])
          or (i == result.size - 1 and result.sum() == count))
    }
  }

  // They come to `count`, unless the blocks run out.
  claim if succeeds {
    result.sum() == count or (result.sum() < count and result.size == blocks.size)
  }

  var shares = List<Size>(), left = count
  for packed in blocks {
    if left == 0 { break }
    share = min(block.read_count(packed), left)
    shares.push(share)
    left -= share
  }

  shares
}
