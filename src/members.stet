// A member is an input that saved counts were made from. A fingerprint stands for its reads.

import crc
import parallel
import ./fastq { Reads }

// The name is the input's, as it was given.
pub data Member { name: List<u8>, reads: Fingerprint }

// The checksum is the CRC-64 of each read's name and its letters in upper case, with a line feed
// after each of the two. It's part of the counts format.
pub data Fingerprint { read_count: u64 = 0, checksum: u64 = 0 }

// The CRC that `crc.crc64` works out. It can be joined up from those of a text's parts, so a
// fingerprint doesn't depend on where the pieces end.
const crc64 = crc.Crc64.of(0xc96c_5795_d787_0f42)

// Adds the reads that come next.
pub fn Fingerprint.add(edit self, batch: [Reads]) {
  for (checksum, size) in parallel.map(batch, checksum_and_size) {
    @checksum = crc64.combine(@checksum, checksum, size)
  }

  @read_count += u64(batch.sum(reads => reads.lengths.size))
}

fn checksum_and_size(reads: Reads) -> (u64, Size) {
  var text = List<u8>()
  text.reserve(reads.names.size + reads.letters.size + reads.lengths.size)
  reads.each_read((name, letters) => {
    text.extend(name)
    text.push('\n')
    start = text.size
    text.extend(letters)
    for edit letter in text[start..] { letter = letter.upper_ascii() }
    text.push('\n')
  })

  (crc.crc64(0, text), text.size)
}
