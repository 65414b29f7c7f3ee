import ./samples

fn sample() -> Reads {
  var text = ""
  for i, letters in samples.mixed_reads(1, 12) {
    scores = "IIIIIIF#".repeat(25).first_bytes(letters.size)
    text.add("@run7:{i * i * i}\n{letters.utf8_lossy()}\n+\n{scores}\n")
  }

  fastq.parse(text + "@last\r\n\r\n+last\r\n")
}

test "decoding undoes encoding" {
  expect decode(encode(sample())) == sample()
  expect decode(encode(Reads {})) == Reads {}
}

test "a block that's cut short or too long is refused" {
  block = encode(sample())
  for size in 0..block.size by 23 { expect decode(block[..size]) fails Invalid {} }
  expect decode(block + [0]) fails Invalid {}
}

// Checksums stop accidents from getting this far, but anyone can work out a checksum.
test "a forged block never causes a panic" (changes: List<(u16, u8)>) {
  var block = encode(sample())
  for (position, byte) in changes.first_items(3) { block[Int(position) * 7 % block.size] = byte }
  _ = decode(block).text() catch _ { return }
}
