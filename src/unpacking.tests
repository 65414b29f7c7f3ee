// These tests use tiny pieces, so that a few reads fill many blocks and many batches.
import io
import random
import system { FakeDisk }
import ./fastq { Reads }
import ./packing { packed_in_pieces }

with Fs, Disk, FileInfo, FileControl = FakeDisk.new(), Stdin = system.FakeStdin.new([])

fn unpack_to(edit text: List<u8>, packed: [u8]) {
  Fs.files["packed"] = copy packed
  var reader = frames.Reader.start(:packed, io.reader("packed"))
  unpack(edit reader, bytes => text.extend(bytes))
}

pub fn unpacked(packed: [u8]) -> List<u8> {
  var text = List<u8>()
  unpack_to(edit text, packed)
  text
}

fn unpack_first_to(edit text: List<u8>, packed: [u8], count: Size) {
  Fs.files["packed"] = copy packed
  var reader = frames.Reader.start(:packed, io.reader("packed"))
  unpack_first(edit reader, count, bytes => text.extend(bytes))
}

test "a block that's invalid is refused, even if its checksums are right" {
  reads = fastq.parse("@a\nAC\n+\nII\n")
  invalid = each([u8(1), 2, 3].list(), block.encode(Reads { ..reads, lengths: [1] }))
  packed = frames.framed(:packed, [block.encode(reads), invalid])
  expect unpacked(packed) fails frames.Damage.corrupt
}

test "a damaged file of many blocks is refused, and no wrong read comes out first" {
  text = List.filled_by(9, i => "@r{i}\nACGT\n+\nII#5\n").join("")
  packed = packed_in_pieces(text, 20)
  expect unpacked(packed) == text.bytes

  for at in 0..packed.size {
    var flipped = copy packed
    flipped[at] ^= u8(1) << (at % 8)
    for damaged in [flipped[..], packed[..at]] {
      var printed = List<u8>()
      expect unpack_to(edit printed, damaged) fails frames.Damage
      expect text.bytes.starts_with(printed)
    }
  }
}

test "the first reads come back whole, wherever the blocks and batches end" (seed: Int) {
  var rng = random.new(seed)
  texts = List.filled_by(rng.below(25), i => {
    size = rng.below(4)
    end = ["\n", "\r\n"][rng.below(2)]
    comment = ["", "r{i}", "@note"][rng.below(3)]
    blank_lines = ["", "", "\n", "\r\n\r\n", "\n\n\n\n"][rng.below(5)]
    "@r{i}{end}{"ACG"[..size]}{end}+{comment}{end}{"@+@"[..size]}{end}{blank_lines}"
  })

  packed = packed_in_pieces(texts.join(""), rng.between(16, 120))
  for count in 1..texts.size + 3 {
    var text = List<u8>()
    unpack_first_to(edit text, packed, count)
    expect text == texts.first_items(count).join("").bytes
  }
}

test "a damaged file is refused, even if the first reads come before the damage" {
  text = List.filled_by(9, i => "@r{i}\nACGT\n+\nII#5\n").join("")
  packed = packed_in_pieces(text, 20)
  for at in 0..packed.size {
    var flipped = copy packed
    flipped[at] ^= u8(1) << (at % 8)
    for damaged in [flipped, copy packed[..at], packed + [packed[at]]] {
      var printed = List<u8>()
      expect unpack_first_to(edit printed, damaged, 1) fails frames.Damage
      expect "@r0\nACGT\n+\nII#5\n".starts_with(printed)
    }
  }
}

test "a block is only decoded if it has some of the first reads" {
  reads = fastq.parse("@a\nAC\n+\nII\n")
  invalid = each(
    [u8(1), 2, 3].list(),
    block.encode(Reads { ..reads, lengths: [1] }),
    block.encode(Reads { ..reads, scores: [' ', ' '] }),
  )

  packed = frames.framed(:packed, [block.encode(reads), invalid])
  var text = List<u8>()
  unpack_first_to(edit text, packed, 1)
  expect text == reads.text()
  expect unpack_first_to(edit text, packed, 2) fails frames.Damage.corrupt
}
