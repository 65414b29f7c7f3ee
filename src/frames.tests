import system { FakeDisk }

with Fs, Disk, FileInfo, FileControl = FakeDisk.new(), Stdin = system.FakeStdin.new([])

// Returns a whole file that has these blocks, with the right checksums whatever is in them.
pub fn framed(kind: Kind, blocks: [List<u8>]) -> List<u8> {
  var file = List<u8>()
  var writer = Writer.start(kind, bytes => file.extend(bytes))
  for block in blocks { writer.put(block, bytes => file.extend(bytes)) }
  writer.finish(bytes => file.extend(bytes))
  expect writer.size == file.size
  file
}

fn file_of(blocks: [Str]) -> List<u8> { framed(:packed, blocks.map(block => copy block.bytes)) }

fn blocks_of(file: [u8]) -> List<Text> {
  Fs.files["packed"] = copy file
  var reader = Reader.start(:packed, io.reader("packed")), blocks = List<Text>()
  while reader.next_block() is some(block) { blocks.push(block.utf8_lossy()) }
  blocks
}

test "blocks come back in order" {
  expect blocks_of(file_of([])) == []
  expect blocks_of(file_of(["one", "x".repeat(100_000)])) == ["one", "x".repeat(100_000)]
}

test "a change to any byte is refused" {
  file = file_of(["one", "two"])
  for at in 0..file.size {
    var damaged = copy file
    damaged[at] ^= 0x10
    expected: Damage = if at < 7 {
      :other_kind
    } else if at == 7 {
      :other_version
    } else {
      :corrupt
    }

    expect damage_of(damaged) == expected
  }
}

test "a large block that's damaged is refused before it's returned" {
  var file = file_of(["x".repeat(100_000)])
  file[each(20, 70_000, 100_019)] ^= 1
  Fs.files["packed"] = file
  var reader = Reader.start(:packed, io.reader("packed"))
  expect reader.next_block() fails Damage.corrupt
}

test "a file that's cut short anywhere, or has more after it, is refused" {
  file = file_of(["one", "two"])
  for size in 0..7 { expect damage_of(file[..size]) == :other_kind }
  for size in 7..file.size { expect damage_of(file[..size]) == :cut_short }
  expect damage_of(file + file) == :trailing_bytes
}

test "frames that are lost or swapped are refused" {
  file = file_of(["one", "two"])
  (start, one, two, end) = (file[..8], file[8..27], file[27..46], file[46..])
  expect damage_of(concat([start, one, two, end])) is none
  expect damage_of(concat([start, two, one, end])) == :corrupt
  expect damage_of(concat([start, one, end])) == :corrupt
  expect damage_of(concat([start, end])) == :corrupt
}

fn damage_of(file: [u8]) -> Damage? {
  _ = blocks_of(file) catch Damage(damage) { return damage }
  none
}
