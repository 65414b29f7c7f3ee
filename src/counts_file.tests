import system { FakeDisk }
import ./frames { framed }
import ./samples

with Fs, Disk, FileInfo, FileControl = FakeDisk.new(), Stdin = system.FakeStdin.new([])

fn library_of(reads: [List<u8>]) -> Library {
  pinto = Member { name: [0xff, '\n'], reads: Fingerprint { read_count: 300, checksum: 1 << 63 } }
  Library {
    header: Header { min_count: 2, members: [pinto, Member { name: [], reads: Fingerprint {} }] },
    counted: counts.count_reads(reads, 2),
  }
}

fn saved(library: Library, block_entries: Size = usual_block_entries) -> List<u8> {
  var file = List<u8>()
  save(library, bytes => file.extend(bytes), block_entries)
  file
}

fn reader_of(file: [u8]) -> io.Reader {
  Fs.files["beans"] = copy file
  io.reader("beans")
}

test "a library comes back, however many blocks it's in" {
  library = library_of(samples.mixed_reads(1, each(0, 40)))
  file = saved(library, each(0, 1, 50, usual_block_entries))
  loaded = load(reader_of(file))
  expect loaded.header == library.header and load_header(reader_of(file)) == library.header
  expect counts.all_entries(loaded.counted, 1) == counts.all_entries(library.counted, 2)
}

test "reads that no others agree with take no room" {
  agreed = List.filled(2, copy "ACGT".repeat(9).bytes)
  expect saved(library_of(agreed + [concat(["GGTTGTACTGTACAGGAACTTATAGAATAA"])]))
    == saved(library_of(agreed))
}

fn expect_refused(file: [u8]) {
  expect load(reader_of(file)) fails BadCounts { name: "beans", .. }
  expect load_header(reader_of(file)) fails BadCounts { name: "beans", .. }
}

test "a file that's changed or cut short anywhere, or has more after it, is refused" {
  file = saved(library_of(List.filled(2, concat(["GGTTGTACTGTACAGGAACTTATAG"]))), 2)
  for at in 0..file.size {
    var flipped = copy file
    flipped[at] ^= u8(1) << (at % 8)
    expect_refused(flipped)
    expect_refused(file[..at])
  }

  expect_refused(file + [0])
  expect_refused(file + file)
}

test "blocks that don't make a library are refused, even if their checksums are right" {
  header = library_of([]).header.encode()
  half = count_block.encode(List.filled(shard_count / 2, []))
  expect load(reader_of(framed(:counts, [header, half, half]))).header.members.size == 2

  expect_refused(framed(:counts, []))
  expect_refused(framed(:counts, [header, half]))
  expect_refused(framed(:counts, [header, half, half, half]))
  expect_refused(framed(:counts, [header, half, half, [1, 2, 3]]))
  expect_refused(framed(:counts, [[1], half, half]))
  expect_refused(framed(:counts, [[16], half, half]))
  expect_refused(framed(:counts, [header + [0], half, half]))
}
