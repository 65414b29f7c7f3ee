import gzip
import system { FakeDisk }
import tasks

with Fs, Disk, FileInfo, FileControl = FakeDisk.new(), Stdin = system.FakeStdin.new([])

pub fn source_of(text: [u8], piece_size: Size, name: Str = "reads") -> Source {
  Fs.files[name] = copy text
  var source = Source.of_plain_file(name, io.open("./{name}"))
  source.piece_size = piece_size
  source
}

fn pieces_of(source: Source, batch_size: Size) -> List<List<u8>> {
  var texts = List<List<u8>>()
  source.each_batch(batch_size, batch => {
    for piece in batch {
      _ = piece.parse()
      texts.push(piece.text)
    }
  })

  texts
}

const awkward = "@a\nAC\n+\n@+\n\n@b\r\nACGTACGTACGT\r\n+b\r\n+IIIIIIIIIII\r\n@\n\n+\n\n@c\nA\n+\n@"

test "pieces of any size hold whole reads, and all of them" {
  source = source_of(awkward, each(1..80))
  expect pieces_of(source, 3).flatten() == awkward.bytes
  expect pieces_of(source, 3) == pieces_of(source, 1)
}

test "a mistake's line is counted from the start of the file" {
  source = source_of("@a\nAC\n+\nII\n".repeat(10) + "@b\nAC\n+\nI\n@c\nA\n+\nI\n", each(8, 30, 999))
  expect pieces_of(source, 2) fails NotFastq { line: 44, problem: :wrong_length, .. }
}

test "a file of another kind is refused without being read to its end" {
  source = source_of(">a\nACGT\n".repeat(1000), 64)
  var piece = Piece {}
  source.read_piece(0, edit piece)
  expect piece.text.size == 64
  expect pieces_of(source, 2) fails NotFastq { line: 1, problem: :no_name, .. }
}

test "a file that changes between passes is refused" {
  source = source_of(awkward, 20)
  _ = pieces_of(source, 2)
  if each(true, false) {
    io.open_to_write("reads").add("\n")
  } else {
    io.open_to_write("reads").resize(9)
  }

  expect pieces_of(source, 2) fails io.Error { reason: :changed, .. }
}

test "a file that's rewritten at the same size is refused, even if it's no longer FASTQ" {
  source = source_of(awkward, 20)
  _ = pieces_of(source, 2)
  _ = tasks.sleep(1s)
  io.open_to_write("reads").write_at(3, each("G", "?"))
  expect pieces_of(source, 2) fails io.Error { reason: :changed, .. }
}

pub fn gzipped(text: [u8]) -> List<u8> {
  var zipped = List<u8>()
  gzip.Compressor.new(:gzip).compress_to(bytes => zipped.extend(bytes), add => add(text))
  zipped
}

// Opens a file as the command does.
fn open_source(name: Str, contents: [u8]) -> Source {
  io.make_folders(io.temp_folder())
  Fs.files[name] = copy contents
  Source.of(io.open("./{name}"))
}

test "a gzipped file that gains reads while it's being packed is refused" {
  source = open_source("reads", gzipped(awkward))
  expect pieces_of(source, 2).flatten() == awkward.bytes
  io.open_to_write("reads").add(gzipped("\n@d\nA\n+\nI\n"))
  expect pieces_of(source, 2) fails io.Error { reason: :changed, .. }
}

type Change = untouched | grown | shrunk | rewritten

fn Change.make(self, name: Str) {
  _ = tasks.sleep(1s)
  file = io.open_to_write("./{name}")
  match self {
    :untouched => {}
    :grown => file.add("\n")
    :shrunk => file.resize(file.size() - 1)
    :rewritten => file.write_at(3, "G")
  }
}

test "however an input is stored, a pass succeeds just if the user's file is still the same" {
  source = open_source("reads", if each(false, true) { gzipped(awkward) } else { awkward.bytes })
  change = each(Change.all)
  is_during_pass = each(false, true)
  if not is_during_pass { change.make("reads") }

  var is_refused = false
  source.each_batch(2, _ => if is_during_pass {
    change.make("reads")
  }) catch io.Error { reason: :changed, .. } {
    is_refused = true
  }

  expect is_refused == (change is not :untouched)
}

// Returns the line of the first mistake, and whether it's that the input ends too soon.
fn mistake_in(text: [u8], piece_size: Size) -> (Int, Bool)? {
  _ = pieces_of(source_of(text, piece_size), 2) catch NotFastq(e) {
    return (e.line, e.problem is :cut_short)
  }

  none
}

test "a line that's missing is the same mistake wherever the pieces end" {
  var lines = awkward.split('\n').list()
  lines.remove(each(0..lines.size))
  text = lines.join("\n")
  for piece_size in 1..text.size {
    expect mistake_in(text, piece_size) == mistake_in(text, text.size)
  }
}

fn packed_source(blocks: [List<u8>]) -> Source {
  Fs.files["packed"] = frames.framed(:packed, blocks)
  Source.of_fastq_or_packed(io.open("packed"))
}

fn text_to_count(source: Source, batch_size: Size) -> List<u8> {
  var text = List<u8>()
  source.each_batch_to_count(batch_size, batch => {
    for piece in batch { text.append(piece.parse().text()) }
  })

  text
}

test "a packed file gives all of its blocks in order, each time that it's read" {
  text = "{awkward}\n".repeat(3)
  pieces = pieces_of(source_of(text, 8), 1)
  source = packed_source(pieces.map(piece => block.encode(fastq.parse(piece))))
  expect pieces.size > 2
  for batch_size in 1..=5 { expect text_to_count(source, batch_size) == text.bytes }
}

test "a block that isn't FASTQ is damage, even if its checksums are right" {
  reads = fastq.parse("@a\nAC\n+\nII\n")
  invalid = each(
    [u8(1), 2, 3].list(),
    block.encode(Reads { ..reads, lengths: [1] }),
    block.encode(Reads { ..reads, letters: ['A', '?'] }),
  )

  expect text_to_count(packed_source([block.encode(reads), invalid]), 1) fails BadPacked {
    name: "packed",
    damage: :corrupt,
  }
}

test "a packed file that changes between passes is refused" {
  source = packed_source([block.encode(fastq.parse(awkward))])
  each(Change.grown, Change.shrunk, Change.rewritten).make("packed")
  expect text_to_count(source, 2) fails io.Error { reason: :changed, .. }
}
