// Reads a FASTQ file in pieces of whole reads, as many times as is needed. Reads that are only
// to be counted may be in a packed file, whose blocks are unpacked as they're read.

import file_changes
import gzip
import io
import parallel
import system
import ./block
import ./fastq { Reads }
import ./frames
import ./links

// A piece becomes a block of the packed file. Larger ones would compress only slightly better.
const usual_piece_size = 4 << 20

const compared_at_once = 64 << 10

pub type Source {
  pub readonly name: Text,
  pub readonly size: Size,
  file: io.File,
  zipped: io.File? = none,  // The user's file, if `file` is a copy that was unzipped from it.
  opened_as: io.Stat,       // How the user's file was at first.
  piece_size: Size = usual_piece_size,
  is_packed: Bool = false,
}

pub data NotFastq { name: Text, line: Int, problem: fastq.Problem }

NotFastq is Shown {
  fn text(self) -> Text { "{@name}:{@line}: {@problem.message}" }
}

pub data BadGzip { name: Text }

BadGzip is Shown {
  fn text(self) -> Text { "{@name}: the gzip data is damaged or cut short" }
}

pub data BadPacked { name: Text, damage: frames.Damage }

BadPacked is Shown {
  fn text(self) -> Text { "{@name}: {frames.message(:packed, @damage)}" }
}

pub data LinkedTemp { name: Text }

LinkedTemp is Shown {
  fn text(self) -> Text {
    "{@name}: $TMPDIR can't follow a link that leads out of /tmp, so set it to the real path instead"
  }
}

pub type Piece { offset: Size = 0, pub readonly text: List<u8> = [] }

// The line is counted from the piece's offset.
pub type InvalidPiece { offset: Size, invalid: fastq.Invalid }

pub fn Piece.parse(self) -> Reads fails InvalidPiece {
  fastq.parse(@text) catch invalid { fail InvalidPiece { offset: @offset, invalid } }
}

// Standard input has no file, unless it was redirected from one. What can't be read twice as it is,
// which is a pipe or gzipped data, is first written out to a temporary file.
pub fn Source.of(take file: io.File?) -> Source {
  some(opened) = take file else return spool(io.stdin())
  opened_as = opened.stat()
  if opened_as.kind is not :file { return spool(opened.into_reader()) }
  if not is_gzipped(opened.read_exact(0, 2) else []) {
    return Source.of_plain_file(opened.name, opened)
  }

  unzipped = spool(opened.reader())
  Source { ..unzipped, zipped: opened, opened_as }
}

// The same for reads that are only to be counted, and so may be packed.
pub fn Source.of_fastq_or_packed(take file: io.File?) -> Source {
  var source = Source.of(file)
  source.is_packed =
    frames.Kind.packed.matches(source.bytes_at(0, min(frames.signature_size, source.size)))
  source
}

fn Source.of_plain_file(take name: Text, take file: io.File) -> Source {
  claim if succeeds {
    any io.File.stat(_) returned stat { result.size == stat.size }
  }

  opened_as = file.stat()
  Source { name, size: opened_as.size, opened_as, file }
}

fn is_gzipped(start: [u8]) -> Bool { start.starts_with([0x1f, 0x8b]) }

fn spool(take input: io.Reader) -> Source {
  claim never uses files except [files.read, file_changes.create_unnamed, io.File.add]
  claim before io.File.add(to, _) { file_changes.create_unnamed returned to }

  folder = io.temp_folder()
  if links.leads_out_of_temp("{folder}/.") { fail LinkedTemp { name: folder.display() } }
  file = file_changes.create_unnamed(folder)
  _ = input.fill(2)
  if is_gzipped(input.buffered()) {
    var unzipper = gzip.Decompressor.new(:gzip, system.no_limit)
    {
      while unzipper.next(() => input.next()) is some(chunk) { file.add(chunk) }
    } catch gzip.Error(_) {
      fail BadGzip { name: input.name }
    }
  } else {
    while input.next() is some(chunk) { file.add(chunk) }
  }

  Source.of_plain_file(input.name, file)
}

pub fn Source.is_empty(self) -> Bool {
  if not @is_packed { return @size == 0 }
  (frames.Reader.start(:packed, @file.reader()).next_block() is none) catch frames.Damage(damage) {
    fail BadPacked { name: @name, damage }
  }
}

// Whether the two are FASTQ with the same text, and it isn't empty.
pub fn Source.is_copy_of(self, other: Source) -> Bool {
  if @is_packed or other.is_packed { return false }
  if @size != other.size or @size == 0 { return false }
  for at in 0..@size by compared_at_once {
    size = min(compared_at_once, @size - at)
    if @bytes_at(at, size) != other.bytes_at(at, size) { return false }
  }

  true
}

fn Source.bytes_at(self, at: Int, size: Int) -> List<u8> {
  @file.read_exact(at, size) else fail @file.error(:changed)
}

// Like `each_batch`, but a packed file gives the pieces that it unpacks to.
pub fn Source.each_batch_to_count<E>(
  self,
  batch_size: Size,
  handle: fn([Piece]) fails InvalidPiece | io.Error | E,
) {
  require batch_size > 0

  if not @is_packed { return @each_batch(batch_size, handle) }
  damage = @unpack_batches(batch_size, handle)
  @fail_if_changed()
  if damage is some(found) { fail BadPacked { name: @name, damage: found } }
}

// Returns the damage that stopped it, if any.
fn Source.unpack_batches<E>(
  self,
  batch_size: Size,
  handle: fn([Piece]) fails InvalidPiece | io.Error | E,
) -> frames.Damage? {
  {
    var reader = frames.Reader.start(:packed, @file.reader())
    loop {
      blocks = reader.next_batch(batch_size)
      if blocks.is_empty() { return none }
      batch = parallel.map(blocks, packed => Piece { text: block.unpack(packed) })

      // Only valid FASTQ is ever packed.
      handle(batch) catch InvalidPiece(_) { return :corrupt }
    }
  } catch frames.Damage(damage) {
    return damage
  }
}

// Passes on all of the pieces in order, `batch_size` at a time. They don't depend on `batch_size`.
// Fails if the file has changed since it was opened, as counts from before would no longer be true.
pub fn Source.each_batch<E>(
  self,
  batch_size: Size,
  handle: fn([Piece]) fails InvalidPiece | io.Error | E,
) {
  require batch_size > 0

  // Each piece is what the file has at its offset.
  claim never uses files except [files.read, handle]
  claim before pass_on(batch, _) {
    every contents: List<u8> {
      if io.holds(@file.name, contents) {
        every piece in batch { appears_at(contents, piece.text, piece.offset) }
      }
    }
  } except [handle]

  // Each begins where the last one ended, and together they cover the file.
  claim before pass_on(batch, _) {
    (pass_on never called and spans(batch, 0))
      or last pass_on(earlier, _) returned _ and spans(batch, end_of(earlier))
  }

  claim if succeeds {
    @size == 0 or last pass_on(batch, _) returned _ and end_of(batch) == @size
  }

  var batch = List.filled(batch_size, Piece {}), offset = 0
  while offset < @size {
    invariant (pass_on never called and offset == 0)
      or last pass_on(earlier, _) returned _ and end_of(earlier) == offset

    spec first = offset
    var filled = 0
    while filled < batch_size and offset < @size {
      invariant if filled == 0 {
        offset == first
      } else {
        spans(batch[..filled], first) and end_of(batch[..filled]) == offset
      }

      @read_piece(offset, edit batch[filled])
      offset += batch[filled].text.size
      filled += 1
    }

    pass_on(batch[..filled], handle) catch InvalidPiece(piece) {
      @fail_if_changed()
      line = @lines_before(piece.offset) + piece.invalid.line
      fail NotFastq { name: @name, line, problem: piece.invalid.problem }
    }
  }

  @fail_if_changed()
}

// Claims can't name the calls of a parameter, so they name this.
fn pass_on<E>(batch: [Piece], handle: fn([Piece]) fails InvalidPiece | io.Error | E) {
  handle(batch)
}

// Whether the pieces follow each other from `start`, with no gap or overlap.
spec fn spans(batch: [Piece], start: Int) -> Bool {
  batch.size > 0 and batch[0].offset == start and every i in 1..batch.size {
    batch[i].offset == batch[i - 1].offset + batch[i - 1].text.size
  }
}

spec fn end_of(batch: [Piece]) -> Int {
  if batch.last() is some(piece) { piece.offset + piece.text.size } else { 0 }
}

fn Source.read_piece(self, offset: Size, edit piece: Piece) {
  proved require offset < @size
  claim if succeeds { piece.offset == offset and offset + piece.text.size <= @size }
  claim every contents: List<u8> {
    if succeeds and io.holds(@file.name, contents) { appears_at(contents, piece.text, offset) }
  }

  piece.offset = offset
  var size = @piece_size
  loop {
    size = min(size, @size - offset)
    piece.text.grow_to(size, 0)
    piece.text.truncate(size)
    if @file.read_at(offset, edit piece.text) < size { fail @file.error(:changed) }
    if offset + size == @size { return }
    if end_of_whole_reads(piece.text) is some(end) { return piece.text.truncate(end) }

    // Either a read is longer than a piece, or this isn't FASTQ, and shouldn't be read to its end.
    if not could_begin_fastq(piece.text) { return }
    size *= 2
  }
}

// The text isn't cut just after a read that lacks a line, which would pass for the file's end.
fn end_of_whole_reads(text: [u8]) -> Size? {
  end = try fastq.find_last_read(text)
  read_before = fastq.find_last_read(text[..end]) else 0
  if could_begin_fastq(text[read_before..]) { end } else { none }
}

fn could_begin_fastq(text: [u8]) -> Bool {
  _ = fastq.parse(text) catch invalid { return invalid.problem is :cut_short }
  true
}

fn Source.lines_before(self, offset: Size) -> Int {
  var lines = 0
  @file.read_with(max_bytes: offset, chunk => { lines += fastq.count_lines(chunk) })
  lines
}

fn Source.fail_if_changed(self) {
  original = @zipped else @file
  now = original.stat()
  if now.size != @opened_as.size or now.modified != @opened_as.modified {
    fail original.error(:changed)
  }
}
