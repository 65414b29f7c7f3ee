// A packed file or a counts file is a signature, a frame for each block, and an empty frame that
// marks the end.
//
//   le64   the block's size
//   le32   a checksum, so that a damaged size is never acted on
//   the block
//   le32   a checksum
//
// Each checksum is the CRC-32 of all the sizes and blocks so far, so a frame that's lost, repeated
// or out of place is noticed too.

import crc
import io

// A signature's last byte is the version of the format.
pub table Kind | signature: [u8] {
  packed       | [0x89, 'S', 'C', 'S', '\r', '\n', 0x1a, 1]
  counts       | [0x89, 'C', 'N', 'T', '\r', '\n', 0x1a, 1]
}

pub const signature_size = 8

// What a file of one block has besides that block: its signature, and the rest of its two frames.
pub const one_block_overhead = signature_size + 2 * (8 + 4 + 4)

// Whether a file that begins with these bytes is of this kind, in any version.
pub fn Kind.matches(self, start: [u8]) -> Bool {
  start.starts_with(@signature[..signature_size - 1])
}

pub type Damage = other_kind | other_version | cut_short | corrupt | trailing_bytes

// Only `unpack` reports damage by itself. Other readers wrap it with their file's name and kind.
Damage is Shown {
  fn text(self) -> Text { message(:packed, self) }
}

pub table message(kind: Kind, damage: Damage) -> Str {
  :packed | :other_kind     => "this isn't a packed file"
  :packed | :other_version  => "this was packed by another version of the program"
  :packed | :cut_short      => "the packed file is cut short"
  :packed | :corrupt        => "the packed file is damaged"
  :packed | :trailing_bytes => "there's more data after the end of the packed reads"
  :counts | :other_kind     => "this isn't a counts file"
  :counts | :other_version  => "this was counted by another version of the program"
  :counts | :cut_short      => "the counts file is cut short"
  :counts | :corrupt        => "the counts file is damaged"
  :counts | :trailing_bytes => "there's more data after the end of the counts"
}

pub type Writer { checksum: u32 = 0, pub readonly size: Int = signature_size }

pub fn Writer.start<E>(kind: Kind, add: fn([u8]) fails E) -> Writer fails E {
  add(kind.signature)
  Writer {}
}

pub fn Writer.put<E>(edit self, block: [u8], add: fn([u8]) fails E) fails E {
  require not block.is_empty()

  @put_frame(block, add)
}

pub fn Writer.finish<E>(edit self, add: fn([u8]) fails E) fails E { @put_frame([], add) }

fn Writer.put_frame<E>(edit self, block: [u8], add: fn([u8]) fails E) fails E {
  @put_checked(u64(block.size).le_bytes(), add)
  @put_checked(block, add)
}

fn Writer.put_checked<E>(edit self, bytes: [u8], add: fn([u8]) fails E) fails E {
  @checksum = crc.crc32(@checksum, bytes)
  @size += bytes.size + 4
  add(bytes)
  add(@checksum.le_bytes())
}

pub type Reader { input: io.Reader, checksum: u32 = 0, has_ended: Bool = false }

pub fn Reader.start(kind: Kind, take input: io.Reader) -> Reader {
  var reader = Reader { input }
  _ = reader.input.fill(signature_size)
  found = reader.input.buffered().first_items(signature_size)
  if not kind.matches(found) { fail Damage.other_kind }
  if found.size < signature_size { fail Damage.cut_short }
  if found != kind.signature { fail Damage.other_version }
  reader.input.skip(signature_size)
  reader
}

// Returns none once the whole file has been read and found intact.
pub fn Reader.next_block(edit self) -> List<u8>? {
  if @has_ended { return none }
  size = Size.of(@get_checked(8).load_le64(0)) else fail Damage.corrupt
  block = @get_checked(size)
  if size > 0 { return block }

  if @input.fill(1) > 0 { fail Damage.trailing_bytes }
  @has_ended = true
  none
}

// Returns up to `count` blocks. It's only empty once the whole file has been read and found intact.
pub fn Reader.next_batch(edit self, count: Size) -> List<List<u8>> {
  require count > 0

  var batch = List<List<u8>>()
  while batch.size < count and @next_block() is some(block) { batch.push(block) }
  batch
}

fn Reader.get_checked(edit self, size: Size) -> List<u8> {
  bytes = @get(size)
  @checksum = crc.crc32(@checksum, bytes)
  if @get(4).load_le32(0) != @checksum { fail Damage.corrupt }
  bytes
}

// Memory is only taken as the bytes arrive, since the size may be forged.
fn Reader.get(edit self, size: Size) -> List<u8> {
  var bytes = List<u8>()
  while bytes.size < size {
    available = min(@input.fill(1), size - bytes.size)
    if available == 0 { fail Damage.cut_short }
    bytes.extend(@input.buffered()[..available])
    @input.skip(available)
  }

  bytes
}
