// Saves and loads the counts of a library. The file is framed as a packed one is, and its first
// block has:
//
//   u8       the --min-count that it was made with
//   and for each member
//   varint   its number of reads
//   le64     their checksum, from the members module
//   varint   the size of its name, and then the name
//
// The other blocks have all the shards in order, as the count_block module writes them.

import cores
import cursor
import io
import leb128
import parallel
import ./count_block
import ./counts { Counts, Shard, shard_count }
import ./frames { Damage }
import ./members { Fingerprint, Member }
import ./support { MinCount }

// A block ends with the shard that brings it to this many entries, so that small shards share one
// set of compression tables.
const usual_block_entries = 1 << 16

pub data Header { min_count: MinCount, members: List<Member> }
pub data Library { header: Header, counted: Counts }

pub data BadCounts { name: Text, damage: Damage }

BadCounts is Shown {
  fn text(self) -> Text { "{@name}: {frames.message(:counts, @damage)}" }
}

pub fn save<E>(library: Library, add: fn([u8]) fails E, block_entries: Size = usual_block_entries) {
  var writer = frames.Writer.start(:counts, add)
  writer.put(library.header.encode(), add)
  for batch in divide(library.counted, block_entries).chunks(cores.count()) {
    for block in parallel.map(batch, span => encode_shards(library, span)) {
      writer.put(block, add)
    }
  }

  writer.finish(add)
}

// The shards that go in one block.
data Span { first: Size, end: Size }

fn divide(counted: Counts, block_entries: Size) -> List<Span> {
  var spans = List<Span>(), first = 0, entries = 0
  for number in 0..shard_count {
    entries += counted.key_count(number)
    if entries >= block_entries or number + 1 == shard_count {
      spans.push(Span { first, end: number + 1 })
      (first, entries) = (number + 1, 0)
    }
  }

  spans
}

fn encode_shards(library: Library, span: Span) -> List<u8> {
  // The block loads as these shards, with just the counts that can matter.
  claim decode_shards(result).size == span.end - span.first
    and every i, shard in decode_shards(result) {
      shard.restores(library.counted, span.first + i, library.header.min_count)
    }

  count_block.encode(List.filled_by(span.end - span.first, i => {
    library.counted.entries(span.first + i, library.header.min_count)
  }))
}

pub fn load(take input: io.Reader) -> Library {
  var shards = List<Shard>()
  header = read(input, some_shards => shards.append(some_shards))
  Library { header, counted: Counts.of(shards) }
}

// This checks the whole file too, but doesn't keep the counts.
pub fn load_header(take input: io.Reader) -> Header {
  read(input, _ => {})
}

fn read(take input: io.Reader, keep: fn(take List<Shard>)) -> Header {
  // It only succeeds after the reader has found the file's end, and has refused nothing.
  claim if succeeds {
    last frames.Reader.next_block returned none and frames.Reader.next_block never failed
  }

  name = copy input.name
  {
    var reader = frames.Reader.start(:counts, input), shards_read = 0
    header = Header.decode(reader.next_block() else fail Damage.corrupt)
    loop {
      batch = reader.next_batch(cores.count())
      if batch.is_empty() { break }
      for shards in take parallel.map(batch, decode_shards) {
        shards_read += shards.size
        if shards_read > shard_count { fail Damage.corrupt }
        keep(shards)
      }
    }

    if shards_read < shard_count { fail Damage.corrupt }
    header
  } catch Damage(damage) {
    fail BadCounts { name, damage }
  }
}

fn decode_shards(block: List<u8>) -> List<Shard> {
  shards = count_block.decode(block) catch _ { fail Damage.corrupt }
  shards.map(entries => Shard.of(entries))
}

// How the text of a header begins.
pub const listing_start = "min-count "

// What `members` prints. The names are as they were given, so this needn't be UTF-8.
pub fn Header.listing(self) -> List<u8> {
  concat(["{listing_start}{@min_count}\n"])
    + @members.flat_map(member => concat(["{member.reads.read_count}\t", member.name, "\n"]))
}

fn Header.encode(self) -> List<u8> {
  var out: List<u8> = [@min_count]
  for member in @members {
    leb128.put(edit out, member.reads.read_count)
    out.put_le64(member.reads.checksum)
    cursor.put_length_prefixed(edit out, member.name)
  }

  out
}

fn Header.decode(block: [u8]) -> Header {
  var input = cursor.new(block), found = List<Member>()
  {
    min_count = MinCount.of(input.u8()) else fail Damage.corrupt
    while not input.is_at_end() {
      read_count = input.varint()
      reads = Fingerprint { read_count, checksum: input.le64() }
      found.push(Member { name: input.length_prefixed(), reads })
    }

    Header { min_count, members: found }
  } catch cursor.Error(_) {
    fail Damage.corrupt
  }
}
