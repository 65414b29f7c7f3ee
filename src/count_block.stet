// Compresses the entries of some shards, exactly. A block has nine streams from the rans module:
//
//   sizes    a varint for each shard, which says how many entries it has
//   planes   eight streams, each with one byte of every entry's word, lowest first
//
// A word's low half is the entry's key less the one before it in the shard, or all of the first
// key. Its high half is the tally. The keys are in order, so the gaps are small.

import cursor
import leb128
import ./counts { Entry, Tally }
import ./rans { Invalid }

const plane_count = 8

// The block is decoded again before it's returned, since wrong counts would lower the wrong scores.
pub fn encode(shards: List<List<Entry>>) -> List<u8> {
  claim decode(result) == shards

  var sizes = List<u8>(), words = List<u64>(), out = List<u8>()
  for entries in shards {
    leb128.put(edit sizes, u64(entries.size))
    var previous = u32(0)
    for entry in entries {
      words.push((u64(entry.tally.bits) << 32) | u64(entry.key -% previous))
      previous = entry.key
    }
  }

  rans.put(edit out, sizes, :alone)
  for k in 0..plane_count {
    rans.put(edit out, words.map(word => u8.wrap(word >> (8 * k))), :alone)
  }

  decoded = decode(out) catch _ { panic("counts that were just encoded can't be decoded") }
  if decoded != shards { panic("counts that were just encoded have other entries") }
  out
}

pub fn decode(block: [u8]) -> List<List<Entry>> fails Invalid {
  var input = cursor.new(block)
  varints = rans.get(edit input, :alone)
  words = get_words(edit input)

  var sizes = cursor.new(varints), unread = words[..], shards = List<List<Entry>>()
  while not sizes.is_at_end() {
    size = sizes.varint_size() catch _ { fail Invalid {} }
    if size > unread.size or shards.size == counts.shard_count { fail Invalid {} }
    shards.push(entries_of(unread[..size]))
    unread = unread[size..]
  }

  if not (unread.is_empty() and input.is_at_end()) { fail Invalid {} }
  shards
}

fn get_words(edit input: cursor.Cursor) -> List<u64> fails Invalid {
  var words = rans.get(edit input, :alone).map(byte => u64(byte))
  for k in 1..plane_count {
    plane = rans.get(edit input, :alone)
    if plane.size != words.size { fail Invalid {} }
    for i, byte in plane { words[i] |= u64(byte) << (8 * k) }
  }

  words
}

fn entries_of(words: [u64]) -> List<Entry> fails Invalid {
  var entries = List<Entry>(), key = u32(0)
  entries.reserve(words.size)
  for word in words {
    key = key +% u32.wrap(word)
    tally = Tally { bits: u32(word >> 32) }
    if tally.bits == 0 { fail Invalid {} }
    entries.push(Entry { key, tally })
  }

  entries
}
