// Compresses bytes with rANS, an entropy coder, by how often each follows the bytes before it.
//
//   varint    how many bytes there are
//   varint    how many bytes follow. If that's the same number, they're stored as they are
//   tables    a varint for the number of tables. Each has varints for its context and its number of
//             symbols, and then each symbol as a byte, with a varint for its frequency
//   the odd bytes that are left over when the input is divided into four equal lanes
//   4 x le32  each lane's state
//   le16s     the words that refill the states, in the order that they're needed
//
// The lanes take turns, so the processor can work on four symbols at once.

import cursor { Cursor }
import leb128

const lane_count = 4
const scale_bits = 12
const scale = 1 << scale_bits
const lowest_state = 1 << 16

// Frequencies add up to one less than the scale, so no symbol is free, and a byte of output stands
// for fewer than this many. That limits the memory that a forged size can ask for.
const max_expansion = 1 << 15

// What a byte is predicted from.
pub table Model | context_count: Int {
  alone         | 1
  previous_byte | 256
  runs          | 512  // The previous byte, and how many times in a row it has come, up to four.
}

pub data Invalid {}

// `history` has the last four bytes, with the latest lowest.
inline fn context_of(model: Model, history: u32) -> u32 {
  changes = history ^ (history >> 8)
  repeats = u32(changes & 0xff == 0) + u32(changes & 0xffff == 0) + u32(changes & 0xff_ffff == 0)
  match model {
    :alone => 0
    :previous_byte => history & 255
    :runs => 4 * (history & 127) + repeats
  }
}

// Calls `work` with the model as a constant, so that each model gets a loop of its own.
inline fn specialize<E>(model: Model, work: fn(Model) fails E) fails E {
  match model {
    :alone => work(:alone)
    :previous_byte => work(:previous_byte)
    :runs => work(:runs)
  }
}

// A symbol's part of the scale. Tables of these are indexed by 256 * context + symbol.
data Share { start: u16 = 0, frequency: u16 = 0 }

pub fn put(edit out: List<u8>, bytes: [u8], model: Model) {
  leb128.put(edit out, u64(bytes.size))
  if bytes.size > 4 * lane_count {
    coded = encode(bytes, model)
    if coded.size < bytes.size { return cursor.put_length_prefixed(edit out, coded) }
  }

  cursor.put_length_prefixed(edit out, bytes)
}

pub fn get(edit input: Cursor, model: Model) -> List<u8> fails Invalid {
  {
    size = input.varint_size()
    coded = input.length_prefixed()
    if coded.size == size { return copy coded }
    if size / max_expansion >= coded.size { fail Invalid {} }
    decode(coded, size, model)
  } catch _ {
    fail Invalid {}
  }
}

// Returns each byte's index in the tables.
simd fn table_indexes(bytes: [u8], lane_size: Size, model: Model) -> List<u32> {
  var indexes = List.filled(lane_count * lane_size, u32(0))
  for k in 0..lane_count {
    lane = bytes.chunk(k, lane_size)
    edit found = indexes.chunk(k, lane_size)
    var history = u32(0)
    for at, byte in lane.first_items(4) {
      found[at] = 256 * context_of(model, history) + byte
      history = (history <<% 8) | u32(byte)
    }

    specialize(model, known => {
      for at in 4..lane_size {
        earlier = (u32(lane[at - 4]) << 24)
          | (u32(lane[at - 3]) << 16)
          | (u32(lane[at - 2]) << 8)
          | u32(lane[at - 1])
        found[at] = 256 * context_of(known, earlier) + lane[at]
      }
    })
  }

  indexes
}

fn encode(bytes: [u8], model: Model) -> List<u8> {
  lane_size = bytes.size / lane_count
  indexes = table_indexes(bytes, lane_size, model)
  var occurrences = List.filled(256 * model.context_count, 0)
  for at in 0..lane_size {
    for k in 0..lane_count { occurrences[indexes[k * lane_size + at]] += 1 }
  }

  var out = List<u8>()
  shares = put_tables(edit out, occurrences)
  out.extend(bytes[lane_count * lane_size..])

  // The decoder undoes these steps in reverse, so the words are written from the end.
  var words = List.filled(2 * bytes.size + 2, u8(0)), first_word = words.size
  var states = [u32(lowest_state); lane_count]
  for at in reverse 0..lane_size {
    for turn in 0..lane_count {
      k = lane_count - 1 - turn  // A loop that counts down isn't unrolled.
      share = shares[indexes[k * lane_size + at]]
      frequency = u32(share.frequency)
      spills = Int(states[k] >> (32 - scale_bits) >= frequency)
      words.store_le16(first_word - 2, u16.wrap(states[k]))
      first_word -= 2 * spills
      state = states[k] >> (16 * spills)
      states[k] = ((state / frequency) << scale_bits) + state % frequency + share.start
    }
  }

  for state in states { out.put_le32(state) }
  out.extend(words[first_word..])
  out
}

// Scales each context's counts to frequencies, and writes them.
fn put_tables(edit out: List<u8>, occurrences: [Int]) -> List<Share> {
  var shares = List.filled(occurrences.size, Share {}), tables = List<u8>(), table_count = 0
  for context in 0..occurrences.size / 256 {
    row = occurrences.chunk(context, 256)
    total = row.sum()
    if total == 0 { continue }

    symbol_count = row.count(n => n > 0)
    spare = scale - 1 - symbol_count
    var frequencies = row.map(n => if n > 0 { 1 + n * spare / total } else { 0 })
    commonest = row.find_max_by(n => n) else panic("a row has 256 counts")
    frequencies[commonest] += scale - 1 - frequencies.sum()

    table_count += 1
    leb128.put(edit tables, u64(context))
    leb128.put(edit tables, u64(symbol_count))
    var start = 0
    for symbol, frequency in frequencies {
      if frequency == 0 { continue }
      tables.push(u8(symbol))
      leb128.put(edit tables, u64(frequency))
      shares[256 * context + symbol] = Share { start: u16(start), frequency: u16(frequency) }
      start += frequency
    }
  }

  leb128.put(edit out, u64(table_count))
  out.append(tables)
  shares
}

// `symbols` says whose share each point of the scale is in, for each context.
data Tables { shares: List<Share>, symbols: List<u8> }

fn get_tables(edit input: Cursor, model: Model) -> Tables {
  var shares = List.filled(256 * model.context_count, Share {})
  var symbols = List.filled(scale * model.context_count, u8(0))
  for _ in 0..input.varint_size() {
    context = input.varint_size()
    if context >= model.context_count { fail Invalid {} }
    var start = 0
    for _ in 0..input.varint_size() {
      symbol = input.u8()
      frequency = input.varint_size()
      if frequency >= scale - start { fail Invalid {} }
      shares[256 * context + symbol] = Share { start: u16(start), frequency: u16(frequency) }
      symbols.chunk(context, scale)[start..start + frequency].fill(symbol)
      start += frequency
    }
  }

  Tables { shares, symbols }
}

fn decode(coded: [u8], size: Size, model: Model) -> List<u8> {
  var input = cursor.new(coded)
  tables = get_tables(edit input, model)
  lane_size = size / lane_count
  var bytes = List.filled(size, u8(0))
  bytes[lane_count * lane_size..].copy_from(input.bytes(size % lane_count))

  var states = [u32(0); lane_count], histories = [u32(0); lane_count]
  for k in 0..lane_count { states[k] = input.le32() }

  // Each lane loads a word whether or not it needs one, which saves a branch.
  words = concat([input.rest, [u8(0); 2 * lane_count]])
  var next_word = 0
  specialize(model, known => {
    for at in 0..lane_size {
      if next_word > input.rest.size { fail Invalid {} }
      for k in 0..lane_count {
        context = Int(context_of(known, histories[k]))
        point = states[k] & (scale - 1)
        symbol = tables.symbols[scale * context + Int(point)]
        bytes[k * lane_size + at] = symbol
        histories[k] = (histories[k] <<% 8) | u32(symbol)

        // This only wraps with forged tables, which can stand for any bytes anyway.
        share = tables.shares[256 * context + symbol]
        state = u32(share.frequency) *% (states[k] >> scale_bits) +% point -% u32(share.start)
        refills = Int(state < lowest_state)
        word = u32(words.load_le16(next_word)) & (u32(0) -% u32(refills))
        states[k] = (state <<% (16 * refills)) | word
        next_word += 2 * refills
      }
    }
  })

  if next_word != input.rest.size or states != [u32(lowest_state); lane_count] { fail Invalid {} }
  bytes
}
