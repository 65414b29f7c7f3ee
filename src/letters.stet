// Compresses the reads' letters, four to a byte. It writes three streams with the rans module:
//
//   quads    two bits for each letter, lowest first, and padded with zeros
//   gaps     for each letter that isn't A, C, G or T, a varint for how many came since the last
//   others   those letters themselves

import cursor { Cursor }
import leb128
import ./rans { Invalid }

// In this order, a letter's number is bits 1 and 2 of its byte.
const usual_letters: [u8; 4] = ['A', 'C', 'T', 'G']
const usual_set = ascii_set("ACTG")

pub fn put(edit out: List<u8>, letters: [u8]) {
  var gaps = List<u8>(), others = List<u8>(), from = 0
  loop {
    at = letters.skip(from, usual_set)
    other = letters.get(at) else break
    leb128.put(edit gaps, u64(at - from))
    others.push(other)
    from = at + 1
  }

  rans.put(edit out, to_quads(letters), :alone)
  rans.put(edit out, gaps, :previous_byte)
  rans.put(edit out, others, :previous_byte)
}

simd fn to_quads(letters: [u8]) -> List<u8> {
  whole = letters.size / 4
  var quads = List.filled(letters.size.ceil_div(4), u8(0))
  for i in 0..whole { quads[i] = to_quad(letters.load_le32(4 * i)) }
  if whole < quads.size {
    quads[whole] = to_quad(u32(letters[4 * whole..].load_le64_padded()))
  }

  quads
}

// The multiplication moves each byte's two bits to their place in the top byte.
inline fn to_quad(four: u32) -> u8 {
  claim every k in 0..4 { (result >> (2 * k)) & 3 == (four >> (8 * k + 1)) & 3 } by bits

  u8((((four >> 1) & 0x0303_0303) *% 0x0104_1040) >> 24)
}

const spelled_quads = List.filled_by(256, quad => {
  var four = u32(0)
  for k in 0..4 { four |= u32(usual_letters[(quad >> (2 * k)) & 3]) << (8 * k) }
  four
})

pub fn get(edit input: Cursor, count: Size) -> List<u8> fails Invalid {
  quads = rans.get(edit input, :alone)
  gaps = rans.get(edit input, :previous_byte)
  others = rans.get(edit input, :previous_byte)
  if quads.size != count.ceil_div(4) { fail Invalid {} }

  var letters = List.filled(4 * quads.size, u8(0))
  for i, quad in quads { letters.store_le32(4 * i, spelled_quads[quad]) }
  letters.truncate(count)

  var unread = cursor.new(gaps), from = 0
  for other in others {
    at = from + (unread.varint_size() catch _ { fail Invalid {} })
    if at >= count { fail Invalid {} }
    letters[at] = other
    from = at + 1
  }

  letters
}
