// A context is 21 letters in a row. What's counted is the letter that comes just before one, and
// the letter that comes just after it, so a single lookup tells both how many reads agree with a
// letter and whether others have a different one there.
//
// A read may come from either strand, so a context and its reverse complement share one key.

// This is odd, so that no context is its own reverse complement.
pub const size = 21

pub const key_bits = 2 * size
const key_mask = (u64(1) << key_bits) - 1

pub type Key = u64 where it <= key_mask

// A neighbor is a letter on one side of a context, as seen on the key's strand. 0 to 3 are A, C, G
// and T before it, and 4 to 7 are those after it. So on the other strand, n is 7 - n.
// `no_neighbor` stands for the end of the read, or a letter such as N.
pub type Neighbor = u8 where it <= no_neighbor
pub const no_neighbor = 8

// A context in a read. `before` and `after` are its neighbors in the order that the read has them.
pub data Context { start: Size, key: Key, before: Neighbor, after: Neighbor }

// A, C, G and T are 0 to 3, so a letter's complement is 3 minus its code.
type Code = u8 where it <= unknown
const unknown = 4

table code_of(letter: u8) -> Code {
  'A' or 'a' => 0
  'C' or 'c' => 1
  'G' or 'g' => 2
  'T' or 't' => 3
  else       => unknown
}

const codes: [Code; 256] = tabulate_codes()

fn tabulate_codes() -> [Code; 256] {
  var all: [Code; 256] = [unknown; 256]
  for letter in 0..256 { all[letter] = code_of(u8(letter)) }
  all
}

// These give the Neighbor for a Code. The second five are for a key that's on the other strand.
const neighbors_before: [Neighbor; 10] = [0, 1, 2, 3, no_neighbor, 7, 6, 5, 4, no_neighbor]
const neighbors_after: [Neighbor; 10] = [4, 5, 6, 7, no_neighbor, 3, 2, 1, 0, no_neighbor]

// Goes through each context of a read that has only A, C, G and T, from left to right.
pub type Scan {
  pub readonly letters: [u8],
  pub readonly at: Size = 0,  // How many letters have been passed.
  first_end: Int = size - 1,  // Where a context can first end, given the last unknown letter.
  forward: u64 = 0,           // The last 21 letters, two bits each.
  backward: u64 = 0,          // The same on the other strand.
}

pub inline fn of(letters: [u8]) -> Scan { Scan { letters } }

pub Scan is Iterator {
  inline fn next(edit self) -> Context? {
    while @letters.get(@at) is some(letter) {
      code = codes[letter]
      @at += 1
      if code == unknown {
        @first_end = @at + size - 1
        continue
      }

      @forward = ((@forward <<% 2) | u64(code)) & key_mask
      @backward = (@backward >> 2) | (u64(3 - code) << (key_bits - 2))
      if @at <= @first_end { continue }

      start = @at - size
      strand = 5 * Int(@backward < @forward)
      before = if start > 0 { codes[@letters[start - 1]] } else { unknown }
      after = if @at < @letters.size { codes[@letters[@at]] } else { unknown }
      return Context {
        start,
        key: scramble(min(@forward, @backward)),
        before: neighbors_before[strand + before],
        after: neighbors_after[strand + after],
      }
    }

    none
  }
}

// Mixes the letters into a key's high bits, which choose its place in a table. Multiplying by an
// odd number can be undone, so different contexts never share a key.
fn scramble(packed: u64) -> Key { (packed *% 0x278_dde6_e5fd) & key_mask }
