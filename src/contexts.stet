// A context is 21 letters in a row. What's counted is the letter that comes just before one, and
// the letter that comes just after it, so a single lookup tells both how many reads agree with a
// letter and whether others have a different one there.
//
// A read may come from either strand, so a context and its reverse complement share one key.

part proofs/contexts

// This is odd, so that no context is its own reverse complement.
pub const size = 21

pub const key_bits = 2 * size
const key_mask = (u64(1) << key_bits) - 1

pub type Key = u64 where it <= key_mask

// A neighbor is a letter on one side of a context, as seen on the key's strand. 0 to 3 are A, C, G
// and T before it, and 4 to 7 are those after it. So on the other strand, n is 7 - n.
// `no_neighbor` stands for the end of the read, or a letter such as N.
pub type Neighbor = u8 where it <= no_neighbor
pub const no_neighbor = 8

// A context in a read. `before` and `after` are its neighbors in the order that the read has them.
pub data Context { start: Size, key: Key, before: Neighbor, after: Neighbor }

// A, C, G and T are 0 to 3, so a letter's complement is 3 minus its code.
type Code = u8 where it <= unknown
const unknown = 4

table code_of(letter: u8) -> Code {
  'A' or 'a' => 0
  'C' or 'c' => 1
  'G' or 'g' => 2
  'T' or 't' => 3
  else       => unknown
}

const codes: [Code; 256] = tabulate_codes()

fn tabulate_codes() -> [Code; 256] {
  var all: [Code; 256] = [unknown; 256]
  for letter in 0..256 { all[letter] = code_of(u8(letter)) }
  all
}

// These give the Neighbor for a Code. The second five are for a key that's on the other strand.
const neighbors_before: [Neighbor; 10] = [0, 1, 2, 3, no_neighbor, 7, 6, 5, 4, no_neighbor]
const neighbors_after: [Neighbor; 10] = [4, 5, 6, 7, no_neighbor, 3, 2, 1, 0, no_neighbor]

spec fn code_at(letters: [u8], at: Int) -> Code {
  if letters.get(at) is some(letter) { code_of(letter) } else { unknown }
}

// Whether a read has `count` letters from `start` on, and each is A, C, G or T.
pub spec fn are_known(letters: [u8], start: Int, count: Int) -> Bool {
  0 <= start <= letters.size - count
    and every at in start..start + count { code_at(letters, at) != unknown }
}

// The context that begins at `start`, if a read has one there.
pub spec fn at(letters: [u8], start: Int) -> Context? {
  opaque

  claim (result is not none) == (start <= Size.largest() and are_known(letters, start, size))
  claim if result is some(context) { context.start == start }
  claim if result is some(context) {
    (context.before != no_neighbor) == are_known(letters, start - 1, 1)
      and (context.after != no_neighbor) == are_known(letters, start + size, 1)
  }

  if start > Size.largest() or not are_known(letters, start, size) { return none }
  (forward, backward) =
    (packed_forward(letters, start, size), packed_backward(letters, start, size))
  (before, after) = (code_at(letters, start - 1), code_at(letters, start + size))
  is_flipped = backward < forward
  Context {
    start,
    key: scramble(min(forward, backward)),
    before: if before == unknown { no_neighbor } else if is_flipped { 7 - before } else { before },
    after: if after == unknown { no_neighbor } else if is_flipped { 3 - after } else { 4 + after },
  }
}

// Goes through each context of a read that has only A, C, G and T, from left to right.
pub type Scan {
  pub readonly letters: [u8],
  passed: Size = 0,
  first_end: Int = size - 1,  // Where a context can first end, given the last unknown letter.
  forward: Key = 0,           // The last 21 letters, two bits each.
  backward: Key = 0,          // The same on the other strand.
}
  claim is_rolling(@letters, @passed, @first_end, @forward, @backward)

// The contexts that start before this have been returned.
pub spec fn Scan.position(self) -> Int { @passed + 1 - size }

pub inline fn of(letters: [u8]) -> Scan { Scan { letters } }

pub Scan is Iterator {
  inline fn next(edit self) -> Context? {
    // It returns the next context, and skips none.
    claim @letters == old @letters and @position() >= (old self).position()
    claim if result is some(context) {
      at(@letters, context.start) == context
        and context.start >= (old self).position()
        and @position() == context.start + 1
    } else {
      @position() == @letters.size + 1 - size
    }

    claim every start in (old self).position()..@position() {
      at(@letters, start) is none or (result is some(context) and context.start == start)
    }

    while @letters.get(@passed) is some(letter) {
      prove codes[letter] == code_at(@letters, @passed)
      code = codes[letter]
      @passed += 1
      if code == unknown {
        @first_end = @passed + size - 1
        continue
      }

      @forward = roll_forward(@forward, code)
      @backward = roll_backward(@backward, code)
      if @passed <= @first_end { continue }

      start = @passed - size
      proof is_packed(@letters, start, @forward, @backward)
      strand = 5 * Int(@backward < @forward)
      before = if start > 0 { codes[@letters[start - 1]] } else { unknown }
      after = if @passed < @letters.size { codes[@letters[@passed]] } else { unknown }
      prove before == code_at(@letters, start - 1) and after == code_at(@letters, start + size)
      return Context {
        start,
        key: scramble(min(@forward, @backward)),
        before: neighbors_before[strand + before],
        after: neighbors_after[strand + after],
      }
    }

    none
  }
}

// Whether a read adds to any count.
pub fn is_counted(letters: [u8]) -> Bool {
  claim result == any start in 0..letters.size { are_known(letters, start, 22) }

  // So any other read can be given twice, and no count changes.
  claim every key: Key {
    every neighbor in 0..8 { result or not shows(letters, key, neighbor) }
  } by {
    prove every start in 0..letters.size {
      if at(letters, start) is some(context) {
        (context.after == no_neighbor or are_known(letters, start, 22))
          and (context.before == no_neighbor or are_known(letters, start - 1, 22))
      }
    }
  }

  for context in of(letters) {
    if context.after != no_neighbor { return true }
  }

  false
}

inline fn roll_forward(packed: u64, code: u8) -> Key {
  require code < unknown
  claim digit(result, 0) == code
    and every k in 1..21 { digit(result, k) == digit(packed, k - 1) } by bits

  ((packed <<% 2) | u64(code)) & key_mask
}

inline fn roll_backward(packed: Key, code: u8) -> Key {
  require code < unknown
  claim digit(result, 20) == 3 - code
    and every k in 0..20 { digit(result, k) == digit(packed, k + 1) } by bits

  (packed >> 2) | (u64(3 - code) << (key_bits - 2))
}

// Mixes the letters into a key's high bits, which choose its place in a table. Multiplying by an
// odd number can be undone, so different contexts never share a key. Counts files hold keys and
// neighbors, so changing either takes a new version of their format.
fn scramble(packed: u64) -> Key { (packed *% 0x278_dde6_e5fd) & key_mask }

// Whether a read has this neighbor beside this key. This is what's counted.
pub spec fn shows(letters: [u8], key: Key, neighbor: Int) -> Bool {
  shows_before(letters, key, neighbor, letters.size)
}

pub spec fn shows_before(letters: [u8], key: Key, neighbor: Int, end: Int) -> Bool {
  any start in 0..end {
    at(letters, start) is some(context)
      and context.key == key
      and (context.before == neighbor or context.after == neighbor)
  }
}

// Whether `other` has the 22 letters that are at `start` in `letters`, on either strand.
pub spec fn has_sequence(other: [u8], letters: [u8], start: Int) -> Bool {
  are_known(letters, start, size + 1) and any from in 0..other.size {
    are_same(letters, start, other, from, size + 1)
      or are_mirrored(letters, start, other, from, size + 1)
  }
}

// Whether `variant` is `letters` with another letter at `place`.
pub spec fn is_variant(variant: [u8], letters: [u8], place: Int) -> Bool {
  variant.size == letters.size
    and every i in 0..letters.size { (code_at(variant, i) == code_at(letters, i)) == (i != place) }
}

// Whether these are the first and the last place where `variant` differs from `letters`.
pub spec fn differs_between(variant: [u8], letters: [u8], first: Int, last: Int) -> Bool {
  variant.size == letters.size
    and 0 <= first <= last < letters.size
    and code_at(variant, first) != code_at(letters, first)
    and code_at(variant, last) != code_at(letters, last)
    and every i in 0..letters.size {
      first <= i <= last or code_at(variant, i) == code_at(letters, i)
    }
}

spec fn are_same(a: [u8], a_start: Int, b: [u8], b_start: Int, count: Int) -> Bool {
  every i in a_start..a_start + count { code_at(a, i) == code_at(b, b_start + i - a_start) }
}

spec fn are_mirrored(a: [u8], a_start: Int, b: [u8], b_start: Int, count: Int) -> Bool {
  every i in a_start..a_start + count {
    code_at(a, i) + code_at(b, b_start + count - 1 - (i - a_start)) == 3
  }
}

// A read is counted for a context's neighbor just if it has that neighbor and all of the context's
// letters. So different sequences never share a count, and the two strands always do.
pub proof fn counts_stand_for_sequences(letters: [u8], context: Context, other: [u8]) {
  require at(letters, context.start) == context, other.size <= Size.largest()

  claim if context.after != no_neighbor {
    shows(other, context.key, context.after) == has_sequence(other, letters, context.start)
  }

  claim if context.before != no_neighbor {
    shows(other, context.key, context.before) == has_sequence(other, letters, context.start - 1)
  }

  if context.after != no_neighbor { after_stands_for_sequence(letters, context, other) }
  if context.before != no_neighbor { before_stands_for_sequence(letters, context, other) }
}
