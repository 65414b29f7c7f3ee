// Why rolling a letter at a time gives each context its own key.

part of contexts

spec fn digit(packed: u64, k: Int) -> Int {
  if 0 <= k < 21 { Int((packed >> (2 * k)) & 3) } else { 0 }
}

// The first `count` letters from `start` on, with the last one lowest.
spec fn packed_forward(letters: [u8], start: Int, count: Int) -> Key {
  decreases count
  claim if count <= size and are_known(letters, start, count) {
    every k in 0..count { digit(result, k) == code_at(letters, start + count - 1 - k) }
  }

  if count <= 0 { return 0 }
  roll_forward(
    packed_forward(letters, start, count - 1),
    min(code_at(letters, start + count - 1), 3),
  )
}

// Their complements, with the last one highest.
spec fn packed_backward(letters: [u8], start: Int, count: Int) -> Key {
  decreases count
  claim if count <= size and are_known(letters, start, count) {
    every k in size - count..size {
      digit(result, k) == 3 - code_at(letters, start + count - size + k)
    }
  }

  if count <= 0 { return 0 }
  roll_backward(
    packed_backward(letters, start, count - 1),
    min(code_at(letters, start + count - 1), 3),
  )
}

// Whether the two words hold the letters since the last unknown one, or the last 21 of them.
spec fn is_rolling(
  letters: [u8],
  passed: Int,
  first_end: Int,
  forward: Key,
  backward: Key,
) -> Bool {
  first = first_end + 1 - size
  0 <= first <= passed <= letters.size
    and code_at(letters, first - 1) == unknown
    and are_known(letters, first, passed - first)
    and (every k in 0..min(passed - first, size) {
      digit(forward, k) == code_at(letters, passed - 1 - k)
    })
    and every k in size - min(passed - first, size)..size {
      digit(backward, k) == 3 - code_at(letters, passed - size + k)
    }
}

proof fn rolls_on(letters: [u8], passed: Int, first_end: Int, forward: Key, backward: Key) {
  require is_rolling(letters, passed, first_end, forward, backward), passed < letters.size

  spec code = code_at(letters, passed)
  claim if code != unknown {
    is_rolling(
      letters,
      passed + 1,
      first_end,
      roll_forward(forward, code),
      roll_backward(backward, code),
    )
  }
}

proof fn same_digits(a: Key, b: Key) {
  claim if every k in 0..21 { digit(a, k) == digit(b, k) } { a == b } by bits
}

proof fn is_packed(letters: [u8], start: Int, forward: Key, backward: Key) {
  require are_known(letters, start, size)
  require every k in 0..size { digit(forward, k) == code_at(letters, start + size - 1 - k) }
  require every k in 0..size { digit(backward, k) == 3 - code_at(letters, start + k) }
  claim forward == packed_forward(letters, start, size)
    and backward == packed_backward(letters, start, size)

  same_digits(forward, packed_forward(letters, start, size))
  same_digits(backward, packed_backward(letters, start, size))
}
