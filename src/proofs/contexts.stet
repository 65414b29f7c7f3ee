// Why rolling a letter at a time gives each context its own key.

part of contexts

spec fn digit(packed: u64, k: Int) -> Int {
  if 0 <= k < 21 { Int((packed >> (2 * k)) & 3) } else { 0 }
}

// The first `count` letters from `start` on, with the last one lowest.
spec fn packed_forward(letters: [u8], start: Int, count: Int) -> Key {
  decreases count
  claim if count <= size and are_known(letters, start, count) {
    every k in 0..count { digit(result, k) == code_at(letters, start + count - 1 - k) }
  }

  if count <= 0 { return 0 }
  roll_forward(
    packed_forward(letters, start, count - 1),
    min(code_at(letters, start + count - 1), 3),
  )
}

// Their complements, with the last one highest.
spec fn packed_backward(letters: [u8], start: Int, count: Int) -> Key {
  decreases count
  claim if count <= size and are_known(letters, start, count) {
    every k in size - count..size {
      digit(result, k) == 3 - code_at(letters, start + count - size + k)
    }
  }

  if count <= 0 { return 0 }
  roll_backward(
    packed_backward(letters, start, count - 1),
    min(code_at(letters, start + count - 1), 3),
  )
}

// Whether the two words hold the letters since the last unknown one, or the last 21 of them.
spec fn is_rolling(
  letters: [u8],
  passed: Int,
  first_end: Int,
  forward: Key,
  backward: Key,
) -> Bool {
  first = first_end + 1 - size
  0 <= first <= passed <= letters.size
    and code_at(letters, first - 1) == unknown
    and are_known(letters, first, passed - first)
    and (every k in 0..min(passed - first, size) {
      digit(forward, k) == code_at(letters, passed - 1 - k)
    })
    and every k in size - min(passed - first, size)..size {
      digit(backward, k) == 3 - code_at(letters, passed - size + k)
    }
}

proof fn same_digits(a: Key, b: Key) {
  claim if every k in 0..21 { digit(a, k) == digit(b, k) } { a == b } by bits
}

proof fn is_packed(letters: [u8], start: Int, forward: Key, backward: Key) {
  require are_known(letters, start, size)
  require every k in 0..size { digit(forward, k) == code_at(letters, start + size - 1 - k) }
  require every k in 0..size { digit(backward, k) == 3 - code_at(letters, start + k) }
  claim forward == packed_forward(letters, start, size)
    and backward == packed_backward(letters, start, size)

  same_digits(forward, packed_forward(letters, start, size))
  same_digits(backward, packed_backward(letters, start, size))
}

proof fn scramble_can_be_undone(packed: Key) {
  claim (scramble(packed) *% 0x4cb92c1f55) & key_mask == packed by bits
}

// The middle letter isn't its own complement.
proof fn strands_differ(letters: [u8], start: Int) {
  require are_known(letters, start, size)
  claim packed_forward(letters, start, size) != packed_backward(letters, start, size)

  prove digit(packed_forward(letters, start, size), 10) == code_at(letters, start + 10)
}

proof fn packed_alike(a: [u8], s: Int, b: [u8], t: Int) {
  require are_known(a, s, size), are_known(b, t, size)

  spec a_forward = packed_forward(a, s, size)
  spec a_backward = packed_backward(a, s, size)
  spec b_forward = packed_forward(b, t, size)
  spec b_backward = packed_backward(b, t, size)
  claim are_same(a, s, b, t, size) == (a_forward == b_forward)
  claim are_same(a, s, b, t, size) == (a_backward == b_backward)
  claim are_mirrored(a, s, b, t, size) == (a_forward == b_backward)
  claim are_mirrored(a, s, b, t, size) == (a_backward == b_forward)

  if are_same(a, s, b, t, size) { is_packed(a, s, b_forward, b_backward) }
  if are_mirrored(a, s, b, t, size) { is_packed(a, s, b_backward, b_forward) }
}

// When two contexts add to the same count.
proof fn count_is_shared(a: [u8], x: Context, b: [u8], y: Context) {
  require at(a, x.start) == x, at(b, y.start) == y
  claim if x.after != no_neighbor {
    (x.key == y.key and x.after == y.after) == are_same(a, x.start, b, y.start, size + 1)
  }

  claim if x.after != no_neighbor {
    (x.key == y.key and x.after == y.before) == are_mirrored(a, x.start, b, y.start - 1, size + 1)
  }

  claim if x.before != no_neighbor {
    (x.key == y.key and x.before == y.before) == are_same(a, x.start - 1, b, y.start - 1, size + 1)
  }

  claim if x.before != no_neighbor {
    (x.key == y.key and x.before == y.after) == are_mirrored(a, x.start - 1, b, y.start, size + 1)
  }

  (s, t) = (x.start, y.start)
  packed_alike(a, s, b, t)
  strands_differ(a, s)
  scramble_can_be_undone(min(packed_forward(a, s, size), packed_backward(a, s, size)))
  scramble_can_be_undone(min(packed_forward(b, t, size), packed_backward(b, t, size)))
}

proof fn copies_are_known(a: [u8], s: Int, b: [u8], t: Int) {
  require are_known(a, s, size + 1)
  require are_same(a, s, b, t, size + 1) or are_mirrored(a, s, b, t, size + 1)
  claim are_known(b, t, size) and are_known(b, t + 1, size)
}

proof fn after_stands_for_sequence(a: [u8], x: Context, b: [u8]) {
  require at(a, x.start) == x, x.after != no_neighbor, b.size <= Size.largest()
  claim shows(b, x.key, x.after) == has_sequence(b, a, x.start)

  prove every t in 0..b.size {
    if at(b, t) is some(y) and y.key == x.key and (y.before == x.after or y.after == x.after) {
      has_sequence(b, a, x.start)
    }
  } by {
    if at(b, t) is some(y) { count_is_shared(a, x, b, y) }
  }

  prove every t in 0..b.size {
    if are_same(a, x.start, b, t, size + 1) or are_mirrored(a, x.start, b, t, size + 1) {
      shows(b, x.key, x.after)
    }
  } by {
    copies_are_known(a, x.start, b, t)
    if at(b, t) is some(y) { count_is_shared(a, x, b, y) }
    if at(b, t + 1) is some(y) { count_is_shared(a, x, b, y) }
  }
}

proof fn before_stands_for_sequence(a: [u8], x: Context, b: [u8]) {
  require at(a, x.start) == x, x.before != no_neighbor, b.size <= Size.largest()
  claim shows(b, x.key, x.before) == has_sequence(b, a, x.start - 1)

  prove every t in 0..b.size {
    if at(b, t) is some(y) and y.key == x.key and (y.before == x.before or y.after == x.before) {
      has_sequence(b, a, x.start - 1)
    }
  } by {
    if at(b, t) is some(y) { count_is_shared(a, x, b, y) }
  }

  prove every t in 0..b.size {
    if are_same(a, x.start - 1, b, t, size + 1) or are_mirrored(a, x.start - 1, b, t, size + 1) {
      shows(b, x.key, x.before)
    }
  } by {
    if at(b, t) is some(y) { count_is_shared(a, x, b, y) }
    if at(b, t + 1) is some(y) { count_is_shared(a, x, b, y) }
  }
}

// Whether these are different letters on one side of a context.
pub spec fn are_rivals(a: Neighbor, b: Neighbor) -> Bool { a != b and a / 4 == b / 4 }

// A read with another letter beside a context has the same key there, and a rival neighbor.
pub proof fn variants_are_rivals(letters: [u8], variant: [u8], first: Int, last: Int) {
  require differs_between(variant, letters, first, last), letters.size <= Size.largest()
  claim if are_known(letters, first, 1) and are_known(variant, first - size, size + 1) {
    at(letters, first - size) is some(x)
      and at(variant, first - size) is some(y)
      and x.key == y.key
      and are_rivals(x.after, y.after)
  }

  claim if are_known(letters, last, 1) and are_known(variant, last, size + 1) {
    at(letters, last + 1) is some(x)
      and at(variant, last + 1) is some(y)
      and x.key == y.key
      and are_rivals(x.before, y.before)
  }
}
