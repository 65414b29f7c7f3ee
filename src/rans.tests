import random

fn compress(bytes: [u8], model: Model) -> List<u8> {
  var out = List<u8>()
  put(edit out, bytes, model)
  out
}

fn expand(coded: [u8], model: Model) -> List<u8> {
  var input = cursor.new(coded)
  bytes = get(edit input, model)
  if not input.is_at_end() { fail Invalid {} }
  bytes
}

// Short or varied bytes are only stored, so these are made of runs.
test "expanding undoes compressing" (runs: List<(u8, u8)>, model: Model) {
  bytes = runs.flat_map(((byte, size)) => List.filled(size, byte))
  expect expand(compress(bytes, model), model) == bytes
}

test "the format, worked by hand" {
  expect compress("abc", :alone) == [3, 3, 'a', 'b', 'c']

  // Each of a lane's ten symbols adds a 4095th to its state, which is 16.
  expect compress("a".repeat(41), :alone)
    == concat([[41, 23, 1, 0, 1, 'a', 0xff, 0x1f, 'a'], [u8(0xa0), 0, 1, 0].repeat(4)])
}

test "every byte can be rare beside a common one" {
  model = each(Model.all)
  bytes = List.filled(20_000, u8(0)) + List.filled_by(256, i => u8(i))
  coded = compress(bytes, model)
  expect coded.size < 3000
  expect expand(coded, model) == bytes
}

test "four equally common letters take two bits each" {
  var rng = random.new(1)
  bytes = List.filled_by(40_000, _ => "ACGT".bytes[rng.below(4)])
  expect 10_000 < compress(bytes, :alone).size < 10_060
}

test "the most that bytes can shrink is within the limit on expansion" {
  bytes = List.filled(1_000_000, u8(0))
  expect expand(compress(bytes, :alone), :alone) == bytes
}

test "a forged size is refused before memory is taken for it" {
  expect expand([0xff, 0xff, 0xff, 0xff, 0xff, 0x7f, 1, 0], :alone) fails Invalid {}
}

test "damage is refused or gives other bytes, and never panics" (position: u8, byte: u8) {
  var coded = compress("IIIIIIIIFFFF#".repeat(40), :runs)
  at = Int(position) % coded.size
  expect expand(coded[..at], :runs) fails Invalid {}
  coded[at] = byte
  _ = expand(coded, :runs) catch _ { return }
}
