import random

fn random_entries(edit rng: random.Rng, count: Size) -> List<Entry> {
  List.filled_by(count, _ => Entry {
    key: u32(rng.below(1 << 32)),
    tally: Tally { bits: u32(rng.between(3, 15)) << (4 * rng.below(8)) },
  })
}

test "any entries come back" (shards: List<List<Entry>>) { expect decode(encode(shards)) == shards }

test "entries whose keys are in order take about half of their eight bytes" {
  var rng = random.new(1)
  shards = List.filled_by(3, _ => random_entries(edit rng, 5000).sorted_by(entry => entry.key))
  expect encode(shards).size < 4 * 15_000
}

// Returns a block of at most one entry, whose word has these bytes.
fn forged(sizes: [u8], word: [u8]) -> List<u8> {
  var block = List<u8>()
  rans.put(edit block, sizes, :alone)
  for k in 0..plane_count { rans.put(edit block, word.slice(k, k + 1) else [], :alone) }
  block
}

test "a block whose streams don't agree is refused" {
  word: [u8] = [7, 0, 0, 0, 3, 0, 0, 0]
  expect decode(forged([0, 1], word)) == [[], [Entry { key: 7, tally: Tally { bits: 3 } }]]
  expect decode(forged([0], word)) fails Invalid
  expect decode(forged([2], word)) fails Invalid
  expect decode(forged([1, 0x80], word)) fails Invalid
  expect decode(forged([1], word[..7])) fails Invalid
  expect decode(forged([1], [7, 0, 0, 0, 0, 0, 0, 0])) fails Invalid
  expect decode(forged([1], word) + [0]) fails Invalid
  expect decode(forged(List.filled(1025, u8(0)), [])) fails Invalid
}

test "no change to a block makes decoding panic" {
  var rng = random.new(1)
  block = encode([random_entries(edit rng, 40), [], random_entries(edit rng, 2)])
  for at in 0..block.size {
    var changed = copy block
    changed[at] = u8(rng.below(256))
    _ = decode(changed) catch _ { [] }
    expect decode(block[..at]) fails Invalid
  }
}
