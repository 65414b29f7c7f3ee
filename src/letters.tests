fn compress(letters: [u8]) -> List<u8> {
  var out = List<u8>()
  put(edit out, letters)
  out
}

fn expand(coded: [u8], count: Size) -> List<u8> {
  var input = cursor.new(coded)
  get(edit input, count)
}

test "the format, worked by hand" {
  expect compress("ACTGNG") == [2, 2, 0b11_10_01_00, 0b11_11, 1, 1, 4, 1, 1, 'N']
}

test "any letters come back" (picks: List<u8>, other: u8) {
  letters = picks.map(pick => concat(["ACGTACGTNa", [other]])[pick % 11])
  expect expand(compress(letters), letters.size) == letters
}

test "a wrong count, or a letter past the end, is refused" {
  expect expand(compress("ACTGNG"), 9) fails Invalid {}
  expect expand(compress("ACTGAN"), 5) fails Invalid {}
}
