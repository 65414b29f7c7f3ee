import random

fn compress(names: [u8]) -> List<u8> {
  var out = List<u8>()
  put(edit out, names)
  out
}

fn expand(coded: [u8], name_count: Size) -> List<u8> {
  var input = cursor.new(coded)
  names = get(edit input, name_count)
  expect input.is_at_end()
  names
}

fn comes_back(names: [u8]) -> Bool {
  expand(compress(names), names.count(byte => byte == '\n')) == names
}

table Piece | text: Str {
  end       | "\n"
  colon     | ":"
  zero      | "0"
  one       | "1"
  byte_more | "256"
  two_more  | "257"
  long      | "999999999"
  word      | "é r\r"
}

test "names made of similar pieces come back" (pieces: List<Piece>) {
  expect comes_back(pieces.map(piece => piece.text).join("") + "\n")
}

test "any bytes come back" (bytes: List<u8>) { expect comes_back(bytes + ['\n']) }

test comes_back {
  ""                               => true
  "\n\n"                           => true
  "r007\nr008\nr010\nr0\nr\n"      => true
  "1\n256\n512\n511\n4294967296\n" => true
}

test "names with more fields than there are columns come back" {
  name = "1:".repeat(50).first_bytes(each(38..44))
  expect comes_back("{name}\n{name}7\n{name}\n")
}

test "a sequencer's names take under three bytes each" {
  var rng = random.new(1), names = ""
  for i in 0..2000 {
    names.add("A0012:45:HX2:1:1101:{rng.between(1000, 32_000)}:{1000 + i} 1:N:0\n")
  }

  expect compress(names).size < 3 * 2000
  expect comes_back(names)
}

test "too few names are refused" { expect expand(compress("a1\n"), 2) fails Invalid {} }
