fn fingerprint_of(pieces: [Str], batch_size: Size = 1) -> Fingerprint {
  var fingerprint = Fingerprint {}
  for batch in pieces.chunks(batch_size) { fingerprint.add(batch.map(text => fastq.parse(text))) }
  fingerprint
}

const a = "@a x\nACGN\n+\nIIII\n"
const b = "@b\nTT\n+\n##\n"
const blank = "@\n\n+\n\n"

test "a fingerprint is the CRC-64 of the names and letters, wherever the pieces end" {
  expected = Fingerprint { read_count: 3, checksum: crc.crc64(0, "a x\nACGN\n\n\nb\nTT\n") }
  expect fingerprint_of([a + blank + b]) == expected
  expect fingerprint_of([a, blank + b]) == expected
  expect fingerprint_of([a, "", blank, b], each(1..5)) == expected
}

test "case, scores, line endings and text after the + don't change a fingerprint" {
  expect fingerprint_of(["@a x\r\nacGn\r\n+a x\r\n!5~5\r\n\r\n@b\ntt\n+note\nII"])
    == fingerprint_of([a, b])
}

test "other names, letters or order do" {
  others = [
    a + b,
    b + a,
    a,
    b,
    "",
    blank,
    blank + a + b,
    a + b + a + b,
    a.replace("@a", "@A") + b,
    a.replace(" x", " y") + b,
    a.replace("N", ".") + b,
    "@a xA\nCGN\n+\nIII\n" + b,
    "@a x\nACG\n+\nIII\n@Nb\nTT\n+\n##\n",
  ].map(text => fingerprint_of([text]).checksum)

  expect Set.of(others).size == others.size
}
