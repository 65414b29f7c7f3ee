// The proofs take the letters' codes from `code_of`, so this is what checks it.
test "only A, C, G and T are counted, in either case" {
  for byte in 0..256 {
    expect code_of(u8(byte)) == ("ACGT".bytes.find(u8(byte).upper_ascii()) else unknown)
  }
}
