import knownbits { KnownBits }

test "the example in README.md gives what its comments say" {
  index = KnownBits.parse("0000????")
  offset = index.multiply(KnownBits.constant(8, 4)).add(KnownBits.constant(8, 1))
  expect "{offset}" == "00????01"
  expect offset.compare(:unsigned_less, KnownBits.constant(8, 64)).name == "yes"
}
