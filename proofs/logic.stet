// Lemmas about working backward through not, and, or and xor. Each is about the left operand.
part of knownbits

proof fn not_has_bits(a: KnownBits, output: KnownBits, x: u64) {
  require a.width == output.width, a.allows(x)

  spec flipped = output.bit_not()
  claim output.allows(complement(x, a.width)) == has_bits(x, flipped.zeros(), flipped.ones) by bits
}

proof fn and_keeps(b: KnownBits, output: KnownBits, x: u64, y: u64) {
  require b.allows(y), output.allows(x & y)

  claim has_bits(x, output.zeros() & b.ones, output.ones) by bits
}

proof fn and_partner(b: KnownBits, output: KnownBits, x: u64) {
  require b.width == output.width
  require has_bits(x, output.zeros() & b.ones, output.ones), output.ones & ~b.maybe_ones == 0

  spec y = b.ones | output.ones
  claim b.allows(y) and output.allows(x & y) by bits
}

proof fn or_keeps(b: KnownBits, output: KnownBits, x: u64, y: u64) {
  require b.allows(y), output.allows(x | y)

  claim has_bits(x, output.zeros(), output.ones & b.zeros()) by bits
}

proof fn or_partner(a: KnownBits, b: KnownBits, output: KnownBits, x: u64) {
  require a.width == output.width, b.width == output.width, a.allows(x)
  require has_bits(x, output.zeros(), output.ones & b.zeros()), output.zeros() & b.ones == 0

  spec y = b.maybe_ones & output.maybe_ones
  claim b.allows(y) and output.allows(x | y) by bits
}

proof fn xor_keeps(b: KnownBits, output: KnownBits, x: u64, y: u64) {
  require b.width == output.width, b.allows(y), output.allows(x ^ y)

  claim output.bit_xor(b).allows(x) by bits
}

proof fn xor_partner(b: KnownBits, output: KnownBits, x: u64) {
  require b.width == output.width, output.bit_xor(b).allows(x)

  spec y = b.ones | ((x ^ output.ones) & b.unknowns())
  claim b.allows(y) and output.allows(x ^ y) by bits
}
