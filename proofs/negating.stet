// Lemmas about negation, which an absolute value and a product by -1 both rest on.
part of knownbits

proof fn negating_allows(a: KnownBits, x: u64) {
  claim if a.allows(x) { a.negate().allows(wrapped(0 - x, a.width)) }

  spec zero = exactly(a.width, 0)
  prove zero.allows(0)
}

proof fn known_negation_is_known(a: KnownBits) {
  require a.unknowns() == 0

  claim a.negate().unknowns() == 0 by bits
}

// Each bit of z comes from a real negation, so a value that allows all of those allows z.
proof fn negation_knows_the_most(a: KnownBits, other: KnownBits, z: u64) {
  require other.width == a.width, a.negate().allows(z)
  require every x: u64 {
    if a.allows(x) { other.allows(wrapped(0 - x, a.width)) }
  }

  claim other.allows(z)

  spec zero = exactly(a.width, 0)
  prove every index in 0..a.width {
    any x: u64 { other.allows(x) and has_bit(x, index) == has_bit(z, index) }
  } by {
    subtract_is_precise(zero, a, z, index)
  }

  allowed_bit_by_bit(other, z)
}

proof fn minus_one_negates(x: u64, width: Width) {
  claim wrapped(x * all_ones(width), width) == wrapped(0 - x, width)

  prove all_ones(width) == (1 << width) - 1
}
