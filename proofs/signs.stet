// Lemmas that take an absolute value apart by its operand's sign.
part of knownbits

proof fn absolute_follows_the_sign(x: u64, width: Width) {
  require fits(x, width)

  claim absolute(x, width) == if has_bit(x, width - 1) { wrapped(0 - x, width) } else { x }
}

proof fn only_the_least_stays_negative(x: u64, width: Width) {
  require fits(x, width)

  claim has_bit(absolute(x, width), width - 1) == (x == u64(1) << (width - 1))
}

proof fn sign_splits(a: KnownBits, x: u64) {
  spec sign = a.bit(a.width - 1)
  spec is_negative = has_bit(x, a.width - 1)
  claim if sign != :unknown and a.allows(x) { is_negative == (sign == :one) }
  claim if sign == :unknown { a.with_sign_set().allows(x) == (a.allows(x) and is_negative) }
  claim if sign == :unknown {
    a.with_sign_cleared().allows(x) == (a.allows(x) and not is_negative)
  }
}

// Negating some of a's negative integers only leaves open bits that real absolute values have.
proof fn negating_is_precise(a: KnownBits, negatives: KnownBits, z: u64, index: Int) {
  require negatives.width == a.width, negatives.negate().allows(z), 0 <= index < a.width
  require every x: u64 {
    if negatives.allows(x) { a.allows(x) and has_bit(x, a.width - 1) }
  }

  claim any x: u64 {
    a.allows(x) and has_bit(absolute(x, a.width), index) == has_bit(z, index)
  }

  spec zero = exactly(a.width, 0)
  subtract_is_precise(zero, negatives, z, index)
  prove every x: u64, y: u64 {
    if zero.allows(x) and negatives.allows(y) { absolute(y, a.width) == wrapped(x - y, a.width) }
  } by {
    allowed_is_bounded(a, y)
    absolute_follows_the_sign(y, a.width)
  }
}
