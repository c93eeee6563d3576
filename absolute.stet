// The absolute value of a signed integer.
part of knownbits

// Negating wraps as `subtract` does, so the most negative integer is its own absolute value. The
// answer's sign is known to be zero unless the operand allows that integer.
pub fn KnownBits.abs(self) -> KnownBits {
  claim result.width == @width
  claim every x: u64 {
    if @allows(x) { result.allows(absolute(x, @width)) }
  } by {
    absolute_follows_the_sign(x, @width)
    sign_splits(self, x)
    negating_allows(self, x)
    negating_allows(@with_sign_set(), x)
  }

  claim if @bit(@width - 1) == :zero { result == self }
  claim if @unknowns() == 0 { result.unknowns() == 0 } by { known_negation_is_known(self) }

  match @bit(@width - 1) {
    :zero => self
    :one => @negate()
    :unknown => @with_sign_cleared().join(@with_sign_set().negate())
  }
}

fn KnownBits.with_sign_cleared(self) -> KnownBits {
  sign = sign_bit(@width)
  KnownBits { width: @width, ones: @ones & ~sign, maybe_ones: @maybe_ones & ~sign }
}

fn KnownBits.with_sign_set(self) -> KnownBits {
  sign = sign_bit(@width)
  KnownBits { width: @width, ones: @ones | sign, maybe_ones: @maybe_ones | sign }
}

// How far x is from zero when it's read as signed, wrapped to `width` bits.
pub spec fn absolute(x: u64, width: Width) -> u64 {
  n = signed(x, width)
  wrapped(if n < 0 { 0 - n } else { n }, width)
}
