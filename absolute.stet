// The absolute value of a signed integer.
part of knownbits

// Negating wraps as `subtract` does, so the most negative integer is its own absolute value. The
// answer's sign is known to be zero unless the operand allows that integer.
pub fn KnownBits.abs(self) -> KnownBits {
  claim result.width == @width

  match @bit(@width - 1) {
    :zero => self
    :one => @negate()
    :unknown => @with_sign_cleared().join(@with_sign_set().negate())
  }
}

fn KnownBits.negate(self) -> KnownBits {
  KnownBits { width: @width, ones: 0, maybe_ones: 0 }.subtract(self)
}

fn KnownBits.with_sign_cleared(self) -> KnownBits {
  sign = sign_bit(@width)
  KnownBits { width: @width, ones: @ones & ~sign, maybe_ones: @maybe_ones & ~sign }
}

fn KnownBits.with_sign_set(self) -> KnownBits {
  sign = sign_bit(@width)
  KnownBits { width: @width, ones: @ones | sign, maybe_ones: @maybe_ones | sign }
}
