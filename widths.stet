// Changes of width. An operation never widens an operand by itself, since it can't tell whether the
// integer is signed.
part of knownbits

// Adds high bits that are zero.
pub fn KnownBits.zero_extend(self, width: Width) -> KnownBits {
  require width >= @width

  claim result.width == width
  claim every x: u64 { result.allows(x) == @allows(x) }

  KnownBits { ..self, width }
}

// Adds high bits that are copies of the sign.
pub fn KnownBits.sign_extend(self, width: Width) -> KnownBits {
  require width >= @width

  claim result.width == width
  claim every x: u64 {
    if @allows(x) { result.allows(wrapped(signed(x, @width), width)) }
  } by {
    allowed_is_bounded(self, x)
    extending_keeps_order(@ones, x, @maybe_ones, @width)
    signed_wraps(sign_extended(x, @width), width)
    spec low = u64.wrap(sign_extended(@ones, @width))
    spec high = u64.wrap(sign_extended(@maybe_ones, @width))
    blurred_allows(width, low, low ^ high, u64.wrap(sign_extended(x, @width)))
  }

  ones = u64.wrap(sign_extended(@ones, @width))
  maybe_ones = u64.wrap(sign_extended(@maybe_ones, @width))
  blurred(width, ones, ones ^ maybe_ones)
}

// Keeps only the low bits.
pub fn KnownBits.truncate(self, width: Width) -> KnownBits {
  require width <= @width

  claim result.width == width
  claim every x: u64 {
    if @allows(x) { result.allows(wrapped(x, width)) }
  } by {
    sum_wraps(x, 0, width)
  }

  blurred(width, @ones, @unknowns())
}
