// Arithmetic that wraps around at the width. It's the same for signed and unsigned integers.
part of knownbits

// A carry can only grow as the operands' bits do. So a carry that's the same in the least and the
// greatest sum is the same in every sum, and there the two sums agree.
pub fn KnownBits.add(self, other: KnownBits) -> KnownBits {
  require @width == other.width

  claim result.width == @width
  claim every x: u64, y: u64 {
    if @allows(x) and other.allows(y) { result.allows(wrapped(x + y, @width)) }
  } by {
    carries_are_bounded(@ones, x, @maybe_ones, other.ones, y, other.maybe_ones)
    sum_wraps(x, y, @width)
  }

  least = @ones +% other.ones
  greatest = @maybe_ones +% other.maybe_ones
  blurred(@width, least, (least ^ greatest) | @unknowns() | other.unknowns())
}

// Borrows are bounded in the same way as add's carries.
pub fn KnownBits.subtract(self, other: KnownBits) -> KnownBits {
  require @width == other.width

  claim result.width == @width
  claim every x: u64, y: u64 {
    if @allows(x) and other.allows(y) { result.allows(wrapped(x - y, @width)) }
  } by {
    borrows_are_bounded(@ones, x, @maybe_ones, other.ones, y, other.maybe_ones)
    difference_wraps(x, y, @width)
  }

  least = @ones -% other.maybe_ones
  greatest = @maybe_ones -% other.ones
  blurred(@width, least, (least ^ greatest) | @unknowns() | other.unknowns())
}

fn KnownBits.negate(self) -> KnownBits { exactly(@width, 0).subtract(self) }

// The integer of `width` bits that n wraps around to.
pub spec fn wrapped(n: Int, width: Width) -> u64 { u64(n.floor_mod(1 << width)) }
