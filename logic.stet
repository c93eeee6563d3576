// Bitwise logic. Each result allows exactly the integers that the operation can give.
part of knownbits

pub fn KnownBits.bit_not(self) -> KnownBits {
  claim result.width == @width
  claim every x: u64 {
    if @allows(x) { result.allows(complement(x, @width)) }
  }

  KnownBits { width: @width, ones: @zeros(), maybe_ones: all_ones(@width) & ~@ones }
}

pub fn KnownBits.bit_and(self, other: KnownBits) -> KnownBits {
  require @width == other.width

  claim result.width == @width
  claim every x: u64, y: u64 {
    if @allows(x) and other.allows(y) { result.allows(x & y) }
  }

  KnownBits { width: @width, ones: @ones & other.ones, maybe_ones: @maybe_ones & other.maybe_ones }
}

pub fn KnownBits.bit_or(self, other: KnownBits) -> KnownBits {
  require @width == other.width

  claim result.width == @width
  claim every x: u64, y: u64 {
    if @allows(x) and other.allows(y) { result.allows(x | y) }
  }

  KnownBits { width: @width, ones: @ones | other.ones, maybe_ones: @maybe_ones | other.maybe_ones }
}

pub fn KnownBits.bit_xor(self, other: KnownBits) -> KnownBits {
  require @width == other.width

  claim result.width == @width
  claim every x: u64, y: u64 {
    if @allows(x) and other.allows(y) { result.allows(x ^ y) }
  }

  blurred(@width, @ones ^ other.ones, @unknowns() | other.unknowns())
}

// The integer with each of its `width` bits flipped.
pub spec fn complement(x: u64, width: Width) -> u64 { x ^ u64((1 << width) - 1) }
