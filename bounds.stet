// The least and the greatest integer that a value allows. Signed integers are in two's complement.
part of knownbits

pub fn KnownBits.unsigned_min(self) -> u64 {
  claim @allows(result)
  claim every x: u64 {
    if @allows(x) { result <= x }
  }

  @ones
}

pub fn KnownBits.unsigned_max(self) -> u64 {
  claim @allows(result)
  claim every x: u64 {
    if @allows(x) { x <= result }
  }

  @maybe_ones
}

pub fn KnownBits.signed_min(self) -> Int {
  claim any x: u64 { @allows(x) and signed(x, @width) == result }
  claim every x: u64 {
    if @allows(x) { result <= signed(x, @width) }
  }

  least = @ones | @unknown_sign()
  prove @allows(least)
  sign_extended(least, @width)
}

pub fn KnownBits.signed_max(self) -> Int {
  claim any x: u64 { @allows(x) and signed(x, @width) == result }
  claim every x: u64 {
    if @allows(x) { signed(x, @width) <= result }
  }

  greatest = @maybe_ones & ~@unknown_sign()
  prove @allows(greatest)
  sign_extended(greatest, @width)
}

// Returns the sign bit if it's unknown, and otherwise 0.
fn KnownBits.unknown_sign(self) -> u64 { @unknowns() & sign_bit(@width) }

// The number that `width` bits stand for in two's complement.
pub spec fn signed(x: u64, width: Width) -> Int {
  if x < 1 << (width - 1) { x } else { x - (1 << width) }
}
