// Ways to add to what a value knows, which several operations share.
part of knownbits

// Adds more known bits, or returns none if any bit would then be both zero and one. It takes masks,
// since what a fact says may contradict itself or lie outside the width.
fn KnownBits.with_bits(self, zeros: u64, ones: u64) -> KnownBits? {
  claim if result is some(known) { known.width == @width }
  claim every x: u64 {
    permits(result, x) == (@allows(x) and has_bits(x, zeros, ones))
  }

  (least, greatest) = (@ones | ones, @maybe_ones & ~zeros)
  if least & ~greatest != 0 { return none }
  KnownBits { width: @width, ones: least, maybe_ones: greatest }
}

spec fn has_bits(x: u64, zeros: u64, ones: u64) -> Bool { x & zeros == 0 and ones & ~x == 0 }

// Does the same with another value's bits, where the caller proves that the two share an integer.
// So there's no contradiction to test for, and no none to handle. That suits the parts of a
// product, which would be slower by way of `with_bits`.
fn KnownBits.meet(self, other: KnownBits) -> KnownBits {
  proved require @width == other.width
  proved require any x: u64 { @allows(x) and other.allows(x) }

  claim result.width == @width
  claim every x: u64 { result.allows(x) == (@allows(x) and other.allows(x)) }

  KnownBits { width: @width, ones: @ones | other.ones, maybe_ones: @maybe_ones & other.maybe_ones }
}

// Adds an unsigned upper limit. An unknown bit can be one only if the least integer has room for it
// below the limit.
fn KnownBits.at_most(self, limit: u64) -> KnownBits? {
  if @ones > limit { return none }
  KnownBits { ..self, maybe_ones: @ones | (@maybe_ones & filled_down(limit - @ones)) }
}

// Adds a lower one. An unknown bit can be zero only if the greatest integer can spare it and still
// reach the limit.
fn KnownBits.at_least(self, limit: u64) -> KnownBits? {
  if @maybe_ones < limit { return none }
  KnownBits { ..self, ones: @ones | (@maybe_ones & ~filled_down(@maybe_ones - limit)) }
}
