// Merges what's known where two paths meet.
part of knownbits

// Returns what's known of an integer that may be either one, which is the bits that they agree on.
pub fn KnownBits.join(self, other: KnownBits) -> KnownBits {
  require @width == other.width

  claim result.width == @width
  claim every x: u64 {
    if @allows(x) or other.allows(x) { result.allows(x) }
  }

  claim result.zeros() == @zeros() & other.zeros() and result.ones == @ones & other.ones

  KnownBits { width: @width, ones: @ones & other.ones, maybe_ones: @maybe_ones | other.maybe_ones }
}
