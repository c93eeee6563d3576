// Learns about integers from one more fact. Integers *fit* a fact if the operands allow them and
// it's true of them. `combine`, `assume` and each `infer_` call return none if no integers fit, and
// otherwise just the bits that are the same in all that do.
part of knownbits

// Returns what's known of an integer that both values describe, or none if that's impossible.
pub fn KnownBits.combine(self, other: KnownBits) -> KnownBits? {
  require @width == other.width

  claim if result is some(known) { known.width == @width }
  claim every x: u64 { permits(result, x) == (@allows(x) and other.allows(x)) }

  @with_bits(zeros: other.zeros(), ones: other.ones)
}
