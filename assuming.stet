// Learns about a comparison's operands from how it came out.
part of knownbits

// Returns what's known of both operands if the comparison has this outcome, or none if it can't.
pub fn KnownBits.assume(
  self,
  comparison: Comparison,
  other: KnownBits,
  outcome: Bool,
) -> (KnownBits, KnownBits)? {
  require @width == other.width

  match if outcome { comparison } else { negation(comparison) } {
    :equal => @combine(other).map(both => (both, both))
    :not_equal => (try @apart_from(other), try other.apart_from(self))
    :unsigned_less => unsigned_order(self, other, gap: 1)
    :unsigned_at_most => unsigned_order(self, other, gap: 0)
    :unsigned_greater => swapped(unsigned_order(other, self, gap: 1))
    :unsigned_at_least => swapped(unsigned_order(other, self, gap: 0))
    :signed_less => signed_order(self, other, gap: 1)
    :signed_at_most => signed_order(self, other, gap: 0)
    :signed_greater => swapped(signed_order(other, self, gap: 1))
    :signed_at_least => swapped(signed_order(other, self, gap: 0))
  }
}

// Returns what's known of an integer that differs from one of other's. That rules out one integer
// at most, which only settles a bit if there were just two.
fn KnownBits.apart_from(self, other: KnownBits) -> KnownBits? {
  excluded = other.value() else return self
  if not @allows(excluded) { return self }
  if @unknowns() == 0 { return none }
  if @unknowns() != lowest_one(@unknowns()) { return self }
  exactly(@width, excluded ^ @unknowns())
}

// Returns what's known of x and y if x + gap <= y. Each only has to get past the other's far end.
fn unsigned_order(a: KnownBits, b: KnownBits, gap: u64) -> (KnownBits, KnownBits)? {
  if b.maybe_ones < gap { return none }
  lower = try a.at_most(b.maybe_ones - gap)
  (lower, try b.at_least(a.ones + gap))
}

// The same for signed integers, which are in unsigned order once their sign bits are flipped.
fn signed_order(a: KnownBits, b: KnownBits, gap: u64) -> (KnownBits, KnownBits)? {
  (lower, upper) = try unsigned_order(a.flip_sign(), b.flip_sign(), gap)
  (lower.flip_sign(), upper.flip_sign())
}

fn KnownBits.flip_sign(self) -> KnownBits { blurred(@width, @ones ^ sign_bit(@width), @unknowns()) }

fn swapped(operands: (KnownBits, KnownBits)?) -> (KnownBits, KnownBits)? {
  (a, b) = try operands
  (b, a)
}

table negation(comparison: Comparison) -> Comparison {
  :equal             => :not_equal
  :not_equal         => :equal
  :unsigned_less     => :unsigned_at_least
  :unsigned_at_most  => :unsigned_greater
  :unsigned_greater  => :unsigned_at_most
  :unsigned_at_least => :unsigned_less
  :signed_less       => :signed_at_least
  :signed_at_most    => :signed_greater
  :signed_greater    => :signed_at_most
  :signed_at_least   => :signed_less
}
