// Comparisons, which answer unknown only if the integers that are allowed could go either way.
part of knownbits

pub type Truth = yes | no | unknown

pub type Comparison =
  | equal
  | not_equal
  | unsigned_less
  | unsigned_at_most
  | unsigned_greater
  | unsigned_at_least
  | signed_less
  | signed_at_most
  | signed_greater
  | signed_at_least

// Returns :yes if the comparison is true of every pair of integers that the two values allow, and
// :no if it's true of none.
pub fn KnownBits.compare(self, comparison: Comparison, other: KnownBits) -> Truth {
  require @width == other.width

  claim (result == :yes) == every x: u64, y: u64 {
    if @allows(x) and other.allows(y) { holds(x, comparison, y, @width) }
  }

  claim (result == :no) == every x: u64, y: u64 {
    if @allows(x) and other.allows(y) { not holds(x, comparison, y, @width) }
  }

  match comparison {
    :equal => is_equal(self, other)
    :not_equal => opposite(is_equal(self, other))
    :unsigned_less => is_unsigned_less(self, other)
    :unsigned_at_most => opposite(is_unsigned_less(other, self))
    :unsigned_greater => is_unsigned_less(other, self)
    :unsigned_at_least => opposite(is_unsigned_less(self, other))
    :signed_less => is_signed_less(self, other)
    :signed_at_most => opposite(is_signed_less(other, self))
    :signed_greater => is_signed_less(other, self)
    :signed_at_least => opposite(is_signed_less(self, other))
  }
}

fn is_equal(a: KnownBits, b: KnownBits) -> Truth {
  claim (result == :yes) == every x: u64, y: u64 {
    if a.allows(x) and b.allows(y) { x == y }
  }

  claim (result == :no) == every x: u64, y: u64 {
    if a.allows(x) and b.allows(y) { x != y }
  }

  // If any integer is allowed by both, this one is.
  common = a.ones | b.ones
  prove a.allows(a.ones) and a.allows(a.maybe_ones) and b.allows(b.ones) and b.allows(b.maybe_ones)
  if not (a.allows(common) and b.allows(common)) { return :no }
  if a.unknowns() | b.unknowns() == 0 { :yes } else { :unknown }
}

fn is_unsigned_less(a: KnownBits, b: KnownBits) -> Truth {
  claim (result == :yes) == every x: u64, y: u64 {
    if a.allows(x) and b.allows(y) { x < y }
  }

  claim (result == :no) == every x: u64, y: u64 {
    if a.allows(x) and b.allows(y) { x >= y }
  }

  if a.unsigned_max() < b.unsigned_min() { return :yes }
  if a.unsigned_min() >= b.unsigned_max() { :no } else { :unknown }
}

fn is_signed_less(a: KnownBits, b: KnownBits) -> Truth {
  claim (result == :yes) == every x: u64, y: u64 {
    if a.allows(x) and b.allows(y) { signed(x, a.width) < signed(y, b.width) }
  }

  claim (result == :no) == every x: u64, y: u64 {
    if a.allows(x) and b.allows(y) { signed(x, a.width) >= signed(y, b.width) }
  }

  if a.signed_max() < b.signed_min() { return :yes }
  if a.signed_min() >= b.signed_max() { :no } else { :unknown }
}

table opposite(truth: Truth) -> Truth {
  :yes     => :no
  :no      => :yes
  :unknown => :unknown
}

// Whether a comparison is true of two integers of `width` bits.
pub spec fn holds(x: u64, comparison: Comparison, y: u64, width: Width) -> Bool {
  match comparison {
    :equal => x == y
    :not_equal => x != y
    :unsigned_less => x < y
    :unsigned_at_most => x <= y
    :unsigned_greater => x > y
    :unsigned_at_least => x >= y
    :signed_less => signed(x, width) < signed(y, width)
    :signed_at_most => signed(x, width) <= signed(y, width)
    :signed_greater => signed(x, width) > signed(y, width)
    :signed_at_least => signed(x, width) >= signed(y, width)
  }
}
