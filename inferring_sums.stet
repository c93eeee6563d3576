// Works backward through wrapping addition and subtraction. A sum's columns only affect each other
// through their carries, so this first finds all that's known of those.
part of knownbits

pub fn KnownBits.infer_add(self, other: KnownBits, output: KnownBits) -> (KnownBits, KnownBits)? {
  require @width == other.width, @width == output.width

  carries = try known_carries(self, other, output)
  (try @as_addend(other, output, carries), try other.as_addend(self, output, carries))
}

// x - y is z exactly when (not x) + y is (not z).
pub fn KnownBits.infer_subtract(
  self,
  other: KnownBits,
  output: KnownBits,
) -> (KnownBits, KnownBits)? {
  require @width == other.width, @width == output.width

  (left, right) = try @bit_not().infer_add(other, output.bit_not())
  (left.bit_not(), right)
}

// Returns what's known of the carry into each column, or none if no carries give the sum.
//
// In a column, a one in either operand and a zero in the sum are each a vote for carrying a one
// out, and their opposites are votes for carrying a zero. Two votes settle it. One vote for a digit
// is enough to pass that digit on from the carry in to the carry out, and so to pass the other
// digit back.
fn known_carries(a: KnownBits, b: KnownBits, sum: KnownBits) -> KnownBits? {
  for_one = a.ones | b.ones | sum.zeros()
  for_zero = a.zeros() | b.zeros() | sum.ones

  // A column that's fully known also gives its carry in, and nothing is carried into the lowest.
  incoming = a.bit_xor(b).bit_xor(sum)
  ones = (majority(a.ones, b.ones, sum.zeros()) <<% 1) | incoming.ones
  zeros = (majority(a.zeros(), b.zeros(), sum.ones) <<% 1) | incoming.zeros() | 1
  KnownBits.unknown(64).with_bits(
    zeros: spread_up(zeros, for_zero) | spread_down(zeros, for_one),
    ones: spread_up(ones, for_one) | spread_down(ones, for_zero),
  )
}

// Returns what's known of one operand of a sum, given all that's known of the carries.
fn KnownBits.as_addend(self, other: KnownBits, sum: KnownBits, carries: KnownBits) -> KnownBits? {
  // Its bit follows from the other three in its column.
  incoming = carries.truncate(@width)
  rest = other.bit_xor(sum).bit_xor(incoming)

  // It also has to equal the carry out, if any of those three points the other way.
  @with_bits(
    zeros: rest.zeros() | ((carries.zeros() >> 1) & (other.ones | incoming.ones | sum.zeros())),
    ones: rest.ones | ((carries.ones >> 1) & (other.zeros() | incoming.zeros() | sum.ones)),
  )
}

fn majority(a: u64, b: u64, c: u64) -> u64 { (a & b) | (a & c) | (b & c) }

// Copies each set bit upward for as long as it can, where bit i of `links` joins bits i and i + 1.
// That's just how a carry runs through a row of ones.
fn spread_up(bits: u64, links: u64) -> u64 { bits | (((bits & links) +% links) ^ links) }

// The same, but downward.
fn spread_down(bits: u64, links: u64) -> u64 {
  spread_up(bits.reverse_bits(), (links <<% 1).reverse_bits()).reverse_bits()
}
