// Tracks each bit of an integer of 1 to 64 bits as zero, one or unknown.
//
// A KnownBits stands for a set of integers, the ones that it *allows*. Each operation returns a
// value that allows every result of running the operation on integers that its operands allow.

pub module

must not panic
must terminate

part words, narrowing
part notation, join, logic, arithmetic, absolute, bounds, comparisons, shifts
part multiplication, widths
part facts, assuming, inferring, inferring_sums, inferring_shifts
part laws/values, laws/valid_calls, laws/known_operands
part laws/precision, laws/products, laws/learning
part proofs/words, proofs/values, proofs/wrapping, proofs/logic, proofs/widths
part proofs/negating, proofs/signs, proofs/shifting, proofs/shift_precision
part proofs/multiplying, proofs/product_rows, proofs/product_ranges
part proofs/facts, proofs/digits, proofs/alternatives, proofs/flipping
part proofs/assuming, proofs/carries, proofs/addends, proofs/sources

pub type Width = Int where 1 <= it <= 64

pub type Bit = zero | one | unknown

// `ones` has the bits that must be one, and `maybe_ones` those that may be. So a bit is zero if
// it's in neither, one if it's in both, and otherwise unknown. The two are also the least and the
// greatest integer that's allowed, which makes most operations a few instructions long.
pub type KnownBits { pub readonly width: Width, pub readonly ones: u64, maybe_ones: u64 }
  claim @ones & ~@maybe_ones == 0
  claim fits(@maybe_ones, @width)

// Each set of integers has only one representation, so == says whether two values know the same.
KnownBits is Equal

// Why some bits can't be made into a KnownBits.
pub type InvalidBits = outside_width | contradictory | digit_count(Int) | bad_digit(Int)

InvalidBits is Shown {
  fn text(self) -> Text {
    match self {
      :outside_width => "a known bit lies outside the width"
      :contradictory => "a bit is given as both zero and one"
      :digit_count(count) => "expected 1 to 64 digits, but found {count}"
      :bad_digit(at) => "expected 0, 1 or ? at byte {at}"
    }
  }
}

// Returns an integer about which nothing is known.
pub fn KnownBits.unknown(width: Width) -> KnownBits {
  claim result.width == width
  claim every x: u64 { result.allows(x) == fits(x, width) }

  KnownBits { width, ones: 0, maybe_ones: all_ones(width) }
}

// Returns an integer whose every bit is known.
pub fn KnownBits.constant(width: Width, value: u64) -> KnownBits fails InvalidBits {
  claim succeeds == fits(value, width)
  claim if succeeds { result.width == width and result.value() == value }
  claim if fails { fails :outside_width }

  KnownBits.from_masks(width, zeros: all_ones(width) & ~value, ones: value)
}

// Returns an integer whose bits in `zeros` are zero, and whose bits in `ones` are one.
pub fn KnownBits.from_masks(width: Width, zeros: u64 = 0, ones: u64 = 0) -> KnownBits
    fails InvalidBits {
  claim succeeds == (fits(zeros, width) and fits(ones, width) and zeros & ones == 0)
  claim if succeeds {
    result.width == width and result.zeros() == zeros and result.ones == ones
  }

  claim (fails :outside_width) == not (fits(zeros, width) and fits(ones, width))
  claim if fails { fails :outside_width or fails :contradictory }

  if (zeros | ones) > all_ones(width) { fail :outside_width }
  if zeros & ones != 0 { fail :contradictory }
  KnownBits { width, ones, maybe_ones: all_ones(width) & ~zeros }
}

// Returns the bits that are known to be zero.
pub fn KnownBits.zeros(self) -> u64 {
  claim fits(result, @width)
  claim every x: u64 {
    @allows(x) == (fits(x, @width) and x & result == 0 and x & @ones == @ones)
  }

  all_ones(@width) & ~@maybe_ones
}

// Returns the bits that aren't known.
pub fn KnownBits.unknowns(self) -> u64 {
  claim fits(result, @width)
  claim every i in 0..64 {
    if i < @width { has_bit(result, i) == (@bit(i) == :unknown) }
  }

  @maybe_ones & ~@ones
}

// Returns what's known of one bit, where bit 0 is the lowest.
pub fn KnownBits.bit(self, index: Int) -> Bit {
  require 0 <= index < @width

  claim (result == :one) == has_bit(@ones, index)
  claim (result == :zero) == has_bit(@zeros(), index)

  if (@ones >> index) & 1 == 1 { return :one }
  if (@maybe_ones >> index) & 1 == 1 { :unknown } else { :zero }
}

// Returns the integer, if every bit of it is known.
pub fn KnownBits.value(self) -> u64? {
  claim (result is not none) == (@unknowns() == 0)
  claim if result is some(value) {
    every x: u64 { @allows(x) == (x == value) }
  }

  if @ones == @maybe_ones { @ones } else { none }
}

// Returns true if x fits the width and agrees with every known bit.
pub fn KnownBits.allows(self, x: u64) -> Bool { @ones & ~x == 0 and x & ~@maybe_ones == 0 }

// Returns the low `width` bits of `value`, with those in `unknowns` made unknown.
fn blurred(width: Width, value: u64, unknowns: u64) -> KnownBits {
  mask = all_ones(width)
  KnownBits { width, ones: value & ~unknowns & mask, maybe_ones: (value | unknowns) & mask }
}

// Returns the low `width` bits of `value`, all of them known. Unlike `constant`, it can't fail.
fn exactly(width: Width, value: u64) -> KnownBits { blurred(width, value, 0) }

// Whether x can be written in `width` bits.
pub spec fn fits(x: u64, width: Width) -> Bool { x < 1 << width }
