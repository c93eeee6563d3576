// Laws that take several calls to state. Each operation's own claims are beside its code.
import ./knownbits { Comparison, KnownBits, Shift, Width, complement, fits, holds }

// Nearly every claim is worded with `allows` or ==, so these two say what those mean.

pub proof fn allows_follows_the_bits(a: KnownBits, x: u64) {
  claim a.allows(x)
    == (fits(x, a.width) and every index in 0..a.width {
      if has_bit(x, index) { a.bit(index) != :zero } else { a.bit(index) != :one }
    })
}

pub proof fn equal_values_allow_the_same(a: KnownBits, b: KnownBits) {
  claim (a == b) == (a.width == b.width and every x: u64 { a.allows(x) == b.allows(x) })

  prove a.allows(a.ones) and a.allows(a.unsigned_max())
  prove b.allows(b.ones) and b.allows(b.unsigned_max())
}

pub proof fn joins_ignore_order_and_grouping(a: KnownBits, b: KnownBits, c: KnownBits) {
  require a.width == b.width, b.width == c.width

  claim a.join(b) == b.join(a)
  claim a.join(b).join(c) == a.join(b.join(c))
  claim a.join(a) == a
}

// A bitwise operation loses nothing, since each integer that its answer allows is a real result.
// Each proof names operands that give it.

pub proof fn not_is_exact(a: KnownBits, z: u64) {
  require a.bit_not().allows(z)

  claim any x: u64 { a.allows(x) and complement(x, a.width) == z }

  spec x = complement(z, a.width)
  prove a.allows(x) and complement(x, a.width) == z
}

pub proof fn and_is_exact(a: KnownBits, b: KnownBits, z: u64) {
  require a.width == b.width, a.bit_and(b).allows(z)

  claim any x: u64, y: u64 { a.allows(x) and b.allows(y) and x & y == z }

  spec x = z | a.ones
  spec y = z | b.ones
  prove a.allows(x) and b.allows(y) and x & y == z
}

pub proof fn or_is_exact(a: KnownBits, b: KnownBits, z: u64) {
  require a.width == b.width, a.bit_or(b).allows(z)

  claim any x: u64, y: u64 { a.allows(x) and b.allows(y) and x | y == z }

  spec x = z & ~a.zeros()
  spec y = z & ~b.zeros()
  prove a.allows(x) and b.allows(y) and x | y == z
}

pub proof fn xor_is_exact(a: KnownBits, b: KnownBits, z: u64) {
  require a.width == b.width, a.bit_xor(b).allows(z)

  claim any x: u64, y: u64 { a.allows(x) and b.allows(y) and x ^ y == z }

  spec x = a.ones | ((z ^ b.ones) & a.unknowns())
  spec y = x ^ z
  prove a.allows(x) and b.allows(y) and x ^ y == z
}

pub proof fn known_logic_is_known(a: KnownBits, b: KnownBits) {
  require a.width == b.width, a.unknowns() == 0, b.unknowns() == 0

  claim a.bit_not().unknowns() == 0
  claim a.bit_and(b).unknowns() == 0
  claim a.bit_or(b).unknowns() == 0
  claim a.bit_xor(b).unknowns() == 0
}

pub proof fn known_arithmetic_is_known(a: KnownBits, b: KnownBits) {
  require a.width == b.width, a.unknowns() == 0, b.unknowns() == 0

  claim a.add(b).unknowns() == 0
  claim a.subtract(b).unknowns() == 0
}

pub proof fn known_comparisons_are_known(a: KnownBits, comparison: Comparison, b: KnownBits) {
  require a.width == b.width, a.unknowns() == 0, b.unknowns() == 0

  claim a.compare(comparison, b) != :unknown

  prove a.value() == a.ones and b.value() == b.ones
}

pub proof fn known_shifts_are_known(a: KnownBits, kind: Shift, amount: KnownBits) {
  require a.unknowns() == 0, amount.unknowns() == 0

  claim a.shift(kind, amount).unknowns() == 0
}

pub proof fn known_resizes_are_known(a: KnownBits, width: Width) {
  require a.unknowns() == 0

  claim if width >= a.width { a.zero_extend(width).unknowns() == 0 }
  claim if width >= a.width { a.sign_extend(width).unknowns() == 0 }
  claim if width <= a.width { a.truncate(width).unknowns() == 0 }
}

// Reading and writing text undo each other.

pub proof fn text_reads_back(a: KnownBits) {
  claim KnownBits.parse("{a}") == a

  if KnownBits.parse("{a}") returns b { same_bits_are_equal(a, b) }
}

proof fn same_bits_are_equal(a: KnownBits, b: KnownBits) {
  require a.width == b.width, every index in 0..a.width { a.bit(index) == b.bit(index) }

  claim a == b

  prove every index in 0..64 { has_bit(a.ones, index) == has_bit(b.ones, index) } by {
    if index < a.width { prove a.bit(index) == b.bit(index) }
  }

  prove every index in 0..64 { has_bit(a.zeros(), index) == has_bit(b.zeros(), index) } by {
    if index < a.width { prove a.bit(index) == b.bit(index) }
  }

  prove a.ones == b.ones and a.zeros() == b.zeros()
}

pub proof fn parsing_keeps_every_digit(digits: Str) {
  claim if KnownBits.parse(digits) returns a { "{a}" == digits }
}

// Every other claim is about calls that meet their `require`, and so is `must not panic`. So a
// `require` that refused a valid call would leave them all true. These make each call, and ask no
// more of its arguments than README.md does.

pub proof fn any_bits_get_an_answer(width: Width, zeros: u64, ones: u64, digits: Str) {
  claim KnownBits.unknown(width).width == width
  claim if KnownBits.constant(width, ones) returns a { a.width == width }
  claim if KnownBits.from_masks(width, zeros, ones) returns a { a.width == width }
  claim if KnownBits.parse(digits) returns a { a.width == digits.size }
}

pub proof fn any_value_can_be_read(a: KnownBits, index: Int) {
  claim a.zeros() & a.unknowns() == 0
  claim a.allows(a.unsigned_min()) and a.allows(a.unsigned_max())
  claim a.signed_min() <= a.signed_max()
  claim if a.value() is some(x) { a.allows(x) }
  claim if 0 <= index < a.width { (a.bit(index) == :one) == has_bit(a.ones, index) }
}

pub proof fn matching_widths_get_an_answer(a: KnownBits, comparison: Comparison, b: KnownBits) {
  require a.width == b.width

  claim a.bit_not().width == a.width
  claim a.bit_and(b).width == a.width
  claim a.bit_or(b).width == a.width
  claim a.bit_xor(b).width == a.width
  claim a.add(b).width == a.width
  claim a.subtract(b).width == a.width
  claim a.multiply(b).width == a.width
  claim a.join(b).width == a.width
  claim if a.compare(comparison, b) == :yes { holds(a.ones, comparison, b.ones, a.width) }
}

pub proof fn any_abs_gets_an_answer(a: KnownBits) { claim a.abs().width == a.width }

pub proof fn any_shift_gets_an_answer(a: KnownBits, kind: Shift, amount: KnownBits, count: u64) {
  claim a.shift(kind, amount).width == a.width
  claim a.shift_by(kind, count).width == a.width
}

pub proof fn valid_resizes_get_an_answer(a: KnownBits, width: Width) {
  claim if width >= a.width { a.zero_extend(width).width == width }
  claim if width >= a.width { a.sign_extend(width).width == width }
  claim if width <= a.width { a.truncate(width).width == width }
}
