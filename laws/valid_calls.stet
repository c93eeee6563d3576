// Laws which say that no valid call is refused. learning.stet covers the calls that learn from a
// fact.
//
// Every other claim is about calls that meet their `require`, and so is `must not panic`. So a
// `require` that refused a valid call would leave them all true. These make each call, and ask no
// more of its arguments than README.md does.
part of knownbits

pub proof fn any_bits_get_an_answer(width: Width, zeros: u64, ones: u64, digits: Str) {
  claim KnownBits.unknown(width).width == width
  claim if KnownBits.constant(width, ones) returns a { a.width == width }
  claim if KnownBits.from_masks(width, zeros, ones) returns a { a.width == width }
  claim if KnownBits.parse(digits) returns a { a.width == digits.size }
}

pub proof fn any_value_can_be_read(a: KnownBits, index: Int) {
  claim a.zeros() & a.unknowns() == 0
  claim a.allows(a.unsigned_min()) and a.allows(a.unsigned_max())
  claim a.signed_min() <= a.signed_max()
  claim if a.value() is some(x) { a.allows(x) }
  claim if 0 <= index < a.width { (a.bit(index) == :one) == has_bit(a.ones, index) }
}

pub proof fn matching_widths_get_an_answer(a: KnownBits, comparison: Comparison, b: KnownBits) {
  require a.width == b.width

  claim a.bit_not().width == a.width
  claim a.bit_and(b).width == a.width
  claim a.bit_or(b).width == a.width
  claim a.bit_xor(b).width == a.width
  claim a.add(b).width == a.width
  claim a.subtract(b).width == a.width
  claim a.multiply(b).width == a.width
  claim a.join(b).width == a.width
  claim if a.compare(comparison, b) == :yes { holds(a.ones, comparison, b.ones, a.width) }
}

pub proof fn any_abs_gets_an_answer(a: KnownBits) { claim a.abs().width == a.width }

pub proof fn any_shift_gets_an_answer(a: KnownBits, kind: Shift, amount: KnownBits, count: u64) {
  claim a.shift(kind, amount).width == a.width
  claim a.shift_by(kind, count).width == a.width
}

pub proof fn valid_resizes_get_an_answer(a: KnownBits, width: Width) {
  claim if width >= a.width { a.zero_extend(width).width == width }
  claim if width >= a.width { a.sign_extend(width).width == width }
  claim if width <= a.width { a.truncate(width).width == width }
}
