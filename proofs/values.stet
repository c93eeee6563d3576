// Basic lemmas about any value, and about the values that `blurred`, `exactly` and `join` make.
part of knownbits

proof fn ends_are_allowed(a: KnownBits) { claim a.allows(a.ones) and a.allows(a.maybe_ones) }

proof fn allowed_is_bounded(a: KnownBits, x: u64) {
  require a.allows(x)

  claim a.ones <= x <= a.maybe_ones
  claim fits(x, a.width) and x <= all_ones(a.width)

  // It's the known ones, and some of the unknown bits.
  claim a.ones & ~x == 0 and (x & ~a.ones) & ~a.unknowns() == 0
}

proof fn allowed_bit_by_bit(a: KnownBits, z: u64) {
  require fits(z, a.width)
  require every index in 0..a.width {
    any x: u64 { a.allows(x) and has_bit(x, index) == has_bit(z, index) }
  }

  claim a.allows(z)
}

proof fn digits_are_bits(known: KnownBits, index: Int) {
  require 0 <= index < known.width

  claim (known.bit(index) == :one) == has_bit(known.ones, index)
  claim (known.bit(index) == :zero) == not has_bit(known.maybe_ones, index)
}

proof fn same_bits_are_equal(a: KnownBits, b: KnownBits) {
  require a.width == b.width, every index in 0..a.width { a.bit(index) == b.bit(index) }

  claim a == b

  prove every index in 0..64 { has_bit(a.ones, index) == has_bit(b.ones, index) } by {
    if index < a.width { prove a.bit(index) == b.bit(index) }
  }

  prove every index in 0..64 { has_bit(a.zeros(), index) == has_bit(b.zeros(), index) } by {
    if index < a.width { prove a.bit(index) == b.bit(index) }
  }

  prove a.ones == b.ones and a.zeros() == b.zeros()
}

proof fn fitting_has_bits(output: KnownBits, x: u64) {
  require fits(x, output.width)

  claim output.allows(x) == has_bits(x, output.zeros(), output.ones)
}

proof fn masked_has_bits(output: KnownBits, x: u64) {
  claim output.allows(x & all_ones(output.width))
    == has_bits(x, output.zeros(), output.ones) by bits
}

proof fn blurred_allows(width: Width, value: u64, unknowns: u64, x: u64) {
  require agree(x, value, unknowns)

  claim blurred(width, value, unknowns).allows(x & all_ones(width))
}

proof fn blurred_agrees(width: Width, value: u64, unknowns: u64, x: u64) {
  require blurred(width, value, unknowns).allows(x)

  claim agree(x, value & all_ones(width), unknowns)
}

proof fn blurred_bit(width: Width, value: u64, unknowns: u64, x: u64, index: Int) {
  require blurred(width, value, unknowns).allows(x), 0 <= index < width

  claim has_bit(x, index) == has_bit(value, index) or has_bit(unknowns, index)
}

proof fn exactly_allows_just_one(width: Width, value: u64) {
  claim every x: u64 {
    exactly(width, value).allows(x) == (x == value & all_ones(width))
  }

  claim if value <= all_ones(width) { value & all_ones(width) == value } by bits
}

proof fn joined_bit(a: KnownBits, b: KnownBits, z: u64, index: Int) {
  require a.width == b.width, a.join(b).allows(z), 0 <= index < 64

  claim if has_bit(z, index) {
    has_bit(a.maybe_ones, index) or has_bit(b.maybe_ones, index)
  } else {
    not (has_bit(a.ones, index) and has_bit(b.ones, index))
  } by bits
}
