// Lemmas about working backward through not, and, or and xor.
part of knownbits

proof fn not_has_bits(a: KnownBits, output: KnownBits, x: u64) {
  require a.width == output.width, a.allows(x)

  spec flipped = output.bit_not()
  claim output.allows(complement(x, a.width)) == has_bits(x, flipped.zeros(), flipped.ones) by bits
}

// These are about the left operand, and serve for the right one with the two swapped.

proof fn and_keeps(b: KnownBits, output: KnownBits, x: u64, y: u64) {
  require b.allows(y), output.allows(x & y)

  claim has_bits(x, output.zeros() & b.ones, output.ones) by bits
}

proof fn and_partner(b: KnownBits, output: KnownBits, x: u64) {
  require b.width == output.width
  require has_bits(x, output.zeros() & b.ones, output.ones), output.ones & ~b.maybe_ones == 0

  spec y = b.ones | output.ones
  claim b.allows(y) and output.allows(x & y) by bits
}

proof fn or_keeps(b: KnownBits, output: KnownBits, x: u64, y: u64) {
  require b.allows(y), output.allows(x | y)

  claim has_bits(x, output.zeros(), output.ones & b.zeros()) by bits
}

proof fn or_partner(a: KnownBits, b: KnownBits, output: KnownBits, x: u64) {
  require a.width == output.width, b.width == output.width, a.allows(x)
  require has_bits(x, output.zeros(), output.ones & b.zeros()), output.zeros() & b.ones == 0

  spec y = b.maybe_ones & output.maybe_ones
  claim b.allows(y) and output.allows(x | y) by bits
}

proof fn xor_keeps(b: KnownBits, output: KnownBits, x: u64, y: u64) {
  require b.width == output.width, b.allows(y), output.allows(x ^ y)

  claim output.bit_xor(b).allows(x) by bits
}

proof fn xor_partner(b: KnownBits, output: KnownBits, x: u64) {
  require b.width == output.width, output.bit_xor(b).allows(x)

  spec y = b.ones | ((x ^ output.ones) & b.unknowns())
  claim b.allows(y) and output.allows(x ^ y) by bits
}

// The rest of the proof is the same for all three.

spec type Logic = bit_and | bit_or | bit_xor

spec fn applied(logic: Logic, x: u64, y: u64) -> u64 {
  match logic {
    :bit_and => x & y
    :bit_or => x | y
    :bit_xor => x ^ y
  }
}

spec fn inferred(
  logic: Logic,
  a: KnownBits,
  b: KnownBits,
  output: KnownBits,
) -> (KnownBits, KnownBits)? {
  require a.width == b.width, a.width == output.width

  match logic {
    :bit_and => a.infer_bit_and(b, output)
    :bit_or => a.infer_bit_or(b, output)
    :bit_xor => a.infer_bit_xor(b, output)
  }
}

// The integer of `other` that goes with x to give a result that `output` allows, if any does.
spec fn partner(logic: Logic, other: KnownBits, output: KnownBits, x: u64) -> u64 {
  match logic {
    :bit_and => other.ones | output.ones
    :bit_or => other.maybe_ones & output.maybe_ones
    :bit_xor => other.ones | ((x ^ output.ones) & other.unknowns())
  }
}

proof fn logic_keeps_pairs(
  logic: Logic,
  a: KnownBits,
  b: KnownBits,
  output: KnownBits,
  x: u64,
  y: u64,
) {
  require a.width == b.width, a.width == output.width
  require a.allows(x), b.allows(y), output.allows(applied(logic, x, y))

  spec answer = inferred(logic, a, b, output)
  claim permits(left_of(answer), x) and permits(right_of(answer), y)

  match logic {
    :bit_and => {
      and_keeps(b, output, x, y)
      and_keeps(a, output, y, x)
    }
    :bit_or => {
      or_keeps(b, output, x, y)
      or_keeps(a, output, y, x)
    }
    :bit_xor => {
      xor_keeps(b, output, x, y)
      xor_keeps(a, output, y, x)
    }
  }
}

proof fn logic_finds_a_partner(
  logic: Logic,
  a: KnownBits,
  b: KnownBits,
  output: KnownBits,
  x: u64,
) {
  require a.width == b.width, a.width == output.width
  require permits(left_of(inferred(logic, a, b, output)), x)

  spec y = partner(logic, b, output, x)
  claim a.allows(x) and b.allows(y) and output.allows(applied(logic, x, y))

  if inferred(logic, a, b, output) is some((_, right)) { ends_are_allowed(right) }
  match logic {
    :bit_and => { and_partner(b, output, x) }
    :bit_or => { or_partner(a, b, output, x) }
    :bit_xor => { xor_partner(b, output, x) }
  }
}

// `fact` is a parameter so that each law can word it with its own operator.
proof fn logic_is_best(
  logic: Logic,
  a: KnownBits,
  b: KnownBits,
  output: KnownBits,
  fact: fn(u64, u64) -> Bool,
) {
  require a.width == b.width, a.width == output.width
  require every x: u64, y: u64 { fact(x, y) == output.allows(applied(logic, x, y)) }

  spec answer = inferred(logic, a, b, output)
  claim are_best(answer, a, b, fact)

  // Each pair that fits is kept.
  prove every x: u64, y: u64 {
    if a.allows(x) and b.allows(y) and fact(x, y) {
      permits(left_of(answer), x) and permits(right_of(answer), y)
    }
  } by {
    logic_keeps_pairs(logic, a, b, output, x, y)
  }

  // Each integer that's kept on the left has a partner,
  prove every x: u64 {
    if permits(left_of(answer), x) { a.allows(x) and fits_left(b, fact, x) }
  } by {
    logic_finds_a_partner(logic, a, b, output, x)
  }

  // and so has each one on the right, which is the same question turned around.
  prove every y: u64 {
    if permits(right_of(answer), y) { b.allows(y) and fits_right(a, fact, y) }
  } by {
    logic_finds_a_partner(logic, b, a, output, y)
  }

  exact_are_best(answer, a, b, fact)
}
