// Laws which say that fully known operands give a fully known answer. `abs`, `multiply` and
// `shift_by` claim that beside their code.
part of knownbits

pub proof fn known_logic_is_known(a: KnownBits, b: KnownBits) {
  require a.width == b.width, a.unknowns() == 0, b.unknowns() == 0

  claim a.bit_not().unknowns() == 0
  claim a.bit_and(b).unknowns() == 0
  claim a.bit_or(b).unknowns() == 0
  claim a.bit_xor(b).unknowns() == 0
}

pub proof fn known_arithmetic_is_known(a: KnownBits, b: KnownBits) {
  require a.width == b.width, a.unknowns() == 0, b.unknowns() == 0

  claim a.add(b).unknowns() == 0
  claim a.subtract(b).unknowns() == 0
}

pub proof fn known_comparisons_are_known(a: KnownBits, comparison: Comparison, b: KnownBits) {
  require a.width == b.width, a.unknowns() == 0, b.unknowns() == 0

  claim a.compare(comparison, b) != :unknown

  prove a.value() == a.ones and b.value() == b.ones
}

pub proof fn known_shifts_are_known(a: KnownBits, kind: Shift, amount: KnownBits) {
  require a.unknowns() == 0, amount.unknowns() == 0

  claim a.shift(kind, amount).unknowns() == 0
}

pub proof fn known_resizes_are_known(a: KnownBits, width: Width) {
  require a.unknowns() == 0

  claim if width >= a.width { a.zero_extend(width).unknowns() == 0 }
  claim if width >= a.width { a.sign_extend(width).unknowns() == 0 }
  claim if width <= a.width { a.truncate(width).unknowns() == 0 }
}
