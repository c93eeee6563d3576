// Lemmas that compare a best answer with other values, one digit at a time.
part of knownbits

// Whether a value leaves this digit open for the bit at `index`.
spec fn has_digit(known: KnownBits, index: Int, is_one: Bool) -> Bool {
  if is_one { has_bit(known.maybe_ones, index) } else { not has_bit(known.ones, index) }
}

spec fn is_within(inner: KnownBits, outer: KnownBits) -> Bool {
  outer.ones & ~inner.ones == 0 and inner.maybe_ones & ~outer.maybe_ones == 0
}

// A best answer knows all that any value does which allows the integers that fit.
proof fn best_is_tightest(known: KnownBits, other: KnownBits, a: KnownBits, fact: fn(u64) -> Bool) {
  require is_best(known, a, fact), other.width == a.width
  require every x: u64 {
    if a.allows(x) and fact(x) { other.allows(x) }
  }

  claim is_within(known, other)

  ends_are_allowed(known)
  high_bits_are_zero(known.maybe_ones, a.width)
  prove every i in 0..a.width {
    has_digit(other, i, has_bit(known.ones, i))
      and has_digit(other, i, has_bit(known.maybe_ones, i))
  } by {
    prove has_example(a, fact, i, has_bit(known.ones, i))
    prove has_example(a, fact, i, has_bit(known.maybe_ones, i))
  }

  has_a_bit_outside(other.ones, known.ones)

  // That covers other's ones, and this covers its zeros.
  has_a_bit_outside(known.maybe_ones, other.maybe_ones)
}

// Nothing more is learned from a second fact that's true of all that fit the first.
proof fn best_is_settled(
  known: KnownBits,
  again: KnownBits?,
  a: KnownBits,
  fact: fn(u64) -> Bool,
  second_fact: fn(u64) -> Bool,
) {
  require is_best(known, a, fact), is_best(again, known, second_fact)
  require every x: u64 {
    if a.allows(x) and fact(x) { second_fact(x) }
  }

  claim again == known

  ends_are_allowed(known)
  if again is some(next) {
    best_is_tightest(known, next, a, fact)
    best_is_tightest(next, known, known, second_fact)
  }
}

proof fn none_is_impossible(
  answer: (KnownBits, KnownBits)?,
  a: KnownBits,
  b: KnownBits,
  fact: fn(u64, u64) -> Bool,
) {
  require are_best(answer, a, b, fact)

  claim (answer is none) == every x: u64, y: u64 {
    if a.allows(x) and b.allows(y) { not fact(x, y) }
  }

  if answer is some((left, _)) { ends_are_allowed(left) }
}
