// Lemmas for showing that an answer is the best one, whatever the fact is.
part of knownbits

// An answer is the best if it allows just the integers that fit.
proof fn exact_is_best(answer: KnownBits?, a: KnownBits, fact: fn(u64) -> Bool) {
  require every x: u64 { permits(answer, x) == (a.allows(x) and fact(x)) }
  require if answer is some(known) { known.width == a.width }

  claim is_best(answer, a, fact)
}

// That's so for `with_bits`, if the fact just says that some bits are zero and others are one.
proof fn masks_are_best(a: KnownBits, zeros: u64, ones: u64, fact: fn(u64) -> Bool) {
  require every x: u64 {
    if a.allows(x) { fact(x) == has_bits(x, zeros, ones) }
  }

  claim is_best(a.with_bits(zeros, ones), a, fact)
}

spec fn both(left: KnownBits?, right: KnownBits?) -> (KnownBits, KnownBits)? {
  if left is some(a) and right is some(b) { (a, b) } else { none }
}

proof fn are_partners(a: KnownBits, b: KnownBits, fact: fn(u64, u64) -> Bool, x: u64, y: u64) {
  require a.allows(x), b.allows(y), fact(x, y)

  claim fits_left(b, fact, x) and fits_right(a, fact, y)
}

// An answer is the best if it keeps each pair that fits, and each integer that it keeps has a
// partner.
proof fn exact_are_best(
  answer: (KnownBits, KnownBits)?,
  a: KnownBits,
  b: KnownBits,
  fact: fn(u64, u64) -> Bool,
) {
  require every x: u64, y: u64 {
    if a.allows(x) and b.allows(y) and fact(x, y) {
      permits(left_of(answer), x) and permits(right_of(answer), y)
    }
  }

  require every x: u64 {
    if permits(left_of(answer), x) { a.allows(x) and fits_left(b, fact, x) }
  }

  require every y: u64 {
    if permits(right_of(answer), y) { b.allows(y) and fits_right(a, fact, y) }
  }

  require if answer is some((left, right)) { left.width == a.width and right.width == b.width }

  claim are_best(answer, a, b, fact)
}

// Each operand can be worked out by itself, since if one has no integers that fit, nor has the
// other.
proof fn sides_are_best(
  left: KnownBits?,
  right: KnownBits?,
  a: KnownBits,
  b: KnownBits,
  fact: fn(u64, u64) -> Bool,
) {
  require is_best(left, a, x => fits_left(b, fact, x)),
    is_best(right, b, y => fits_right(a, fact, y))

  claim are_best(both(left, right), a, b, fact)
}

// Only the integers that fit matter, and not how the fact is worded.
proof fn reworded_is_best(
  answer: KnownBits?,
  a: KnownBits,
  given: fn(u64) -> Bool,
  fact: fn(u64) -> Bool,
) {
  require is_best(answer, a, given)
  require every x: u64 {
    if a.allows(x) { fact(x) == given(x) }
  }

  claim is_best(answer, a, fact)

  prove every index: Int, is_one: Bool {
    if has_example(a, given, index, is_one) { has_example(a, fact, index, is_one) }
  }
}

proof fn reworded_are_best(
  answer: (KnownBits, KnownBits)?,
  a: KnownBits,
  b: KnownBits,
  given: fn(u64, u64) -> Bool,
  fact: fn(u64, u64) -> Bool,
) {
  require are_best(answer, a, b, given)
  require every x: u64, y: u64 {
    if a.allows(x) and b.allows(y) { fact(x, y) == given(x, y) }
  }

  claim are_best(answer, a, b, fact)

  reworded_is_best(left_of(answer), a, x => fits_left(b, given, x), x => fits_left(b, fact, x))
  reworded_is_best(right_of(answer), b, y => fits_right(a, given, y), y => fits_right(a, fact, y))
}

proof fn swapped_are_best(
  answer: (KnownBits, KnownBits)?,
  a: KnownBits,
  b: KnownBits,
  given: fn(u64, u64) -> Bool,
  fact: fn(u64, u64) -> Bool,
) {
  require are_best(answer, b, a, given)
  require every x: u64, y: u64 {
    if a.allows(x) and b.allows(y) { fact(x, y) == given(y, x) }
  }

  claim are_best(swapped(answer), a, b, fact)

  reworded_is_best(right_of(answer), a, x => fits_right(b, given, x), x => fits_left(b, fact, x))
  reworded_is_best(left_of(answer), b, y => fits_left(a, given, y), y => fits_right(a, fact, y))
}
