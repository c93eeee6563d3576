// Laws which say that each way of learning from a fact gives the best answer, as `is_best` and
// `are_best` in facts.stet define it. Each asks no more of its arguments than README.md does, so
// they also show that no valid call is refused.
part of knownbits

pub proof fn combine_is_best(a: KnownBits, b: KnownBits) {
  require a.width == b.width

  claim is_best(a.combine(b), a, x => b.allows(x))
}

pub proof fn infer_not_is_best(a: KnownBits, output: KnownBits) {
  require a.width == output.width

  claim is_best(a.infer_bit_not(output), a, x => output.allows(complement(x, a.width)))

  spec flipped = output.bit_not()
  prove every x: u64 {
    if a.allows(x) {
      output.allows(complement(x, a.width)) == has_bits(x, flipped.zeros(), flipped.ones)
    }
  } by {
    not_has_bits(a, output, x)
  }
}

pub proof fn infer_zero_extend_is_best(a: KnownBits, output: KnownBits) {
  require output.width >= a.width

  claim is_best(a.infer_zero_extend(output), a, x => output.allows(x))

  prove every x: u64 {
    if a.allows(x) { output.allows(x) == has_bits(x, output.zeros(), output.ones) }
  } by {
    zero_extension_has_bits(a, output, x)
  }
}

pub proof fn infer_sign_extend_is_best(a: KnownBits, output: KnownBits) {
  require output.width >= a.width

  claim is_best(
    a.infer_sign_extend(output),
    a,
    x => output.allows(wrapped(signed(x, a.width), output.width)),
  )

  spec (zeros, ones) =
    (fold_into_sign(output.zeros(), a.width), fold_into_sign(output.ones, a.width))
  prove every x: u64 {
    if a.allows(x) {
      output.allows(wrapped(signed(x, a.width), output.width)) == has_bits(x, zeros, ones)
    }
  } by {
    sign_extension_has_bits(a, output, x)
  }

  masks_are_best(a, zeros, ones, x => output.allows(wrapped(signed(x, a.width), output.width)))
}

pub proof fn infer_truncate_is_best(a: KnownBits, output: KnownBits) {
  require output.width <= a.width

  claim is_best(a.infer_truncate(output), a, x => output.allows(wrapped(x, output.width)))

  prove every x: u64 {
    output.allows(wrapped(x, output.width)) == has_bits(x, output.zeros(), output.ones)
  } by {
    truncation_has_bits(output, x)
  }
}

pub proof fn infer_and_is_best(a: KnownBits, b: KnownBits, output: KnownBits) {
  require a.width == b.width, a.width == output.width

  spec answer = a.infer_bit_and(b, output)
  claim are_best(answer, a, b, (x, y) => output.allows(x & y))

  logic_is_best(:bit_and, a, b, output, (x, y) => output.allows(x & y))
}

pub proof fn infer_or_is_best(a: KnownBits, b: KnownBits, output: KnownBits) {
  require a.width == b.width, a.width == output.width

  spec answer = a.infer_bit_or(b, output)
  claim are_best(answer, a, b, (x, y) => output.allows(x | y))

  logic_is_best(:bit_or, a, b, output, (x, y) => output.allows(x | y))
}

pub proof fn infer_xor_is_best(a: KnownBits, b: KnownBits, output: KnownBits) {
  require a.width == b.width, a.width == output.width

  spec answer = a.infer_bit_xor(b, output)
  claim are_best(answer, a, b, (x, y) => output.allows(x ^ y))

  logic_is_best(:bit_xor, a, b, output, (x, y) => output.allows(x ^ y))
}

pub proof fn assume_is_best(a: KnownBits, comparison: Comparison, b: KnownBits, outcome: Bool) {
  require a.width == b.width

  claim are_best(
    a.assume(comparison, b, outcome),
    a,
    b,
    (x, y) => holds(x, comparison, y, a.width) == outcome,
  )

  spec true_one = if outcome { comparison } else { negation(comparison) }
  true_comparison_is_best(a, true_one, b)
  reworded_are_best(
    a.assume(true_one, b, true),
    a,
    b,
    (x, y) => holds(x, true_one, y, a.width),
    (x, y) => holds(x, comparison, y, a.width) == outcome,
  )
}

pub proof fn infer_add_is_best(a: KnownBits, b: KnownBits, output: KnownBits) {
  require a.width == b.width, a.width == output.width

  claim are_best(a.infer_add(b, output), a, b, (x, y) => output.allows(wrapped(x + y, a.width)))

  spec (left, right) = (a.as_addend(b, output), b.as_addend(a, output))
  addend_is_best(a, b, output)

  // Order doesn't matter to a sum, so the right operand is an addend too.
  addend_is_best(b, a, output)
  reworded_is_best(
    left,
    a,
    x => is_addend(b, output, x),
    x => fits_left(b, (p, q) => output.allows(wrapped(p + q, a.width)), x),
  )
  reworded_is_best(
    right,
    b,
    y => is_addend(a, output, y),
    y => fits_right(a, (p, q) => output.allows(wrapped(p + q, a.width)), y),
  )
  sides_are_best(left, right, a, b, (x, y) => output.allows(wrapped(x + y, a.width)))
}

pub proof fn infer_subtract_is_best(a: KnownBits, b: KnownBits, output: KnownBits) {
  require a.width == b.width, a.width == output.width

  claim are_best(
    a.infer_subtract(b, output),
    a,
    b,
    (x, y) => output.allows(wrapped(x - y, a.width)),
  )

  spec (mask, sum) = (all_ones(a.width), output.bit_not())
  spec answer = a.bit_not().infer_add(b, sum)
  infer_add_is_best(a.bit_not(), b, sum)
  not_is_a_flip(a)
  if answer is some((left, right)) {
    // The left operand is flipped back, and the right one is left alone.
    not_is_a_flip(left)
    no_flip(right)
  }

  prove every x: u64, y: u64 {
    output.allows(wrapped(x - y, a.width)) == sum.allows(wrapped((x ^ mask) + (y ^ 0), a.width))
  } by {
    difference_is_a_sum(a, output, x, y)
  }

  flipped_are_best(
    answer,
    a,
    b,
    mask,
    0,
    (x, y) => sum.allows(wrapped(x + y, a.width)),
    (x, y) => output.allows(wrapped(x - y, a.width)),
  )
}

pub proof fn infer_shift_by_is_best(a: KnownBits, kind: Shift, count: u64, output: KnownBits) {
  require a.width == output.width

  claim is_best(
    a.infer_shift_by(kind, count, output),
    a,
    x => output.allows(shifted(x, kind, count, a.width)),
  )

  prove every x: u64 {
    permits(a.infer_shift_by(kind, count, output), x)
      == (a.allows(x) and output.allows(shifted(x, kind, count, a.width)))
  } by {
    if a.allows(x) {
      fitting_has_bits(output, shifted(x, kind, count, a.width))
      shift_has_bits(x, kind, count, a.width, output.zeros(), output.ones)
    }
  }
}

pub proof fn infer_shift_is_best(a: KnownBits, kind: Shift, amount: KnownBits, output: KnownBits) {
  require a.width == output.width

  claim are_best(
    a.infer_shift(kind, amount, output),
    a,
    amount,
    (x, count) => output.allows(shifted(x, kind, count, a.width)),
  )
}

// The rest of these say what a best answer means for a caller. They cover any fact, since each is
// given as a list of the integers, or the pairs, that it's true of.

pub proof fn best_knows_the_common_bits(
  answer: KnownBits?,
  a: KnownBits,
  true_of: [u64],
  index: Int,
) {
  require is_best(answer, a, x => true_of.has(x)), 0 <= index < a.width

  claim (answer is none) == every x in true_of { not a.allows(x) }
  claim if answer is some(known) {
    (known.bit(index) == :one) == every x in true_of {
      if a.allows(x) { has_bit(x, index) }
    }
  }

  claim if answer is some(known) {
    (known.bit(index) == :zero) == every x in true_of {
      if a.allows(x) { not has_bit(x, index) }
    }
  }

  if answer is some(known) {
    ends_are_allowed(known)
    prove has_example(a, x => true_of.has(x), index, has_bit(known.ones, index))
    prove has_example(a, x => true_of.has(x), index, has_bit(known.maybe_ones, index))

    digits_are_bits(known, index)
  }
}

pub proof fn best_forgets_nothing(known: KnownBits, a: KnownBits, true_of: [u64]) {
  require is_best(known, a, x => true_of.has(x))

  claim a.ones & ~known.ones == 0 and a.zeros() & ~known.zeros() == 0

  best_is_tightest(known, a, a, x => true_of.has(x))
}

pub proof fn asking_again_changes_nothing(
  known: KnownBits,
  again: KnownBits?,
  a: KnownBits,
  true_of: [u64],
) {
  require is_best(known, a, x => true_of.has(x)), is_best(again, known, x => true_of.has(x))

  claim again == known

  best_is_settled(known, again, a, x => true_of.has(x), x => true_of.has(x))
}

pub proof fn asking_both_again_changes_nothing(
  left: KnownBits,
  right: KnownBits,
  again: (KnownBits, KnownBits)?,
  a: KnownBits,
  b: KnownBits,
  true_of: [(u64, u64)],
) {
  require are_best((left, right), a, b, (x, y) => true_of.has((x, y)))
  require are_best(again, left, right, (x, y) => true_of.has((x, y)))

  claim again == (left, right)

  best_is_settled(
    left,
    left_of(again),
    a,
    x => fits_left(b, (p, q) => true_of.has((p, q)), x),
    x => fits_left(right, (p, q) => true_of.has((p, q)), x),
  )
  best_is_settled(
    right,
    right_of(again),
    b,
    y => fits_right(a, (p, q) => true_of.has((p, q)), y),
    y => fits_right(left, (p, q) => true_of.has((p, q)), y),
  )
}

pub proof fn assume_agrees_with_compare(
  a: KnownBits,
  comparison: Comparison,
  b: KnownBits,
  outcome: Bool,
) {
  require a.width == b.width

  claim (a.assume(comparison, b, outcome) is none)
    == (a.compare(comparison, b) == if outcome { :no } else { :yes })

  assume_is_best(a, comparison, b, outcome)
  none_is_impossible(
    a.assume(comparison, b, outcome),
    a,
    b,
    (x, y) => holds(x, comparison, y, a.width) == outcome,
  )
}
