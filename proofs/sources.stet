// Lemmas about working backward through a shift. Each bit of the result is a copy of one bit of the
// value, its source, or else zero. So for one count, a result just says that some bits are zero and
// others are one.
part of knownbits

// The bit that a shift copies to `index`. If that's outside the width, a zero is shifted in.
spec fn source_of(index: Int, kind: Shift, count: u64, width: Width) -> Int {
  match kind {
    :left => index - count
    :right_unsigned => index + count
    :right_signed => min(index + count, width - 1)
  }
}

proof fn bit_is_copied(x: u64, kind: Shift, count: u64, width: Width, index: Int) {
  require fits(x, width), 0 <= index < 64

  claim has_bit(shifted(x, kind, count, width), index)
    == (index < width and has_bit(x, source_of(index, kind, count, width)))

  bit_moves(x, kind, count, width, index)
}

spec fn is_source(mask: u64, kind: Shift, count: u64, width: Width, source: Int) -> Bool {
  any i in 0..64 {
    has_bit(mask, i) and source_of(i, kind, count, width) == source
  }
}

proof fn sources_are_found(mask: u64, kind: Shift, count: u64, width: Width, source: Int) {
  require fits(mask, width), 0 <= source < 64

  claim has_bit(sources(mask, kind, count, width), source)
    == (source < width and is_source(mask, kind, count, width, source))

  if kind == :left {
    // A left shift's sources are found by shifting the mask back.
    bit_is_copied(mask, :right_unsigned, count, width, source)
  } else {
    bit_is_copied(mask, :left, count, width, source)
    prove if has_bit(mask, source - count) and source < width {
      source_of(source - count, kind, count, width) == source
    }

    if kind == :right_signed {
      spec kept = shift_word(all_ones(width), :right_unsigned, count, width)

      has_a_bit_outside(mask, kept)
    }
  }
}

proof fn shift_has_bits(x: u64, kind: Shift, count: u64, width: Width, zeros: u64, ones: u64) {
  require fits(x, width), fits(zeros, width), fits(ones, width)

  spec (moved, copied) =
    (shifted(x, kind, count, width), shifted(all_ones(width), kind, count, width))
  spec (zero_sources, one_sources) =
    (sources(zeros, kind, count, width), sources(ones, kind, count, width))
  claim has_bits(moved, zeros, ones)
    == (ones & ~copied == 0 and has_bits(x, zero_sources, one_sources))

  all_ones_has_low_bits(width)
  high_bits_are_zero(x, width)
  high_bits_are_zero(zeros, width)
  high_bits_are_zero(ones, width)
  prove every i in 0..64 {
    has_bit(moved, i) == (i < width and has_bit(x, source_of(i, kind, count, width)))
      and has_bit(copied, i) == (i < width and 0 <= source_of(i, kind, count, width) < width)
  } by {
    bit_is_copied(x, kind, count, width, i)
  }

  prove every i in 0..64 {
    has_bit(zero_sources, i) == (i < width and is_source(zeros, kind, count, width, i))
      and has_bit(one_sources, i) == (i < width and is_source(ones, kind, count, width, i))
  } by {
    // Zeros and ones are traced back in the same way.
    sources_are_found(zeros, kind, count, width, i)
    sources_are_found(ones, kind, count, width, i)
  }

  has_bits_one_by_one(moved, zeros, ones)
  has_bits_one_by_one(x, zero_sources, one_sources)
  has_a_bit_outside(ones, copied)
}

// What the loop in `infer_shift` keeps true. It has tried the oversized counts, and those below
// `next`.
spec fn has_tried(
  found: (KnownBits, KnownBits)?,
  a: KnownBits,
  kind: Shift,
  amount: KnownBits,
  output: KnownBits,
  next: Int,
) -> Bool {
  are_best(found, a, amount, (x, n) => is_tried(kind, output, next, x, n))
}

spec fn is_tried(kind: Shift, output: KnownBits, next: Int, x: u64, count: u64) -> Bool {
  (count < next or count >= output.width) and output.allows(shifted(x, kind, count, output.width))
}

proof fn oversized_counts_are_alike(x: u64, kind: Shift, count: u64, width: Width) {
  require count >= width

  claim shifted(x, kind, count, width) == shifted(x, kind, u64(width), width)
}

proof fn oversized_are_tried(a: KnownBits, kind: Shift, amount: KnownBits, output: KnownBits) {
  require a.width == output.width

  claim has_tried(a.infer_oversized_shift(kind, amount, output), a, kind, amount, output, 0)

  spec least = u64(a.width)
  infer_shift_by_is_best(a, kind, least, output)
  at_least_is_best(amount, least)
  prove every x: u64, n: u64 {
    if n >= least {
      shifted(x, kind, n, a.width) == shifted(x, kind, least, a.width)
    }
  } by {
    oversized_counts_are_alike(x, kind, n, a.width)
  }

  separate_are_best(
    a.infer_shift_by(kind, least, output),
    amount.at_least(least),
    a,
    amount,
    x => output.allows(shifted(x, kind, least, a.width)),
    n => n >= least,
    (x, n) => is_tried(kind, output, 0, x, n),
  )
}

proof fn one_more_is_tried(
  found: (KnownBits, KnownBits)?,
  a: KnownBits,
  kind: Shift,
  amount: KnownBits,
  output: KnownBits,
  count: u64,
) {
  require a.width == output.width, count < a.width, has_tried(found, a, kind, amount, output, count)

  spec value = a.infer_shift_by(kind, count, output)
  spec constant = exactly(amount.width, count)
  claim has_tried(
    if amount.allows(count) and value is some(known) {
      either(found, known, constant)
    } else {
      found
    },
    a,
    kind,
    amount,
    output,
    count + 1,
  )

  spec (done, next) = (Int(count), Int(count) + 1)
  spec just_count: KnownBits? = if amount.allows(count) { constant } else { none }
  prove every n: u64 { permits(just_count, n) == (amount.allows(n) and n == count) } by {
    if amount.allows(count) {
      allowed_is_bounded(amount, count)
      exactly_allows_just_one(amount.width, count)
    }
  }

  // So both halves of this count's answer are the best.
  exact_is_best(just_count, amount, n => n == count)
  infer_shift_by_is_best(a, kind, count, output)
  separate_are_best(
    value,
    just_count,
    a,
    amount,
    x => output.allows(shifted(x, kind, count, a.width)),
    n => n == count,
    (x, n) => n == count and output.allows(shifted(x, kind, n, a.width)),
  )
  either_are_best(
    found,
    both(value, just_count),
    a,
    amount,
    (x, n) => is_tried(kind, output, done, x, n),
    (x, n) => n == count and output.allows(shifted(x, kind, n, a.width)),
    (x, n) => is_tried(kind, output, next, x, n),
  )
}

proof fn all_are_tried(
  found: (KnownBits, KnownBits)?,
  a: KnownBits,
  kind: Shift,
  amount: KnownBits,
  output: KnownBits,
) {
  require a.width == output.width, has_tried(found, a, kind, amount, output, a.width)

  claim are_best(found, a, amount, (x, n) => output.allows(shifted(x, kind, n, a.width)))

  spec next: Int = a.width
  reworded_are_best(
    found,
    a,
    amount,
    (x, n) => is_tried(kind, output, next, x, n),
    (x, n) => output.allows(shifted(x, kind, n, a.width)),
  )
}
