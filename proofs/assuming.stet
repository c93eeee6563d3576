// Lemmas about assuming a comparison.
part of knownbits

proof fn equal_is_best(a: KnownBits, b: KnownBits) {
  require a.width == b.width

  spec answer = both(a.combine(b), a.combine(b))
  claim are_best(answer, a, b, (x, y) => x == y)
}

// With two unknown bits, one of them can change while the bit at `index` stays.
proof fn another_has_the_bit(a: KnownBits, z: u64, index: Int) {
  require a.allows(z), 0 <= index < 64, a.unknowns() != lowest_one(a.unknowns())

  spec x = z ^ (a.unknowns() & ~(u64(1) << index))
  claim a.allows(x) and x != z and has_bit(x, index) == has_bit(z, index) by bits
}

proof fn just_one_other(a: KnownBits, excluded: u64, x: u64) {
  require a.allows(excluded), a.unknowns() != 0, a.unknowns() == lowest_one(a.unknowns())

  claim exactly(a.width, excluded ^ a.unknowns()).allows(x)
    == (a.allows(x) and x != excluded) by bits
}

proof fn apart_from_constant_is_best(a: KnownBits, b: KnownBits, excluded: u64) {
  require b.value() == excluded

  claim is_best(a.apart_from(b), a, x => x != excluded)

  if not a.allows(excluded) or a.unknowns() == 0 { return }
  if a.unknowns() == lowest_one(a.unknowns()) {
    prove every x: u64 {
      permits(a.apart_from(b), x) == (a.allows(x) and x != excluded)
    } by {
      just_one_other(a, excluded, x)
    }
  } else {
    prove every z: u64, index: Int {
      if a.allows(z) and 0 <= index < a.width {
        has_example(a, x => x != excluded, index, has_bit(z, index))
      }
    } by {
      another_has_the_bit(a, z, index)
    }
  }
}

proof fn apart_is_best(a: KnownBits, b: KnownBits) {
  claim is_best(a.apart_from(b), a, x => fits_left(b, (p, q) => p != q, x))

  ends_are_allowed(b)
  if b.value() is some(excluded) {
    apart_from_constant_is_best(a, b, excluded)
    reworded_is_best(a.apart_from(b), a, x => x != excluded, x => fits_left(b, (p, q) => p != q, x))
  }
}

proof fn not_equal_is_best(a: KnownBits, b: KnownBits) {
  claim are_best(both(a.apart_from(b), b.apart_from(a)), a, b, (x, y) => x != y)

  apart_is_best(a, b)

  // The right operand is the same question turned around.
  apart_is_best(b, a)
  reworded_is_best(
    b.apart_from(a),
    b,
    y => fits_left(a, (p, q) => p != q, y),
    y => fits_right(a, (p, q) => p != q, y),
  )
}

proof fn at_most_is_best(a: KnownBits, limit: u64) {
  claim is_best(a.at_most(limit), a, x => x <= limit)

  prove every x: u64 {
    if a.allows(x) and x <= limit { permits(a.at_most(limit), x) }
  } by {
    at_most_keeps_bits(a.ones, a.maybe_ones, limit, x)
  }

  if a.at_most(limit) is some(known) {
    prove every z: u64, index: Int {
      if known.allows(z) and 0 <= index < a.width {
        has_example(a, x => x <= limit, index, has_bit(z, index))
      }
    } by {
      at_most_has_example(a.ones, a.maybe_ones, limit, z, index)
    }
  }
}

proof fn at_least_is_best(a: KnownBits, limit: u64) {
  claim is_best(a.at_least(limit), a, x => x >= limit)

  prove every x: u64 {
    if a.allows(x) and x >= limit { permits(a.at_least(limit), x) }
  } by {
    at_least_keeps_bits(a.ones, a.maybe_ones, limit, x)
  }

  if a.at_least(limit) is some(known) {
    prove every z: u64, index: Int {
      if known.allows(z) and 0 <= index < a.width {
        has_example(a, x => x >= limit, index, has_bit(z, index))
      }
    } by {
      at_least_has_example(a.ones, a.maybe_ones, limit, z, index)
    }
  }
}

proof fn at_most_keeps_bits(low: u64, high: u64, limit: u64, x: u64) {
  require between(low, x, high), low <= x <= limit

  claim between(low, x, low | (high & filled_down(limit - low))) by bits
}

proof fn at_least_keeps_bits(low: u64, high: u64, limit: u64, x: u64) {
  require between(low, x, high), limit <= x <= high

  claim between(low | (high & ~filled_down(high - limit)), x, high) by bits
}

proof fn at_most_has_example(low: u64, high: u64, limit: u64, z: u64, index: Int) {
  require low & ~high == 0, low <= limit, 0 <= index < 64
  require between(low, z, low | (high & filled_down(limit - low)))

  spec x = low | (z & (u64(1) << index))
  claim between(low, x, high) and x <= limit and has_bit(x, index) == has_bit(z, index) by bits
}

proof fn at_least_has_example(low: u64, high: u64, limit: u64, z: u64, index: Int) {
  require low & ~high == 0, limit <= high, 0 <= index < 64
  require between(low | (high & ~filled_down(high - limit)), z, high)

  spec x = high & (z | ~(u64(1) << index))
  claim between(low, x, high) and x >= limit and has_bit(x, index) == has_bit(z, index) by bits
}

proof fn unsigned_order_is_best(a: KnownBits, b: KnownBits, gap: u64) {
  claim are_best(unsigned_order(a, b, gap), a, b, (x, y) => x + gap <= y)

  ends_are_allowed(a)
  ends_are_allowed(b)
  prove every x: u64, y: u64 {
    if a.allows(x) and b.allows(y) { a.ones <= x and y <= b.maybe_ones }
  }

  if a.ones + gap <= b.maybe_ones {
    spec (high, low) = (u64(b.maybe_ones - gap), u64(a.ones + gap))
    at_most_is_best(a, high)
    at_least_is_best(b, low)
    reworded_is_best(
      a.at_most(high),
      a,
      x => x <= high,
      x => fits_left(b, (p, q) => p + gap <= q, x),
    )
    reworded_is_best(
      b.at_least(low),
      b,
      y => y >= low,
      y => fits_right(a, (p, q) => p + gap <= q, y),
    )
  }
}

proof fn flipping_the_sign_adds_half(a: KnownBits, x: u64) {
  require a.allows(x)

  claim x ^ sign_bit(a.width) == signed(x, a.width) + sign_bit(a.width) by bits
}

proof fn signed_order_is_best(a: KnownBits, b: KnownBits, gap: u64) {
  require a.width == b.width

  claim are_best(
    signed_order(a, b, gap),
    a,
    b,
    (x, y) => signed(x, a.width) + gap <= signed(y, a.width),
  )

  spec sign = sign_bit(a.width)
  prove every x: u64, y: u64 {
    if a.allows(x) and b.allows(y) {
      (signed(x, a.width) + gap <= signed(y, a.width)) == ((x ^ sign) + gap <= y ^ sign)
    }
  } by {
    // Both sides grow by the same amount, which keeps their order.
    flipping_the_sign_adds_half(a, x)
    flipping_the_sign_adds_half(b, y)
  }

  unsigned_order_is_best(a.flip_sign(), b.flip_sign(), gap)
  flipped_are_best(
    unsigned_order(a.flip_sign(), b.flip_sign(), gap),
    a,
    b,
    sign,
    sign,
    (x, y) => x + gap <= y,
    (x, y) => signed(x, a.width) + gap <= signed(y, a.width),
  )
}

proof fn true_comparison_is_best(a: KnownBits, comparison: Comparison, b: KnownBits) {
  require a.width == b.width

  spec answer = a.assume(comparison, b, true)
  claim are_best(answer, a, b, (x, y) => holds(x, comparison, y, a.width))

  spec width = a.width
  spec gap: u64 = if comparison is :unsigned_less | :unsigned_greater | :signed_less
      | :signed_greater {
    1
  } else {
    0
  }

  match comparison {
    :equal => {
      equal_is_best(a, b)
      reworded_are_best(answer, a, b, (x, y) => x == y, (x, y) => holds(x, comparison, y, a.width))
    }
    :not_equal => {
      not_equal_is_best(a, b)
      reworded_are_best(answer, a, b, (x, y) => x != y, (x, y) => holds(x, comparison, y, a.width))
    }
    :unsigned_less | :unsigned_at_most => {
      unsigned_order_is_best(a, b, gap)
      reworded_are_best(
        answer,
        a,
        b,
        (x, y) => x + gap <= y,
        (x, y) => holds(x, comparison, y, a.width),
      )
    }
    :unsigned_greater | :unsigned_at_least => {
      // Greater is less with the operands swapped.
      unsigned_order_is_best(b, a, gap)
      swapped_are_best(
        unsigned_order(b, a, gap),
        a,
        b,
        (x, y) => x + gap <= y,
        (x, y) => holds(x, comparison, y, a.width),
      )
    }
    :signed_less | :signed_at_most => {
      signed_order_is_best(a, b, gap)
      reworded_are_best(
        answer,
        a,
        b,
        (x, y) => signed(x, width) + gap <= signed(y, width),
        (x, y) => holds(x, comparison, y, a.width),
      )
    }
    :signed_greater | :signed_at_least => {
      // The same goes for signed integers.
      signed_order_is_best(b, a, gap)
      swapped_are_best(
        signed_order(b, a, gap),
        a,
        b,
        (x, y) => signed(x, width) + gap <= signed(y, width),
        (x, y) => holds(x, comparison, y, a.width),
      )
    }
  }
}
