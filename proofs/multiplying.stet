// Lemmas about multiplying 64-bit words.
part of knownbits

proof fn product_splits(x_ones: u64, x: u64, y_ones: u64, y: u64) {
  require x_ones & ~x == 0, y_ones & ~y == 0

  claim x *% y == (x_ones *% y_ones) +% (y_ones *% (x & ~x_ones)) +% (x *% (y & ~y_ones))

  prove x & ~x_ones == x - x_ones
  prove y & ~y_ones == y - y_ones
}

// Taking one more bit of y into account either changes nothing, or adds one row.
proof fn one_row(start: u64, x: u64, y: u64, rest: u64) {
  require rest != 0

  spec place = rest.trailing_zeros()
  spec before = start +% (x *% (y & ~rest))
  spec after = start +% (x *% (y & ~(rest & (rest - 1))))
  claim after == before or after == wrapped(before + (x <<% place), 64)

  spec done = y & ~rest
  spec next = y & ~(rest & (rest - 1))
  prove next == done or next == done + (1 << place)
}

proof fn products_keep_order(x: u64, greater_x: u64, y: u64, greater_y: u64) {
  require x <= greater_x, y <= greater_y

  claim x * y <= greater_x * greater_y
}

proof fn product_is_between(low: Int, n: Int, high: Int, factor: Int) {
  require low <= n <= high

  claim min(low * factor, high * factor) <= n * factor <= max(low * factor, high * factor)
}

// Reading the operands as signed only changes their product by a multiple of 2 to the `width`.
proof fn signs_wrap_away(x: u64, y: u64, width: Width) {
  claim wrapped(signed(x, width) * signed(y, width), width) == wrapped(x * y, width)
}

proof fn range_shares_leading_bits(least: Int, n: Int, greatest: Int) {
  require Int.min_value() <= least <= n <= greatest <= Int.max_value()

  claim agree(u64.wrap(n), u64.wrap(least), filled_down(u64.wrap(least) ^ u64.wrap(greatest)))
}

proof fn signed_range_is_allowed(width: Width, least: Int, n: Int, greatest: Int) {
  require Int.min_value() <= least <= n <= greatest <= Int.max_value()

  claim leading_bits(width, u64.wrap(least), u64.wrap(greatest)).allows(wrapped(n, width))

  range_shares_leading_bits(least, n, greatest)
  signed_wraps(n, width)
}

proof fn unsigned_range_is_allowed(width: Width, least: u64, n: u64, greatest: u64) {
  require least <= n <= greatest

  claim leading_bits(width, least, greatest).allows(wrapped(n, width))

  prove agree(n, least, filled_down(least ^ greatest)) by bits
}

proof fn signed_range_adds_nothing(a: KnownBits, b: KnownBits) {
  require a.width == b.width, (a.maybe_ones | b.maybe_ones) < sign_bit(a.width)

  claim product_by_signed_range(a, b) == product_by_unsigned_range(a, b)
    or product_by_signed_range(a, b) == KnownBits.unknown(a.width)

  bounds_are_unsigned(a)
  bounds_are_unsigned(b)
  products_keep_order(a.ones, a.ones, b.ones, b.maybe_ones)
  products_keep_order(a.ones, a.maybe_ones, b.ones, b.ones)
  products_keep_order(a.ones, a.maybe_ones, b.maybe_ones, b.maybe_ones)
  products_keep_order(a.maybe_ones, a.maybe_ones, b.ones, b.maybe_ones)

  // So the signed range has the same ends as the unsigned one.
  prove if signed_product_range(a, b) is some((least, greatest)) {
    least == a.ones * b.ones and greatest == a.maybe_ones * b.maybe_ones
  }
}

proof fn bounds_are_unsigned(a: KnownBits) {
  require a.maybe_ones < sign_bit(a.width)

  claim a.signed_min() == a.ones and a.signed_max() == a.maybe_ones and a.ones <= a.maybe_ones
}

// Bounds on every signed product are also bounds on the four that signed_product_range works out.
proof fn product_range_is_tight(a: KnownBits, b: KnownBits, least: Int, greatest: Int) {
  require Int.min_value() <= least, greatest <= Int.max_value()
  require every x: u64, y: u64 {
    if a.allows(x) and b.allows(y) { least <= signed(x, a.width) * signed(y, b.width) <= greatest }
  }

  claim signed_product_range(a, b) is some((low, high)) and least <= low <= high <= greatest

  // The signed bounds are allowed integers, so each of the four is a real product.
  prove least <= a.signed_min() * b.signed_min() <= greatest
  prove least <= a.signed_min() * b.signed_max() <= greatest
  prove least <= a.signed_max() * b.signed_min() <= greatest
  prove least <= a.signed_max() * b.signed_max() <= greatest
}

// A range inside another shares at least as many leading bits.
proof fn inner_range_shares_more(
  width: Width,
  least: Int,
  low: Int,
  high: Int,
  greatest: Int,
  z: u64,
  index: Int,
) {
  require -(1 << (width - 1)) <= least <= low <= high <= greatest < 1 << (width - 1)
  require leading_bits(width, u64.wrap(low), u64.wrap(high)).allows(z), 0 <= index < width
  require wrapped(least, width) >> index == wrapped(greatest, width) >> index

  claim z >> index == wrapped(least, width) >> index

  leading_bits_survive_wrapping(least, greatest, width, index)
  prove low >> index == least >> index and high >> index == least >> index
  leading_bits_survive_wrapping(least, low, width, index)
  prove u64.wrap(low) >> index == u64.wrap(high) >> index
  signed_wraps(low, width)
  leading_bits_are_known(width, u64.wrap(low), u64.wrap(high), z, index)
}

proof fn leading_bits_survive_wrapping(m: Int, n: Int, width: Width, index: Int) {
  require -(1 << (width - 1)) <= m <= n < 1 << (width - 1), 0 <= index < width

  claim (wrapped(m, width) >> index == wrapped(n, width) >> index) == (m >> index == n >> index)

  signed_wraps(m, width)
  signed_wraps(n, width)
}

proof fn leading_bits_are_known(width: Width, low: u64, high: u64, z: u64, index: Int) {
  require leading_bits(width, low, high).allows(z), 0 <= index < width
  require low >> index == high >> index

  claim z >> index == (low & all_ones(width)) >> index

  prove (low ^ high) >> index == 0
  prove filled_down(low ^ high) >> index == 0

  blurred_agrees(width, low, filled_down(low ^ high), z)
  high_bits_agree(z, low & all_ones(width), filled_down(low ^ high), index)
}

proof fn unsigned_bits_are_known(width: Width, low: u64, high: u64, z: u64, index: Int) {
  require leading_bits(width, low, high).allows(z), 0 <= index < width
  require low <= all_ones(width), low >> index == high >> index

  claim z >> index == low >> index

  // A number that fits the width is left alone by its mask.
  prove low & all_ones(width) == low

  leading_bits_are_known(width, low, high, z, index)
}

proof fn ranges_ignore_order(a: KnownBits, b: KnownBits) {
  require a.width == b.width

  claim product_by_ranges(a, b) == product_by_ranges(b, a)

  prove signed_product_range(a, b) == signed_product_range(b, a)
  prove product_by_signed_range(a, b) == product_by_signed_range(b, a)
  prove product_by_unsigned_range(a, b) == product_by_unsigned_range(b, a)
}

proof fn general_products_ignore_order(a: KnownBits, b: KnownBits) {
  require a.width == b.width

  claim general_product(a, b) == general_product(b, a)

  // Both orders put together the same three parts.
  spec (first, second) = (product_by_rows(a, b), product_by_rows(b, a))
  prove a.allows(a.ones) and b.allows(b.ones)
  prove first.allows(a.ones *% b.ones) and second.allows(b.ones *% a.ones)
  prove first.meet(second) == second.meet(first)
  ranges_ignore_order(a, b)
}

// The product of known operands is the only real one, so the ranges allow it, and it agrees with a
// negation if either is -1.
proof fn one_multiplication_is_the_best_product(a: KnownBits, b: KnownBits) {
  require a.width == b.width, a.unknowns() | b.unknowns() == 0

  spec product = exactly(a.width, a.ones *% b.ones)
  claim every x: u64, y: u64 {
    if a.allows(x) and b.allows(y) { product.allows(wrapped(x * y, a.width)) }
  }

  claim every z: u64 {
    if product.allows(z) { product_by_ranges(a, b).allows(z) }
  }

  claim if b.is_minus_one() { product == a.negate() }
  claim if a.is_minus_one() { product == b.negate() }

  prove a.value() == a.ones and b.value() == b.ones
  prove product_by_ranges(a, b).allows(wrapped(a.ones * b.ones, a.width))
  product_wraps(a.ones, b.ones, a.width)
  exactly_allows_just_one(a.width, a.ones *% b.ones)
  known_negation_is_the_product(a, b)
  known_negation_is_the_product(b, a)
}

// Negating allows each product by -1, and knows all that their range does.
proof fn negation_is_the_best_product(a: KnownBits, b: KnownBits) {
  require a.width == b.width, b.is_minus_one()

  claim every x: u64, y: u64 {
    if a.allows(x) and b.allows(y) { a.negate().allows(wrapped(x * y, a.width)) }
  } by {
    prove y == all_ones(a.width)
    minus_one_negates(x, a.width)
    negating_allows(a, x)
  }

  claim every z: u64 {
    if a.negate().allows(z) {
      product_by_ranges(a, b).allows(z) and product_by_ranges(b, a).allows(z)
    }
  } by {
    negation_knows_the_most(a, product_by_ranges(a, b), z)
    negation_knows_the_most(a, product_by_ranges(b, a), z)
  }

  prove b.allows(all_ones(a.width))
  prove every x: u64 {
    if a.allows(x) {
      product_by_ranges(a, b).allows(wrapped(0 - x, a.width))
        and product_by_ranges(b, a).allows(wrapped(0 - x, a.width))
    }
  } by {
    minus_one_negates(x, a.width)
  }
}

proof fn known_negation_is_the_product(a: KnownBits, b: KnownBits) {
  require a.width == b.width, a.unknowns() == 0

  claim if b.is_minus_one() { a.negate() == exactly(a.width, a.ones *% b.ones) }

  minus_one_negates(a.ones, a.width)
  product_wraps(a.ones, b.ones, a.width)
  difference_wraps(0, a.ones, a.width)
  prove a.negate() == exactly(a.width, 0 -% a.ones)
}

proof fn minus_one_negates(x: u64, width: Width) {
  claim wrapped(x * all_ones(width), width) == wrapped(0 - x, width)

  prove all_ones(width) == (1 << width) - 1
}

// Each bit of z comes from a real negation, so a value that allows all of those allows z.
proof fn negation_knows_the_most(a: KnownBits, other: KnownBits, z: u64) {
  require other.width == a.width, a.negate().allows(z)
  require every x: u64 {
    if a.allows(x) { other.allows(wrapped(0 - x, a.width)) }
  }

  claim other.allows(z)

  spec zero = exactly(a.width, 0)
  prove every index in 0..a.width {
    any x: u64 { other.allows(x) and has_bit(x, index) == has_bit(z, index) }
  } by {
    subtract_is_precise(zero, a, z, index)
  }

  allowed_bit_by_bit(other, z)
}
