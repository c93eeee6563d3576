// Lemmas about the range of a product, and the leading bits that a range fixes.
part of knownbits

proof fn products_keep_order(x: u64, greater_x: u64, y: u64, greater_y: u64) {
  require x <= greater_x, y <= greater_y

  claim x * y <= greater_x * greater_y
}

proof fn product_is_between(low: Int, n: Int, high: Int, factor: Int) {
  require low <= n <= high

  claim min(low * factor, high * factor) <= n * factor <= max(low * factor, high * factor)
}

// Reading the operands as signed only changes their product by a multiple of 2 to the `width`.
proof fn signs_wrap_away(x: u64, y: u64, width: Width) {
  claim wrapped(signed(x, width) * signed(y, width), width) == wrapped(x * y, width)
}

proof fn range_shares_leading_bits(least: Int, n: Int, greatest: Int) {
  require Int.min_value() <= least <= n <= greatest <= Int.max_value()

  claim agree(u64.wrap(n), u64.wrap(least), filled_down(u64.wrap(least) ^ u64.wrap(greatest)))
}

proof fn signed_range_is_allowed(width: Width, least: Int, n: Int, greatest: Int) {
  require Int.min_value() <= least <= n <= greatest <= Int.max_value()

  claim leading_bits(width, u64.wrap(least), u64.wrap(greatest)).allows(wrapped(n, width))

  range_shares_leading_bits(least, n, greatest)
  signed_wraps(n, width)
}

proof fn unsigned_range_is_allowed(width: Width, least: u64, n: u64, greatest: u64) {
  require least <= n <= greatest

  claim leading_bits(width, least, greatest).allows(wrapped(n, width))

  prove agree(n, least, filled_down(least ^ greatest)) by bits
}

proof fn signed_range_adds_nothing(a: KnownBits, b: KnownBits) {
  require a.width == b.width, (a.maybe_ones | b.maybe_ones) < sign_bit(a.width)

  claim product_by_signed_range(a, b) == product_by_unsigned_range(a, b)
    or product_by_signed_range(a, b) == KnownBits.unknown(a.width)

  bounds_are_unsigned(a)
  bounds_are_unsigned(b)
  products_keep_order(a.ones, a.ones, b.ones, b.maybe_ones)
  products_keep_order(a.ones, a.maybe_ones, b.ones, b.ones)
  products_keep_order(a.ones, a.maybe_ones, b.maybe_ones, b.maybe_ones)
  products_keep_order(a.maybe_ones, a.maybe_ones, b.ones, b.maybe_ones)

  // So the signed range has the same ends as the unsigned one.
  prove if signed_product_range(a, b) is some((least, greatest)) {
    least == a.ones * b.ones and greatest == a.maybe_ones * b.maybe_ones
  }
}

proof fn bounds_are_unsigned(a: KnownBits) {
  require a.maybe_ones < sign_bit(a.width)

  claim a.signed_min() == a.ones and a.signed_max() == a.maybe_ones and a.ones <= a.maybe_ones
}

// Bounds on every signed product are also bounds on the four that signed_product_range works out.
proof fn product_range_is_tight(a: KnownBits, b: KnownBits, least: Int, greatest: Int) {
  require Int.min_value() <= least, greatest <= Int.max_value()
  require every x: u64, y: u64 {
    if a.allows(x) and b.allows(y) { least <= signed(x, a.width) * signed(y, b.width) <= greatest }
  }

  claim signed_product_range(a, b) is some((low, high)) and least <= low <= high <= greatest

  // The signed bounds are allowed integers, so each of the four is a real product.
  prove least <= a.signed_min() * b.signed_min() <= greatest
  prove least <= a.signed_min() * b.signed_max() <= greatest  // It pairs unlike ends.
  prove least <= a.signed_max() * b.signed_min() <= greatest
  prove least <= a.signed_max() * b.signed_max() <= greatest
}

// A range inside another shares at least as many leading bits.
proof fn inner_range_shares_more(
  width: Width,
  least: Int,
  low: Int,
  high: Int,
  greatest: Int,
  z: u64,
  index: Int,
) {
  require -(1 << (width - 1)) <= least <= low <= high <= greatest < 1 << (width - 1)
  require leading_bits(width, u64.wrap(low), u64.wrap(high)).allows(z), 0 <= index < width
  require wrapped(least, width) >> index == wrapped(greatest, width) >> index

  claim z >> index == wrapped(least, width) >> index

  leading_bits_survive_wrapping(least, greatest, width, index)
  prove low >> index == least >> index and high >> index == least >> index
  leading_bits_survive_wrapping(least, low, width, index)
  prove u64.wrap(low) >> index == u64.wrap(high) >> index
  signed_wraps(low, width)
  leading_bits_are_known(width, u64.wrap(low), u64.wrap(high), z, index)
}

proof fn leading_bits_survive_wrapping(m: Int, n: Int, width: Width, index: Int) {
  require -(1 << (width - 1)) <= m <= n < 1 << (width - 1), 0 <= index < width

  claim (wrapped(m, width) >> index == wrapped(n, width) >> index) == (m >> index == n >> index)

  signed_wraps(m, width)
  signed_wraps(n, width)
}

proof fn leading_bits_are_known(width: Width, low: u64, high: u64, z: u64, index: Int) {
  require leading_bits(width, low, high).allows(z), 0 <= index < width
  require low >> index == high >> index

  claim z >> index == (low & all_ones(width)) >> index

  prove (low ^ high) >> index == 0
  prove filled_down(low ^ high) >> index == 0

  blurred_agrees(width, low, filled_down(low ^ high), z)
  high_bits_agree(z, low & all_ones(width), filled_down(low ^ high), index)
}

proof fn unsigned_bits_are_known(width: Width, low: u64, high: u64, z: u64, index: Int) {
  require leading_bits(width, low, high).allows(z), 0 <= index < width
  require low <= all_ones(width), low >> index == high >> index

  claim z >> index == low >> index

  // A number that fits the width is left alone by its mask.
  prove low & all_ones(width) == low

  leading_bits_are_known(width, low, high, z, index)
}
