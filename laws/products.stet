// Laws which say what a product knows, although it may leave other fixed bits unknown.
part of knownbits

// What a product loses doesn't depend on the order of its operands.
pub proof fn products_ignore_order(a: KnownBits, b: KnownBits) {
  require a.width == b.width

  claim a.multiply(b) == b.multiply(a)

  if a.is_minus_one() or b.is_minus_one() {
    prove if a.is_minus_one() and b.is_minus_one() { a == b }
  } else if a.unknowns() | b.unknowns() == 0 {
    prove a.ones *% b.ones == b.ones *% a.ones
    prove a.multiply(b) == exactly(a.width, a.ones *% b.ones)
    prove b.multiply(a) == exactly(a.width, b.ones *% a.ones)
  } else {
    general_products_ignore_order(a, b)
  }
}

// A product doesn't lose the leading bits of its signed range. This takes any bounds on the
// products that fit the width, so it covers the least and the greatest product.
pub proof fn multiply_keeps_leading_bits(
  a: KnownBits,
  b: KnownBits,
  least: Int,
  greatest: Int,
  z: u64,
  index: Int,
) {
  spec width = a.width

  require b.width == width, a.multiply(b).allows(z), 0 <= index < width
  require -(1 << (width - 1)) <= least, greatest < 1 << (width - 1)
  require every x: u64, y: u64 {
    if a.allows(x) and b.allows(y) { least <= signed(x, width) * signed(y, width) <= greatest }
  }

  claim if wrapped(least, width) >> index == wrapped(greatest, width) >> index {
    z >> index == wrapped(least, width) >> index
  }

  product_range_is_tight(a, b, least, greatest)
  if signed_product_range(a, b) is some((low, high)) {
    prove product_by_signed_range(a, b) == leading_bits(width, u64.wrap(low), u64.wrap(high))
    if wrapped(least, width) >> index == wrapped(greatest, width) >> index {
      inner_range_shares_more(width, least, low, high, greatest, z, index)
    }
  }
}

// Nor does it lose the leading bits of its unsigned range, if the greatest product fits the width.
pub proof fn multiply_keeps_unsigned_leading_bits(a: KnownBits, b: KnownBits, z: u64, index: Int) {
  spec least = a.unsigned_min() * b.unsigned_min()
  spec greatest = a.unsigned_max() * b.unsigned_max()

  require a.width == b.width, a.multiply(b).allows(z), 0 <= index < a.width
  require greatest < 1 << a.width

  claim if least >> index == greatest >> index { z >> index == least >> index }

  prove least <= greatest <= all_ones(a.width)
  if least >> index == greatest >> index {
    unsigned_bits_are_known(a.width, u64(least), u64(greatest), z, index)
  }
}

// A product by -1 loses nothing, since it's the same as a difference.
pub proof fn times_minus_one_is_zero_minus(a: KnownBits, minus_one: KnownBits, zero: KnownBits) {
  require minus_one.width == a.width, minus_one.value() == wrapped(-1, a.width)
  require zero.width == a.width, zero.value() == 0

  claim a.multiply(minus_one) == zero.subtract(a)
  claim minus_one.multiply(a) == zero.subtract(a)

  signed_wraps(-1, a.width)
  prove minus_one.is_minus_one()
  prove zero.subtract(a) == a.negate()
}
