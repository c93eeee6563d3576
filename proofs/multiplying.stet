// Lemmas about `multiply`'s three cases. The first two keep the rules of the general one, and that
// one doesn't depend on the order of its operands.
part of knownbits

// The product of known operands is the only real one, so the ranges allow it, and it agrees with a
// negation if either is -1.
proof fn one_multiplication_is_the_best_product(a: KnownBits, b: KnownBits) {
  require a.width == b.width, a.unknowns() | b.unknowns() == 0

  spec product = exactly(a.width, a.ones *% b.ones)
  claim every x: u64, y: u64 {
    if a.allows(x) and b.allows(y) { product.allows(wrapped(x * y, a.width)) }
  }

  claim every z: u64 {
    if product.allows(z) { product_by_ranges(a, b).allows(z) }
  }

  claim if b.is_minus_one() { product == a.negate() }
  claim if a.is_minus_one() { product == b.negate() }

  prove a.value() == a.ones and b.value() == b.ones
  prove product_by_ranges(a, b).allows(wrapped(a.ones * b.ones, a.width))
  product_wraps(a.ones, b.ones, a.width)
  exactly_allows_just_one(a.width, a.ones *% b.ones)
  known_negation_is_the_product(a, b)
  known_negation_is_the_product(b, a)
}

proof fn known_negation_is_the_product(a: KnownBits, b: KnownBits) {
  require a.width == b.width, a.unknowns() == 0

  claim if b.is_minus_one() { a.negate() == exactly(a.width, a.ones *% b.ones) }

  minus_one_negates(a.ones, a.width)
  product_wraps(a.ones, b.ones, a.width)
  difference_wraps(0, a.ones, a.width)
  prove a.negate() == exactly(a.width, 0 -% a.ones)
}

// Negating allows each product by -1, and knows all that their range does.
proof fn negation_is_the_best_product(a: KnownBits, b: KnownBits) {
  require a.width == b.width, b.is_minus_one()

  claim every x: u64, y: u64 {
    if a.allows(x) and b.allows(y) { a.negate().allows(wrapped(x * y, a.width)) }
  } by {
    prove y == all_ones(a.width)
    minus_one_negates(x, a.width)
    negating_allows(a, x)
  }

  claim every z: u64 {
    if a.negate().allows(z) {
      product_by_ranges(a, b).allows(z) and product_by_ranges(b, a).allows(z)
    }
  } by {
    negation_knows_the_most(a, product_by_ranges(a, b), z)
    negation_knows_the_most(a, product_by_ranges(b, a), z)
  }

  prove b.allows(all_ones(a.width))
  prove every x: u64 {
    if a.allows(x) {
      product_by_ranges(a, b).allows(wrapped(0 - x, a.width))
        and product_by_ranges(b, a).allows(wrapped(0 - x, a.width))
    }
  } by {
    minus_one_negates(x, a.width)
  }
}

proof fn ranges_ignore_order(a: KnownBits, b: KnownBits) {
  require a.width == b.width

  claim product_by_ranges(a, b) == product_by_ranges(b, a)

  prove signed_product_range(a, b) == signed_product_range(b, a)
  prove product_by_signed_range(a, b) == product_by_signed_range(b, a)
  prove product_by_unsigned_range(a, b) == product_by_unsigned_range(b, a)
}

proof fn general_products_ignore_order(a: KnownBits, b: KnownBits) {
  require a.width == b.width

  claim general_product(a, b) == general_product(b, a)

  // Both orders put together the same three parts.
  spec (first, second) = (product_by_rows(a, b), product_by_rows(b, a))
  prove a.allows(a.ones) and b.allows(b.ones)
  prove first.allows(a.ones *% b.ones) and second.allows(b.ones *% a.ones)
  prove first.meet(second) == second.meet(first)
  ranges_ignore_order(a, b)
}
