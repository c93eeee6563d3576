// Wrapping multiplication. It may leave a bit unknown that's the same in every product.
//
// `multiply` takes the first of three cases that applies:
// 1. Known operands need just one machine multiplication, which is only for speed.
// 2. A product by -1 is a negation, which knows every fixed bit.
// 3. `general_product` puts together two estimates, each of which allows every real product.
//    - `product_by_rows` is long multiplication, which does best on the low bits. It loses
//      different bits in each order, so it's run both ways, and then order doesn't matter.
//    - `product_by_ranges` keeps the leading bits of a product that can't overflow, as signed or as
//      unsigned. Long multiplication often loses those.
//
// The first two cases know every fixed bit, so they keep the rules of the third as well.
part of knownbits

pub fn KnownBits.multiply(self, other: KnownBits) -> KnownBits {
  require @width == other.width

  claim result.width == @width
  claim every x: u64, y: u64 {
    if @allows(x) and other.allows(y) { result.allows(wrapped(x * y, @width)) }
  }

  claim if @unknowns() | other.unknowns() == 0 { result.unknowns() == 0 }

  // laws/products.stet says what these mean for a caller.
  claim if other.is_minus_one() { result == @negate() }
  claim if @is_minus_one() { result == other.negate() }
  claim every z: u64 {
    if result.allows(z) { product_by_ranges(self, other).allows(z) }
  }

  if @unknowns() | other.unknowns() == 0 {
    proof one_multiplication_is_the_best_product(self, other)
    exactly(@width, @ones *% other.ones)
  } else if other.is_minus_one() {
    proof negation_is_the_best_product(self, other)
    @negate()
  } else if @is_minus_one() {
    proof negation_is_the_best_product(other, self)
    other.negate()
  } else {
    general_product(self, other)
  }
}

fn KnownBits.is_minus_one(self) -> Bool { @ones == all_ones(@width) }

// Returns all that's known from long multiplication in both orders, and from the ranges.
fn general_product(a: KnownBits, b: KnownBits) -> KnownBits {
  require a.width == b.width

  claim result.width == a.width
  claim every x: u64, y: u64 {
    if a.allows(x) and b.allows(y) { result.allows(wrapped(x * y, a.width)) }
  }

  claim every z: u64 {
    if result.allows(z) { product_by_ranges(a, b).allows(z) }
  }

  // The operands' known ones give one real product, so the three parts never contradict each other.
  prove a.allows(a.ones) and b.allows(b.ones)

  total = product_by_rows(a, b).meet(product_by_rows(b, a))
  answer = total.truncate(a.width)
  prove every x: u64, y: u64 {
    if a.allows(x) and b.allows(y) { answer.allows(wrapped(x * y, a.width)) }
  } by {
    prove total.allows(x *% y)
  }

  answer.meet(product_by_ranges(a, b))
}

// Returns what long multiplication knows of the 64-bit product. Write x as a's known ones plus the
// rest of x, and y in the same way. Then
//     x * y = (ones of x) * (ones of y) + (ones of y) * (rest of x) + x * (rest of y)
// The first part is exact, and the others take one step for each unknown bit.
fn product_by_rows(a: KnownBits, b: KnownBits) -> KnownBits {
  claim result.width == 64
  claim every x: u64, y: u64 {
    if a.allows(x) and b.allows(y) { result.allows(x *% y) }
  }

  // The low bits of a product don't depend on the width, so this works on whole words.
  known_part = exactly(64, a.ones *% b.ones)
  middle = known_part.add_product(exactly(64, b.ones), a.unknowns())
  total = middle.add_product(KnownBits { ..a, width: 64 }, b.unknowns())
  prove every x: u64, y: u64 {
    if a.allows(x) and b.allows(y) { total.allows(x *% y) }
  } by {
    spec first = a.ones *% b.ones
    spec second = first +% (b.ones *% (x & ~a.ones))
    allowed_is_bounded(a, x)
    allowed_is_bounded(b, y)
    prove known_part.allows(first) and exactly(64, b.ones).allows(b.ones)
    prove middle.allows(second)

    // The total allows the sum of the three parts, which is the product.
    prove total.allows(second +% (x *% (y & ~b.ones)))
    product_splits(a.ones, x, b.ones, y)
  }

  total
}

// Adds `factor` times a number that may have any of the bits in `choices`, by long multiplication.
// Joining at each step, and not adding "the row or zero", keeps track of a row's bits arriving
// together.
fn KnownBits.add_product(self, factor: KnownBits, choices: u64) -> KnownBits {
  require @width == 64

  claim result.width == 64
  claim every start: u64, x: u64, y: u64 {
    if @allows(start) and factor.allows(x) and y & ~choices == 0 {
      result.allows(start +% (x *% y))
    }
  }

  claim if choices == 0 { result == self }

  var total = self, rest = choices
  while rest != 0 {
    decreases rest
    invariant every start: u64, x: u64, y: u64 {
      if @allows(start) and factor.allows(x) and y & ~choices == 0 {
        total.allows(start +% (x *% (y & ~rest)))
      }
    }

    place = rest.trailing_zeros()
    row = KnownBits {
      width: 64,
      ones: factor.ones <<% place,
      maybe_ones: factor.maybe_ones <<% place,
    }

    sum = total.add(row)
    next = total.join(sum)
    next_rest = rest & (rest - 1)
    prove every start: u64, x: u64, y: u64 {
      if @allows(start) and factor.allows(x) and y & ~choices == 0 {
        next.allows(start +% (x *% (y & ~next_rest)))
      }
    } by {
      prove row.allows(x <<% place)
      one_row(start, x, y, rest)
    }

    total = next
    rest = next_rest
  }

  total
}

// Returns the leading bits that the range of the products fixes. A product may fit the width as
// unsigned and overflow as signed, or the other way around, so this reads the operands both ways.
fn product_by_ranges(a: KnownBits, b: KnownBits) -> KnownBits {
  require a.width == b.width

  claim result.width == a.width
  claim every x: u64, y: u64 {
    if a.allows(x) and b.allows(y) { result.allows(wrapped(x * y, a.width)) }
  }

  claim every z: u64 {
    if result.allows(z) {
      product_by_signed_range(a, b).allows(z) and product_by_unsigned_range(a, b).allows(z)
    }
  }

  // If neither operand can be negative, the signed range is the same one, and would only take time.
  if (a.maybe_ones | b.maybe_ones) < sign_bit(a.width) {
    proof signed_range_adds_nothing(a, b)
    return product_by_unsigned_range(a, b)
  }

  prove a.allows(a.ones) and b.allows(b.ones)
  product_by_signed_range(a, b).meet(product_by_unsigned_range(a, b))
}

// Returns the leading bits that the least and the greatest unsigned product share, or no bits if a
// product can overflow.
fn product_by_unsigned_range(a: KnownBits, b: KnownBits) -> KnownBits {
  claim result.width == a.width
  claim every x: u64, y: u64 {
    if a.allows(x) and b.allows(y) { result.allows(wrapped(x * y, a.width)) }
  }

  greatest = a.maybe_ones.checked_mul(b.maybe_ones) else return KnownBits.unknown(a.width)
  if greatest > all_ones(a.width) { return KnownBits.unknown(a.width) }
  proof products_keep_order(a.ones, a.maybe_ones, b.ones, b.maybe_ones)
  least = a.ones * b.ones
  answer = leading_bits(a.width, least, greatest)
  prove every x: u64, y: u64 {
    if a.allows(x) and b.allows(y) { answer.allows(wrapped(x * y, a.width)) }
  } by {
    allowed_is_bounded(a, x)
    allowed_is_bounded(b, y)
    products_keep_order(a.ones, x, b.ones, y)
    products_keep_order(x, a.maybe_ones, y, b.maybe_ones)
    unsigned_range_is_allowed(a.width, least, x * y, greatest)
  }

  answer
}

// Does the same for the signed products.
fn product_by_signed_range(a: KnownBits, b: KnownBits) -> KnownBits {
  require a.width == b.width

  claim result.width == a.width
  claim every x: u64, y: u64 {
    if a.allows(x) and b.allows(y) { result.allows(wrapped(x * y, a.width)) }
  }

  (least, greatest) = signed_product_range(a, b) else return KnownBits.unknown(a.width)
  highest = Int(all_ones(a.width) >> 1)
  if least < -highest - 1 or greatest > highest { return KnownBits.unknown(a.width) }
  answer = leading_bits(a.width, u64.wrap(least), u64.wrap(greatest))
  prove every x: u64, y: u64 {
    if a.allows(x) and b.allows(y) { answer.allows(wrapped(x * y, a.width)) }
  } by {
    // The answer allows the signed product, which wraps to the same bits as the unsigned one.
    signed_range_is_allowed(a.width, least, signed(x, a.width) * signed(y, a.width), greatest)
    signs_wrap_away(x, y, a.width)
  }

  answer
}

// Returns the least and the greatest signed product, or none if one doesn't fit an Int. Each comes
// from an end of both operands' ranges.
fn signed_product_range(a: KnownBits, b: KnownBits) -> (Int, Int)? {
  claim if result is some((least, greatest)) {
    every x: u64, y: u64 {
      if a.allows(x) and b.allows(y) {
        least <= signed(x, a.width) * signed(y, b.width) <= greatest
      }
    }
  }

  p = try a.signed_min().checked_mul(b.signed_min())
  q = try a.signed_min().checked_mul(b.signed_max())
  r = try a.signed_max().checked_mul(b.signed_min())
  s = try a.signed_max().checked_mul(b.signed_max())
  (least, greatest) = (min(min(p, q), min(r, s)), max(max(p, q), max(r, s)))
  prove every x: u64, y: u64 {
    if a.allows(x) and b.allows(y) { least <= signed(x, a.width) * signed(y, b.width) <= greatest }
  } by {
    spec (m, n) = (signed(x, a.width), signed(y, b.width))
    product_is_between(b.signed_min(), n, b.signed_max(), a.signed_min())
    product_is_between(b.signed_min(), n, b.signed_max(), a.signed_max())
    product_is_between(a.signed_min(), m, a.signed_max(), n)
  }

  (least, greatest)
}

// Returns the leading bits that two words share, as does every integer between them.
fn leading_bits(width: Width, least: u64, greatest: u64) -> KnownBits {
  blurred(width, least, filled_down(least ^ greatest))
}
