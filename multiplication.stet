// Wrapping multiplication. It may leave a bit unknown that's the same in every product.
part of knownbits

pub fn KnownBits.multiply(self, other: KnownBits) -> KnownBits {
  require @width == other.width

  claim result.width == @width
  claim every x: u64, y: u64 {
    if @allows(x) and other.allows(y) { result.allows(wrapped(x * y, @width)) }
  }

  claim if @unknowns() | other.unknowns() == 0 { result.unknowns() == 0 }

  // precision.stet says what these mean for a caller.
  claim if other.is_minus_one() { result == @negate() }
  claim if @is_minus_one() { result == other.negate() }
  claim every z: u64 {
    if result.allows(z) { @range_multiply(other).allows(z) }
  }

  // Constants need only one multiplication, and would otherwise take several times as long.
  if @unknowns() | other.unknowns() == 0 {
    prove @value() == @ones and other.value() == other.ones
    prove @range_multiply(other).allows(wrapped(@ones * other.ones, @width))
    proof product_wraps(@ones, other.ones, @width)
    proof nothing_blurred(@width, @ones *% other.ones)
    proof known_negation_is_the_product(self, other)
    proof known_negation_is_the_product(other, self)
    return exactly(@width, @ones *% other.ones)
  }

  // A product by -1 is a negation, which knows every fixed bit.
  if other.is_minus_one() {
    proof negation_is_the_best_product(self, other)
    return @negate()
  }

  if @is_minus_one() {
    proof negation_is_the_best_product(other, self)
    return other.negate()
  }

  @general_multiply(other)
}

fn KnownBits.is_minus_one(self) -> Bool { @ones == all_ones(@width) }

// Long multiplication loses different bits in each order, and often loses the leading bits, which
// the range of the products keeps. So this puts together what all three know.
fn KnownBits.general_multiply(self, other: KnownBits) -> KnownBits {
  require @width == other.width

  claim result.width == @width
  claim every x: u64, y: u64 {
    if @allows(x) and other.allows(y) { result.allows(wrapped(x * y, @width)) }
  }

  claim every z: u64 {
    if result.allows(z) { @range_multiply(other).allows(z) }
  }

  // The operands' known ones give one real product, so the three parts never contradict each other.
  prove @allows(@ones) and other.allows(other.ones)

  total = @long_multiply(other).meet(other.long_multiply(self))
  answer = total.truncate(@width)
  prove every x: u64, y: u64 {
    if @allows(x) and other.allows(y) { answer.allows(wrapped(x * y, @width)) }
  } by {
    prove total.allows(x *% y)
  }

  answer.meet(@range_multiply(other))
}

// Returns the leading bits that the range of the products fixes. A product may fit the width as
// unsigned and overflow as signed, or the other way around, so this reads the operands both ways.
fn KnownBits.range_multiply(self, other: KnownBits) -> KnownBits {
  require @width == other.width

  claim result.width == @width
  claim every x: u64, y: u64 {
    if @allows(x) and other.allows(y) { result.allows(wrapped(x * y, @width)) }
  }

  claim every z: u64 {
    if result.allows(z) {
      @signed_leading_bits(other).allows(z) and @unsigned_leading_bits(other).allows(z)
    }
  }

  // If neither operand can be negative, the signed range is the same one, and would only take time.
  if (@maybe_ones | other.maybe_ones) < sign_bit(@width) {
    proof signed_range_adds_nothing(self, other)
    return @unsigned_leading_bits(other)
  }

  prove @allows(@ones) and other.allows(other.ones)
  @signed_leading_bits(other).meet(@unsigned_leading_bits(other))
}

// Returns the leading bits that the least and the greatest unsigned product share, or no bits if a
// product can overflow.
fn KnownBits.unsigned_leading_bits(self, other: KnownBits) -> KnownBits {
  claim result.width == @width
  claim every x: u64, y: u64 {
    if @allows(x) and other.allows(y) { result.allows(wrapped(x * y, @width)) }
  }

  greatest = @maybe_ones.checked_mul(other.maybe_ones) else return KnownBits.unknown(@width)
  if greatest > all_ones(@width) { return KnownBits.unknown(@width) }
  proof products_keep_order(@ones, @maybe_ones, other.ones, other.maybe_ones)
  least = @ones * other.ones
  answer = leading_bits(@width, least, greatest)
  prove every x: u64, y: u64 {
    if @allows(x) and other.allows(y) { answer.allows(wrapped(x * y, @width)) }
  } by {
    parts_are_allowed(self, x)
    parts_are_allowed(other, y)
    products_keep_order(@ones, x, other.ones, y)
    products_keep_order(x, @maybe_ones, y, other.maybe_ones)
    unsigned_range_is_allowed(@width, least, x * y, greatest)
  }

  answer
}

// Does the same for the signed products.
fn KnownBits.signed_leading_bits(self, other: KnownBits) -> KnownBits {
  require @width == other.width

  claim result.width == @width
  claim every x: u64, y: u64 {
    if @allows(x) and other.allows(y) { result.allows(wrapped(x * y, @width)) }
  }

  (least, greatest) = @product_range(other) else return KnownBits.unknown(@width)
  highest = Int(all_ones(@width) >> 1)
  if least < -highest - 1 or greatest > highest { return KnownBits.unknown(@width) }
  answer = leading_bits(@width, u64.wrap(least), u64.wrap(greatest))
  prove every x: u64, y: u64 {
    if @allows(x) and other.allows(y) { answer.allows(wrapped(x * y, @width)) }
  } by {
    // The answer allows the signed product, which wraps to the same bits as the unsigned one.
    signed_range_is_allowed(@width, least, signed(x, @width) * signed(y, @width), greatest)
    signs_wrap_away(x, y, @width)
  }

  answer
}

// Returns the least and the greatest signed product, or none if one doesn't fit an Int. Each comes
// from an end of both operands' ranges.
fn KnownBits.product_range(self, other: KnownBits) -> (Int, Int)? {
  claim if result is some((least, greatest)) {
    every x: u64, y: u64 {
      if @allows(x) and other.allows(y) {
        least <= signed(x, @width) * signed(y, other.width) <= greatest
      }
    }
  }

  a = try @signed_min().checked_mul(other.signed_min())
  b = try @signed_min().checked_mul(other.signed_max())
  c = try @signed_max().checked_mul(other.signed_min())
  d = try @signed_max().checked_mul(other.signed_max())
  (least, greatest) = (min(min(a, b), min(c, d)), max(max(a, b), max(c, d)))
  prove every x: u64, y: u64 {
    if @allows(x) and other.allows(y) {
      least <= signed(x, @width) * signed(y, other.width) <= greatest
    }
  } by {
    spec (m, n) = (signed(x, @width), signed(y, other.width))
    product_is_between(other.signed_min(), n, other.signed_max(), @signed_min())
    product_is_between(other.signed_min(), n, other.signed_max(), @signed_max())
    product_is_between(@signed_min(), m, @signed_max(), n)
  }

  (least, greatest)
}

// Returns the leading bits that two words share, as does every integer between them.
fn leading_bits(width: Width, least: u64, greatest: u64) -> KnownBits {
  blurred(width, least, filled_down(least ^ greatest))
}

// Write x as the known ones of self plus the rest of x, and y in the same way. Then
//     x * y = (ones of x) * (ones of y) + (ones of y) * (rest of x) + x * (rest of y)
// The first part is exact, and the others take one step for each unknown bit.
fn KnownBits.long_multiply(self, other: KnownBits) -> KnownBits {
  claim result.width == 64
  claim every x: u64, y: u64 {
    if @allows(x) and other.allows(y) { result.allows(x *% y) }
  }

  // The low bits of a product don't depend on the width, so this works on whole words.
  known_part = exactly(64, @ones *% other.ones)
  middle = known_part.add_product(exactly(64, other.ones), @unknowns())
  total = middle.add_product(KnownBits { ..self, width: 64 }, other.unknowns())
  prove every x: u64, y: u64 {
    if @allows(x) and other.allows(y) { total.allows(x *% y) }
  } by {
    spec first = @ones *% other.ones
    spec second = first +% (other.ones *% (x & ~@ones))
    parts_are_allowed(self, x)
    parts_are_allowed(other, y)
    prove known_part.allows(first) and exactly(64, other.ones).allows(other.ones)
    prove middle.allows(second)

    // The total allows the sum of the three parts, which is the product.
    prove total.allows(second +% (x *% (y & ~other.ones)))
    product_splits(@ones, x, other.ones, y)
  }

  total
}

// Adds `factor` times a number that may have any of the bits in `choices`, by long multiplication.
// Joining at each step, and not adding "the row or zero", keeps track of a row's bits arriving
// together.
fn KnownBits.add_product(self, factor: KnownBits, choices: u64) -> KnownBits {
  require @width == 64

  claim result.width == 64
  claim every start: u64, x: u64, y: u64 {
    if @allows(start) and factor.allows(x) and y & ~choices == 0 {
      result.allows(start +% (x *% y))
    }
  }

  claim if choices == 0 { result == self }

  var total = self, rest = choices
  while rest != 0 {
    decreases rest
    invariant every start: u64, x: u64, y: u64 {
      if @allows(start) and factor.allows(x) and y & ~choices == 0 {
        total.allows(start +% (x *% (y & ~rest)))
      }
    }

    place = rest.trailing_zeros()
    row = KnownBits {
      width: 64,
      ones: factor.ones <<% place,
      maybe_ones: factor.maybe_ones <<% place,
    }

    sum = total.add(row)
    next = total.join(sum)
    next_rest = rest & (rest - 1)
    prove every start: u64, x: u64, y: u64 {
      if @allows(start) and factor.allows(x) and y & ~choices == 0 {
        next.allows(start +% (x *% (y & ~next_rest)))
      }
    } by {
      prove row.allows(x <<% place)
      one_row(start, x, y, rest)
    }

    total = next
    rest = next_rest
  }

  total
}
