// Laws which say that an operation knows every bit that's the same in all of its results. `shift`,
// `zero_extend` and `join` claim as much beside their code.
part of knownbits

// An operation is *exact* if each integer z that its answer allows is a real result. Each proof
// names operands that give it.

pub proof fn not_is_exact(a: KnownBits, z: u64) {
  require a.bit_not().allows(z)

  claim any x: u64 { a.allows(x) and complement(x, a.width) == z }

  spec x = complement(z, a.width)
  prove a.allows(x) and complement(x, a.width) == z
}

pub proof fn and_is_exact(a: KnownBits, b: KnownBits, z: u64) {
  require a.width == b.width, a.bit_and(b).allows(z)

  claim any x: u64, y: u64 { a.allows(x) and b.allows(y) and x & y == z }

  spec x = z | a.ones
  spec y = z | b.ones
  prove a.allows(x) and b.allows(y) and x & y == z
}

pub proof fn or_is_exact(a: KnownBits, b: KnownBits, z: u64) {
  require a.width == b.width, a.bit_or(b).allows(z)

  claim any x: u64, y: u64 { a.allows(x) and b.allows(y) and x | y == z }

  spec x = z & ~a.zeros()
  spec y = z & ~b.zeros()
  prove a.allows(x) and b.allows(y) and x | y == z
}

pub proof fn xor_is_exact(a: KnownBits, b: KnownBits, z: u64) {
  require a.width == b.width, a.bit_xor(b).allows(z)

  claim any x: u64, y: u64 { a.allows(x) and b.allows(y) and x ^ y == z }

  spec x = a.ones | ((z ^ b.ones) & a.unknowns())
  spec y = x ^ z
  prove a.allows(x) and b.allows(y) and x ^ y == z
}

pub proof fn truncate_is_exact(a: KnownBits, width: Width, z: u64) {
  require width <= a.width, a.truncate(width).allows(z)

  claim any x: u64 { a.allows(x) and wrapped(x, width) == z }

  spec x = z | a.ones
  sum_wraps(x, 0, width)
  prove a.allows(x) and x & all_ones(width) == z
}

// An operation is *precise* if each bit of such a z, taken alone, is found in a real result. So a
// bit is only unknown if it's zero in one result and one in another.

pub proof fn add_is_precise(a: KnownBits, b: KnownBits, z: u64, index: Int) {
  require a.width == b.width, a.add(b).allows(z), 0 <= index < a.width

  claim any x: u64, y: u64 {
    a.allows(x) and b.allows(y) and has_bit(wrapped(x + y, a.width), index) == has_bit(z, index)
  }

  // If the least sum has the wrong bit, setting an operand's own bit flips it. If both of those are
  // known, the carry isn't, and the greatest sum has the other one.
  spec place = u64(1) << index
  spec (least, greatest) = (a.ones +% b.ones, a.maybe_ones +% b.maybe_ones)
  spec (x, y) = if has_bit(least, index) == has_bit(z, index) {
    (a.ones, b.ones)
  } else if has_bit(a.unknowns(), index) {
    (a.ones | place, b.ones)
  } else if has_bit(b.unknowns(), index) {
    (a.ones, b.ones | place)
  } else {
    (a.maybe_ones, b.maybe_ones)
  }

  setting_flips_the_sum(a.ones, b.ones, index)
  blurred_bit(a.width, least, (least ^ greatest) | a.unknowns() | b.unknowns(), z, index)
  prove a.allows(x) and b.allows(y)
  prove has_bit(x +% y, index) == has_bit(z, index)
}

pub proof fn subtract_is_precise(a: KnownBits, b: KnownBits, z: u64, index: Int) {
  require a.width == b.width, a.subtract(b).allows(z), 0 <= index < a.width

  claim any x: u64, y: u64 {
    a.allows(x) and b.allows(y) and has_bit(wrapped(x - y, a.width), index) == has_bit(z, index)
  }

  // This is the same choice, starting from the least difference.
  spec place = u64(1) << index
  spec (least, greatest) = (a.ones -% b.maybe_ones, a.maybe_ones -% b.ones)
  spec (x, y) = if has_bit(least, index) == has_bit(z, index) {
    (a.ones, b.maybe_ones)
  } else if has_bit(a.unknowns(), index) {
    (a.ones | place, b.maybe_ones)
  } else if has_bit(b.unknowns(), index) {
    (a.ones, b.maybe_ones & ~place)
  } else {
    (a.maybe_ones, b.ones)
  }

  changing_flips_the_difference(a.ones, b.maybe_ones, index)
  blurred_bit(a.width, least, (least ^ greatest) | a.unknowns() | b.unknowns(), z, index)
  prove a.allows(x) and b.allows(y)

  // These operands give z's bit, which wrapping at the width leaves alone.
  prove has_bit(x -% y, index) == has_bit(z, index)
  difference_wraps(x, y, a.width)
}

pub proof fn abs_is_precise(a: KnownBits, z: u64, index: Int) {
  require a.abs().allows(z), 0 <= index < a.width

  claim any x: u64 {
    a.allows(x) and has_bit(absolute(x, a.width), index) == has_bit(z, index)
  }

  match a.bit(a.width - 1) {
    :zero => { absolute_follows_the_sign(z, a.width) }
    :one => { negating_is_precise(a, a, z, index) }
    :unknown => {
      // One side of the join has z's bit, in its greatest integer for a one and its least for a
      // zero.
      spec (kept, negated) = (a.with_sign_cleared(), a.with_sign_set().negate())
      spec (p, q) = if has_bit(z, index) {
        (kept.maybe_ones, negated.maybe_ones)
      } else {
        (kept.ones, negated.ones)
      }

      prove kept.allows(p) and negated.allows(q)
      joined_bit(kept, negated, z, index)

      // p isn't negative, so it's its own absolute value,
      absolute_follows_the_sign(p, a.width)
      sign_splits(a, p)

      // and q's bit comes from negating an integer that is.
      prove every x: u64 {
        if a.with_sign_set().allows(x) { a.allows(x) and has_bit(x, a.width - 1) }
      } by {
        sign_splits(a, x)
      }

      negating_is_precise(a, a.with_sign_set(), q, index)
    }
  }
}

// So an absolute value's sign is known to be zero, unless it may be the most negative integer's.
pub proof fn abs_knows_its_sign(a: KnownBits) {
  spec most_negative = u64(1) << (a.width - 1)
  claim (a.abs().bit(a.width - 1) == :zero) == not a.allows(most_negative)

  prove every x: u64 {
    if a.allows(x) {
      has_bit(absolute(x, a.width), a.width - 1) == (x == most_negative)
    }
  } by {
    only_the_least_stays_negative(x, a.width)
  }

  abs_is_precise(a, a.abs().maybe_ones, a.width - 1)
  sign_splits(a.abs(), absolute(most_negative, a.width))
}

pub proof fn sign_extend_is_precise(a: KnownBits, width: Width, z: u64, index: Int) {
  require width >= a.width, a.sign_extend(width).allows(z), 0 <= index < width

  claim any x: u64 {
    a.allows(x) and has_bit(wrapped(signed(x, a.width), width), index) == has_bit(z, index)
  }

  // A one comes from the greatest integer, and a zero from the least.
  spec x = if has_bit(z, index) { a.maybe_ones } else { a.ones }
  allowed_is_bounded(a, x)
  spec low = u64.wrap(sign_extended(a.ones, a.width))
  spec high = u64.wrap(sign_extended(a.maybe_ones, a.width))
  blurred_bit(width, low, low ^ high, z, index)

  // Both ends copy the same bit of the operand, so a one in the least is a one in the greatest.
  sign_fills_high_bits(a.ones, a.width, index)
  sign_fills_high_bits(a.maybe_ones, a.width, index)
  prove if has_bit(low, index) { has_bit(high, index) }  // So z's bit is in one of them.

  // So x gives z's bit when it's extended to a whole word,
  prove has_bit(u64.wrap(sign_extended(x, a.width)), index) == has_bit(z, index)
  signed_wraps(sign_extended(x, a.width), width)

  // and cutting that down to the width leaves the bit alone.
  mask_keeps_low_bits(u64.wrap(sign_extended(x, a.width)), width, index)
}
