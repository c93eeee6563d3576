// Lemmas which show that a best answer is still the best once the same bits are flipped in the
// operand, the fact and the answer.
part of knownbits

spec fn flipped(a: KnownBits, mask: u64) -> KnownBits {
  blurred(a.width, a.ones ^ mask, a.unknowns())
}

spec fn flipped_answer(answer: KnownBits?, mask: u64) -> KnownBits? {
  if answer is some(known) { flipped(known, mask) } else { none }
}

proof fn flipped_allows(a: KnownBits, mask: u64, x: u64) {
  require mask <= all_ones(a.width)

  claim flipped(a, mask).allows(x ^ mask) == a.allows(x) by bits
  claim flipped(a, mask).allows(x) == a.allows(x ^ mask) by bits
  claim (x ^ mask) ^ mask == x
}

proof fn not_is_a_flip(a: KnownBits) { claim a.bit_not() == flipped(a, all_ones(a.width)) by bits }

proof fn no_flip(a: KnownBits) { claim flipped(a, 0) == a by bits }

proof fn flipped_is_best(
  answer: KnownBits?,
  a: KnownBits,
  mask: u64,
  given: fn(u64) -> Bool,
  fact: fn(u64) -> Bool,
) {
  require mask <= all_ones(a.width), is_best(answer, flipped(a, mask), given)
  require every x: u64 {
    if a.allows(x) { fact(x) == given(x ^ mask) }
  }

  claim is_best(flipped_answer(answer, mask), a, fact)

  prove every x: u64 {
    if a.allows(x) and fact(x) { permits(flipped_answer(answer, mask), x) }
  } by {
    flipped_allows(a, mask, x)
    if answer is some(known) { flipped_allows(known, mask, x) }
  }

  if answer is some(known) {
    prove every z: u64, index: Int {
      if flipped(known, mask).allows(z) and 0 <= index < a.width {
        has_example(a, fact, index, has_bit(z, index))
      }
    } by {
      flipped_allows(known, mask, z)
      prove has_example(flipped(a, mask), given, index, has_bit(z ^ mask, index))
      prove every x: u64 {
        if flipped(a, mask).allows(x)
            and given(x)
            and has_bit(x, index) == has_bit(z ^ mask, index) {
          has_example(a, fact, index, has_bit(z, index))
        }
      } by {
        flipped_allows(a, mask, x)
      }
    }
  }
}

proof fn flipped_are_best(
  answer: (KnownBits, KnownBits)?,
  a: KnownBits,
  b: KnownBits,
  a_mask: u64,
  b_mask: u64,
  given: fn(u64, u64) -> Bool,
  fact: fn(u64, u64) -> Bool,
) {
  spec (p, q) = (flipped(a, a_mask), flipped(b, b_mask))

  require a_mask <= all_ones(a.width), b_mask <= all_ones(b.width), are_best(answer, p, q, given)
  require every x: u64, y: u64 {
    if a.allows(x) and b.allows(y) { fact(x, y) == given(x ^ a_mask, y ^ b_mask) }
  }

  spec (left, right) =
    (flipped_answer(left_of(answer), a_mask), flipped_answer(right_of(answer), b_mask))
  claim are_best(both(left, right), a, b, fact)

  prove every x: u64, y: u64 {
    if a.allows(x) and b.allows(y) and fact(x, y) {
      fits_left(q, given, x ^ a_mask) and fits_right(p, given, y ^ b_mask)
    }
  } by {
    flipped_allows(a, a_mask, x)
    flipped_allows(b, b_mask, y)
    are_partners(p, q, given, x ^ a_mask, y ^ b_mask)
  }

  prove every x: u64, y: u64 {
    if a.allows(x) and q.allows(y) and given(x ^ a_mask, y) { fits_left(b, fact, x) }
  } by {
    flipped_allows(b, b_mask, y)
    are_partners(a, b, fact, x, y ^ b_mask)
  }

  prove every x: u64, y: u64 {
    if p.allows(x) and b.allows(y) and given(x, y ^ b_mask) { fits_right(a, fact, y) }
  } by {
    flipped_allows(a, a_mask, x)
    are_partners(a, b, fact, x ^ a_mask, y)
  }

  flipped_is_best(
    left_of(answer),
    a,
    a_mask,
    x => fits_left(q, given, x),
    x => fits_left(b, fact, x),
  )
  flipped_is_best(
    right_of(answer),
    b,
    b_mask,
    y => fits_right(p, given, y),
    y => fits_right(a, fact, y),
  )
}
