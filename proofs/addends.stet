// Lemmas that take what carries.stet shows about whole words to values of any width.
part of knownbits

spec fn adds_up(sum: KnownBits, x: u64, y: u64) -> Bool { sum.allows(wrapped(x + y, sum.width)) }

spec fn is_addend(b: KnownBits, sum: KnownBits, x: u64) -> Bool {
  any y: u64 { b.allows(y) and adds_up(sum, x, y) }
}

// Cutting a word down to the width changes nothing that the masks can see.
proof fn masks_see_low_bits(a: KnownBits, x: u64) {
  claim is_consistent(a.masks()) by bits
  claim a.allows(x & all_ones(a.width)) == matches(a.masks(), x) by bits
  claim if a.allows(x) { matches(a.masks(), x) } by bits
}

proof fn low_bits_add_up(x: u64, y: u64, width: Width) {
  spec mask = all_ones(width)
  claim ((x & mask) +% (y & mask)) & mask == (x +% y) & mask by bits
}

proof fn words_give_an_example(
  a: KnownBits,
  b: KnownBits,
  sum: KnownBits,
  x: u64,
  y: u64,
  index: Int,
) {
  require a.width == b.width, a.width == sum.width, 0 <= index < a.width
  require matches(a.masks(), x), matches(b.masks(), y), matches(sum.masks(), x +% y)

  claim has_example(a, n => is_addend(b, sum, n), index, has_bit(x, index))

  spec (p, q) = (x & all_ones(a.width), y & all_ones(a.width))
  masks_see_low_bits(a, x)
  masks_see_low_bits(b, y)
  masks_see_low_bits(sum, x +% y)
  low_bits_add_up(x, y, a.width)
  sum_wraps(p, q, a.width)
  mask_keeps_low_bits(x, a.width, index)
}

proof fn one_agrees(p: u64, q: u64, wish: u64, index: Int) {
  require (p ^ wish) & (q ^ wish) == 0, 0 <= index < 64

  claim has_bit(p, index) == has_bit(wish, index) or has_bit(q, index) == has_bit(wish, index)
}

proof fn addend_has_example(a: KnownBits, b: KnownBits, sum: KnownBits, z: u64, index: Int) {
  require a.width == b.width, a.width == sum.width, 0 <= index < a.width
  require permits(a.as_addend(b, sum), z)

  claim has_example(a, x => is_addend(b, sum, x), index, has_bit(z, index))

  spec (p, q, total) = (a.masks(), b.masks(), sum.masks())
  spec known = known_carries(p, q, total)
  masks_see_low_bits(a, z)
  masks_see_low_bits(b, z)
  masks_see_low_bits(sum, z)
  known_carries_keep_rules(p, q, total)
  an_end_grants_the_wish(p, q, total, known, z)

  spec with_least = chosen_left(p, q, total, known.ones, z)
  one_agrees(with_least, chosen_left(p, q, total, ~known.zeros, z), z, index)
  spec carries = if has_bit(with_least, index) == has_bit(z, index) {
    known.ones
  } else {
    ~known.zeros
  }

  spec x = chosen_left(p, q, total, carries, z)
  spec y = chosen_right(p, q, total, carries, x)
  ends_keep_rules(known, settled_carries(p, q, total), any_vote(p, q, total), carries)
  chosen_operands_fit(p, q, total, carries, z)
  good_columns_add_up(p, q, total, carries, x, y)
  words_give_an_example(a, b, sum, x, y, index)
}

proof fn addend_is_kept(a: KnownBits, b: KnownBits, sum: KnownBits, x: u64, y: u64) {
  require a.allows(x), b.allows(y), adds_up(sum, x, y)

  claim permits(a.as_addend(b, sum), x)

  sum_wraps(x, y, sum.width)
  masks_see_low_bits(sum, x +% y)
  real_sum_matches(a.masks(), b.masks(), sum.masks(), x, y)
}

proof fn addend_is_best(a: KnownBits, b: KnownBits, sum: KnownBits) {
  require a.width == b.width, a.width == sum.width

  claim is_best(a.as_addend(b, sum), a, x => is_addend(b, sum, x))

  prove every x: u64, y: u64 {
    if a.allows(x) and b.allows(y) and adds_up(sum, x, y) { permits(a.as_addend(b, sum), x) }
  } by {
    addend_is_kept(a, b, sum, x, y)
  }

  prove every z: u64, index: Int {
    if permits(a.as_addend(b, sum), z) and 0 <= index < a.width {
      has_example(a, x => is_addend(b, sum, x), index, has_bit(z, index))
    }
  } by {
    addend_has_example(a, b, sum, z, index)
  }
}

proof fn difference_is_a_sum(a: KnownBits, output: KnownBits, x: u64, y: u64) {
  require a.width == output.width

  spec mask = all_ones(a.width)
  claim output.allows(wrapped(x - y, a.width)) == adds_up(output.bit_not(), x ^ mask, y)

  difference_wraps(x, y, a.width)
  sum_wraps(x ^ mask, y, a.width)
  prove ((x ^ mask) +% y) & mask == ((x -% y) & mask) ^ mask by bits
  not_is_a_flip(output)
  flipped_allows(output, mask, (x -% y) & mask)
}
