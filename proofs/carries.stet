// Lemmas about working backward through a sum. The carries that can really happen are just those
// that keep each column's rules. Among them are a least and a greatest, which known_carries finds,
// and between them those two give each bit of an operand every digit that it can have.
part of knownbits

spec fn matches(masks: Masks, x: u64) -> Bool { has_bits(x, masks.zeros, masks.ones) }

spec fn is_consistent(masks: Masks) -> Bool { masks.zeros & masks.ones == 0 }

spec fn carries_of(x: u64, y: u64) -> u64 { (x +% y) ^ x ^ y }

spec fn just(x: u64) -> Masks { Masks { zeros: ~x, ones: x } }

// Whether `word` has all of `bits`, and can't spread any further.
spec fn is_spread(word: u64, bits: u64, up: u64, down: u64) -> Bool {
  (bits | ((word & up) <<% 1) | ((word >> 1) & down)) & ~word == 0
}

// Whether no column has anything to add to what's known of the carries.
spec fn keeps_rules(carries: Masks, a: Masks, b: Masks, sum: Masks) -> Bool {
  (settled, votes) = (settled_carries(a, b, sum), any_vote(a, b, sum))
  is_spread(carries.zeros, settled.zeros, votes.zeros, votes.ones)
    and is_spread(carries.ones, settled.ones, votes.ones, votes.zeros)
}

// The columns in which x, y and the carries add up, and agree with what's known.
spec fn good_columns(a: Masks, b: Masks, sum: Masks, carries: u64, x: u64, y: u64) -> u64 {
  wrong_carries = ((majority(x, y, carries) <<% 1) ^ carries) >> 1
  ~(wrong_bits(a, x) | wrong_bits(b, y) | wrong_bits(sum, x ^ y ^ carries) | wrong_carries)
}

spec fn wrong_bits(masks: Masks, x: u64) -> u64 { (x & masks.zeros) | (~x & masks.ones) }

// A left operand that gives these carries, and has the bits of `wish` wherever it can.
spec fn chosen_left(a: Masks, b: Masks, sum: Masks, carries: u64, wish: u64) -> u64 {
  wish
    ^ ~(good_columns(a, b, sum, carries, wish, 0) | good_columns(a, b, sum, carries, wish, ~u64(0)))
}

spec fn chosen_right(a: Masks, b: Masks, sum: Masks, carries: u64, x: u64) -> u64 {
  good_columns(a, b, sum, carries, x, ~u64(0))
}

proof fn spread_is_spread(bits: u64, up: u64, down: u64) {
  claim is_spread(spread(bits, up, down), bits, up, down) by bits
}

proof fn spread_is_least(word: u64, bits: u64, up: u64, down: u64) {
  require is_spread(word, bits, up, down)

  claim spread(bits, up, down) & ~word == 0

  spread_up_is_least(word, bits, up)
  steps_down_are_least(word, spread_down(bits, down), bits, down)
}

proof fn spread_up_is_least(word: u64, bits: u64, links: u64) {
  require (bits | ((word & links) <<% 1)) & ~word == 0

  claim spread_up(bits, links) & ~word == 0 by bits
}

proof fn steps_down_are_least(word: u64, spreading: u64, bits: u64, links: u64) {
  require spreading == bits | ((spreading >> 1) & links)
  require (bits | ((word >> 1) & links)) & ~word == 0

  claim spreading & ~word == 0 by bits
}

proof fn real_carries_keep_rules(a: Masks, b: Masks, sum: Masks, x: u64, y: u64, carries: u64) {
  require carries == majority(x, y, carries) <<% 1
  require matches(a, x), matches(b, y), matches(sum, x ^ y ^ carries)

  claim keeps_rules(just(carries), a, b, sum) by bits
}

proof fn real_addend_matches(b: Masks, sum: Masks, known: Masks, x: u64, y: u64, carries: u64) {
  require carries == majority(x, y, carries) <<% 1
  require matches(b, y), matches(sum, x ^ y ^ carries), matches(known, carries)

  claim matches(known_addend(b, sum, known), x) by bits
}

proof fn real_sum_matches(a: Masks, b: Masks, sum: Masks, x: u64, y: u64) {
  require matches(a, x), matches(b, y), matches(sum, x +% y)

  spec known = known_carries(a, b, sum)
  claim is_consistent(known) and matches(known_addend(b, sum, known), x)

  spec (carries, settled, votes) =
    (carries_of(x, y), settled_carries(a, b, sum), any_vote(a, b, sum))
  real_carries_keep_rules(a, b, sum, x, y, carries)
  spread_is_least(~carries, settled.zeros, votes.zeros, votes.ones)
  spread_is_least(carries, settled.ones, votes.ones, votes.zeros)
  real_addend_matches(b, sum, known, x, y, carries)
}

proof fn ends_keep_rules(known: Masks, settled: Masks, votes: Masks, carries: u64) {
  require is_consistent(known), carries == known.ones or carries == ~known.zeros
  require is_spread(known.zeros, settled.zeros, votes.zeros, votes.ones)
  require is_spread(known.ones, settled.ones, votes.ones, votes.zeros)

  claim is_spread(~carries, settled.zeros, votes.zeros, votes.ones) by bits
  claim is_spread(carries, settled.ones, votes.ones, votes.zeros) by bits
}

proof fn chosen_operands_fit(a: Masks, b: Masks, sum: Masks, carries: u64, wish: u64) {
  require is_consistent(a), is_consistent(b), is_consistent(sum)
  require keeps_rules(just(carries), a, b, sum)

  spec x = chosen_left(a, b, sum, carries, wish)
  spec y = chosen_right(a, b, sum, carries, x)
  claim good_columns(a, b, sum, carries, x, y) == ~u64(0) and carries & 1 == 0 by bits
}

proof fn good_columns_add_up(a: Masks, b: Masks, sum: Masks, carries: u64, x: u64, y: u64) {
  require good_columns(a, b, sum, carries, x, y) == ~u64(0), carries & 1 == 0

  claim matches(a, x) and matches(b, y) and matches(sum, x +% y) by bits
}

proof fn an_end_grants_the_wish(a: Masks, b: Masks, sum: Masks, known: Masks, wish: u64) {
  require is_consistent(a), is_consistent(b), is_consistent(sum), is_consistent(known)
  require keeps_rules(known, a, b, sum)
  require matches(a, wish), matches(known_addend(b, sum, known), wish)

  claim (chosen_left(a, b, sum, known.ones, wish) ^ wish)
      & (chosen_left(a, b, sum, ~known.zeros, wish) ^ wish)
    == 0 by bits
}

proof fn known_carries_keep_rules(a: Masks, b: Masks, sum: Masks) {
  claim keeps_rules(known_carries(a, b, sum), a, b, sum)

  spec (settled, votes) = (settled_carries(a, b, sum), any_vote(a, b, sum))
  spread_is_spread(settled.zeros, votes.zeros, votes.ones)

  // Ones spread in the same way, with the votes swapped.
  spread_is_spread(settled.ones, votes.ones, votes.zeros)
}
