import knownbits { KnownBits, Shift, Width }
import random
import ./model {
  Sample, best_answer, bits, every_value, extremes, pairs_of, random_value, shared_bits, slow_shift,
}

expect bits("00000011").shift(:left, bits("?0")) == bits("0000????")
expect bits("1?000000").shift(:right_unsigned, bits("1?")) == bits("00???000")
expect bits("10000000").shift(:right_signed, bits("1?")) == bits("111?0000")

test "shifts are the best possible for every narrow value and amount" {
  (width, amount_width, kind) = (each(1..=4), each(1..=3), each(Shift.all))
  for (a, amount) in pairs_of(every_value(width), every_value(amount_width)) {
    expect a.shift(kind, amount) == best_answer(a, amount, (x, n) => slow_shift(x, kind, n, width))
  }
}

// Returns the best possible answer for a shift at any width. All oversized counts do the same, so
// the greatest one stands for them.
fn best_shift(a: KnownBits, kind: Shift, amount: KnownBits) -> KnownBits {
  var counts = extremes(amount), results = List<u64>()
  for count in u64(0)..u64(a.width) {
    if amount.allows(count) { counts.push(count) }
  }

  for x in extremes(a) {
    for count in counts { results.push(slow_shift(x, kind, count, a.width)) }
  }

  shared_bits(a.width, results)
}

test "shifts are the best possible at every width" {
  (width, kind) = (each(1..=64), each(Shift.all))
  var rng = random.new(u64(width))
  for _ in 0..20 {
    a = random_value(edit rng, width)

    // Most wide amounts move every bit out, so a compiler's masked amounts are tried too.
    low_bits = random_value(edit rng, 1 + rng.below(7))
    masked = bits("{low_bits}".pad_start(max(width, low_bits.width), '0'))
    for amount in [low_bits, masked, random_value(edit rng, 1 + rng.below(64))] {
      expect a.shift(kind, amount) == best_shift(a, kind, amount)
    }
  }
}

test "shifts of 32 and 64 bits are the best possible for every 7-bit amount" {
  (width, kind) = (each(32, 64), each(Shift.all))
  var rng = random.new(u64(width))
  for amount in every_value(7) {
    a = random_value(edit rng, width)
    expect a.shift(kind, amount) == best_shift(a, kind, amount)
  }
}

test "a shift allows the real result" (width: Width, amount_width: Width, p: Sample, q: Sample) {
  // Most wide amounts move every bit out, so 6-bit ones are tried too.
  for size in [6, amount_width] {
    for kind in Shift.all {
      real = slow_shift(p.integer(width), kind, q.integer(size), width)
      expect p.known(width).shift(kind, q.known(size)).allows(real)
    }
  }
}

test "an oversized shift moves every bit out" {
  count = each(u64(8), 63, 64, 65, 256, u64.max_value())
  expect bits("1?1?1?1?").shift_by(:left, count) == bits("00000000")
  expect bits("1?1?1?1?").shift_by(:right_unsigned, count) == bits("00000000")
  expect bits("1?1?1?1?").shift_by(:right_signed, count) == bits("11111111")
  expect bits("?0000000").shift_by(:right_signed, count) == bits("????????")
}

test "a word can be shifted by an amount that's either 0 or huge" {
  amount = bits("?" + "0".repeat(63))
  expect KnownBits.constant(64, 5).shift(:left, amount) == bits("0".repeat(61) + "?0?")
}
