import knownbits { KnownBits, Shift, Width }
import ./model { Sample, best_answer, bits, every_value, to_signed, wrap }

expect bits("00000011").shift(:left, bits("?0")) == bits("0000????")
expect bits("1?000000").shift(:right_unsigned, bits("1?")) == bits("00???000")
expect bits("10000000").shift(:right_signed, bits("1?")) == bits("111?0000")

// Shifts one place at a time. After `width` places nothing changes any more.
fn slow_shift(x: u64, kind: Shift, count: u64, width: Width) -> u64 {
  var n = if kind == :right_signed { to_signed(x, width) } else { i128(x) }
  for _ in 0..min(count, u64(width)) {
    n = if kind == :left { wrap(n * 2, width) } else { n >> 1 }
  }

  wrap(n, width)
}

test "shifts are the best possible for every narrow value and amount" {
  (width, amount_width, kind) = (each(1..=4), each(1..=3), each(Shift.all))
  for a in every_value(width) {
    for amount in every_value(amount_width) {
      expect a.shift(kind, amount)
        == best_answer(a, amount, (x, n) => slow_shift(x, kind, n, width))
    }
  }
}

test "a shift allows the real result" (width: Width, amount_width: Width, p: Sample, q: Sample) {
  // Most wide amounts move every bit out, so 6-bit ones are tried too.
  for size in [6, amount_width] {
    for kind in Shift.all {
      real = slow_shift(p.integer(width), kind, q.integer(size), width)
      expect p.known(width).shift(kind, q.known(size)).allows(real)
    }
  }
}

test "an oversized shift moves every bit out" {
  count = each(u64(8), 63, 64, 65, 256, u64.max_value())
  expect bits("1?1?1?1?").shift_by(:left, count) == bits("00000000")
  expect bits("1?1?1?1?").shift_by(:right_unsigned, count) == bits("00000000")
  expect bits("1?1?1?1?").shift_by(:right_signed, count) == bits("11111111")
  expect bits("?0000000").shift_by(:right_signed, count) == bits("????????")
}

test "a word can be shifted by an amount that's either 0 or huge" {
  amount = bits("?" + "0".repeat(63))
  expect KnownBits.constant(64, 5).shift(:left, amount) == bits("0".repeat(61) + "?0?")
}
