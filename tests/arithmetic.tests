import knownbits { KnownBits, Width }
import ./model { Sample, best_answer, bits, every_value, wrap }

expect bits("0?00").add(bits("0011")) == bits("0?11")
expect bits("001?").add(bits("0001")) == bits("0???")
expect bits("1111").add(bits("0001")) == bits("0000")
expect bits("0000").subtract(bits("00?1")) == bits("11?1")

test "sums and differences are the best possible for every narrow operand" {
  width = each(1..=4)
  for a in every_value(width) {
    for b in every_value(width) {
      expect a.add(b) == best_answer(a, b, (x, y) => wrap(x + y, width))
      expect a.subtract(b) == best_answer(a, b, (x, y) => wrap(x - y, width))
    }
  }
}

test "a sum or a difference allows the real one" (width: Width, p: Sample, q: Sample) {
  (a, b, x, y) = (p.known(width), q.known(width), p.integer(width), q.integer(width))
  expect a.add(b).allows(wrap(x + y, width))
  expect a.subtract(b).allows(wrap(x - y, width))
}

test "an unknown carry or borrow can cross a whole word" {
  low_bit = bits("0".repeat(63) + "?")
  expect bits("1".repeat(64)).add(low_bit) == KnownBits.unknown(64)
  expect bits("0".repeat(64)).subtract(low_bit) == KnownBits.unknown(64)
}
