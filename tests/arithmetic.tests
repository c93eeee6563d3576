import knownbits { KnownBits, Width }
import random
import ./model { Sample, best_answer, bits, column_sum, every_pair, random_value, wrap }

expect bits("0?00").add(bits("0011")) == bits("0?11")
expect bits("001?").add(bits("0001")) == bits("0???")
expect bits("1111").add(bits("0001")) == bits("0000")
expect bits("0000").subtract(bits("00?1")) == bits("11?1")

test "sums and differences are the best possible for every narrow operand" {
  width = each(1..=4)
  for (a, b) in every_pair(width) {
    expect a.add(b) == best_answer(a, b, (x, y) => wrap(x + y, width))
    expect a.subtract(b) == best_answer(a, b, (x, y) => wrap(x - y, width))
  }
}

test "the model of column sums agrees with brute force" {
  (width, sign) = (each(1..=3), each(1, -1))
  for (a, b) in every_pair(width) {
    expect column_sum(a, b, sign) == best_answer(a, b, (x, y) => wrap(x + sign * i128(y), width))
  }
}

test "sums and differences are the best possible at every width" {
  width = each(1..=64)
  var rng = random.new(u64(width))
  for _ in 0..200 {
    (a, b) = (random_value(edit rng, width), random_value(edit rng, width))
    expect a.add(b) == column_sum(a, b)
    expect a.subtract(b) == column_sum(a, b, sign: -1)
  }
}

test "a sum or a difference allows the real one" (width: Width, p: Sample, q: Sample) {
  (a, b, x, y) = (p.known(width), q.known(width), p.integer(width), q.integer(width))
  expect a.add(b).allows(wrap(x + y, width))
  expect a.subtract(b).allows(wrap(x - y, width))
}

test "an unknown carry or borrow can cross a whole word" {
  low_bit = bits("0".repeat(63) + "?")
  expect bits("1".repeat(64)).add(low_bit) == KnownBits.unknown(64)
  expect bits("0".repeat(64)).subtract(low_bit) == KnownBits.unknown(64)
}
