import knownbits { Width }
import ./model { Sample, best_answer, bits, every_pair, every_value, members, shared_bits, wrap }

expect bits("01?").bit_not() == bits("10?")
expect bits("000111???").bit_and(bits("01?01?01?")) == bits("00001?0??")
expect bits("000111???").bit_or(bits("01?01?01?")) == bits("01?111?1?")
expect bits("000111???").bit_xor(bits("01?01?01?")) == bits("01?10????")

test "bitwise logic gives the best possible answer for every narrow operand" {
  width = each(1..=3)
  for a in every_value(width) {
    expect a.bit_not() == shared_bits(width, members(a).map(x => wrap(~x, width)))
  }

  for (a, b) in every_pair(width) {
    expect a.bit_and(b) == best_answer(a, b, (x, y) => x & y)
    expect a.bit_or(b) == best_answer(a, b, (x, y) => x | y)
    expect a.bit_xor(b) == best_answer(a, b, (x, y) => x ^ y)
  }
}

test "bitwise logic allows the real result at any width" (width: Width, p: Sample, q: Sample) {
  (a, b, x, y) = (p.known(width), q.known(width), p.integer(width), q.integer(width))
  expect a.bit_not().allows(wrap(~x, width))
  expect a.bit_and(b).allows(x & y)
  expect a.bit_or(b).allows(x | y)
  expect a.bit_xor(b).allows(x ^ y)
}
