import knownbits { KnownBits, Width }
import ./model { Sample, best_answer, bits, every_value, wrap }

expect bits("0111").multiply(bits("0011")) == bits("0101")
expect bits("????").multiply(bits("0000")) == bits("0000")
expect bits("??10").multiply(bits("??10")) == bits("?100")
expect bits("00?1").multiply(bits("0011")) == bits("?0?1")

test "a product of narrow operands allows every real one, and is nearly always the best possible" {
  var best_count = 0
  for a in every_value(4) {
    for b in every_value(4) {
      (product, best) = (a.multiply(b), best_answer(a, b, (x, y) => wrap(x * y, 4)))
      expect best.zeros() & product.zeros() == product.zeros()
      expect best.ones & product.ones == product.ones
      if product == best { best_count += 1 }
    }
  }

  // This is out of 6,561 pairs. If it falls, a change has lost precision.
  expect best_count >= 6489
}

test "a product allows the real one at any width" (width: Width, p: Sample, q: Sample) {
  real = wrap(p.integer(width) *% q.integer(width), width)
  expect p.known(width).multiply(q.known(width)).allows(real)
}

test "a product of known integers is known" (width: Width, p: Sample, q: Sample) {
  (x, y) = (p.integer(width), q.integer(width))
  product = KnownBits.constant(width, x).multiply(KnownBits.constant(width, y))
  expect product.value() == wrap(x *% y, width)
}

test "multiplying by a power of two is as precise as shifting" (width: Width, p: Sample) {
  known = p.known(width)
  for count in 0..width {
    power = KnownBits.constant(width, u64(1) << count)
    shifted = known.shift_by(:left, u64(count))
    expect known.multiply(power) == shifted and power.multiply(known) == shifted
  }
}

test "a product is no wider than its two operands together" {
  size = each(2..=32)
  operand = bits("0".repeat(64 - size) + "?".repeat(size))
  expect operand.multiply(operand).unknowns().bit_width() == 2 * size
}
