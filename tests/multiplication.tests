// The rules of a product, one after another. The rule about its leading bits is in
// product_ranges.tests, and how much more it knows than is promised is in product_floors.tests.
import knownbits { KnownBits, Width }
import random
import ./model { Sample, bits, column_sum, every_pair, every_value, near, random_value, wrap }
import ./product_helpers { gives, knows_at_least }

// Half of these are small signed integers, since products of full-width ones nearly always wrap.
fn any_operand(edit rng: random.Rng, width: Width) -> KnownBits {
  if rng.below(2) == 0 { return random_value(edit rng, width) }
  random_value(edit rng, 1 + rng.below(width)).sign_extend(width)
}

// Returns every pair of up to 4 bits, or a sample of pairs at any greater width.
fn pairs_to_try(width: Width) -> List<(KnownBits, KnownBits)> {
  if width <= 4 { return every_pair(width) }
  var rng = random.new(u64(width))
  List.filled_by(200, _ => (any_operand(edit rng, width), any_operand(edit rng, width)))
}

// Returns what long multiplication knows of a * b, which is the least that a product has to know.
// It starts from the known ones of both, and adds a row that may be there for each unknown bit.
fn long_product(a: KnownBits, b: KnownBits) -> KnownBits {
  var total = KnownBits.constant(a.width, wrap(a.ones *% b.ones, a.width))
  for (factor, chooser) in [(KnownBits.constant(b.width, b.ones), a), (a, b)] {
    for index in 0..a.width {
      if chooser.bit(index) == :unknown {
        total = total.join(total.add(factor.shift_by(:left, u64(index))))
      }
    }
  }

  // No product has more digits than the greatest unsigned one.
  greatest = a.unsigned_max().checked_mul(b.unsigned_max()) else return total
  digits = wrap((i128(1) << greatest.bit_width()) - 1, a.width)
  total.bit_and(KnownBits.constant(a.width, digits))
}

// The model's difference is the best answer, and doesn't come from the package.
fn check_times_minus_one(a: KnownBits) {
  (zero, minus_one) = (bits("0".repeat(a.width)), bits("1".repeat(a.width)))
  expect a.multiply(minus_one) == zero.subtract(a) and minus_one.multiply(a) == zero.subtract(a)
  expect a.multiply(minus_one) == column_sum(zero, a, sign: -1)
}

// No real product is ruled out, and known operands give a known answer

expect bits("0111").multiply(bits("0011")) == bits("0101")
expect bits("????").multiply(bits("0000")) == bits("0000")
expect bits("??10").multiply(bits("??10")) == bits("?100")
expect bits("00?1").multiply(bits("0011")) == bits("?0?1")

test "a product allows the real one at any width" (width: Width, p: Sample, q: Sample) {
  real = wrap(p.integer(width) *% q.integer(width), width)
  expect p.known(width).multiply(q.known(width)).allows(real)
}

test "a product of known integers is known" (width: Width, p: Sample, q: Sample) {
  (x, y) = (p.integer(width), q.integer(width))
  product = KnownBits.constant(width, x).multiply(KnownBits.constant(width, y))
  expect product.value() == wrap(x *% y, width)
}

// Order doesn't matter

test "swapping a product's operands changes nothing" {
  for (a, b) in pairs_to_try(each(1..=64)) { expect a.multiply(b) == b.multiply(a) }
}

// Multiplying by -1 is subtracting from zero

// (124 to 127, or -4 to -1) times -1, and (4 to 7, or 36 to 39) times -1.
expect gives("?11111??", "11111111", "?0000???")
expect gives("00?001??", "11111111", "11?11???")
expect gives("?" + "1".repeat(61) + "??", "1".repeat(64), "?" + "0".repeat(60) + "???")

// The most negative integer is its own negation.
expect gives("?0000000", "11111111", "?0000000")
expect gives("?", "1", "?")
expect gives("10000000", "11111111", "10000000")

// -1 squared is 1.
expect gives("11111111", "11111111", "00000001")

test "multiplying a narrow operand by -1 is the same as subtracting it from zero" {
  for a in every_value(each(1..=7)) { check_times_minus_one(a) }
}

test "multiplying a wide operand by -1 is the same as subtracting it from zero" {
  width = each(8..=64)
  var rng = random.new(u64(width))
  for _ in 0..100 {
    check_times_minus_one(any_operand(edit rng, width))

    // This one allows the most negative integer, whose product overflows.
    check_times_minus_one(near(edit rng, u64(1) << (width - 1), width))
  }
}

// A product knows what long multiplication finds

test "a product knows all that long multiplication does in either order" {
  for (a, b) in pairs_to_try(each(1..=64)) {
    expect knows_at_least(a.multiply(b), long_product(a, b))
    expect knows_at_least(a.multiply(b), long_product(b, a))
  }
}

// An operand's lowest unknown bit is moved up by the zeros that the other operand ends in.
test "a product knows the low bits that no unknown bit can reach" {
  width = each(1..=64)
  var rng = random.new(u64(width))
  for _ in 0..200 {
    (a, b) = (random_value(edit rng, width), random_value(edit rng, width))
    reach_of_a = a.unknowns().trailing_zeros() + b.unsigned_max().trailing_zeros()
    reach_of_b = b.unknowns().trailing_zeros() + a.unsigned_max().trailing_zeros()
    expect a.multiply(b).unknowns().trailing_zeros() >= min(min(reach_of_a, reach_of_b), width)
  }
}

test "multiplying by a power of two is as precise as shifting" (width: Width, p: Sample) {
  known = p.known(width)
  for count in 0..width {
    power = KnownBits.constant(width, u64(1) << count)
    shifted = known.shift_by(:left, u64(count))
    expect known.multiply(power) == shifted and power.multiply(known) == shifted
  }
}
