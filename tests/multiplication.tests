import knownbits { KnownBits, Width }
import random
import ./model {
  Sample, best_answer, bits, column_sum, every_pair, every_value, extremes, members, modulus, near,
  random_integer, random_value, shared_leading_bits, to_signed, wrap,
}

expect bits("0111").multiply(bits("0011")) == bits("0101")
expect bits("????").multiply(bits("0000")) == bits("0000")
expect bits("??10").multiply(bits("??10")) == bits("?100")
expect bits("00?1").multiply(bits("0011")) == bits("?0?1")

// Whether `more` knows each bit that `less` does.
fn knows_at_least(more: KnownBits, less: KnownBits) -> Bool {
  more.zeros() & less.zeros() == less.zeros() and more.ones & less.ones == less.ones
}

test "a product of narrow operands allows every real one, and is nearly always the best possible" {
  var best_count = 0
  for (a, b) in every_pair(4) {
    (product, best) = (a.multiply(b), best_answer(a, b, (x, y) => wrap(x * y, 4)))
    expect knows_at_least(best, product)
    if product == best { best_count += 1 }
  }

  // This is out of 6,561 pairs. If it falls, a change has lost precision.
  expect best_count >= 6499
}

// Returns a value that has up to four unknown bits, so that brute force can try all its integers.
// The floors on precision were measured on these samples, so they have to be drawn just this way.
fn nearly_known(edit rng: random.Rng, width: Width) -> KnownBits {
  x = random_integer(edit rng, width)
  near(edit rng, x, width, favors_ends: false)
}

test "a wide product of nearly known operands finds most of the bits that are fixed" {
  // These are what it finds today, in tenths of a percent. If one falls, precision has been lost.
  (width, least_share) = each((16, 992), (32, 987), (64, 984))
  var rng = random.new(u64(width)), found = 0, fixed = 0
  for _ in 0..1000 {
    (a, b) = (nearly_known(edit rng, width), nearly_known(edit rng, width))
    (product, best) = (a.multiply(b), best_answer(a, b, (x, y) => wrap(x *% y, width)))
    expect knows_at_least(best, product)
    found += width - product.unknowns().count_ones()
    fixed += width - best.unknowns().count_ones()
  }

  expect found * 1000 / fixed >= least_share
}

test "wide products with many unknown bits lose no more precision than they do today" {
  // Brute force is out of reach here, so this counts the bits that 1,000 products know.
  (width, least_found) = each((16, 5450), (32, 8750), (64, 12_045))
  var rng = random.new(u64(width)), found = 0
  for _ in 0..1000 {
    product = random_value(edit rng, width).multiply(random_value(edit rng, width))
    found += width - product.unknowns().count_ones()
  }

  expect found >= least_found
}

// An operand's lowest unknown bit is moved up by the zeros that the other operand ends in.
test "a product knows the low bits that no unknown bit can reach" {
  width = each(1..=64)
  var rng = random.new(u64(width))
  for _ in 0..200 {
    (a, b) = (random_value(edit rng, width), random_value(edit rng, width))
    reach_of_a = a.unknowns().trailing_zeros() + b.unsigned_max().trailing_zeros()
    reach_of_b = b.unknowns().trailing_zeros() + a.unsigned_max().trailing_zeros()
    expect a.multiply(b).unknowns().trailing_zeros() >= min(min(reach_of_a, reach_of_b), width)
  }
}

test "a product allows the real one at any width" (width: Width, p: Sample, q: Sample) {
  real = wrap(p.integer(width) *% q.integer(width), width)
  expect p.known(width).multiply(q.known(width)).allows(real)
}

test "a product of known integers is known" (width: Width, p: Sample, q: Sample) {
  (x, y) = (p.integer(width), q.integer(width))
  product = KnownBits.constant(width, x).multiply(KnownBits.constant(width, y))
  expect product.value() == wrap(x *% y, width)
}

test "multiplying by a power of two is as precise as shifting" (width: Width, p: Sample) {
  known = p.known(width)
  for count in 0..width {
    power = KnownBits.constant(width, u64(1) << count)
    shifted = known.shift_by(:left, u64(count))
    expect known.multiply(power) == shifted and power.multiply(known) == shifted
  }
}

test "a product is no wider than its two operands together" {
  size = each(2..=32)
  operand = bits("0".repeat(64 - size) + "?".repeat(size))
  expect operand.multiply(operand).unknowns().bit_width() == 2 * size
}

// Returns what long multiplication knows of a * b, which is the least that a product has to know.
// It starts from the known ones of both, and adds a row that may be there for each unknown bit.
fn long_product(a: KnownBits, b: KnownBits) -> KnownBits {
  var total = KnownBits.constant(a.width, wrap(a.ones *% b.ones, a.width))
  for (factor, chooser) in [(KnownBits.constant(b.width, b.ones), a), (a, b)] {
    for index in 0..a.width {
      if chooser.bit(index) == :unknown {
        total = total.join(total.add(factor.shift_by(:left, u64(index))))
      }
    }
  }

  // No product has more digits than the greatest unsigned one.
  greatest = a.unsigned_max().checked_mul(b.unsigned_max()) else return total
  digits = wrap((i128(1) << greatest.bit_width()) - 1, a.width)
  total.bit_and(KnownBits.constant(a.width, digits))
}

// Runs a check on every pair of up to 4 bits, and on a sample of pairs at any greater width.
fn for_pairs(width: Width, check: fn(KnownBits, KnownBits)) {
  if width <= 4 {
    for (a, b) in every_pair(width) { check(a, b) }
  } else {
    var rng = random.new(u64(width))
    for _ in 0..200 {
      check(any_operand(edit rng, width), any_operand(edit rng, width))
    }
  }
}

// Half of these are small signed integers, since products of full-width ones nearly always wrap.
fn any_operand(edit rng: random.Rng, width: Width) -> KnownBits {
  if rng.below(2) == 0 { return random_value(edit rng, width) }
  random_value(edit rng, 1 + rng.below(width)).sign_extend(width)
}

test "a product knows all that long multiplication does in either order" {
  for_pairs(each(1..=64), (a, b) => {
    expect knows_at_least(a.multiply(b), long_product(a, b))
    expect knows_at_least(a.multiply(b), long_product(b, a))
  })
}

test "swapping a product's operands changes nothing" {
  for_pairs(each(1..=64), (a, b) => { expect a.multiply(b) == b.multiply(a) })
}

// Whether a times b is exactly `product`, in both orders.
fn gives(a: Str, b: Str, product: Str) -> Bool {
  bits(a).multiply(bits(b)) == bits(product) and bits(b).multiply(bits(a)) == bits(product)
}

// (2 or 3) times (-2 or -1).
expect gives("0000001?", "1111111?", "11111???")
expect gives("0".repeat(62) + "1?", "1".repeat(63) + "?", "1".repeat(61) + "???")

// (1 or 3) times (14 or 15) can wrap, and is 10, 13, 14 or 15.
expect gives("000?1", "0111?", "01???")

// (-4 to -1) squared is 1 to 16, and (-8 to -1) squared is 1 to 64.
expect gives("111111??", "111111??", "000?????")
expect gives("1".repeat(61) + "???", "1".repeat(61) + "???", "0".repeat(57) + "???????")

// (-8 to -1) times 3.
expect gives("1".repeat(29) + "???", "0".repeat(30) + "11", "1".repeat(27) + "?????")

// (-64 or -63) times 2. The least product, -128, just fits.
expect gives("1100000?", "00000010", "100000?0")

// (-128 or -127) times -1. The greatest product, 128, just doesn't.
expect gives("1000000?", "11111111", "????????")
expect gives("1" + "0".repeat(62) + "?", "1".repeat(64), "?".repeat(64))

// (-2 or -1) times (0 or 1) can be 0 or -1.
expect gives("1111111?", "0000000?", "????????")

// (-64 to -49) times (0 or 1) shares no leading bits, but keeps the zeros in the middle.
expect gives("1100????", "0000000?", "??00????")

// How a product's operands are read, which decides its range and whether it overflows.
type Reading = signed | unsigned

fn Reading.number(self, x: u64, width: Width) -> i128 {
  match self {
    :signed => to_signed(x, width)
    :unsigned => x
  }
}

fn Reading.lowest(self, width: Width) -> i128 {
  match self {
    :signed => -modulus(width) / 2
    :unsigned => 0
  }
}

fn Reading.extend(self, a: KnownBits, width: Width) -> KnownBits {
  match self {
    :signed => a.sign_extend(width)
    :unsigned => a.zero_extend(width)
  }
}

// Checks that a product allows each real one, and knows their leading bits if none overflows. It
// tries every pair of integers, so the operands can't have many unknown bits.
fn check_range(a: KnownBits, b: KnownBits, reading: Reading) {
  (product, width) = (a.multiply(b), a.width)
  reals = members(a)
    .flat_map(x => members(b).map(y => reading.number(x, width) * reading.number(y, width)))
  expect reals.all(real => product.allows(wrap(real, width)))
  expect knows_at_least(product, shared_leading_bits(width, reals, reading.lowest(width)))
}

test "a narrow product that can't overflow knows its range's leading bits" {
  reading = each(Reading.all)
  for (a, b) in every_pair(each(1..=4)) { check_range(a, b, reading) }
}

test "a wide product that can't overflow knows its range's leading bits" {
  (width, reading) = (each(5..=64), each(Reading.all))

  // The sizes add up to about the width, so that products fall on both sides of overflowing. Signed
  // operands get one bit more, since their product has only one sign.
  least_total = if reading == :signed { width } else { width - 1 }
  var rng = random.new(u64(width))
  for _ in 0..200 {
    size = 1 + rng.below(width)
    other_size = (least_total - size + rng.below(4)).clamp(1, width)
    a = reading.extend(nearly_known(edit rng, size), width)
    b = reading.extend(nearly_known(edit rng, other_size), width)

    // Extending an unknown sign may leave too many integers to list.
    if a.unknowns().count_ones() + b.unknowns().count_ones() <= 8 { check_range(a, b, reading) }
  }
}

test "products of small signed integers find nearly all of the bits that are fixed" {
  // These are the upper 60 bits of each operand, and how many bits the products know today.
  (upper_a, upper_b, least_found) =
    each(("0", "0", 388_469), ("0", "1", 318_046), ("1", "1", 386_336))
  lows = every_value(4)
  var found = 0, fixed = 0
  for a in lows.map(low => bits("{upper_a.repeat(60)}{low}")) {
    for b in lows.map(low => bits("{upper_b.repeat(60)}{low}")) {
      check_range(a, b, :signed)
      expect a.multiply(b) == b.multiply(a)
      found += 64 - a.multiply(b).unknowns().count_ones()
      fixed += 64 - best_answer(a, b, (x, y) => x *% y).unknowns().count_ones()
    }
  }

  expect found >= least_found and found * 1000 / fixed >= 999
}

// (240 to 255) squared is 57,600 to 65,025, which fits as unsigned but not as signed.
expect gives("000000001111????", "000000001111????", "111?????????????")

test "a product of two 32-bit integers keeps its leading ones at 64 bits" {
  operand = "0".repeat(32) + "1".repeat(28) + "????"
  expect "{bits(operand).multiply(bits(operand))}".starts_with("1".repeat(27))
}

// (48 to 63) times 3 is 144 to 189.
expect gives("0011????", "00000011", "10??????")

test "(12 to 15) times 15 starts with a one, and allows each real product" {
  (a, b) = each(("000011??", "00001111"), ("00001111", "000011??"))
  product = bits(a).multiply(bits(b))
  expect product.bit(7) == :one
  expect product.allows(each(180, 195, 210, 225))
}

// (48 to 51) times 5. The greatest product, 255, just fits.
expect gives("001100??", "00000101", "1111????")

// (84 to 87) times 3 is 252 to 261, which doesn't.
expect gives("010101??", "00000011", "????????")
expect gives("01".repeat(31) + "??", "0".repeat(62) + "11", "?".repeat(64))

// Returns a run of integers that all have `size` digits, such as 240 to 255.
fn random_run(edit rng: random.Rng, size: Width) -> KnownBits {
  var digits = "1"
  for _ in 0..rng.below(size) {
    digits += if rng.below(4) == 0 { "0" } else { "1" }
  }

  bits(digits.pad_end(size, '?'))
}

test "a widening product knows its range's leading bits, however many bits are unknown" {
  width = each(2..=64)
  var rng = random.new(u64(width))
  for _ in 0..200 {
    size = 1 + rng.below(width - 1)
    a = random_run(edit rng, size).zero_extend(width)
    b = random_run(edit rng, width - size).zero_extend(width)
    reals = extremes(a).flat_map(x => extremes(b).map(y => i128(x) * i128(y)))
    expect reals.all(real => a.multiply(b).allows(wrap(real, width)))
    expect knows_at_least(a.multiply(b), shared_leading_bits(width, reals, lowest: 0))
  }
}

// (124 to 127, or -4 to -1) times -1, and (4 to 7, or 36 to 39) times -1.
expect gives("?11111??", "11111111", "?0000???")
expect gives("00?001??", "11111111", "11?11???")
expect gives("?" + "1".repeat(61) + "??", "1".repeat(64), "?" + "0".repeat(60) + "???")

// The most negative integer is its own negation.
expect gives("?0000000", "11111111", "?0000000")
expect gives("?", "1", "?")
expect gives("10000000", "11111111", "10000000")

// -1 squared is 1.
expect gives("11111111", "11111111", "00000001")

// The model's difference is the best answer, and doesn't come from the package.
fn check_times_minus_one(a: KnownBits) {
  (zero, minus_one) = (bits("0".repeat(a.width)), bits("1".repeat(a.width)))
  expect a.multiply(minus_one) == zero.subtract(a) and minus_one.multiply(a) == zero.subtract(a)
  expect a.multiply(minus_one) == column_sum(zero, a, sign: -1)
}

test "multiplying a narrow operand by -1 is the same as subtracting it from zero" {
  for a in every_value(each(1..=7)) { check_times_minus_one(a) }
}

test "multiplying a wide operand by -1 is the same as subtracting it from zero" {
  width = each(8..=64)
  var rng = random.new(u64(width))
  for _ in 0..100 {
    check_times_minus_one(any_operand(edit rng, width))

    // This one allows the most negative integer, whose product overflows.
    check_times_minus_one(near(edit rng, u64(1) << (width - 1), width))
  }
}
