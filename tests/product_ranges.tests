// A product that can't overflow, as signed or as unsigned, knows its range's leading bits.
import knownbits { KnownBits, Width }
import random
import ./model { bits, every_pair, extremes, shared_leading_bits, wrap }
import ./product_helpers { Reading, check_range, gives, knows_at_least, nearly_known }

// Returns a run of integers that all have `size` digits, such as 240 to 255.
fn random_run(edit rng: random.Rng, size: Width) -> KnownBits {
  var digits = "1"
  for _ in 0..rng.below(size) {
    digits += if rng.below(4) == 0 { "0" } else { "1" }
  }

  bits(digits.pad_end(size, '?'))
}

// Signed products

// (2 or 3) times (-2 or -1).
expect gives("0000001?", "1111111?", "11111???")
expect gives("0".repeat(62) + "1?", "1".repeat(63) + "?", "1".repeat(61) + "???")

// (1 or 3) times (14 or 15) can wrap, and is 10, 13, 14 or 15.
expect gives("000?1", "0111?", "01???")

// (-4 to -1) squared is 1 to 16, and (-8 to -1) squared is 1 to 64.
expect gives("111111??", "111111??", "000?????")
expect gives("1".repeat(61) + "???", "1".repeat(61) + "???", "0".repeat(57) + "???????")

// (-8 to -1) times 3.
expect gives("1".repeat(29) + "???", "0".repeat(30) + "11", "1".repeat(27) + "?????")

// (-64 or -63) times 2. The least product, -128, just fits.
expect gives("1100000?", "00000010", "100000?0")

// (-128 or -127) times -1. The greatest product, 128, just doesn't.
expect gives("1000000?", "11111111", "????????")
expect gives("1" + "0".repeat(62) + "?", "1".repeat(64), "?".repeat(64))

// (-2 or -1) times (0 or 1) can be 0 or -1.
expect gives("1111111?", "0000000?", "????????")

// (-64 to -49) times (0 or 1) shares no leading bits, but keeps the zeros in the middle.
expect gives("1100????", "0000000?", "??00????")

// Unsigned products

// (240 to 255) squared is 57,600 to 65,025, which fits as unsigned but not as signed.
expect gives("000000001111????", "000000001111????", "111?????????????")

// (48 to 63) times 3 is 144 to 189.
expect gives("0011????", "00000011", "10??????")

// (48 to 51) times 5. The greatest product, 255, just fits.
expect gives("001100??", "00000101", "1111????")

// (84 to 87) times 3 is 252 to 261, which doesn't.
expect gives("010101??", "00000011", "????????")
expect gives("01".repeat(31) + "??", "0".repeat(62) + "11", "?".repeat(64))

test "(12 to 15) times 15 starts with a one, and allows each real product" {
  (a, b) = each(("000011??", "00001111"), ("00001111", "000011??"))
  product = bits(a).multiply(bits(b))
  expect product.bit(7) == :one
  expect product.allows(each(180, 195, 210, 225))
}

test "a product of two 32-bit integers keeps its leading ones at 64 bits" {
  operand = "0".repeat(32) + "1".repeat(28) + "????"
  expect "{bits(operand).multiply(bits(operand))}".starts_with("1".repeat(27))
}

test "a product is no wider than its two operands together" {
  size = each(2..=32)
  operand = bits("0".repeat(64 - size) + "?".repeat(size))
  expect operand.multiply(operand).unknowns().bit_width() == 2 * size
}

test "a widening product knows its range's leading bits, however many bits are unknown" {
  width = each(2..=64)
  var rng = random.new(u64(width))
  for _ in 0..200 {
    size = 1 + rng.below(width - 1)
    a = random_run(edit rng, size).zero_extend(width)
    b = random_run(edit rng, width - size).zero_extend(width)
    reals = extremes(a).flat_map(x => extremes(b).map(y => i128(x) * i128(y)))
    expect reals.all(real => a.multiply(b).allows(wrap(real, width)))
    expect knows_at_least(a.multiply(b), shared_leading_bits(width, reals, lowest: 0))
  }
}

// Both readings, against brute force

test "a narrow product that can't overflow knows its range's leading bits" {
  reading = each(Reading.all)
  for (a, b) in every_pair(each(1..=4)) { check_range(a, b, reading) }
}

test "a wide product that can't overflow knows its range's leading bits" {
  (width, reading) = (each(5..=64), each(Reading.all))

  // The sizes add up to about the width, so that products fall on both sides of overflowing. Signed
  // operands get one bit more, since their product has only one sign.
  least_total = if reading == :signed { width } else { width - 1 }
  var rng = random.new(u64(width))
  for _ in 0..200 {
    size = 1 + rng.below(width)
    other_size = (least_total - size + rng.below(4)).clamp(1, width)
    a = reading.extend(nearly_known(edit rng, size), width)
    b = reading.extend(nearly_known(edit rng, other_size), width)

    // Extending an unknown sign may leave too many integers to list.
    if a.unknowns().count_ones() + b.unknowns().count_ones() <= 8 { check_range(a, b, reading) }
  }
}
