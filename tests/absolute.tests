import knownbits { KnownBits, Width }
import random
import ./model {
  Sample, bits, choices, every_value, members, random_value, shared_bits, to_signed, wrap,
}

expect bits("11111011").abs() == bits("00000101")
expect bits("00000101").abs() == bits("00000101")
expect bits("10000001").abs() == bits("01111111")
expect bits("00000000").abs() == bits("00000000")
expect bits("0??1?0??").abs() == bits("0??1?0??")
expect bits("0").abs() == bits("0")
expect bits("111111??").abs() == bits("00000???")
expect bits("1111?100").abs() == bits("0000?100")
expect bits("???????1").abs() == bits("0??????1")
expect bits("???????1").abs().compare(:signed_less, bits("00000000")) == :no
expect bits("?1111111").abs() == bits("0??????1")
expect bits("?1000000").abs() == bits("01000000")
expect bits("?1").abs() == bits("01")
expect bits("?".repeat(61) + "100").abs() == bits("0" + "?".repeat(60) + "100")

fn slow_abs(x: u64, width: Width) -> u64 {
  n = to_signed(x, width)
  wrap(if n < 0 { 0 - n } else { n }, width)
}

// Returns the best possible answer, quickly at any width. Negating copies the bits up to the lowest
// one and flips the rest, so this goes up the bits, and keeps whether a one can have been passed.
fn column_abs(a: KnownBits) -> KnownBits {
  var can_be_zero = u64(0), can_be_one = u64(0)
  for sign in choices(a, a.width - 1) {
    var flips: List<Int> = [0]
    for index in 0..a.width {
      digits: List<Int> = if index == a.width - 1 { [sign] } else { choices(a, index) }
      var next_flips = List<Int>()
      for flip in flips {
        for digit in digits {
          if digit == flip { can_be_zero |= u64(1) << index } else { can_be_one |= u64(1) << index }
          next_flips.push_unique(max(flip, sign * digit))
        }
      }

      flips = next_flips
    }
  }

  KnownBits.from_masks(a.width, zeros: can_be_zero & ~can_be_one, ones: can_be_one & ~can_be_zero)
}

test "an absolute value, and its model, are the best possible for every narrow operand" {
  width = each(1..=8)
  for a in every_value(width) {
    best = shared_bits(width, members(a).map(x => slow_abs(x, width)))
    expect a.abs() == best
    expect column_abs(a) == best
  }
}

test "an absolute value is the best possible at every width" {
  width = each(1..=64)
  var rng = random.new(u64(width))
  for _ in 0..200 {
    a = random_value(edit rng, width)
    expect a.abs() == column_abs(a)
  }
}

test "an absolute value allows the real one" (width: Width, sample: Sample) {
  expect sample.known(width).abs().allows(slow_abs(sample.integer(width), width))
}

// Calling its highest bit zero would rule out a real result.
test "the most negative integer is its own absolute value" {
  width = each(1..=64)
  (zero, low_zeros) = (KnownBits.constant(width, 0), "0".repeat(width - 1))
  least = bits("1" + low_zeros)
  expect zero.subtract(least) == least
  expect least.abs() == least
  expect bits("?" + low_zeros).abs() == bits("?" + low_zeros)
  expect KnownBits.unknown(width).abs() == KnownBits.unknown(width)
  expect KnownBits.unknown(width).abs().compare(:signed_less, zero) == :unknown
}

test "an absolute value that may wrap still knows its other fixed bits" {
  expect bits("??????00").abs() == bits("??????00")
  expect bits("1?000000").abs() == bits("??000000")
}

// -128 stays 10000000, and -127 becomes 01111111.
expect bits("1000000?").abs() == bits("????????")
