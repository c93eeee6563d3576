// Each of the caller's bugs that README.md lists panics, and the valid calls beside it don't.
import knownbits { KnownBits, Width }
import sim
import tasks

fn panics(action: fn()) -> Bool {
  tasks.isolated(() => action()) catch _ { return true }
  false
}

test "operands of different widths are refused" {
  a = KnownBits.unknown(each(1..=64))
  sim.allow_panics(8 * 63)
  for width in 1..=64 {
    b = KnownBits.unknown(width)
    differ = a.width != b.width
    expect panics(() => { _ = a.join(b) }) == differ
    expect panics(() => { _ = a.bit_and(b) }) == differ
    expect panics(() => { _ = a.bit_or(b) }) == differ
    expect panics(() => { _ = a.bit_xor(b) }) == differ
    expect panics(() => { _ = a.add(b) }) == differ
    expect panics(() => { _ = a.subtract(b) }) == differ
    expect panics(() => { _ = a.multiply(b) }) == differ
    expect panics(() => { _ = a.compare(:equal, b) }) == differ
  }
}

test "a fact whose widths differ is refused, and isn't called impossible" {
  a = KnownBits.constant(each(1..=64), 0)
  sim.allow_panics(14 * 63)
  for width in 1..=64 {
    b = KnownBits.constant(width, 1)
    differ = a.width != b.width
    expect panics(() => { _ = a.combine(b) }) == differ
    expect panics(() => { _ = a.assume(:unsigned_greater, b, true) }) == differ
    expect panics(() => { _ = a.assume(:signed_less, b, false) }) == differ
    expect panics(() => { _ = a.infer_bit_not(b) }) == differ
    for (other, output) in [(a, b), (b, a)] {
      expect panics(() => { _ = a.infer_bit_and(other, output) }) == differ
      expect panics(() => { _ = a.infer_bit_or(other, output) }) == differ
      expect panics(() => { _ = a.infer_bit_xor(other, output) }) == differ
      expect panics(() => { _ = a.infer_add(other, output) }) == differ
      expect panics(() => { _ = a.infer_subtract(other, output) }) == differ
    }
  }
}

test "a shift's result has to have the value's width, whatever the amount's is" {
  a = KnownBits.constant(each(1..=64), 0)
  sim.allow_panics(2 * 63)
  for width in 1..=64 {
    b = KnownBits.constant(width, 1)
    expect panics(() => { _ = a.infer_shift(:left, a, b) }) == (width != a.width)
    expect panics(() => { _ = a.infer_shift_by(:left, 0, b) }) == (width != a.width)
    expect not panics(() => { _ = a.infer_shift(:left, b, a) })
  }
}

test "a result that's too narrow for an extension, or too wide for a truncation, is refused" {
  a = KnownBits.constant(each(1..=64), 0)
  sim.allow_panics(2 * 63)
  for width in 1..=64 {
    b = KnownBits.constant(width, 1)
    expect panics(() => { _ = a.infer_zero_extend(b) }) == (width < a.width)
    expect panics(() => { _ = a.infer_sign_extend(b) }) == (width < a.width)
    expect panics(() => { _ = a.infer_truncate(b) }) == (width > a.width)
  }
}

test "extending to fewer bits and truncating to more are refused" {
  known = KnownBits.unknown(each(1..=64))
  sim.allow_panics(2 * 63)
  for width in 1..=64 {
    expect panics(() => { _ = known.zero_extend(width) }) == (width < known.width)
    expect panics(() => { _ = known.sign_extend(width) }) == (width < known.width)
    expect panics(() => { _ = known.truncate(width) }) == (width > known.width)
  }
}

test "a bit index outside the width is refused" {
  known = KnownBits.unknown(each(1..=64))
  indexes = [Int.min_value(), -1, 0, known.width - 1, known.width, 63, 64, 256, Int.max_value()]
  sim.allow_panics(indexes.size)
  for index in indexes {
    expect panics(() => { _ = known.bit(index) }) == (index < 0 or index >= known.width)
  }
}

test "a width outside 1 to 64 is refused" {
  (width, is_bad) = each((-1, true), (0, true), (1, false), (64, false), (65, true), (257, true))
  if is_bad { sim.allow_panics(6) }
  expect (Width.of(width) is none) == is_bad
  expect panics(() => { _ = KnownBits.unknown(width) }) == is_bad
  expect panics(() => {
    _ = KnownBits.constant(width, 0) catch _ { return }
  }) == is_bad

  expect panics(() => {
    _ = KnownBits.from_masks(width) catch _ { return }
  }) == is_bad

  expect panics(() => { _ = KnownBits.unknown(1).zero_extend(width) }) == is_bad
  expect panics(() => { _ = KnownBits.unknown(1).sign_extend(width) }) == is_bad
  expect panics(() => { _ = KnownBits.unknown(64).truncate(width) }) == is_bad
}
