import knownbits { InvalidBits, KnownBits }

test "masks say which bits are zero, one and unknown" {
  bits = KnownBits.from_masks(4, zeros: 0b0100, ones: 0b0001)
  expect [0, 1, 2, 3].map(i => bits.bit(i)) == [:one, :unknown, :zero, :unknown]
  expect bits.zeros() == 0b0100 and bits.ones == 0b0001 and bits.unknowns() == 0b1010
  expect bits.value() is none

  x = u64(each(0..32))
  expect bits.allows(x) == (x is 0b0001 | 0b0011 | 0b1001 | 0b1011)
}

test "bits that contradict each other or lie outside the width are refused" {
  expect KnownBits.from_masks(8, zeros: 0x11, ones: 0x10) fails :contradictory
  expect KnownBits.from_masks(8, zeros: 0x100) fails :outside_width
  expect KnownBits.from_masks(8, ones: 0x100) fails :outside_width
  expect KnownBits.constant(8, 256) fails :outside_width
}

test "each refusal says what was wrong" {
  expect "{InvalidBits.outside_width}" == "a known bit lies outside the width"
  expect "{InvalidBits.contradictory}" == "a bit is given as both zero and one"
  expect "{InvalidBits.digit_count(65)}" == "expected 1 to 64 digits, but found 65"
  expect "{InvalidBits.bad_digit(2)}" == "expected 0, 1 or ? at byte 2"
}

test "the narrowest and the widest integers can be known or unknown" {
  (width, greatest) = each((1, u64(1)), (64, u64.max_value()))
  expect KnownBits.constant(width, greatest).value() == greatest
  expect KnownBits.constant(width, 0).zeros() == greatest
  expect KnownBits.unknown(width).unknowns() == greatest
  expect KnownBits.unknown(width) == KnownBits.from_masks(width)
}
