import knownbits { KnownBits, Width }
import ./model { Sample }

test "digits are read and written with the highest bit first" {
  known = KnownBits.from_masks(5, zeros: 0b01000, ones: 0b10001)
  expect KnownBits.parse("10??1") == known
  expect "{known}" == "10??1"
}

test "what's written reads back the same" (width: Width, sample: Sample) {
  known = sample.known(width)
  expect KnownBits.parse("{known}") == known
}

test "text that isn't 1 to 64 digits is refused" {
  expect KnownBits.parse("?".repeat(64)) == KnownBits.unknown(64)
  expect KnownBits.parse("?".repeat(65)) fails :digit_count(65)
  expect KnownBits.parse("") fails :digit_count(0)
  expect KnownBits.parse("10x1") fails :bad_digit(2)
  expect KnownBits.parse("1é") fails :bad_digit(1)
}

test "every other character is refused, and the first one's place is reported" {
  character = Char(u8(each(0..256)))
  text = "1{character}0{character}"
  if character is '0' | '1' | '?' {
    expect "{KnownBits.parse(text)}" == text
  } else {
    expect KnownBits.parse(text) fails :bad_digit(1)
    expect KnownBits.parse("0".repeat(70) + text) fails :bad_digit(71)
  }
}
