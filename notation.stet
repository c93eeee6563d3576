// Reads and writes known bits as text such as "10??", with the highest bit first.
part of knownbits

// Reads one of 0, 1 and ? for each bit, so the number of digits is the width.
pub fn KnownBits.parse(digits: Str) -> KnownBits fails InvalidBits {
  claim succeeds == (1 <= digits.size <= 64 and digits.bytes.all(digit => is_digit(digit)))
  claim if succeeds { spells(digits.bytes, result) }

  // A failure names the first bad digit, or if there's none, the number of digits.
  claim match digits.bytes.find_where(digit => not is_digit(digit)) {
    some(first) => fails :bad_digit(at) and at == first
    none => succeeds or fails :digit_count(count) and count == digits.size
  }

  if digits.bytes.find_where(digit => digit is not '0' | '1' | '?') is some(at) {
    fail :bad_digit(at)
  }

  width = Width.of(digits.size) else fail :digit_count(digits.size)
  var zeros = u64(0), ones = u64(0)
  for at, digit in digits.bytes {
    invariant every index in 0..64 {
      has_bit(zeros, index) == (width - at <= index < width and digits[width - 1 - index] == '0')
    }

    invariant every index in 0..64 {
      has_bit(ones, index) == (width - at <= index < width and digits[width - 1 - index] == '1')
    }

    invariant fits(zeros, width), fits(ones, width), zeros & ones == 0

    place = u64(1) << (width - 1 - at)
    if digit == '0' { zeros |= place }
    if digit == '1' { ones |= place }
  }

  KnownBits.from_masks(width, zeros, ones)
}

pub KnownBits is Shown {
  fn text(self) -> Text {
    claim spells(result.bytes, self)

    var digits = ""
    for index in reverse 0..@width {
      digits.push(match @bit(index) {
        :zero => '0'
        :one => '1'
        :unknown => '?'
      })
    }

    digits
  }
}

// Whether the text has one digit for each bit, highest first, that says what's known of it.
pub spec fn spells(digits: [u8], known: KnownBits) -> Bool {
  digits.size == known.width
    and every at in 0..digits.size { digits[at] == digit_for(known.bit(known.width - 1 - at)) }
}

pub spec fn digit_for(bit: Bit) -> u8 {
  match bit {
    :zero => '0'
    :one => '1'
    :unknown => '?'
  }
}

pub spec fn is_digit(byte: u8) -> Bool { byte == '0' or byte == '1' or byte == '?' }
