// Reads and writes known bits as text such as "10??", with the highest bit first.
part of knownbits

// Reads one of 0, 1 and ? for each bit, so the number of digits is the width.
pub fn KnownBits.parse(digits: Str) -> KnownBits fails InvalidBits {
  if digits.bytes.find_where(digit => digit is not '0' | '1' | '?') is some(at) {
    fail :bad_digit(at)
  }

  width = Width.of(digits.size) else fail :digit_count(digits.size)
  var zeros = u64(0), ones = u64(0)
  for at, digit in digits.bytes {
    place = u64(1) << (width - 1 - at)
    if digit == '0' { zeros |= place }
    if digit == '1' { ones |= place }
  }

  KnownBits.from_masks(width, zeros, ones)
}

pub KnownBits is Shown {
  fn text(self) -> Text {
    var digits = ""
    for index in reverse 0..@width {
      digits.push(match @bit(index) {
        :zero => '0'
        :one => '1'
        :unknown => '?'
      })
    }

    digits
  }
}
