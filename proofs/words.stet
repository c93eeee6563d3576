// Basic lemmas about the bits of plain 64-bit words, and about the helpers in words.stet.
part of knownbits

spec fn between(low: u64, x: u64, high: u64) -> Bool { low & ~x == 0 and x & ~high == 0 }

// Whether x and y are the same apart from the bits in `unknowns`.
spec fn agree(x: u64, y: u64, unknowns: u64) -> Bool { (x ^ y) & ~unknowns == 0 }

proof fn high_bits_agree(x: u64, y: u64, unknowns: u64, index: Int) {
  require 0 <= index < 64, agree(x, y, unknowns), unknowns >> index == 0

  claim x >> index == y >> index
}

proof fn all_ones_has_low_bits(width: Width) {
  claim fits(all_ones(width), width)
  claim every i in 0..64 { has_bit(all_ones(width), i) == (i < width) } by bits
}

proof fn mask_keeps_low_bits(x: u64, width: Width, index: Int) {
  require 0 <= index < 64

  claim has_bit(x & all_ones(width), index) == (index < width and has_bit(x, index))
}

proof fn high_bits_are_zero(x: u64, width: Width) {
  require fits(x, width)

  claim every i in 0..64 {
    if has_bit(x, i) { i < width }
  }
}

proof fn sign_fills_high_bits(x: u64, width: Width, index: Int) {
  require 0 <= index < 64

  claim has_bit(u64.wrap(sign_extended(x, width)), index) == has_bit(x, min(index, width - 1))
}

proof fn has_a_bit_outside(mask: u64, other: u64) {
  claim (mask & ~other != 0)
    == any i in 0..64 { has_bit(mask, i) and not has_bit(other, i) } by bits
}

proof fn has_bits_one_by_one(x: u64, zeros: u64, ones: u64) {
  claim has_bits(x, zeros, ones) == every i in 0..64 {
    not (has_bit(zeros, i) and has_bit(x, i)) and not (has_bit(ones, i) and not has_bit(x, i))
  } by bits
}
