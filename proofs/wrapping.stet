// Lemmas about arithmetic on 64-bit words, and how it relates to the claims' exact arithmetic.
part of knownbits

proof fn sum_wraps(x: u64, y: u64, width: Width) {
  claim wrapped(x + y, width) == (x +% y) & all_ones(width)
}

proof fn difference_wraps(x: u64, y: u64, width: Width) {
  claim wrapped(x - y, width) == (x -% y) & all_ones(width)
}

proof fn product_wraps(x: u64, y: u64, width: Width) {
  claim wrapped(x * y, width) == (x *% y) & all_ones(width)
}

proof fn signed_wraps(n: Int, width: Width) {
  claim wrapped(n, width) == u64.wrap(n) & all_ones(width)
}

proof fn carries_are_bounded(a_low: u64, x: u64, a_high: u64, b_low: u64, y: u64, b_high: u64) {
  require between(a_low, x, a_high), between(b_low, y, b_high)

  claim agree(
    x +% y,
    a_low +% b_low,
    ((a_low +% b_low) ^ (a_high +% b_high)) | (a_high & ~a_low) | (b_high & ~b_low),
  ) by bits
}

proof fn borrows_are_bounded(a_low: u64, x: u64, a_high: u64, b_low: u64, y: u64, b_high: u64) {
  require between(a_low, x, a_high), between(b_low, y, b_high)

  claim agree(
    x -% y,
    a_low -% b_high,
    ((a_low -% b_high) ^ (a_high -% b_low)) | (a_high & ~a_low) | (b_high & ~b_low),
  ) by bits
}

// Changing one bit of an operand leaves the carry into that place alone, so it flips that bit.
proof fn setting_flips_the_sum(x: u64, y: u64, index: Int) {
  require 0 <= index < 64

  spec place = u64(1) << index
  claim has_bit(x, index) or has_bit((x | place) +% y, index) != has_bit(x +% y, index) by bits
  claim has_bit(y, index) or has_bit(x +% (y | place), index) != has_bit(x +% y, index) by bits
}

proof fn changing_flips_the_difference(x: u64, y: u64, index: Int) {
  require 0 <= index < 64

  spec place = u64(1) << index
  claim has_bit(x, index) or has_bit((x | place) -% y, index) != has_bit(x -% y, index) by bits
  claim not has_bit(y, index) or has_bit(x -% (y & ~place), index) != has_bit(x -% y, index) by bits
}
