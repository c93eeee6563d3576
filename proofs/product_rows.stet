// Lemmas about long multiplication of 64-bit words.
part of knownbits

proof fn product_splits(x_ones: u64, x: u64, y_ones: u64, y: u64) {
  require x_ones & ~x == 0, y_ones & ~y == 0

  claim x *% y == (x_ones *% y_ones) +% (y_ones *% (x & ~x_ones)) +% (x *% (y & ~y_ones))

  prove x & ~x_ones == x - x_ones
  prove y & ~y_ones == y - y_ones
}

// Taking one more bit of y into account either changes nothing, or adds one row.
proof fn one_row(start: u64, x: u64, y: u64, rest: u64) {
  require rest != 0

  spec place = rest.trailing_zeros()
  spec before = start +% (x *% (y & ~rest))
  spec after = start +% (x *% (y & ~(rest & (rest - 1))))
  claim after == before or after == wrapped(before + (x <<% place), 64)

  spec done = y & ~rest
  spec next = y & ~(rest & (rest - 1))
  prove next == done or next == done + (1 << place)
}
