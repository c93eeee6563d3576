// Masks and tricks on plain 64-bit words, which several operations share.
part of knownbits

fn all_ones(width: Width) -> u64 { u64.max_value() >> (64 - width) }

fn sign_bit(width: Width) -> u64 { u64(1) << (width - 1) }

// Returns the lowest bit of x that's set, in its place.
fn lowest_one(x: u64) -> u64 { x & (0 -% x) }

// Returns x with a one in every place below its highest one, so 00101000 gives 00111111.
fn filled_down(x: u64) -> u64 {
  if x == 0 { 0 } else { all_ones(x.bit_width()) }
}

// Returns the low `width` bits of x as a signed number.
fn sign_extended(x: u64, width: Width) -> Int {
  claim if fits(x, width) { result == signed(x, width) }

  Int.wrap(x <<% (64 - width)) >> (64 - width)
}
