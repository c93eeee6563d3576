// What the tests of products share. Unlike the model, these call the package's operations.
import knownbits { KnownBits, Width }
import random
import ./model {
  bits, members, modulus, near, random_integer, shared_leading_bits, to_signed, wrap,
}

// Whether a times b is exactly `product`, in both orders.
pub fn gives(a: Str, b: Str, product: Str) -> Bool {
  bits(a).multiply(bits(b)) == bits(product) and bits(b).multiply(bits(a)) == bits(product)
}

// Whether `more` knows each bit that `less` does.
pub fn knows_at_least(more: KnownBits, less: KnownBits) -> Bool {
  more.zeros() & less.zeros() == less.zeros() and more.ones & less.ones == less.ones
}

// Returns a value that has up to four unknown bits, so that brute force can try all its integers.
// product_floors.tests was measured on these samples, so they have to be drawn just this way.
pub fn nearly_known(edit rng: random.Rng, width: Width) -> KnownBits {
  x = random_integer(edit rng, width)
  near(edit rng, x, width, favors_ends: false)
}

// How a product's operands are read, which decides its range and whether it overflows.
pub type Reading = signed | unsigned

fn Reading.number(self, x: u64, width: Width) -> i128 {
  match self {
    :signed => to_signed(x, width)
    :unsigned => x
  }
}

fn Reading.lowest(self, width: Width) -> i128 {
  match self {
    :signed => -modulus(width) / 2
    :unsigned => 0
  }
}

pub fn Reading.extend(self, a: KnownBits, width: Width) -> KnownBits {
  match self {
    :signed => a.sign_extend(width)
    :unsigned => a.zero_extend(width)
  }
}

// Checks that a product allows each real one, and knows their leading bits if none overflows. It
// tries every pair of integers, so the operands can't have many unknown bits.
pub fn check_range(a: KnownBits, b: KnownBits, reading: Reading) {
  (product, width) = (a.multiply(b), a.width)
  reals = members(a)
    .flat_map(x => members(b).map(y => reading.number(x, width) * reading.number(y, width)))
  expect reals.all(real => product.allows(wrap(real, width)))
  expect knows_at_least(product, shared_leading_bits(width, reals, reading.lowest(width)))
}
