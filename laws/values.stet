// Laws about what a value means, and about joining values and writing them as text.
part of knownbits

// Nearly every claim is worded with `allows` or ==, so these two say what those mean.

pub proof fn allows_follows_the_bits(a: KnownBits, x: u64) {
  claim a.allows(x)
    == (fits(x, a.width) and every index in 0..a.width {
      if has_bit(x, index) { a.bit(index) != :zero } else { a.bit(index) != :one }
    })
}

pub proof fn equal_values_allow_the_same(a: KnownBits, b: KnownBits) {
  claim (a == b) == (a.width == b.width and every x: u64 { a.allows(x) == b.allows(x) })

  prove a.allows(a.ones) and a.allows(a.unsigned_max())
  prove b.allows(b.ones) and b.allows(b.unsigned_max())
}

// Alternatives can be merged in any order.
pub proof fn joins_ignore_order_and_grouping(a: KnownBits, b: KnownBits, c: KnownBits) {
  require a.width == b.width, b.width == c.width

  claim a.join(b) == b.join(a)
  claim a.join(b).join(c) == a.join(b.join(c))
  claim a.join(a) == a
}

// Reading and writing text undo each other.

pub proof fn text_reads_back(a: KnownBits) {
  claim KnownBits.parse("{a}") == a

  if KnownBits.parse("{a}") returns b { same_bits_are_equal(a, b) }
}

pub proof fn parsing_keeps_every_digit(digits: Str) {
  claim if KnownBits.parse(digits) returns a { "{a}" == digits }
}
