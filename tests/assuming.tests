import knownbits { Comparison, Truth }
import random
import ./model {
  best_operands, bits, every_pair, is_true, near, nudged, probe_operands, random_integer,
  random_value,
}

test "comparing with a constant settles leading bits" {
  (x, sixteen, zero) = (bits("????????"), bits("00010000"), bits("00000000"))
  expect x.assume(:unsigned_less, sixteen, true) == (bits("0000????"), sixteen)
  expect x.assume(:unsigned_less, sixteen, false) == (x, sixteen)
  expect x.assume(:signed_less, zero, true) == (bits("1???????"), zero)
  expect x.assume(:signed_less, zero, false) == (bits("0???????"), zero)
  expect x.assume(:unsigned_less, zero, true) is none
}

test "a comparison can teach about both operands" {
  (a, b) = (bits("??1?"), bits("0?0?"))
  expect a.assume(:unsigned_less, b, true) == (bits("001?"), bits("010?"))
  expect a.assume(:signed_less, b, false) == (bits("0?1?"), b)
}

test "a single bit that's set is the lesser as signed, and the greater as unsigned" {
  expect bits("?").assume(:signed_less, bits("?"), true) == (bits("1"), bits("0"))
  expect bits("?").assume(:unsigned_less, bits("?"), true) == (bits("0"), bits("1"))
}

test "a signed comparison that only -2 and -3 fit settles both operands" {
  expect bits("1??0").assume(:signed_at_least, bits("?1?1"), true) == (bits("1110"), bits("1101"))
}

test "ruling out one integer only settles a last unknown bit" {
  eleven = bits("1011")
  expect bits("10?1").assume(:equal, eleven, false) == (bits("1001"), eleven)
  expect bits("10??").assume(:equal, eleven, false) == (bits("10??"), eleven)
  expect eleven.assume(:equal, eleven, false) is none
}

test "nothing lies beyond the ends of a word" {
  x = bits("?".repeat(64))
  expect x.assume(:unsigned_greater, bits("1".repeat(64)), true) is none
  expect x.assume(:unsigned_at_least, bits("0".repeat(64)), false) is none
  expect x.assume(:signed_greater, bits("0" + "1".repeat(63)), true) is none
  expect x.assume(:signed_less, bits("1" + "0".repeat(63)), true) is none
}

test "assuming a comparison gives the best answer for every narrow operand" {
  (width, comparison, outcome) = (each(1..=4), each(Comparison.all), each(true, false))
  for (a, b) in every_pair(width) {
    expect a.assume(comparison, b, outcome)
      == best_operands(a, b, (x, y) => is_true(x, comparison, y, width) == outcome)
  }
}

test "assuming a comparison of close integers gives the best answer at every width" {
  (width, outcome) = (each(1..=64), each(true, false))
  var rng = random.new(u64(width))
  for _ in 0..20 {
    integer = random_integer(edit rng, width)
    other = nudged(edit rng, integer, width)
    (a, b) = (near(edit rng, integer, width), near(edit rng, other, width))
    for comparison in Comparison.all {
      expect a.assume(comparison, b, outcome)
        == best_operands(a, b, (x, y) => is_true(x, comparison, y, width) == outcome)
    }
  }
}

test "assuming rules out just what compare does, however many bits are unknown" {
  (width, outcome) = (each(1..=64), each(true, false))
  ruled_out = if outcome { Truth.no } else { Truth.yes }
  var rng = random.new(u64(width))
  for _ in 0..20 {
    (a, b) = (random_value(edit rng, width), random_value(edit rng, width))
    for comparison in Comparison.all {
      expect a.assume(comparison, b, outcome)
        == probe_operands(a, b, (left, right) => left.compare(comparison, right) != ruled_out)
    }
  }
}
