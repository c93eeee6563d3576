import knownbits { KnownBits, Width }
import random
import ./model { Sample, bits, every_value, members, random_value, shared_bits, to_signed, wrap }

expect bits("1?0").zero_extend(5) == bits("001?0")
expect bits("1?0").sign_extend(5) == bits("111?0")
expect bits("?10").sign_extend(5) == bits("???10")
expect bits("1?0").truncate(2) == bits("?0")

test "extending a narrow value gives the best possible answer" {
  (width, wider) = (each(1..=4), each(4, 5, 63, 64))
  for known in every_value(width) {
    integers = members(known)
    expect known.zero_extend(wider) == shared_bits(wider, integers)
    expect known.sign_extend(wider)
      == shared_bits(wider, integers.map(x => wrap(to_signed(x, width), wider)))
  }
}

test "a change between any two widths only adds or drops leading digits" {
  from = each(1..=64)
  var rng = random.new(u64(from))
  for to in 1..=64 {
    for _ in 0..4 {
      known = random_value(edit rng, from)
      digits = "{known}"
      if to <= from { expect known.truncate(to) == bits(digits.last_bytes(to)) }
      if to >= from {
        expect known.zero_extend(to) == bits("0".repeat(to - from) + digits)
        expect known.sign_extend(to) == bits(digits.first_bytes(1).repeat(to - from) + digits)
      }
    }
  }
}

test "truncating undoes extending" (width: Width, sample: Sample) {
  known = sample.known(width)
  expect known.zero_extend(64).truncate(width) == known
  expect known.sign_extend(64).truncate(width) == known
}
