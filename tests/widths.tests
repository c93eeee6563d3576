import knownbits { KnownBits, Width }
import ./model { Sample, bits, every_value, members, shared_bits, to_signed, wrap }

expect bits("1?0").zero_extend(5) == bits("001?0")
expect bits("1?0").sign_extend(5) == bits("111?0")
expect bits("?10").sign_extend(5) == bits("???10")
expect bits("1?0").truncate(2) == bits("?0")

test "extending a narrow value gives the best possible answer" {
  (width, wider) = (each(1..=4), each(4, 5, 63, 64))
  for known in every_value(width) {
    integers = members(known)
    expect known.zero_extend(wider) == shared_bits(wider, integers)
    expect known.sign_extend(wider)
      == shared_bits(wider, integers.map(x => wrap(to_signed(x, width), wider)))
  }
}

test "truncating undoes extending" (width: Width, sample: Sample) {
  known = sample.known(width)
  expect known.zero_extend(64).truncate(width) == known
  expect known.sign_extend(64).truncate(width) == known
}
