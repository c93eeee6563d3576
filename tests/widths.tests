import knownbits { KnownBits, Width }
import sim
import tasks
import ./model { Sample, bits, every_value, members, shared_bits, to_signed, wrap }

expect bits("1?0").zero_extend(5) == bits("001?0")
expect bits("1?0").sign_extend(5) == bits("111?0")
expect bits("?10").sign_extend(5) == bits("???10")
expect bits("1?0").truncate(2) == bits("?0")

test "extending a narrow value gives the best possible answer" {
  (width, wider) = (each(1..=4), each(4, 5, 63, 64))
  for known in every_value(width) {
    integers = members(known)
    expect known.zero_extend(wider) == shared_bits(wider, integers)
    expect known.sign_extend(wider)
      == shared_bits(wider, integers.map(x => wrap(to_signed(x, width), wider)))
  }
}

test "truncating undoes extending" (width: Width, sample: Sample) {
  known = sample.known(width)
  expect known.zero_extend(64).truncate(width) == known
  expect known.sign_extend(64).truncate(width) == known
}

fn panics(action: fn()) -> Bool {
  tasks.isolated(() => action()) catch _ { return true }
  false
}

test "operands of different widths are refused" {
  (a, b) = (KnownBits.unknown(8), KnownBits.unknown(each(7, 8, 9)))
  differ = a.width != b.width
  if differ { sim.allow_panics(8) }
  expect panics(() => { _ = a.join(b) }) == differ
  expect panics(() => { _ = a.bit_and(b) }) == differ
  expect panics(() => { _ = a.bit_or(b) }) == differ
  expect panics(() => { _ = a.bit_xor(b) }) == differ
  expect panics(() => { _ = a.add(b) }) == differ
  expect panics(() => { _ = a.subtract(b) }) == differ
  expect panics(() => { _ = a.multiply(b) }) == differ
  expect panics(() => { _ = a.compare(:equal, b) }) == differ
}
