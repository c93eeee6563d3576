import knownbits { Width }
import ./model { Sample, bits, every_pair, members, shared_bits }

expect bits("000111???").join(bits("01?01?01?")) == bits("0???1????")

test "a join has the bits that all the integers of both alternatives share" {
  width = each(1..=4)
  for (a, b) in every_pair(width) {
    expect a.join(b) == shared_bits(width, members(a) + members(b))
  }
}

test "joins agree in any order or grouping" (width: Width, x: Sample, y: Sample, z: Sample) {
  (a, b, c) = (x.known(width), y.known(width), z.known(width))
  expect a.join(b).join(c) == c.join(a).join(b)
}
