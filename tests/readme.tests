import knownbits { KnownBits }
import ./model { best_answer, bits, wrap }

test "README.md's first program gives what it says" {
  index = KnownBits.parse("0000????")
  offset = index.multiply(KnownBits.constant(8, 4)).add(KnownBits.constant(8, 1))
  expect "{offset}" == "00????01"
  expect offset.compare(:unsigned_less, KnownBits.constant(8, 64)).name == "yes"
}

fn inside_branch(p: KnownBits) -> KnownBits? {
  (four, seven) = (KnownBits.constant(p.width, 4), KnownBits.constant(p.width, 7))
  sum = p.add(four)
  masked = sum.bit_and(seven)

  (masked_inside, _) = try masked.assume(:equal, KnownBits.constant(p.width, 0), true)
  (sum_inside, _) = try sum.infer_bit_and(seven, masked_inside)
  (p_inside, _) = try p.infer_add(four, sum_inside)
  p_inside
}

test "README.md's way to follow a branch's condition gives what it says" {
  expect inside_branch(bits("????????")) == bits("?????100")
  expect inside_branch(bits("???????1")) is none
}

test "x < x isn't found to be impossible, as README.md warns" {
  x = bits("????")
  (left, right) = x.assume(:unsigned_less, x, true) else panic("it's called impossible")
  expect left.combine(right) == x
}

// These aren't the best answers. If a change improves them, README.md needs other examples.
test "the products that README.md warns about are as it says" {
  (small, fifteen) = (bits("000011??"), bits("00001111"))
  expect best_answer(small, fifteen, (x, y) => x * y) == bits("1???0???")
  expect small.multiply(fifteen) == bits("1???????")

  (a, b) = (bits("01111?"), bits("1111?1"))
  expect best_answer(a, b, (x, y) => wrap(x * y, 6)) == bits("100???")
  expect a.multiply(b) == bits("??????")
  expect bits("011?1?").multiply(bits("0000?1")) == bits("0?????")
  expect bits("011?1?").multiply(bits("000011")) == bits("??????")
}

test "README.md's way to use an amount's low 5 bits works at every width" {
  width = each(1..=64)
  amount = bits("1".repeat(width))
  result = KnownBits.constant(32, 1).shift(:left, amount.truncate(min(amount.width, 5)))
  expect result.value() == u64(1) << (amount.ones % 32)
}
