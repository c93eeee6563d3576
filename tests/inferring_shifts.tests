import knownbits { KnownBits, Shift }
import random
import ./model {
  best_operand, best_operands, bits, every_value, near, nudged, pairs_of, random_integer,
  slow_shift, wrap,
}

expect bits("???????1").infer_shift(:left, bits("????"), bits("00000000"))
  == (bits("???????1"), bits("1???"))

expect bits("?000????").infer_shift(:right_signed, bits("??"), bits("1110????"))
  == (bits("1000????"), bits("10"))

test "each copy of the sign in a result is the value's sign, so they have to agree" {
  expect bits("????????").infer_shift_by(:right_signed, 3, bits("?1????01")) == bits("1??01???")
  expect bits("????????").infer_shift_by(:right_signed, 3, bits("01??????")) is none
}

test "a result can settle the amount and teach nothing about the value" {
  expect bits("1???").infer_shift(:right_unsigned, bits("???"), bits("001?"))
    == (bits("1???"), bits("010"))
}

test "an oversized amount fits, if the amount is wide enough to hold one" {
  (ones, zeros, any_word) = (bits("1".repeat(64)), bits("0".repeat(64)), bits("?".repeat(64)))
  expect ones.infer_shift(:left, bits("??????"), zeros) is none
  expect ones.infer_shift(:left, bits("???????"), zeros) == (ones, bits("1??????"))
  expect ones.infer_shift(:right_unsigned, any_word, zeros) == (ones, any_word)
  expect any_word.infer_shift(:right_signed, ones, ones) == (bits("1" + "?".repeat(63)), ones)
}

test "working back through a shift gives the best answer for every narrow operand and result" {
  (width, amount_width, kind) = (each(1..=4), each(1..=3), each(Shift.all))
  (values, amounts) = (every_value(width), every_value(amount_width))
  for (a, amount) in pairs_of(values, amounts) {
    for output in values {
      expect a.infer_shift(kind, amount, output)
        == best_operands(a, amount, (x, n) => output.allows(slow_shift(x, kind, n, width)))
    }
  }
}

test "working back through a shift gives the best answer at every width" {
  (width, kind) = (each(1..=64), each(Shift.all))
  var rng = random.new(u64(width))
  for _ in 0..20 {
    amount_width = [7, width, 1 + rng.below(64)][rng.below(3)]
    x = random_integer(edit rng, width)
    count = wrap(rng.below(width + 4), amount_width)
    (a, amount) = (near(edit rng, x, width), near(edit rng, count, amount_width, count: 8))
    z = nudged(edit rng, slow_shift(x, kind, count, width), width)
    output = near(edit rng, z, width, count: 200)
    expect a.infer_shift(kind, amount, output)
      == best_operands(a, amount, (y, n) => output.allows(slow_shift(y, kind, n, width)))
    expect a.infer_shift_by(kind, count, output)
      == best_operand(a, y => output.allows(slow_shift(y, kind, count, width)))
  }
}

test "a wholly unknown word learns just the bits that weren't shifted out" {
  (x, output) = (KnownBits.unknown(64), bits("10".repeat(28) + "0".repeat(8)))
  expect x.infer_shift_by(:left, 8, output) == bits("?".repeat(8) + "10".repeat(28))
  expect x.infer_shift_by(:left, 10, output) is none
  expect x.infer_shift(:left, x, output) == (x, bits("0".repeat(60) + "????"))
  expect x.infer_shift(:right_signed, x, output) == (output, KnownBits.constant(64, 0))
}
