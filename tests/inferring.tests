import knownbits { KnownBits }
import random
import ./model {
  best_operand, best_operands, bits, every_pair, every_value, near, nudged, pairs_of,
  random_integer, to_signed, wrap,
}

expect bits("??1").infer_bit_not(bits("1??")) == bits("0?1")
expect bits("??1?").infer_bit_and(bits("?1??"), bits("1000")) == (bits("101?"), bits("110?"))
expect bits("??0?").infer_bit_or(bits("?0??"), bits("0111")) == (bits("010?"), bits("001?"))
expect bits("?1?").infer_bit_xor(bits("1??"), bits("011")) == (bits("11?"), bits("10?"))
expect bits("????").infer_sign_extend(bits("?1??????")) == bits("1???")
expect bits("????").infer_sign_extend(bits("01??????")) is none
expect bits("????").infer_zero_extend(bits("?1??????")) is none
expect bits("1???").infer_truncate(bits("0?")) == bits("1?0?")

fn has_best_logic(a: KnownBits, b: KnownBits, output: KnownBits) -> Bool {
  a.infer_bit_not(output) == best_operand(a, x => output.allows(wrap(~x, a.width)))
    and a.infer_bit_and(b, output) == best_operands(a, b, (x, y) => output.allows(x & y))
    and a.infer_bit_or(b, output) == best_operands(a, b, (x, y) => output.allows(x | y))
    and a.infer_bit_xor(b, output) == best_operands(a, b, (x, y) => output.allows(x ^ y))
}

test "working back through logic gives the best answer for every narrow operand and result" {
  width = each(1..=3)
  values = every_value(width)
  for (a, b) in every_pair(width) {
    for output in values { expect has_best_logic(a, b, output) }
  }
}

test "working back through logic gives the best answer at every width" {
  width = each(1..=64)
  var rng = random.new(u64(width))
  for _ in 0..20 {
    (x, y) = (random_integer(edit rng, width), random_integer(edit rng, width))
    (a, b) = (near(edit rng, x, width), near(edit rng, y, width))
    for real in [wrap(~x, width), x & y, x | y, x ^ y] {
      integer = nudged(edit rng, real, width)
      expect has_best_logic(a, b, near(edit rng, integer, width, count: 16))
    }
  }
}

fn has_best_resizes(a: KnownBits, output: KnownBits) -> Bool {
  (from, to) = (a.width, output.width)
  unsigned = best_operand(a, x => output.allows(wrap(x, to)))
  signed = best_operand(a, x => output.allows(wrap(to_signed(x, from), to)))
  (to > from or a.infer_truncate(output) == unsigned)
    and (to < from or a.infer_zero_extend(output) == unsigned)
    and (to < from or a.infer_sign_extend(output) == signed)
}

test "working back through a change of width gives the best answer for every narrow value" {
  (from, to) = (each(1..=5), each(1..=5))
  for (a, output) in pairs_of(every_value(from), every_value(to)) {
    expect has_best_resizes(a, output)
  }
}

test "working back through a change between any two widths gives the best answer" {
  from = each(1..=64)
  var rng = random.new(u64(from))
  for to in 1..=64 {
    x = random_integer(edit rng, from)
    for real in [wrap(x, to), wrap(to_signed(x, from), to)] {
      integer = nudged(edit rng, real, to)
      output = near(edit rng, integer, to, count: 64)
      expect has_best_resizes(near(edit rng, x, from), output)
    }
  }
}
