import random
import ./model { best_operand, bits, every_pair, near, nudged, random_integer }

expect bits("1?0?").combine(bits("?10?")) == bits("110?")
expect bits("?10?").combine(bits("1?0?")) == bits("110?")
expect bits("1???").combine(bits("0??1")) is none

test "combining narrow values keeps just the integers that both allow" {
  width = each(1..=4)
  for (a, b) in every_pair(width) { expect a.combine(b) == best_operand(a, x => b.allows(x)) }
}

test "combining keeps just the integers that both allow at every width" {
  width = each(1..=64)
  var rng = random.new(u64(width))
  for _ in 0..50 {
    integer = random_integer(edit rng, width)
    other = nudged(edit rng, integer, width)
    (a, b) = (near(edit rng, integer, width), near(edit rng, other, width, count: 64))
    expect a.combine(b) == best_operand(a, x => b.allows(x))
    expect b.combine(a) == a.combine(b)
  }
}
