import knownbits { KnownBits }
import random
import ./model {
  best_operands, bits, choices, every_pair, every_value, near, nudged, probe_operands,
  random_integer, wrap,
}

expect bits("0?0?").infer_add(bits("00?1"), bits("?110")) == (bits("0101"), bits("0001"))
expect bits("00??").infer_subtract(bits("00??"), bits("1101")) == (bits("0000"), bits("0011"))

test "a result can be impossible although the sum allows it" {
  expect bits("000?").add(bits("0001")) == bits("00??")
  expect bits("000?").infer_add(bits("0001"), bits("0011")) is none
}

test "a branch's condition can be followed back to a pointer's low bits" {
  (p, four, seven) = (KnownBits.unknown(64), KnownBits.constant(64, 4), KnownBits.constant(64, 7))
  sum = p.add(four)
  (masked, _) =
    sum.bit_and(seven).assume(:equal, KnownBits.constant(64, 0), true) else panic("dead")
  (aligned, _) = sum.infer_bit_and(seven, masked) else panic("dead")
  expect aligned == bits("?".repeat(61) + "000")
  expect p.infer_add(four, aligned) == (bits("?".repeat(61) + "100"), four)
}

test "what's known of a carry can cross a whole word in either direction" {
  (one, low_unknown) = (KnownBits.constant(64, 1), bits("0" + "?".repeat(63)))
  all_but_top = bits("0" + "1".repeat(63))
  expect low_unknown.infer_add(one, bits("1" + "?".repeat(63))) == (all_but_top, one)
  expect KnownBits.unknown(64).infer_add(one, bits("1" + "0".repeat(63))) == (all_but_top, one)
}

// Returns true if some a + b, or some a - b if `sign` is -1, is allowed by `output`. It works a
// column at a time as on paper, and keeps every carry that can happen.
fn can_give(a: KnownBits, b: KnownBits, sign: Int, output: KnownBits) -> Bool {
  var carries: List<Int> = [0]
  for index in 0..a.width {
    (xs, ys, digits) = (choices(a, index), choices(b, index), choices(output, index))
    var next = List<Int>()
    for carry in carries {
      for x in xs {
        for y in ys {
          total = x + sign * y + carry
          if digits.has(total.floor_mod(2)) { next.push_unique(total.floor_div(2)) }
        }
      }
    }

    carries = next
  }

  not carries.is_empty()
}

fn infer(a: KnownBits, b: KnownBits, sign: Int, output: KnownBits) -> (KnownBits, KnownBits)? {
  if sign == 1 { a.infer_add(b, output) } else { a.infer_subtract(b, output) }
}

test "working back through a sum gives the best answer for every narrow operand and result" {
  (width, sign) = (each(1..=4), each(1, -1))
  values = every_value(width)
  for (a, b) in every_pair(width) {
    for output in values {
      expect infer(a, b, sign, output)
        == best_operands(a, b, (x, y) => output.allows(wrap(x + sign * i128(y), width)))
    }
  }
}

test "working back through a sum gives the best answer at every width" {
  (width, sign) = (each(1..=64), each(1, -1))
  var rng = random.new(u64(width))
  for _ in 0..30 {
    (x, y) = (random_integer(edit rng, width), random_integer(edit rng, width))
    z = nudged(edit rng, wrap(x + sign * i128(y), width), width)

    // Each of the three may be nearly known, or have most of its bits unknown.
    counts = [4, 40, 400]
    (i, j, k) = (rng.below(3), rng.below(3), rng.below(3))
    (a, b) = (near(edit rng, x, width, counts[i]), near(edit rng, y, width, counts[j]))
    output = near(edit rng, z, width, counts[k])
    expect infer(a, b, sign, output)
      == probe_operands(a, b, (left, right) => can_give(left, right, sign, output))
  }
}
