import knownbits { Comparison, Truth, Width }
import ./model { Sample, bits, every_pair, is_true, members }

expect bits("0???").compare(:unsigned_less, bits("1???")) == :yes
expect bits("0???").compare(:signed_less, bits("1???")) == :no
expect bits("???0").compare(:equal, bits("???1")) == :no
expect bits("000?").compare(:unsigned_at_most, bits("0001")) == :yes
expect bits("000?").compare(:unsigned_less, bits("0001")) == :unknown

// Two values that know the same may still be different integers.
expect bits("?").compare(:equal, bits("?")) == :unknown

test "a comparison of narrow operands is unknown only if it can go either way" {
  (width, comparison) = (each(1..=3), each(Comparison.all))
  for (a, b) in every_pair(width) {
    outcomes = members(a).flat_map(x => members(b).map(y => is_true(x, comparison, y, width)))
    expected: Truth = if not outcomes.has(false) {
      :yes
    } else if not outcomes.has(true) {
      :no
    } else {
      :unknown
    }

    expect a.compare(comparison, b) == expected
  }
}

test "a comparison is never wrong at any width" (width: Width, p: Sample, q: Sample) {
  for comparison in Comparison.all {
    answer = p.known(width).compare(comparison, q.known(width))
    outcome = is_true(p.integer(width), comparison, q.integer(width), width)
    expect answer != if outcome { Truth.no } else { Truth.yes }
  }
}
