// Floors on how precise products are, beyond what's promised. Each is what today's code finds on
// one particular sample. So if a test fails, precision has been lost, and if a sample is drawn
// another way, its floor no longer means anything.
import random
import ./model { best_answer, bits, every_pair, every_value, pairs_of, random_value, wrap }
import ./product_helpers { check_range, knows_at_least, nearly_known }

test "a product of narrow operands allows every real one, and is nearly always the best possible" {
  var best_count = 0
  for (a, b) in every_pair(4) {
    (product, best) = (a.multiply(b), best_answer(a, b, (x, y) => wrap(x * y, 4)))
    expect knows_at_least(best, product)
    if product == best { best_count += 1 }
  }

  // This is out of 6,561 pairs.
  expect best_count >= 6499
}

test "a wide product of nearly known operands finds most of the bits that are fixed" {
  // These are what it finds today, in tenths of a percent.
  (width, least_share) = each((16, 992), (32, 987), (64, 984))
  var rng = random.new(u64(width)), found = 0, fixed = 0
  for _ in 0..1000 {
    (a, b) = (nearly_known(edit rng, width), nearly_known(edit rng, width))
    (product, best) = (a.multiply(b), best_answer(a, b, (x, y) => wrap(x *% y, width)))
    expect knows_at_least(best, product)
    found += width - product.unknowns().count_ones()
    fixed += width - best.unknowns().count_ones()
  }

  expect found * 1000 / fixed >= least_share
}

test "wide products with many unknown bits lose no more precision than they do today" {
  // Brute force is out of reach here, so this counts the bits that 1,000 products know.
  (width, least_found) = each((16, 5450), (32, 8750), (64, 12_045))
  var rng = random.new(u64(width)), found = 0
  for _ in 0..1000 {
    product = random_value(edit rng, width).multiply(random_value(edit rng, width))
    found += width - product.unknowns().count_ones()
  }

  expect found >= least_found
}

test "products of small signed integers find nearly all of the bits that are fixed" {
  // These are the upper 60 bits of each operand, and how many bits the products know today.
  (upper_a, upper_b, least_found) =
    each(("0", "0", 388_469), ("0", "1", 318_046), ("1", "1", 386_336))
  lows = every_value(4)
  lefts = lows.map(low => bits("{upper_a.repeat(60)}{low}"))
  rights = lows.map(low => bits("{upper_b.repeat(60)}{low}"))
  var found = 0, fixed = 0
  for (a, b) in pairs_of(lefts, rights) {
    check_range(a, b, :signed)
    expect a.multiply(b) == b.multiply(a)
    found += 64 - a.multiply(b).unknowns().count_ones()
    fixed += 64 - best_answer(a, b, (x, y) => x *% y).unknowns().count_ones()
  }

  expect found >= least_found and found * 1000 / fixed >= 999
}
