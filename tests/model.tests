// What the tests compare the package with. It treats a KnownBits as a plain list of the integers
// that it allows, and never calls the package's operations.
import knownbits { Comparison, KnownBits, Shift, Width }
import random { Rng }

pub fn bits(digits: Str) -> KnownBits { KnownBits.parse(digits) }

// Returns 2 to the power of `width`.
pub fn modulus(width: Width) -> i128 { i128(1) << width }

// Returns the integer of this width that n wraps around to.
pub fn wrap(n: i128, width: Width) -> u64 { u64.wrap(n & (modulus(width) - 1)) }

// The makings of an integer of any width, and of what's known about it.
pub data Sample { number: u64, hidden: u64, turn: u8 }

// Generated numbers lean toward small ones, so they're rotated to reach the high bits too.
pub fn Sample.integer(self, width: Width) -> u64 { wrap(@number.rotate_left(@turn), width) }

pub fn Sample.known(self, width: Width) -> KnownBits {
  shown = wrap(~@hidden.rotate_right(@turn / 4), width)
  KnownBits.from_masks(width, zeros: shown & ~@integer(width), ones: shown & @integer(width))
}

// Returns a value with its own mix of digits, which is often lopsided. An even mix would almost
// never have a long carry chain, or few unknown bits.
pub fn random_value(edit rng: Rng, width: Width) -> KnownBits {
  var pool = "01?"
  for digit in ["0", "1", "?"] { pool += digit.repeat([0, 0, 6, 60][rng.below(4)]) }

  var digits = ""
  for _ in 0..width { digits.push(pool[rng.below(pool.size)]) }
  bits(digits)
}

// Returns every KnownBits of this width. There are 3 to the power of `width`.
pub fn every_value(width: Width) -> List<KnownBits> {
  var texts: List<Text> = [""]
  for _ in 0..width {
    texts = texts.flat_map(text => [text + "0", text + "1", text + "?"])
  }

  texts.map(text => bits(text))
}

// Returns every pair of operands of this width.
pub fn every_pair(width: Width) -> List<(KnownBits, KnownBits)> {
  pairs_of(every_value(width), every_value(width))
}

pub fn pairs_of(lefts: [KnownBits], rights: [KnownBits]) -> List<(KnownBits, KnownBits)> {
  lefts.flat_map(a => rights.map(b => (a, b)))
}

// Returns each integer that can be made by filling in the unknown bits.
pub fn members(known: KnownBits) -> List<u64> {
  var integers: List<u64> = [0]
  for index in 0..known.width {
    with_bit = integers.map(x => x + (u64(1) << index))
    match known.bit(index) {
      :zero => {}
      :one => integers = with_bit
      :unknown => integers += with_bit
    }
  }

  integers
}

// Returns the values that one bit can have.
pub fn choices(known: KnownBits, index: Int) -> List<Int> {
  match known.bit(index) {
    :zero => [0]
    :one => [1]
    :unknown => [0, 1]
  }
}

// Returns the least and the greatest integer, which between them give each bit every value that it
// can have. That's all that matters to an operation which only moves or copies bits.
pub fn extremes(known: KnownBits) -> List<u64> { [known.ones, known.ones + known.unknowns()] }

// Returns the best possible answer for these integers, which knows each bit that they all share.
pub fn shared_bits(width: Width, integers: [u64]) -> KnownBits {
  var zeros = u64(0), ones = u64(0)
  for index in 0..width {
    place = u64(1) << index
    if integers.all(x => x & place == 0) { zeros += place }
    if integers.all(x => x & place != 0) { ones += place }
  }

  KnownBits.from_masks(width, zeros, ones)
}

// Returns the best possible answer for an operation, by running it on every pair of integers.
pub fn best_answer(a: KnownBits, b: KnownBits, operation: fn(u64, u64) -> u64) -> KnownBits {
  shared_bits(a.width, members(a).flat_map(x => members(b).map(y => operation(x, y))))
}

// Returns the number that x stands for in two's complement.
pub fn to_signed(x: u64, width: Width) -> i128 {
  if i128(x) * 2 < modulus(width) { x } else { i128(x) - modulus(width) }
}

pub fn is_true(x: u64, comparison: Comparison, y: u64, width: Width) -> Bool {
  (signed_x, signed_y) = (to_signed(x, width), to_signed(y, width))
  match comparison {
    :equal => x == y
    :not_equal => x != y
    :unsigned_less => x < y
    :unsigned_at_most => x <= y
    :unsigned_greater => x > y
    :unsigned_at_least => x >= y
    :signed_less => signed_x < signed_y
    :signed_at_most => signed_x <= signed_y
    :signed_greater => signed_x > signed_y
    :signed_at_least => signed_x >= signed_y
  }
}

// Shifts one place at a time. After `width` places nothing changes any more.
pub fn slow_shift(x: u64, kind: Shift, count: u64, width: Width) -> u64 {
  var n = if kind == :right_signed { to_signed(x, width) } else { i128(x) }
  for _ in 0..min(count, u64(width)) {
    n = if kind == :left { wrap(n * 2, width) } else { n >> 1 }
  }

  wrap(n, width)
}

// Returns the best possible answer for a + b, or for a - b if `sign` is -1. It works a column at a
// time as on paper, and keeps every carry that can happen, so it's quick at any width.
pub fn column_sum(a: KnownBits, b: KnownBits, sign: Int = 1) -> KnownBits {
  var carries: List<Int> = [0], zeros = u64(0), ones = u64(0)
  for index in 0..a.width {
    var totals = List<Int>()
    for carry in carries {
      for x in choices(a, index) {
        for y in choices(b, index) { totals.push_unique(x + sign * y + carry) }
      }
    }

    if totals.all(total => total.floor_mod(2) == 0) { zeros += u64(1) << index }
    if totals.all(total => total.floor_mod(2) == 1) { ones += u64(1) << index }
    carries = totals.map(total => total.floor_div(2))
  }

  KnownBits.from_masks(a.width, zeros, ones)
}

// Returns the leading bits that the least and the greatest of these numbers share in two's
// complement, or no bits if either doesn't fit the width, whose integers start at `lowest`.
pub fn shared_leading_bits(width: Width, numbers: [i128], lowest: i128) -> KnownBits {
  sorted = numbers.sorted()
  (least, greatest) = (sorted[0], sorted[sorted.size - 1])
  if least < lowest or greatest >= lowest + modulus(width) { return bits("?".repeat(width)) }
  digits = "{shared_bits(width, [wrap(least, width), wrap(greatest, width)])}"
  (leading, _) = digits.cut('?')
  bits(leading.pad_end(width, '?'))
}

// Returns all that a fact says about an operand, by trying it on every integer.
pub fn best_operand(a: KnownBits, fact: fn(u64) -> Bool) -> KnownBits? {
  fitting = members(a).filter(x => fact(x))
  if fitting.is_empty() { none } else { shared_bits(a.width, fitting) }
}

// Returns all that a fact says about two operands, by trying it on every pair of integers.
pub fn best_operands(
  a: KnownBits,
  b: KnownBits,
  fact: fn(u64, u64) -> Bool,
) -> (KnownBits, KnownBits)? {
  (xs, ys) = (members(a), members(b))
  left = try best_operand(a, x => ys.any(y => fact(x, y)))
  (left, try best_operand(b, y => xs.any(x => fact(x, y))))
}

// Returns the best answer for operands with too many integers to list. `can_fit` only has to say
// whether any pair fits, and is asked again with each unknown bit made zero and made one.
pub fn probe_operands(
  a: KnownBits,
  b: KnownBits,
  can_fit: fn(KnownBits, KnownBits) -> Bool,
) -> (KnownBits, KnownBits)? {
  if not can_fit(a, b) { return none }
  (probe(a, left => can_fit(left, b)), probe(b, right => can_fit(a, right)))
}

fn probe(known: KnownBits, can_fit: fn(KnownBits) -> Bool) -> KnownBits {
  var zeros = known.zeros(), ones = known.ones
  for index in 0..known.width {
    if known.bit(index) != :unknown { continue }
    place = u64(1) << index
    if not can_fit(KnownBits.from_masks(known.width, zeros, ones + place)) {
      zeros += place
    } else if not can_fit(KnownBits.from_masks(known.width, zeros + place, ones)) {
      ones += place
    }
  }

  KnownBits.from_masks(known.width, zeros, ones)
}

// Returns a value that allows x, and has at most `count` unknown bits, so that its integers can be
// listed at any width. With `favors_ends`, the highest and the lowest bit are often among them.
pub fn near(
  edit rng: Rng,
  x: u64,
  width: Width,
  count: Int = 4,
  favors_ends: Bool = true,
) -> KnownBits {
  var shown = wrap(-1, width)
  for _ in 0..rng.below(count + 1) {
    index = if favors_ends {
      [0, width - 1, rng.below(width), rng.below(width)][rng.below(4)]
    } else {
      rng.below(width)
    }

    shown &= ~(u64(1) << index)
  }

  KnownBits.from_masks(width, zeros: shown & ~x, ones: shown & x)
}

// Returns an integer that often has long runs of one digit.
pub fn random_integer(edit rng: Rng, width: Width) -> u64 { random_value(edit rng, width).ones }

// Returns x, or now and then x with one bit flipped, which often makes a fact just impossible.
pub fn nudged(edit rng: Rng, x: u64, width: Width) -> u64 {
  if rng.below(3) == 0 { x ^ (u64(1) << rng.below(width)) } else { x }
}
