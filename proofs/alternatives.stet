// Lemmas that build the best answer for a fact from those for its parts.
part of knownbits

spec fn joined(first: KnownBits?, second: KnownBits?) -> KnownBits? {
  a = first else return second
  b = second else return first
  if a.width == b.width { a.join(b) } else { none }
}

// If a fact holds in either of two ways, the best answer is the join of theirs.
proof fn joined_is_best(
  first: KnownBits?,
  second: KnownBits?,
  a: KnownBits,
  one_way: fn(u64) -> Bool,
  other_way: fn(u64) -> Bool,
  fact: fn(u64) -> Bool,
) {
  require is_best(first, a, one_way), is_best(second, a, other_way)
  require every x: u64 {
    if a.allows(x) { fact(x) == (one_way(x) or other_way(x)) }
  }

  claim is_best(joined(first, second), a, fact)

  prove every index: Int, is_one: Bool {
    if has_example(a, one_way, index, is_one) or has_example(a, other_way, index, is_one) {
      has_example(a, fact, index, is_one)
    }
  }

  if first is some(p) and second is some(q) {
    ends_are_allowed(p)
    ends_are_allowed(q)
    prove every z: u64, index: Int {
      if p.join(q).allows(z) and 0 <= index < a.width {
        has_example(a, fact, index, has_bit(z, index))
      }
    } by {
      spec (x, y) = if has_bit(z, index) { (p.maybe_ones, q.maybe_ones) } else { (p.ones, q.ones) }
      prove has_example(a, one_way, index, has_bit(x, index))
      prove has_example(a, other_way, index, has_bit(y, index))
    }
  }
}

proof fn either_are_best(
  first: (KnownBits, KnownBits)?,
  second: (KnownBits, KnownBits)?,
  a: KnownBits,
  b: KnownBits,
  one_way: fn(u64, u64) -> Bool,
  other_way: fn(u64, u64) -> Bool,
  fact: fn(u64, u64) -> Bool,
) {
  require are_best(first, a, b, one_way), are_best(second, a, b, other_way)
  require every x: u64, y: u64 { fact(x, y) == (one_way(x, y) or other_way(x, y)) }

  claim are_best(
    if second is some((left, right)) { either(first, left, right) } else { first },
    a,
    b,
    fact,
  )

  joined_is_best(
    left_of(first),
    left_of(second),
    a,
    x => fits_left(b, one_way, x),
    x => fits_left(b, other_way, x),
    x => fits_left(b, fact, x),
  )
  joined_is_best(
    right_of(first),
    right_of(second),
    b,
    y => fits_right(a, one_way, y),
    y => fits_right(a, other_way, y),
    y => fits_right(a, fact, y),
  )
}

// If a fact says one thing of each operand, neither teaches anything about the other.
proof fn separate_are_best(
  left: KnownBits?,
  right: KnownBits?,
  a: KnownBits,
  b: KnownBits,
  of_left: fn(u64) -> Bool,
  of_right: fn(u64) -> Bool,
  fact: fn(u64, u64) -> Bool,
) {
  require is_best(left, a, of_left), is_best(right, b, of_right)
  require every x: u64, y: u64 {
    if a.allows(x) and b.allows(y) { fact(x, y) == (of_left(x) and of_right(y)) }
  }

  claim are_best(both(left, right), a, b, fact)

  if left is some(p) and right is some(q) {
    prove has_example(a, of_left, 0, has_bit(p.ones, 0))
      and has_example(b, of_right, 0, has_bit(q.ones, 0))
    reworded_is_best(left, a, of_left, x => fits_left(b, fact, x))
    reworded_is_best(right, b, of_right, y => fits_right(a, fact, y))
  }
}
