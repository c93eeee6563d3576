// Learns about integers from one more fact. Integers *fit* a fact if the operands allow them and
// it's true of them. `combine`, `assume` and each `infer_` call return none if no integers fit, and
// otherwise just the bits that are the same in all that do. `is_best` below says that exactly, and
// laws/learning.stet claims it of each call.
part of knownbits

// Returns what's known of an integer that both values describe, or none if that's impossible.
pub fn KnownBits.combine(self, other: KnownBits) -> KnownBits? {
  require @width == other.width

  claim if result is some(known) { known.width == @width }
  claim every x: u64 { permits(result, x) == (@allows(x) and other.allows(x)) }

  @with_bits(zeros: other.zeros(), ones: other.ones)
}

// Whether the answer says all that a fact does about an integer that `a` allows, and no more. It
// has to allow every integer that fits. And each digit that it leaves open for a bit has to be
// found in one of those, so it can only be a value if there is one.
pub spec fn is_best(answer: KnownBits?, a: KnownBits, fact: fn(u64) -> Bool) -> Bool {
  (every x: u64 {
    if a.allows(x) and fact(x) { permits(answer, x) }
  })
    and if answer is some(known) {
      known.width == a.width and every z: u64, index: Int {
        if known.allows(z) and 0 <= index < a.width {
          has_example(a, fact, index, has_bit(z, index))
        }
      }
    }
}

// The same for two operands. An integer fits on one side if it has a partner on the other.
pub spec fn are_best(
  answer: (KnownBits, KnownBits)?,
  a: KnownBits,
  b: KnownBits,
  fact: fn(u64, u64) -> Bool,
) -> Bool {
  is_best(left_of(answer), a, x => fits_left(b, fact, x))
    and is_best(right_of(answer), b, y => fits_right(a, fact, y))
}

// The terms that those two use.

pub spec fn permits(answer: KnownBits?, x: u64) -> Bool {
  answer is some(known) and known.allows(x)
}

pub spec fn has_example(a: KnownBits, fact: fn(u64) -> Bool, index: Int, is_one: Bool) -> Bool {
  any x: u64 { a.allows(x) and fact(x) and has_bit(x, index) == is_one }
}

pub spec fn fits_left(b: KnownBits, fact: fn(u64, u64) -> Bool, x: u64) -> Bool {
  any y: u64 { b.allows(y) and fact(x, y) }
}

pub spec fn fits_right(a: KnownBits, fact: fn(u64, u64) -> Bool, y: u64) -> Bool {
  any x: u64 { a.allows(x) and fact(x, y) }
}

pub spec fn left_of(answer: (KnownBits, KnownBits)?) -> KnownBits? {
  if answer is some((left, _)) { left } else { none }
}

pub spec fn right_of(answer: (KnownBits, KnownBits)?) -> KnownBits? {
  if answer is some((_, right)) { right } else { none }
}
