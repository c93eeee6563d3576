// Works backward through wrapping addition and subtraction. A sum's columns only affect each other
// through their carries, so this first finds all that's known of those.
part of knownbits

pub fn KnownBits.infer_add(self, other: KnownBits, output: KnownBits) -> (KnownBits, KnownBits)? {
  require @width == other.width, @width == output.width

  (try @as_addend(other, output), try other.as_addend(self, output))
}

// x - y is z exactly when (not x) + y is (not z).
pub fn KnownBits.infer_subtract(
  self,
  other: KnownBits,
  output: KnownBits,
) -> (KnownBits, KnownBits)? {
  require @width == other.width, @width == output.width

  (left, right) = try @bit_not().infer_add(other, output.bit_not())
  (left.bit_not(), right)
}

// The bits of a whole word that have to be zero, and those that have to be one. Unlike a KnownBits,
// it may contradict itself. A value says nothing about the columns above its width, so those never
// hold back the ones below, and the sum wraps.
data Masks { zeros: u64, ones: u64 }

fn KnownBits.masks(self) -> Masks { Masks { zeros: @zeros(), ones: @ones } }

// Returns what's known of one operand of a sum.
fn KnownBits.as_addend(self, other: KnownBits, sum: KnownBits) -> KnownBits? {
  carries = known_carries(@masks(), other.masks(), sum.masks())
  if carries.zeros & carries.ones != 0 { return none }
  addend = known_addend(other.masks(), sum.masks(), carries)
  @with_bits(addend.zeros, addend.ones)
}

// Returns what's known of the carry into each column, which contradicts itself if there's no sum.
//
// In a column, a one in either operand and a zero in the sum are each a vote for carrying out a
// one, and their opposites are votes for carrying out a zero. Two votes settle it. One vote for a
// digit passes that digit on from the carry in to the carry out, and so passes the other one back.
fn known_carries(a: Masks, b: Masks, sum: Masks) -> Masks {
  (settled, votes) = (settled_carries(a, b, sum), any_vote(a, b, sum))
  Masks {
    zeros: spread(settled.zeros, up: votes.zeros, down: votes.ones),
    ones: spread(settled.ones, up: votes.ones, down: votes.zeros),
  }
}

// Returns the carries that one column settles by itself: its carry out if it has two votes, and its
// carry in if it's fully known. Nothing is carried into the lowest.
fn settled_carries(a: Masks, b: Masks, sum: Masks) -> Masks {
  incoming = parity(a, b, sum)
  Masks {
    zeros: (majority(a.zeros, b.zeros, sum.ones) <<% 1) | incoming.zeros | 1,
    ones: (majority(a.ones, b.ones, sum.zeros) <<% 1) | incoming.ones,
  }
}

// Returns the columns that have a vote for each digit.
fn any_vote(a: Masks, b: Masks, sum: Masks) -> Masks {
  Masks { zeros: a.zeros | b.zeros | sum.ones, ones: a.ones | b.ones | sum.zeros }
}

// An operand's bit follows from the other operand's, the carry in and the sum's, if all are known.
// It also has to equal the carry out, if any of those three votes the other way.
fn known_addend(other: Masks, sum: Masks, carries: Masks) -> Masks {
  (rest, votes) = (parity(other, carries, sum), any_vote(other, carries, sum))
  Masks {
    zeros: rest.zeros | ((carries.zeros >> 1) & votes.ones),
    ones: rest.ones | ((carries.ones >> 1) & votes.zeros),
  }
}

// Returns the xor of three words, where all of them are known.
fn parity(a: Masks, b: Masks, c: Masks) -> Masks {
  known = (a.zeros | a.ones) & (b.zeros | b.ones) & (c.zeros | c.ones)
  odd = a.ones ^ b.ones ^ c.ones
  Masks { zeros: known & ~odd, ones: known & odd }
}

fn majority(a: u64, b: u64, c: u64) -> u64 { (a & b) | (a & c) | (b & c) }

// Copies each set bit as far as it can go. It passes from bit i to bit i + 1 if `up` has bit i, and
// the other way if `down` does.
fn spread(bits: u64, up: u64, down: u64) -> u64 { spread_up(bits, up) | spread_down(bits, down) }

// That's just how a carry runs through a row of ones, so one addition does it.
fn spread_up(bits: u64, links: u64) -> u64 { bits | (((bits & links) +% links) ^ links) }

fn spread_down(bits: u64, links: u64) -> u64 {
  spread_up(bits.reverse_bits(), (links <<% 1).reverse_bits()).reverse_bits()
}
