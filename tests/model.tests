// What the tests compare the package with. It treats a KnownBits as a plain list of the integers
// that it allows, and never calls the package's operations.
import knownbits { KnownBits, Width }

pub fn bits(digits: Str) -> KnownBits { KnownBits.parse(digits) }

// Returns 2 to the power of `width`.
pub fn modulus(width: Width) -> i128 { i128(1) << width }

// Returns the integer of this width that n wraps around to.
pub fn wrap(n: i128, width: Width) -> u64 { u64.wrap(n & (modulus(width) - 1)) }

// The makings of an integer of any width, and of what's known about it.
pub data Sample { number: u64, hidden: u64, turn: u8 }

// Generated numbers lean toward small ones, so they're rotated to reach the high bits too.
pub fn Sample.integer(self, width: Width) -> u64 { wrap(@number.rotate_left(@turn), width) }

pub fn Sample.known(self, width: Width) -> KnownBits {
  shown = wrap(~@hidden.rotate_right(@turn / 4), width)
  KnownBits.from_masks(width, zeros: shown & ~@integer(width), ones: shown & @integer(width))
}
