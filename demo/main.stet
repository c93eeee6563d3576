// Four small uses of the package: three from a compiler, and one from a circuit tool.
import knownbits { KnownBits }

// `x & mask` does nothing if each bit that it clears is already known to be zero.
fn is_redundant(mask: u64, x: KnownBits) -> Bool { x.unsigned_max() & ~mask == 0 }

fn check_masks() {
  byte = KnownBits.unknown(8).zero_extend(32)
  product = byte.multiply(byte)
  Console.print("A byte times a byte is {product}")
  for mask in [u64(0xffff), 0x7fff] {
    verdict = if is_redundant(mask, product) { "can be removed" } else { "has to stay" }
    Console.print("  & 0x{mask.hex(4)} {verdict}")
  }
}

// Finds what's true on every pass of a loop that starts at 3 and adds 8. A join can only forget
// bits, so this settles within `width` rounds.
fn analyze_loop() {
  step = KnownBits.constant(16, 8)
  var offset = KnownBits.constant(16, 3)
  loop {
    next = offset.join(offset.add(step))
    if next == offset { break }
    offset = next
  }

  Console.print("An offset that starts at 3 and grows by 8 is {offset}")
  Console.print("  Is it ever 64? {offset.compare(:equal, KnownBits.constant(16, 64)).name}")
}

// Analyzes a loop that starts at 0 and adds 4 while it's under 100. Assuming the loop's condition
// in each round is what keeps the counter's high bits known.
fn analyze_bounded_loop() {
  (step, limit) = (KnownBits.constant(32, 4), KnownBits.constant(32, 100))
  var counter = KnownBits.constant(32, 0)
  while counter.assume(:unsigned_less, limit, true) is some((inside, _)) {
    next = counter.join(inside.add(step))
    if next == counter {
      is_small = inside.compare(:unsigned_less, KnownBits.constant(32, 128))
      Console.print("A counter that grows by 4 while it's under 100 is {counter}")
      Console.print("  Inside the loop it's {inside}")
      Console.print("  Is it under 128 there? {is_small.name}")
      return
    }

    counter = next
  }

  Console.print("The loop's body is dead")
}

// A selector's low wire is tied to 0, so half of a decoder's outputs can never turn on.
fn find_stuck_wires() {
  selector = KnownBits.parse("??0")
  outputs = KnownBits.constant(8, 1).shift(:left, selector)
  Console.print("A decoder whose selector is {selector} puts out {outputs}")
  for wire in 0..outputs.width {
    if outputs.bit(wire) != :unknown {
      Console.print("  Wire {wire} is always {outputs.bit(wire).name}")
    }
  }
}

fn main() {
  check_masks()
  analyze_loop()
  analyze_bounded_loop()
  find_stuck_wires()
}
