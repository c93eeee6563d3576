// Works backward through a shift.
part of knownbits

// Returns what's known of the shifted value and of the amount. It tries each count below the width,
// and then all the others at once, since they do the same.
pub fn KnownBits.infer_shift(
  self,
  kind: Shift,
  amount: KnownBits,
  output: KnownBits,
) -> (KnownBits, KnownBits)? {
  require @width == output.width

  claim are_best(result, self, amount, (x, count) => output.allows(shifted(x, kind, count, @width)))

  var found = @infer_oversized_shift(kind, amount, output)
  proof oversized_are_tried(self, kind, amount, output)
  for count in u64(0)..u64(@width) {
    // What's been found is the best answer for the counts that have been tried.
    invariant has_tried(found, self, kind, amount, output, count)

    proof one_more_is_tried(found, self, kind, amount, output, count)
    if amount.allows(count) and @infer_shift_by(kind, count, output) is some(value) {
      found = either(found, value, exactly(amount.width, count))
    }
  }

  proof all_are_tried(found, self, kind, amount, output)
  found
}

// The same for an amount that's fully known, which leaves only the value to learn about.
pub fn KnownBits.infer_shift_by(self, kind: Shift, count: u64, output: KnownBits) -> KnownBits? {
  require @width == output.width

  proof allowed_is_bounded(output, output.ones)

  // A bit that's shifted in as zero can't be one.
  if output.ones & ~shift_word(all_ones(@width), kind, count, @width) != 0 { return none }
  @with_bits(
    sources(output.zeros(), kind, count, @width),
    sources(output.ones, kind, count, @width),
  )
}

fn KnownBits.infer_oversized_shift(
  self,
  kind: Shift,
  amount: KnownBits,
  output: KnownBits,
) -> (KnownBits, KnownBits)? {
  require @width == output.width

  (try @infer_shift_by(kind, u64(@width), output), try amount.at_least(u64(@width)))
}

// Adds one more alternative to those that were found.
fn either(found: (KnownBits, KnownBits)?, a: KnownBits, b: KnownBits) -> (KnownBits, KnownBits) {
  require if found is some((left, right)) { left.width == a.width and right.width == b.width }

  (left, right) = found else return (a, b)
  (left.join(a), right.join(b))
}

// Returns the bits that a shift moves or copies to the places in `mask`.
fn sources(mask: u64, kind: Shift, count: u64, width: Width) -> u64 {
  require mask <= all_ones(width)

  if kind == :left { return shift_word(mask, :right_unsigned, count, width) }
  moved = shift_word(mask, :left, count, width)

  // The highest `count` places are filled with copies of the sign.
  filled = ~shift_word(all_ones(width), :right_unsigned, count, width)
  if kind == :right_signed and mask & filled != 0 { moved | sign_bit(width) } else { moved }
}
