// Works backward through an operation. Each call takes the operands and `output`, a value that
// allows the result, and returns what's then known of the operands, or none if that's impossible.
part of knownbits

pub fn KnownBits.infer_bit_not(self, output: KnownBits) -> KnownBits? {
  require @width == output.width

  @combine(output.bit_not())
}

// A one needs ones on both sides, and a zero needs a zero opposite a one.
pub fn KnownBits.infer_bit_and(
  self,
  other: KnownBits,
  output: KnownBits,
) -> (KnownBits, KnownBits)? {
  require @width == other.width, @width == output.width

  left = try @with_bits(zeros: output.zeros() & other.ones, ones: output.ones)
  (left, try other.with_bits(zeros: output.zeros() & @ones, ones: output.ones))
}

// A zero needs zeros on both sides, and a one needs a one opposite a zero.
pub fn KnownBits.infer_bit_or(
  self,
  other: KnownBits,
  output: KnownBits,
) -> (KnownBits, KnownBits)? {
  require @width == other.width, @width == output.width

  left = try @with_bits(zeros: output.zeros(), ones: output.ones & other.zeros())
  (left, try other.with_bits(zeros: output.zeros(), ones: output.ones & @zeros()))
}

pub fn KnownBits.infer_bit_xor(
  self,
  other: KnownBits,
  output: KnownBits,
) -> (KnownBits, KnownBits)? {
  require @width == other.width, @width == output.width

  (try @combine(output.bit_xor(other)), try other.combine(output.bit_xor(self)))
}

// Here and in the other changes of width, the output's width is the new one.
pub fn KnownBits.infer_zero_extend(self, output: KnownBits) -> KnownBits? {
  require output.width >= @width

  @with_bits(output.zeros(), output.ones)
}

pub fn KnownBits.infer_sign_extend(self, output: KnownBits) -> KnownBits? {
  require output.width >= @width

  @with_bits(fold_into_sign(output.zeros(), @width), fold_into_sign(output.ones, @width))
}

pub fn KnownBits.infer_truncate(self, output: KnownBits) -> KnownBits? {
  require output.width <= @width

  @with_bits(output.zeros(), output.ones)
}

// Moves each bit of the mask that lies above the width down to the sign bit, which it's a copy of.
fn fold_into_sign(mask: u64, width: Width) -> u64 {
  if mask > all_ones(width) { (mask & all_ones(width)) | sign_bit(width) } else { mask }
}
