// Shifts by partly known amounts. The amount is unsigned, and can have any width. Shifting by the
// width or more moves every bit out, which leaves zeros, or for :right_signed copies of the sign.
part of knownbits

pub type Shift = left | right_unsigned | right_signed

pub fn KnownBits.shift(self, kind: Shift, amount: KnownBits) -> KnownBits {
  claim result.width == @width
  claim every x: u64, count: u64 {
    if @allows(x) and amount.allows(count) { result.allows(shifted(x, kind, count, @width)) }
  }

  // A bit is only unknown if it's zero in one real result and one in another.
  claim every z: u64, index: Int {
    if result.allows(z) and 0 <= index < @width {
      any x: u64, count: u64 {
        @allows(x)
          and amount.allows(count)
          and has_bit(shifted(x, kind, count, @width), index) == has_bit(z, index)
      }
    }
  } by {
    real_bit_is_found(result, self, kind, amount, z, index)
  }

  claim if amount.unknowns() == 0 { result == @shift_by(kind, amount.ones) }

  // This works like a barrel shifter: each unknown bit of the amount is a further shift that may or
  // may not happen. So it takes at most seven steps, however many amounts are possible.
  var answer = @shift_by(kind, amount.ones), rest = amount.unknowns()
  proof first_bits_are_real(self, kind, amount)
  while rest != 0 {
    decreases rest
    invariant answer.width == @width, rest & ~amount.unknowns() == 0

    // The answer covers every count, leaving out the bits that are still to do,
    invariant every x: u64, count: u64 {
      if @allows(x) and amount.allows(count) {
        answer.allows(shifted(x, kind, count & ~rest, @width))
      }
    }

    // and each value that it gives a bit comes from one of those counts.
    invariant has_real_bits(answer, self, kind, amount, rest)

    step = lowest_one(rest)
    next = answer.join(answer.shift_by(kind, step))

    // Once a step moves every bit out, the larger ones can only do the same.
    next_rest = if step < @width { rest ^ step } else { 0 }
    prove every x: u64, count: u64 {
      if @allows(x) and amount.allows(count) {
        next.allows(shifted(x, kind, count & ~next_rest, @width))
      }
    } by {
      allowed_is_bounded(self, x)
      one_stage(x, kind, count, rest, next_rest, @width)
    }

    proof stage_keeps_bits_real(answer, self, kind, amount, rest, next_rest)
    answer = next
    rest = next_rest
  }

  answer
}

// Shifts by an amount that's fully known.
pub fn KnownBits.shift_by(self, kind: Shift, count: u64) -> KnownBits {
  claim result.width == @width
  claim every x: u64 {
    if @allows(x) { result.allows(shifted(x, kind, count, @width)) }
  } by {
    // x stays above the ones as they move,
    shifts_keep_order(@ones, x, kind, count, @width)

    // and below the bits that may be one.
    shifts_keep_order(x, @maybe_ones, kind, count, @width)
  }

  claim if @unknowns() == 0 { result.unknowns() == 0 }

  // The answer's least and greatest integers are real results, so no fixed bit is left unknown.
  claim result.ones == shifted(@ones, kind, count, @width)
  claim result.unsigned_max() == shifted(@unsigned_max(), kind, count, @width)

  KnownBits {
    width: @width,
    ones: shift_word(@ones, kind, count, @width),
    maybe_ones: shift_word(@maybe_ones, kind, count, @width),
  }
}

fn shift_word(x: u64, kind: Shift, count: u64, width: Width) -> u64 {
  require x <= all_ones(width)
  claim result == shifted(x, kind, count, width)

  match kind {
    :left => if count < 64 { (x <<% count) & all_ones(width) } else { 0 }
    :right_unsigned => if count < 64 { x >> count } else { 0 }
    :right_signed => u64.wrap(sign_extended(x, width) >> min(count, 63)) & all_ones(width)
  }
}

// What a shift makes of an integer of `width` bits.
pub spec fn shifted(x: u64, kind: Shift, count: u64, width: Width) -> u64 {
  opaque

  claim if fits(x, width) { fits(result, width) }

  if count >= width {
    return if kind == :right_signed and signed(x, width) < 0 { wrapped(-1, width) } else { 0 }
  }

  match kind {
    :left => wrapped(x << count, width)
    :right_unsigned => x >> count
    :right_signed => wrapped(signed(x, width) >> count, width)
  }
}
