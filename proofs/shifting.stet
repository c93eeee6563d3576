// Lemmas about shifting a single integer. Two shifts by variables are too much to reason about at
// once, so these follow one bit at a time.
part of knownbits

// Whether a shift leaves a one at `index`.
spec fn lands_on(x: u64, kind: Shift, count: Int, width: Width, index: Int) -> Bool {
  0 <= index < width and match kind {
    :left => has_bit(x, index - count)
    :right_unsigned => has_bit(x, index + count)
    :right_signed => has_bit(x, min(index + count, width - 1))
  }
}

proof fn word_bit_moves(x: u64, count: Int, index: Int) {
  require 0 <= count < 64, 0 <= index < 64

  claim has_bit(x <<% count, index) == has_bit(x, index - count)
  claim has_bit(x >> count, index) == has_bit(x, index + count)
}

proof fn signed_bit_moves(n: Int, count: Int, index: Int) {
  require Int.min_value() <= n <= Int.max_value(), 0 <= count < 64, 0 <= index < 64

  claim has_bit(u64.wrap(n >> count), index) == has_bit(u64.wrap(n), min(index + count, 63))
}

proof fn bit_moves(x: u64, kind: Shift, count: u64, width: Width, index: Int) {
  require fits(x, width), 0 <= index < 64

  claim has_bit(shifted(x, kind, count, width), index) == lands_on(x, kind, count, width, index)

  prove shifted(x, kind, count, width) == shift_word(x, kind, count, width)

  match kind {
    :left => if count < 64 {
      mask_keeps_low_bits(x <<% count, width, index)
      word_bit_moves(x, Int(count), index)
    }
    :right_unsigned => { high_bits_are_zero(x, width) }
    :right_signed => {
      spec places = Int(min(count, 63))
      mask_keeps_low_bits(u64.wrap(sign_extended(x, width) >> places), width, index)
      signed_bit_moves(sign_extended(x, width), places, index)
      sign_fills_high_bits(x, width, min(index + places, 63))
    }
  }
}

proof fn shifts_keep_order(x: u64, y: u64, kind: Shift, count: u64, width: Width) {
  require x & ~y == 0, fits(y, width)

  spec less = shifted(x, kind, count, width)
  spec more = shifted(y, kind, count, width)
  claim less & ~more == 0

  prove fits(x, width)
  prove every i in 0..64 {
    if has_bit(less, i) { has_bit(more, i) }
  } by {
    bit_moves(y, kind, count, width, i)
  }
}

proof fn shifts_add_up(x: u64, kind: Shift, first: u64, second: u64, width: Width) {
  require fits(x, width), first + second <= u64.max_value()

  spec once = shifted(x, kind, first, width)
  spec twice = shifted(once, kind, second, width)
  spec together = shifted(x, kind, first + second, width)
  claim twice == together

  prove every i in 0..64 { has_bit(once, i) == lands_on(x, kind, first, width, i) }

  prove every i in 0..64 { has_bit(twice, i) == has_bit(together, i) } by {
    bit_moves(once, kind, second, width, i)
    bit_moves(x, kind, first + second, width, i)
  }
}

// Taking one more bit of the count into account either changes nothing, or shifts by that bit.
proof fn one_stage(x: u64, kind: Shift, count: u64, rest: u64, next_rest: u64, width: Width) {
  spec step = lowest_one(rest)

  require fits(x, width), rest != 0
  require next_rest == if step < width { rest ^ step } else { 0 }

  spec before = shifted(x, kind, count & ~rest, width)
  spec after = shifted(x, kind, count & ~next_rest, width)
  claim after == before or after == shifted(before, kind, step, width)

  spec done = count & ~rest
  if done != count & ~next_rest {
    if step < width {
      prove count & ~next_rest == done + step

      // The new bit of the count is one more shift, after those that are done.
      shifts_add_up(x, kind, done, step, width)
    } else {
      prove count >= done + step
      shifts_add_up(x, kind, done, step, width)
      prove shifted(x, kind, count, width) == shifted(x, kind, done + step, width)
    }
  }
}
