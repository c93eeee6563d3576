// Lemmas which show that `shift` loses no precision. Each bit of a shifted integer is a copy of one
// bit, or zero. So a real result for a bit after a stage comes from one for its source before it.
part of knownbits

// One integer, and the ways in which it may be shifted.
spec data Shifting { x: u64, kind: Shift, amount: KnownBits, width: Width }

spec fn shifting(a: KnownBits, x: u64, kind: Shift, amount: KnownBits) -> Shifting {
  Shifting { x, kind, amount, width: a.width }
}

// Whether `count` is allowed, has no bit of `rest`, and puts `is_one` at `index`.
spec fn count_lands(job: Shifting, rest: u64, count: u64, index: Int, is_one: Bool) -> Bool {
  job.amount.allows(count)
    and count & rest == 0
    and lands_on(job.x, job.kind, count, job.width, index) == is_one
}

spec fn can_land(job: Shifting, rest: u64, index: Int, is_one: Bool) -> Bool {
  any count: u64 { count_lands(job, rest, count, index, is_one) }
}

// Whether each bit of `word` comes from some such count.
spec fn is_blend(job: Shifting, rest: u64, word: u64) -> Bool {
  every index in 0..job.width { can_land(job, rest, index, has_bit(word, index)) }
}

// What each stage of `shift` keeps true.
spec fn has_real_bits(
  answer: KnownBits,
  a: KnownBits,
  kind: Shift,
  amount: KnownBits,
  rest: u64,
) -> Bool {
  is_blend(shifting(a, a.ones, kind, amount), rest, answer.ones)
    and is_blend(shifting(a, a.maybe_ones, kind, amount), rest, answer.maybe_ones)
}

// Whether a stage can go from `rest` to `next_rest`, by dealing with the amount's bit `step`.
spec fn is_stage(amount: KnownBits, rest: u64, step: u64, next_rest: u64) -> Bool {
  rest & ~amount.unknowns() == 0 and step & ~rest == 0 and next_rest & ~(rest ^ step) == 0
}

proof fn first_shift_is_blend(job: Shifting) {
  require fits(job.x, job.width)

  spec word = shifted(job.x, job.kind, job.amount.ones, job.width)
  spec rest = job.amount.unknowns()
  claim is_blend(job, rest, word)

  prove every index in 0..job.width { can_land(job, rest, index, has_bit(word, index)) } by {
    bit_moves(job.x, job.kind, job.amount.ones, job.width, index)
  }
}

proof fn first_bits_are_real(a: KnownBits, kind: Shift, amount: KnownBits) {
  claim has_real_bits(a.shift_by(kind, amount.ones), a, kind, amount, amount.unknowns())

  first_shift_is_blend(shifting(a, a.ones, kind, amount))
  first_shift_is_blend(shifting(a, a.maybe_ones, kind, amount))
}

proof fn step_is_allowed(amount: KnownBits, count: u64, rest: u64, step: u64, next_rest: u64) {
  require is_stage(amount, rest, step, next_rest), amount.allows(count), count & rest == 0

  claim count & next_rest == 0
  claim amount.allows(count | step) and (count | step) & next_rest == 0
  claim count | step == count + step
}

proof fn bit_can_land(job: Shifting, word: u64, index: Int, rest: u64, step: u64, next_rest: u64) {
  require is_blend(job, rest, word), is_stage(job.amount, rest, step, next_rest)
  require fits(word, job.width), fits(job.x, job.width), 0 <= index < job.width

  spec kept = has_bit(word, index)
  spec moved = lands_on(word, job.kind, step, job.width, index)
  claim can_land(job, next_rest, index, kept)
  claim can_land(job, next_rest, index, moved)

  // A bit that stays where it is keeps its count.
  prove can_land(job, rest, index, kept)

  // One that moves takes its source's count, plus the step. If it has no source, any count will do.
  spec source = if job.kind == :left {
    max(index - step, 0)
  } else {
    min(index + step, job.width - 1)
  }

  prove can_land(job, rest, source, has_bit(word, source))
  prove every count: u64 {
    if count_lands(job, rest, count, source, has_bit(word, source)) {
      can_land(job, next_rest, index, moved)
    }
  } by {
    step_is_allowed(job.amount, count, rest, step, next_rest)
    high_bits_are_zero(job.x, job.width)
    high_bits_are_zero(word, job.width)
  }
}

proof fn stage_keeps_blend(job: Shifting, word: u64, rest: u64, step: u64, next_rest: u64) {
  require is_blend(job, rest, word), is_stage(job.amount, rest, step, next_rest)
  require fits(word, job.width), fits(job.x, job.width)

  spec moved = shifted(word, job.kind, step, job.width)
  claim is_blend(job, next_rest, word & moved)
  claim is_blend(job, next_rest, word | moved)

  prove every index in 0..job.width {
    can_land(job, next_rest, index, has_bit(word & moved, index))
      and can_land(job, next_rest, index, has_bit(word | moved, index))
  } by {
    bit_moves(word, job.kind, step, job.width, index)
    bit_can_land(job, word, index, rest, step, next_rest)
  }
}

proof fn stage_keeps_bits_real(
  answer: KnownBits,
  a: KnownBits,
  kind: Shift,
  amount: KnownBits,
  rest: u64,
  next_rest: u64,
) {
  spec step = lowest_one(rest)

  require has_real_bits(answer, a, kind, amount, rest), answer.width == a.width
  require is_stage(amount, rest, step, next_rest)

  claim has_real_bits(answer.join(answer.shift_by(kind, step)), a, kind, amount, next_rest)

  allowed_is_bounded(a, a.ones)
  stage_keeps_blend(shifting(a, a.ones, kind, amount), answer.ones, rest, step, next_rest)
  spec greatest = shifting(a, a.maybe_ones, kind, amount)
  stage_keeps_blend(greatest, answer.maybe_ones, rest, step, next_rest)
}

proof fn real_bit_is_found(
  answer: KnownBits,
  a: KnownBits,
  kind: Shift,
  amount: KnownBits,
  z: u64,
  index: Int,
) {
  require has_real_bits(answer, a, kind, amount, 0), answer.allows(z), 0 <= index < a.width

  spec is_one = has_bit(z, index)
  claim any x: u64, count: u64 {
    a.allows(x)
      and amount.allows(count)
      and has_bit(shifted(x, kind, count, a.width), index) == is_one
  }

  // A one comes from the greatest integer, and a zero from the least.
  spec x = if is_one { a.maybe_ones } else { a.ones }
  allowed_is_bounded(a, x)
  prove can_land(shifting(a, x, kind, amount), 0, index, is_one)
  prove every count: u64 {
    has_bit(shifted(x, kind, count, a.width), index) == lands_on(x, kind, count, a.width, index)
  } by {
    bit_moves(x, kind, count, a.width, index)
  }
}
