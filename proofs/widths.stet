// Lemmas about changes of width, forward and backward.
part of knownbits

proof fn extending_keeps_order(low: u64, x: u64, high: u64, width: Width) {
  require between(low, x, high)

  spec extended_low = u64.wrap(sign_extended(low, width))
  claim agree(
    u64.wrap(sign_extended(x, width)),
    extended_low,
    extended_low ^ u64.wrap(sign_extended(high, width)),
  )
}

proof fn zero_extension_has_bits(a: KnownBits, output: KnownBits, x: u64) {
  require output.width >= a.width, a.allows(x)

  claim output.allows(x) == has_bits(x, output.zeros(), output.ones)

  allowed_is_bounded(a, x)
}

proof fn truncation_has_bits(output: KnownBits, x: u64) {
  claim output.allows(wrapped(x, output.width)) == has_bits(x, output.zeros(), output.ones)

  sum_wraps(x, 0, output.width)
  masked_has_bits(output, x)
}

proof fn folding_has_bits(x: u64, width: Width, zeros: u64, ones: u64) {
  require x <= all_ones(width)

  claim has_bits(u64.wrap(sign_extended(x, width)), zeros, ones)
    == has_bits(x, fold_into_sign(zeros, width), fold_into_sign(ones, width)) by bits
}

proof fn sign_extension_has_bits(a: KnownBits, output: KnownBits, x: u64) {
  require a.allows(x)

  claim output.allows(wrapped(signed(x, a.width), output.width))
    == has_bits(x, fold_into_sign(output.zeros(), a.width), fold_into_sign(output.ones, a.width))

  allowed_is_bounded(a, x)
  signed_wraps(sign_extended(x, a.width), output.width)
  masked_has_bits(output, u64.wrap(sign_extended(x, a.width)))
  folding_has_bits(x, a.width, output.zeros(), output.ones)
}
