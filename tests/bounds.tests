import knownbits { KnownBits }
import ./model { bits, every_value, members, to_signed }

expect bits("?01?").unsigned_min() == 2 and bits("?01?").unsigned_max() == 11
expect bits("?01?").signed_min() == -6 and bits("?01?").signed_max() == 3
expect bits("?").signed_min() == -1 and bits("?").signed_max() == 0

test "the bounds are the least and the greatest integer that's allowed" {
  width = each(1..=5)
  for known in every_value(width) {
    unsigned = members(known)
    expect unsigned.min() == known.unsigned_min() and unsigned.max() == known.unsigned_max()

    signed = unsigned.map(x => Int(to_signed(x, width)))
    expect signed.min() == known.signed_min() and signed.max() == known.signed_max()
  }
}

test "an unknown word has the whole range" {
  word = KnownBits.unknown(64)
  expect word.unsigned_min() == 0 and word.unsigned_max() == u64.max_value()
  expect word.signed_min() == Int.min_value() and word.signed_max() == Int.max_value()
}
