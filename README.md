# knownbits

Even when an integer's value is unknown, some of its bits may be certain. A multiple of 4, for example, always
ends in two zeros. This Stet package tracks each bit of an integer as zero, one or unknown, through logic,
arithmetic, shifts and comparisons, and it never rules out a result that could happen. It also works backward,
from a branch's condition to the operands. A compiler can use it to remove redundant masks and dead branches,
and a circuit tool can use it to find wires that never change.

## A first program

Run these commands in this folder. They make a program beside it, and add the package to that program.

```sh
stet new ../example tool empty
cd ../example
stet add ../knownbits local/knownbits
```

Here `../knownbits` is this folder, so change it if yours has another name. Then replace src/main.stet with
the following. It asks what's known of `index * 4 + 1`, for an index from 0 to 15.

```stet
import local/knownbits { KnownBits }

fn main() {
  index = KnownBits.parse("0000????")  // There are 8 bits, highest first, and ? is unknown.
  offset = index.multiply(KnownBits.constant(8, 4)).add(KnownBits.constant(8, 1))
  is_small = offset.compare(:unsigned_less, KnownBits.constant(8, 64))
  Console.print("The offset is {offset}")
  Console.print("Is it under 64? {is_small.name}")
}
```

Run it with `stet run`, and it prints:

```text
The offset is 00????01
Is it under 64? yes
```

For a longer example, run `stet run demo/main.stet` in this folder. It removes a mask, analyzes two loops and
finds stuck wires.

## Learning from a branch

Inside `if (p + 4) & 7 == 0`, more is known of `p` than outside it. To find out what, work the condition out
forward, and keep each value on the way. Then assume how the comparison came out, and undo the operations, last
one first. Replace src/main.stet with this:

```stet
import local/knownbits { KnownBits }

// Returns what's known of p inside `if (p + 4) & 7 == 0`, or none if that branch is dead.
fn inside_branch(p: KnownBits) -> KnownBits? {
  (four, seven) = (KnownBits.constant(p.width, 4), KnownBits.constant(p.width, 7))
  sum = p.add(four)
  masked = sum.bit_and(seven)

  (masked_inside, _) = try masked.assume(:equal, KnownBits.constant(p.width, 0), true)
  (sum_inside, _) = try sum.infer_bit_and(seven, masked_inside)
  (p_inside, _) = try p.infer_add(four, sum_inside)
  p_inside
}

fn main() {
  for digits in ["????????", "???????1"] {
    match inside_branch(KnownBits.parse(digits)) {
      some(inside) => Console.print("If p is {digits}, inside the branch it's {inside}")
      none => Console.print("If p is {digits}, the branch is dead")
    }
  }
}
```

`stet run` now prints:

```text
If p is ????????, inside the branch it's ?????100
If p is ???????1, the branch is dead
```

For the `else` branch, pass `false` to `assume`.

## The calls

A `KnownBits` has a width of 1 to 64 bits. It *allows* each integer of that width that agrees with the bits that
it knows. A bit of a result is *fixed* if it's the same for all the integers that the operands allow.

Integers go in and out as a `u64`, with negative ones in two's complement at that width, so -1 in 8 bits is 255.
Only `signed_min()` and `signed_max()` return an `Int`, where -1 is -1.

| To | Call |
|-|-|
| Make a value | `KnownBits.unknown(width)`, `.constant(width, value)`, `.from_masks(width, zeros, ones)`, `.parse("10??")` |
| Read it | `width`, `ones`, `zeros()`, `unknowns()`, `bit(index)`, `value()`, `allows(x)`, `"{a}"` |
| Get its range | `unsigned_min()`, `unsigned_max()`, `signed_min()`, `signed_max()` |
| Do logic | `bit_not()`, `bit_and(b)`, `bit_or(b)`, `bit_xor(b)` |
| Do wrapping arithmetic | `add(b)`, `subtract(b)`, [`multiply(b)`](#products), [`abs()`](#absolute-values) |
| Shift | `shift(kind, amount)`, or `shift_by(kind, count)` for a plain number. The kind is `:left`, `:right_unsigned` or `:right_signed`. |
| Compare | `compare(comparison, b)`, which gives `:yes`, `:no` or `:unknown`. The comparison is `:equal`, `:not_equal`, `:unsigned_less`, `:unsigned_at_most`, `:unsigned_greater`, `:unsigned_at_least`, or one of the last four with `signed`. |
| Keep what two alternatives agree on | `join(b)` |
| Change the width | `zero_extend(width)`, `sign_extend(width)`, `truncate(width)` |

- **Bad bits are refused.** `constant`, `from_masks` and `parse` fail with an `InvalidBits` if a bit lies
  outside the width, is both zero and one, or isn't written as `0`, `1` or `?`. `parse` needs 1 to 64 digits.
- **Widths have to match,** so extend or truncate an operand first. A mismatch is the caller's bug, and
  panics. So does a width outside 1 to 64, a bit index outside the width, or extending to fewer bits or
  truncating to more. Check a width that comes from input with `Width.of(n)`.
- **A shift's amount is unsigned, and can have any width.** Shifting by the value's width or more moves
  every bit out, which leaves zeros, or copies of the sign for `:right_signed`. Some processors use only the
  amount's low 5 bits instead. To model one, pass `amount.truncate(min(amount.width, 5))`.
- **Operands are taken to be independent.** `a.bit_xor(a)` isn't known to be zero, since two values that
  know the same may be different integers. `a == b` says whether they know the same, and
  `a.compare(:equal, b)` says whether the integers are equal.
- **A chain of calls may know less than it could.** It may leave a fixed bit unknown, or miss that a branch is
  dead, since a value doesn't record how its bits depend on each other, or on another value's.

### Learning from a fact

These calls take one more fact, and return what's then known of the operands. Integers *fit* if the operands
allow them and the fact is true of them.

| The new fact | Call | It returns |
|-|-|-|
| b describes the same integer | `a.combine(b)` | a |
| A comparison came out true or false | `a.assume(comparison, b, outcome)` | (a, b) |
| `output` allows the result of a not | `a.infer_bit_not(output)` | a |
| … of other logic | `a.infer_bit_and(b, output)`, `infer_bit_or`, `infer_bit_xor` | (a, b) |
| … of a sum or a difference | `a.infer_add(b, output)`, `infer_subtract` | (a, b) |
| … of a shift | `a.infer_shift(kind, amount, output)` | (a, amount) |
| … of a shift by a plain number | `a.infer_shift_by(kind, count, output)` | a |
| … of a change of width | `a.infer_zero_extend(output)`, `infer_sign_extend`, `infer_truncate` | a |

- **`none` means impossible.** No integers fit, so the branch is dead. Otherwise each operand comes back at
  its own width, and knows just the bits that are the same in all the integers that fit.
- **`output` has the width that the operation gives,** and for a change of width that's how you say the new
  one. A wrong width panics, as it does above, and is never called impossible. `output` may know less than the
  operation itself would give.
- **Operands are still independent.** If one integer is on both sides, `combine` the two answers. That's
  safe, but may not find everything: `x < x` isn't impossible for `????`.
- **There's no way back through a product or an absolute value.**

### Absolute values

`abs()` reads its operand as signed, and wraps as `subtract` does. `111111??` (-4 to -1) gives `00000???`, and
`???????1` gives `0??????1`. But the most negative integer is its own absolute value, so `10000000` (-128) gives
itself, and so does `????????`.

So you can drop `if abs(x) < 0` only when x can't be that integer, which means that its sign is known to be
zero, or another bit is known to be one. That's just when the answer's highest bit is known to be zero.

### Products

Multiplication is the one operation that may leave a fixed bit unknown. Like the others, it's proved to allow
every real result, and to give a known answer for known operands. These rules are proved too:

- **A product is the same in either order.**
- **A product keeps its leading bits if it can't overflow.** Read both operands as signed, or both as unsigned.
  If the least and the greatest product fit the width, the answer knows all the leading bits that those two
  share. If they fit both ways, it knows both sets of bits.
  - `111111??` (-4 to -1) times itself is 1 to 16, and gives `000?????`.
  - `0011????` (48 to 63) times `00000011` is 144 to 189, which only fits as unsigned, and gives `10??????`.
- **Multiplying by a fully known -1 is the same as subtracting from zero,** so it knows every fixed bit.
  `?11111??` times `11111111` is `?0000???`.

These rules are only tested:

- A product knows all that long multiplication does, with either operand first. The tests' `long_product`
  spells that method out, and is tried on all pairs of up to 4 bits, and on samples of up to 64.
- It knows the low bits that no unknown bit can reach, and multiplying by a power of two is as precise as
  shifting. Both are tried on samples of 1 to 64 bits.

**Beyond those rules, any product may miss fixed bits, whether or not it overflows.**

- `000011??` (12 to 15) times `00001111` is 180 to 225, and always `1???0???`, but it gives `1???????`.
- A product that can overflow may miss all of them. `01111?` times `1111?1` always starts with `100`, but no bit
  is known.
- Knowing more of an operand may give a product that knows less. `011?1?` times `0000?1` is `0?????`, but times
  `000011` it's `??????`. So to analyze a loop, join each round's value with the last one, as the demo does.
  That always settles.

The figures below are approximate measurements of the samples described, and aren't floors. Other operands may
do worse.

- The answer is the best possible for about 99% of all pairs of 4-bit operands.
- On 1,000 pairs at each of 16, 32 and 64 bits, with up to four unknown bits in each operand, it finds about 98%
  to 99% of the fixed bits. Those operands often have long runs of one digit.
- On 5,000 pairs of evenly random 64-bit operands, measured by hand, it found about 98% of the fixed bits with up
  to four unknown bits each, and about 97% with exactly four.
- On all pairs of 64-bit operands whose upper 60 bits are all zeros or all ones, it finds about 99.9% of the
  fixed bits.

With more unknown bits the best answer isn't worked out, and a test just checks that a sample of products knows
as many bits as it does today.

## What's proved

The compiler proves these for every width and every operand, one call at a time.

- If you run logic, arithmetic, a shift or a change of width on any integers that the operands allow, the
  computed value allows the result.
- A comparison answers `:yes` exactly when it's true of every allowed pair, and `:no` exactly when it's
  true of none.
- Fully known operands give a fully known answer to each of those operations.
- Bitwise logic, `zero_extend` and `truncate` lose nothing: each integer that the answer allows is a real
  result.
- Sums, differences, absolute values, shifts and `sign_extend` know every fixed bit. What's proved of a product
  is under [Products](#products).
- An absolute value's highest bit is known to be zero exactly when the operand doesn't allow the most negative
  integer. If the operand's sign is known to be zero, `abs()` returns it unchanged.
- A join allows all that either side does, and knows just the bits that they agree on. Order and grouping
  don't matter.
- `unknown`, `constant` and `from_masks` hold exactly the bits that they're given, and the last two fail
  only on bad bits. A bit outside the width is reported before a contradiction.
- A value allows just the integers that fit its width and agree with each known bit. Two values are `==`
  exactly when they have the same width and allow the same integers.
- The signed and unsigned `_min()` and `_max()` calls give the least and the greatest allowed integer.
- `parse` accepts exactly the texts of 1 to 64 digits, and holds just the bits that they spell, highest
  first. Its failure gives the place of the first bad digit, or if there's none, the number of digits.
- `"{a}"` writes the same notation. Printing a value and parsing it gives that value back, and parsing a text
  and printing it gives that text back.
- `combine`, `assume` and each `infer_` call give the best answer:
  - They never rule out integers that fit, and return none exactly when no integers do.
  - Otherwise each operand keeps its width, and knows exactly the bits that are the same in all the integers
    that fit. So it never forgets a bit, and asking again with the answers changes nothing.
  - `assume` agrees with `compare`. It returns none for a true outcome exactly when `compare` answers `:no`,
    and for a false one exactly when `compare` answers `:yes`.
- Every call ends. None panics or turns down its arguments, apart from the bad bits and the caller's bugs
  above.

## What's only tested

- The proofs take their definitions of wrapping, signs, absolute values, shifts and comparisons as given. So
  the tests compare the operations, forward and backward, with separate models, on all narrow operands and on
  samples of up to 64 bits.
- The caller's bugs above are checked for on every call. That they do panic is tested on every pair of widths,
  and on indexes and widths at and beyond each end of their range.
- A product's precision beyond its proved rules is only tested or measured, as [Products](#products) says.
- The wording of each failure's message is tested.

Speed is only measured by hand. With all 64 bits unknown, `infer_shift` takes under a microsecond, and tries at
most 65 counts. `combine`, `assume` and the other `infer_` calls have no loop, and take about 10 to 100 ns.

## Working on the package

In this folder, `stet test` runs the tests in a few seconds, and `stet prove --thorough` proves the claims in a
few minutes.

knownbits.stet defines the type, and each group of operations has a file beside it. A call's own claims are
beside its code, and so are the definitions that they use. Every public law is in laws/:

| File | Its laws say |
|-|-|
| values.stet | What a value means, that joins ignore order, and that text reads back |
| valid_calls.stet | That no valid call is refused |
| known_operands.stet | That known operands give a known answer |
| precision.stet | That an operation leaves no fixed bit unknown |
| products.stet | What a product knows |
| learning.stet | That learning from a fact gives the best answer |

The private lemmas behind them are in proofs/, and the tests and their slow models are in tests/.
