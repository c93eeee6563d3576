# Reviews

## 2027-01-06, at fcba816: no bug found

**Tried,** from a separate program that took the package by `stet add`:
- About 1.2 million calls against brute force in Python, with no mismatch. That covers every operand of up to
  9 bits for `abs`, not and the ranges, every pair of up to 5 bits for products and 4 bits for the other
  forward calls, `combine` and `assume`, and every triple of up to 3 bits for the `infer_` calls that take two
  operands. A product was held to what README.md promises, and every other call to the best answer.
- Among those, every operation at each width from 1 to 64, on input built from a known answer: integers near
  zero, powers of two and the most negative one, equal operands, results with one bit flipped, and shift
  amounts at the width and far beyond it.
- Misuse. Wrong widths and a bad bit index panic, in a release too. Bad text and a constant that's too wide
  are refused, and a caller can't change a value's fields.
- Analyzing a loop that multiplies, for every start and factor of 3 to 8 bits. It always settled.
- Time, with nearly all 64 bits unknown. `infer_shift` took up to 0.9 µs, a product 0.5 µs, and the other
  calls that were timed under 60 ns.
- Each sentence of README.md's "What's proved" against its claims. None says more than they do.

**For the owner to decide.** These gaps are documented, and each behaves as README.md says:
1. `abs()` of `????????` is `????????`, and of `10000000` is `10000000`. The ticket asks for a highest bit
   that's always zero, so that `if abs(x) < 0` can be dropped. But -128 wraps to itself, and SPEC.md forbids
   ruling out a result, so I think the program is right. It's the open question in NOTES.md.
2. `00000001` shifted left by 8 is `00000000`, and likewise at every width. A processor that uses only the
   amount's low bits gives 1 for a 32-bit shift by 32. A compiler for one gets a wrong constant, with no
   warning, unless it truncates the amount first. SPEC.md leaves this to the builder.
3. A product can lose every fixed bit: `01111?` times `1111?1` is `??????`, though it always starts with `100`.
   And knowing more can give less: `011?1?` times `0000?1` is `0?????`, but times `000011` it's `??????`. So
   learning from a branch may cost an optimization, but never gives a wrong answer.

## 2027-01-06, at 915a5f0: a second review, no bug found

**Tried,** where the first review didn't look:
- 360,000 calls, mostly of 31 to 64 bits and with any number of them unknown, against a Python model that
  works a column at a time. A product had to allow one known result, and every other call to give the best
  answer. Development, optimized, JavaScript and WebAssembly builds all agreed with it, and with each other.
- Calls that feed each other, through a Python build. On 30,000 random expressions with shared operands, I
  assumed a branch and then went backward and forward until nothing changed. I also analyzed 20,000 loops
  that have a condition. All settled, and none ruled out an integer from a real run.
- 2 million products against the package at 226a883, before they were mended. None lost a bit that either
  order knew then. They take about twice as long, and at worst 3.3 times (27 ns at 8 bits), where that ticket
  allowed "about three".
- Using it as a caller: README.md's two examples as printed, the demo, constants worked out at build time, a
  value as a Map's key, and proving a caller's own claims from the package's. `stet release` passes.
- Text that resembles the notation, such as `0b10`, `1_0`, a trailing newline, a full-width `？` and 100
  million digits. Each is refused with the right place or count. JSON can't be used to forge a value.

**For the owner to decide,** besides the three above. Both cost only precision, which SPEC.md allows:

4. A product can lose every fixed bit even when it doesn't wrap. README.md warns of that only for one that
   "can overflow".
   - `?11111??` times `11111111` (-1) is `????????`, though no signed product overflows, and subtracting it
     from zero gives `?0000???`. At 64 bits, the same shape loses 60 bits.
   - `000011??` (12 to 15) times `00001111` (15) is `????????`, though it's 180 to 225, and always `1???0???`.
     It fits as unsigned, but leading bits are only promised for a product that fits as signed.
5. README.md's "at least 98% of the fixed bits" is true of the tests' samples, but isn't a floor. On 3,000 new
   pairs of random 64-bit operands with up to four unknown bits each, products found 97.9%. With exactly four
   each, they found 97.3%.

## 2027-01-07: the owner has settled all five

- 1 to 3 stay as they are. An absolute value wraps the most negative integer, with no separate call, and an
  oversized shift moves every bit out. README.md keeps both warnings about products.
- 4 is mended for a product by -1, and for the leading bits of one that fits as unsigned. README.md says that any
  product may miss other fixed bits.
- 5 is mended in README.md, which gives its figures as measurements.
