# Reviews

## 2027-01-06, at fcba816: no bug found

**Tried,** from a separate program that took the package by `stet add`:
- About 1.2 million calls against brute force in Python, with no mismatch. That covers every operand of up to
  9 bits for `abs`, not and the ranges, every pair of up to 5 bits for products and 4 bits for the other
  forward calls, `combine` and `assume`, and every triple of up to 3 bits for the `infer_` calls that take two
  operands. A product was held to what README.md promises, and every other call to the best answer.
- Among those, every operation at each width from 1 to 64, on input built from a known answer: integers near
  zero, powers of two and the most negative one, equal operands, results with one bit flipped, and shift
  amounts at the width and far beyond it.
- Misuse. Wrong widths and a bad bit index panic, in a release too. Bad text and a constant that's too wide
  are refused, and a caller can't change a value's fields.
- Analyzing a loop that multiplies, for every start and factor of 3 to 8 bits. It always settled.
- Time, with nearly all 64 bits unknown. `infer_shift` took up to 0.9 µs, a product 0.5 µs, and the other
  calls that were timed under 60 ns.
- Each sentence of README.md's "What's proved" against its claims. None says more than they do.

**For the owner to decide.** These gaps are documented, and each behaves as README.md says:
1. `abs()` of `????????` is `????????`, and of `10000000` is `10000000`. The ticket asks for a highest bit
   that's always zero, so that `if abs(x) < 0` can be dropped. But -128 wraps to itself, and SPEC.md forbids
   ruling out a result, so I think the program is right. It's the open question in NOTES.md.
2. `00000001` shifted left by 8 is `00000000`, and likewise at every width. A processor that uses only the
   amount's low bits gives 1 for a 32-bit shift by 32. A compiler for one gets a wrong constant, with no
   warning, unless it truncates the amount first. SPEC.md leaves this to the builder.
3. A product can lose every fixed bit: `01111?` times `1111?1` is `??????`, though it always starts with `100`.
   And knowing more can give less: `011?1?` times `0000?1` is `0?????`, but times `000011` it's `??????`. So
   learning from a branch may cost an optimization, but never gives a wrong answer.
