# Notes

## Open questions
- Should a product know the same in either order? SPEC.md lets multiplication leave fixed bits unknown, and
  doesn't say how many. Today, at 64 bits, (-2 or -1) times (2 or 3) knows 61 bits, and the other order knows
  none. Working out both orders and keeping what either knows would mend that, for twice the work.
- Should knowing more of an operand never give a product that knows less? SPEC.md doesn't ask for it, and
  from 5 bits up a product sometimes does know less. Ruling that out would take another way of multiplying,
  since using both orders isn't enough.
- SPEC.md says that fully known inputs give fully known answers. That's taken not to cover a join of two
  different integers, which has to allow both.
- SPEC.md leaves oversized shifts and mismatched widths to the builder. README.md says what was chosen.

## Rules that must always hold
1. No possible result is ever ruled out. If I run an operation on any integers that its inputs allow,
   the computed value allows the result.
2. A comparison that answers true or false is right for every pair of integers that its inputs allow.
3. If I know every bit of the inputs, I know every bit of the answer, unless I join two different
   integers.
4. Bitwise operations on independent inputs never call a bit unknown when it's fixed.
5. A join keeps just what both alternatives agree on, in whatever order or grouping I join them.
6. A value holds exactly the bits that I said were known, whether I gave them as masks or as text, and its
   text shows exactly those. Bits that contradict each other or lie outside the width are refused, and so
   are operands of different widths, extending to fewer bits, truncating to more, and a bit index outside
   the width.
7. A sum, a difference, a shift or a change of width on independent inputs never calls a bit unknown when
   it's fixed, however wide the integers are.
