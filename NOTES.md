# Notes

## Open questions
None.

## Rules that must always hold
1. No possible result is ever ruled out. If I run an operation on any integers that its inputs allow,
   the computed value allows the result. That goes for a product whether or not it wraps.
2. A comparison that answers true or false is right for every pair of integers that its inputs allow.
3. If I know every bit of the inputs, I know every bit of the answer, unless I join two different
   integers.
4. Bitwise operations on independent inputs never call a bit unknown when it's fixed.
5. A join keeps just what both alternatives agree on, in whatever order or grouping I join them.
6. A value holds exactly the bits that I said were known, whether I gave them as masks or as text, and its
   text shows exactly those. Bits that contradict each other or lie outside the width are refused, and so
   are operands of different widths, extending to fewer bits, truncating to more, and a bit index outside
   the width.
7. A sum, a difference, a shift or a change of width on independent inputs never calls a bit unknown when
   it's fixed, however wide the integers are.
8. Swapping a product's operands never changes what's known about it.
9. When a signed product can't overflow, I know every leading bit that its least and greatest values share.

## Other rules
- A product knows every bit that long multiplication finds, with either operand first. The tests'
  `long_product` spells that method out.
