# Notes

## Open questions
None. SPEC.md leaves the representation, oversized shifts and mismatched widths to the builder, and
README.md says what was chosen.

## Rules that must always hold
1. No possible result is ever ruled out. If I run an operation on any integers that its inputs allow,
   the computed value allows the result.
2. A comparison that answers true or false is right for every pair of integers that its inputs allow.
3. If I know every bit of the inputs, I know every bit of the answer.
4. Bitwise operations on independent inputs never call a bit unknown when it's fixed.
5. A join keeps just what both alternatives agree on, in whatever order or grouping I join them.
6. A value holds exactly the bits that I said were known. Bits that contradict each other or lie outside
   the width are refused, and so are operands of different widths.
