# Notes

## Open questions
None.

## Rules that must always hold
1. No possible result is ever ruled out. If I run an operation on any integers that its inputs allow,
   the computed value allows the result. That goes for a product whether or not it wraps.
2. A comparison that answers true or false is right for every pair of integers that its inputs allow.
3. If I know every bit of the inputs, I know every bit of the answer, unless I join two different
   integers.
4. Bitwise operations on independent inputs never call a bit unknown when it's fixed.
5. A join keeps just what both alternatives agree on, in whatever order or grouping I join them.
6. A value holds exactly the bits that I said were known, whether I gave them as masks or as text, and its
   text shows exactly those. Bits that contradict each other or lie outside the width are refused, and so
   are operands of different widths, extending to fewer bits, truncating to more, and a bit index outside
   the width.
7. A sum, a difference, a shift or a change of width on independent inputs never calls a bit unknown when
   it's fixed, however wide the integers are.
8. Swapping a product's operands never changes what's known about it.
9. When a signed product can't overflow, I know every leading bit that its least and greatest values share.
   The same goes for an unsigned product. If it can't overflow either way, I know both sets of bits.
10. Learning from a fact never rules out integers that fit it, and never calls it impossible when some do.
    A fact is a second value for the same integer, a comparison's outcome or an operation's result. Integers
    fit it if the operands allow them and it's true of them.
11. When no integers fit a fact, I'm told that it's impossible. That's an ordinary answer. A width that's
    wrong for the operation is refused as in rule 6, and is never called impossible.
12. Otherwise I learn every bit that's the same in all the integers that fit, however wide they are.
13. An absolute value never calls a bit unknown when it's fixed, however wide the integer is. It reads its
    operand as signed, and subtracts a negative integer from zero, wrapping at the width.
14. An absolute value's highest bit is known to be zero, unless the operand allows the most negative integer.
    An operand whose sign is known to be zero comes back unchanged.
15. Multiplying by a fully known -1 tells me just what subtracting from zero does, at every width, even if the
    other operand allows the most negative integer.

## Other rules
- A product knows every bit that long multiplication finds, with either operand first. The tests'
  `long_product` spells that method out.
- Learning from a fact takes microseconds at most, even with all 64 bits unknown.
