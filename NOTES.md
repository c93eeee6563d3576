# Notes

## Open questions
None.

## Rules that must always hold
A *fact* is a second value for the same integer, a comparison's outcome or an operation's result. Integers
*fit* it if the operands allow them and it's true of them. A bit is *fixed* if it's the same in every possible
result, or in all the integers that fit. Each rule holds at every width, and takes operands to be independent.

1. Nothing possible is ever ruled out. If I run an operation on any integers that its inputs allow, the computed
   value allows the result, whether or not it wraps. A comparison that answers true or false is right for every
   such pair. Learning from a fact keeps all the integers that fit.
2. No fixed bit is left unknown by bitwise logic, a sum, a difference, an absolute value, a shift, a change of
   width or learning from a fact.
3. If I know every bit of the inputs, I know every bit of the answer, unless I join two different integers.
4. I'm told that a fact is impossible exactly when no integers fit it. That's an ordinary answer.
5. A join keeps just what both alternatives agree on, in whatever order or grouping I join them.
6. A value holds exactly the bits that I said were known, whether I gave them as masks or as text, and its text
   shows exactly those. Bits that contradict each other or lie outside the width are refused.
7. A width that's wrong for the call is refused, and is never called impossible. That covers operands of
   different widths, extending to fewer bits, truncating to more, and a bit index outside the width.
8. An absolute value reads its operand as signed, and subtracts a negative integer from zero, wrapping at the
   width. So its highest bit is known to be zero, unless the operand allows the most negative integer, and an
   operand whose sign is known to be zero comes back unchanged.
9. A product may leave fixed bits unknown, but:
   - Swapping its operands never changes what's known about it.
   - If it can't overflow as signed, I know every leading bit that its least and greatest values share. The same
     goes for unsigned, and if it can't overflow either way, I know both sets of bits.
   - Multiplying by a fully known -1 tells me just what subtracting from zero does, even if the other operand
     allows the most negative integer.

## Other rules
- Learning from a fact takes microseconds at most, even with all 64 bits unknown.
