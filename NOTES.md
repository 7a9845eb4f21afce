# Notes
## Open questions
None.

## Rules that must always hold
1. Jumping to a term gives exactly what stepping there would give.
2. Every sequence is stored with its shortest recurrence, and shortening it changes none of its terms.
3. Two sequences are called equal only if they're equal forever. Otherwise I'm told the first position at which they differ.
4. A sum, a product, a running total or a selection has the right term at every position, however far out.
5. Nothing is ever rounded, and nothing overflows.
6. A modulus that isn't prime is refused, and sequences modulo different primes are never mixed.
7. A sequence that's made from a generating function, by convolving or undoing that, by a rule with an input or by putting terms in front has the right term at every position.
8. A sequence's generating function gives that same sequence back, and equal sequences give identical lists.
9. Undoing a convolution fails only when there isn't exactly one answer. Otherwise, convolving the answer with b gives a, forever.
10. A remainder that I'm given is always that of the exact term, however far out. It's from 0 to one below the divisor, also when the term is negative.

## Other rules
- A recurrence holds from the start, so the shortest one may end with zero weights: 5, 0, 0, ... has order 1, and only the sequence of zeros has order 0.
- There's no limit on size, apart from a remainder's `max_exact_position`. An exact term that can't fit in memory, such as term 2^50 of 1, 1/2, 1/4, ..., is worked on until the caller stops it or memory runs out.
- Sequences don't run backward. A negative position or count, or a step below 1, is the caller's mistake, and panics.
- A weight, a term or a coefficient that's outside 0 to prime - 1 is taken as its remainder, also in deciding what is zero. Every number that comes back is inside that range.
- Only the zeros after a polynomial's highest power mean nothing. Those at the start of its list are a power of x.
- Dividing by zero fails with `DivisionByZero`, even if what's divided is zero too. A quotient that would start before position 0 fails with `NegativePosition`. Different primes fail with `DifferentFields` before either.
- Asking for a remainder by zero fails with `ZeroDivisor`, whatever the term is. A term that isn't whole has no remainder, even by 1.
- A rule with an input is in its input's field.
- A fraction is always in lowest terms, with its sign on top. A zero denominator fails with `ZeroDenominator`.
- If any of a sequence's weights isn't a whole number, `term`, `distant_term` and `skip` panic at once past position 2^56, since the denominators couldn't fit in memory. A step of `thin` isn't checked in this way.
