# Notes
## Open questions
- SPEC.md says "multiplied" and then "termwise products". Both are taken to mean the termwise product, so there's no convolution.
- SPEC.md doesn't say whether a running total includes its own term. Here it does.
- SPEC.md doesn't say whether a recurrence has to hold from the start. Here it does, so the shortest one may end with zero weights: 5, 0, 0, ... has order 1, and only the sequence of zeros has order 0.
- SPEC.md sets no limit on time or memory, so there's none. An exact term that can't fit in memory, such as term 2^50 of 1, 1/2, 1/4, ..., is worked on until the caller stops it or memory runs out. Should there be a limit that callers can set?
- SPEC.md asks only that jumps be quick. README.md lists three other things that are slow over fractions. Do they matter?

## Rules that must always hold
1. Jumping to a term gives exactly what stepping there would give.
2. Every sequence is stored with its shortest recurrence, and shortening it changes none of its terms.
3. Two sequences are called equal only if they're equal forever. Otherwise I'm told the first position at which they differ.
4. A sum, a product, a running total or a selection has the right term at every position, however far out.
5. Nothing is ever rounded, and nothing overflows.
6. A modulus that isn't prime is refused, and sequences modulo different primes are never mixed.

## Other rules
- Sequences don't run backward. A negative position or count, or a step below 1, is the caller's mistake, and panics.
- A weight or a term that's outside 0 to prime - 1 is taken as its remainder. Every number that comes back is inside that range.
- A fraction is always in lowest terms, with its sign on top. A zero denominator fails with `ZeroDenominator`.
- If any of a sequence's weights isn't a whole number, `term`, `distant_term` and `skip` panic at once past position 2^56, since the denominators couldn't fit in memory. A step of `thin` isn't checked in this way.
