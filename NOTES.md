# Notes
## Rules that must always hold
1. Jumping to a term gives exactly what stepping there would give.
2. Every sequence is stored with its shortest recurrence, and shortening it changes none of its terms.
3. Two sequences are called equal only if they're equal forever. Otherwise the answer is the first position at which they differ.
4. However a sequence was made, it has the right term at every position, however far out. That covers sums, products, running totals, selections, generating functions, convolving and undoing that, rules with an input and terms in front.
5. Nothing is ever rounded, and nothing overflows.
6. A field whose modulus isn't prime is refused, and sequences modulo different primes are never mixed.
7. A sequence's generating function gives that same sequence back, and equal sequences give identical lists.
8. Undoing a convolution fails only when there isn't exactly one answer.
9. A term's remainder is always that of the exact term, however far out. It's from 0 to one below the divisor, also when the term is negative.

## Other rules
- The shortest recurrence holds from the start too, so 5, 0, 0, ... has order 1, and only the sequence of zeros has order 0.
- A weight, a term or a coefficient that's outside 0 to prime - 1 is taken as its remainder, also in deciding what is zero. Every number that comes back is inside that range.
- Dividing by zero fails with `DivisionByZero`, even if what's divided is zero too. Different primes fail with `DifferentFields` before that or `NegativePosition`.
- A term that isn't whole has no remainder, even by 1.
- A fraction's sign is on top. A zero denominator fails with `ZeroDenominator`.
- If any of a sequence's weights isn't a whole number, `term`, `distant_term` and `skip` panic at once past position 2^56, since the denominators couldn't fit in memory. Any other call whose answer can't fit, such as term 2^50 of 1, 1/2, 1/4, ... or `thin` by a huge step, goes on until the caller stops it or memory runs out.
