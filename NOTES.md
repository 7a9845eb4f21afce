# Notes
## Open questions
- SPEC.md says "multiplied" and then "termwise products". Both are taken to mean the termwise product, so there's no convolution.

## Rules that must always hold
1. Jumping to a term gives exactly what stepping there would give.
2. Every sequence is stored with its shortest recurrence, and shortening it changes none of its terms.
3. Two sequences are called equal only if they're equal forever. Otherwise I'm told the first position at which they differ.
4. A sum, a product, a running total or a selection has the right term at every position, however far out.
5. Nothing is ever rounded, and nothing overflows.
6. A modulus that isn't prime is refused, and sequences modulo different primes are never mixed.
