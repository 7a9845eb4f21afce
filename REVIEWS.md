# Reviews
## 2027-01-07, at a4d3500
I found no wrong answer, and two bugs of speed. Both need a sequence over fractions whose first terms are large, as they are after a long `skip`.

### Bugs, worst first
In both, the right answer is the same value in a second or so. Calls that give it another way show that this is enough, and neither case is among README.md's three slow things. Times are from `stet build`, in a separate project.

**1. Scaling, totaling or prepending to a short sequence with large terms takes minutes.**

```stet
f = Sequence.from_ints(Fractions {}, [1, 1], [0, 1])
doubled = f.skip(10_000_000).scale(Fraction(2, 1))
```

That only has to double two whole numbers, and README.md says that making a sequence takes about order² multiplications. The `skip` takes 0.1 s, and the `scale` 145 s. Below, `loan` is README.md's `owed`, and `dice` has six weights of 1/6 and first terms 0, 0, 0, 0, 0, 1.

| Call | Time | To compare |
|-|-|-|
| `f.skip(10_000_000).scale(Fraction(2, 1))` | 145 s | Scaling and then skipping takes 0.1 s. |
| `f.skip(3_000_000).running_totals()` | 149 s | With weights `[1, 1, 1, 1]`, after skipping 10,000,000, it takes 0.04 s. |
| `f.skip(3_000_000).prepend([Fraction(1, 1)])` | 81 s | The `skip` takes 0.02 s of that. |
| `loan.skip(100_000).scale(Fraction(2, 1))` | 12 s, and 58 s more for its `running_totals()` | The `skip` takes 0.01 s. |
| `dice.skip(1_000_000).scale(Fraction(2, 1))` | 67 s | Scaling and then skipping takes 0.3 s. |

With whole terms, I only saw it up to order 3. The last row shows that with fractions it goes further.

**2. Reading the first few terms after a long skip takes minutes, if a weight isn't whole.**

```stet
growth = Sequence.new(Fractions {}, [Fraction(101, 100)], [Fraction(1000, 1)])
three = growth.skip(1_000_000).terms(3)
```

The `skip` takes 0.08 s, and `terms(3)` 95 s. The same three numbers come from `growth.term(1_000_000)` and the two after it in 0.23 s together. `growth.skip(1_000_000).term(1)` takes 29 s, and `loan.skip(300_000).terms(5)` 16 s. README.md says that listing terms whose weights share a denominator takes time in step with their digits.

### Gaps for the owner to decide
README.md or NOTES.md names each of these.
- **A whole term can be refused a remainder.** In 1, 1, 2, 1/2, 4, 1/4, ..., term 100,000 leaves 376 by 1,000, but term 100,002 fails with `TooFar`. The ticket has no such limit. The failure can be caught, and `thin(2)` first does reach term 10^18.
- **Asking for too much hangs or panics, and doesn't fail.** In 1, 1/2, 1/4, ..., term 2^56 + 1 panics, and `thin` by 2^60 ran until I stopped it at 10 s. That can hurt a program that takes positions from outside.
- **Thinning over fractions is slow at modest steps too, if the order is high.** Every 100th term at order 300, with weights from 1 to 9, took 70 s. README.md's example is a step of 100,000.
- **For fractions, it isn't proved that the stored recurrence is the one that was asked for, or the shortest.** The remainder's proof starts from the stored one. I found no case where that's wrong.

### What I tried
- About 25,000 random chains of the operations, in all three fields, against plain stepping and Berlekamp-Massey in Python. I compared weights, terms, jumps, first differences, generating functions, remainders and failures. They had zero weights, order 0, the primes 2 and 3, numbers out of range, and multiples of the primes just below 2^64 in numerators and denominators. All agreed.
- 2,000 remainders at positions from 10^18 to 10^40 against matrix powers, with divisors around 2^64, negative terms and first terms that aren't whole. All agreed. Term 10^18 by twenty digits took 1 s at order 600.
- The prime test against SymPy, on every number below 200,000, strong pseudoprimes, Mersenne and Fermat numbers, and 20,000 random ones. All agreed.
- README.md's three examples, sequences as Map keys, mixing primes, building a `Modulo` without its prime test, and the largest and smallest Ints as steps, positions and weights. All did as they should.
- Times for long prefixes, moving averages, repeated products and the coins. The slowest was the coins' termwise square, at 27 s.
