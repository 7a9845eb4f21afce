# Reviews
## 2027-01-07, at a4d3500
I found no wrong answer, and two bugs of speed. Both need a sequence over fractions whose first terms are large, as they are after a long `skip`.

### Bugs, worst first
In both, the right answer is the same value in a second or so. Calls that give it another way show that this is enough, and neither case is among README.md's three slow things. Times are from `stet build`, in a separate project.

**1. Scaling, totaling or prepending to a short sequence with large terms takes minutes.**

```stet
f = Sequence.from_ints(Fractions {}, [1, 1], [0, 1])
doubled = f.skip(10_000_000).scale(Fraction(2, 1))
```

That only has to double two whole numbers, and README.md says that making a sequence takes about order² multiplications. The `skip` takes 0.1 s, and the `scale` 145 s. Below, `loan` is README.md's `owed`, and `dice` has six weights of 1/6 and first terms 0, 0, 0, 0, 0, 1.

| Call | Time | To compare |
|-|-|-|
| `f.skip(10_000_000).scale(Fraction(2, 1))` | 145 s | Scaling and then skipping takes 0.1 s. |
| `f.skip(3_000_000).running_totals()` | 149 s | With weights `[1, 1, 1, 1]`, after skipping 10,000,000, it takes 0.04 s. |
| `f.skip(3_000_000).prepend([Fraction(1, 1)])` | 81 s | The `skip` takes 0.02 s of that. |
| `loan.skip(100_000).scale(Fraction(2, 1))` | 12 s, and 58 s more for its `running_totals()` | The `skip` takes 0.01 s. |
| `dice.skip(1_000_000).scale(Fraction(2, 1))` | 67 s | Scaling and then skipping takes 0.3 s. |

With whole terms, I only saw it up to order 3. The last row shows that with fractions it goes further.

**2. Reading the first few terms after a long skip takes minutes, if a weight isn't whole.**

```stet
growth = Sequence.new(Fractions {}, [Fraction(101, 100)], [Fraction(1000, 1)])
three = growth.skip(1_000_000).terms(3)
```

The `skip` takes 0.08 s, and `terms(3)` 95 s. The same three numbers come from `growth.term(1_000_000)` and the two after it in 0.23 s together. `growth.skip(1_000_000).term(1)` takes 29 s, and `loan.skip(300_000).terms(5)` 16 s. README.md says that listing terms whose weights share a denominator takes time in step with their digits.

### Gaps for the owner to decide
README.md or NOTES.md names each of these.
- **A whole term can be refused a remainder.** In 1, 1, 2, 1/2, 4, 1/4, ..., term 100,000 leaves 376 by 1,000, but term 100,002 fails with `TooFar`. The ticket has no such limit. The failure can be caught, and `thin(2)` first does reach term 10^18.
- **Asking for too much hangs or panics, and doesn't fail.** In 1, 1/2, 1/4, ..., term 2^56 + 1 panics, and `thin` by 2^60 ran until I stopped it at 10 s. That can hurt a program that takes positions from outside.
- **Thinning over fractions is slow at modest steps too, if the order is high.** Every 100th term at order 300, with weights from 1 to 9, took 70 s. README.md's example is a step of 100,000.
- **For fractions, it isn't proved that the stored recurrence is the one that was asked for, or the shortest.** The remainder's proof starts from the stored one. I found no case where that's wrong.

### What I tried
- About 25,000 random chains of the operations, in all three fields, against plain stepping and Berlekamp-Massey in Python. I compared weights, terms, jumps, first differences, generating functions, remainders and failures. They had zero weights, order 0, the primes 2 and 3, numbers out of range, and multiples of the primes just below 2^64 in numerators and denominators. All agreed.
- 2,000 remainders at positions from 10^18 to 10^40 against matrix powers, with divisors around 2^64, negative terms and first terms that aren't whole. All agreed. Term 10^18 by twenty digits took 1 s at order 600.
- The prime test against SymPy, on every number below 200,000, strong pseudoprimes, Mersenne and Fermat numbers, and 20,000 random ones. All agreed.
- README.md's three examples, sequences as Map keys, mixing primes, building a `Modulo` without its prime test, and the largest and smallest Ints as steps, positions and weights. All did as they should.
- Times for long prefixes, moving averages, repeated products and the coins. The slowest was the coins' termwise square, at 27 s.

## 2027-01-07, second review, at 10563c7
I found no wrong answer, and two more bugs of speed over fractions. Neither needs a `skip` or large first terms. The code hasn't changed since the review above, so its two bugs are still open.

### Bugs, worst first
Times are from `stet build`, in a separate project.

**1. Multiplying two sequences that both have terms in front takes minutes and gigabytes.**

```stet
payments = Sequence.constant(Fractions {}, Fraction(-100, 1))
loan = Sequence.with_input([Fraction(101, 100)], [Fraction(1000, 1)], payments)
discount = Sequence.new(Fractions {}, [Fraction(200, 201)], [Fraction(1, 1)])
wait = List.filled(120, Fraction(0, 1))  // Both start in ten years.
worth = loan.prepend(wait).mul(discount.prepend(wait))
```

The right answer is `loan.mul(discount).prepend(wait)`, since both are 120 zeros and then the same products. That has order 122, and takes 1 ms. The call above hadn't returned when I stopped it at 9 minutes. README.md warns that a product's order can be the two orders multiplied, but here it's no more than the larger one.

| The two sequences | Zeros in front of each | The product's order | What `mul` took |
|-|-|-|-|
| `loan` and `discount` | 60 | 62 | 10 s |
| `loan` and `discount` | 90 | 92 | 126 s |
| Fibonacci and itself | 200 | 203 | 5 s and 1.1 GB |
| Fibonacci and itself | 365 | 368 | 67 s and 12 GB |

So with whole numbers, memory is the danger. Multiplying first and then prepending gives that last answer in 1 ms, and modulo 1,000,000,007 the `mul` takes 0.3 s. With 360 terms in front of `loan` alone, it takes 0.02 s.

**2. Taking the yearly balances of a loan with daily interest takes more than 9 minutes.**

```stet
zeros = List.filled(364, 0)
payments = Sequence.from_ints(Fractions {}, zeros + [1], zeros + [-100])  // One a year.
daily = Sequence.with_input([Fraction(7301, 7300)], [Fraction(10_000, 1)], payments)
yearly = daily.thin(365)
```

Each year multiplies the balance by r = (7301/7300)^365 and takes off the same amount. So the right answer has order 2, with weights `[r + 1, -r]` and first terms `daily.term(0)` and `daily.term(365)`. Making `daily` and then that by hand takes 0.09 s, and its first 30 terms agree with jumps in `daily`. The `thin` hadn't returned when I stopped it at 9 minutes. Nor had `thin(30)` or `thin(73)` at 90 s. With a payment every 30 days, `thin(365)` takes 8 s.

The review above lists slow thinning at a high order as a gap. I count this case as a bug, since the answer is tiny, the input is README.md's own kind of loan, and README.md only warns of large steps.

### A gap for the owner to decide
- **Adding two rates of interest makes listing slow.** 10,000 terms of 1.01^n + 1.05^n take 12 s, and those of 1.01^n alone take 0.1 s. README.md names this as "a later weight brings in a new denominator", but a user who only called `add` never chose those weights.

### What I tried
- 5,930 answers over fractions that were known from their roots: the exact shortest weights, first terms and jumps, after making, multiplying, thinning, adding and subtracting, and convolving and undoing that. They had repeated and opposite roots, early terms that break the rule, and roots that are equal or zero modulo the primes just below 2^64. All agreed.
- `gcd`, which the proofs take as given, against Python's on 150,000 pairs of up to about 3,000 limbs, with limbs at their extremes, near multiples and long runs of equal quotients. All agreed.
- Printing 2,664 fractions around powers of 2 and 10, of up to 50,000 digits. All agreed.
- A field of my own, with four elements, on 6,000 answers against plain stepping. All agreed.
- 200 tasks that thin and multiply one sequence. They gave what a loop does.
- Times for the other operations with 360 terms in front, for remainders with a position or a divisor of 100,000 digits or after a long `skip`, and for a prime of 4,423 bits. None took over 6 s.
