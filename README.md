# recurrent
Infinite sequences in which each term is a fixed weighted sum of earlier ones, such as the Fibonacci numbers. You can make them from generating functions, add, multiply, convolve, sum and thin them, ask whether two are equal forever, and jump to distant terms or their last digits. The terms are exact fractions, or remainders modulo a prime.

Add it to your project with `stet add PATH_TO_THIS_FOLDER local/recurrent`.

```stet
import local/recurrent { Fraction, Fractions, Modulo, Sequence }

fn main() {
  // weights[0] multiplies the previous term, weights[1] the one before that, and so on.
  f = Sequence.from_ints(Fractions {}, weights: [1, 1], first_terms: [0, 1])
  Console.print("{f.term(100)}")  // 354224848179261915075
  Console.print("{f.thin(3)}")  // weights [4, 1] and first terms [0, 2], over fractions

  // This settles F(0)^2 + ... + F(n)^2 = F(n) F(n + 1), for every n.
  Console.print("{f.mul(f).running_totals() == f.mul(f.skip(1))}")  // true

  counting = Sequence.from_ints(Fractions {}, [2, -1], [1, 2])
  if f.skip(2).first_difference(counting) is some(n) { Console.print("{n}") }  // 3

  halving = Sequence.new(Fractions {}, [Fraction(1, 2)], [Fraction(3, 1)])
  Console.print("{halving.terms(4)}")  // [3, 3/2, 3/4, 3/8]

  remainders = Sequence.from_ints(Modulo(1_000_000_007), [1, 1], [0, 1])
  Console.print("{remainders.term(1_000_000_000_000_000_000)}")  // 209783453
}
```

demo/main.stet is a longer tour.

## Sequences
Positions start at 0. A sequence's *order* is the number of weights in its shortest recurrence.

| Call | What it gives |
|-|-|
| `Sequence.new(field, weights, first_terms)` | A sequence. It fails with `SizeMismatch` unless there's one first term for each weight. |
| `Sequence.from_ints(field, weights, first_terms)` | The same, from Ints, which may be negative in any field |
| `Sequence.constant(field, value)` | The same term forever |
| `Sequence.with_input(weights, first_terms, input)` | As `new`, in the input's field, but after the first terms, term n also gains input(n). The input's earlier terms aren't used. |
| `Sequence.from_ints_with_input(weights, first_terms, input)` | The same, from Ints |
| `Sequence.from_generating_function(field, top, bottom)` | The sequence whose term n is the coefficient of x^n in top / bottom |
| `Sequence.from_generating_ints(field, top, bottom)` | The same, from Ints |
| `a.generating_function()` | Its `top` and `bottom`, with no common factor, no zeros at their ends, and 1 as the bottom's constant |
| `a.order()`, `a.weights()`, `a.field()` | The shortest recurrence, which may be shorter than the one that you gave |
| `a.terms(count)` | The first terms, by stepping |
| `a.term(n)`, `a.distant_term(n)` | One term, by jumping. `distant_term` takes a `big.Nat`. |
| `term_remainder(a, n, divisor)` | What term n leaves when it's divided, for a sequence over fractions |
| `a.add(b)`, `a.sub(b)`, `a.mul(b)`, `a.scale(factor)` | Termwise arithmetic |
| `a.convolve(b)` | The sequence whose term n is a(0) b(n) + a(1) b(n - 1) + ... + a(n) b(0) |
| `a.deconvolve(b)` | The one sequence whose convolution with b is a |
| `a.running_totals()` | The sequence whose term n is a(0) + ... + a(n) |
| `a.prepend(terms)` | Those terms, and then all of a |
| `a.skip(count)` | The sequence whose term n is a(count + n) |
| `a.thin(step, start: 0)` | The sequence whose term n is a(start + n * step) |
| `a.first_difference(b)` | The first position at which they differ, or none if they're equal forever |
| `a == b` | Whether they have the same field and are equal forever. A sequence can be a Map's key. |

If the rule doesn't hold from the start, end the weights with zeros: weights `[2, 0]` and first terms `[7, 1]` give 7, 1, 2, 4, 8.

## The last digits of a distant term
Over fractions, `term_remainder` gives a term's remainder even if the term is far too large to hold. The position, the divisor and the answer are each a `big.Nat`, of any size. The answer is from 0 to one below the divisor, so -8 leaves 2 by 10.

```stet
import big { Nat }
import local/recurrent { Fractions, Sequence, term_remainder }

fn main() {
  f = Sequence.from_ints(Fractions {}, weights: [1, 1], first_terms: [0, 1])
  ten = Nat.from_u64(10)

  // These are the last nine digits of Fibonacci number 10^18.
  digits = term_remainder(f, position: ten.pow(18), divisor: ten.pow(9))
  Console.print(digits.decimal().pad_start(9, '0'))  // 560546875
}
```

It can fail in three ways, and your program can catch each:

| Failure | When |
|-|-|
| `ZeroDivisor` | The divisor is zero. |
| `NotWhole` | The term is a fraction such as 1/2. The sequence's whole terms still have remainders. |
| `TooFar` | One of `a.weights()` isn't whole, and the position is past `max_exact_position`. |

If every term is whole, so are the shortest recurrence's weights, and no position is too far. If a weight isn't whole, the term is worked out in full to see whether it's whole, which takes as long as `a.term(n)`. So that's only tried up to position 100,000, unless you pass another `max_exact_position`, from 0 to 2^56. If the whole terms come at a regular step, as in 1, 1, 2, 1/2, 4, 1/4, ..., pick them out with `thin` first, and you can go any distance.

## Generating functions and inputs
A polynomial is a list of coefficients with the constant first, so `[1, 0, -1]` is 1 - x². Zeros at its end mean nothing, and an empty list is zero. Common factors cancel, including powers of x.

```stet
import local/recurrent { Fraction, Fractions, Sequence }

fn main() {
  // With coins of c alone, the ways to make change are 1 / (1 - x^c). Convolving combines the coins.
  var ways = Sequence.from_generating_ints(Fractions {}, top: [1], bottom: [1])
  for coin in [1, 2, 5, 10, 20, 50, 100, 200] {
    bottom = [1] + List.filled(coin - 1, 0) + [-1]
    ways = ways.convolve(Sequence.from_generating_ints(Fractions {}, [1], bottom))
  }

  Console.print("{ways.order()}")  // 388
  Console.print("{ways.term(200)}")  // 73682

  // A loan of 1,000 gains 1% a month, and 100 is paid back each month.
  payments = Sequence.constant(Fractions {}, Fraction(-100, 1))
  owed = Sequence.with_input([Fraction(101, 100)], [Fraction(1000, 1)], payments)
  Console.print("{owed.terms(3)}")  // [1000, 910, 8191/10]
}
```

Dividing can fail in two ways, and your program can catch either:

| Failure | From a generating function | From `a.deconvolve(b)` |
|-|-|-|
| `DivisionByZero` | The bottom is zero. | b is all zeros. |
| `NegativePosition`, with the `position` that it would start at | The bottom's constant is still zero after canceling. | b's first term that isn't zero comes later than a's. |

## Fields
| Field | Its terms |
|-|-|
| `Fractions {}` | `Fraction`, of any size. Make one with `Fraction(1, 2)`, `from_int` or `from_integers`, and read its `numerator` and `denominator`. |
| `Modulo(prime)`, for a u64 | `u64` |
| `BigModulo(prime)`, for a `big.Nat` | `big.Integer` |

A modulus that isn't prime fails with `NotPrime`. Mixing two primes fails with `DifferentFields`, and mixing two rows of this table doesn't compile. To write code for any field, import `Field` and `Ring`, as test/large.stet does.

## Time and memory
Making a sequence takes about order² multiplications, and a jump about order² × log(position). A product's order can be the two orders multiplied, though terms in front only add to it. On one core, term 10^18 of an order 1,000 sequence modulo a prime takes about 0.1 s, and so does the exact ten millionth Fibonacci number. Exact jumps are slower when the weights aren't whole: term 100,000 of a(n) = a(n - 1) + a(n - 365) / 1000 takes about 0.2 s.

With whole weights, a remainder's jump keeps its numbers about as short as the divisor. Term 10^18 by a divisor of twenty digits takes about 0.4 s at order 300, and 1 s at order 500. With weights in sixths, term 100,000 has to be worked out in full, which takes 0.03 s at order 10, and 20 s at order 300.

A convolution's order can be the two orders added, and so can that of undoing one, or of a rule with an input. Each term that's put in front can add one, and a generating function costs as much as an order of its longer list. From two sequences of order 3,000, each of these takes under a second with `Modulo`. With `BigModulo` and a prime of 127 bits, they take about as long as a sum does: 3 s from two of order 1,500, and up to 16 s from two of order 3,000. From two of order 300 with small whole weights, each takes under a second over fractions. The answer of `deconvolve` has powers of b's first term that isn't zero as denominators, so it takes about 0.1 s if that term has one digit, and 0.7 s if it has six.

A long `skip` leaves long first terms, which are still quick to read and change. After skipping 1,000,000 terms of 1.01^n, each has two million digits above and below. Listing or jumping to the next few takes about 0.1 s, and running totals about 1 s. Listing takes time in step with the terms' digits: 10,000 terms of 1.01^n + 1.05^n take 0.3 s.

Thinning a long rule takes time by the size of its answer. A loan with daily interest and a yearly payment has order 366, and its yearly balances take 0.2 s. Every 100th term at order 300, with weights from 1 to 9, takes about 1 s.

These things are slow over fractions:
- Thinning by a large step. Its time grows at least with the step's square, and every 100,000th term of an order 4 sequence takes about 20 s. To read a few such terms, jump to them.
- Thinning a long rule by a long step, if its weights aren't whole and the answer is long too. Every 364th balance of that loan still has order 366, and takes about 20 s. Every 91st takes 3 s, and every 7th 0.1 s.
- Jumping or skipping very far, if the order is high and the weights aren't whole, or if a later weight brings in a new denominator. Skipping 1,000,000 terms of a(n) = 1.05 a(n - 12) takes 3 s, and 3,000,000 take 12 s.
- Changing a sequence whose denominators have millions of digits and a prime above 4,096. After skipping 300,000 terms of (1,000,004/1,000,003)^n, running totals take about 5 s. Reading its terms is still quick.
- Making a long sequence in which a weight's denominator is a multiple of the prime 2^64 - 59. At order 300, that can take 12 s and not 0.02 s.

Apart from `max_exact_position`, the package sets no limits. Exact terms usually grow with their position, and the 10^18th Fibonacci number would fill any memory, so limit positions, steps and orders that come from outside.

## What's proved
The proofs are about calls that return. They stop at two things that they take as given, and that are only tested:
- **Those about `Modulo` and `BigModulo` suppose that the modulus really is prime,** except for stepping and jumping, which don't need it. A field is made just when its modulus passes the Baillie-PSW test, which is known to be right below 2^64, and has no known exception above.
- **Those about fractions suppose that `gcd` in Stet's `big` library is right.**

A sequence is stored as weights and first terms, which is its *stored recurrence*. Over fractions, the proofs start from there. That it's the sequence you asked for is only tested, however you made it.

In all three fields:
- Stepping and jumping both give exactly the term that the stored recurrence defines, at any position. Nothing is rounded, and nothing overflows into a wrong answer.
- `first_difference` says "equal" just when two sequences are `==`, which means that they have the same stored weights and first terms. Otherwise it gives the first position at which their stepped terms differ.
- Adding, subtracting, multiplying, convolving or comparing two sequences fails just when their fields differ, and that's just when `deconvolve` fails with `DifferentFields`. A rule with an input fails just when it has the wrong number of first terms.

Modulo a prime, for both `Modulo` and `BigModulo`:
- A new sequence has the terms that you asked for, forever, with each number taken as its remainder.
- Every sequence is stored with its shortest recurrence, however it was made.
- Two sequences in one field are `==` just when they're equal forever.
- Sums, differences, products, multiples, constants, running totals, skipping and thinning have the right term at every position, for any order.
- A convolution, a rule with an input and a sequence with terms in front have the right term at every position.
- So does a sequence from a generating function. That fails with `DivisionByZero` just when the bottom is zero, and with `NegativePosition` only when no sequence is top / bottom.
- A sequence's generating function gives that same sequence back. It has no common factor, no zeros at its ends, and 1 as the bottom's constant, and its numbers are from 0 to prime - 1.
- `a.deconvolve(b)` gives a sequence whose convolution with b is a forever, and no other sequence's is. It fails with `DivisionByZero` just when b is all zeros, and with `NegativePosition` only when there's no answer.
- The field's arithmetic is right for any number, even one outside 0 to prime - 1, and its answers are inside that range. That includes `inverse`, which is none just for a multiple of the prime.

For fractions:
- A `Fraction` is always in lowest terms, so `==` compares values. Making, adding, subtracting, multiplying and inverting them is exact. That includes the quicker ways in which long ones are canceled.
- `term_remainder` gives the remainder of the stored recurrence's exact term, from 0 to one below the divisor. That holds at any position, and for any divisor, prime or not.
- It fails just when one of the three cases in its table applies. `ZeroDivisor` comes first, then `TooFar`, and then `NotWhole`.

proved.stet states the main rules in a few lines each. src/theory/series.stet says what most operations are meant to give, src/theory/quotients.stet, src/theory/lowest_terms.stet, src/theory/convolutions.stet and src/theory/driving.stet say that of generating functions, convolutions and inputs, and src/theory/stepping.stet and src/theory/ratio.stet say what stepping and a remainder are.

## What's checked on every call
- A fraction's denominator is above zero.
- A sequence of fractions usually gets any new weights from several primes. They're only used once stepping has shown that they give the terms that they were fitted to. In thinning a long rule, they're only used once an exact division has shown that the old rule implies them.
- If two sequences of fractions aren't `==`, `first_difference` finds a position at which they differ, or else panics. Modulo a prime, it's proved to find one.

## What's only tested
- For fractions, that a new sequence has the terms that you asked for, that the stored recurrence is the shortest, and so that sequences which are equal forever are `==`. Finding the weights is compared with Berlekamp-Massey on the fractions themselves, with unlucky primes planted. So is keeping a recurrence because one prime shows that it's the shortest. Orders are compared with the rank of Hankel matrices.
- For fractions, constants, sums, differences, products, multiples, running totals, skipping and thinning. They're compared with plain stepping, and with known answers up to order 5,183.
- For fractions, generating functions in both directions, convolving, undoing that, inputs and terms in front, and when dividing fails. They're compared with their definitions term by term, and with Euclid's algorithm for common factors.
- That a sequence whose terms are all whole is stored with whole weights, and so is never `TooFar`. That rests on its recurrence being the shortest.
- The `position` in a `NegativePosition`, and how large the order can be after a generating function, a convolution, an input or terms in front.
- That equal sequences give identical generating functions, for `BigModulo` and for fractions. It's proved for `Modulo`.
- That calls return, and only panic where they're meant to: for a negative position or count, for a step below 1, and for a jump past 2^56 when a weight isn't whole.
- Speed. The tests check that exact jumps keep up with stepping, and that listing terms takes time in step with their digits, also after a long `skip`. They also check that `deconvolve` takes time in step with the digits of the divisor's first term, and `term_remainder` with those of the position. Others limit the work of a product with terms in front, of thinning to a short answer, and of changing a sequence after a long `skip`. Memory was only measured by hand.
- The prime test, and the `big` library's `gcd`.
- How sequences, fractions and failures print.

A field of your own has none of these proofs.
