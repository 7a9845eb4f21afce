# recurrent
This package works with infinite sequences in which each term is a fixed weighted sum of earlier ones, such as the Fibonacci numbers, counts of tilings or the balance of a loan. You give it the weights and the first terms. You can then jump to a distant term, combine sequences into new ones, and ask whether two are equal forever. The terms are exact fractions, or remainders modulo a prime, so nothing is ever rounded.

Modulo a prime, nearly every answer is proved right. Over fractions, reading a sequence's terms is proved, but making and combining sequences is only tested. [What's proved and what's tested](#whats-proved-and-whats-tested) has the details.

## Getting started
Add the package to your project with `stet add PATH_TO_THIS_FOLDER local/recurrent`. This program makes a few sequences, reads their terms and settles an identity. Each comment at the end of a line shows what that line prints.

```stet
import local/recurrent { Fraction, Fractions, Modulo, Sequence }

fn main() {
  // weights[0] multiplies the previous term, weights[1] the one before that, and so on.
  f = Sequence.from_ints(Fractions {}, weights: [1, 1], first_terms: [0, 1])
  Console.print("{f.term(100)}")  // 354224848179261915075
  Console.print("{f.thin(3)}")  // weights [4, 1] and first terms [0, 2], over fractions

  // This settles F(0)^2 + ... + F(n)^2 = F(n) F(n + 1), for every n.
  Console.print("{f.mul(f).running_totals() == f.mul(f.skip(1))}")  // true

  counting = Sequence.from_ints(Fractions {}, [2, -1], [1, 2])
  if f.skip(2).first_difference(counting) is some(n) { Console.print("{n}") }  // 3

  halving = Sequence.new(Fractions {}, [Fraction(1, 2)], [Fraction(3, 1)])
  Console.print("{halving.terms(4)}")  // [3, 3/2, 3/4, 3/8]

  remainders = Sequence.from_ints(Modulo(1_000_000_007), [1, 1], [0, 1])
  Console.print("{remainders.term(1_000_000_000_000_000_000)}")  // 209783453
}
```

For a longer tour, run `stet run demo/main.stet` in this folder.

## Sequences
Positions start at 0. A sequence's *order* is the number of weights in its shortest recurrence.

| Call | What it gives |
|-|-|
| `Sequence.new(field, weights, first_terms)` | A sequence. It fails with `SizeMismatch` unless there's one first term for each weight. |
| `Sequence.from_ints(field, weights, first_terms)` | The same, from Ints, which may be negative in any field |
| `Sequence.constant(field, value)` | The same term forever |
| `Sequence.with_input(weights, first_terms, input)` | As `new`, in the input's field, but after the first terms, term n also gains input(n). The input's earlier terms aren't used. |
| `Sequence.from_ints_with_input(weights, first_terms, input)` | The same, from Ints |
| `Sequence.from_generating_function(field, top, bottom)` | The sequence whose term n is the coefficient of x^n in top / bottom |
| `Sequence.from_generating_ints(field, top, bottom)` | The same, from Ints |
| `a.generating_function()` | Its `top` and `bottom`, with no common factor, no zeros at their ends, and 1 as the bottom's constant |
| `a.order()`, `a.weights()`, `a.field()` | The shortest recurrence, which may be shorter than the one that you gave |
| `a.terms(count)` | The first terms, by stepping |
| `a.term(n)`, `a.distant_term(n)` | One term, by jumping. `distant_term` takes a `big.Nat`. |
| `term_remainder(a, n, divisor)` | What term n leaves when it's divided, for a sequence over fractions |
| `a.add(b)`, `a.sub(b)`, `a.mul(b)`, `a.scale(factor)` | Termwise arithmetic |
| `a.convolve(b)` | The sequence whose term n is a(0) b(n) + a(1) b(n - 1) + ... + a(n) b(0) |
| `a.deconvolve(b)` | The one sequence whose convolution with b is a |
| `a.running_totals()` | The sequence whose term n is a(0) + ... + a(n) |
| `a.prepend(terms)` | Those terms, and then all of a |
| `a.skip(count)` | The sequence whose term n is a(count + n) |
| `a.thin(step, start: 0)` | The sequence whose term n is a(start + n * step) |
| `a.first_difference(b)` | The first position at which they differ, or none if they're equal forever |
| `a == b` | Whether they have the same field and are equal forever. A sequence can be a Map's key. |

If the rule doesn't hold from the start, end the weights with zeros: weights `[2, 0]` and first terms `[7, 1]` give 7, 1, 2, 4, 8.

Sequences don't run backward. A negative position or count, or a step below 1, is the caller's mistake, and panics.

## The last digits of a distant term
Over fractions, `term_remainder` gives a term's remainder even if the term is far too large to hold. The position, the divisor and the answer are each a `big.Nat`, of any size. The answer is from 0 to one below the divisor, so -8 leaves 2 by 10.

```stet
import big { Nat }
import local/recurrent { Fractions, Sequence, term_remainder }

fn main() {
  f = Sequence.from_ints(Fractions {}, weights: [1, 1], first_terms: [0, 1])
  ten = Nat.from_u64(10)

  // These are the last nine digits of Fibonacci number 10^18.
  digits = term_remainder(f, position: ten.pow(18), divisor: ten.pow(9))
  Console.print(digits.decimal().pad_start(9, '0'))  // 560546875
}
```

It can fail in three ways, and your program can catch each. If several apply, you get `ZeroDivisor` first, then `TooFar`, and then `NotWhole`.

| Failure | When |
|-|-|
| `ZeroDivisor` | The divisor is zero, whatever the term is. |
| `NotWhole` | The term is a fraction such as 1/2. The sequence's whole terms still have remainders. |
| `TooFar` | One of `a.weights()` isn't whole, and the position is past `max_exact_position`. |

If every term is whole, so are the shortest recurrence's weights, and no position is too far. If a weight isn't whole, the term is worked out in full to see whether it's whole, which takes as long as `a.term(n)`. So that's only tried up to position 100,000, unless you pass another `max_exact_position`, from 0 to 2^56. If the whole terms come at a regular step, as in 1, 1, 2, 1/2, 4, 1/4, ..., pick them out with `thin` first, and you can go any distance.

## Generating functions and inputs
A polynomial is a list of coefficients with the constant first, so `[1, 0, -1]` is 1 - x². Zeros at its end mean nothing, those at its start are a power of x, and an empty list is zero. Common factors cancel, including powers of x.

```stet
import local/recurrent { Fraction, Fractions, Sequence }

fn main() {
  // With coins of c alone, the ways to make change are 1 / (1 - x^c). Convolving combines the coins.
  var ways = Sequence.from_generating_ints(Fractions {}, top: [1], bottom: [1])
  for coin in [1, 2, 5, 10, 20, 50, 100, 200] {
    bottom = [1] + List.filled(coin - 1, 0) + [-1]
    ways = ways.convolve(Sequence.from_generating_ints(Fractions {}, [1], bottom))
  }

  Console.print("{ways.order()}")  // 388
  Console.print("{ways.term(200)}")  // 73682

  // A loan of 1,000 gains 1% a month, and 100 is paid back each month.
  payments = Sequence.constant(Fractions {}, Fraction(-100, 1))
  owed = Sequence.with_input([Fraction(101, 100)], [Fraction(1000, 1)], payments)
  Console.print("{owed.terms(3)}")  // [1000, 910, 8191/10]
}
```

Dividing can fail in two ways, and your program can catch either:

| Failure | From a generating function | From `a.deconvolve(b)` |
|-|-|-|
| `DivisionByZero` | The bottom is zero. | b is all zeros. |
| `NegativePosition`, with the `position` that it would start at | The bottom's constant is still zero after canceling. | b's first term that isn't zero comes later than a's. |

## Fields
| Field | Its terms |
|-|-|
| `Fractions {}` | `Fraction`, of any size and always in lowest terms. Make one with `Fraction(1, 2)`, `from_int` or `from_integers`, and read its `numerator` and `denominator`. |
| `Modulo(prime)`, for a u64 | `u64` |
| `BigModulo(prime)`, for a `big.Nat` | `big.Integer` |

A modulus that isn't prime fails with `NotPrime`. Mixing two primes fails with `DifferentFields`, and mixing two rows of this table doesn't compile. To write code for any field, import `Field` and `Ring`, as test/large.stet does. You can also supply a field of your own, with just its arithmetic and how it prints, as tests/own_field.tests does.

## Time and memory
Most calls take under a second, so long as their sequences and their answer have orders of up to a few thousand with `Modulo`, or a few hundred over fractions. Making a sequence takes about order² multiplications, and a jump about order² × log(position). Over fractions, the length of the numbers counts too, and weights that aren't whole are slower than those that are.

Orders grow as you combine sequences. A sum, a convolution, undoing one or a rule with an input can have the two orders added, and a product can have them multiplied. Each term that's put in front can add one, and a generating function costs as much as an order of its longer list.

Apart from `max_exact_position`, the package sets no limits. Exact terms usually grow with their position, and the 10^18th Fibonacci number would fill any memory, so limit positions, steps and orders that come from outside.

These things are slow over fractions, and can take from seconds to far longer:
- **Thinning by a large step** takes time that grows at least with the step's square. Every 100,000th term at order 4 takes about 20 s. To read a few such terms, jump to them.
- **Thinning a long rule by a long step** is slow if its weights aren't whole and the answer is long too. A loan with daily interest and a yearly payment has order 366. Its yearly balances are quick, but every 364th takes about 20 s.
- **Jumping or skipping very far** is slow if the order is high and the weights aren't whole, or if a later weight brings in a new denominator, as in a(n) = 1.05 a(n - 12) after a million terms. So is `term_remainder` with such weights, since it has to make that jump.
- **Changing a sequence after a long skip** is slow if its denominators have millions of digits and a prime factor above 4,096. Reading its terms is still quick.
- **Undoing a convolution** slows down with the digits of b's first term that isn't zero, since the answer has its powers as denominators.
- **Making a long sequence** is hundreds of times slower if a weight's denominator is a multiple of the prime 2^64 - 59.

`BigModulo` is also much slower than `Modulo`, and can take 15 s to combine two sequences of order 3,000. Use `Modulo` if your prime fits in 64 bits.

## What's proved and what's tested
A sequence is stored as weights and first terms, which is its *stored recurrence*. Modulo a prime, the proofs go all the way from what you asked for to the terms that you read. Over fractions, they start from the stored recurrence. That it's the sequence you asked for is only tested, however you made it.

| What you rely on | `Modulo` and `BigModulo` | `Fractions` |
|-|-|-|
| Adding, subtracting, multiplying and inverting single numbers is exact. | Proved | Proved |
| Stepping and jumping both give exactly the term that the stored recurrence defines, at any position. | Proved | Proved |
| `first_difference` is none just when two sequences have the same stored recurrence, as `==` says. Otherwise it gives the first position at which they differ. | Proved | Proved |
| `term_remainder` gives the remainder of the stored recurrence's term, for any position and divisor, and fails just when its table says. | Doesn't apply | Proved |
| Combining or comparing two sequences fails with `DifferentFields` just when their fields differ. A rule with an input fails just when it has the wrong number of first terms. | Proved | Proved |
| A new sequence has the terms that you asked for, forever. | Proved | Tested |
| Every sequence is stored with its shortest recurrence, so two in one field that are equal forever are `==`. | Proved | Tested |
| Constants, sums, differences, products, multiples, running totals, skipping, thinning, convolutions, rules with an input and terms in front have the right term at every position. | Proved | Tested |
| A generating function gives the right sequence, and `a.deconvolve(b)` the only one whose convolution with b is a. They fail with `DivisionByZero` just when they'd divide by zero, and with `NegativePosition` only when there's no answer. | Proved | Tested |
| A sequence's generating function gives that same sequence back. It has no common factor, no zeros at its ends, and 1 as the bottom's constant. | Proved | Tested |

It's also proved that a `Fraction` is always in lowest terms, so `==` compares values. Modulo a prime, it's proved that any number that you give is taken as its remainder, that the answers are from 0 to prime - 1, and that `inverse` is none just for a multiple of the prime.

proved.stet states the main rules in a few lines each. The files in src/theory/ define what the operations are meant to give, starting with stepping.stet, ratio.stet and series.stet.

### Where the proofs stop
- They're about calls that return. That calls do return, and only panic where they're meant to, is only tested.
- Those about `Modulo` and `BigModulo` suppose that the modulus really is prime, except for stepping and jumping, which don't need it. A field is made just when its modulus passes the Baillie-PSW test, which is known to be right below 2^64, and has no known exception above. The code for that test is only tested.
- Those about fractions suppose that `gcd` in Stet's `big` library is right, which is only tested.
- A field of your own has none of these proofs.

These things are only tested too:
- A sequence whose terms are all whole is stored with whole weights, and so is never `TooFar`. That rests on its recurrence being the shortest.
- Equal sequences give identical generating functions. That's proved for `Modulo`, but not for the other two fields.
- A `NegativePosition` has the right `position`.
- After a generating function, a convolution, an input or terms in front, the order is no larger than this page says.
- Sequences, fractions and failures print as they should.
- Calls are as quick as they should be. tests/effort.tests limits their work, and memory was only measured by hand.

### How fractions are checked
The tests compare each operation with a slow, plain version of its definition, and with known answers up to order 5,183. They compare orders with the rank of Hankel matrices, and look for common factors by Euclid's algorithm. Weights that are found or kept by way of primes are compared with Berlekamp-Massey on the fractions themselves, with unlucky primes planted.

Three things are also checked on every call:
- A fraction's denominator is above zero.
- Weights that were guessed from several primes are only used once stepping has shown that they give the terms that they were fitted to. In thinning a long rule, an exact division has to show that the old rule implies them.
- If two sequences of fractions aren't `==`, `first_difference` finds a position at which they differ, or else panics. Modulo a prime, it's proved to find one.
