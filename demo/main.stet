// A tour of the package: counting tilings and change, settling identities, paying off a loan, and
// working with fractions and remainders.
import big { Nat }
import recurrent { Fraction, Fractions, Modulo, Sequence, term_remainder }

fn settle(guess: Str, left: Sequence<Fractions>, right: Sequence<Fractions>) {
  if left.first_difference(right) is some(n) {
    Console.print("{guess}: false at n = {n}, where {left.term(n)} isn't {right.term(n)}")
  } else {
    Console.print("{guess}: true for every n")
  }
}

fn main() {
  // Dominoes tile a 3 by n board in t(n) = 4 t(n - 2) - t(n - 4) ways, which is 0 when n is odd.
  tilings = Sequence.from_ints(Fractions {}, weights: [0, 4, 0, -1], first_terms: [1, 0, 3, 0])
  Console.print("Tilings of a 3 by 100 board: {tilings.term(100)}")
  Console.print("The even boards alone have {tilings.thin(2)}")

  f = Sequence.from_ints(Fractions {}, weights: [1, 1], first_terms: [0, 1])
  squares = f.mul(f)
  settle("F(0)^2 + ... + F(n)^2 = F(n) F(n + 1)", squares.running_totals(), f.mul(f.skip(1)))
  settle("F(2n + 1) = F(n)^2 + F(n + 1)^2", f.thin(2, start: 1), squares.add(squares.skip(1)))

  // The chords between n + 1 points on a circle cut it into 1, 2, 4, 8, 16, ... regions.
  regions = Sequence.from_ints(Fractions {}, [5, -10, 10, -5, 1], [1, 2, 4, 8, 16])
  settle("regions(n) = 2^n", regions, Sequence.from_ints(Fractions {}, [2], [1]))

  // This is the chance that n tosses of a coin never give two heads in a row.
  certain = Fraction.from_int(1)
  chance = Sequence.new(Fractions {}, [Fraction(1, 2), Fraction(1, 4)], [certain, certain])
  Console.print("The chance of no two heads in a row in 20 tosses: {chance.term(20)}")

  // With coins of c alone, the ways to make change are 1 / (1 - x^c). Convolving combines the
  // coins.
  var ways = Sequence.from_generating_ints(Fractions {}, top: [1], bottom: [1])
  for coin in [1, 2, 5, 10, 20, 50, 100, 200] {
    bottom = [1] + List.filled(coin - 1, 0) + [-1]
    ways = ways.convolve(Sequence.from_generating_ints(Fractions {}, [1], bottom))
  }

  Console.print("Ways to make 200 from eight kinds of coin: {ways.term(200)}")

  // A loan of 1,000 gains 1% a month, and 100 is paid back each month.
  payments = Sequence.constant(Fractions {}, Fraction(-100, 1))
  owed = Sequence.with_input([Fraction(101, 100)], [Fraction(1000, 1)], payments)
  Console.print("What's owed on the loan, month by month: {owed.terms(3)}")

  remainders = Sequence.from_ints(Modulo(1_000_000_007), weights: [1, 1], first_terms: [0, 1])
  googol = Nat.from_u64(10).pow(100)
  Console.print("F(10^100) modulo 1,000,000,007: {remainders.distant_term(googol)}")

  // The exact term would fill any memory, but its last digits don't need it.
  digits = term_remainder(f, googol, divisor: Nat.from_u64(1_000_000_000))
  Console.print("The last nine digits of F(10^100): {digits.decimal().pad_start(9, '0')}")
}
