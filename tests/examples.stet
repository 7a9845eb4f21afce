// The sequences that several tests use. The scripts in test/ use them too, so this isn't a .tests
// file.
import recurrent { Field, Fraction, Fractions, Sequence }

pub fn whole(n: Int) -> Fraction { Fraction.from_int(n) }

pub fn zeros(count: Size) -> List<Fraction> { List.filled(count, whole(0)) }

pub fn exact(weights: [Int], first_terms: [Int]) -> Sequence<Fractions> {
  Sequence.from_ints(Fractions {}, weights, first_terms)
}

pub fn quotient(top: [Int], bottom: [Int]) -> Sequence<Fractions> {
  Sequence.from_generating_ints(Fractions {}, top, bottom)
}

pub fn fibonacci() -> Sequence<Fractions> { exact([1, 1], [0, 1]) }

pub fn lucas() -> Sequence<Fractions> { exact([1, 1], [2, 1]) }

pub fn constant(value: Int) -> Sequence<Fractions> { Sequence.constant(Fractions {}, whole(value)) }

// It starts at `first`, and each later term is `rate` times the one before.
pub fn growing(first: Int, rate: Fraction) -> Sequence<Fractions> {
  Sequence.new(Fractions {}, [rate], [whole(first)])
}

pub fn halving(first: Int) -> Sequence<Fractions> { growing(first, Fraction(1, 2)) }

pub fn discount() -> Sequence<Fractions> { growing(1, Fraction(200, 201)) }

// A loan of 1,000 that gains 1% a month.
pub fn loan(payment: Int = 100) -> Sequence<Fractions> {
  Sequence.with_input([Fraction(101, 100)], [whole(1000)], constant(-payment))
}

// A loan of 10,000 with daily interest, of which 100 is paid back on the last day of each period.
pub fn daily_loan(period: Size) -> Sequence<Fractions> {
  wait = List.filled(period - 1, 0)
  Sequence.with_input([Fraction(7301, 7300)], [whole(10_000)], exact(wait + [1], wait + [-100]))
}

// It's 1 at each multiple of `length`, and otherwise 0.
pub fn cycle<F: Field>(field: F, length: Size) -> Sequence<F> {
  wait = List.filled(length - 1, 0)
  Sequence.from_ints(field, wait + [1], [1] + wait)
}

// Term n counts the ways to make n from eight kinds of coin.
pub fn ways_to_make_change<F: Field>(field: F) -> Sequence<F> {
  var ways = Sequence.from_generating_ints(field, [1], [1])
  for coin in [1, 2, 5, 10, 20, 50, 100, 200] {
    bottom = [1] + List.filled(coin - 1, 0) + [-1]
    ways = ways.convolve(Sequence.from_generating_ints(field, [1], bottom))
  }

  ways
}
