// Loans and savings, whose terms soon have long denominators.
import recurrent { Fraction, Fractions, Sequence }

// It starts at `first`, and each later term is `rate` times the one before.
pub fn growing(first: Int, rate: Fraction) -> Sequence<Fractions> {
  Sequence.new(Fractions {}, [rate], [Fraction.from_int(first)])
}

pub fn constant(value: Int) -> Sequence<Fractions> {
  Sequence.constant(Fractions {}, Fraction.from_int(value))
}

pub fn loan() -> Sequence<Fractions> {
  Sequence.with_input([Fraction(101, 100)], [Fraction(1000, 1)], constant(-100))
}

pub fn discount() -> Sequence<Fractions> { growing(1, Fraction(200, 201)) }

pub fn zeros(count: Size) -> List<Fraction> { List.filled(count, Fraction.from_int(0)) }

// A loan of 10,000 with daily interest, of which 100 is paid back on the last day of each period.
pub fn daily_loan(period: Size) -> Sequence<Fractions> {
  wait = List.filled(period - 1, 0)
  payments = Sequence.from_ints(Fractions {}, wait + [1], wait + [-100])
  Sequence.with_input([Fraction(7301, 7300)], [Fraction(10_000, 1)], payments)
}
