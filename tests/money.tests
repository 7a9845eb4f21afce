// Loans and savings, whose terms soon have long denominators.
import recurrent { Fraction, Fractions, Sequence }

// It starts at `first`, and each later term is `rate` times the one before.
pub fn growing(first: Int, rate: Fraction) -> Sequence<Fractions> {
  Sequence.new(Fractions {}, [rate], [Fraction.from_int(first)])
}

pub fn constant(value: Int) -> Sequence<Fractions> {
  Sequence.constant(Fractions {}, Fraction.from_int(value))
}

pub fn loan() -> Sequence<Fractions> {
  Sequence.with_input([Fraction(101, 100)], [Fraction(1000, 1)], constant(-100))
}

pub fn discount() -> Sequence<Fractions> { growing(1, Fraction(200, 201)) }

pub fn zeros(count: Size) -> List<Fraction> { List.filled(count, Fraction.from_int(0)) }
