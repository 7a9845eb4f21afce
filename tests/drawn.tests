// Inputs to draw, which a test of answers and a test of work both use.
import recurrent { Field, Fraction, Fractions, Sequence }
import ./examples { zeros }
import ./plain { Ratio }

pub type Delay = Int where 8 <= it <= 24

// `size` terms to go in front, which take turns at two values.
pub data Front { size: Delay, values: [Ratio; 2] }

pub fn Front.before<F: Field>(self, sequence: Sequence<F>) -> Sequence<F> {
  sequence.prepend(List.filled_by(@size, n => @values[n % 2].number(sequence.field())))
}

pub type Days = Int where 10 <= it <= 20
pub type Few = Int where 1 <= it <= 3
pub type RateDivisor = Int where 1 <= it <= 10_000

// Its payments repeat every `blocks` times `days`, so a multiple of `days` leaves a short answer.
pub data Schedule { days: Days, blocks: Few, divisor: RateDivisor, payday: u8, extra: Ratio }

pub fn Schedule.balances(self) -> Sequence<Fractions> {
  period = @days * @blocks
  var amounts = List.filled(period, @extra.number(Fractions {}))
  amounts[@payday % period] = Fraction(-100, 1)
  payments = Sequence.new(Fractions {}, zeros(period - 1) + [Fraction(1, 1)], amounts)
  Sequence.with_input([Fraction(100 * @divisor + 1, @divisor)], [Fraction(10_000, 1)], payments)
}

// Enough terms to settle a selection whose step is a multiple of `days`, and two more.
pub fn Schedule.settling_count(self) -> Size { 2 * (@blocks + 1) + 2 }
