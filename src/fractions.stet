// The field of exact fractions.
import big { Nat }
import ./field { Field }
import ./fraction { Fraction }
import ./recurrence { Recurrence }
import ./ring { Ring }
import ./scaled { Scaled }

pub data Fractions {}

pub Fractions is Shown {
  fn text(self) -> Text { "fractions" }
}

pub Fractions is Ring {
  Element = Fraction

  fn from_int(self, n: Int) -> Fraction { Fraction.from_int(n) }
  fn add(self, a: Fraction, b: Fraction) -> Fraction { a.add(b) }
  fn neg(self, a: Fraction) -> Fraction { a.neg() }
  fn mul(self, a: Fraction, b: Fraction) -> Fraction { a.mul(b) }

  fn weighted_sum(self, weights: [Fraction], terms: [Fraction]) -> Fraction {
    fraction.weighted_sum(weights, terms)
  }
}

pub Fractions is Field {
  fn inverse(self, a: Fraction) -> Fraction? { a.inverse() }

  fn jump(self, recurrence: Recurrence<Fractions>, start: Nat, count: Size) -> List<Fraction> {
    Scaled(recurrence.weights, recurrence.first_terms).terms_from(start, count)
  }
}
