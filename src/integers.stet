// The ring of whole numbers, in which sequences of fractions make their jumps.
import big { Integer }
import ./ring { Ring }

pub data Integers {}

pub Integers is Ring {
  Element = Integer

  fn from_int(self, n: Int) -> Integer { Integer.from_int(n) }
  fn add(self, a: Integer, b: Integer) -> Integer { a.add(b) }
  fn neg(self, a: Integer) -> Integer { a.neg() }
  fn mul(self, a: Integer, b: Integer) -> Integer { a.mul(b) }

  fn weighted_sum(self, weights: [Integer], terms: [Integer]) -> Integer {
    var total = Integer.from_int(0)
    for i, weight in weights { total = total.add(weight.mul(terms[terms.size - 1 - i])) }
    total
  }
}
