// The ring of whole numbers, in which fractions step and jump once they're scaled up. BigModulo
// adds up its weighted sums here too, and a term's remainder starts from a recurrence in it.
import big { Integer }
import ./ring { Ring, values }
import ./theory/sums { column }

pub data Integers {}

pub Integers is Ring {
  Element = Integer

  spec fn value(self, a: Integer) -> Int { a.value() }
  spec fn modulus(self) -> Int { 0 }

  spec fn are_equal(self, a: Integer, b: Integer) -> Bool {
    claim result == (a.value() == b.value()) by { a.equals_by_value(b) }

    a == b
  }

  fn from_int(self, n: Int) -> Integer { Integer.from_int(n) }
  fn add(self, a: Integer, b: Integer) -> Integer { a.add(b) }
  fn neg(self, a: Integer) -> Integer { a.neg() }
  fn mul(self, a: Integer, b: Integer) -> Integer { a.mul(b) }

  fn weighted_sum(self, weights: [Integer], terms: [Integer]) -> Integer {
    var total = Integer.from_int(0)
    for i, weight in weights {
      invariant total.value()
        == column(values(self, weights), values(self, terms), terms.size - 1, i)

      total = total.add(weight.mul(terms[terms.size - 1 - i]))
    }

    total
  }
}
