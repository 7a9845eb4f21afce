// Remainders modulo any whole number from 1 up. They can't always be divided, so they aren't a
// field, but that's enough to step and to jump.
import big { Integer, Nat }
import ./integers { Integers }
import ./recurrence { Recurrence }
import ./ring { Ring }
import ./sums

pub data Residues { divisor: Integer } where divisor.sign() == 1

pub Residues is Ring {
  Element = Integer

  spec fn value(self, a: Integer) -> Int { a.value() }
  spec fn modulus(self) -> Int { @divisor.value() }

  spec fn are_equal(self, a: Integer, b: Integer) -> Bool {
    claim result == (a.value() == b.value()) by { a.equals_by_value(b) }

    a == b
  }

  fn from_int(self, n: Int) -> Integer { @reduced(Integer.from_int(n)) }
  fn add(self, a: Integer, b: Integer) -> Integer { @reduced(a.add(b)) }
  fn neg(self, a: Integer) -> Integer { @reduced(a.neg()) }
  fn mul(self, a: Integer, b: Integer) -> Integer { @reduced(a.mul(b)) }

  fn weighted_sum(self, weights: [Integer], terms: [Integer]) -> Integer {
    @reduced(Integers {}.weighted_sum(weights, terms))
  }
}

pub fn Residues.reduced(self, n: Integer) -> Integer {
  claim result.value() == sums.reduced(n.value(), @modulus())

  division = n.div_rem_floor(@divisor) else panic("the divisor isn't 0")
  division.remainder
}

// Returns the remainder of one term, by a jump whose numbers never outgrow the divisor.
pub fn Residues.term_of(self, whole: Recurrence<Integers>, position: Nat) -> Integer {
  claim result.value() == whole.model().term(position.value()).floor_mod(@modulus())

  recurrence = Recurrence {
    ring: self,
    weights: whole.weights.map(weight => @reduced(weight)),
    first_terms: whole.first_terms.map(term => @reduced(term)),
  }

  proof recurrence.model().reduced_term(whole.model(), position.value())
  recurrence.terms_from(position, 1)[0]
}
