// Remainders modulo a prime of any size. For one that fits in 64 bits, Modulo is much quicker.
import big { Integer, Nat }
import ../field { Field }
import ./division { floor_divide }
import ./integers { Integers }
import ./modulo { NotPrime }
import ./primes
import ./recurrence { Recurrence }
import ./ring { Ring }
import ./theory/fermat
import ./theory/sums

// It takes any Integer as its remainder, and returns only those from 0 to one below the prime.
pub type BigModulo { pub readonly prime: Integer } where prime.sign() == 1
BigModulo is Equal

pub BigModulo is Shown {
  fn text(self) -> Text { "remainders modulo {@prime}" }
}

pub fn BigModulo.new(take prime: Nat) -> BigModulo fails NotPrime {
  claim succeeds == primes.is_prime(prime)
  claim if succeeds { result.prime.value() == prime.value() }

  if not primes.is_prime(prime) { fail NotPrime { modulus: prime } }
  BigModulo { prime: prime.to_integer() }
}

pub BigModulo is Ring {
  Element = Integer

  spec fn value(self, a: Integer) -> Int { a.value() }
  spec fn modulus(self) -> Int { @prime.value() }

  spec fn are_equal(self, a: Integer, b: Integer) -> Bool {
    claim result == (a.value() == b.value()) by { a.equals_by_value(b) }

    a == b
  }

  fn from_int(self, n: Int) -> Integer { @reduced(Integer.from_int(n)) }
  fn add(self, a: Integer, b: Integer) -> Integer { @reduced(a.add(b)) }
  fn neg(self, a: Integer) -> Integer { @reduced(a.neg()) }
  fn mul(self, a: Integer, b: Integer) -> Integer { @reduced(a.mul(b)) }

  fn weighted_sum(self, weights: [Integer], terms: [Integer]) -> Integer {
    @reduced(Integers {}.weighted_sum(weights, terms))
  }
}

pub BigModulo is Field {
  // By Fermat's little theorem, 1 / a is a^(prime - 2).
  fn inverse(self, a: Integer) -> Integer? {
    base = @reduced(a).magnitude
    if base.is_zero() { return none }
    power = big.pow_mod(base, @prime.sub_int(2).magnitude, @prime.magnitude)
    inverse = power else panic("a prime isn't 0")
    proof if fermat.is_prime(@modulus()) {
      fermat.power_is_inverse(inverse.value(), a.value(), base.value(), @modulus())
    }

    inverse.to_integer()
  }
}

fn BigModulo.reduced(self, n: Integer) -> Integer {
  claim result.value() == sums.reduced(n.value(), @modulus())

  floor_divide(n, @prime).remainder
}

// Returns the remainder of one term, by a jump whose numbers never outgrow the divisor.
pub fn term_modulo(whole: Recurrence<Integers>, position: Nat, take divisor: Nat) -> Integer {
  require not divisor.is_zero()
  claim result.value() == whole.model().term(position.value()).floor_mod(divisor.value())

  // A jump never needs an inverse, so this one modulus needn't be prime. It mustn't get out of this
  // function, where it could be taken for a field.
  ring = BigModulo { prime: divisor.to_integer() }
  recurrence = Recurrence {
    ring,
    weights: whole.weights.map(weight => ring.reduced(weight)),
    first_terms: whole.first_terms.map(term => ring.reduced(term)),
  }

  proof recurrence.model().reduced_term(whole.model(), position.value())
  recurrence.terms_from(position, 1)[0]
}
