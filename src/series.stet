// Infinite sequences of whole numbers, for claims to describe. None of this is compiled.
part agreement, rules

import ./fermat { is_prime, vanishes }
import ./stepping { Model, Unlimited }
import ./sums { column, congruent, item }

pub spec type Series = stepped(Model)

pub spec fn Series.term(self, position: Int) -> Int {
  match self {
    :stepped(model) => model.term(position)
  }
}

// These terms, and then zeros.
pub spec fn listed(terms: [Int]) -> Series {
  opaque

  claim every i in 0..terms.size { result.term(i) == terms[i] }

  :stepped(Model { weights: terms.map(_ => 0), first_terms: terms, modulus: 0 })
}

// The series follows a recurrence of this order, and may follow a shorter one.
pub spec fn Series.max_order(self) -> Int {
  match self {
    :stepped(model) => model.weights.size
  }
}

spec fn Series.rule(self, _prime: Int) -> [Int] {
  match self {
    :stepped(model) => rule_of(model.weights)
  }
}

proof fn Series.has_rule(self, prime: Int) {
  require is_prime(prime)
  claim is_rule(@rule(prime), prime) and @rule(prime).size <= @max_order() + 1
  claim @follows(@rule(prime), prime)

  fermat.one_remains(prime)
  :stepped(model) = self
  stepping_follows_weights(model, prime)
}
