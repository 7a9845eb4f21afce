// Infinite sequences of whole numbers, for claims to describe. None of this is compiled.
part rules

import ./fermat { is_prime, vanishes }
import ./stepping { Model }
import ./sums { column, congruent, item }

pub spec type Series = stepped(Model)

pub spec fn Series.term(self, position: Int) -> Int {
  opaque
  match self {
    :stepped(model) => model.term(position)
  }
}

// These terms, and then zeros.
pub spec fn listed(terms: [Int]) -> Series {
  opaque

  claim every i in 0..terms.size { result.term(i) == terms[i] }

  :stepped(Model { weights: terms.map(_ => 0), first_terms: terms, modulus: 0 })
}
