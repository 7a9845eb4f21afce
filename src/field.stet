// The kinds of number that a sequence can be made of.
import big { Nat }
import ./berlekamp_massey
import ./recurrence { Recurrence }
import ./ring { Ring, are_standard, ratios, values }
import ./theory/fermat { is_inverse, is_prime, vanishes }
import ./theory/series { are_fewest_weights, is_shortest, is_thinned }

// A ring that can also divide, which it takes to find a shortest recurrence.
pub trait Field: Ring + Shown {
  // Returns 1 / a, or none if `a` is zero.
  inverse(self, a: Self.Element) -> Self.Element? uses nothing
    claim if is_prime(@modulus()) { (result is none) == vanishes(@value(a), @modulus()) }
    claim if is_prime(@modulus()) and result is some(found) {
      is_inverse(@value(found), @value(a), @modulus())
    }

  // The rest are for Sequence, and are here so that a field can do them in a quicker way.

  // Returns the fewest weights that give all of `terms` from as many first terms.
  shortest_weights(self, terms: [Self.Element]) -> List<Self.Element> {
    claim are_standard(self, result)
    claim if is_prime(@modulus()) {
      are_fewest_weights(values(self, result), values(self, terms), @modulus())
    }

    berlekamp_massey.shortest_weights(self, terms)
  }

  // Returns true only if the recurrence can be stored as it is. False says nothing.
  is_surely_shortest(self, recurrence: Recurrence<Self>) -> Bool {
    claim if result {
      are_standard(self, recurrence.weights)
        and are_standard(self, recurrence.first_terms)
        and if is_prime(@modulus()) { is_shortest(recurrence.model()) }
    }

    false
  }

  // Returns a recurrence for the terms at 0, step, 2 * step and so on, or none to have one fitted.
  thinned(self, recurrence: Recurrence<Self>, step: Int) -> Recurrence<Self>? {
    claim if result is some(found) {
      found.ring == self
        and if is_prime(@modulus()) { is_thinned(found.model(), recurrence.model(), step) }
    }

    none
  }

  // Returns the first `count` terms.
  step(self, recurrence: Recurrence<Self>, count: Size) -> List<Self.Element> uses nothing {
    claim result.size == count
    claim if recurrence.ring == self {
      recurrence.has_run(result, 0) and recurrence.begins_exactly(result)
    }

    claim if recurrence.ring == self and are_standard(self, recurrence.first_terms) {
      are_standard(self, result)
    }

    recurrence.terms(count)
  }

  // Returns `count` terms, from the one at `start` on.
  jump(self, recurrence: Recurrence<Self>, start: Nat, count: Size) -> List<Self.Element> {
    claim result.size == count
    claim if recurrence.ring == self {
      recurrence.has_run(result, start.value()) and are_standard(self, result)
    }

    claim if recurrence.ring == self and @is_exact() {
      recurrence.exact_model().has_run(ratios(self, result), start.value())
    }

    recurrence.terms_from(start, count)
  }
}
