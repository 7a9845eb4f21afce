// The kinds of number that a sequence can be made of. This file is at the top of the package so
// that its `internal` members reach recurrent.stet as well as src/.
import big { Nat }
import ./src/berlekamp_massey
import ./src/recurrence { Recurrence }
import ./src/ring { Ring, are_standard, ratios, values }
import ./src/theory/fermat { is_inverse, is_prime, vanishes }
import ./src/theory/series { are_fewest_weights, is_shortest, is_thinned }

// A ring that can also divide, which it takes to find a shortest recurrence.
pub trait Field: Ring + Shown {
  // Returns 1 / a, or none if `a` is zero.
  inverse(self, a: Self.Element) -> Self.Element? uses nothing
    claim if is_prime(@modulus()) { (result is none) == vanishes(@value(a), @modulus()) }
    claim if is_prime(@modulus()) and result is some(found) {
      is_inverse(@value(found), @value(a), @modulus())
    }

  // The rest are for Sequence, and are here so that a field can do them in a quicker way. Make any
  // new one `internal`, or it could clash with a method of a user's own field.

  // Returns the fewest weights that give all of `terms` from as many first terms.
  shortest_weights(self, terms: [Self.Element]) -> List<Self.Element> {
    claim are_standard(self, result)
    claim if is_prime(@modulus()) {
      are_fewest_weights(values(self, result), values(self, terms), @modulus())
    }

    berlekamp_massey.shortest_weights(self, terms)
  }

  // Returns true only if the recurrence can be stored as it is. False says nothing.
  internal is_surely_shortest(self, recurrence: Recurrence<Self>) -> Bool {
    claim if result {
      are_standard(self, recurrence.weights)
        and are_standard(self, recurrence.first_terms)
        and if is_prime(@modulus()) { is_shortest(recurrence.model()) }
    }

    false
  }

  // Returns a recurrence for the terms at 0, step, 2 * step and so on, or none to have one fitted.
  internal quick_selection(self, recurrence: Recurrence<Self>, step: Int) -> Recurrence<Self>? {
    claim if result is some(found) {
      found.ring == self
        and if is_prime(@modulus()) { is_thinned(found.model(), recurrence.model(), step) }
    }

    none
  }

  // Returns the first `count` terms.
  internal list_terms(
    self,
    recurrence: Recurrence<Self>,
    count: Size,
  ) -> List<Self.Element> uses nothing {
    claim result.size == count
    claim if recurrence.ring == self {
      recurrence.has_run(result, 0) and recurrence.begins_exactly(result)
    }

    claim if recurrence.ring == self and are_standard(self, recurrence.first_terms) {
      are_standard(self, result)
    }

    recurrence.terms(count)
  }

  // Returns `count` terms, from the one at `start` on.
  internal jump(self, recurrence: Recurrence<Self>, start: Nat, count: Size) -> List<Self.Element> {
    claim result.size == count
    claim if recurrence.ring == self {
      recurrence.has_run(result, start.value()) and are_standard(self, result)
    }

    claim if recurrence.ring == self and @is_exact() {
      recurrence.exact_model().has_run(ratios(self, result), start.value())
    }

    recurrence.terms_from(start, count)
  }
}
