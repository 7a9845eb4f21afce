// Lists the terms of a recurrence of fractions. None brings a new prime into the denominators, so
// each is put in lowest terms by trying just the primes that the weights and the first terms have
// there.
import ../recurrence { Recurrence, extend_terms }
import ../theory/divisibility { is_gcd_right }
import ./factors
import ./fraction { Fraction, are_over, common_denominator, ratios }
import ./fractions { Fractions }

// The same as `Recurrence.terms`, but far quicker once the terms are long.
pub fn terms(recurrence: Recurrence<Fractions>, count: Size) -> List<Fraction> {
  claim result.size == count and recurrence.begins_exactly(result)

  (weights, first_terms) = (recurrence.weights, recurrence.first_terms)
  if count <= first_terms.size { return first_terms[..count] }
  (of_weights, of_terms) = (common_denominator(weights), common_denominator(first_terms))
  base = factors.with_primes_of(of_weights, of_terms, first_terms.map(term => term.numerator))

  var listed = copy first_terms
  extend_terms(edit listed, count, latest => {
    // A sum of products has no prime in its denominator that its parts lack.
    invariant are_over(listed, base) and recurrence.begins_exactly(listed)

    // The terms go first, for the reason that `Recurrence.terms` gives.
    next = fraction.weighted_sum_over(latest, weights, base)
    proof if is_gcd_right() {
      start = listed.size - latest.size
      recurrence.exact_model().swapped_run_goes_on(ratios(latest), start, next.ratio())
    }

    next
  })

  listed
}
