// Steps a recurrence of fractions. No step brings a new prime into the denominators, so each term
// is put in lowest terms by trying just the primes that the weights and the first terms have there.
import ./divisors { is_gcd_right }
import ./factors
import ./fraction { Fraction, are_over, common_denominator, ratios }
import ./ratio { ExactModel }

// Returns the first `count` terms.
pub fn terms(weights: [Fraction], first_terms: [Fraction], count: Size) -> List<Fraction> {
  require first_terms.size == weights.size
  claim result.size == count
  claim if is_gcd_right() {
    ExactModel { weights: ratios(weights), first_terms: ratios(first_terms) }.has_run(
      ratios(result),
      0,
    )
  }

  spec exact = ExactModel { weights: ratios(weights), first_terms: ratios(first_terms) }
  if count <= first_terms.size { return first_terms[..count] }
  (of_weights, of_terms) = (common_denominator(weights), common_denominator(first_terms))
  base = factors.with_primes_of(of_weights, of_terms, first_terms.map(term => term.numerator))
  proof if is_gcd_right() { fraction.stay_over(weights, of_weights, base) }

  var listed = copy first_terms
  for start in 0..count - weights.size {
    invariant if is_gcd_right() { exact.has_run(ratios(listed), 0) }

    // A sum of products has no prime in its denominator that its parts lack.
    invariant are_over(listed, base)

    // The terms go first, for the reason that `Recurrence.terms` gives.
    next = fraction.weighted_sum_over(listed[start..], weights, base)
    proof if is_gcd_right() {
      exact.swapped_run_goes_on(ratios(listed[start..]), start, next.ratio())
    }

    listed.push(next)
  }

  listed
}
