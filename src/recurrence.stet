// A linear recurrence, which needn't be the shortest one for its terms.
import ./ring { Ring }

// After the first terms, each term is weights[0] times the one before it, plus weights[1] times the
// one before that, and so on. With no weights, every term is zero.
pub data Recurrence<R: Ring> { ring: R, weights: List<R.Element>, first_terms: List<R.Element> }
  where first_terms.size == weights.size

pub fn Recurrence.order(self) -> Size { @weights.size }

// Returns the first `count` terms, by stepping.
pub fn Recurrence.terms(self, count: Size) -> List<R.Element> {
  var terms = copy @first_terms.first_items(count)
  while terms.size < count {
    terms.push(@ring.weighted_sum(@weights, terms[terms.size - @order()..]))
  }

  terms
}
