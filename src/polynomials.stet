// Multiplying and dividing polynomials, whose coefficients are listed from the highest power down.
import ./ring { Ring }

pub fn product<R: Ring>(ring: R, a: [R.Element], b: [R.Element]) -> List<R.Element> {
  List.filled_by(max(a.size + b.size - 1, 0), at => product_at(ring, a, b, at))
}

// The same as `product(ring, a, a)`, with half as many multiplications.
pub fn square<R: Ring>(ring: R, a: [R.Element]) -> List<R.Element> {
  List.filled_by(max(2 * a.size - 1, 0), at => square_at(ring, a, at))
}

// The remainder of `a` divided by x^d - weights[0] x^(d-1) - ... - weights[d-1], where d is the
// number of weights.
pub fn remainder<R: Ring>(ring: R, a: [R.Element], weights: [R.Element]) -> List<R.Element> {
  if a.size <= weights.size { return copy a }

  // This is long division, with each column added up in one go.
  var quotient = List<R.Element>(), rest = List<R.Element>()
  for at, coefficient in a {
    column = ring.add(coefficient, product_at(ring, quotient, weights, at - 1))
    if at < a.size - weights.size { quotient.push(column) } else { rest.push(column) }
  }

  rest
}

// The sum of every a[i] * b[j] for which i + j is `at`.
fn product_at<R: Ring>(ring: R, a: [R.Element], b: [R.Element], at: Int) -> R.Element {
  from = max(at + 1 - b.size, 0)
  to = min(at + 1, a.size)
  if from >= to { return ring.zero() }
  ring.weighted_sum(a[from..to], b[at + 1 - to..at + 1 - from])
}

// Each product but the middle one comes twice, as a[i] * a[j] and as a[j] * a[i].
fn square_at<R: Ring>(ring: R, a: [R.Element], at: Int) -> R.Element {
  require 0 <= at < 2 * a.size - 1

  half = product_at(ring, a[..(at + 1) / 2], a, at)
  pairs = ring.add(half, half)
  if at % 2 == 0 { ring.add(pairs, ring.mul(a[at / 2], a[at / 2])) } else { pairs }
}
