// Multiplying and dividing polynomials, as lists of coefficients. Shortcuts list theirs from the
// highest power down, and generating functions with the constant first. A product is right either
// way, so long as both factors go the same way.
import ./ring { Ring, ratios, values }
import ./theory/exact_shortcuts {
  exact_coefficient, exact_square_at, is_exact_division, is_exact_square,
}
import ./theory/sums { coefficient, congruent, is_division, is_product }

pub fn product<R: Ring>(ring: R, a: [R.Element], b: [R.Element]) -> List<R.Element> {
  claim is_product(values(ring, result), values(ring, a), values(ring, b), ring.modulus())

  List.filled_by(max(a.size + b.size - 1, 0), at => product_at(ring, a, b, at))
}

// The same as `product(ring, a, a)`, with half as many multiplications.
pub fn square<R: Ring>(ring: R, a: [R.Element]) -> List<R.Element> {
  claim is_product(values(ring, result), values(ring, a), values(ring, a), ring.modulus())
  claim if ring.is_exact() { is_exact_square(ratios(ring, result), ratios(ring, a)) }

  List.filled_by(max(2 * a.size - 1, 0), at => square_at(ring, a, at))
}

// From the highest power down, this divides `a` by x^d - weights[0] x^(d-1) - ... - weights[d-1],
// where d is the number of weights. It returns the quotient and then the remainder, which is the
// last d coefficients. With the constant first, that quotient begins the series for
// a / (1 - weights[0] x - ... - weights[d-1] x^d).
pub fn divide<R: Ring>(ring: R, a: [R.Element], weights: [R.Element]) -> List<R.Element> {
  require a.size >= weights.size
  claim is_division(values(ring, result), values(ring, a), values(ring, weights), ring.modulus())
  claim if ring.is_exact() {
    is_exact_division(ratios(ring, result), ratios(ring, a), ratios(ring, weights))
  }

  spec dividend = values(ring, a)
  spec divisor = values(ring, weights)

  // This is long division, with each column added up in one go.
  quotient_size = a.size - weights.size
  var columns = List<R.Element>()
  for at in 0..a.size {
    // A column depends only on those before it, so the later ones leave it right.
    invariant sums.is_divided_so_far(values(ring, columns), dividend, divisor, ring.modulus())
    invariant if ring.is_exact() {
      is_exact_division(ratios(ring, columns), ratios(ring, a), ratios(ring, weights))
    }

    spec before = values(ring, columns)
    spec exact_before = ratios(ring, columns)
    quotient = columns[..min(at, quotient_size)]
    spec so_far = values(ring, quotient)
    spec exact_so_far = ratios(ring, quotient)
    carried = product_at(ring, quotient, weights, at - 1)
    columns.push(ring.add(a[at], carried))
    proof {
      after = values(ring, columns)
      sums.division_goes_on(
        before,
        after,
        so_far,
        dividend,
        divisor,
        ring.value(carried),
        ring.modulus(),
      )
    }

    proof if ring.is_exact() {
      exact_shortcuts.division_goes_on(
        exact_before,
        ratios(ring, columns),
        exact_so_far,
        ratios(ring, a),
        ratios(ring, weights),
        ring.ratio(carried),
      )
    }
  }

  columns
}

// The sum of every a[i] * b[j] for which i + j is `at`.
fn product_at<R: Ring>(ring: R, a: [R.Element], b: [R.Element], at: Int) -> R.Element {
  claim congruent(
    ring.value(result),
    coefficient(values(ring, a), values(ring, b), at),
    ring.modulus(),
  )
  claim if ring.is_exact() {
    ring.ratio(result).is_worth(exact_coefficient(ratios(ring, a), ratios(ring, b), at))
  }

  from = min(max(at + 1 - b.size, 0), a.size)
  to = min(at + 1, a.size)
  proof sums.coefficient_is_between(values(ring, a), values(ring, b), at, from, to)
  if from >= to { return ring.zero() }

  left = a[from..to]
  right = b[at + 1 - to..at + 1 - from]
  proof {
    (x, y) = (values(ring, left), values(ring, right))
    sums.column_of_slices(x, y, values(ring, a), values(ring, b), at, from, to - from)
  }

  prove ratios(ring, left) == ratios(ring, a)[from..to]
  prove ratios(ring, right) == ratios(ring, b)[at + 1 - to..at + 1 - from]
  ring.weighted_sum(left, right)
}

// Each product but the middle one comes twice, as a[i] * a[j] and as a[j] * a[i].
fn square_at<R: Ring>(ring: R, a: [R.Element], at: Int) -> R.Element {
  require 0 <= at < 2 * a.size - 1
  claim congruent(
    ring.value(result),
    coefficient(values(ring, a), values(ring, a), at),
    ring.modulus(),
  )
  claim if ring.is_exact() {
    ring.ratio(result).is_worth(exact_square_at(ratios(ring, a), at))
  }

  front = a[..(at + 1) / 2]
  half = product_at(ring, front, a, at)
  middle = if at % 2 == 0 { ring.mul(a[at / 2], a[at / 2]) } else { ring.zero() }
  proof {
    (x, y) = (ring.value(half), ring.value(middle))
    sums.square_by_halves(values(ring, a), values(ring, front), at, x, y, ring.modulus())
  }

  twice = ring.add(half, half)
  total = ring.add(twice, middle)
  proof if ring.is_exact() {
    prove ratios(ring, front) == ratios(ring, a)[..(at + 1) / 2]
    exact_shortcuts.square_adds_up(
      ratios(ring, a),
      at,
      ring.ratio(half),
      ring.ratio(twice),
      ring.ratio(middle),
      ring.ratio(total),
    )
  }

  total
}
