// Multiplying and dividing polynomials, whose coefficients are listed from the highest power down.
import ./ring { Ring, values }
import ./sums { coefficient, column, congruent, reduced }

pub fn product<R: Ring>(ring: R, a: [R.Element], b: [R.Element]) -> List<R.Element> {
  claim is_product(values(ring, result), values(ring, a), values(ring, b), ring.modulus())

  List.filled_by(max(a.size + b.size - 1, 0), at => product_at(ring, a, b, at))
}

// The same as `product(ring, a, a)`, with half as many multiplications.
pub fn square<R: Ring>(ring: R, a: [R.Element]) -> List<R.Element> {
  claim is_product(values(ring, result), values(ring, a), values(ring, a), ring.modulus())

  List.filled_by(max(2 * a.size - 1, 0), at => square_at(ring, a, at))
}

pub spec fn is_product(c: [Int], a: [Int], b: [Int], modulus: Int) -> Bool {
  c.size == max(a.size + b.size - 1, 0)
    and every at in 0..c.size { congruent(c[at], coefficient(a, b, at), modulus) }
}

// Divides `a` by x^d - weights[0] x^(d-1) - ... - weights[d-1], where d is the number of weights.
// Returns the quotient followed by the remainder, which is the last d coefficients.
pub fn divide<R: Ring>(ring: R, a: [R.Element], weights: [R.Element]) -> List<R.Element> {
  require a.size >= weights.size
  claim is_division(values(ring, result), values(ring, a), values(ring, weights), ring.modulus())

  // This is long division, with each column added up in one go.
  quotient_size = a.size - weights.size
  var columns = List<R.Element>()
  for at in 0..a.size {
    invariant columns.size == at
    invariant every i in 0..at {
      is_column(values(ring, columns), values(ring, a), values(ring, weights), i, ring.modulus())
    }

    spec before = values(ring, columns)
    quotient = columns[..min(at, quotient_size)]
    carried = product_at(ring, quotient, weights, at - 1)
    proof {
      sums.column_of_prefix(
        values(ring, quotient),
        before,
        values(ring, weights),
        at - 1,
        quotient.size,
      )
      sums.congruent_sums(
        ring.value(a[at]),
        ring.value(a[at]),
        ring.value(carried),
        column(before, values(ring, weights), at - 1, quotient.size),
        1,
        ring.modulus(),
      )
      sums.congruent_to_reduced(ring.value(a[at]) + ring.value(carried), ring.modulus())
    }

    columns.push(ring.add(a[at], carried))
    prove every i in 0..=at {
      is_column(values(ring, columns), values(ring, a), values(ring, weights), i, ring.modulus())
    } by {
      sums.column_of_prefix(
        before,
        values(ring, columns),
        values(ring, weights),
        i - 1,
        min(i, quotient_size),
      )
    }
  }

  columns
}

pub spec fn is_division(columns: [Int], a: [Int], weights: [Int], modulus: Int) -> Bool {
  columns.size == a.size and every at in 0..a.size { is_column(columns, a, weights, at, modulus) }
}

// Each column is the dividend's, plus what the quotient so far carries into it.
pub spec fn is_column(columns: [Int], a: [Int], weights: [Int], at: Int, modulus: Int) -> Bool {
  carried = column(columns, weights, at - 1, min(at, a.size - weights.size))
  congruent(sums.item(columns, at), sums.item(a, at) + carried, modulus)
}

// The sum of every a[i] * b[j] for which i + j is `at`.
fn product_at<R: Ring>(ring: R, a: [R.Element], b: [R.Element], at: Int) -> R.Element {
  claim congruent(
    ring.value(result),
    coefficient(values(ring, a), values(ring, b), at),
    ring.modulus(),
  )

  spec x = values(ring, a)
  spec y = values(ring, b)
  proof sums.congruent_to_reduced(coefficient(x, y, at), ring.modulus())
  from = min(max(at + 1 - b.size, 0), a.size)
  to = min(at + 1, a.size)
  proof sums.column_skips(x, y, at, 0, from)
  if from >= to {
    proof sums.column_skips(x, y, at, from, a.size)
    return ring.zero()
  }

  proof {
    sums.column_skips(x, y, at, to, a.size)
    sums.column_of_slices(
      values(ring, a[from..to]),
      values(ring, b[at + 1 - to..at + 1 - from]),
      x,
      y,
      at,
      from,
      to - from,
    )
  }

  ring.weighted_sum(a[from..to], b[at + 1 - to..at + 1 - from])
}

// Each product but the middle one comes twice, as a[i] * a[j] and as a[j] * a[i].
fn square_at<R: Ring>(ring: R, a: [R.Element], at: Int) -> R.Element {
  require 0 <= at < 2 * a.size - 1
  claim congruent(
    ring.value(result),
    coefficient(values(ring, a), values(ring, a), at),
    ring.modulus(),
  )

  half = product_at(ring, a[..(at + 1) / 2], a, at)
  pairs = ring.add(half, half)
  middle = if at % 2 == 0 { ring.mul(a[at / 2], a[at / 2]) } else { ring.zero() }
  proof {
    x = values(ring, a)
    modulus = ring.modulus()
    count = (at + 1) / 2
    exact_half = column(x, x, at, count)
    exact_middle = if at % 2 == 0 { x[at / 2] * x[at / 2] } else { 0 }
    sums.column_of_prefix(values(ring, a[..count]), x, x, at, count)
    sums.column_is_mirrored(x, at, count)
    sums.column_skips(x, x, at, min(a.size, at + 1), max(a.size, at + 1))
    prove coefficient(x, x, at) == 2 * exact_half + exact_middle
    sums.congruent_sums(ring.value(half), exact_half, ring.value(half), exact_half, 1, modulus)
    sums.congruent_to_reduced(2 * ring.value(half), modulus)
    sums.congruent_to_reduced(exact_middle, modulus)
    sums.congruent_sums(
      ring.value(pairs),
      2 * exact_half,
      ring.value(middle),
      exact_middle,
      1,
      modulus,
    )
    sums.congruent_to_reduced(ring.value(pairs) + ring.value(middle), modulus)
  }

  ring.add(pairs, middle)
}
