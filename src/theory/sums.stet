// The words that the claims about arithmetic are written in, and lemmas about them. Their numbers
// are exact and have no limit. None of this is compiled.

// The remainder of `n`, from 0 up. A modulus of 0 leaves it as it is.
pub spec fn reduced(n: Int, modulus: Int) -> Int {
  if modulus <= 0 { n } else { n.floor_mod(modulus) }
}

pub spec fn congruent(a: Int, b: Int, modulus: Int) -> Bool {
  reduced(a, modulus) == reduced(b, modulus)
}

// Reads a list as if it had zeros on both sides.
pub spec fn item(list: [Int], at: Int) -> Int {
  if 0 <= at < list.size { list[at] } else { 0 }
}

// The sum of a[i] * b[at - i], for each i below `count`.
pub spec fn column(a: [Int], b: [Int], at: Int, count: Int) -> Int {
  decreases count

  if count <= 0 { return 0 }
  column(a, b, at, count - 1) + item(a, count - 1) * item(b, at - (count - 1))
}

// The coefficient at `at` in the product of two polynomials.
pub spec fn coefficient(a: [Int], b: [Int], at: Int) -> Int { column(a, b, at, a.size) }

pub spec fn is_product(c: [Int], a: [Int], b: [Int], modulus: Int) -> Bool {
  c.size == max(a.size + b.size - 1, 0)
    and every at in 0..c.size { congruent(c[at], coefficient(a, b, at), modulus) }
}

// Whether `columns` is the quotient and then the remainder, as in `polynomials.divide`.
pub spec fn is_division(columns: [Int], a: [Int], weights: [Int], modulus: Int) -> Bool {
  columns.size == a.size and is_divided_so_far(columns, a, weights, modulus)
}

pub spec fn is_divided_so_far(columns: [Int], a: [Int], weights: [Int], modulus: Int) -> Bool {
  every at in 0..columns.size { is_column(columns, a, weights, at, modulus) }
}

// Each column is the dividend's, plus what the quotient so far carries into it.
pub spec fn is_column(columns: [Int], a: [Int], weights: [Int], at: Int, modulus: Int) -> Bool {
  carried = column(columns, weights, at - 1, min(at, a.size - weights.size))
  congruent(item(columns, at), item(a, at) + carried, modulus)
}

pub proof fn reduced_by_multiple(a: Int, b: Int, multiple: Int, modulus: Int) {
  require modulus > 0, a == b + multiple * modulus
  claim congruent(a, b, modulus)
}

pub proof fn congruent_to_reduced(n: Int, modulus: Int) {
  claim congruent(reduced(n, modulus), n, modulus)
}

pub proof fn congruent_sums(a: Int, b: Int, c: Int, d: Int, factor: Int, modulus: Int) {
  require congruent(a, b, modulus), congruent(c, d, modulus)
  claim congruent(a + factor * c, b + factor * d, modulus)

  if modulus > 0 {
    j = a.floor_div(modulus) - b.floor_div(modulus)
    k = c.floor_div(modulus) - d.floor_div(modulus)
    reduced_by_multiple(a + factor * c, b + factor * d, j + factor * k, modulus)
  }
}

pub proof fn reduced_sum(a: Int, b: Int, modulus: Int) {
  claim congruent(reduced(a + reduced(b, modulus), modulus), a + b, modulus)

  congruent_sums(a, a, reduced(b, modulus), b, 1, modulus)
}

// Reducing two numbers first doesn't change the remainder of their sum, difference or product.
pub proof fn reducing_early(a: Int, b: Int, modulus: Int) {
  spec x = reduced(a, modulus)
  spec y = reduced(b, modulus)

  claim congruent(x + y, a + b, modulus)
  claim congruent(x - y, a - b, modulus)
  claim congruent(x + reduced(-y, modulus), a - b, modulus)
  claim congruent(x * y, a * b, modulus)

  congruent_sums(x, a, y, b, 1, modulus)
  congruent_sums(x, a, y, b, -1, modulus)
  congruent_sums(0, 0, y, b, -1, modulus)
  congruent_sums(x, a, reduced(-y, modulus), -b, 1, modulus)
  congruent_sums(0, 0, x, a, y, modulus)
  congruent_sums(0, 0, y, b, a, modulus)
}

// A stretch in which one side is all zeros adds nothing to a column.
pub proof fn column_skips(a: [Int], b: [Int], at: Int, from: Int, to: Int) {
  require 0 <= from <= to, from >= a.size or from > at or to <= at + 1 - b.size or from == to
  decreases to - from
  claim column(a, b, at, to) == column(a, b, at, from)

  if from < to { column_skips(a, b, at, from, to - 1) }
}

// A column of two lists is part of a column of longer lists that hold them.
pub proof fn column_of_slices(
  x: [Int],
  y: [Int],
  a: [Int],
  b: [Int],
  at: Int,
  from: Int,
  count: Int,
) {
  require from >= 0, 0 <= count <= x.size, x.size == y.size
  require every i in 0..x.size { x[i] == item(a, from + i) }
  require every i in 0..y.size { y[i] == item(b, at - from - (y.size - 1) + i) }
  decreases count
  claim column(x, y, y.size - 1, count) == column(a, b, at, from + count) - column(a, b, at, from)

  if count > 0 { column_of_slices(x, y, a, b, at, from, count - 1) }
}

// A column reads only the first `count` items of its first list.
pub proof fn column_of_prefix(a: [Int], longer: [Int], b: [Int], at: Int, count: Int) {
  require count <= a.size <= longer.size, every i in 0..a.size { a[i] == longer[i] }
  decreases count
  claim column(a, b, at, count) == column(longer, b, at, count)

  if count > 0 { column_of_prefix(a, longer, b, at, count - 1) }
}

// A column is the same from either end, with its lists swapped.
pub proof fn column_is_mirrored(a: [Int], b: [Int], at: Int, count: Int) {
  require 0 <= count <= at + 1
  decreases count
  claim column(a, b, at, count) == column(b, a, at, at + 1) - column(b, a, at, at + 1 - count)

  if count > 0 { column_is_mirrored(a, b, at, count - 1) }
}

// Only the products from `from` up to `to` have both factors inside their lists.
pub proof fn coefficient_is_between(a: [Int], b: [Int], at: Int, from: Int, to: Int) {
  require from == min(max(at + 1 - b.size, 0), a.size), to == min(at + 1, a.size)
  claim coefficient(a, b, at)
    == if from >= to { 0 } else { column(a, b, at, to) - column(a, b, at, from) }
}

// A coefficient of a square is twice its front half, plus the middle product if it has one.
pub proof fn square_by_halves(
  a: [Int],
  front: [Int],
  at: Int,
  half: Int,
  middle: Int,
  modulus: Int,
) {
  require 0 <= at < 2 * a.size - 1,
    front.size == (at + 1) / 2,
    every i in 0..front.size { front[i] == a[i] }
  require congruent(half, coefficient(front, a, at), modulus)
  require middle == reduced(if at % 2 == 0 { a[at / 2] * a[at / 2] } else { 0 }, modulus)
  claim congruent(
    reduced(reduced(half + half, modulus) + middle, modulus),
    coefficient(a, a, at),
    modulus,
  )

  exact_half = column(a, a, at, front.size)
  exact_middle = if at % 2 == 0 { a[at / 2] * a[at / 2] } else { 0 }
  column_is_mirrored(a, a, at, front.size)
  column_skips(a, a, at, min(a.size, at + 1), max(a.size, at + 1))
  prove coefficient(a, a, at) == 2 * exact_half + exact_middle
  congruent_sums(half, exact_half, half, exact_half, 1, modulus)
  congruent_to_reduced(half + half, modulus)
  congruent_sums(reduced(half + half, modulus), 2 * exact_half, middle, exact_middle, 1, modulus)
}

// One more column of a long division is right, and leaves the earlier ones right.
pub proof fn division_goes_on(
  before: [Int],
  after: [Int],
  quotient: [Int],
  a: [Int],
  weights: [Int],
  carried: Int,
  modulus: Int,
) {
  spec at = before.size

  require is_divided_so_far(before, a, weights, modulus), at < a.size
  require quotient.size == min(at, a.size - weights.size),
    every i in 0..quotient.size { quotient[i] == before[i] }
  require congruent(carried, coefficient(quotient, weights, at - 1), modulus)
  require after.size == at + 1, every i in 0..at { before[i] == after[i] }
  require after[at] == reduced(a[at] + carried, modulus)

  claim is_divided_so_far(after, a, weights, modulus)

  congruent_sums(a[at], a[at], carried, column(before, weights, at - 1, quotient.size), 1, modulus)
  prove every i in 0..=at { is_column(after, a, weights, i, modulus) } by {
    column_of_prefix(before, after, weights, i - 1, min(i, a.size - weights.size))
  }
}
