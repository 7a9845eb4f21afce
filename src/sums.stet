// The words that the claims about arithmetic are written in, and lemmas about them. Their numbers
// are exact and have no limit. None of this is compiled.

// The remainder of `n`, from 0 up. A modulus of 0 leaves it as it is.
pub spec fn reduced(n: Int, modulus: Int) -> Int {
  if modulus <= 0 { n } else { n.floor_mod(modulus) }
}

pub spec fn congruent(a: Int, b: Int, modulus: Int) -> Bool {
  reduced(a, modulus) == reduced(b, modulus)
}

// Reads a list as if it had zeros on both sides.
pub spec fn item(list: [Int], at: Int) -> Int {
  if 0 <= at < list.size { list[at] } else { 0 }
}

// The sum of a[i] * b[at - i], for each i below `count`.
pub spec fn column(a: [Int], b: [Int], at: Int, count: Int) -> Int {
  decreases count

  if count <= 0 { return 0 }
  column(a, b, at, count - 1) + item(a, count - 1) * item(b, at - (count - 1))
}

pub proof fn reduced_by_multiple(a: Int, b: Int, multiple: Int, modulus: Int) {
  require modulus > 0, a == b + multiple * modulus
  claim congruent(a, b, modulus)
}

// The coefficient at `at` in the product of two polynomials.
pub spec fn coefficient(a: [Int], b: [Int], at: Int) -> Int { column(a, b, at, a.size) }

pub proof fn congruent_to_reduced(n: Int, modulus: Int) {
  claim congruent(reduced(n, modulus), n, modulus)
}

pub proof fn congruent_sums(a: Int, b: Int, c: Int, d: Int, factor: Int, modulus: Int) {
  require congruent(a, b, modulus), congruent(c, d, modulus)
  claim congruent(a + factor * c, b + factor * d, modulus)

  if modulus > 0 {
    j = a.floor_div(modulus) - b.floor_div(modulus)
    k = c.floor_div(modulus) - d.floor_div(modulus)
    prove a == b + j * modulus
    prove c == d + k * modulus
    reduced_by_multiple(a + factor * c, b + factor * d, j + factor * k, modulus)
  }
}

// A stretch in which one side is all zeros adds nothing to a column.
pub proof fn column_skips(a: [Int], b: [Int], at: Int, from: Int, to: Int) {
  require 0 <= from <= to, from >= a.size or from > at or to <= at + 1 - b.size or from == to
  decreases to - from
  claim column(a, b, at, to) == column(a, b, at, from)

  if from < to { column_skips(a, b, at, from, to - 1) }
}

// A column of two lists is part of a column of longer lists that hold them.
pub proof fn column_of_slices(
  x: [Int],
  y: [Int],
  a: [Int],
  b: [Int],
  at: Int,
  from: Int,
  count: Int,
) {
  require from >= 0, 0 <= count <= x.size, x.size == y.size
  require every i in 0..x.size { x[i] == item(a, from + i) }
  require every i in 0..y.size { y[i] == item(b, at - from - (y.size - 1) + i) }
  decreases count
  claim column(x, y, y.size - 1, count) == column(a, b, at, from + count) - column(a, b, at, from)

  if count > 0 { column_of_slices(x, y, a, b, at, from, count - 1) }
}

// A column reads only the first `count` items of its first list.
pub proof fn column_of_prefix(a: [Int], longer: [Int], b: [Int], at: Int, count: Int) {
  require count <= a.size <= longer.size, every i in 0..a.size { a[i] == longer[i] }
  decreases count
  claim column(a, b, at, count) == column(longer, b, at, count)

  if count > 0 { column_of_prefix(a, longer, b, at, count - 1) }
}

// A column of a square is the same from either end.
pub proof fn column_is_mirrored(a: [Int], at: Int, count: Int) {
  require 0 <= count <= at + 1
  decreases count
  claim column(a, a, at, count) == column(a, a, at, at + 1) - column(a, a, at, at + 1 - count)

  if count > 0 { column_is_mirrored(a, at, count - 1) }
}
