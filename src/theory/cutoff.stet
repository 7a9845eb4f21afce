// Power series that are cut off after some terms. With every number reduced, those that agree are
// the same list, so they can be multiplied and canceled as numbers are. None of this is compiled.
import ./fermat { is_prime, vanishes }
import ./stepping { Model }
import ./sums { coefficient, column, congruent, is_product, item, reduced }

pub spec data Cutoff { size: Int, modulus: Int } where size >= 0

pub spec fn Cutoff.of(self, a: [Int]) -> [Int] {
  opaque

  claim result.size == @size and every i in 0..@size { result[i] == reduced(item(a, i), @modulus) }

  range_list(0, @size).map(i => reduced(item(a, i), @modulus))
}

pub spec fn Cutoff.terms(self, model: Model) -> [Int] {
  opaque

  claim result.size == @size
    and every i in 0..@size { result[i] == reduced(model.term(i), @modulus) }

  range_list(0, @size).map(i => reduced(model.term(i), @modulus))
}

pub spec fn Cutoff.times(self, a: [Int], b: [Int]) -> [Int] {
  opaque

  claim result.size == @size
  claim every i in 0..@size { result[i] == reduced(coefficient(a, b, i), @modulus) }

  range_list(0, @size).map(i => reduced(coefficient(a, b, i), @modulus))
}

// Whether its first number that isn't zero is at `start`.
pub spec fn starts_at(a: [Int], start: Int, modulus: Int) -> Bool {
  0 <= start < a.size
    and not vanishes(a[start], modulus)
    and every i in 0..start { vanishes(a[i], modulus) }
}

pub proof fn coefficient_is_column(a: [Int], b: [Int], at: Int) {
  claim coefficient(a, b, at) == column(a, b, at, at + 1)
}

pub proof fn coefficient_commutes(a: [Int], b: [Int], at: Int) {
  claim coefficient(a, b, at) == coefficient(b, a, at)

  coefficient_is_column(a, b, at)
  if at >= 0 { sums.column_is_mirrored(a, b, at, at + 1) }
}

// A coefficient of a product depends only on the remainders up to its own position.
pub proof fn coefficients_agree(a: [Int], b: [Int], x: [Int], y: [Int], at: Int, modulus: Int) {
  require every i in 0..=at { congruent(item(a, i), item(x, i), modulus) }
  require every i in 0..=at { congruent(item(b, i), item(y, i), modulus) }
  claim congruent(coefficient(a, b, at), coefficient(x, y, at), modulus)

  coefficient_is_column(a, b, at)
  columns_agree(a, b, x, y, at, at + 1, modulus)
}

proof fn columns_agree(a: [Int], b: [Int], x: [Int], y: [Int], at: Int, count: Int, modulus: Int) {
  require every i in 0..=at { congruent(item(a, i), item(x, i), modulus) }
  require every i in 0..=at { congruent(item(b, i), item(y, i), modulus) }
  require count <= at + 1
  decreases count
  claim congruent(column(a, b, at, count), column(x, y, at, count), modulus)

  if count > 0 {
    i = count - 1
    columns_agree(a, b, x, y, at, i, modulus)
    fermat.congruent_products(item(a, i), item(x, i), item(b, at - i), item(y, at - i), modulus)
    sums.congruent_sums(
      column(a, b, at, i),
      column(x, y, at, i),
      item(a, i) * item(b, at - i),
      item(x, i) * item(y, at - i),
      1,
      modulus,
    )
  }
}

pub proof fn Cutoff.commutes(self, a: [Int], b: [Int]) {
  claim @times(a, b) == @times(b, a)

  prove every i in 0..@size { @times(a, b)[i] == @times(b, a)[i] } by {
    coefficient_commutes(a, b, i)
  }
}

// Cutting a factor off first changes nothing.
pub proof fn Cutoff.cuts_early(self, a: [Int], b: [Int]) {
  claim @times(@of(a), b) == @times(a, b) and @times(b, @of(a)) == @times(b, a)

  prove every i in 0..@size { @times(@of(a), b)[i] == @times(a, b)[i] } by {
    coefficients_agree(@of(a), b, a, b, i, @modulus)
  }

  @commutes(a, b)
}

pub proof fn Cutoff.has_product(self, c: [Int], a: [Int], b: [Int]) {
  require is_product(c, a, b, @modulus)
  claim @of(c) == @times(a, b)
}

pub proof fn Cutoff.times_zero(self, a: [Int]) { claim @times(a, []) == @of([]) }

// The share of a coefficient of a * (b * c) that comes from the starts of `a` and `b`.
spec fn nested(a: [Int], b: [Int], c: [Int], at: Int, a_count: Int, b_count: Int) -> Int {
  decreases a_count

  if a_count <= 0 { return 0 }
  nested(a, b, c, at, a_count - 1, b_count)
    + item(a, a_count - 1) * column(b, c, at - (a_count - 1), b_count)
}

proof fn nested_grows(a: [Int], b: [Int], c: [Int], at: Int, a_count: Int, b_count: Int) {
  require b_count >= 0
  decreases a_count
  claim nested(a, b, c, at, a_count, 0) == 0
  claim nested(a, b, c, at, a_count, b_count + 1)
    == nested(a, b, c, at, a_count, b_count)
      + item(b, b_count) * column(a, c, at - b_count, a_count)

  if a_count > 0 { nested_grows(a, b, c, at, a_count - 1, b_count) }
}

proof fn nested_commutes(a: [Int], b: [Int], c: [Int], at: Int, a_count: Int, b_count: Int) {
  require b_count >= 0
  decreases b_count
  claim nested(a, b, c, at, a_count, b_count) == nested(b, a, c, at, b_count, a_count)

  nested_grows(a, b, c, at, a_count, max(b_count - 1, 0))
  if b_count > 0 { nested_commutes(a, b, c, at, a_count, b_count - 1) }
}

proof fn Cutoff.column_is_nested(self, a: [Int], b: [Int], c: [Int], at: Int, count: Int) {
  require at < @size
  decreases count
  claim congruent(column(a, @times(b, c), at, count), nested(a, b, c, at, count, b.size), @modulus)

  if count > 0 {
    i = count - 1
    @column_is_nested(a, b, c, at, i)
    sums.congruent_sums(
      column(a, @times(b, c), at, i),
      nested(a, b, c, at, i, b.size),
      item(@times(b, c), at - i),
      coefficient(b, c, at - i),
      item(a, i),
      @modulus,
    )
  }
}

proof fn Cutoff.swaps(self, a: [Int], b: [Int], c: [Int]) {
  claim @times(a, @times(b, c)) == @times(b, @times(a, c))

  prove every i in 0..@size { @times(a, @times(b, c))[i] == @times(b, @times(a, c))[i] } by {
    @column_is_nested(a, b, c, i, a.size)
    @column_is_nested(b, a, c, i, b.size)
    nested_commutes(a, b, c, i, a.size, b.size)
  }
}

pub proof fn Cutoff.associates(self, a: [Int], b: [Int], c: [Int]) {
  claim @times(@times(a, b), c) == @times(a, @times(b, c))

  @commutes(@times(a, b), c)  // This gives c (a b),
  @swaps(c, a, b)             // then a (c b),
  @commutes(b, c)             // and then a (b c).
}

pub proof fn Cutoff.regroups(self, a: [Int], b: [Int], c: [Int], d: [Int]) {
  claim @times(@times(a, b), @times(c, d)) == @times(@times(a, c), @times(b, d))

  @associates(a, b, @times(c, d))
  @swaps(b, c, d)
}

proof fn columns_differ_once(
  a: [Int],
  x: [Int],
  y: [Int],
  at: Int,
  start: Int,
  count: Int,
  modulus: Int,
) {
  require starts_at(a, start, modulus), count <= a.size
  require every i in at - a.size + 1..at - start { congruent(item(x, i), item(y, i), modulus) }
  decreases count
  claim congruent(
    column(a, x, at, count) - column(a, y, at, count),
    if start < count { a[start] * (item(x, at - start) - item(y, at - start)) } else { 0 },
    modulus,
  )

  if count > 0 {
    i = count - 1
    (so_far, gap) = (column(a, x, at, i) - column(a, y, at, i), item(x, at - i) - item(y, at - i))
    before = if start < i { a[start] * (item(x, at - start) - item(y, at - start)) } else { 0 }
    columns_differ_once(a, x, y, at, start, i, modulus)
    if i < start { sums.congruent_sums(so_far, before, a[i], 0, gap, modulus) }
    if i == start { sums.congruent_sums(so_far, before, gap, gap, a[i], modulus) }
    if i > start { sums.congruent_sums(so_far, before, gap, 0, a[i], modulus) }
  }
}

// Two series that agree just before `from` go on agreeing, for as long as their products with `a`
// do.
pub proof fn products_settle_terms(
  a: [Int],
  start: Int,
  x: [Int],
  y: [Int],
  from: Int,
  end: Int,
  prime: Int,
) {
  require is_prime(prime), starts_at(a, start, prime)
  require every i in from - a.size + 1..from { congruent(item(x, i), item(y, i), prime) }
  require every at in from + start..end + start {
    congruent(coefficient(a, x, at), coefficient(a, y, at), prime)
  }

  decreases end - from
  claim every i in from..end { congruent(item(x, i), item(y, i), prime) }

  if end > from {
    (last, at) = (end - 1, end - 1 + start)
    products_settle_terms(a, start, x, y, from, last, prime)
    columns_differ_once(a, x, y, at, start, a.size, prime)
    fermat.difference_vanishes(coefficient(a, x, at), coefficient(a, y, at), prime)
    fermat.factor_vanishes(a[start], item(x, last) - item(y, last), prime)
  }
}

// A factor whose constant isn't zero can be canceled.
pub proof fn Cutoff.cancels(self, a: [Int], x: [Int], y: [Int]) {
  require is_prime(@modulus), starts_at(a, 0, @modulus), @times(a, x) == @times(a, y)
  claim @of(x) == @of(y)

  products_settle_terms(a, 0, x, y, 0, @size, @modulus)
}
