// The rules that a series follows. None of this is compiled.
//
// A *rule* is a list of coefficients. Its *error* at a position is the first of them times that
// term, plus the second times the one before, and so on. It holds where its error is zero. Unlike a
// recurrence's weights, rules can be added and multiplied.
part of series

// The rule that some weights stand for.
pub spec fn rule_of(weights: [Int]) -> [Int] {
  opaque

  claim result.size == weights.size + 1 and result[0] == 1
  claim every i in 1..result.size { result[i] == -weights[i - 1] }

  [1] + weights.map(weight => -weight)
}

// Whether it settles each term from the earlier ones, as a recurrence does.
pub spec fn is_rule(rule: [Int], prime: Int) -> Bool {
  rule.size > 0 and not vanishes(rule[0], prime)
}

pub spec fn Series.error(self, rule: [Int], at: Int) -> Int { @partial_error(rule, at, rule.size) }

pub spec fn Series.partial_error(self, rule: [Int], at: Int, count: Int) -> Int {
  decreases count

  if count <= 0 { return 0 }
  @partial_error(rule, at, count - 1) + item(rule, count - 1) * @term(at - (count - 1))
}

// Whether the rule holds at each position before `end` that has enough earlier terms.
pub spec fn Series.follows_until(self, rule: [Int], end: Int, prime: Int) -> Bool {
  every at in rule.size - 1..end { vanishes(@error(rule, at), prime) }
}

// A rule that, unlike a List, has no limit on its size.
pub spec data Rule { coefficients: List<Int> }

// Whether no recurrence of a lower order gives the terms before `end`.
pub spec fn Series.needs(self, order: Int, end: Int, prime: Int) -> Bool {
  every rule: Rule { not @is_shorter(rule, order, end, prime) }
}

pub spec fn Series.is_shorter(self, rule: Rule, order: Int, end: Int, prime: Int) -> Bool {
  is_rule(rule.coefficients, prime)
    and rule.coefficients.size <= order
    and @follows_until(rule.coefficients, end, prime)
}

pub proof fn Series.rule_is_long(self, rule: [Int], order: Int, end: Int, prime: Int) {
  require @needs(order, end, prime), is_rule(rule, prime), @follows_until(rule, end, prime)
  claim rule.size > order
}

// Whether the weights give all of `terms` from as many first terms, and no fewer weights do.
pub spec fn are_fewest_weights(weights: [Int], terms: [Int], prime: Int) -> Bool {
  listed(terms).follows_until(rule_of(weights), terms.size, prime)
    and listed(terms).needs(weights.size, terms.size, prime)
}

// Whether `c` is `a`, plus `factor` times `b` moved along by `gap`.
pub spec fn is_blend(c: [Int], a: [Int], factor: Int, b: [Int], gap: Int, prime: Int) -> Bool {
  gap >= 0 and c.size == max(a.size, gap + b.size) and every i in 0..c.size {
    congruent(c[i], item(a, i) + factor * item(b, i - gap), prime)
  }
}

pub proof fn Series.errors_blend(
  self,
  c: [Int],
  a: [Int],
  factor: Int,
  b: [Int],
  gap: Int,
  at: Int,
  prime: Int,
) {
  require is_blend(c, a, factor, b, gap, prime)
  claim congruent(@error(c, at), @error(a, at) + factor * @error(b, at - gap), prime)

  @partial_errors_blend(c, a, factor, b, gap, at, c.size, prime)
  @error_ends(a, at, c.size)
}

proof fn Series.partial_errors_blend(
  self,
  c: [Int],
  a: [Int],
  factor: Int,
  b: [Int],
  gap: Int,
  at: Int,
  count: Int,
  prime: Int,
) {
  require is_blend(c, a, factor, b, gap, prime), count <= c.size
  decreases count
  claim congruent(
    @partial_error(c, at, count),
    @partial_error(a, at, count) + factor * @partial_error(b, at - gap, count - gap),
    prime,
  )

  if count > 0 {
    i = count - 1
    @partial_errors_blend(c, a, factor, b, gap, at, i, prime)
    before = @partial_error(a, at, i) + factor * @partial_error(b, at - gap, i - gap)
    coefficient = item(a, i) + factor * item(b, i - gap)
    sums.congruent_sums(@partial_error(c, at, i), before, c[i], coefficient, @term(at - i), prime)
  }
}

proof fn Series.error_ends(self, rule: [Int], at: Int, count: Int) {
  require count >= rule.size
  decreases count
  claim @partial_error(rule, at, count) == @error(rule, at)

  if count > rule.size { @error_ends(rule, at, count - 1) }
}

// The code works out an error as a weighted sum of the terms that end at `at`.
pub proof fn Series.column_is_error(self, rule: [Int], run: [Int], at: Int, count: Int) {
  require count <= run.size, every i in 0..run.size { run[i] == @term(at + 1 - run.size + i) }
  decreases count
  claim column(rule, run, run.size - 1, count) == @partial_error(rule, at, count)

  if count > 0 { @column_is_error(rule, run, at, count - 1) }
}

// Applies the start of rule `a` to the errors of the start of rule `b`.
spec fn Series.twice(self, a: [Int], b: [Int], at: Int, a_count: Int, b_count: Int) -> Int {
  decreases a_count

  if a_count <= 0 { return 0 }
  @twice(a, b, at, a_count - 1, b_count)
    + item(a, a_count - 1) * @partial_error(b, at - (a_count - 1), b_count)
}

proof fn Series.twice_grows(self, a: [Int], b: [Int], at: Int, a_count: Int, b_count: Int) {
  require b_count >= 0
  decreases a_count
  claim @twice(a, b, at, a_count, 0) == 0
  claim @twice(a, b, at, a_count, b_count + 1)
    == @twice(a, b, at, a_count, b_count)
      + item(b, b_count) * @partial_error(a, at - b_count, a_count)

  if a_count > 0 { @twice_grows(a, b, at, a_count - 1, b_count) }
}

proof fn Series.twice_commutes(self, a: [Int], b: [Int], at: Int, a_count: Int, b_count: Int) {
  require b_count >= 0
  decreases b_count
  claim @twice(a, b, at, a_count, b_count) == @twice(b, a, at, b_count, a_count)

  @twice_grows(a, b, at, a_count, max(b_count - 1, 0))
  if b_count > 0 { @twice_commutes(a, b, at, a_count, b_count - 1) }
}

proof fn Series.twice_has_one_part(
  self,
  a: [Int],
  b: [Int],
  at: Int,
  only: Int,
  count: Int,
  prime: Int,
) {
  require only >= 0,
    every n in at - count + 1..=at { n == at - only or vanishes(@error(b, n), prime) }
  decreases count
  claim congruent(
    @twice(a, b, at, count, b.size),
    if only < count { item(a, only) * @error(b, at - only) } else { 0 },
    prime,
  )

  if count > 0 {
    i = count - 1
    @twice_has_one_part(a, b, at, only, i, prime)
    before = if only < i { item(a, only) * @error(b, at - only) } else { 0 }
    error = @error(b, at - i)
    sums.congruent_sums(
      @twice(a, b, at, i, b.size),
      before,
      error,
      if i == only { error } else { 0 },
      item(a, i),
      prime,
    )
  }
}

// Two rules can be applied in either order. So if `a` holds along a stretch, then `b` can't be
// wrong in just one place there, unless the coefficient of `a` that meets that place is zero.
pub proof fn Series.no_lone_error(self, a: [Int], b: [Int], at: Int, only: Int, prime: Int) {
  require is_prime(prime), 0 <= only < a.size, not vanishes(a[only], prime)
  require every n in at - b.size + 1..=at { vanishes(@error(a, n), prime) }
  require every n in at - a.size + 1..=at { n == at - only or vanishes(@error(b, n), prime) }
  claim vanishes(@error(b, at - only), prime)

  @twice_commutes(a, b, at, a.size, b.size)
  @twice_has_one_part(a, b, at, only, a.size, prime)
  @twice_has_one_part(b, a, at, b.size, b.size, prime)
  fermat.factor_vanishes(a[only], @error(b, at - only), prime)
}

// Massey's theorem: once a rule has gone wrong, the orders of that rule and a right one add up to
// more than the position.
pub proof fn Series.error_needs_order(self, rule: [Int], at: Int, prime: Int) {
  require is_prime(prime), rule.size > 0
  require @follows_until(rule, at, prime), not vanishes(@error(rule, at), prime)
  claim @needs(at + 2 - rule.size, at + 1, prime)

  prove every other: Rule { not @is_shorter(other, at + 2 - rule.size, at + 1, prime) } by {
    @no_lone_error(other.coefficients, rule, at, 0, prime)
  }
}
