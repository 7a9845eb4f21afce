// What stepping gives, as the claims define it, and why shortcuts give the same. Its numbers are
// exact and have no limit. None of this is compiled.
import ./fermat
import ./sums { coefficient, column, congruent, is_column, is_division, is_product, item }

pub spec data Model { weights: List<Int>, first_terms: List<Int>, modulus: Int }
  where first_terms.size == weights.size

// The term at a position, before it's reduced by the modulus.
pub spec fn Model.term(self, position: Int) -> Int {
  decreases (max(position, 0), 0)

  if position < 0 { return 0 }
  if position < @first_terms.size { return @first_terms[position] }
  if position == 0 { return 0 }
  @weigh(@weights, position - 1, @weights.size)
}

// The sum of weights[i] times term latest - i, for each i below `count`.
pub spec fn Model.weigh(self, weights: [Int], latest: Int, count: Int) -> Int {
  decreases (max(latest, 0), max(count, 0) + 1)

  if count <= 0 { return 0 }
  @weigh(weights, latest, count - 1) + item(weights, count - 1) * @term(latest - (count - 1))
}

// Whether `run` is the terms from `start` on.
pub spec fn Model.has_run(self, run: [Int], start: Int) -> Bool {
  every i in 0..run.size { congruent(run[i], @term(start + i), @modulus) }
}

// A position or a distance that, unlike an Int, has no limit.
pub spec data Unlimited { value: Int }

// Whether the weights, given the terms from any start, give the term `distance` further on.
pub spec fn Model.is_shortcut(self, weights: [Int], distance: Int) -> Bool {
  every start: Unlimited { start.value < 0 or @leads(weights, distance, start) }
}

pub spec fn Model.leads(self, weights: [Int], distance: Int, start: Unlimited) -> Bool {
  sum = @weigh(weights, start.value + weights.size - 1, weights.size)
  congruent(sum, @term(start.value + distance), @modulus)
}

pub proof fn Model.shortcut_at(self, weights: [Int], distance: Int, position: Int) {
  require @is_shortcut(weights, distance), position >= 0
  claim congruent(
    @weigh(weights, position + weights.size - 1, weights.size),
    @term(position + distance),
    @modulus,
  )
}

// The recurrence's own weights are a shortcut for its order.
pub proof fn Model.weights_are_shortcut(self) { claim @is_shortcut(@weights, @weights.size) }

pub proof fn Model.one_is_shortcut(self, weights: [Int]) {
  require weights.size == 1, congruent(weights[0], 1, @modulus)
  claim @is_shortcut(weights, 0)

  prove every start: Unlimited { start.value < 0 or @leads(weights, 0, start) } by {
    sums.congruent_sums(0, 0, weights[0], 1, @term(start.value), @modulus)
  }
}

// A zero after the weights moves their terms along by one.
pub proof fn Model.zero_lengthens(self, weights: [Int], longer: [Int], distance: Int) {
  require @is_shortcut(weights, distance), longer.size == weights.size + 1
  require longer[weights.size] == 0, every i in 0..weights.size { longer[i] == weights[i] }
  claim @is_shortcut(longer, distance + 1)

  prove every start: Unlimited { start.value < 0 or @leads(longer, distance + 1, start) }
}

// What the code works out from a shortcut and a run of terms is the term that it leads to.
pub proof fn Model.shortcut_applies(self, weights: [Int], distance: Int, run: [Int], start: Int) {
  require @is_shortcut(weights, distance),
    @has_run(run, start),
    run.size == weights.size,
    start >= 0
  claim congruent(column(weights, run, run.size - 1, run.size), @term(start + distance), @modulus)

  @column_is_weighing(weights, run, start, run.size)
}

// Whether each total is the weighted sum of the part of `run` that starts at its own index.
pub spec fn is_slid(totals: [Int], weights: [Int], run: [Int], modulus: Int) -> Bool {
  totals.size + weights.size <= run.size and every at in 0..totals.size {
    totals[at] == sums.reduced(
      column(weights, run[at..at + weights.size], weights.size - 1, weights.size),
      modulus,
    )
  }
}

// Sliding a shortcut along a run of terms gives the run that's its distance further on.
pub proof fn Model.sliding_moves_run(
  self,
  totals: [Int],
  weights: [Int],
  distance: Int,
  run: [Int],
  start: Int,
) {
  require is_slid(totals, weights, run, @modulus)
  require @is_shortcut(weights, distance), @has_run(run, start), start >= 0
  claim @has_run(totals, start + distance)

  prove every at in 0..totals.size {
    congruent(totals[at], @term(start + distance + at), @modulus)
  } by {
    part = run[at..at + weights.size]
    @shortcut_applies(weights, distance, part, start + at)
  }
}

// Multiplying two shortcuts adds their distances.
pub proof fn Model.product_is_shortcut(
  self,
  c: [Int],
  a: [Int],
  b: [Int],
  a_distance: Int,
  b_distance: Int,
) {
  require is_product(c, a, b, @modulus), a_distance >= 0, b_distance >= 0
  require @is_shortcut(a, a_distance), @is_shortcut(b, b_distance)
  claim @is_shortcut(c, a_distance + b_distance)

  prove every start: Unlimited { start.value < 0 or @leads(c, a_distance + b_distance, start) } by {
    latest = start.value + c.size - 1
    @weigh_by_columns(c, [], a, b, 0, latest, c.size)
    @weigh_zeros([], latest, c.size)
    if a.size == 0 {
      @weigh_no_rows(a, b, latest, c.size)
    } else {
      @columns_follow_shortcut(a, b, b_distance, latest, c.size, a.size)
    }
  }
}

// Dividing by the recurrence's polynomial leaves a shortcut for the same distance.
pub proof fn Model.remainder_is_shortcut(
  self,
  columns: [Int],
  a: [Int],
  remainder: [Int],
  distance: Int,
) {
  require is_division(columns, a, @weights, @modulus), @is_shortcut(a, distance)
  require remainder.size == @weights.size, a.size >= remainder.size
  require every i in 0..remainder.size { remainder[i] == columns[a.size - remainder.size + i] }
  claim @is_shortcut(remainder, distance)

  quotient = columns[..a.size - remainder.size]
  prove every at in 0..a.size {
    congruent(columns[at], item(a, at) + coefficient(quotient, @weights, at - 1), @modulus)
  } by {
    sums.column_of_prefix(quotient, columns, @weights, at - 1, min(at, quotient.size))
    sums.column_skips(quotient, @weights, at - 1, min(at, quotient.size), quotient.size)
  }

  // The quotient is multiplied by the weights, which are a shortcut themselves.
  @weights_are_shortcut()
  prove every start: Unlimited { start.value < 0 or @leads(remainder, distance, start) } by {
    latest = start.value + a.size - 1
    of_a = @weigh(a, latest, a.size)
    of_quotient = @weigh(quotient, latest, quotient.size)
    carried = @weigh_columns(quotient, @weights, latest - 1, a.size - 1, quotient.size)
    @weigh_by_columns(columns, a, quotient, @weights, 1, latest, a.size)
    @columns_follow_shortcut(
      quotient,
      @weights,
      @weights.size,
      latest - 1,
      a.size - 1,
      quotient.size,
    )
    @weigh_part(remainder, columns, quotient.size, latest, remainder.size)

    // What the quotient carries weighs the same as the quotient, so the two cancel.
    sums.congruent_sums(
      @weigh(columns, latest, a.size),
      of_a + carried,
      of_quotient,
      carried,
      -1,
      @modulus,
    )
  }
}

// Whether this is `model` started `count` terms on, without up to as many zeros at the end of its
// weights.
pub spec fn Model.is_moved(self, model: Model, count: Int) -> Bool {
  @modulus == model.modulus
    and 0 <= model.weights.size - @weights.size <= count
    and model.has_run(@first_terms, count)
    and every i in 0..model.weights.size { model.weights[i] == item(@weights, i) }
}

// What a shortcut gives from the first terms of a recurrence that has been moved along.
pub proof fn Model.moved_run(self, model: Model, count: Int, run: [Int]) {
  require @is_moved(model, count), @has_run(run, 0)
  claim model.has_run(run, count)

  prove every i in 0..run.size { congruent(run[i], model.term(count + i), @modulus) } by {
    @moved_term(model, count, i)
  }
}

pub proof fn Model.weighs_as(self, model: Model, count: Int, latest: Int, size: Int) {
  require @is_moved(model, count), size >= 0
  decreases size
  claim model.weigh(model.weights, latest, size)
    == model.weigh(@weights, latest, min(size, @weights.size))

  if size > 0 { @weighs_as(model, count, latest, size - 1) }
}

pub proof fn Model.moved_term(self, model: Model, count: Int, position: Int) {
  require @is_moved(model, count), position >= 0
  decreases (position, @weights.size + 1)
  claim congruent(@term(position), model.term(count + position), @modulus)

  if position >= @weights.size {
    @moved_sum(model, count, position, @weights.size)
    @weighs_as(model, count, count + position - 1, model.weights.size)
  }
}

proof fn Model.moved_sum(self, model: Model, count: Int, position: Int, size: Int) {
  require @is_moved(model, count), 0 <= size <= position
  decreases (position, size)
  claim congruent(
    @weigh(@weights, position - 1, size),
    model.weigh(@weights, count + position - 1, size),
    @modulus,
  )

  if size > 0 {
    @moved_sum(model, count, position, size - 1)
    @moved_term(model, count, position - size)
    sums.congruent_sums(
      @weigh(@weights, position - 1, size - 1),
      model.weigh(@weights, count + position - 1, size - 1),
      @term(position - size),
      model.term(count + position - size),
      item(@weights, size - 1),
      @modulus,
    )
  }
}

// Whether this is `model` with each weight and first term taken as its remainder.
pub spec fn Model.is_reduced(self, model: Model) -> Bool {
  @weights.size == model.weights.size and every i in 0..@weights.size {
    congruent(@weights[i], model.weights[i], @modulus)
      and congruent(@first_terms[i], model.first_terms[i], @modulus)
  }
}

// That changes no term's remainder.
pub proof fn Model.reduced_term(self, model: Model, position: Int) {
  require @is_reduced(model), position >= 0
  decreases (position, @weights.size + 1)
  claim congruent(@term(position), model.term(position), @modulus)

  if position >= @weights.size { @reduced_sum(model, position, @weights.size) }
}

proof fn Model.reduced_sum(self, model: Model, position: Int, size: Int) {
  require @is_reduced(model), 0 <= size <= @weights.size <= position
  decreases (position, size)
  claim congruent(
    @weigh(@weights, position - 1, size),
    model.weigh(model.weights, position - 1, size),
    @modulus,
  )

  if size > 0 {
    (i, earlier) = (size - 1, position - size)
    @reduced_sum(model, position, i)
    @reduced_term(model, earlier)
    fermat.congruent_products(
      @weights[i],
      model.weights[i],
      @term(earlier),
      model.term(earlier),
      @modulus,
    )
    sums.congruent_sums(
      @weigh(@weights, position - 1, i),
      model.weigh(model.weights, position - 1, i),
      @weights[i] * @term(earlier),
      model.weights[i] * model.term(earlier),
      1,
      @modulus,
    )
  }
}

// As `weigh`, for the first `size` coefficients of the product of a[..count] and b.
spec fn Model.weigh_columns(self, a: [Int], b: [Int], latest: Int, size: Int, count: Int) -> Int {
  decreases size

  if size <= 0 { return 0 }
  @weigh_columns(a, b, latest, size - 1, count)
    + column(a, b, size - 1, count) * @term(latest - (size - 1))
}

proof fn Model.column_is_weighing(self, weights: [Int], run: [Int], start: Int, count: Int) {
  require @has_run(run, start), count <= run.size
  decreases count
  claim congruent(
    column(weights, run, run.size - 1, count),
    @weigh(weights, start + run.size - 1, count),
    @modulus,
  )

  if count > 0 {
    @column_is_weighing(weights, run, start, count - 1)
    sums.congruent_sums(
      column(weights, run, run.size - 1, count - 1),
      @weigh(weights, start + run.size - 1, count - 1),
      run[run.size - count],
      @term(start + run.size - count),
      item(weights, count - 1),
      @modulus,
    )
  }
}

proof fn Model.weigh_part(self, part: [Int], whole: [Int], from: Int, latest: Int, count: Int) {
  require from >= 0,
    0 <= count <= part.size,
    every i in 0..part.size { part[i] == item(whole, from + i) }
  decreases count
  claim @weigh(whole, latest, from + count)
    == @weigh(whole, latest, from) + @weigh(part, latest - from, count)

  if count > 0 { @weigh_part(part, whole, from, latest, count - 1) }
}

pub proof fn Model.weigh_zeros(self, weights: [Int], latest: Int, count: Int) {
  require count >= weights.size
  decreases count
  claim @weigh(weights, latest, count) == @weigh(weights, latest, weights.size)

  if count > weights.size { @weigh_zeros(weights, latest, count - 1) }
}

// If `c` is `base` plus a product that's moved along by `offset`, it weighs as those two do.
proof fn Model.weigh_by_columns(
  self,
  c: [Int],
  base: [Int],
  a: [Int],
  b: [Int],
  offset: Int,
  latest: Int,
  size: Int,
) {
  require size <= c.size, offset >= 0
  require every at in 0..c.size {
    congruent(c[at], item(base, at) + coefficient(a, b, at - offset), @modulus)
  }

  decreases size
  claim congruent(
    @weigh(c, latest, size),
    @weigh(base, latest, size) + @weigh_columns(a, b, latest - offset, size - offset, a.size),
    @modulus,
  )

  if size > 0 {
    at = size - 1
    @weigh_by_columns(c, base, a, b, offset, latest, at)
    if at < offset { sums.column_skips(a, b, at - offset, 0, a.size) }
    sums.congruent_sums(
      @weigh(c, latest, at),
      @weigh(base, latest, at) + @weigh_columns(a, b, latest - offset, at - offset, a.size),
      c[at],
      item(base, at) + coefficient(a, b, at - offset),
      @term(latest - at),
      @modulus,
    )
  }
}

// One more item of `a` adds one more multiple of `b` to the product.
proof fn Model.weigh_next_row(self, a: [Int], b: [Int], latest: Int, size: Int, count: Int) {
  require count >= 0
  decreases size
  claim @weigh_columns(a, b, latest, size, count + 1)
    == @weigh_columns(a, b, latest, size, count)
      + item(a, count) * @weigh(b, latest - count, size - count)

  if size > 0 { @weigh_next_row(a, b, latest, size - 1, count) }
}

proof fn Model.weigh_no_rows(self, a: [Int], b: [Int], latest: Int, size: Int) {
  decreases size
  claim @weigh_columns(a, b, latest, size, 0) == 0

  if size > 0 { @weigh_no_rows(a, b, latest, size - 1) }
}

// If `b` is a shortcut, the product weighs what `a` does that much further on.
proof fn Model.columns_follow_shortcut(
  self,
  a: [Int],
  b: [Int],
  distance: Int,
  latest: Int,
  size: Int,
  count: Int,
) {
  require @is_shortcut(b, distance), count >= 0, count + b.size - 1 <= size <= latest + 1
  decreases count
  claim congruent(
    @weigh_columns(a, b, latest, size, count),
    @weigh(a, latest - (b.size - 1) + distance, count),
    @modulus,
  )

  if count == 0 {
    @weigh_no_rows(a, b, latest, size)
  } else {
    row = count - 1
    further = latest - (b.size - 1) + distance
    @columns_follow_shortcut(a, b, distance, latest, size, row)
    @weigh_next_row(a, b, latest, size, row)
    @weigh_zeros(b, latest - row, size - row)

    // Each row of the product is a multiple of `b`, so it stands for one later term.
    @shortcut_at(b, distance, latest - row - (b.size - 1))
    sums.congruent_sums(
      @weigh_columns(a, b, latest, size, row),
      @weigh(a, further, row),
      @weigh(b, latest - row, b.size),
      @term(further - row),
      item(a, row),
      @modulus,
    )
  }
}
