// Why shortcuts that are worked out in fractions give the exact terms. Scaled up, each step is the
// same step in whole numbers, which stepping.stet has shown to be right. None of this is compiled.
import big { power }
import ./clearing { is_cleared, is_multiple, is_scaled }
import ./divisibility
import ./ratio { ExactModel, Ratio, weighed, whole }
import ./stepping { Model }
import ./sums { coefficient, column, is_column }

// The coefficient at `at` in the product of two polynomials.
pub spec fn exact_coefficient(a: [Ratio], b: [Ratio], at: Int) -> Ratio {
  from = min(max(at + 1 - b.size, 0), a.size)
  to = min(at + 1, a.size)
  if from >= to { return whole(0) }
  weighed(a[from..to], b[at + 1 - to..at + 1 - from], to - from)
}

spec fn middle_product(a: [Ratio], at: Int) -> Ratio {
  require 0 <= at < 2 * a.size - 1

  if at % 2 == 0 { a[at / 2].times(a[at / 2]) } else { whole(0) }
}

pub spec fn exact_square_at(a: [Ratio], at: Int) -> Ratio {
  require 0 <= at < 2 * a.size - 1

  half = exact_coefficient(a[..(at + 1) / 2], a, at)
  half.plus(half).plus(middle_product(a, at))
}

pub spec fn is_exact_square(c: [Ratio], a: [Ratio]) -> Bool {
  c.size == max(2 * a.size - 1, 0)
    and every at in 0..c.size { c[at].is_worth(exact_square_at(a, at)) }
}

// Whether these are the first columns of `polynomials.divide`.
pub spec fn is_exact_division(columns: [Ratio], a: [Ratio], weights: [Ratio]) -> Bool {
  columns.size <= a.size and weights.size <= a.size and every at in 0..columns.size {
    columns[at].is_worth(
      a[at].plus(exact_coefficient(columns[..min(at, a.size - weights.size)], weights, at - 1))
    )
  }
}

pub spec fn is_exactly_slid(totals: [Ratio], weights: [Ratio], run: [Ratio]) -> Bool {
  totals.size + weights.size <= run.size and every at in 0..totals.size {
    totals[at].is_worth(weighed(weights, run[at..at + weights.size], weights.size))
  }
}

pub proof fn square_adds_up(
  a: [Ratio],
  at: Int,
  half: Ratio,
  twice: Ratio,
  middle: Ratio,
  total: Ratio,
) {
  require 0 <= at < 2 * a.size - 1, half.is_worth(exact_coefficient(a[..(at + 1) / 2], a, at))
  require twice.is_worth(half.plus(half)), middle.is_worth(middle_product(a, at))
  require total.is_worth(twice.plus(middle))
  claim total.is_worth(exact_square_at(a, at))

  exact = exact_coefficient(a[..(at + 1) / 2], a, at)
  ratio.sums_are_worth_alike(half, exact, half, exact)
  ratio.worth_is_transitive(twice, half.plus(half), exact.plus(exact))
}

pub proof fn division_goes_on(
  before: [Ratio],
  after: [Ratio],
  quotient: [Ratio],
  a: [Ratio],
  weights: [Ratio],
  carried: Ratio,
) {
  spec at = before.size

  require is_exact_division(before, a, weights), at < a.size
  require quotient == before[..min(at, a.size - weights.size)]
  require carried.is_worth(exact_coefficient(quotient, weights, at - 1))
  require after.size == at + 1, after[..at] == before, after[at].is_worth(a[at].plus(carried))

  claim is_exact_division(after, a, weights)

  exact = exact_coefficient(quotient, weights, at - 1)
  ratio.sums_are_worth_alike(a[at], a[at], carried, exact)
}

// Whether item i of `wholes` is that of `list` times factor * growth^i.
spec fn are_multiples(wholes: [Int], list: [Ratio], factor: Int, growth: Int) -> Bool {
  wholes.size == list.size
    and every i in 0..list.size { is_multiple(wholes[i], list[i], factor * power(growth, i)) }
}

// Those multiples, if they're whole.
spec fn scaled_up(list: [Ratio], factor: Int, growth: Int) -> [Int] {
  opaque

  claim result.size == list.size
  claim every i in 0..list.size {
    result[i] == list[i].top * (factor * power(growth, i)) / list[i].bottom
  }

  range_list(0, list.size).map(i => list[i].top * (factor * power(growth, i)) / list[i].bottom)
}

proof fn multiple_is_quotient(n: Int, number: Ratio, factor: Int) {
  require is_multiple(n, number, factor)
  claim n == number.top * factor / number.bottom
}

proof fn multiples_are_scaled_up(wholes: [Int], list: [Ratio], factor: Int, growth: Int) {
  require are_multiples(wholes, list, factor, growth)
  claim wholes == scaled_up(list, factor, growth)
}

proof fn multiple_of_same_worth(n: Int, a: Ratio, b: Ratio, factor: Int) {
  require is_multiple(n, b, factor), a.is_worth(b)
  claim is_multiple(n, a, factor)
}

proof fn multiples_multiply(
  m: Int,
  a: Ratio,
  a_factor: Int,
  n: Int,
  b: Ratio,
  b_factor: Int,
  factor: Int,
) {
  require is_multiple(m, a, a_factor), is_multiple(n, b, b_factor), factor == a_factor * b_factor
  claim is_multiple(m * n, a.times(b), factor)
}

proof fn slices_are_multiples(
  wholes: [Int],
  list: [Ratio],
  factor: Int,
  growth: Int,
  from: Int,
  to: Int,
) {
  require are_multiples(wholes, list, factor, growth), 0 <= from <= to <= list.size
  claim are_multiples(wholes[from..to], list[from..to], factor * power(growth, from), growth)

  prove every i in 0..to - from {
    is_multiple(wholes[from + i], list[from + i], factor * power(growth, from) * power(growth, i))
  } by {
    big.exponents_add(growth, from, i)
  }
}

proof fn weighing_is_scaled(
  x: [Int],
  a: [Ratio],
  a_factor: Int,
  y: [Int],
  b: [Ratio],
  b_factor: Int,
  growth: Int,
  count: Int,
) {
  require are_multiples(x, a, a_factor, growth), are_multiples(y, b, b_factor, growth)
  require count <= a.size, a.size == b.size
  decreases count
  claim is_multiple(
    column(x, y, b.size - 1, count),
    weighed(a, b, count),
    a_factor * b_factor * power(growth, b.size - 1),
  )

  if count > 0 {
    (i, j, factor) = (count - 1, b.size - count, a_factor * b_factor * power(growth, b.size - 1))
    weighing_is_scaled(x, a, a_factor, y, b, b_factor, growth, i)
    big.exponents_add(growth, i, j)
    multiples_multiply(
      x[i],
      a[i],
      a_factor * power(growth, i),
      y[j],
      b[j],
      b_factor * power(growth, j),
      factor,
    )
    clearing.multiples_add(
      column(x, y, b.size - 1, i),
      weighed(a, b, i),
      x[i] * y[j],
      a[i].times(b[j]),
      factor,
    )
  }
}

proof fn coefficient_is_scaled(
  x: [Int],
  a: [Ratio],
  a_factor: Int,
  y: [Int],
  b: [Ratio],
  b_factor: Int,
  growth: Int,
  at: Int,
) {
  require are_multiples(x, a, a_factor, growth), are_multiples(y, b, b_factor, growth)
  claim is_multiple(
    coefficient(x, y, at),
    exact_coefficient(a, b, at),
    a_factor * b_factor * power(growth, at),
  )

  from = min(max(at + 1 - b.size, 0), a.size)
  to = min(at + 1, a.size)
  sums.coefficient_is_between(x, y, at, from, to)
  if from < to {
    (low, high) = (at + 1 - to, at + 1 - from)
    slices_are_multiples(x, a, a_factor, growth, from, to)
    slices_are_multiples(y, b, b_factor, growth, low, high)
    sums.column_of_slices(x[from..to], y[low..high], x, y, at, from, to - from)
    weighing_is_scaled(
      x[from..to],
      a[from..to],
      a_factor * power(growth, from),
      y[low..high],
      b[low..high],
      b_factor * power(growth, low),
      growth,
      to - from,
    )
    big.exponents_add(growth, from, low)
    big.exponents_add(growth, from + low, to - from - 1)
  }
}

proof fn square_is_scaled(x: [Int], a: [Ratio], a_factor: Int, growth: Int, at: Int) {
  require are_multiples(x, a, a_factor, growth), 0 <= at < 2 * a.size - 1
  claim is_multiple(
    coefficient(x, x, at),
    exact_square_at(a, at),
    a_factor * a_factor * power(growth, at),
  )

  (size, i, factor) = ((at + 1) / 2, at / 2, a_factor * a_factor * power(growth, at))
  (half, exact_half) = (coefficient(x[..size], x, at), exact_coefficient(a[..size], a, at))
  middle = if at % 2 == 0 { x[i] * x[i] } else { 0 }
  sums.square_by_halves(x, x[..size], at, half, middle, 0)
  coefficient_is_scaled(x[..size], a[..size], a_factor, x, a, a_factor, growth, at)
  if at % 2 == 0 {
    big.exponents_add(growth, i, i)
    multiples_multiply(
      x[i],
      a[i],
      a_factor * power(growth, i),
      x[i],
      a[i],
      a_factor * power(growth, i),
      factor,
    )
  }

  clearing.multiples_add(
    half + half,
    exact_half.plus(exact_half),
    middle,
    middle_product(a, at),
    factor,
  )
}

// The first `count` columns of a division of fractions, scaled up, are those of whole numbers.
proof fn division_is_scaled(
  columns: [Ratio],
  x: [Int],
  a: [Ratio],
  factor: Int,
  y: [Int],
  weights: [Ratio],
  growth: Int,
  count: Int,
) {
  spec wholes = scaled_up(columns, factor, growth)

  require is_exact_division(columns, a, weights), 0 <= count <= columns.size
  require are_multiples(x, a, factor, growth), are_multiples(y, weights, growth, growth)
  decreases count

  claim every at in 0..count {
    is_multiple(wholes[at], columns[at], factor * power(growth, at))
  }

  claim every at in 0..count { is_column(wholes, x, y, at, 0) }

  if count > 0 {
    at = count - 1
    (size, here) = (min(at, a.size - weights.size), factor * power(growth, at))
    (carried, exact) =
      (coefficient(wholes[..size], y, at - 1), exact_coefficient(columns[..size], weights, at - 1))
    division_is_scaled(columns, x, a, factor, y, weights, growth, at)
    coefficient_is_scaled(
      wholes[..size],
      columns[..size],
      factor,
      y,
      weights,
      growth,
      growth,
      at - 1,
    )
    clearing.multiples_add(x[at], a[at], carried, exact, here)
    multiple_of_same_worth(x[at] + carried, columns[at], a[at].plus(exact), here)
    multiple_is_quotient(x[at] + carried, columns[at], here)
    sums.column_of_prefix(wholes[..size], wholes, y, at - 1, size)
  }
}

// The product of the first `count` bottoms, which clears each of them.
spec fn bottoms(list: [Ratio], count: Int) -> Int {
  require count <= list.size
  decreases count
  claim result > 0

  if count <= 0 { 1 } else { bottoms(list, count - 1) * list[count - 1].bottom }
}

proof fn bottoms_clear(list: [Ratio], count: Int, i: Int, more: Int) {
  require 0 <= i < count <= list.size
  decreases count
  claim is_cleared(list[i], bottoms(list, count) * more)

  if i < count - 1 {
    bottoms_clear(list, count - 1, i, list[count - 1].bottom * more)
  }
}

proof fn bottoms_scale_up(list: [Ratio], growth: Int) {
  spec factor = bottoms(list, list.size)

  claim are_multiples(scaled_up(list, factor, growth), list, factor, growth)

  prove every i in 0..list.size {
    is_multiple(scaled_up(list, factor, growth)[i], list[i], factor * power(growth, i))
  } by {
    bottoms_clear(list, list.size, i, power(growth, i))
  }
}

spec fn growth_of(model: ExactModel) -> Int { bottoms(model.weights, model.weights.size) }

spec fn scale_of(model: ExactModel) -> Int { bottoms(model.first_terms, model.weights.size) }

// One way to scale a recurrence up. It's far larger than it need be, but is never worked out.
spec fn whole_model(model: ExactModel) -> Model {
  opaque

  claim result.modulus == 0 and is_scaled(result, model, scale_of(model), growth_of(model))
  claim are_multiples(result.weights, model.weights, growth_of(model), growth_of(model))

  growth = growth_of(model)
  proof bottoms_scale_up(model.weights, growth)
  proof bottoms_scale_up(model.first_terms, growth)
  Model {
    weights: scaled_up(model.weights, growth, growth),
    first_terms: scaled_up(model.first_terms, scale_of(model), growth),
    modulus: 0,
  }
}

// What the first of a shortcut's weights is scaled by: `growth` for each position that it spans.
spec fn factor_of(model: ExactModel, weights: [Ratio], distance: Int) -> Int {
  power(growth_of(model), distance + 1 - weights.size)
}

spec fn whole_shortcut(model: ExactModel, weights: [Ratio], distance: Int) -> [Int] {
  scaled_up(weights, factor_of(model, weights, distance), growth_of(model))
}

spec fn stands_for(wholes: [Int], model: ExactModel, weights: [Ratio], distance: Int) -> Bool {
  distance >= 0
    and weights.size <= distance + 1
    and are_multiples(wholes, weights, factor_of(model, weights, distance), growth_of(model))
    and whole_model(model).is_shortcut(wholes, distance)
}

// Whether the weights, scaled up, are a shortcut for the recurrence, scaled up.
pub spec fn is_exact_shortcut(model: ExactModel, weights: [Ratio], distance: Int) -> Bool {
  opaque
  stands_for(whole_shortcut(model, weights, distance), model, weights, distance)
}

proof fn shown_by(wholes: [Int], model: ExactModel, weights: [Ratio], distance: Int) {
  require stands_for(wholes, model, weights, distance)
  claim is_exact_shortcut(model, weights, distance)

  multiples_are_scaled_up(wholes, weights, factor_of(model, weights, distance), growth_of(model))
}

pub proof fn one_is_shortcut(model: ExactModel, weights: [Ratio]) {
  require weights.size == 1, weights[0].is_worth(whole(1))
  claim is_exact_shortcut(model, weights, 0)

  whole_model(model).one_is_shortcut([1])
}

pub proof fn zero_lengthens(model: ExactModel, weights: [Ratio], longer: [Ratio], distance: Int) {
  require is_exact_shortcut(model, weights, distance), longer.size == weights.size + 1
  require longer[weights.size].is_worth(whole(0)),
    every i in 0..weights.size { longer[i] == weights[i] }
  claim is_exact_shortcut(model, longer, distance + 1)

  x = whole_shortcut(model, weights, distance)
  whole_model(model).zero_lengthens(x, x + [0], distance)
  shown_by(x + [0], model, longer, distance + 1)
}

pub proof fn square_is_shortcut(model: ExactModel, c: [Ratio], a: [Ratio], distance: Int) {
  require is_exact_shortcut(model, a, distance), is_exact_square(c, a)
  claim is_exact_shortcut(model, c, 2 * distance)

  (x, growth, factor) =
    (whole_shortcut(model, a, distance), growth_of(model), factor_of(model, a, distance))
  square = range_list(0, c.size).map(at => coefficient(x, x, at))
  big.exponents_add(growth, distance + 1 - a.size, distance + 1 - a.size)
  prove every at in 0..c.size {
    is_multiple(square[at], c[at], factor_of(model, c, 2 * distance) * power(growth, at))
  } by {
    square_is_scaled(x, a, factor, growth, at)
    multiple_of_same_worth(
      square[at],
      c[at],
      exact_square_at(a, at),
      factor * factor * power(growth, at),
    )
  }

  whole_model(model).product_is_shortcut(square, x, x, distance, distance)
  shown_by(square, model, c, 2 * distance)
}

pub proof fn remainder_is_shortcut(
  model: ExactModel,
  columns: [Ratio],
  a: [Ratio],
  remainder: [Ratio],
  distance: Int,
) {
  require is_exact_shortcut(model, a, distance), is_exact_division(columns, a, model.weights)
  require columns.size == a.size, remainder == columns[a.size - model.weights.size..]
  claim is_exact_shortcut(model, remainder, distance)

  (x, growth, factor) =
    (whole_shortcut(model, a, distance), growth_of(model), factor_of(model, a, distance))
  (wholes, from) = (scaled_up(columns, factor, growth), a.size - remainder.size)
  division_is_scaled(
    columns,
    x,
    a,
    factor,
    whole_model(model).weights,
    model.weights,
    growth,
    a.size,
  )
  slices_are_multiples(wholes, columns, factor, growth, from, a.size)
  big.exponents_add(growth, distance + 1 - a.size, from)
  whole_model(model).remainder_is_shortcut(wholes, x, wholes[from..a.size], distance)
  shown_by(wholes[from..a.size], model, remainder, distance)
}

// A shortcut's weighted sum of a run of terms is the term that it leads to.
proof fn shortcut_applies(
  model: ExactModel,
  weights: [Ratio],
  distance: Int,
  run: [Ratio],
  start: Int,
) {
  require is_exact_shortcut(model, weights, distance), model.has_run(run, start)
  require run.size == weights.size, start >= 0
  claim weighed(weights, run, run.size).is_worth(model.term(start + distance))

  (big_model, scale, growth) = (whole_model(model), scale_of(model), growth_of(model))
  x = whole_shortcut(model, weights, distance)
  y = range_list(0, run.size).map(i => big_model.term(start + i))
  prove every i in 0..run.size {
    is_multiple(y[i], run[i], scale * power(growth, start) * power(growth, i))
  } by {
    // The run, scaled up, is a run of the whole numbers.
    clearing.term_is_scaled(big_model, model, scale, growth, start + i)
    big.exponents_add(growth, start, i)
    multiple_of_same_worth(y[i], run[i], model.term(start + i), scale * power(growth, start + i))
  }

  big_model.shortcut_applies(x, distance, y, start)
  clearing.term_is_scaled(big_model, model, scale, growth, start + distance)
  weighing_is_scaled(
    x,
    weights,
    factor_of(model, weights, distance),
    y,
    run,
    scale * power(growth, start),
    growth,
    run.size,
  )
  if run.size > 0 {
    big.exponents_add(growth, distance + 1 - run.size, run.size - 1)
    big.exponents_add(growth, start, distance)
  }

  same_multiple_is_same_worth(
    big_model.term(start + distance),
    weighed(weights, run, run.size),
    model.term(start + distance),
    scale * power(growth, start + distance),
  )
}

proof fn same_multiple_is_same_worth(n: Int, a: Ratio, b: Ratio, factor: Int) {
  require is_multiple(n, a, factor), is_multiple(n, b, factor), factor > 0
  claim a.is_worth(b)
}

// Sliding a shortcut along a run of terms gives the run that's its distance further on.
pub proof fn sliding_moves_run(
  model: ExactModel,
  totals: [Ratio],
  weights: [Ratio],
  distance: Int,
  run: [Ratio],
  start: Int,
) {
  require is_exactly_slid(totals, weights, run), is_exact_shortcut(model, weights, distance)
  require model.has_run(run, start), start >= 0
  claim model.has_run(totals, start + distance)

  prove every at in 0..totals.size { totals[at].is_worth(model.term(start + distance + at)) } by {
    part = run[at..at + weights.size]
    shortcut_applies(model, weights, distance, part, start + at)
  }
}
