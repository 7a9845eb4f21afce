// Why a recurrence of fractions can be scaled up to whole numbers. None of this is compiled.
import big { power }
import ./divisibility { divides }
import ./ratio { ExactModel, Ratio }
import ./stepping { Model }
import ./sums

// Whether `number` times `factor` is whole.
pub spec fn is_cleared(number: Ratio, factor: Int) -> Bool {
  divides(number.bottom, number.top * factor)
}

proof fn power_of_product(a: Int, b: Int, n: Int) {
  decreases n
  claim power(a * b, n) == power(a, n) * power(b, n)

  if n > 0 { power_of_product(a, b, n - 1) }
}

pub spec fn are_weights_cleared(weights: [Ratio], growth: Int, count: Int) -> Bool {
  count <= weights.size and every i in 0..count { is_cleared(weights[i], power(growth, i + 1)) }
}

pub proof fn growth_clears_next(weights: [Ratio], growth: Int, more: Int, count: Int) {
  require 0 <= count < weights.size, are_weights_cleared(weights, growth, count)
  require is_cleared(weights[count], power(growth, count + 1) * more)
  claim are_weights_cleared(weights, growth * more, count + 1)

  prove every i in 0..count + 1 { is_cleared(weights[i], power(growth * more, i + 1)) } by {
    power_of_product(growth, more, i + 1)
  }
}

pub spec fn are_terms_cleared(terms: [Ratio], scale: Int, growth: Int, count: Int) -> Bool {
  count <= terms.size and every n in 0..count { is_cleared(terms[n], scale * power(growth, n)) }
}

pub proof fn scale_clears_next(terms: [Ratio], scale: Int, growth: Int, more: Int, count: Int) {
  require 0 <= count < terms.size, are_terms_cleared(terms, scale, growth, count)
  require is_cleared(terms[count], scale * power(growth, count) * more)
  claim are_terms_cleared(terms, scale * more, growth, count + 1)
}

// Whether `n` is `number` times `factor`.
pub spec fn is_multiple(n: Int, number: Ratio, factor: Int) -> Bool {
  n * number.bottom == number.top * factor
}

// Whether weight i is multiplied by growth^(i + 1), and first term n by scale * growth^n.
pub spec fn is_scaled(whole: Model, exact: ExactModel, scale: Int, growth: Int) -> Bool {
  whole.weights.size == exact.weights.size and every i in 0..exact.weights.size {
    is_multiple(whole.weights[i], exact.weights[i], power(growth, i + 1))
      and is_multiple(whole.first_terms[i], exact.first_terms[i], scale * power(growth, i))
  }
}

// Then every later term is multiplied in the same way.
pub proof fn term_is_scaled(
  whole: Model,
  exact: ExactModel,
  scale: Int,
  growth: Int,
  position: Int,
) {
  require is_scaled(whole, exact, scale, growth), position >= 0
  decreases (position, exact.weights.size + 1)
  claim is_multiple(whole.term(position), exact.term(position), scale * power(growth, position))

  if position >= exact.weights.size {
    sum_is_scaled(whole, exact, scale, growth, position, exact.weights.size)
  }
}

proof fn sum_is_scaled(
  whole: Model,
  exact: ExactModel,
  scale: Int,
  growth: Int,
  position: Int,
  count: Int,
) {
  require is_scaled(whole, exact, scale, growth), 0 <= count <= exact.weights.size <= position
  decreases (position, count)
  claim is_multiple(
    whole.weigh(whole.weights, position - 1, count),
    exact.weigh(position - 1, count),
    scale * power(growth, position),
  )

  if count > 0 {
    (i, earlier) = (count - 1, position - count)
    sum_is_scaled(whole, exact, scale, growth, position, i)
    term_is_scaled(whole, exact, scale, growth, earlier)
    big.exponents_add(growth, count, earlier)
    multiples_add(
      whole.weigh(whole.weights, position - 1, i),
      exact.weigh(position - 1, i),
      whole.weights[i] * whole.term(earlier),
      exact.weights[i].times(exact.term(earlier)),
      scale * power(growth, position),
    )
  }
}

pub proof fn multiples_add(m: Int, a: Ratio, n: Int, b: Ratio, factor: Int) {
  require is_multiple(m, a, factor), is_multiple(n, b, factor)
  claim is_multiple(m + n, a.plus(b), factor)
}

pub spec fn over_power(numerator: Int, scale: Int, growth: Int, exponent: Int) -> Ratio {
  require scale > 0, growth > 0

  Ratio { top: numerator, bottom: scale * power(growth, exponent) }
}

proof fn power_of_one(n: Int) { claim power(1, n) == 1 }

// Dividing a run of whole terms by what they were scaled by gives the run of fractions.
pub proof fn run_is_scaled_down(
  run: [Ratio],
  wholes: [Int],
  whole: Model,
  exact: ExactModel,
  scale: Int,
  growth: Int,
  exponent: Int,
  start: Int,
) {
  require is_scaled(whole, exact, scale, growth), scale > 0, growth > 0
  require whole.modulus == 0, whole.has_run(wholes, start), run.size == wholes.size
  require start >= 0, growth == 1 or exponent == start
  require every i in 0..run.size {
    run[i].is_worth(over_power(wholes[i], scale, growth, exponent + i))
  }

  claim exact.has_run(run, start)

  prove every i in 0..run.size { run[i].is_worth(exact.term(start + i)) } by {
    power_of_one(exponent + i)
    power_of_one(start + i)
    divided = over_power(whole.term(start + i), scale, growth, start + i)

    // Naming the two equal ratios saves a long search.
    prove over_power(wholes[i], scale, growth, exponent + i) == divided
    term_is_scaled(whole, exact, scale, growth, start + i)
  }
}

// Whether `scale` divides `n` just when `number` is whole, and the quotient is then what it leaves.
pub spec fn tells_remainder(n: Int, number: Ratio, scale: Int, divisor: Int) -> Bool {
  scale > 0
    and if n % scale == 0 { number.leaves(n / scale, divisor) } else { not number.is_whole() }
}

// With no growth, a whole term's remainder by scale * divisor tells the fraction's by the divisor.
pub proof fn remainder_is_scaled(
  whole: Model,
  exact: ExactModel,
  scale: Int,
  position: Int,
  divisor: Int,
) {
  require is_scaled(whole, exact, scale, 1), scale > 0, divisor > 0, position >= 0
  claim tells_remainder(
    whole.term(position).floor_mod(scale * divisor),
    exact.term(position),
    scale,
    divisor,
  )

  term_is_scaled(whole, exact, scale, 1, position)
  power_of_one(position)
  multiple_tells_remainder(whole.term(position), exact.term(position), scale, divisor)
}

proof fn multiple_tells_remainder(n: Int, number: Ratio, scale: Int, divisor: Int) {
  require is_multiple(n, number, scale), scale > 0, divisor > 0
  claim tells_remainder(n.floor_mod(scale * divisor), number, scale, divisor)

  (times, left) = (n.floor_div(scale * divisor), n.floor_mod(scale * divisor))
  if number.is_whole() {
    quotient = number.top / number.bottom
    prove n == quotient * scale
  }

  if left % scale == 0 {
    quotient = times * divisor + left / scale
    divisibility.multiple_is_divided(number.bottom, quotient, number.top)

    // The number is `quotient`, which is a multiple of the divisor more than left / scale.
    sums.reduced_by_multiple(quotient, left / scale, times, divisor)
  }
}
