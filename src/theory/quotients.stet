// What it is for a sequence to be one polynomial over another, and why long division gives it.
// Coefficients are listed with the constant first. None of this is compiled.
import ./cutoff { Cutoff, starts_at }
import ./fermat { is_prime, vanishes }
import ./series { Series, rule_of }
import ./stepping { Model, Unlimited }
import ./sums { coefficient, column, congruent, is_division, item, reduced }

// Whether the terms are the coefficients of top / bottom: the bottom times them is the top.
pub spec fn is_quotient(model: Model, top: [Int], bottom: [Int]) -> Bool {
  every at: Unlimited { at.value < 0 or gives_top_at(model, top, bottom, at) }
}

pub spec fn gives_top_at(model: Model, top: [Int], bottom: [Int], at: Unlimited) -> Bool {
  congruent(model.weigh(bottom, at.value, bottom.size), item(top, at.value), model.modulus)
}

pub spec fn are_equal_forever(a: Model, b: Model) -> Bool {
  a.modulus == b.modulus and Series.stepped(a).agrees(:stepped(b), a.modulus)
}

pub spec fn is_zero(a: [Int], modulus: Int) -> Bool {
  every i in 0..a.size { vanishes(a[i], modulus) }
}

// Whether `a` is `b` times factor * x^gap.
pub spec fn is_multiple(a: [Int], b: [Int], factor: Int, gap: Int, modulus: Int) -> Bool {
  gap >= 0 and every i in 0..max(a.size, gap + b.size) {
    congruent(item(a, i), factor * item(b, i - gap), modulus)
  }
}

// Whether `short` is `long` without the zeros at its end.
pub spec fn is_trimmed(short: [Int], long: [Int], modulus: Int) -> Bool {
  short.size <= long.size
    and (short.size == 0 or not vanishes(short[short.size - 1], modulus))
    and every i in 0..long.size { congruent(long[i], item(short, i), modulus) }
}

pub proof fn power_cancels(a: [Int], rest: [Int], short: [Int], power: Int, modulus: Int) {
  require 0 <= power <= a.size, every i in 0..power { vanishes(a[i], modulus) }
  require rest.size == a.size - power, every i in 0..rest.size { rest[i] == a[power + i] }
  require is_trimmed(short, rest, modulus)
  claim is_multiple(a, short, 1, power, modulus)
}

pub proof fn weighing_is_column(cut: Cutoff, model: Model, a: [Int], at: Int, count: Int) {
  require at < cut.size
  decreases count
  claim congruent(model.weigh(a, at, count), column(a, cut.terms(model), at, count), cut.modulus)

  if count > 0 {
    i = count - 1
    weighing_is_column(cut, model, a, at, i)
    sums.congruent_sums(
      model.weigh(a, at, i),
      column(a, cut.terms(model), at, i),
      model.term(at - i),
      item(cut.terms(model), at - i),
      item(a, i),
      cut.modulus,
    )
  }
}

pub proof fn quotient_is_cut(cut: Cutoff, model: Model, top: [Int], bottom: [Int]) {
  require is_quotient(model, top, bottom), cut.modulus == model.modulus
  claim cut.times(bottom, cut.terms(model)) == cut.of(top)

  prove every i in 0..cut.size { cut.times(bottom, cut.terms(model))[i] == cut.of(top)[i] } by {
    weighing_is_column(cut, model, bottom, i, bottom.size)
  }
}

// The cutoff that just includes this position.
pub spec fn through(at: Unlimited, modulus: Int) -> Cutoff {
  Cutoff { size: max(at.value + 1, 0), modulus }
}

pub proof fn cut_gives_top(model: Model, top: [Int], bottom: [Int], at: Unlimited) {
  spec cut = through(at, model.modulus)

  require at.value >= 0, cut.times(bottom, cut.terms(model)) == cut.of(top)

  claim gives_top_at(model, top, bottom, at)

  weighing_is_column(cut, model, bottom, at.value, bottom.size)
}

pub proof fn equal_terms_are_cut_alike(cut: Cutoff, a: Model, b: Model) {
  require are_equal_forever(a, b), cut.modulus == a.modulus
  claim cut.terms(a) == cut.terms(b)
}

pub proof fn quotient_is_shared(a: Model, b: Model, top: [Int], bottom: [Int]) {
  require are_equal_forever(a, b), is_quotient(b, top, bottom)
  claim is_quotient(a, top, bottom)

  prove every at: Unlimited { at.value < 0 or gives_top_at(a, top, bottom, at) } by {
    cut = through(at, a.modulus)
    equal_terms_are_cut_alike(cut, a, b)
    quotient_is_cut(cut, b, top, bottom)
    cut_gives_top(a, top, bottom, at)
  }
}

pub proof fn quotient_is_unique(a: Model, b: Model, top: [Int], bottom: [Int]) {
  require is_prime(a.modulus), a.modulus == b.modulus, not is_zero(bottom, a.modulus)
  require is_quotient(a, top, bottom), is_quotient(b, top, bottom)
  claim are_equal_forever(a, b)

  prime = a.modulus
  start = bottom.find_where(n => not vanishes(n, prime)) else 0
  prove every at: Unlimited {
    at.value < 0 or Series.stepped(a).matches(:stepped(b), at, prime)
  } by {
    cut = Cutoff { size: at.value + start + 1, modulus: prime }
    (x, y) = (cut.terms(a), cut.terms(b))
    quotient_is_cut(cut, a, top, bottom)

    cutoff.products_settle_terms(bottom, start, x, y, 0, at.value + 1, prime)
    prove congruent(item(x, at.value), item(y, at.value), prime)
  }
}

proof fn weighing_is_multiple(
  model: Model,
  a: [Int],
  b: [Int],
  factor: Int,
  gap: Int,
  at: Int,
  count: Int,
) {
  require is_multiple(a, b, factor, gap, model.modulus)
  decreases count
  claim congruent(
    model.weigh(a, at, count),
    factor * model.weigh(b, at - gap, count - gap),
    model.modulus,
  )

  if count > 0 {
    i = count - 1
    weighing_is_multiple(model, a, b, factor, gap, at, i)
    sums.congruent_sums(
      model.weigh(a, at, i),
      factor * model.weigh(b, at - gap, i - gap),
      item(a, i),
      factor * item(b, i - gap),
      model.term(at - i),
      model.modulus,
    )
  }
}

// Multiplying the top and the bottom by the same factor * x^gap leaves the quotient as it was.
pub proof fn quotient_of_multiples(
  model: Model,
  top: [Int],
  bottom: [Int],
  old_top: [Int],
  old_bottom: [Int],
  factor: Int,
  gap: Int,
) {
  require is_quotient(model, old_top, old_bottom)
  require is_multiple(top, old_top, factor, gap, model.modulus)
  require is_multiple(bottom, old_bottom, factor, gap, model.modulus)
  claim is_quotient(model, top, bottom)

  count = max(bottom.size, gap + old_bottom.size)
  prove every at: Unlimited { at.value < 0 or gives_top_at(model, top, bottom, at) } by {
    earlier = at.value - gap
    weighing_is_multiple(model, bottom, old_bottom, factor, gap, at.value, count)
    model.weigh_zeros(bottom, at.value, count)
    if earlier < 0 {
      weighing_starts_late(model, old_bottom, earlier, old_bottom.size)
    }

    sums.congruent_sums(
      0,
      0,
      model.weigh(old_bottom, earlier, old_bottom.size),
      item(old_top, earlier),
      factor,
      model.modulus,
    )
  }
}

// A product is zero until its factor's first number that isn't.
proof fn weighing_starts_late(model: Model, a: [Int], at: Int, count: Int) {
  require every i in 0..=at { vanishes(item(a, i), model.modulus) }
  decreases count
  claim vanishes(model.weigh(a, at, count), model.modulus)

  if count > 0 {
    i = count - 1
    weighing_starts_late(model, a, at, i)
  }
}

// Whether any sequence at all is top / bottom.
pub spec fn has_quotient(top: [Int], bottom: [Int], modulus: Int) -> Bool {
  any model: Model { model.modulus == modulus and is_quotient(model, top, bottom) }
}

pub proof fn early_top_has_no_quotient(
  top: [Int],
  bottom: [Int],
  top_start: Int,
  bottom_start: Int,
  modulus: Int,
) {
  require starts_at(top, top_start, modulus),
    starts_at(bottom, bottom_start, modulus),
    top_start < bottom_start
  claim not has_quotient(top, bottom, modulus)

  prove every model: Model {
    model.modulus != modulus or not is_quotient(model, top, bottom)
  } by {
    weighing_starts_late(model, bottom, top_start, bottom.size)
  }
}

pub proof fn zeros_are_quotient(model: Model, top: [Int], bottom: [Int]) {
  require model.weights.size == 0, is_zero(top, model.modulus)
  claim is_quotient(model, top, bottom)

  prove every at: Unlimited { at.value < 0 or gives_top_at(model, top, bottom, at) } by {
    zeros_weigh_nothing(model, bottom, at.value, bottom.size)
  }
}

proof fn zeros_weigh_nothing(model: Model, a: [Int], at: Int, count: Int) {
  require model.weights.size == 0
  decreases count
  claim model.weigh(a, at, count) == 0

  if count > 0 { zeros_weigh_nothing(model, a, at, count - 1) }
}

// A rule's error is a term, less the weighted sum of those before it.
pub proof fn column_of_rule(weights: [Int], terms: [Int], at: Int, count: Int) {
  require 0 <= count <= weights.size
  decreases count
  claim column(rule_of(weights), terms, at, count + 1)
    == item(terms, at) - column(weights, terms, at - 1, count)

  if count > 0 { column_of_rule(weights, terms, at, count - 1) }
}

pub proof fn rule_holds_when_cut(cut: Cutoff, model: Model, at: Int) {
  require model.weights.size <= at < cut.size
  claim vanishes(coefficient(rule_of(model.weights), cut.terms(model), at), cut.modulus)

  column_of_rule(model.weights, cut.terms(model), at, model.weights.size)
  weighing_is_column(cut, model, model.weights, at - 1, model.weights.size)
  fermat.difference_vanishes(
    cut.terms(model)[at],
    coefficient(model.weights, cut.terms(model), at - 1),
    cut.modulus,
  )
}

// A recurrence's rule is a bottom for it, and its first terms give the top.
pub proof fn rule_is_bottom(model: Model, top: [Int]) {
  spec rule = rule_of(model.weights)

  require top.size == model.weights.size
  require every at in 0..top.size {
    congruent(top[at], coefficient(rule, model.first_terms, at), model.modulus)
  }

  claim is_quotient(model, top, rule)

  prove every at: Unlimited { at.value < 0 or gives_top_at(model, top, rule, at) } by {
    cut = through(at, model.modulus)
    weighing_is_column(cut, model, rule, at.value, rule.size)
    if at.value < top.size {
      cutoff.coefficients_agree(
        rule,
        cut.terms(model),
        rule,
        model.first_terms,
        at.value,
        model.modulus,
      )
    } else {
      rule_holds_when_cut(cut, model, at.value)
    }
  }
}

// Long division gives the first terms of the dividend over the weights' rule.
pub proof fn division_gives_quotient(model: Model, columns: [Int], dividend: [Int]) {
  spec order = model.weights.size

  require dividend.size == 2 * order, is_division(columns, dividend, model.weights, model.modulus)
  require every i in 0..order { model.first_terms[i] == columns[i] }

  claim is_quotient(model, dividend[..order], rule_of(model.weights))

  (weights, terms) = (model.weights, model.first_terms)
  prove every at in 0..order {
    congruent(dividend[at], coefficient(rule_of(weights), terms, at), model.modulus)
  } by {
    carried = coefficient(terms, weights, at - 1)
    column_of_rule(weights, terms, at, order)
    cutoff.coefficient_commutes(weights, terms, at - 1)
    cutoff.coefficient_is_column(terms, weights, at - 1)
    sums.column_of_prefix(terms, columns, weights, at - 1, at)
    sums.congruent_sums(terms[at], dividend[at] + carried, carried, carried, -1, model.modulus)
  }

  rule_is_bottom(model, dividend[..order])
}

// Dividing by a number and multiplying by it again changes nothing.
proof fn inverse_cancels(n: Int, factor: Int, inverse: Int, modulus: Int) {
  spec divided = reduced(n * inverse, modulus)

  require congruent(factor * inverse, 1, modulus)

  claim congruent(n, factor * divided, modulus)
  claim congruent(n, factor * -reduced(-divided, modulus), modulus)

  sums.congruent_sums(0, 0, divided, n * inverse, factor, modulus)
  sums.congruent_sums(0, 0, factor * inverse, 1, n, modulus)
  sums.congruent_sums(0, 0, reduced(-divided, modulus), -divided, -factor, modulus)
}

// Both polynomials can be divided by the bottom's constant first.
pub proof fn constant_divides_out(
  model: Model,
  dividend: [Int],
  top: [Int],
  bottom: [Int],
  inverse: Int,
) {
  spec (order, modulus) = (model.weights.size, model.modulus)

  require 0 < bottom.size <= order + 1, top.size <= order, dividend.size == order
  require congruent(bottom[0] * inverse, 1, modulus)
  require every i in 0..order { dividend[i] == reduced(item(top, i) * inverse, modulus) }
  require every i in 0..order {
    model.weights[i] == reduced(-reduced(item(bottom, i + 1) * inverse, modulus), modulus)
  }

  require is_quotient(model, dividend, rule_of(model.weights))

  claim is_quotient(model, top, bottom)

  rule = rule_of(model.weights)
  prove every i in 0..order { congruent(item(top, i), bottom[0] * dividend[i], modulus) } by {
    inverse_cancels(item(top, i), bottom[0], inverse, modulus)
  }

  prove every i in 1..rule.size { congruent(item(bottom, i), bottom[0] * rule[i], modulus) } by {
    inverse_cancels(item(bottom, i), bottom[0], inverse, modulus)
  }

  quotient_of_multiples(model, top, bottom, dividend, rule, bottom[0], 0)
}
