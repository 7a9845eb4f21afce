// Why the generating function of a shortest recurrence has no common factor. None of this is
// compiled.
import ./cutoff { Cutoff }
import ./fermat { is_prime, vanishes }
import ./quotients { gives_top_at, is_quotient, through }
import ./series { Rule, Series, is_shortest }
import ./stepping { Model, Unlimited }
import ./sums { coefficient, congruent, is_product, item }
import ./vectors { combined }

// A factor, and what's left of a top and a bottom once it's canceled.
pub spec data Canceling { factor: List<Int>, top: List<Int>, bottom: List<Int> }

// Whether the factor is more than a constant, and goes into both. Anything goes into an empty top.
pub spec fn Canceling.works_on(self, top: [Int], bottom: [Int], prime: Int) -> Bool {
  @factor.size > 1
    and is_product(bottom, @factor, @bottom, prime)
    and (top.size == 0 or is_product(top, @factor, @top, prime))
}

pub spec fn have_common_factor(top: [Int], bottom: [Int], prime: Int) -> Bool {
  any canceling: Canceling { canceling.works_on(top, bottom, prime) }
}

pub spec fn is_generating_function(top: [Int], bottom: [Int], model: Model) -> Bool {
  is_quotient(model, top, bottom)
    and bottom.size > 0
    and bottom[0] == 1
    and not vanishes(bottom[bottom.size - 1], model.modulus)
    and (top.size == 0 or not vanishes(top[top.size - 1], model.modulus))
}

// Canceling a factor would leave a shorter rule.
pub proof fn shortest_has_no_common_factor(model: Model, top: [Int], bottom: [Int]) {
  require is_prime(model.modulus), is_shortest(model), is_generating_function(top, bottom, model)
  require top.size <= model.weights.size, bottom.size <= model.weights.size + 1
  claim not have_common_factor(top, bottom, model.modulus)

  prove every canceling: Canceling { not canceling.works_on(top, bottom, model.modulus) } by {
    if canceling.works_on(top, bottom, model.modulus) {
      (factor, short_bottom) = (canceling.factor, canceling.bottom)
      short_top = if top.size == 0 { top } else { canceling.top }
      constants_remain(bottom, factor, short_bottom, model.modulus)
      factor_cancels(model, top, bottom, factor, short_top, short_bottom)
      quotient_is_long(model, short_top, short_bottom)
    }
  }
}

proof fn constants_remain(c: [Int], a: [Int], b: [Int], prime: Int) {
  require is_prime(prime), is_product(c, a, b, prime), c.size > 0, c[0] == 1
  claim not vanishes(item(a, 0), prime) and not vanishes(item(b, 0), prime)

  fermat.one_remains(prime)
  cutoff.coefficient_is_column(a, b, 0)
  prove congruent(1, item(a, 0) * item(b, 0), prime)
  if vanishes(item(a, 0), prime) { fermat.multiple_vanishes(item(a, 0), item(b, 0), prime) }
  if vanishes(item(b, 0), prime) { fermat.multiple_vanishes(item(b, 0), item(a, 0), prime) }
}

proof fn factor_cancels(
  model: Model,
  top: [Int],
  bottom: [Int],
  factor: [Int],
  short_top: [Int],
  short_bottom: [Int],
) {
  spec prime = model.modulus

  require is_prime(prime), is_quotient(model, top, bottom), not vanishes(item(factor, 0), prime)
  require is_product(bottom, factor, short_bottom, prime)
  require (top.size == 0 and short_top.size == 0) or is_product(top, factor, short_top, prime)

  claim is_quotient(model, short_top, short_bottom)

  prove every at: Unlimited {
    at.value < 0 or gives_top_at(model, short_top, short_bottom, at)
  } by {
    cut = through(at, prime)
    product = cut.times(short_bottom, cut.terms(model))
    if top.size == 0 and short_top.size == 0 {
      cut.times_zero(factor)
    } else {
      cut.has_product(top, factor, short_top)
    }

    quotients.quotient_is_cut(cut, model, top, bottom)
    cut.has_product(bottom, factor, short_bottom)
    cut.cuts_early(bottom, cut.terms(model))
    cut.associates(factor, short_bottom, cut.terms(model))
    cut.cancels(factor, product, short_top)
    quotients.cut_gives_top(model, short_top, short_bottom, at)
  }
}

// A bottom, with enough zeros added to pass the top, is a rule. So it's no shorter than the
// shortest.
proof fn quotient_is_long(model: Model, top: [Int], bottom: [Int]) {
  require is_shortest(model),
    is_quotient(model, top, bottom),
    not vanishes(item(bottom, 0), model.modulus)
  claim max(top.size, bottom.size - 1) >= model.weights.size

  rule = combined(1, bottom, 0, [], max(top.size + 1, bottom.size))
  quotients.quotient_of_multiples(model, top, rule, top, bottom, 1, 0)
  prove every at: Unlimited {
    at.value < rule.size - 1 or Series.stepped(model).holds_at(rule, at, model.modulus)
  } by {
    error_is_weighing(model, rule, at.value, rule.size)
  }
}

proof fn error_is_weighing(model: Model, rule: [Int], at: Int, count: Int) {
  decreases count
  claim Series.stepped(model).partial_error(rule, at, count) == model.weigh(rule, at, count)

  if count > 0 { error_is_weighing(model, rule, at, count - 1) }
}

// The weights' rule and its product with the first terms, each without the zeros at its end.
pub proof fn trimming_gives_function(
  model: Model,
  rule: [Int],
  product: [Int],
  top: [Int],
  bottom: [Int],
) {
  spec (order, prime) = (model.weights.size, model.modulus)

  require is_prime(prime), rule.size == order + 1, rule[0] == sums.reduced(1, prime)
  require every i in 1..rule.size { rule[i] == sums.reduced(-model.weights[i - 1], prime) }
  require product.size == order,
    every at in 0..order {
      congruent(product[at], coefficient(model.first_terms, rule, at), prime)
    }

  require quotients.is_trimmed(top, product, prime), quotients.is_trimmed(bottom, rule, prime)
  require every i in 0..bottom.size { bottom[i] == sums.reduced(bottom[i], prime) }

  claim is_generating_function(top, bottom, model)

  exact = series.rule_of(model.weights)
  fermat.one_remains(prime)
  prove every at in 0..order {
    congruent(product[at], coefficient(exact, model.first_terms, at), prime)
  } by {
    cutoff.coefficient_commutes(model.first_terms, rule, at)
    cutoff.coefficients_agree(rule, model.first_terms, exact, model.first_terms, at, prime)
  }

  quotients.rule_is_bottom(model, product)
  quotients.quotient_of_multiples(model, top, bottom, product, exact, 1, 0)
}
