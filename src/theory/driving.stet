// What a rule with an input gives, and why its order is at most the sum of the two orders. None of
// this is compiled.
import ./cutoff { Cutoff }
import ./fermat { is_prime }
import ./quotients
import ./series { Series, rule_of }
import ./stepping { Model, Unlimited }
import ./sums { coefficient, column, congruent, item, reduced }

// Whether `model` has the first terms of `given`, and then its weighted sums plus the input's
// terms.
pub spec fn is_driven(model: Model, given: Model, input: Model) -> Bool {
  every at: Unlimited { at.value < 0 or is_driven_at(model, given, input, at) }
}

pub spec fn is_driven_at(model: Model, given: Model, input: Model, at: Unlimited) -> Bool {
  (n, order) = (at.value, given.weights.size)
  meant = if n < order {
    item(given.first_terms, n)
  } else {
    model.weigh(given.weights, n - 1, order) + input.term(n)
  }

  congruent(model.term(n), meant, model.modulus)
}

// The same, of a list of terms and a list of inputs.
pub spec fn is_driven_run(terms: [Int], given: Model, inputs: [Int]) -> Bool {
  terms.size >= given.weights.size
    and (every at in 0..given.weights.size { terms[at] == given.first_terms[at] })
    and every at in given.weights.size..terms.size { gains_input(terms, given, inputs, at) }
}

pub spec fn gains_input(terms: [Int], given: Model, inputs: [Int], at: Int) -> Bool {
  congruent(coefficient(rule_of(given.weights), terms, at), item(inputs, at), given.modulus)
}

pub proof fn run_goes_on(before: [Int], after: [Int], latest: [Int], given: Model, inputs: [Int]) {
  spec (at, order, modulus) = (before.size, given.weights.size, given.modulus)

  require is_driven_run(before, given, inputs), at < inputs.size
  require latest.size == order, every i in 0..order { latest[i] == before[at - order + i] }
  require after.size == at + 1, every i in 0..at { after[i] == before[i] }
  require after[at] == reduced(
    reduced(column(latest, given.weights, order - 1, order), modulus) + inputs[at],
    modulus,
  )

  claim is_driven_run(after, given, inputs)

  (rule, sum) = (rule_of(given.weights), coefficient(given.weights, after, at - 1))
  prove every i in order..at { gains_input(after, given, inputs, i) } by {
    cutoff.coefficients_agree(rule, after, rule, before, i, modulus)
  }

  sums.column_is_mirrored(latest, given.weights, order - 1, order)
  sums.column_of_slices(given.weights, latest, given.weights, after, at - 1, 0, order)
  quotients.column_of_rule(given.weights, after, at, order)
  sums.reduced_sum(inputs[at], sum, modulus)
  sums.congruent_sums(after[at], inputs[at] + sum, sum, sum, -1, modulus)
}

// The recurrence whose rule is the input's times the given one, and which begins with `terms`.
spec fn combined(terms: [Int], given: Model, input: Model) -> Model {
  opaque

  spec order = given.weights.size + input.weights.size

  require terms.size >= order

  claim result.modulus == given.modulus and result.weights.size == order
  claim every i in 0..order { result.first_terms[i] == terms[i] }
  claim every i in 0..order {
    result.weights[i] == -coefficient(rule_of(input.weights), rule_of(given.weights), i + 1)
  }

  size = given.weights.size + input.weights.size
  Model {
    weights: range_list(0, size)
      .map(i => -coefficient(rule_of(input.weights), rule_of(given.weights), i + 1)),
    first_terms: terms[..size],
    modulus: given.modulus,
  }
}

spec fn is_start(terms: [Int], given: Model, input: Model, inputs: [Int]) -> Bool {
  is_prime(given.modulus)
    and terms.size >= given.weights.size + input.weights.size
    and is_driven_run(terms, given, inputs)
    and inputs.size == terms.size
    and every i in 0..inputs.size { inputs[i] == reduced(input.term(i), given.modulus) }
}

// What the given rule leaves over follows the input's rule, and begins as the input does.
proof fn combined_leaves_input(
  cut: Cutoff,
  terms: [Int],
  given: Model,
  input: Model,
  inputs: [Int],
) {
  require is_start(terms, given, input, inputs), cut.modulus == given.modulus
  require cut.size >= given.weights.size + input.weights.size
  claim every at in given.weights.size..cut.size {
    congruent(
      coefficient(rule_of(given.weights), cut.terms(combined(terms, given, input)), at),
      input.term(at),
      cut.modulus,
    )
  }

  (model, prime) = (combined(terms, given, input), given.modulus)
  (ours, theirs, both) = (rule_of(given.weights), rule_of(input.weights), rule_of(model.weights))
  (x, y, order) = (cut.terms(model), cut.terms(input), model.weights.size)
  left = cut.times(ours, x)
  prove every at in given.weights.size..order { congruent(item(left, at), item(y, at), prime) } by {
    cutoff.coefficients_agree(ours, x, ours, terms, at, prime)
    prove gains_input(terms, given, inputs, at)
  }

  cutoff.coefficient_is_column(theirs, ours, 0)
  cut.has_product(both, theirs, ours)
  cut.cuts_early(both, x)
  cut.associates(theirs, ours, x)
  prove every at in order..cut.size {
    congruent(coefficient(theirs, left, at), coefficient(theirs, y, at), prime)
  } by {
    quotients.rule_holds_when_cut(cut, model, at)

    // The input follows its own rule too, so both sides are zero.
    quotients.rule_holds_when_cut(cut, input, at)
  }

  fermat.one_remains(prime)
  cutoff.products_settle_terms(theirs, 0, left, y, order, cut.size, prime)
  prove every at in given.weights.size..cut.size {
    congruent(coefficient(ours, x, at), input.term(at), prime)
  } by {
    prove congruent(item(left, at), item(y, at), prime)
  }
}

proof fn combined_begins(terms: [Int], given: Model, input: Model, inputs: [Int]) {
  require is_start(terms, given, input, inputs)
  claim Series.stepped(combined(terms, given, input)).begins_with(terms, given.modulus)

  (model, prime, rule) = (combined(terms, given, input), given.modulus, rule_of(given.weights))
  cut = Cutoff { size: terms.size, modulus: prime }
  x = cut.terms(model)
  combined_leaves_input(cut, terms, given, input, inputs)
  prove every at in given.weights.size..terms.size {
    congruent(coefficient(rule, x, at), coefficient(rule, terms, at), prime)
  } by {
    prove gains_input(terms, given, inputs, at)
  }

  cutoff.products_settle_terms(rule, 0, x, terms, given.weights.size, terms.size, prime)
}

// The best fit to twice the two orders' worth of terms is driven forever.
pub proof fn fit_is_driven(model: Model, terms: [Int], given: Model, input: Model, inputs: [Int]) {
  spec prime = given.modulus

  require is_prime(prime), model.modulus == prime, is_driven_run(terms, given, inputs)
  require terms.size == 2 * (given.weights.size + input.weights.size), inputs.size == terms.size
  require every i in 0..inputs.size { inputs[i] == reduced(input.term(i), prime) }
  require every meant: Series {
    if meant.is_settled_by(terms, prime) { meant.is_given_by(model) }
  }

  claim is_driven(model, given, input)

  (long, order) = (combined(terms, given, input), given.weights.size)
  combined_begins(terms, given, input, inputs)
  prove Series.stepped(long).is_given_by(model)
  prove every at: Unlimited { at.value < 0 or is_driven_at(model, given, input, at) } by {
    n = at.value
    if n >= order {
      cut = Cutoff { size: max(n + 1, terms.size), modulus: prime }
      (x, sum) = (cut.terms(model), model.weigh(given.weights, n - 1, order))
      quotients.equal_terms_are_cut_alike(cut, model, long)
      combined_leaves_input(cut, terms, given, input, inputs)
      quotients.column_of_rule(given.weights, x, n, order)
      quotients.weighing_is_column(cut, model, given.weights, n - 1, order)
      sums.congruent_sums(
        coefficient(rule_of(given.weights), x, n),
        input.term(n),
        coefficient(given.weights, x, n - 1),
        sum,
        1,
        prime,
      )
    }
  }
}
