import big { Nat }
import recurrent { BigModulo, Field, Fractions, Modulo, Sequence, SizeMismatch }
import ./examples { exact, fibonacci, loan }
import ./plain { Recipe, expect_shortest }

test "an input that follows the same rule makes the order grow" {
  sequence = Sequence.from_ints_with_input([2], [0], exact([2], [1]))
  expect "{sequence.terms(5)} {sequence.weights()}" == "[0, 2, 8, 24, 64] [4, -4]"
}

test "a loan is paid off, unless the payments only cover its interest" {
  expect "{loan(100).terms(3)}" == "[1000, 910, 8191/10]" and loan(100).order() == 2
  expect loan(10) == exact([1], [1000]) and loan(10).order() == 1
}

test "the input's earlier terms aren't used" {
  expect Sequence.from_ints_with_input([1, 1], [0, 1], exact([0, 0], [8, 9])) == fibonacci()
}

test "a rule with an input and no weights is the input itself" {
  expect Sequence.with_input([], [], fibonacci()) == fibonacci()
  expect Sequence.with_input([], [], exact([], [])) == exact([], [])
}

test "each weight needs a first term, whatever the input" {
  input = each(fibonacci(), exact([], []))
  expect Sequence.from_ints_with_input([1, 1], [0], input) fails SizeMismatch {
    weights: 2,
    first_terms: 1,
  }

  expect Sequence.from_ints_with_input([], [0], input) fails SizeMismatch {
    weights: 0,
    first_terms: 1,
  }
}

test "weights and first terms are taken modulo the input's prime" {
  ones = Sequence.constant(Modulo(7), 1)
  expect Sequence.with_input([13], [702], ones).terms(4) == [2, 6, 2, 6]
  expect Sequence.from_ints_with_input([-1], [-5], ones) == Sequence.with_input([13], [702], ones)
}

// No result here has an order above 8, so this goes past the terms that it was fitted to.
const count = 24

fn expect_plain_input<F: Field>(field: F, rule: Recipe, input: Recipe) {
  weights = rule.columns.map(column => column.weight.number(field))
  first_terms = rule.columns.map(column => column.first_term.number(field))
  var terms = input.terms(field, count)
  for n in 0..count {
    if n < first_terms.size {
      terms[n] = first_terms[n]
      continue
    }

    for i, weight in weights {
      terms[n] = field.add(terms[n], field.mul(weight, terms[n - 1 - i]))
    }
  }

  expect_shortest(Sequence.with_input(weights, first_terms, input.sequence(field)), terms)
}

test "each later term is the weighted sum plus the input" (rule: Recipe, input: Recipe) {
  expect_plain_input(Fractions {}, rule, input)
  field = plain.any_modulo()
  expect_plain_input(field, rule, input)
  expect_plain_input(BigModulo(Nat.from_u64(field.prime)), rule, input)
}
