import big { Nat }
import recurrent { BigModulo, Field, Fraction, Fractions, Modulo, Sequence }
import ./examples { exact, fibonacci }
import ./plain { Polynomial, Recipe, expect_shortest }

fn wholes(numbers: [Int]) -> List<Fraction> { numbers.map(n => Fraction.from_int(n)) }

test "terms in front that don't follow the rule each add a zero weight" {
  longer = fibonacci().prepend(wholes([5, 0]))
  expect "{longer.terms(6)} {longer.weights()}" == "[5, 0, 0, 1, 1, 2] [1, 1, 0, 0]"
  expect longer.skip(2) == fibonacci()
}

test "terms in front that follow the rule add no weight" {
  longer = fibonacci().prepend(wholes([-1, 1]))
  expect "{longer.weights()}" == "[1, 1]" and longer.skip(2) == fibonacci()
  expect exact([], []).prepend(wholes([0, 0, 0])).order() == 0
}

test "putting no terms in front changes nothing" { expect fibonacci().prepend([]) == fibonacci() }

test "terms in front are taken modulo the prime" {
  ones = Sequence.constant(Modulo(7), 1)
  expect ones.prepend([8, 15]) == ones
  expect ones.prepend([14, 9]).terms(4) == [0, 2, 1, 1]
}

fn expect_plain_prepending<F: Field>(field: F, front: Polynomial, recipe: Recipe) {
  (terms, sequence) = (front.numbers(field), recipe.sequence(field))
  expect_shortest(sequence.prepend(terms), terms + recipe.terms(field, 20))
  expect sequence.prepend(terms).skip(terms.size) == sequence
}

test "terms in front are followed by the whole sequence" (front: Polynomial, recipe: Recipe) {
  expect_plain_prepending(Fractions {}, front, recipe)
  field = plain.any_modulo()
  expect_plain_prepending(field, front, recipe)
  expect_plain_prepending(BigModulo(Nat.from_u64(field.prime)), front, recipe)
}
