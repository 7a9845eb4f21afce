import big
import recurrent { Field, Fractions, Modulo, Position, Sequence, Step }
import ./examples { constant, exact, fibonacci }
import ./plain { Recipe, expect_shortest }

type NearStart = Int where 0 <= it <= 20

// This has both the steps that are stepped through and those that are jumped over.
type ShortStep = Int where 1 <= it <= 12

fn expect_plain_selection<F: Field>(field: F, recipe: Recipe, step: ShortStep, start: NearStart) {
  sequence = recipe.sequence(field)
  terms = recipe.terms(field, start + 12 * step)
  expect_shortest(sequence.skip(start), terms[start..start + 12])
  expect_shortest(sequence.thin(step, start), List.filled_by(12, n => terms[start + n * step]))
}

test "skipping and thinning fractions" (recipe: Recipe, step: ShortStep, start: NearStart) {
  expect_plain_selection(Fractions {}, recipe, step, start)
}

test "skipping and thinning remainders" (recipe: Recipe, step: ShortStep, start: NearStart) {
  expect_plain_selection(plain.any_modulo(), recipe, step, start)
}

test "any step and start select the terms that jumping finds" (
  recipe: Recipe,
  step: Step,
  start: Position,
) {
  sequence = recipe.sequence(plain.any_modulo())
  terms = List.filled_by(12, n => {
    sequence.distant_term(big.Integer.from_int(step).mul_int(n).add_int(start).magnitude)
  })

  expect_shortest(sequence.thin(step, start), terms)
}

test "a long recurrence is thinned over several strides" {
  field = Modulo(1_000_000_007)
  weights = List.filled_by(30, i => u64(i * i + 1))
  first_terms = List.filled_by(30, i => u64(7 * i + 3))
  step = each(2, 16, 17, 45)
  terms = plain.step(field, weights, first_terms, 70 * step)
  thinned = Sequence.new(field, weights, first_terms).thin(step)
  expect_shortest(thinned, List.filled_by(70, n => terms[n * step]))
}

test "every third Fibonacci number has its own recurrence" {
  expect fibonacci().thin(3) == exact([4, 1], [0, 2])
  expect fibonacci().thin(3, start: 1) == exact([4, 1], [1, 3])
}

test "thinning can shorten a recurrence" {
  turns = exact([0, 0, 1], [4, 0, 6])
  expect turns.thin(3) == exact([1], [4]) and turns.thin(3, start: 1).order() == 0
}

test "skipping the terms that break the rule shortens the recurrence" {
  late = exact([2, 0, 0], [9, 9, 1])
  expect List.filled_by(4, count => late.skip(count).order()) == [3, 2, 1, 1]
  expect exact([0], [5]).skip(Int.max_value()).order() == 0
}

test "Cassini's identity holds" {
  f = fibonacci()
  expect f.mul(f.skip(2)).sub(f.skip(1).mul(f.skip(1))) == exact([-1], [-1])
}

test "the Fibonacci numbers add up to one less than a later one" {
  expect fibonacci().running_totals() == fibonacci().skip(2).sub(constant(1))
}
