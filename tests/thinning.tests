import big { Nat }
import recurrent { Field, Fraction, Fractions, Modulo, Position, Sequence, Step }
import ./drawn { Days, Few, Schedule }
import ./examples { constant, cycle, daily_loan, exact, fibonacci, growing, zeros }
import ./plain { Ratio, Recipe, expect_shortest }

type NearStart = Int where 0 <= it <= 20

// This has both the steps that are stepped through and those that are jumped over.
type ShortStep = Int where 1 <= it <= 12

fn expect_plain_selection<F: Field>(field: F, recipe: Recipe, step: ShortStep, start: NearStart) {
  sequence = recipe.sequence(field)
  terms = recipe.terms(field, start + 12 * step)
  expect_shortest(sequence.thin(step, start), List.filled_by(12, n => terms[start + n * step]))
}

test "thinning fractions selects the stepped terms" (
  recipe: Recipe,
  step: ShortStep,
  start: NearStart,
) {
  expect_plain_selection(Fractions {}, recipe, step, start)
}

test "thinning remainders selects the stepped terms" (
  recipe: Recipe,
  step: ShortStep,
  start: NearStart,
) {
  expect_plain_selection(plain.any_modulo(), recipe, step, start)
}

test "any step and start select the terms that jumping finds" (
  recipe: Recipe,
  step: Step,
  start: Position,
) {
  sequence = recipe.sequence(plain.any_modulo())
  terms = List.filled_by(12, n => {
    sequence.distant_term(big.Integer.from_int(step).mul_int(n).add_int(start).magnitude)
  })

  expect_shortest(sequence.thin(step, start), terms)
}

test "a long recurrence is thinned over several strides" {
  field = Modulo(1_000_000_007)
  weights = List.filled_by(30, i => u64(i * i + 1))
  first_terms = List.filled_by(30, i => u64(7 * i + 3))
  step = each(2, 16, 17, 45)
  terms = plain.stepped_terms(field, weights, first_terms, 70 * step)
  thinned = Sequence.new(field, weights, first_terms).thin(step)
  expect_shortest(thinned, List.filled_by(70, n => terms[n * step]))
}

test "every third Fibonacci number has its own recurrence" {
  expect fibonacci().thin(3) == exact([4, 1], [0, 2])
  expect fibonacci().thin(3, start: 1) == exact([4, 1], [1, 3])
}

test "thinning can shorten a recurrence" {
  turns = exact([0, 0, 1], [4, 0, 6])
  expect turns.thin(3) == exact([1], [4]) and turns.thin(3, start: 1).order() == 0
}

test "a short selection from any schedule of payments has the stepped terms" (
  schedule: Schedule,
  blocks: Few,
  start: Days,
) {
  (sequence, step, count) = (schedule.balances(), schedule.days * blocks, schedule.settling_count())
  terms = sequence.terms(start + step * count)
  expect_shortest(sequence.thin(step, start), List.filled_by(count, n => terms[start + step * n]))
}

test "the yearly balances of a loan with daily interest" {
  yearly = daily_loan(365).thin(365)
  (one, rate) = (Fraction(1, 1), Fraction(7301, 7300))
  year = growing(1, rate).term(365)
  second = year.mul(Fraction(10_000, 1)).sub(rate.mul(Fraction(100, 1)))
  expect yearly.weights() == [year.add(one), year.neg()]
  expect yearly.terms(2) == [Fraction(10_000, 1), second]
}

test "thinning a daily loan by 30 or 73 days gives a shorter recurrence for those balances" {
  (daily, (step, order)) = (daily_loan(365), each((30, 74), (73, 6)))
  thinned = daily.thin(step)
  expect thinned.order() == order and thinned.term(13) == daily.terms(13 * step + 1)[13 * step]
}

fn expect_plain_thinning(sequence: Sequence<Fractions>, step: Size, start: Size) {
  (field, order) = (Fractions {}, sequence.order())
  count = 2 * order + 2
  terms =
    plain.stepped_terms(field, sequence.weights(), sequence.terms(order), start + step * count)
  expect_shortest(sequence.thin(step, start), List.filled_by(count, n => terms[start + step * n]))
}

type Pattern = List<Ratio?> where 1 <= it.size <= 4
type PatternStep = Int where 1 <= it <= 8

// Zeros in the pattern let a selection miss some of the roots, and terms in front lengthen the top.
test "thinning is right where roots merge, repeat or are missed" (
  pattern: Pattern,
  rate: Ratio,
  other: Recipe,
  front: Pattern,
  step: PatternStep,
  start: PatternStep,
) {
  field = Fractions {}
  weights = zeros(pattern.size - 1) + [rate.number(field)]
  turns = Sequence.new(field, weights, plain.Polynomial { coefficients: pattern }.numbers(field))
  sum = turns.add(other.sequence(field))
  expect_plain_thinning(
    sum.prepend(plain.Polynomial { coefficients: front }.numbers(field)),
    step,
    start - 1,
  )
}

// Modulo the first prime that's tried, the last rate is 0, has no remainder or merges with 2.
test "an unlucky prime doesn't change a selection" {
  prime = Fraction.from_integer(Nat.from_u64(18_446_744_073_709_551_557).to_integer())
  inverse = prime.inverse() else panic("it isn't zero")
  rate = each(prime, inverse, prime.add(Fraction(2, 1)), prime.sub(Fraction(2, 1)))
  sum = exact([0, 1], [1, 5]).add(growing(1, Fraction(2, 1))).add(growing(1, rate))
  expect_plain_thinning(sum, each(2, 3, 20), 0)
}

test "a huge step is quick if the terms that it selects don't grow" {
  far = 1_000_000_000_000_000_000
  fourths = cycle(Fractions {}, 4)
  expect fourths.thin(far + 1) == fourths
  expect fourths.mul(growing(1, Fraction(2, 1))).add(constant(1)).thin(100_000, start: 1)
    == constant(1)
}

fn stored(sequence: Sequence<Fractions>) -> Text {
  "{sequence.weights()} {sequence.terms(sequence.order())}"
}

test "thinning a sequence that dies out keeps a zero weight for each term that's left" {
  dying = exact(List.filled(8, 0), [1, 2, 3, 4, 5, 6, 7, 8])
  expect stored(dying.thin(3)) == "[0, 0, 0] [1, 4, 7]"
  expect stored(dying.thin(3, start: 2)) == "[0, 0] [3, 6]"
  expect dying.thin(3, start: 8).order() == 0
}

test "thinning keeps a zero weight for each term in front that it selects" {
  late = exact([1, 1, 1, 1], [0, 0, 0, 1]).prepend(List.filled(3, Fraction(7, 1)))
  expect stored(late.thin(2)) == "[3, 3, -1, -1, 0, 0] [7, 7, 0, 1, 2, 8]"
  expect stored(late.thin(2, start: 4)) == "[3, 3, -1, -1] [0, 1, 2, 8]"
}
