import recurrent { Field, Fraction, Fractions }
import runtime
import sim
import tasks
import ./examples { constant, exact, fibonacci, growing, halving, loan }
import ./plain { Recipe, expect_shortest }

type NearStart = Int where 0 <= it <= 20

fn expect_plain_skip<F: Field>(field: F, recipe: Recipe, count: NearStart) {
  expect_shortest(recipe.sequence(field).skip(count), recipe.terms(field, count + 12)[count..])
}

test "skipping fractions leaves the later terms" (recipe: Recipe, count: NearStart) {
  expect_plain_skip(Fractions {}, recipe, count)
}

test "skipping remainders leaves the later terms" (recipe: Recipe, count: NearStart) {
  expect_plain_skip(plain.any_modulo(), recipe, count)
}

test "skipping the terms that break the rule shortens the recurrence" {
  late = exact([2, 0, 0], [9, 9, 1])
  expect List.filled_by(4, count => late.skip(count).order()) == [3, 2, 1, 1]
  expect exact([0], [5]).skip(Int.max_value()).order() == 0
}

test "after a long skip, answers still get shorter when they can" {
  (sequence, count) = each((fibonacci(), 100_000), (loan(), 10_000))
  later = sequence.skip(count)
  expect later.prepend([sequence.term(count - 1)]) == sequence.skip(count - 1)
  expect later.prepend([Fraction(1, 1)]).weights() == sequence.weights() + [Fraction(0, 1)]
  expect later.scale(Fraction(2, 1)) == sequence.scale(Fraction(2, 1)).skip(count)
  expect later.add(constant(1)) == sequence.add(constant(1)).skip(count)
  expect later.scale(Fraction(0, 1)) == exact([], []) and later.sub(later) == exact([], [])

  totals = later.running_totals()
  expect totals.order() == 3 and totals.skip(1).sub(totals) == later.skip(1)
}

test "a skip past 2^56 panics at once if a weight isn't whole" {
  sim.allow_panics(1)
  halves = halving(1)
  expect tasks.isolated(() => halves.skip((1 << 56) + 1)) fails tasks.StopReport {
    reason: :panic,
    ..,
  }

  expect runtime.last_stop() is some(stop) and "{stop.message}".contains("wouldn't fit in memory")
}

test "the terms after a long skip are those that jumping finds" {
  sequence = each(growing(1000, Fraction(101, 100)), loan())
  (later, jumped) = (sequence.skip(20_000), List.filled_by(10, n => sequence.term(20_000 + n)))
  expect later.terms(10) == jumped and later.term(1) == jumped[1]
}
