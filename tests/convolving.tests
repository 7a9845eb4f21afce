import big { Nat }
import recurrent {
  BigModulo, DifferentFields, DivisionByZero, Field, Fraction, Fractions, Modulo, NegativePosition,
  Sequence,
}
import ./examples { constant, exact, fibonacci, lucas, quotient, ways_to_make_change }
import ./plain { Recipe, expect_shortest }

test "the ways to make change from eight coins" {
  ways = ways_to_make_change(Fractions {})
  expect ways.order() == 388 and "{ways.term(200)}" == "73682"
  expect "{ways.term(1_000_000)}" == "99341140660285639188927260001"
  expect ways_to_make_change(Modulo(1_000_000_007)).term(1_000_000_000_000_000_000) == 787_365_748
}

test "the Fibonacci numbers convolved with themselves" {
  twice = fibonacci().convolve(fibonacci())
  expect "{twice.terms(8)} {twice.weights()}" == "[0, 0, 1, 2, 5, 10, 20, 38] [2, 1, -2, -1]"
}

test "convolving with ones gives running totals" {
  expect fibonacci().convolve(constant(1)) == fibonacci().running_totals()
  expect "{exact([0, 0], [1, -1]).convolve(constant(1))}"
    == "weights [0] and first terms [1], over fractions"
}

test "sequences modulo different primes can't be convolved, or that undone" {
  a = Sequence.from_ints(Modulo(5), [1], [1])
  b = Sequence.from_ints(Modulo(7), [1], [each(0, 1)])
  expect a.convolve(b) fails DifferentFields { .. }
  expect a.deconvolve(b) fails DifferentFields { .. }
}

test "the chance that the total of a die's throws is ever n" {
  unit = exact([0], [1])
  die = quotient([0, 1, 1, 1, 1, 1, 1], [6])
  chance = unit.deconvolve(unit.sub(die))
  expect "{chance.terms(3)} {chance.term(6)}" == "[1, 1/6, 7/36] 16807/46656"
  expect chance.weights() == List.filled(6, Fraction(1, 6))
}

test "undoing a convolution gives the one answer" {
  halving = fibonacci().deconvolve(lucas())
  expect "{halving.terms(4)} {halving.weights()}" == "[0, 1/2, 1/4, 1/8] [1/2, 0]"
  expect fibonacci().deconvolve(exact([0, 0], [0, 1])) == exact([1, 1], [1, 1])
  expect constant(0).deconvolve(fibonacci()) == constant(0)
}

test "undoing a convolution fails if there's no answer, or more than one" {
  expect lucas().deconvolve(fibonacci()) fails NegativePosition { position: -1 }
  expect lucas().deconvolve(constant(0)) fails DivisionByZero {}
  expect constant(0).deconvolve(constant(0)) fails DivisionByZero {}
}

// No result here has an order above 8, so this goes past the terms that it was fitted to.
const count = 24

fn expect_plain_convolution<F: Field>(field: F, a: Recipe, b: Recipe) {
  (left, right) = (a.sequence(field), b.sequence(field))
  convolution = left.convolve(right)
  expect_shortest(
    convolution,
    plain.convolve(field, a.terms(field, count), b.terms(field, count), count),
  )
  if right.order() > 0 { expect convolution.deconvolve(right) == left }
}

test "a convolution has the terms of its definition, and can be undone" (a: Recipe, b: Recipe) {
  expect_plain_convolution(Fractions {}, a, b)
  field = plain.any_modulo()
  expect_plain_convolution(field, a, b)
  expect_plain_convolution(BigModulo(Nat.from_u64(field.prime)), a, b)
}

fn expect_plain_undoing<F: Field>(field: F, a: Recipe, b: Recipe) {
  (left, right) = (a.sequence(field), b.sequence(field))
  (ours, theirs) = (a.terms(field, count), b.terms(field, count))
  their_start = plain.start(field, theirs) else {
    expect left.deconvolve(right) fails DivisionByZero {}
    return
  }

  if plain.start(field, ours) is some(our_start) and our_start < their_start {
    expect left.deconvolve(right) fails NegativePosition { position: our_start - their_start }
    return
  }

  answer = left.deconvolve(right)
  expect plain.convolve(field, answer.terms(count), theirs, count) == ours
  expect answer.order() == plain.least_order(field, answer.terms(count))
  expect answer.convolve(right) == left
}

test "undoing a convolution fails just when it should, and otherwise convolves back" (
  a: Recipe,
  b: Recipe,
) {
  expect_plain_undoing(Fractions {}, a, b)
  expect_plain_undoing(plain.any_modulo(), a, b)
}
