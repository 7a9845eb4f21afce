import big { Integer, Nat }
import recurrent {
  BigModulo, DivisionByZero, Field, Fraction, Fractions, Modulo, NegativePosition, Sequence,
}
import ./plain { Polynomial, exact, fibonacci, quotient }

test "common factors cancel" {
  expect quotient([0, 2, 2], [2, 0, -4, -2]) == fibonacci()
  expect "{quotient([1, 1], [1, 0, 1]).terms(6)}" == "[1, 1, -1, -1, 1, 1]"
  expect quotient([1, 1], [1, 0, 1]).order() == 2
  expect Sequence.from_generating_ints(Modulo(2), [1, 1], [1, 0, 1]).order() == 1
}

test "so do powers of x" {
  sequence = quotient([0, 0, 3], [0, 2, 0])
  expect "{sequence.terms(4)} {sequence.weights()}" == "[0, 3/2, 0, 0] [0, 0]"
  expect quotient([], [0, 1]) == exact([], [])
  expect quotient([0], [0, 0, 0, 1]) == exact([], [])
}

test "a quotient can't start before position 0, or divide by zero" {
  expect quotient([1], [0, 1]) fails NegativePosition { position: -1 }
  expect quotient([0, 1, 1], [0, 0, 0, 1]) fails NegativePosition { position: -2 }
  expect quotient([], []) fails DivisionByZero {}
  expect quotient([1], [0, 0]) fails DivisionByZero {}
}

test "each of those failures says what was wrong" {
  expect "{DivisionByZero {}}" == "can't divide by a polynomial or a sequence that's all zeros"
  expect "{NegativePosition { position: -2 }}"
    == "the quotient needs a term at the negative position -2, but sequences start at 0"
}

test "a multiple of the prime counts as zero" {
  field = Modulo(5)
  expect Sequence.from_generating_ints(field, [5, 1], [10, 3]).terms(3) == [2, 0, 0]
  expect Sequence.from_generating_ints(field, [1], [5, 1]) fails NegativePosition { .. }
  expect Sequence.from_generating_ints(field, [1], [5, -10]) fails DivisionByZero {}
}

test "it also does as one of the field's own numbers" {
  small = Modulo(5)
  expect Sequence.from_generating_function(small, [5, 6, 15], [10, 8, 5]).terms(3) == [2, 0, 0]
  expect Sequence.from_generating_function(small, [1], [5, 1]) fails NegativePosition { .. }
  expect Sequence.from_generating_function(small, [1], [5, 10]) fails DivisionByZero {}

  large = BigModulo(Nat.from_u64(5))
  numbers = [-5, 1, 10, -2].map(n => Integer.from_int(n))
  sequence = Sequence.from_generating_function(large, numbers[..2], numbers[2..])
  expect "{sequence.terms(3)}" == "[2, 0, 0]"
  expect Sequence.from_generating_function(large, numbers[1..], numbers) fails NegativePosition {
    ..,
  }

  expect Sequence.from_generating_function(large, numbers, numbers[..1]) fails DivisionByZero {}
}

test "coefficients can be fractions" {
  halving = Sequence.from_generating_function(
    Fractions {},
    [Fraction(1, 3)],
    [Fraction(2, 3), Fraction(-1, 3)],
  )
  expect "{halving.terms(3)}" == "[1/2, 1/4, 1/8]"
}

test "long runs of zeros that cancel or mean nothing don't add to the order" {
  zeros = List.filled(20_000, 0)
  expect quotient(zeros + [0, 1] + zeros, zeros + [1, -1, -1] + zeros) == fibonacci()
}

// No quotient here has an order above 6, so this goes past the terms that it was fitted to.
const count = 24

fn expect_plain_quotient<F: Field>(field: F, given_top: Polynomial, given_bottom: Polynomial) {
  (top, bottom) = (given_top.numbers(field), given_bottom.numbers(field))
  bottom_start = plain.start(field, bottom) else {
    expect Sequence.from_generating_function(field, top, bottom) fails DivisionByZero {}
    return
  }

  if plain.start(field, top) is some(top_start) and top_start < bottom_start {
    expect Sequence.from_generating_function(field, top, bottom) fails NegativePosition { .. }
    return
  }

  sequence = Sequence.from_generating_function(field, top, bottom)
  terms = sequence.terms(count)
  expect plain.convolve(field, terms, bottom, count)
    == top + List.filled(count - top.size, field.from_int(0))
  expect sequence.order() == plain.least_order(field, terms)
}

test "a quotient times its bottom is its top" (top: Polynomial, bottom: Polynomial) {
  expect_plain_quotient(Fractions {}, top, bottom)
  expect_plain_quotient(plain.any_modulo(), top, bottom)
}
