import big { Integer, Nat }
import recurrent {
  BigModulo, DivisionByZero, Field, Fraction, Fractions, Modulo, NegativePosition, Ring, Sequence,
}
import ./examples { exact, fibonacci, quotient }
import ./plain { Polynomial, Recipe }

test "a generating function's common factors cancel" {
  expect quotient([0, 2, 2], [2, 0, -4, -2]) == fibonacci()
  expect "{quotient([1, 1], [1, 0, 1]).terms(6)}" == "[1, 1, -1, -1, 1, 1]"
  expect quotient([1, 1], [1, 0, 1]).order() == 2
  expect Sequence.from_generating_ints(Modulo(2), [1, 1], [1, 0, 1]).order() == 1
}

test "a generating function's powers of x cancel" {
  sequence = quotient([0, 0, 3], [0, 2, 0])
  expect "{sequence.terms(4)} {sequence.weights()}" == "[0, 3/2, 0, 0] [0, 0]"
  expect quotient([], [0, 1]) == exact([], [])
  expect quotient([0], [0, 0, 0, 1]) == exact([], [])
}

test "a quotient can't start before position 0, or divide by zero" {
  expect quotient([1], [0, 1]) fails NegativePosition { position: -1 }
  expect quotient([0, 1, 1], [0, 0, 0, 1]) fails NegativePosition { position: -2 }
  expect quotient([], []) fails DivisionByZero {}
  expect quotient([1], [0, 0]) fails DivisionByZero {}
}

test "each failure of dividing says what was wrong" {
  expect "{DivisionByZero {}}" == "can't divide by a polynomial or a sequence that's all zeros"
  expect "{NegativePosition { position: -2 }}"
    == "the quotient needs a term at the negative position -2, but sequences start at 0"
}

test "a coefficient that's a multiple of the prime counts as zero, given as an Int" {
  field = Modulo(5)
  expect Sequence.from_generating_ints(field, [5, 1], [10, 3]).terms(3) == [2, 0, 0]
  expect Sequence.from_generating_ints(field, [1], [5, 1]) fails NegativePosition { .. }
  expect Sequence.from_generating_ints(field, [1], [5, -10]) fails DivisionByZero {}
}

test "a coefficient that's a multiple of the prime counts as zero, given as a field's own number" {
  small = Modulo(5)
  expect Sequence.from_generating_function(small, [5, 6, 15], [10, 8, 5]).terms(3) == [2, 0, 0]
  expect Sequence.from_generating_function(small, [1], [5, 1]) fails NegativePosition { .. }
  expect Sequence.from_generating_function(small, [1], [5, 10]) fails DivisionByZero {}

  large = BigModulo(Nat.from_u64(5))
  numbers = [-5, 1, 10, -2].map(n => Integer.from_int(n))
  sequence = Sequence.from_generating_function(large, numbers[..2], numbers[2..])
  expect "{sequence.terms(3)}" == "[2, 0, 0]"
  expect Sequence.from_generating_function(large, numbers[1..], numbers) fails NegativePosition {
    ..,
  }

  expect Sequence.from_generating_function(large, numbers, numbers[..1]) fails DivisionByZero {}
}

test "coefficients can be fractions" {
  halving = Sequence.from_generating_function(
    Fractions {},
    [Fraction(1, 3)],
    [Fraction(2, 3), Fraction(-1, 3)],
  )
  expect "{halving.terms(3)}" == "[1/2, 1/4, 1/8]"
}

test "long runs of zeros that cancel or mean nothing don't add to the order" {
  run = List.filled(20_000, 0)
  expect quotient(run + [0, 1] + run, run + [1, -1, -1] + run) == fibonacci()
}

// No quotient here has an order above 6, so this goes past the terms that it was fitted to.
const count = 24

fn expect_plain_quotient<F: Field>(field: F, given_top: Polynomial, given_bottom: Polynomial) {
  (top, bottom) = (given_top.numbers(field), given_bottom.numbers(field))
  bottom_start = plain.start(field, bottom) else {
    expect Sequence.from_generating_function(field, top, bottom) fails DivisionByZero {}
    return
  }

  if plain.start(field, top) is some(top_start) and top_start < bottom_start {
    expect Sequence.from_generating_function(field, top, bottom) fails NegativePosition { .. }
    return
  }

  sequence = Sequence.from_generating_function(field, top, bottom)
  terms = sequence.terms(count)
  expect plain.convolve(field, terms, bottom, count)
    == top + List.filled(count - top.size, field.from_int(0))
  expect sequence.order() == plain.least_order(field, terms)
}

test "a quotient times its bottom is its top" (top: Polynomial, bottom: Polynomial) {
  expect_plain_quotient(Fractions {}, top, bottom)
  expect_plain_quotient(plain.any_modulo(), top, bottom)
}

fn read_back<F: Field>(sequence: Sequence<F>) -> Text {
  function = sequence.generating_function()
  "{function.top} over {function.bottom}"
}

test "a generating function reads back in its lowest terms" {
  expect read_back(quotient([0, 2, 2], [2, 0, -4, -2])) == "[0, 1] over [1, -1, -1]"
  expect read_back(exact([2, 0], [7, 1])) == "[7, -13] over [1, -2]"
  expect read_back(quotient([0, 0, 3], [0, 2, 0])) == "[0, 3/2] over [1]"
  expect read_back(quotient([], [0, 1])) == "[] over [1]"
  expect read_back(Sequence.from_generating_ints(Modulo(2), [1, 1], [1, 0, 1])) == "[1] over [1, 1]"
}

test "equal sequences have equal generating functions" {
  expect exact([2, 0, -1], [0, 1, 1]).generating_function() == fibonacci().generating_function()
  expect fibonacci().skip(1).generating_function() != fibonacci().generating_function()
}

// Euclid's algorithm, one highest power at a time. The polynomials have no zeros at their ends.
fn have_common_factor<F: Field>(field: F, top: [F.Element], bottom: [F.Element]) -> Bool {
  var a = copy top, b = copy bottom
  while b.last() is some(highest) {
    if a.size < b.size {
      swap(edit a, edit b)
      continue
    }

    factor = field.mul(a[a.size - 1], field.inverse(highest) else panic("no zero is at the end"))
    gap = a.size - b.size
    for i, number in b {
      a[gap + i] = field.sub(a[gap + i], field.mul(factor, number))
    }

    while a.last() == field.from_int(0) { _ = a.pop() }
  }

  a.size > 1
}

test "the test for a common factor finds one" {
  expect have_common_factor(Modulo(2), [1, 1], [1, 0, 1])
  expect not have_common_factor(Modulo(3), [1, 1], [1, 0, 1])
}

fn expect_lowest_terms<F: Field>(field: F, recipe: Recipe) {
  sequence = recipe.sequence(field)
  function = sequence.generating_function()
  (top, bottom, zero) = (function.top, function.bottom, field.from_int(0))
  expect bottom[0] == field.from_int(1) and top.last() != zero and bottom.last() != zero
  expect not have_common_factor(field, top, bottom)
  expect plain.convolve(field, recipe.terms(field, count), bottom, count)
    == top + List.filled(count - top.size, zero)
  expect Sequence.from_generating_function(field, top, bottom) == sequence
}

test "any sequence's generating function is in lowest terms, and gives it back" (recipe: Recipe) {
  expect_lowest_terms(Fractions {}, recipe)
  field = plain.any_modulo()
  expect_lowest_terms(field, recipe)
  expect_lowest_terms(BigModulo(Nat.from_u64(field.prime)), recipe)
}
