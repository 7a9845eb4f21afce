import big { Nat }
import recurrent {
  DifferentFields, Fraction, Fractions, Modulo, NotPrime, Sequence, SizeMismatch, ZeroDenominator,
}
import ./examples { exact, fibonacci, lucas }
import ./plain { Recipe }

test "the first weight goes with the latest term" {
  pell = exact([2, 1], [0, 1])
  expect "{pell.terms(7)}" == "[0, 1, 2, 5, 12, 29, 70]"
  expect "{pell.terms(1)}" == "[0]" and pell.terms(0).is_empty()
}

test "weights and terms can be fractions" {
  half = Fraction(1, 2)
  means = Sequence.new(Fractions {}, [half, half], [Fraction(0, 1), Fraction(1, 1)])
  expect "{means.terms(6)}" == "[0, 1, 1/2, 3/4, 5/8, 11/16]"
}

test "a recurrence that's longer than it needs to be is shortened" {
  expect exact([2, 0, -1], [0, 1, 1]) == fibonacci()
  expect "{exact([5, -6], [1, 2])}" == "weights [2] and first terms [1], over fractions"
}

test "a sequence of zeros has no weights" {
  expect exact([1, 1], [0, 0]) == exact([], [])
  expect exact([], []).order() == 0 and "{exact([], []).terms(2)}" == "[0, 0]"
}

test "a first term that doesn't follow the rule keeps its zero weight" {
  expect "{exact([2, 0], [7, 1]).terms(5)}" == "[7, 1, 2, 4, 8]"
  expect exact([2, 0], [7, 1]).order() == 2 and exact([2, 0], [1, 2]).order() == 1
}

test "a recurrence can be shorter modulo a prime" {
  shorter = Sequence.from_ints(Modulo(5), [1, 1], [2, 1])
  expect "{shorter}" == "weights [3] and first terms [2], over remainders modulo 5"
}

test "numbers are taken modulo the prime" {
  expect Sequence.new(Modulo(7), [13, 8], [700, 15])
    == Sequence.from_ints(Modulo(7), [-1, 1], [0, -6])
}

test "each weight needs a first term" {
  expect exact([1, 1], [1]) fails SizeMismatch { weights: 2, first_terms: 1 }
  expect exact([], [1]) fails SizeMismatch { weights: 0, first_terms: 1 }
}

test "a sequence of fractions keeps its terms, by the shortest recurrence" (recipe: Recipe) {
  plain.expect_shortest(recipe.sequence(Fractions {}), recipe.terms(Fractions {}, 16))
}

test "a sequence of remainders keeps its terms, by the shortest recurrence" (recipe: Recipe) {
  field = plain.any_modulo()
  plain.expect_shortest(recipe.sequence(field), recipe.terms(field, 16))
}

test "each failure of making or mixing sequences says what was wrong" {
  expect "{SizeMismatch { weights: 1, first_terms: 2 }}"
    == "a recurrence with 1 weight needs as many first terms, and not 2"
  expect "{NotPrime { modulus: Nat.from_u64(8) }}" == "the modulus 8 isn't prime"
  expect "{ZeroDenominator {}}" == "a fraction's denominator can't be zero"
  expect "{DifferentFields { left: "this", right: "that" }}" == "can't mix this with that"
}

test "a fraction of two distant Fibonacci numbers is canceled" {
  (f, l) = (fibonacci(), lucas().term(100_000).numerator)
  ratio = Fraction.from_integers(f.term(200_000).numerator, f.term(300_000).numerator)
  expect ratio.numerator == l and ratio.denominator == l.mul(l).sub_int(1).magnitude
}
