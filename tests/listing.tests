// Listing terms that have long denominators.
import recurrent { Fraction, Fractions }
import ./examples { growing }
import ./plain { Recipe }

test "long terms are what plain stepping gives, with any terms in front" (
  a: Recipe,
  front: Recipe,
) {
  field = Fractions {}
  (all, early) = (a.terms(field, 700), front.terms(field, front.columns.size))
  expect a.sequence(field).terms(700) == all
  (later, expected) = (a.sequence(field).skip(660).prepend(early), early + all[660..])
  for count in [3, 9, 40] { expect later.terms(count) == expected[..count] }
  for position in 0..40 by 3 { expect later.term(position) == expected[position] }
}

test "a term is in lowest terms even if most of a long denominator cancels" {
  (up, down) = (growing(1, Fraction(11, 10)), growing(1, Fraction(-11, 10)))
  other = growing(1, each(Fraction(0, 1), Fraction(1, 1), Fraction(3, 1), Fraction(3, 5)))
  for n, term in up.add(down).add(other).terms(400) {
    expect term == up.term(n).add(down.term(n)).add(other.term(n))
  }
}

test "the sum of two accounts lists in lowest terms" {
  sum = growing(1, Fraction(101, 100)).add(growing(1, Fraction(21, 20)))
  expect "{sum.terms(3)}" == "[2, 103/50, 10613/5000]"
}
