import recurrent { DifferentFields, Field, Fraction, Fractions, Modulo, Sequence }
import ./drawn { Front }
import ./examples { constant, discount, exact, fibonacci, loan, lucas, zeros }
import ./plain { Ratio, Recipe, expect_shortest }

// No result here has an order above 16, so this goes past the terms that it was fitted to.
const count = 40

fn expect_plain_termwise<F: Field>(field: F, a: Recipe, b: Recipe) {
  (left, right) = (a.sequence(field), b.sequence(field))
  (ours, theirs) = (a.terms(field, count), b.terms(field, count))
  expect_shortest(left.add(right), List.filled_by(count, n => field.add(ours[n], theirs[n])))
  expect_shortest(left.sub(right), List.filled_by(count, n => field.sub(ours[n], theirs[n])))
  expect_shortest(left.mul(right), List.filled_by(count, n => field.mul(ours[n], theirs[n])))
}

test "sums, differences and products of fractions are termwise" (a: Recipe, b: Recipe) {
  expect_plain_termwise(Fractions {}, a, b)
}

test "sums, differences and products of remainders are termwise" (a: Recipe, b: Recipe) {
  expect_plain_termwise(plain.any_modulo(), a, b)
}

fn expect_plain_totals<F: Field>(field: F, recipe: Recipe) {
  var totals = List<F.Element>(), total = field.from_int(0)
  for term in recipe.terms(field, 16) {
    total = field.add(total, term)
    totals.push(total)
  }

  expect_shortest(recipe.sequence(field).running_totals(), totals)
}

test "running totals add up the stepped terms" (recipe: Recipe) {
  expect_plain_totals(Fractions {}, recipe)
  expect_plain_totals(plain.any_modulo(), recipe)
}

fn expect_plain_multiples<F: Field>(field: F, recipe: Recipe, ratio: Ratio) {
  factor = ratio.number(field)
  multiples = recipe.terms(field, 16).map(term => field.mul(factor, term))
  expect_shortest(recipe.sequence(field).scale(factor), multiples)
  expect_shortest(Sequence.constant(field, factor), List.filled(16, factor))
}

test "multiples and constants have the terms of their definitions" (recipe: Recipe, ratio: Ratio) {
  expect_plain_multiples(Fractions {}, recipe, ratio)
  expect_plain_multiples(plain.any_modulo(), recipe, ratio)
}

test "a constant is taken modulo the prime" {
  expect Sequence.constant(Modulo(7), 9).terms(2) == [2, 2]
  expect Sequence.constant(Modulo(7), 14).order() == 0
}

test "the sum of the first cubes is the square of the sum of the first numbers" {
  n = exact([2, -1], [0, 1])
  triangles = n.running_totals()
  expect n.mul(n).mul(n).running_totals() == triangles.mul(triangles)
}

test "5 F(n)^2 is L(n)^2 - 4 (-1)^n" {
  five_squares = fibonacci().mul(fibonacci()).scale(Fraction(5, 1))
  expect five_squares == lucas().mul(lucas()).sub(exact([-1], [4]))
}

test "a product of sequences that take turns at zero is zero" {
  expect exact([0, 1], [1, 0]).mul(exact([0, 1], [0, 1])).order() == 0
}

test "sequences modulo different primes can't be combined" {
  a = Sequence.from_ints(Modulo(5), [1], [1])
  b = Sequence.from_ints(Modulo(7), [], [])
  expect a.add(b) fails DifferentFields { .. }
  expect a.sub(b) fails DifferentFields { .. }
  expect a.mul(b) fails DifferentFields { .. }
}

test "Cassini's identity holds" {
  f = fibonacci()
  expect f.mul(f.skip(2)).sub(f.skip(1).mul(f.skip(1))) == exact([-1], [-1])
}

test "the Fibonacci numbers add up to one less than a later one" {
  expect fibonacci().running_totals() == fibonacci().skip(2).sub(constant(1))
}

fn expect_termwise_product<F: Field>(a: Sequence<F>, b: Sequence<F>) {
  (product, ours, theirs) = (a.mul(b), a.terms(90), b.terms(90))
  expect product.terms(90) == List.filled_by(90, n => a.field().mul(ours[n], theirs[n]))

  // Adding nothing fits it again, which would shorten it if anything could.
  expect product == product.add(Sequence.from_ints(a.field(), [], []))
}

test "whatever is in front, a product is termwise and has its shortest recurrence" (
  a: Recipe,
  our_front: Front,
  b: Recipe,
  their_front: Front,
) {
  (field, modulo) = (Fractions {}, Modulo(1_000_000_007))
  expect_termwise_product(
    our_front.before(a.sequence(field)),
    their_front.before(b.sequence(field)),
  )
  expect_termwise_product(
    our_front.before(a.sequence(modulo)),
    their_front.before(b.sequence(modulo)),
  )
}

test "a loan times a discount, both ten years off" {
  late_loan = loan().prepend(zeros(120))
  worth = late_loan.mul(discount().prepend(zeros(120)))
  expect worth.order() == 122 and "{worth.terms(122)[119..]}" == "[0, 1000, 182000/201]"
  expect worth == loan().mul(discount()).prepend(zeros(120))

  sooner = late_loan.mul(discount().prepend(zeros(90)))
  expect sooner.order() == 122 and sooner.term(120) == discount().term(30).mul(Fraction(1000, 1))
}

test "the square of Fibonacci numbers that start a year late" {
  late = fibonacci().prepend(zeros(365))
  square = late.mul(late)
  expect square.order() == 368 and square.term(375) == Fraction(3025, 1)
}

test "a product is shorter if its early terms follow its rule after all" {
  (two, half) = (Fraction(2, 1), Fraction(1, 2))
  doubled = constant(1).prepend(List.filled(20, two))
  halved = constant(1).prepend(List.filled(20, half))
  expect_shortest(doubled.mul(halved), List.filled(50, Fraction(1, 1)))
}
