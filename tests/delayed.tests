// Multiplying sequences that have terms in front.
import recurrent { Field, Fraction, Fractions, Modulo, Sequence }
import ./examples { constant, discount, fibonacci, loan, zeros }
import ./plain { Ratio, Recipe, expect_shortest }
import ./work { effort }

test "delaying two sequences and then multiplying is about as quick as the other way around" {
  wait = zeros(16)
  (late_loan, late_discount) = (loan().prepend(wait), discount().prepend(wait))
  roundabout = effort(() => { _ = loan().mul(discount()).prepend(wait) })
  expect effort(() => { _ = late_loan.mul(late_discount) }) <= 5 * roundabout
}

type Delay = Int where 8 <= it <= 24

// `size` terms to go in front, which take turns at two values.
data Front { size: Delay, values: [Ratio; 2] }

fn Front.before<F: Field>(self, sequence: Sequence<F>) -> Sequence<F> {
  sequence.prepend(List.filled_by(@size, n => @values[n % 2].number(sequence.field())))
}

// Adding nothing to the product fits it again, from just as many terms as its order needs.
fn expect_quick_product<F: Field>(a: Sequence<F>, b: Sequence<F>) {
  var product = copy a
  multiplying = effort(() => { product = a.mul(b) })
  nothing = Sequence.from_ints(a.field(), [], [])
  fitting = effort(() => { _ = (a.add(nothing), b.add(nothing), product.add(nothing)) })
  expect multiplying <= 10 * fitting

  (ours, theirs) = (a.terms(90), b.terms(90))
  expect product.terms(90) == List.filled_by(90, n => a.field().mul(ours[n], theirs[n]))
  expect product == product.add(nothing)
}

test "whatever is in front, a product takes about the work of fitting it and its factors" (
  a: Recipe,
  our_front: Front,
  b: Recipe,
  their_front: Front,
) {
  (exact, modulo) = (Fractions {}, Modulo(1_000_000_007))
  expect_quick_product(our_front.before(a.sequence(exact)), their_front.before(b.sequence(exact)))
  expect_quick_product(our_front.before(a.sequence(modulo)), their_front.before(b.sequence(modulo)))
}

test "a loan times a discount, both ten years off" {
  late_loan = loan().prepend(zeros(120))
  worth = late_loan.mul(discount().prepend(zeros(120)))
  expect worth.order() == 122 and "{worth.terms(122)[119..]}" == "[0, 1000, 182000/201]"
  expect worth == loan().mul(discount()).prepend(zeros(120))

  sooner = late_loan.mul(discount().prepend(zeros(90)))
  expect sooner.order() == 122 and sooner.term(120) == discount().term(30).mul(Fraction(1000, 1))
}

test "the square of Fibonacci numbers that start a year late" {
  late = fibonacci().prepend(zeros(365))
  square = late.mul(late)
  expect square.order() == 368 and square.term(375) == Fraction(3025, 1)
}

test "a product is shorter if its early terms follow its rule after all" {
  (two, half) = (Fraction(2, 1), Fraction(1, 2))
  doubled = constant(1).prepend(List.filled(20, two))
  halved = constant(1).prepend(List.filled(20, half))
  expect_shortest(doubled.mul(halved), List.filled(50, Fraction(1, 1)))
}
