// Thins a recurrence of fractions without working out the distant terms that fitting would need.
//
// The top and the bottom of its generating function are both multiplied by a *filler*, which makes
// the bottom a polynomial in x^step. Every `step`th coefficient of each then gives the generating
// function of every `step`th term. The new bottom is guessed from several primes, and dividing it
// by the old one both checks it and gives the filler.
import big { Integer, Nat }
import random
import ../berlekamp_massey
import ../division { divide, floor_divide }
import ../generating
import ../modulo { Modulo }
import ../recurrence { Recurrence }
import ./fraction { Fraction }
import ./fractions { Fractions }
import ./lifting

// A polynomial of fractions, listed with the constant first, over their least common denominator.
data Cleared { numerators: List<Integer>, denominator: Nat }

// Returns a recurrence for the terms at 0, step, 2 * step and so on, which needn't be the shortest.
// `weights` is the recurrence's own without the zeros at their end.
pub fn by_polynomials(
  recurrence: Recurrence<Fractions>,
  weights: [Fraction],
  step: Int,
) -> Recurrence<Fractions> {
  require step >= 1

  bottom = bottom_for(weights)
  top = Cleared(generating.function_of(recurrence).top)
  lifting.lift(
    weights,
    find: (field, reduced, likely_order) => thinned_weights(field, reduced, step, likely_order),
    confirm: guess => {
      thin_bottom = bottom_for(guess).numerators
      thin_top = try thinned_top(top.numerators, bottom.numerators, thin_bottom, step)
      generating.long_division(
        Fractions {},
        times(thin_top, bottom.denominator.to_integer()),
        times(thin_bottom, top.denominator.to_integer()),
      )
    },
  )
}

// Returns the fewest weights that every `step`th term follows, whatever the first terms are. Bad
// luck can only give fewer, and each prime has other first terms, so that doesn't last.
fn thinned_weights(field: Modulo, weights: [u64], step: Int, likely_order: Size) -> List<u64> {
  var rng = random.new(Int.wrap(field.prime))
  first_terms = weights.map(_ => u64(rng.below(Int.max_value())))
  typical = Recurrence { ring: field, weights, first_terms }
  if 0 < likely_order < weights.size {
    // One term more than that order needs shows whether it's too low.
    found = fitted_weights(typical, step, 2 * likely_order + 1)
    if found.size <= likely_order { return found }
  }

  fitted_weights(typical, step, 2 * weights.size)
}

fn fitted_weights(recurrence: Recurrence<Modulo>, step: Int, count: Size) -> List<u64> {
  berlekamp_massey.shortest_weights(recurrence.ring, recurrence.spaced_terms(step, count))
}

// Returns every `step`th coefficient of `top` times the filler, which is thin_bottom(x^step) over
// `bottom`. Returns none if that division leaves a remainder, so a wrong guess is never used.
fn thinned_top(
  top: [Integer],
  bottom: [Integer],
  thin_bottom: [Integer],
  step: Int,
) -> List<Integer>? {
  size = (thin_bottom.size - 1) * step + 1
  filler_size = size - (bottom.size - 1)
  if filler_size <= 0 { return none }
  zero = Integer.from_int(0)
  powers = List.filled_by(bottom.size - 1, i => i + 1).filter(power => not bottom[power].is_zero())

  // Long division only looks back as far as the bottom is long, so no more of the filler is kept.
  var latest = List.filled(bottom.size, zero)
  var thin_top = List.filled((filler_size + top.size - 1).ceil_div(step), zero)
  for at in 0..size {
    var column = if at % step == 0 { copy thin_bottom[at / step] } else { copy zero }
    for power in powers {
      earlier = latest[(at - power).floor_mod(latest.size)]
      if not earlier.is_zero() { column = column.sub(bottom[power].mul(earlier)) }
    }

    if at >= filler_size and not column.is_zero() { return none }

    // By Gauss's lemma, a filler is whole, since the bottom's coefficients have no common factor.
    division = floor_divide(column, bottom[0])
    if not division.remainder.is_zero() { return none }
    if not column.is_zero() {
      for power in (-at).floor_mod(step)..top.size by step {
        edit total = thin_top[(at + power) / step]
        total = total.add(top[power].mul(division.quotient))
      }
    }

    latest[at % latest.size] = division.quotient
  }

  thin_top
}

fn bottom_for(weights: [Fraction]) -> Cleared {
  Cleared([Fraction.from_int(1)] + weights.map(weight => weight.neg()))
}

fn Cleared.new(coefficients: [Fraction]) -> Cleared {
  denominator = fraction.common_denominator(coefficients)
  numerators = coefficients.map(number => {
    number.numerator.mul(divide(denominator, number.denominator).quotient.to_integer())
  })

  Cleared { numerators, denominator }
}

fn times(polynomial: [Integer], factor: Integer) -> List<Fraction> {
  polynomial.map(coefficient => Fraction.from_integer(coefficient.mul(factor)))
}
