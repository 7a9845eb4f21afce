// A recurrence of fractions, scaled up to whole numbers. Canceling takes far longer than
// multiplying once numbers are large, so a jump is made in whole numbers, and only its answers are
// canceled.
import big { Integer, Nat }
import ./divisors { is_gcd_right }
import ./fraction { Fraction, ratios }
import ./integers { Integers }
import ./ratio { ExactModel, Ratio }
import ./recurrence { Recurrence }
import ./scaling { are_terms_cleared, are_weights_cleared, is_cleared, is_multiple, is_scaled }

// Term n of `whole` is scale * growth^n times term n of the fractions.
pub type Scaled { whole: Recurrence<Integers>, scale: Nat, growth: Nat }
  where not scale.is_zero(), not growth.is_zero()

pub spec fn Scaled.stands_for(self, exact: ExactModel) -> Bool {
  is_gcd_right() and is_scaled(@whole.model(), exact, @scale.value(), @growth.value())
}

pub fn Scaled.new(weights: [Fraction], first_terms: [Fraction]) -> Scaled {
  require first_terms.size == weights.size
  claim if is_gcd_right() {
    result.stands_for(ExactModel { weights: ratios(weights), first_terms: ratios(first_terms) })
  }

  // Weight i is multiplied by growth^(i + 1), so the early ones often clear the later ones too.
  var growth = Nat.from_u64(1)
  for i, weight in weights {
    invariant if is_gcd_right() { are_weights_cleared(ratios(weights), growth.value(), i) }

    missing = times(weight, growth.pow(i + 1)).denominator
    proof if is_gcd_right() {
      scaling.growth_clears_next(ratios(weights), growth.value(), missing.value(), i)
    }

    growth = growth.mul(missing)
  }

  var scale = Nat.from_u64(1)
  for n, term in first_terms {
    invariant if is_gcd_right() {
      are_terms_cleared(ratios(first_terms), scale.value(), growth.value(), n)
    }

    missing = times(term, scale.mul(growth.pow(n))).denominator
    proof if is_gcd_right() {
      scaling.scale_clears_next(
        ratios(first_terms),
        scale.value(),
        growth.value(),
        missing.value(),
        n,
      )
    }

    scale = scale.mul(missing)
  }

  whole = Recurrence {
    ring: Integers {},
    weights: List.filled_by(weights.size, i => times(weights[i], growth.pow(i + 1)).numerator),
    first_terms: List.filled_by(
      weights.size,
      n => times(first_terms[n], scale.mul(growth.pow(n))).numerator,
    ),
  }

  Scaled { whole, scale, growth }
}

// Returns `count` of the fractions, from the one at `start` on.
pub fn Scaled.terms_from(self, start: Nat, count: Size) -> List<Fraction> {
  claim result.size == count
  claim every exact: ExactModel {
    if @stands_for(exact) { exact.has_run(ratios(result), start.value()) }
  }

  var denominator = @scale.mul(power(@growth, start)), terms = List<Fraction>()
  numerators = @whole.terms_from(start, count)
  for at, numerator in take numerators {
    invariant terms.size == at
    invariant every i in 0..at { terms[i].is_exactly(@term(start.value() + i)) }
    invariant denominator.value()
      == @scale.value() * big.power(@growth.value(), start.value() + terms.size)

    proof divisors.power_has_no_new_primes(
      @scale.value(),
      @growth.value(),
      start.value() + terms.size,
      numerator.magnitude.value(),
    )
    terms.push(fraction.with_known_factors(numerator, denominator, @scale.mul(@growth)))
    denominator = denominator.mul(@growth)
  }

  prove every exact: ExactModel {
    if @stands_for(exact) { exact.has_run(ratios(terms), start.value()) }
  } by {
    prove every i in 0..count { terms[i].ratio().is_worth(exact.term(start.value() + i)) } by {
      position = start.value() + i
      scaling.term_is_scaled(@whole.model(), exact, @scale.value(), @growth.value(), position)
      ratio.worth_is_transitive(terms[i].ratio(), @term(position), exact.term(position))
    }
  }

  terms
}

// A whole term, scaled back down.
spec fn Scaled.term(self, position: Int) -> Ratio {
  Ratio {
    top: @whole.model().term(position),
    bottom: @scale.value() * big.power(@growth.value(), position),
  }
}

fn times(number: Fraction, factor: Nat) -> Fraction {
  spec exact = number.ratio()

  claim if is_gcd_right() {
    is_cleared(exact, factor.value() * result.denominator.value())
  }

  claim if is_gcd_right() and is_cleared(exact, factor.value()) {
    is_multiple(result.numerator.value(), exact, factor.value())
  }

  product = number.mul(Fraction.from_integer(factor.to_integer()))
  proof if is_gcd_right() and is_cleared(exact, factor.value()) {
    quotient = exact.top * factor.value() / exact.bottom
    ratio.worth_is_transitive(
      product.ratio(),
      exact.times(ratio.whole(factor.value())),
      ratio.whole(quotient),
    )
    divisors.lowest_terms_are_unique(
      product.numerator.magnitude.value(),
      product.denominator.value(),
      max(quotient, -quotient),
      1,
    )
  }

  product
}

fn power(base: Nat, exponent: Nat) -> Nat {
  claim result.value() == big.power(base.value(), exponent.value())
  claim base.value() == 1 or exponent.value() <= 1 << 56

  if base.to_u64() == 1 { return base }
  small = exponent.to_u64() else too_large()
  base.pow(Size.of(small) else too_large())
}

fn too_large() -> never { panic("a term that far out wouldn't fit in memory") }
