// A recurrence of fractions, scaled up to whole numbers. Canceling takes far longer than
// multiplying once numbers are large, so where it pays, the work is done in whole numbers, and only
// the answers are canceled.
import big { Integer, Nat }
import ../big_modulo
import ../division { divide }
import ../integers { Integers }
import ../recurrence { Recurrence }
import ../ring { values }
import ../theory/clearing {
  are_terms_cleared, are_weights_cleared, is_cleared, is_multiple, is_scaled,
}
import ../theory/divisibility { is_gcd_right }
import ../theory/ratio { ExactModel }
import ./fraction { Fraction, ratios }

// Term n of `whole` is scale * growth^n times term n of the fractions.
pub type Scaled { whole: Recurrence<Integers>, scale: Nat, growth: Nat }
  where not scale.is_zero(), not growth.is_zero()

pub spec fn Scaled.stands_for(self, exact: ExactModel) -> Bool {
  is_gcd_right() and is_scaled(@whole.model(), exact, @scale.value(), @growth.value())
}

// Multiplies every term by the same number. Returns none if a weight isn't whole.
pub fn Scaled.without_growth(weights: [Fraction], first_terms: [Fraction]) -> Scaled? {
  require first_terms.size == weights.size
  claim (result is not none) == weights.all(weight => weight.is_whole())
  claim if result is some(scaled) { scaled.growth.value() == 1 }
  claim if is_gcd_right() and result is some(scaled) {
    scaled.stands_for(ExactModel { weights: ratios(weights), first_terms: ratios(first_terms) })
  }

  if not weights.all(weight => weight.is_whole()) { return none }
  Scaled(weights, first_terms, Nat.from_u64(1))
}

// Returns a number by which the weights can be made whole, if weight i is multiplied by
// growth^(i + 1). So the early ones often clear the later ones too.
pub fn growth_for(weights: [Fraction]) -> Nat {
  claim if is_gcd_right() {
    are_weights_cleared(ratios(weights), result.value(), weights.size)
  }

  var growth = Nat.from_u64(1)
  for i, weight in weights {
    // Multiplying `growth` by more leaves the earlier weights cleared.
    invariant if is_gcd_right() { are_weights_cleared(ratios(weights), growth.value(), i) }

    missing = times(weight, growth.pow(i + 1)).denominator
    proof if is_gcd_right() {
      clearing.growth_clears_next(ratios(weights), growth.value(), missing.value(), i)
    }

    growth = growth.mul(missing)
  }

  growth
}

// `growth` has to make the weights whole, as that from `growth_for` does.
pub fn Scaled.new(weights: [Fraction], first_terms: [Fraction], take growth: Nat) -> Scaled {
  require first_terms.size == weights.size
  claim result.order() == weights.size
  claim if is_gcd_right() and are_weights_cleared(ratios(weights), growth.value(), weights.size) {
    result.stands_for(ExactModel { weights: ratios(weights), first_terms: ratios(first_terms) })
  }

  var scale = Nat.from_u64(1)
  for n, term in first_terms {
    invariant if is_gcd_right() {
      are_terms_cleared(ratios(first_terms), scale.value(), growth.value(), n)
    }

    missing = times(term, scale.mul(growth.pow(n))).denominator
    proof if is_gcd_right() {
      clearing.scale_clears_next(
        ratios(first_terms),
        scale.value(),
        growth.value(),
        missing.value(),
        n,
      )
    }

    scale = scale.mul(missing)
  }

  whole = Recurrence {
    ring: Integers {},
    weights: List.filled_by(weights.size, i => times(weights[i], growth.pow(i + 1)).numerator),
    first_terms: List.filled_by(
      weights.size,
      n => times(first_terms[n], scale.mul(growth.pow(n))).numerator,
    ),
  }

  Scaled { whole, scale, growth }
}

// Returns `count` of the fractions, from the one at `start` on.
pub fn Scaled.terms_from(self, start: Nat, count: Size) -> List<Fraction> {
  claim result.size == count
  claim every exact: ExactModel {
    if @stands_for(exact) { exact.has_run(ratios(result), start.value()) }
  }

  @scaled_down(@whole.terms_from(start, count), start)
}

// Returns the fractions that come after the first terms and before `end`, by stepping. Scaling the
// first terms back down could be slow, since a short one among long ones cancels the whole scale.
pub fn Scaled.later_terms(self, end: Size) -> List<Fraction> {
  claim result.size == end - @order()
  claim every exact: ExactModel {
    if @stands_for(exact) { exact.has_run(ratios(result), @order()) }
  }

  var numerators = @whole.terms(end)
  @scaled_down(numerators.split_off(@order()), Nat.from_u64(u64(@order())))
}

pub fn Scaled.order(self) -> Size { @whole.order() }

// Turns the whole terms from `start` on back into fractions.
fn Scaled.scaled_down(self, take numerators: List<Integer>, start: Nat) -> List<Fraction> {
  proved require @whole.has_run(numerators, start.value())
  claim result.size == numerators.size
  claim every exact: ExactModel {
    if @stands_for(exact) { exact.has_run(ratios(result), start.value()) }
  }

  exponent = small_exponent(@growth, start)
  spec wholes = values(@whole.ring, numerators)
  terms = fraction.over_powers(numerators, @scale, @growth, exponent)
  prove every exact: ExactModel {
    if @stands_for(exact) { exact.has_run(ratios(terms), start.value()) }
  } by {
    clearing.run_is_scaled_down(
      ratios(terms),
      wholes,
      @whole.model(),
      exact,
      @scale.value(),
      @growth.value(),
      exponent,
      start.value(),
    )
  }

  terms
}

// Returns the remainder of the fraction at `position`, or none if that fraction isn't whole.
pub fn Scaled.remainder(self, position: Nat, divisor: Nat) -> Nat? {
  require @growth.to_u64() == 1, not divisor.is_zero()
  claim every exact: ExactModel {
    if @stands_for(exact) {
      term = exact.term(position.value())
      if result is some(left) {
        term.leaves(left.value(), divisor.value())
      } else {
        not term.is_whole()
      }
    }
  }

  // Scaling the divisor up too keeps both what the term leaves, and whether the scale divides it.
  scaled_up = big_modulo.term_modulo(@whole, position, @scale.mul(divisor))
  division = divide(scaled_up.magnitude, @scale)
  prove every exact: ExactModel {
    if @stands_for(exact) {
      clearing.tells_remainder(
        scaled_up.value(),
        exact.term(position.value()),
        @scale.value(),
        divisor.value(),
      )
    }
  } by {
    clearing.remainder_is_scaled(
      @whole.model(),
      exact,
      @scale.value(),
      position.value(),
      divisor.value(),
    )
  }

  if division.remainder.is_zero() { division.quotient } else { none }
}

pub fn times(number: Fraction, factor: Nat) -> Fraction {
  spec exact = number.ratio()

  claim if is_gcd_right() {
    is_cleared(exact, factor.value() * result.denominator.value())
  }

  claim if is_gcd_right() and is_cleared(exact, factor.value()) {
    is_multiple(result.numerator.value(), exact, factor.value())
  }

  product = number.mul(Fraction.from_integer(factor.to_integer()))
  proof if is_gcd_right() and is_cleared(exact, factor.value()) {
    quotient = exact.top * factor.value() / exact.bottom
    ratio.worth_is_transitive(
      product.ratio(),
      exact.times(ratio.whole(factor.value())),
      ratio.whole(quotient),
    )
    divisibility.lowest_terms_are_unique(
      product.numerator.magnitude.value(),
      product.denominator.value(),
      max(quotient, -quotient),
      1,
    )
  }

  product
}

// Returns an exponent that gives the same power of `base`, and that's small enough to raise it to.
pub fn small_exponent(base: Nat, exponent: Nat) -> Size {
  claim base.value() == 1 or result == exponent.value()

  if base.to_u64() == 1 { return 0 }
  Size.of(exponent.to_u64() else too_large()) else too_large()
}

fn too_large() -> never { panic("a term that far out wouldn't fit in memory") }
