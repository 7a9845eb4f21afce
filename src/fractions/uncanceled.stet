// Fractions that are on their way to lowest terms.
part of fraction

// On numbers this short, setting up a call takes longer than its arithmetic, so fewer calls win.
const margin_limbs = 8

// A fraction that needn't be in lowest terms.
type Uncanceled { numerator: Integer = Integer.from_int(0), denominator: Nat = Nat.from_u64(1) }
  where not denominator.is_zero()

spec fn Uncanceled.ratio(self) -> Ratio {
  Ratio { top: @numerator.value(), bottom: @denominator.value() }
}

// The sizes of its two parts, without the sign.
spec fn Uncanceled.top(self) -> Int { @numerator.magnitude.value() }

spec fn Uncanceled.bottom(self) -> Int { @denominator.value() }

// A sum is kept over the least common denominator of its parts.
fn Uncanceled.add(edit self, numerator: Integer, denominator: Nat) {
  require not denominator.is_zero()
  claim if is_gcd_right() {
    added = Ratio { top: numerator.value(), bottom: denominator.value() }
    @ratio().is_worth((old self).ratio().plus(added))
  }

  claim if is_gcd_right() {
    has_primes_of((old self).bottom() * denominator.value(), @bottom())
  }

  spec before = @bottom()
  if denominator == @denominator {
    proof divisibility.multiple_has_primes(before, before * denominator.value())
    @numerator = @numerator.add(numerator)
    return
  }

  shared = gcd(@denominator, denominator)
  proof divisibility.euclid_divides(@denominator.value(), denominator.value())
  our_factor = divide(denominator, shared).quotient
  their_factor = divide(@denominator, shared).quotient
  @numerator = @numerator.mul(our_factor.to_integer()).add(numerator.mul(their_factor.to_integer()))
  @denominator = @denominator.mul(our_factor)
  proof if is_gcd_right() {
    divisibility.common_multiple_has_primes(before, denominator.value(), @bottom())
  }
}

fn Uncanceled.fraction(take self) -> Fraction {
  claim result.is_exactly((old self).ratio())

  in_lowest_terms(take @numerator, take @denominator)
}

// The same as `fraction`, given a base that has every prime of the denominator.
fn Uncanceled.fraction_over(take self, base: Nat) -> Fraction {
  proved require if is_gcd_right() { base.value() > 0 and has_primes_of(base.value(), @bottom()) }
  claim result.is_exactly((old self).ratio())

  // Canceling by the base takes at least two greatest common divisors with it, and then divisions.
  // So a single one of the two parts is quicker until they're longer than two bases and a margin.
  limbs = min(@numerator.magnitude.limbs.size, @denominator.limbs.size)
  if limbs <= 2 * base.limbs.size + margin_limbs { return @fraction() }

  // If nearly everything cancels, that's quicker to find at once than a prime at a time.
  if nearby_gcd(@numerator.magnitude, @denominator, word_shortfall) is some(shared) {
    _ = @cancel(shared)
    return @fraction()
  }

  proof if is_gcd_right() {
    divisibility.shared_primes_are_among_all(base.value(), @top(), @bottom())
  }

  @cancel_primes_of(base)
  Fraction { numerator: take @numerator, denominator: take @denominator }
}

// Divides the first numerator by scale * growth^exponent, and each later one by one more `growth`.
internal fn over_powers(
  take numerators: List<Integer>,
  scale: Nat,
  growth: Nat,
  exponent: Size,
) -> List<Fraction> {
  require not scale.is_zero(), not growth.is_zero()
  claim result.size == numerators.size
  claim every i in 0..result.size {
    result[i].is_exactly(
      over_power(numerators[i].value(), scale.value(), growth.value(), exponent + i)
    )
  }

  // After a long skip the scale is huge, but it's mostly powers of the growth's primes.
  base = factors.with_primes_of(growth, scale, numerators)
  var denominator = scale.mul(growth.pow(exponent)), fractions = List<Fraction>()
  for at, numerator in take numerators {
    invariant fractions.size == at
    invariant denominator.value() == scale.value() * big.power(growth.value(), exponent + at)

    // Each fraction so far is its numerator over its own power.
    invariant every i in 0..at {
      fractions[i].is_exactly(
        over_power((old numerators)[i].value(), scale.value(), growth.value(), exponent + i)
      )
    }

    proof if is_gcd_right() {
      divisibility.power_has_no_new_primes(
        base.value(),
        scale.value(),
        growth.value(),
        exponent + at,
      )
      divisibility.shared_primes_are_among_all(
        base.value(),
        numerator.magnitude.value(),
        denominator.value(),
      )
    }

    var parts = Uncanceled { numerator, denominator }
    parts.cancel_primes_of(base)
    fractions.push(Fraction {
      numerator: take parts.numerator,
      denominator: take parts.denominator,
    })

    denominator = denominator.mul(growth)
  }

  fractions
}

// Cancels every prime that `base` has. If the denominator has no others, that gives lowest terms,
// and for huge numbers and a small base it's far quicker than a greatest common divisor.
fn Uncanceled.cancel_primes_of(edit self, base: Nat) {
  claim @ratio().is_worth((old self).ratio())
  claim if is_gcd_right() and (old self).shares_only_primes_of(base) {
    are_coprime(@top(), @bottom())
  }

  spec given = self
  var shared = copy base
  loop {
    // Canceling keeps the value, and can't bring in a prime that `shared` lacks.
    invariant @ratio().is_worth(given.ratio())
    invariant if given.shares_only_primes_of(base) { @shares_only_primes_of(shared) }

    proof if is_gcd_right() and given.shares_only_primes_of(base) {
      divisibility.shared_primes_narrow(shared.value(), @top(), @bottom())
    }

    shared = gcd(gcd(shared, @numerator.magnitude), @denominator)
    if is_one(shared) { return }

    spec before = self
    @cancel_powers(shared)
    proof @canceling_keeps(before, given.ratio(), shared)
  }
}

// Cancels `factor` as often as it goes into both parts. Its square goes first, so that takes few
// steps.
// allow(may-not-terminate): each call doubles the size of a factor, which has to divide the denominator.
fn Uncanceled.cancel_powers(edit self, factor: Nat) {
  claim @is_canceled_from(old self)

  if @cancel(factor) {
    @cancel_powers(factor.mul(factor))
    _ = @cancel(factor)
  }
}

// Divides both parts by `factor` and returns true, if it goes into both.
fn Uncanceled.cancel(edit self, factor: Nat) -> Bool {
  claim @is_canceled_from(old self)

  top = divide(@numerator.magnitude, factor)
  bottom = divide(@denominator, factor)
  if not top.remainder.is_zero() or not bottom.remainder.is_zero() { return false }
  @numerator = Integer.from_sign_and_magnitude(@numerator.negative, top.quotient)
  @denominator = bottom.quotient
  true
}

// Whether it's `before`, with both parts divided by the same number.
spec fn Uncanceled.is_canceled_from(self, before: Uncanceled) -> Bool {
  factor = before.bottom() / @bottom()
  before.bottom() == @bottom() * factor and before.ratio().top == @ratio().top * factor
}

spec fn Uncanceled.shares_only_primes_of(self, base: Nat) -> Bool {
  if is_gcd_right() {
    base.value() > 0 and has_shared_primes(base.value(), @top(), @bottom())
  }
}

proof fn Uncanceled.canceling_keeps(self, before: Uncanceled, given: Ratio, base: Nat) {
  require @is_canceled_from(before), before.ratio().is_worth(given)
  claim @ratio().is_worth(given)
  claim if before.shares_only_primes_of(base) { @shares_only_primes_of(base) }
}

// Whether `base` has every prime of the denominator, supposing that it has those of the two lists.
spec fn Uncanceled.has_no_new_primes(
  self,
  weights: [Fraction],
  terms: [Fraction],
  base: Nat,
) -> Bool {
  if is_gcd_right() and are_over(weights, base) and are_over(terms, base) {
    has_primes_of(base.value(), @bottom())
  }
}

proof fn Uncanceled.adding_brings_no_primes(
  self,
  before: Uncanceled,
  weights: [Fraction],
  terms: [Fraction],
  i: Int,
) {
  require 0 <= i < weights.size, weights.size == terms.size
  require every base: Nat { before.has_no_new_primes(weights, terms, base) }
  require if is_gcd_right() {
    added = weights[i].denominator.value() * terms[terms.size - 1 - i].denominator.value()
    has_primes_of(before.bottom() * added, @bottom())
  }

  claim every base: Nat { @has_no_new_primes(weights, terms, base) }

  (ours, theirs) = (weights[i].denominator.value(), terms[terms.size - 1 - i].denominator.value())
  prove every base: Nat { @has_no_new_primes(weights, terms, base) } by {
    if is_gcd_right() and are_over(weights, base) and are_over(terms, base) {
      divisibility.product_has_no_new_primes(base.value(), before.bottom(), ours * theirs)
    }
  }
}
