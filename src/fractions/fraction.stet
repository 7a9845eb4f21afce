// Exact fractions of any size.
part uncanceled

import big { Integer, Nat }
import ../division { divide }
import ../theory/clearing { over_power }
import ../theory/divisibility {
  are_coprime, euclid, has_primes_of, has_shared_primes, is_gcd_right,
}
import ../theory/ratio { Ratio, weighed, whole }
import ./factors { gcd, is_one, nearby_gcd, word_shortfall }

// It's always in lowest terms, so `==` compares values.
pub type Fraction { pub readonly numerator: Integer, pub readonly denominator: Nat }
  where not denominator.is_zero()
  claim if is_gcd_right() {
    are_coprime(@numerator.magnitude.value(), @denominator.value())
  }

Fraction is Equal

pub spec fn Fraction.ratio(self) -> Ratio {
  Ratio { top: @numerator.value(), bottom: @denominator.value() }
}

// For claims, whether it has this value, supposing that `Nat.gcd` is right.
pub spec fn Fraction.is_exactly(self, value: Ratio) -> Bool {
  if is_gcd_right() { @ratio().is_worth(value) }
}

pub spec fn ratios(fractions: [Fraction]) -> [Ratio] {
  claim result.size == fractions.size
  claim every i in 0..fractions.size { result[i] == fractions[i].ratio() }

  fractions.map(fraction => fraction.ratio())
}

// For claims, whether `base` has every prime of their denominators.
internal spec fn are_over(fractions: [Fraction], base: Nat) -> Bool {
  if is_gcd_right() {
    base.value() > 0 and every i in 0..fractions.size {
      has_primes_of(base.value(), fractions[i].denominator.value())
    }
  }
}

proof fn stay_over(fractions: [Fraction], base: Nat, wider: Nat) {
  require is_gcd_right(), are_over(fractions, base)
  require wider.value() > 0, has_primes_of(wider.value(), base.value())
  claim are_over(fractions, wider)
}

// `==` compares values.
pub proof fn Fraction.equals_by_value(self, other: Fraction) {
  require is_gcd_right()
  claim (self == other) == @ratio().is_worth(other.ratio())

  if @ratio().is_worth(other.ratio()) {
    divisibility.lowest_terms_are_unique(
      @numerator.magnitude.value(),
      @denominator.value(),
      other.numerator.magnitude.value(),
      other.denominator.value(),
    )
    @numerator.equals_by_value(other.numerator)
    @denominator.equals_by_value(other.denominator)
  }
}

// In lowest terms, only a whole number has 1 as its denominator.
pub proof fn Fraction.is_whole_by_value(self, value: Ratio) {
  require is_gcd_right(), @ratio().is_worth(value)
  claim value.is_whole() == (@denominator.value() == 1)
  claim if value.is_whole() { value.top / value.bottom == @numerator.value() }

  if value.is_whole() {
    quotient = value.top / value.bottom
    ratio.worth_is_transitive(@ratio(), value, whole(quotient))
  }
}

proof fn Fraction.has_least_denominator(self, value: Ratio) {
  require is_gcd_right(), @ratio().is_worth(value)
  claim divisibility.divides(@denominator.value(), value.bottom)

  divisibility.lowest_bottom_divides(
    @numerator.magnitude.value(),
    @denominator.value(),
    max(value.top, -value.top),
    value.bottom,
  )
}

// It prints as -3/4, or as 5 if it's whole.
pub Fraction is Shown {
  fn text(self) -> Text {
    if @is_whole() { "{@numerator}" } else { "{@numerator}/{@denominator}" }
  }
}

pub data ZeroDenominator {}

ZeroDenominator is Shown {
  fn text(self) -> Text { "a fraction's denominator can't be zero" }
}

pub fn Fraction.new(numerator: Int, denominator: Int) -> Fraction fails ZeroDenominator {
  claim fails == (denominator == 0)
  claim if succeeds and is_gcd_right() {
    result.ratio().top * denominator == numerator * result.ratio().bottom
  }

  Fraction.from_integers(Integer.from_int(numerator), Integer.from_int(denominator))
}

pub fn Fraction.from_integers(numerator: Integer, denominator: Integer) -> Fraction
    fails ZeroDenominator {
  claim fails == (denominator.value() == 0)
  claim if succeeds and is_gcd_right() {
    result.ratio().top * denominator.value() == numerator.value() * result.ratio().bottom
  }

  if denominator.is_zero() { fail ZeroDenominator {} }
  in_lowest_terms(
    if denominator.negative { numerator.neg() } else { numerator },
    denominator.magnitude,
  )
}

pub fn Fraction.from_int(n: Int) -> Fraction {
  claim result.ratio() == whole(n)

  Fraction.from_integer(Integer.from_int(n))
}

pub fn Fraction.from_integer(take n: Integer) -> Fraction {
  claim result.ratio() == whole(n.value())

  Fraction { numerator: n, denominator: Nat.from_u64(1) }
}

pub fn Fraction.is_whole(self) -> Bool { is_one(@denominator) }

pub fn Fraction.neg(self) -> Fraction {
  claim result.ratio() == @ratio().negated()

  Fraction { numerator: @numerator.neg(), denominator: @denominator }
}

pub fn Fraction.add(self, other: Fraction) -> Fraction {
  claim result.is_exactly(@ratio().plus(other.ratio()))

  var total = Uncanceled {}
  total.add(@numerator, @denominator)
  spec first = total.ratio()
  total.add(other.numerator, other.denominator)
  spec both = total.ratio()
  sum = total.fraction()
  proof if is_gcd_right() {
    ratio.sums_are_worth_alike(first, @ratio(), other.ratio(), other.ratio())
    ratio.worth_is_transitive(sum.ratio(), both, @ratio().plus(other.ratio()))
  }

  sum
}

pub fn Fraction.sub(self, other: Fraction) -> Fraction {
  claim result.is_exactly(@ratio().plus(other.ratio().negated()))

  @add(other.neg())
}

// Canceling across first keeps the greatest common divisors cheap, most of all if one side is
// small.
pub fn Fraction.mul(self, other: Fraction) -> Fraction {
  claim result.is_exactly(@ratio().times(other.ratio()))

  a = in_lowest_terms(@numerator, other.denominator)
  b = in_lowest_terms(other.numerator, @denominator)
  proof if is_gcd_right() {
    (a_top, b_top) = (a.numerator.magnitude.value(), b.numerator.magnitude.value())
    (a_bottom, b_bottom) = (a.denominator.value(), b.denominator.value())
    a_canceled = euclid(@numerator.magnitude.value(), other.denominator.value())
    b_canceled = euclid(other.numerator.magnitude.value(), @denominator.value())
    divisibility.factors_are_coprime(a_top, a_canceled, b_bottom, b_canceled)
    divisibility.factors_are_coprime(b_top, b_canceled, a_bottom, a_canceled)
    divisibility.product_is_coprime(a_top, a_bottom, b_bottom)
    divisibility.product_is_coprime(b_top, a_bottom, b_bottom)
  }

  Fraction {
    numerator: a.numerator.mul(b.numerator),
    denominator: a.denominator.mul(b.denominator),
  }
}

// Returns 1 over this fraction, or none if it's zero.
pub fn Fraction.inverse(self) -> Fraction? {
  claim (result is none) == (@ratio().top == 0)
  claim if result is some(inverse) { inverse.ratio().times(@ratio()).is_worth(whole(1)) }

  if @numerator.is_zero() { return none }
  numerator = Integer.from_sign_and_magnitude(@numerator.negative, @denominator)
  Fraction { numerator, denominator: @numerator.magnitude }
}

// As Ring's `weighted_sum`. It cancels once at the end, since canceling is the slow part.
internal fn weighted_sum(weights: [Fraction], terms: [Fraction]) -> Fraction {
  require weights.size == terms.size
  claim result.is_exactly(weighed(ratios(weights), ratios(terms), terms.size))

  uncanceled_sum(weights, terms).fraction()
}

// The same as `weighted_sum`, but far quicker if the terms are long and `base` is short.
internal fn weighted_sum_over(weights: [Fraction], terms: [Fraction], base: Nat) -> Fraction {
  require weights.size == terms.size
  proved require are_over(weights, base) and are_over(terms, base)
  claim result.is_exactly(weighed(ratios(weights), ratios(terms), terms.size))
  claim if is_gcd_right() { has_primes_of(base.value(), result.denominator.value()) }

  total = uncanceled_sum(weights, terms)
  spec uncanceled = total.ratio()
  sum = total.fraction_over(base)
  proof if is_gcd_right() {
    sum.has_least_denominator(uncanceled)
    divisibility.multiple_has_primes(sum.denominator.value(), uncanceled.bottom)
  }

  sum
}

fn uncanceled_sum(weights: [Fraction], terms: [Fraction]) -> Uncanceled {
  require weights.size == terms.size
  claim if is_gcd_right() {
    result.ratio().is_worth(weighed(ratios(weights), ratios(terms), terms.size))
  }

  claim every base: Nat { result.has_no_new_primes(weights, terms, base) }

  var total = Uncanceled {}
  for i, weight in weights {
    invariant if is_gcd_right() {
      total.ratio().is_worth(weighed(ratios(weights), ratios(terms), i))
    }

    term = terms[terms.size - 1 - i]
    spec before = total
    if not weight.numerator.is_zero() and not term.numerator.is_zero() {
      total.add(weight.numerator.mul(term.numerator), weight.denominator.mul(term.denominator))
      proof total.adding_brings_no_primes(before, weights, terms, i)
    }

    proof if is_gcd_right() {
      (so_far, part) =
        (weighed(ratios(weights), ratios(terms), i), weight.ratio().times(term.ratio()))
      ratio.sums_are_worth_alike(before.ratio(), so_far, part, part)
      ratio.worth_is_transitive(total.ratio(), before.ratio().plus(part), so_far.plus(part))
    }
  }

  total
}

// The least number that makes them all whole.
internal fn common_denominator(fractions: [Fraction]) -> Nat {
  claim are_over(fractions, result)

  var common = Nat.from_u64(1)
  for i, fraction in fractions {
    invariant are_over(fractions[..i], common)

    spec before = common
    common = common.mul(divide(fraction.denominator, gcd(common, fraction.denominator)).quotient)
    proof if is_gcd_right() {
      divisibility.common_multiple_has_primes(
        before.value(),
        fraction.denominator.value(),
        common.value(),
      )
      stay_over(fractions[..i], before, common)
    }
  }

  common
}

fn in_lowest_terms(take numerator: Integer, take denominator: Nat) -> Fraction {
  spec canceled = euclid((old numerator).magnitude.value(), (old denominator).value())

  require not denominator.is_zero()
  claim if is_gcd_right() {
    numerator.value() == result.ratio().top * canceled
      and denominator.value() == result.ratio().bottom * canceled
      and numerator.magnitude.value() == result.numerator.magnitude.value() * canceled
  }

  if is_one(denominator) { return Fraction { numerator, denominator } }
  shared = gcd(numerator.magnitude, denominator)
  proof divisibility.quotients_are_coprime(numerator.magnitude.value(), denominator.value())
  magnitude = divide(numerator.magnitude, shared).quotient
  Fraction {
    numerator: Integer.from_sign_and_magnitude(numerator.negative, magnitude),
    denominator: divide(denominator, shared).quotient,
  }
}
