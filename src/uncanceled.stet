// Fractions that are on their way to lowest terms.
part of fraction

// A fraction that needn't be in lowest terms.
type Uncanceled { numerator: Integer = Integer.from_int(0), denominator: Nat = Nat.from_u64(1) }
  where not denominator.is_zero()

spec fn Uncanceled.ratio(self) -> Ratio {
  Ratio { top: @numerator.value(), bottom: @denominator.value() }
}

// The sizes of its two parts, without the sign.
spec fn Uncanceled.top(self) -> Int { @numerator.magnitude.value() }

spec fn Uncanceled.bottom(self) -> Int { @denominator.value() }

// A sum is kept over the least common denominator of its parts.
fn Uncanceled.add(edit self, numerator: Integer, denominator: Nat) {
  require not denominator.is_zero()
  claim if is_gcd_right() {
    added = Ratio { top: numerator.value(), bottom: denominator.value() }
    @ratio().is_worth((old self).ratio().plus(added))
  }

  if denominator == @denominator {
    @numerator = @numerator.add(numerator)
    return
  }

  shared = gcd(@denominator, denominator)
  proof divisors.euclid_divides(@denominator.value(), denominator.value())
  our_factor = divide(denominator, shared).quotient
  their_factor = divide(@denominator, shared).quotient
  @numerator = @numerator.mul(our_factor.to_integer()).add(numerator.mul(their_factor.to_integer()))
  @denominator = @denominator.mul(our_factor)
}

fn Uncanceled.fraction(take self) -> Fraction {
  in_lowest_terms(take @numerator, take @denominator)
}

// Makes a fraction whose denominator is positive, and has no prime factor that `base` lacks. For
// huge numbers and a small base, that's far quicker than a greatest common divisor.
internal fn with_known_factors(
  take numerator: Integer,
  take denominator: Nat,
  base: Nat,
) -> Fraction {
  require not denominator.is_zero()
  proved require if is_gcd_right() {
    base.value() > 0
      and has_shared_primes(base.value(), numerator.magnitude.value(), denominator.value())
  }

  claim result.is_exactly(Ratio { top: numerator.value(), bottom: denominator.value() })

  var parts = Uncanceled { numerator, denominator }, shared = copy base
  spec given = parts.ratio()
  loop {
    // Canceling keeps the value, and can't bring in a prime that `shared` lacks.
    invariant parts.ratio().is_worth(given) and parts.shares_only_primes_of(shared)

    proof if is_gcd_right() {
      divisors.shared_primes_narrow(shared.value(), parts.top(), parts.bottom())
    }

    shared = gcd(gcd(shared, parts.numerator.magnitude), parts.denominator)
    if is_one(shared) {
      return Fraction { numerator: take parts.numerator, denominator: take parts.denominator }
    }

    spec before = parts
    parts.cancel_powers(shared)
    proof parts.canceling_keeps(before, given, shared)
  }
}

// Cancels `factor` as often as it goes into both parts. Its square goes first, so that takes few
// steps.
// allow(may-not-terminate): each call doubles the size of a factor, which has to divide the denominator.
fn Uncanceled.cancel_powers(edit self, factor: Nat) {
  claim @is_canceled_from(old self)

  if @cancel(factor) {
    @cancel_powers(factor.mul(factor))
    _ = @cancel(factor)
  }
}

// Divides both parts by `factor` and returns true, if it goes into both.
fn Uncanceled.cancel(edit self, factor: Nat) -> Bool {
  claim @is_canceled_from(old self)

  top = divide(@numerator.magnitude, factor)
  bottom = divide(@denominator, factor)
  if not top.remainder.is_zero() or not bottom.remainder.is_zero() { return false }
  @numerator = Integer.from_sign_and_magnitude(@numerator.negative, top.quotient)
  @denominator = bottom.quotient
  true
}

// Whether it's `before`, with both parts divided by the same number.
spec fn Uncanceled.is_canceled_from(self, before: Uncanceled) -> Bool {
  factor = before.bottom() / @bottom()
  before.bottom() == @bottom() * factor and before.ratio().top == @ratio().top * factor
}

spec fn Uncanceled.shares_only_primes_of(self, base: Nat) -> Bool {
  if is_gcd_right() {
    base.value() > 0 and has_shared_primes(base.value(), @top(), @bottom())
  }
}

proof fn Uncanceled.canceling_keeps(self, before: Uncanceled, given: Ratio, base: Nat) {
  require @is_canceled_from(before),
    before.ratio().is_worth(given),
    before.shares_only_primes_of(base)
  claim @ratio().is_worth(given) and @shares_only_primes_of(base)
}
