// Exact fractions of any size.
import big { Integer, Nat }

// It's always in lowest terms, so `==` compares values.
pub type Fraction { pub readonly numerator: Integer, pub readonly denominator: Nat }
Fraction is Equal

// It prints as -3/4, or as 5 if it's whole.
pub Fraction is Shown {
  fn text(self) -> Text {
    if @is_whole() { "{@numerator}" } else { "{@numerator}/{@denominator}" }
  }
}

pub data ZeroDenominator {}

ZeroDenominator is Shown {
  fn text(self) -> Text { "a fraction's denominator can't be zero" }
}

pub fn Fraction.new(numerator: Int, denominator: Int) -> Fraction fails ZeroDenominator {
  Fraction.from_integers(Integer.from_int(numerator), Integer.from_int(denominator))
}

pub fn Fraction.from_integers(numerator: Integer, denominator: Integer) -> Fraction
    fails ZeroDenominator {
  if denominator.is_zero() { fail ZeroDenominator {} }
  in_lowest_terms(
    if denominator.negative { numerator.neg() } else { numerator },
    denominator.magnitude,
  )
}

pub fn Fraction.from_int(n: Int) -> Fraction { Fraction.from_integer(Integer.from_int(n)) }

pub fn Fraction.from_integer(take n: Integer) -> Fraction {
  Fraction { numerator: n, denominator: Nat.from_u64(1) }
}

// Makes a fraction whose denominator is positive, and has no prime factor that `base` lacks. For
// huge numbers and a small base, that's far quicker than a greatest common divisor.
internal fn with_known_factors(
  take numerator: Integer,
  take denominator: Nat,
  base: Nat,
) -> Fraction {
  var fraction = Fraction { numerator, denominator }, shared = copy base
  loop {
    shared = shared.gcd(fraction.numerator.magnitude).gcd(fraction.denominator)
    if is_one(shared) { return fraction }
    fraction.cancel_powers(shared)
  }
}

// Cancels `factor` as often as it goes into both parts. Its square goes first, so that takes few
// steps.
// allow(may-not-terminate): each call doubles the size of a factor, which has to divide the denominator.
fn Fraction.cancel_powers(edit self, factor: Nat) {
  if @cancel(factor) {
    @cancel_powers(factor.mul(factor))
    _ = @cancel(factor)
  }
}

// Divides both parts by `factor` and returns true, if it goes into both.
fn Fraction.cancel(edit self, factor: Nat) -> Bool {
  top = divide(@numerator.magnitude, factor)
  bottom = divide(@denominator, factor)
  if not top.remainder.is_zero() or not bottom.remainder.is_zero() { return false }
  @numerator = Integer.from_sign_and_magnitude(@numerator.negative, top.quotient)
  @denominator = bottom.quotient
  true
}

pub fn Fraction.is_whole(self) -> Bool { is_one(@denominator) }

pub fn Fraction.neg(self) -> Fraction {
  Fraction { numerator: @numerator.neg(), denominator: @denominator }
}

pub fn Fraction.add(self, other: Fraction) -> Fraction {
  var total = Total {}
  total.add(@numerator, @denominator)
  total.add(other.numerator, other.denominator)
  total.fraction()
}

pub fn Fraction.sub(self, other: Fraction) -> Fraction { @add(other.neg()) }

// Canceling across first keeps the greatest common divisors cheap, most of all if one side is
// small.
pub fn Fraction.mul(self, other: Fraction) -> Fraction {
  a = in_lowest_terms(@numerator, other.denominator)
  b = in_lowest_terms(other.numerator, @denominator)
  Fraction {
    numerator: a.numerator.mul(b.numerator),
    denominator: a.denominator.mul(b.denominator),
  }
}

// Returns 1 over this fraction, or none if it's zero.
pub fn Fraction.inverse(self) -> Fraction? {
  if @numerator.is_zero() { return none }
  numerator = Integer.from_sign_and_magnitude(@numerator.negative, @denominator)
  Fraction { numerator, denominator: @numerator.magnitude }
}

// As Ring's `weighted_sum`. It cancels once at the end, since canceling is the slow part.
internal fn weighted_sum(weights: [Fraction], terms: [Fraction]) -> Fraction {
  require weights.size == terms.size

  var total = Total {}
  for i, weight in weights {
    term = terms[terms.size - 1 - i]
    if weight.numerator.is_zero() or term.numerator.is_zero() { continue }
    total.add(weight.numerator.mul(term.numerator), weight.denominator.mul(term.denominator))
  }

  total.fraction()
}

// A sum that's kept over the least common denominator of its parts, without canceling.
type Total { numerator: Integer = Integer.from_int(0), denominator: Nat = Nat.from_u64(1) }

fn Total.add(edit self, numerator: Integer, denominator: Nat) {
  if denominator == @denominator {
    @numerator = @numerator.add(numerator)
    return
  }

  shared = @denominator.gcd(denominator)
  our_factor = divide(denominator, shared).quotient
  their_factor = divide(@denominator, shared).quotient
  @numerator = @numerator.mul(our_factor.to_integer()).add(numerator.mul(their_factor.to_integer()))
  @denominator = @denominator.mul(our_factor)
}

fn Total.fraction(take self) -> Fraction { in_lowest_terms(take @numerator, take @denominator) }

fn in_lowest_terms(take numerator: Integer, take denominator: Nat) -> Fraction {
  if is_one(denominator) { return Fraction { numerator, denominator } }
  shared = numerator.magnitude.gcd(denominator)
  magnitude = divide(numerator.magnitude, shared).quotient
  Fraction {
    numerator: Integer.from_sign_and_magnitude(numerator.negative, magnitude),
    denominator: divide(denominator, shared).quotient,
  }
}

fn divide(n: Nat, divisor: Nat) -> big.NatDivision {
  n.div_rem(divisor) else panic("a denominator's divisor isn't 0")
}

fn is_one(n: Nat) -> Bool { n.to_u64() == 1 }
