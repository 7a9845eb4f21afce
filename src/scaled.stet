// A recurrence of fractions, scaled up to whole numbers. Canceling takes far longer than
// multiplying once numbers are large, so a jump is made in whole numbers, and only its answers are
// canceled.
import big { Integer, Nat }
import ./divisors
import ./fraction { Fraction }
import ./integers { Integers }
import ./recurrence { Recurrence }

// Term n of `whole` is scale * growth^n times term n of the fractions.
pub type Scaled { whole: Recurrence<Integers>, scale: Nat, growth: Nat }
  where not scale.is_zero(), not growth.is_zero()

pub fn Scaled.new(weights: [Fraction], first_terms: [Fraction]) -> Scaled {
  require first_terms.size == weights.size

  // Weight i is multiplied by growth^(i + 1), so the early ones often clear the later ones too.
  var growth = Nat.from_u64(1)
  for i, weight in weights {
    growth = growth.mul(times(weight, growth.pow(i + 1)).denominator)
  }

  var scale = Nat.from_u64(1)
  for n, term in first_terms {
    scale = scale.mul(times(term, scale.mul(growth.pow(n))).denominator)
  }

  whole = Recurrence {
    ring: Integers {},
    weights: List.filled_by(weights.size, i => times(weights[i], growth.pow(i + 1)).numerator),
    first_terms: List.filled_by(
      weights.size,
      n => times(first_terms[n], scale.mul(growth.pow(n))).numerator,
    ),
  }

  Scaled { whole, scale, growth }
}

// Returns `count` of the fractions, from the one at `start` on.
pub fn Scaled.terms_from(self, start: Nat, count: Size) -> List<Fraction> {
  var denominator = @scale.mul(power(@growth, start)), terms = List<Fraction>()
  for numerator in take @whole.terms_from(start, count) {
    invariant denominator.value()
      == @scale.value() * big.power(@growth.value(), start.value() + terms.size)

    proof divisors.power_has_no_new_primes(
      @scale.value(),
      @growth.value(),
      start.value() + terms.size,
      numerator.magnitude.value(),
    )
    terms.push(fraction.with_known_factors(numerator, denominator, @scale.mul(@growth)))
    denominator = denominator.mul(@growth)
  }

  terms
}

fn times(number: Fraction, factor: Nat) -> Fraction {
  number.mul(Fraction.from_integer(factor.to_integer()))
}

fn power(base: Nat, exponent: Nat) -> Nat {
  claim result.value() == big.power(base.value(), exponent.value())
  claim base.value() == 1 or exponent.value() <= 1 << 56

  if base.to_u64() == 1 { return base }
  small = exponent.to_u64() else too_large()
  base.pow(Size.of(small) else too_large())
}

fn too_large() -> never { panic("a term that far out wouldn't fit in memory") }
