// What two numbers have in common. For a greatest common divisor, call `gcd`, which chooses the
// quickest way for their length. The ways themselves are private.
part half_gcd

import big { Integer, Nat }
import ../division { divide }
import ../theory/divisibility {
  are_coprime, euclid, has_primes_of, is_divided_by_primes_of, is_gcd_right,
}

// Up to about here, `Nat.gcd` was measured to be done sooner than a search for a shortcut would be.
const max_bits_without_shortcuts = 20_000

// The denominators of neighboring terms usually share all but this many of their bits.
const neighbor_bits = 256

// A numerator often has a few of its denominator's primes, but seldom a higher power of one than
// this. If it does, that prime is left to the half-GCD algorithm, which is slower but still right.
const max_likely_exponent = 32

const small_primes: Nat = product_of_primes_below(4096)

fn product_of_primes_below(limit: Size) -> Nat {
  var product = Nat.from_u64(1)
  for n in 2..limit {
    number = Nat.from_u64(u64(n))
    if is_one(product.gcd(number)) { product = product.mul(number) }
  }

  product
}

// The greatest common divisor. If one number is a denominator, it's quickest with that as `b`.
pub fn gcd(a: Nat, b: Nat) -> Nat {
  claim if is_gcd_right() { result.value() == euclid(a.value(), b.value()) }

  if min(a.bit_length(), b.bit_length()) <= max_bits_without_shortcuts { return library_gcd(a, b) }
  nearby_gcd(a, b, neighbor_bits) else gcd_by_small_primes(a, b)
}

// `Nat.gcd`, with the claim that the proofs suppose of it.
fn library_gcd(a: Nat, b: Nat) -> Nat {
  claim if is_gcd_right() { result.value() == euclid(a.value(), b.value()) }

  a.gcd(b)
}

// A distant term's denominator is mostly high powers of a few primes. Dividing the small ones out
// of `b` is far quicker than Euclid's algorithm, and often leaves little of it.
fn gcd_by_small_primes(a: Nat, b: Nat) -> Nat {
  require not b.is_zero()
  claim if is_gcd_right() { result.value() == euclid(a.value(), b.value()) }

  primes = library_gcd(small_primes, b)
  powers = primes.pow(max_likely_exponent)
  in_a = library_gcd(powers, a)
  shared = library_gcd(in_a, b)
  (ours, theirs) = (divide(a, shared).quotient, divide(b, shared).quotient)

  // A prime that only one of them has makes no difference.
  unshared = without_primes_of(primes, ours)
  rest = without_primes_of(theirs, unshared)
  proof if is_gcd_right() {
    divisibility.euclid_divides(powers.value(), a.value())
    divisibility.euclid_divides(in_a.value(), b.value())
    divisibility.dividing_is_transitive(shared.value(), in_a.value(), a.value())
    divisibility.euclid_of_multiples(ours.value(), theirs.value(), shared.value())
    divisibility.unshared_primes_keep_euclid(
      ours.value(),
      theirs.value(),
      rest.value(),
      unshared.value(),
    )
  }

  shared.mul(halving_gcd(ours, rest))
}

// Returns a multiple of `base` that has every prime of `n`, for canceling with these numerators.
// It's short if `base` already has most of those primes.
pub fn with_primes_of(base: Nat, n: Nat, numerators: [Integer]) -> Nat {
  require not base.is_zero(), not n.is_zero()
  claim if is_gcd_right() {
    result.value() > 0
      and has_primes_of(result.value(), base.value())
      and has_primes_of(result.value(), n.value())
  }

  // Short numerators are quickly canceled with any number, so it wouldn't pay to shorten this one.
  proof divisibility.dividing_starts(n.value(), base.value())
  are_short = numerators.all(numerator => numerator.magnitude.limbs.size <= 1)
  rest = if are_short { copy n } else { without_primes_of(n, base) }
  proof if is_gcd_right() {
    divisibility.rest_has_other_primes(rest.value(), n.value(), base.value())
  }

  base.mul(rest)
}

// Divides `n` by each prime that `base` has, as often as it goes.
fn without_primes_of(n: Nat, base: Nat) -> Nat {
  require not n.is_zero()
  claim if is_gcd_right() {
    is_divided_by_primes_of(result.value(), n.value(), base.value())
      and are_coprime(base.value(), result.value())
  }

  var rest = copy n
  loop {
    shared = halving_gcd(base, rest)
    if is_one(shared) { return rest }
    spec before = rest.value()
    rest = without_powers_of(rest, shared)
    proof if is_gcd_right() {
      divisibility.euclid_divides(base.value(), before)
      divisibility.multiple_has_primes(shared.value(), base.value())
      divisibility.dividing_goes_on(rest.value(), before, shared.value(), n.value(), base.value())
    }
  }
}

// Divides `n` by `factor` as often as it goes. Its square goes first, so that takes few steps.
// allow(may-not-terminate): each call doubles the size of the factor, which stops at that of `n`.
fn without_powers_of(take n: Nat, factor: Nat, trials: Int = 6) -> Nat {
  spec given = (old n).value()

  require not n.is_zero(), not factor.is_zero()
  claim is_divided_by_primes_of(result.value(), given, factor.value())

  // Trying the first few squares costs little, and if they go in, the power is probably huge.
  proof divisibility.dividing_starts(given, factor.value())
  if trials > 0 and not divide(n, factor).remainder.is_zero() { return n }
  square_fits = 2 * factor.bit_length() - 1 <= n.bit_length()
  rest = if square_fits { without_powers_of(n, factor.mul(factor), trials - 1) } else { n }
  proof divisibility.product_has_no_new_primes(factor.value(), factor.value(), factor.value())
  division = divide(rest, factor)
  if not division.remainder.is_zero() { return rest }
  proof {
    divisibility.multiple_is_divided(division.quotient.value(), factor.value(), rest.value())
    divisibility.dividing_goes_on(
      division.quotient.value(),
      rest.value(),
      factor.value(),
      given,
      factor.value(),
    )
  }

  division.quotient
}

pub fn is_one(n: Nat) -> Bool { n.to_u64() == 1 }
