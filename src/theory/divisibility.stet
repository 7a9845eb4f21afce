// Greatest common divisors, as the claims define them, and lemmas about them. None of this is
// compiled.
import big { Nat, power }
import ./stepping { Unlimited }

// Stet only tests that `Nat.gcd` is right, so the claims about fractions all suppose that it is.
pub spec fn is_gcd_right() -> Bool {
  opaque
  every a: Nat {
    every b: Nat {
      if a.gcd(b) returns found { found.value() == euclid(a.value(), b.value()) }
    }
  }
}

// The greatest common divisor of two numbers that aren't negative.
pub spec fn euclid(a: Int, b: Int) -> Int {
  decreases b
  claim if a >= 0 and b >= 0 { result >= 0 and (result == 0) == (a == 0 and b == 0) }

  if a < 0 or b <= 0 { a } else { euclid(b, a % b) }
}

pub spec fn are_coprime(a: Int, b: Int) -> Bool { a >= 0 and b >= 0 and euclid(a, b) == 1 }

pub spec fn divides(divisor: Int, n: Int) -> Bool { divisor > 0 and n % divisor == 0 }

pub proof fn multiple_is_divided(divisor: Int, quotient: Int, n: Int) {
  require divisor > 0, n == quotient * divisor
  claim divides(divisor, n) and n / divisor == quotient
}

pub proof fn dividing_is_transitive(a: Int, b: Int, c: Int) {
  require divides(a, b), divides(b, c)
  claim divides(a, c)
}

pub proof fn euclid_divides(a: Int, b: Int) {
  require a >= 0, b >= 0, a + b > 0
  decreases b
  claim divides(euclid(a, b), a) and divides(euclid(a, b), b)

  if b > 0 { euclid_divides(b, a % b) }
}

// Bézout's identity.
spec fn bezout(a: Int, b: Int) -> (Int, Int) {
  opaque

  decreases b
  claim result.0 * a + result.1 * b == euclid(a, b)

  if a < 0 or b <= 0 { return (1, 0) }
  (x, y) = bezout(b, a % b)
  (y, x - a / b * y)
}

pub proof fn divides_euclid(divisor: Int, a: Int, b: Int) {
  require divides(divisor, a), divides(divisor, b)
  claim divides(divisor, euclid(a, b))
}

proof fn coprime_by_sum(a: Int, b: Int, x: Int, y: Int) {
  require a >= 0, b >= 0, x * a + y * b == 1
  claim are_coprime(a, b) and are_coprime(b, a)

  euclid_divides(a, b)
  (ours, theirs) = (euclid(a, b), euclid(b, a))
  multiple_is_divided(ours, x * (a / ours) + y * (b / ours), 1)
}

pub proof fn quotients_are_coprime(a: Int, b: Int) {
  require a >= 0, b > 0
  claim divides(euclid(a, b), a) and divides(euclid(a, b), b)
  claim are_coprime(a / euclid(a, b), b / euclid(a, b))

  shared = euclid(a, b)
  (x, y) = bezout(a, b)
  euclid_divides(a, b)
  coprime_by_sum(a / shared, b / shared, x, y)
}

// Factors of coprime numbers are coprime.
pub proof fn factors_are_coprime(a: Int, a_rest: Int, b: Int, b_rest: Int) {
  require a >= 0, b >= 0, are_coprime(a * a_rest, b * b_rest)
  claim are_coprime(a, b) and are_coprime(b, a)

  (x, y) = bezout(a * a_rest, b * b_rest)
  coprime_by_sum(a, b, x * a_rest, y * b_rest)
}

pub proof fn product_is_coprime(a: Int, b: Int, c: Int) {
  require are_coprime(a, b), are_coprime(a, c)
  claim are_coprime(a, b * c) and are_coprime(b * c, a)

  (x, y) = bezout(a, b)
  (u, v) = bezout(a, c)
  coprime_by_sum(a, b * c, x * u * a + x * v * c + y * b * u, y * v)
}

pub proof fn lowest_bottom_divides(a: Int, b: Int, c: Int, d: Int) {
  require are_coprime(a, b), b > 0, a * d == c * b
  claim divides(b, d)

  (x, y) = bezout(a, b)
  multiple_is_divided(b, x * c + y * d, d)
}

// A fraction has only one form in lowest terms.
pub proof fn lowest_terms_are_unique(a: Int, b: Int, c: Int, d: Int) {
  require are_coprime(a, b), are_coprime(c, d), b > 0, d > 0, a * d == c * b
  claim a == c and b == d

  (x, y) = bezout(a, b)
  (u, v) = bezout(c, d)
  multiple_is_divided(b, x * c + y * d, d)
  multiple_is_divided(d, u * a + v * b, b)
}

// Whether `base` has every prime factor that `a` and `b` share.
pub spec fn has_shared_primes(base: Int, a: Int, b: Int) -> Bool {
  every factor: Unlimited { not is_missed(factor, base, a, b) }
}

pub spec fn is_missed(factor: Unlimited, base: Int, a: Int, b: Int) -> Bool {
  factor.value > 1
    and divides(factor.value, a)
    and divides(factor.value, b)
    and are_coprime(factor.value, base)
}

pub proof fn shared_primes_narrow(base: Int, a: Int, b: Int) {
  require base > 0, a >= 0, b > 0, has_shared_primes(base, a, b)
  claim has_shared_primes(euclid(euclid(base, a), b), a, b)
  claim if euclid(euclid(base, a), b) == 1 { are_coprime(a, b) }

  narrow = euclid(euclid(base, a), b)
  prove every factor: Unlimited { not is_missed(factor, narrow, a, b) } by {
    common = euclid(factor.value, base)
    euclid_divides(factor.value, base)
    dividing_is_transitive(common, factor.value, b)
    divides_euclid(common, base, a)
  }

  coprime_by_sum(euclid(a, b), 1, 0, 1)
}

// A common divisor that's a sum of multiples of the two numbers is their greatest.
proof fn euclid_by_sum(a: Int, b: Int, divisor: Int, x: Int, y: Int) {
  require a >= 0, b >= 0, divides(divisor, a), divides(divisor, b), x * a + y * b == divisor
  claim euclid(a, b) == divisor

  greatest = euclid(a, b)
  euclid_divides(a, b)
  divides_euclid(divisor, a, b)
  sum_is_divided(greatest, a, b, x, y)
}

proof fn sum_is_divided(divisor: Int, a: Int, b: Int, x: Int, y: Int) {
  require divides(divisor, a), divides(divisor, b)
  claim divides(divisor, x * a + y * b)
}

pub proof fn euclid_of_multiples(a: Int, b: Int, factor: Int) {
  require a >= 0, b > 0, factor > 0
  claim euclid(a * factor, b * factor) == factor * euclid(a, b)

  shared = euclid(a, b)
  (x, y) = bezout(a, b)
  euclid_divides(a, b)
  euclid_by_sum(a * factor, b * factor, factor * shared, x, y)
}

spec fn magnitude(n: Int) -> Int {
  if n < 0 { -n } else { n }
}

proof fn signed_sum_is_divided(divisor: Int, a: Int, b: Int, x: Int, y: Int, sum: Int) {
  require divides(divisor, magnitude(a)), divides(divisor, magnitude(b)), sum == x * a + y * b
  claim divides(divisor, magnitude(sum))
}

// Steps that can be undone keep the greatest common divisor.
pub proof fn steps_keep_euclid(a: Int, b: Int, p: Int, q: Int, r: Int, s: Int) {
  spec (c, d) = (p * a + q * b, r * a + s * b)

  require (p * s - q * r) is 1 | -1

  claim euclid(magnitude(c), magnitude(d)) == euclid(magnitude(a), magnitude(b))

  (before, after) = (euclid(magnitude(a), magnitude(b)), euclid(magnitude(c), magnitude(d)))
  turn = p * s - q * r
  prove a == turn * s * c - turn * q * d and b == turn * p * d - turn * r * c
  if before > 0 {
    euclid_divides(magnitude(a), magnitude(b))
    divides_euclid(before, magnitude(c), magnitude(d))

    signed_sum_is_divided(after, c, d, turn * s, -turn * q, a)
    signed_sum_is_divided(after, c, d, -turn * r, turn * p, b)
    divides_euclid(after, magnitude(a), magnitude(b))
  }
}

// Whether `base` has every prime factor of `n`.
pub spec fn has_primes_of(base: Int, n: Int) -> Bool {
  n > 0 and every other: Unlimited { stays_coprime(other, base, n) }
}

pub spec fn stays_coprime(other: Unlimited, base: Int, n: Int) -> Bool {
  if are_coprime(other.value, base) { are_coprime(other.value, n) }
}

pub proof fn multiple_has_primes(n: Int, multiple: Int) {
  require divides(n, multiple), multiple >= 0
  claim has_primes_of(multiple, n)

  prove every other: Unlimited { stays_coprime(other, multiple, n) } by {
    if are_coprime(other.value, multiple) { factors_are_coprime(other.value, 1, n, multiple / n) }
  }
}

pub proof fn product_has_no_new_primes(base: Int, a: Int, b: Int) {
  require has_primes_of(base, a), has_primes_of(base, b)
  claim has_primes_of(base, a * b)

  prove every other: Unlimited { stays_coprime(other, base, a * b) } by {
    if are_coprime(other.value, base) { product_is_coprime(other.value, a, b) }
  }
}

// Whether `rest` is `n`, divided by a number that has only primes of `base`.
pub spec fn is_divided_by_primes_of(rest: Int, n: Int, base: Int) -> Bool {
  divides(rest, n) and has_primes_of(base, n / rest)
}

pub proof fn dividing_starts(n: Int, base: Int) {
  require n > 0, base >= 0
  claim is_divided_by_primes_of(n, n, base)
}

pub proof fn dividing_goes_on(rest: Int, before: Int, factor: Int, n: Int, base: Int) {
  require is_divided_by_primes_of(before, n, base), is_divided_by_primes_of(rest, before, factor)
  require has_primes_of(base, factor)
  claim is_divided_by_primes_of(rest, n, base)

  product_has_no_new_primes(base, n / before, before / rest)
}

pub proof fn unshared_primes_keep_euclid(a: Int, b: Int, rest: Int, unshared: Int) {
  require is_divided_by_primes_of(rest, b, unshared), are_coprime(a, unshared)
  claim euclid(a, b) == euclid(a, rest)

  (shared, removed) = (euclid(a, rest), b / rest)
  prove stays_coprime(Unlimited { value: a }, unshared, removed)
  (x, y) = bezout(a, rest)
  (u, v) = bezout(a, removed)
  euclid_divides(a, rest)
  dividing_is_transitive(shared, rest, b)
  euclid_by_sum(a, b, shared, x + y * rest * u, y * v)
}

pub proof fn rest_has_other_primes(rest: Int, n: Int, base: Int) {
  require base > 0, is_divided_by_primes_of(rest, n, base)
  claim has_primes_of(base * rest, base) and has_primes_of(base * rest, n)

  multiple_has_primes(base, base * rest)
  product_has_no_new_primes(base * rest, rest, n / rest)
}

pub proof fn power_has_no_new_primes(base: Int, scale: Int, growth: Int, exponent: Int) {
  require has_primes_of(base, scale), has_primes_of(base, growth)
  decreases exponent
  claim has_primes_of(base, scale * power(growth, exponent))

  if exponent > 0 {
    power_has_no_new_primes(base, scale, growth, exponent - 1)
    product_has_no_new_primes(base, scale * power(growth, exponent - 1), growth)
  }
}

// A least common multiple has the primes of both numbers, and no others.
pub proof fn common_multiple_has_primes(a: Int, b: Int, common: Int) {
  require a > 0, b > 0, common == a * (b / euclid(a, b))
  claim has_primes_of(common, a) and has_primes_of(common, b) and has_primes_of(a * b, common)

  shared = euclid(a, b)
  euclid_divides(a, b)
  multiple_is_divided(b, a / shared, common)
  multiple_is_divided(common, shared, a * b)
  multiple_has_primes(a, common)
}

pub proof fn shared_primes_are_among_all(base: Int, other: Int, n: Int) {
  require has_primes_of(base, n)
  claim has_shared_primes(base, other, n)

  prove every factor: Unlimited { not is_missed(factor, base, other, n) }
}
