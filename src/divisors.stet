// Greatest common divisors, as the claims define them, and lemmas about them.
import big { Nat, power }
import ./stepping { Unlimited }

// Stet only tests that `Nat.gcd` is right, so the claims about fractions all suppose that it is.
pub spec fn is_gcd_right() -> Bool {
  opaque
  every a: Nat {
    every b: Nat {
      if a.gcd(b) returns found { found.value() == euclid(a.value(), b.value()) }
    }
  }
}

pub fn gcd(a: Nat, b: Nat) -> Nat {
  claim if is_gcd_right() { result.value() == euclid(a.value(), b.value()) }

  a.gcd(b)
}

// The greatest common divisor of two numbers that aren't negative.
pub spec fn euclid(a: Int, b: Int) -> Int {
  decreases b
  claim if a >= 0 and b >= 0 { result >= 0 and (result == 0) == (a == 0 and b == 0) }

  if a < 0 or b <= 0 { a } else { euclid(b, a % b) }
}

pub spec fn are_coprime(a: Int, b: Int) -> Bool { a >= 0 and b >= 0 and euclid(a, b) == 1 }

pub spec fn divides(divisor: Int, n: Int) -> Bool { divisor > 0 and n % divisor == 0 }

pub proof fn multiple_is_divided(divisor: Int, quotient: Int, n: Int) {
  require divisor > 0, n == quotient * divisor
  claim divides(divisor, n) and n / divisor == quotient
}

pub proof fn dividing_is_transitive(a: Int, b: Int, c: Int) {
  require divides(a, b), divides(b, c)
  claim divides(a, c)
}

pub proof fn euclid_divides(a: Int, b: Int) {
  require a >= 0, b >= 0, a + b > 0
  decreases b
  claim divides(euclid(a, b), a) and divides(euclid(a, b), b)

  if b > 0 { euclid_divides(b, a % b) }
}

// Bézout's identity.
spec fn bezout(a: Int, b: Int) -> (Int, Int) {
  opaque

  decreases b
  claim result.0 * a + result.1 * b == euclid(a, b)

  if a < 0 or b <= 0 { return (1, 0) }
  (x, y) = bezout(b, a % b)
  (y, x - a / b * y)
}

pub proof fn divides_euclid(divisor: Int, a: Int, b: Int) {
  require divides(divisor, a), divides(divisor, b)
  claim divides(divisor, euclid(a, b))
}

proof fn coprime_by_sum(a: Int, b: Int, x: Int, y: Int) {
  require a >= 0, b >= 0, x * a + y * b == 1
  claim are_coprime(a, b) and are_coprime(b, a)

  euclid_divides(a, b)
  (ours, theirs) = (euclid(a, b), euclid(b, a))
  multiple_is_divided(ours, x * (a / ours) + y * (b / ours), 1)
}

pub proof fn quotients_are_coprime(a: Int, b: Int) {
  require a >= 0, b > 0
  claim divides(euclid(a, b), a) and divides(euclid(a, b), b)
  claim are_coprime(a / euclid(a, b), b / euclid(a, b))

  shared = euclid(a, b)
  (x, y) = bezout(a, b)
  euclid_divides(a, b)
  coprime_by_sum(a / shared, b / shared, x, y)
}

// Factors of coprime numbers are coprime.
pub proof fn factors_are_coprime(a: Int, a_rest: Int, b: Int, b_rest: Int) {
  require a >= 0, b >= 0, are_coprime(a * a_rest, b * b_rest)
  claim are_coprime(a, b) and are_coprime(b, a)

  (x, y) = bezout(a * a_rest, b * b_rest)
  coprime_by_sum(a, b, x * a_rest, y * b_rest)
}

pub proof fn product_is_coprime(a: Int, b: Int, c: Int) {
  require are_coprime(a, b), are_coprime(a, c)
  claim are_coprime(a, b * c) and are_coprime(b * c, a)

  (x, y) = bezout(a, b)
  (u, v) = bezout(a, c)
  coprime_by_sum(a, b * c, x * u * a + x * v * c + y * b * u, y * v)
}

// A fraction has only one form in lowest terms.
pub proof fn lowest_terms_are_unique(a: Int, b: Int, c: Int, d: Int) {
  require are_coprime(a, b), are_coprime(c, d), b > 0, d > 0, a * d == c * b
  claim a == c and b == d

  (x, y) = bezout(a, b)
  (u, v) = bezout(c, d)
  multiple_is_divided(b, x * c + y * d, d)
  multiple_is_divided(d, u * a + v * b, b)
}

// Whether `base` has every prime factor that `a` and `b` share.
pub spec fn has_shared_primes(base: Int, a: Int, b: Int) -> Bool {
  every factor: Unlimited { not is_missed(factor, base, a, b) }
}

pub spec fn is_missed(factor: Unlimited, base: Int, a: Int, b: Int) -> Bool {
  factor.value > 1
    and divides(factor.value, a)
    and divides(factor.value, b)
    and are_coprime(factor.value, base)
}

pub proof fn shared_primes_narrow(base: Int, a: Int, b: Int) {
  require base > 0, a >= 0, b > 0, has_shared_primes(base, a, b)
  claim has_shared_primes(euclid(euclid(base, a), b), a, b)
  claim if euclid(euclid(base, a), b) == 1 { are_coprime(a, b) }

  narrow = euclid(euclid(base, a), b)
  prove every factor: Unlimited { not is_missed(factor, narrow, a, b) } by {
    common = euclid(factor.value, base)
    euclid_divides(factor.value, base)
    dividing_is_transitive(common, factor.value, b)
    divides_euclid(common, base, a)
  }

  coprime_by_sum(euclid(a, b), 1, 0, 1)
}

proof fn coprime_to_power(a: Int, scale: Int, base: Int, exponent: Int) {
  require are_coprime(a, scale), are_coprime(a, base)
  decreases exponent
  claim are_coprime(a, scale * power(base, exponent))

  if exponent > 0 {
    coprime_to_power(a, scale, base, exponent - 1)
    product_is_coprime(a, scale * power(base, exponent - 1), base)
  }
}

pub proof fn power_has_no_new_primes(scale: Int, base: Int, exponent: Int, other: Int) {
  spec number = scale * power(base, exponent)

  require scale > 0, base > 0

  claim has_shared_primes(scale * base, other, number)

  prove every factor: Unlimited { not is_missed(factor, scale * base, other, number) } by {
    factors_are_coprime(factor.value, 1, scale, base)
    factors_are_coprime(factor.value, 1, base, scale)
    coprime_to_power(factor.value, scale, base, exponent)
    divides_euclid(factor.value, factor.value, number)
  }
}

proof fn sum_is_divided(divisor: Int, a: Int, b: Int, x: Int, y: Int) {
  require divides(divisor, a), divides(divisor, b)
  claim divides(divisor, x * a + y * b)

  multiple_is_divided(divisor, x * (a / divisor) + y * (b / divisor), x * a + y * b)
}

spec fn sign(n: Int) -> Int {
  if n < 0 { -1 } else { 1 }
}

spec fn magnitude(n: Int) -> Int {
  if n < 0 { -n } else { n }
}

proof fn signed_sum_is_divided(divisor: Int, a: Int, b: Int, x: Int, y: Int, sum: Int) {
  require divides(divisor, magnitude(a)), divides(divisor, magnitude(b)), sum == x * a + y * b
  claim divides(divisor, magnitude(sum))

  sum_is_divided(divisor, magnitude(a), magnitude(b), x * sign(a), y * sign(b))
  sum_is_divided(divisor, sum, 0, sign(sum), 0)
}

// Steps that can be undone keep the greatest common divisor.
pub proof fn steps_keep_euclid(a: Int, b: Int, p: Int, q: Int, r: Int, s: Int) {
  spec (c, d) = (p * a + q * b, r * a + s * b)

  require (p * s - q * r) is 1 | -1

  claim euclid(magnitude(c), magnitude(d)) == euclid(magnitude(a), magnitude(b))

  (before, after) = (euclid(magnitude(a), magnitude(b)), euclid(magnitude(c), magnitude(d)))
  turn = p * s - q * r
  prove a == turn * s * c - turn * q * d and b == turn * p * d - turn * r * c
  if before > 0 {
    euclid_divides(magnitude(a), magnitude(b))
    signed_sum_is_divided(before, a, b, p, q, c)
    signed_sum_is_divided(before, a, b, r, s, d)
    divides_euclid(before, magnitude(c), magnitude(d))

    euclid_divides(magnitude(c), magnitude(d))
    signed_sum_is_divided(after, c, d, turn * s, -turn * q, a)
    signed_sum_is_divided(after, c, d, -turn * r, turn * p, b)
    divides_euclid(after, magnitude(a), magnitude(b))
  }
}
