// What a prime is, as the claims define it, and why remainders modulo one can be divided. None of
// this is compiled.
import big { power }
import ./sums { congruent }

pub spec fn is_prime(n: Int) -> Bool {
  opaque
  n >= 2 and every divisor in 2..n { n % divisor != 0 }
}

pub spec fn vanishes(n: Int, modulus: Int) -> Bool { congruent(n, 0, modulus) }

pub proof fn one_remains(prime: Int) {
  require is_prime(prime)
  claim prime >= 2 and not vanishes(1, prime)
}

pub proof fn multiple_vanishes(n: Int, factor: Int, modulus: Int) {
  require vanishes(n, modulus)
  claim vanishes(factor * n, modulus)
}

pub proof fn difference_vanishes(a: Int, b: Int, modulus: Int) {
  claim congruent(a, b, modulus) == vanishes(a - b, modulus)

  if congruent(a, b, modulus) { sums.congruent_sums(a, b, b, b, -1, modulus) }
  if vanishes(a - b, modulus) { sums.congruent_sums(a - b, 0, b, b, 1, modulus) }
}

pub proof fn congruent_products(a: Int, b: Int, c: Int, d: Int, modulus: Int) {
  require congruent(a, b, modulus), congruent(c, d, modulus)
  claim congruent(a * c, b * d, modulus)

  sums.congruent_sums(0, 0, a, b, c, modulus)
  sums.congruent_sums(0, 0, c, d, b, modulus)
}

// Euclid's lemma: if a prime divides a product, it divides one of the factors.
pub proof fn factor_vanishes(a: Int, b: Int, prime: Int) {
  require is_prime(prime), vanishes(a * b, prime), not vanishes(a, prime)
  claim vanishes(b, prime)

  small_factor_cancels(a.floor_mod(prime), b, prime)
}

proof fn small_factor_cancels(a: Int, b: Int, prime: Int) {
  require is_prime(prime), 0 < a < prime, vanishes(a * b, prime)
  decreases a
  claim vanishes(b, prime)

  if a > 1 { small_factor_cancels(prime % a, b, prime) }
}

// The binomial coefficient, by Pascal's triangle.
spec fn choose(n: Int, k: Int) -> Int {
  decreases n
  claim if k < 0 or k > max(n, 0) { result == 0 }
  claim if k == 0 or k == max(n, 0) { result == 1 }

  if n <= 0 {
    return if k == 0 { 1 } else { 0 }
  }

  choose(n - 1, k - 1) + choose(n - 1, k)
}

proof fn neighbors_in_row(n: Int, k: Int) {
  require n >= 0
  decreases n
  claim k * choose(n, k) == (n - k + 1) * choose(n, k - 1)

  if n > 0 {
    neighbors_in_row(n - 1, k)
    neighbors_in_row(n - 1, k - 1)
  }
}

// The first `count` terms of the binomial expansion of (a + 1)^n.
spec fn expansion(a: Int, n: Int, count: Int) -> Int {
  decreases count

  if count <= 0 { return 0 }
  expansion(a, n, count - 1) + choose(n, count - 1) * power(a, count - 1)
}

proof fn expansion_of_next_row(a: Int, n: Int, count: Int) {
  require n >= 1
  decreases count
  claim expansion(a, n, count) == expansion(a, n - 1, count) + a * expansion(a, n - 1, count - 1)

  if count > 0 { expansion_of_next_row(a, n, count - 1) }
}

proof fn binomial_theorem(a: Int, n: Int) {
  require n >= 0
  decreases n
  claim expansion(a, n, n + 1) == power(a + 1, n)

  if n > 0 {
    binomial_theorem(a, n - 1)
    expansion_of_next_row(a, n, n + 1)
  }
}

// A prime divides each coefficient of its row but the first and the last.
proof fn inner_terms_vanish(a: Int, prime: Int, count: Int) {
  require is_prime(prime), 1 <= count <= prime
  decreases count
  claim congruent(expansion(a, prime, count), 1, prime)

  if count > 1 {
    k = count - 1
    inner_terms_vanish(a, prime, k)
    neighbors_in_row(prime - 1, k)
    small_factor_cancels(k, choose(prime, k), prime)
    sums.congruent_sums(expansion(a, prime, k), 1, choose(prime, k), 0, power(a, k), prime)
  }
}

proof fn little_theorem(a: Int, prime: Int) {
  require is_prime(prime), a >= 0
  decreases a
  claim congruent(power(a, prime), a, prime)

  if a > 0 {
    little_theorem(a - 1, prime)
    binomial_theorem(a - 1, prime)
    inner_terms_vanish(a - 1, prime, prime)
    sums.congruent_sums(expansion(a - 1, prime, prime), 1, power(a - 1, prime), a - 1, 1, prime)
  }
}

// Whether `candidate` is 1 / a, in its standard form.
pub spec fn is_inverse(candidate: Int, a: Int, prime: Int) -> Bool {
  0 <= candidate < prime and congruent(a * candidate, 1, prime)
}

// By Fermat's little theorem, 1 / a is a^(prime - 2).
pub proof fn power_is_inverse(candidate: Int, a: Int, base: Int, prime: Int) {
  require is_prime(prime), not vanishes(a, prime), base >= 0, congruent(base, a, prime)
  require 0 <= candidate < prime, congruent(candidate, power(base, prime - 2), prime)
  claim is_inverse(candidate, a, prime)

  one_remains(prime)
  product = base * power(base, prime - 2)
  little_theorem(base, prime)
  factor_vanishes(base, product - 1, prime)
  difference_vanishes(product, 1, prime)
  congruent_products(base, a, power(base, prime - 2), candidate, prime)
}

pub proof fn power_of_congruent(a: Int, b: Int, n: Int, modulus: Int) {
  require congruent(a, b, modulus)
  decreases n
  claim congruent(power(a, n), power(b, n), modulus)

  if n > 0 {
    power_of_congruent(a, b, n - 1, modulus)
    congruent_products(a, b, power(a, n - 1), power(b, n - 1), modulus)
  }
}

proof fn power_of_square(a: Int, n: Int) {
  require n >= 0
  decreases n
  claim power(a * a, n) == power(a, 2 * n)

  if n > 0 { power_of_square(a, n - 1) }
}

// One pass of raising to a power by squaring, from the exponent's lowest bit up.
pub proof fn squaring_goes_on(so_far: Int, square: Int, exponent: Int, modulus: Int) {
  spec next = if exponent % 2 == 1 { sums.reduced(so_far * square, modulus) } else { so_far }

  require exponent > 0

  claim congruent(
    next * power(sums.reduced(square * square, modulus), exponent / 2),
    so_far * power(square, exponent),
    modulus,
  )

  next_square = sums.reduced(square * square, modulus)
  exact = if exponent % 2 == 1 { so_far * square } else { so_far }
  power_of_congruent(next_square, square * square, exponent / 2, modulus)
  power_of_square(square, exponent / 2)
  congruent_products(
    next,
    exact,
    power(next_square, exponent / 2),
    power(square, 2 * (exponent / 2)),
    modulus,
  )
}
