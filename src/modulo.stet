// Remainders modulo a prime that fits in 64 bits.
import big { Integer, Nat }
import ../field { Field }
import ./primes
import ./ring { Ring, values }
import ./theory/fermat
import ./theory/sums { column, congruent }

// Its numbers are u64s. It takes any u64 as its remainder, and returns only those below the prime.
pub type Modulo { pub readonly prime: u64 } where prime >= 2
Modulo is Equal

pub Modulo is Shown {
  fn text(self) -> Text { "remainders modulo {@prime}" }
}

// Modulo any other number, some remainders can't be divided by, so no recurrence could be
// shortened.
pub data NotPrime { modulus: Nat }

NotPrime is Shown {
  fn text(self) -> Text { "the modulus {@modulus} isn't prime" }
}

pub fn Modulo.new(prime: u64) -> Modulo fails NotPrime {
  claim succeeds == primes.is_prime(Nat.from_u64(prime))
  claim if succeeds { result.prime == prime }

  modulus = Nat.from_u64(prime)
  if not primes.is_prime(modulus) { fail NotPrime { modulus } }
  Modulo { prime }
}

// The field of the largest prime that's less than `limit`.
internal fn Modulo.below(limit: u64) -> Modulo {
  require limit > 2

  var prime = limit - 1
  while not primes.is_prime(Nat.from_u64(prime)) { prime -= 1 }
  Modulo { prime }
}

// The remainder of a whole number of any size.
pub fn Modulo.from_integer(self, n: Integer) -> u64 {
  claim result == n.value().floor_mod(@prime)

  var remainder: u64 = 0
  for at, limb in reverse n.magnitude.limbs {
    invariant remainder == big.limbs_value(n.magnitude.limbs[at..]) % @prime

    remainder = @reduced_pair(remainder, limb)
  }

  if n.negative { @neg(remainder) } else { remainder }
}

pub Modulo is Ring {
  Element = u64

  spec fn value(self, a: u64) -> Int { a }
  spec fn modulus(self) -> Int { @prime }

  fn from_int(self, n: Int) -> u64 {
    if n >= 0 { @reduced(u64(n)) } else { @prime - 1 - @reduced(u64(-(n + 1))) }
  }

  fn add(self, a: u64, b: u64) -> u64 {
    left = @reduced(a)
    right = @reduced(b)
    if left >= @prime - right { left - (@prime - right) } else { left + right }
  }

  fn neg(self, a: u64) -> u64 { @reduced(@prime - @reduced(a)) }

  fn mul(self, a: u64, b: u64) -> u64 {
    prove a.mul_high(b) * (1 << 64) + (a *% b) == a * b
    @reduced_pair(a.mul_high(b), a *% b)
  }

  // The products' halves are added up separately, and only the totals are divided.
  fn weighted_sum(self, weights: [u64], terms: [u64]) -> u64 {
    var low: i128 = 0, high: i128 = 0
    for i, weight in weights {
      invariant high * (1 << 64) + low
        == column(values(self, weights), values(self, terms), terms.size - 1, i)

      term = terms[terms.size - 1 - i]
      prove weight.mul_high(term) * (1 << 64) + (weight *% term) == weight * term
      low += weight *% term
      high += weight.mul_high(term)
    }

    spec total = high * (1 << 64) + low
    high += low >> 64
    top = @reduced_pair(u64(high >> 64), u64.wrap(high))
    prove top == high % @prime
    prove total == high * (1 << 64) + u64.wrap(low)
    proof sums.reduced_by_multiple(
      total,
      top * (1 << 64) + u64.wrap(low),
      high / @prime * (1 << 64),
      @prime,
    )
    @reduced_pair(top, u64.wrap(low))
  }
}

pub Modulo is Field {
  // By Fermat's little theorem, 1 / a is a^(prime - 2).
  fn inverse(self, a: u64) -> u64? {
    if @reduced(a) == 0 { return none }
    var power: u64 = 1, square = a, exponent = @prime - 2
    while exponent > 0 {
      invariant congruent(power * big.power(square, exponent), big.power(a, @prime - 2), @prime)

      proof fermat.squaring_goes_on(power, square, exponent, @prime)
      if exponent % 2 == 1 { power = @mul(power, square) }
      square = @mul(square, square)
      exponent /= 2
    }

    proof if fermat.is_prime(@prime) { fermat.power_is_inverse(power, a, a, @prime) }
    power
  }
}

// Most numbers are already reduced, and the test is cheaper than dividing.
fn Modulo.reduced(self, n: u64) -> u64 {
  if n < @prime { n } else { n % @prime }
}

// The remainder of high * 2^64 + low.
fn Modulo.reduced_pair(self, high: u64, low: u64) -> u64 {
  claim result == (high * (1 << 64) + low) % @prime

  @reduced(high).div_wide(low, @prime).1
}
