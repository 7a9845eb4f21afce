import big { Nat }

// The powers of a prime that are left out, tried one square at a time, or divided out from the top.
type Power = absent | low(u8) | high(u8)

fn number(powers: [Power; 4]) -> Nat {
  var product = Nat.from_u64(1)
  for i, prime in [2, 5, 4093, 4099] {
    exponent = match powers[i] {
      :absent => 0
      :low(n) => n % 70
      :high(n) => 5 * Int(n)
    }

    product = product.mul(Nat.from_u64(u64(prime)).pow(exponent))
  }

  product
}

test "dividing out small primes agrees with Nat.gcd" (
  ours: [Power; 4],
  theirs: [Power; 4],
  more: u8,
) {
  (a, b) = (number(ours).mul(Nat.from_u64(more)), number(theirs))
  expect gcd_by_small_primes(a, b) == a.gcd(b)
}

test "just the base's primes are divided out" (powers: [Power; 4]) {
  rest = number([:absent, powers[1], powers[2], :absent])
  expect without_primes_of(number(powers), Nat.from_u64(4 * 3 * 4099)) == rest
}
