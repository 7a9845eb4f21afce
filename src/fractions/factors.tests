import big { Nat }
import random

fn plain_gcd(a: Nat, b: Nat) -> Nat {
  var larger = copy a, smaller = copy b
  while larger.long_div_rem(smaller) is some(division) {
    (larger, smaller) = (smaller, division.remainder)
  }

  larger
}

// Every claim about fractions supposes this.
test "the library's greatest common divisor is Euclid's" (
  a: List<u64>,
  b: List<u64>,
  shared: List<u64>,
) {
  factor = Nat.from_limbs(shared).add(Nat.from_u64(1))
  (left, right) = (Nat.from_limbs(a).mul(factor), Nat.from_limbs(b).mul(factor))
  expect library_gcd(left, right) == plain_gcd(left, right)
}

test "the library's greatest common divisor is right for numbers of thousands of digits" {
  (two, three, seven) = (Nat.from_u64(2), Nat.from_u64(3), Nat.from_u64(7))
  shared = three.pow(each(0, 50, 9000)).mul(two.pow(each(0, 64, 999)))
  expect library_gcd(shared.mul(seven.pow(8000)), shared.mul(three.pow(each(0, 14_000)))) == shared
}

// The powers of a prime that are left out, tried one square at a time, or divided out from the top.
type Power = absent | low(u8) | high(u8)

fn number(powers: [Power; 4]) -> Nat {
  var product = Nat.from_u64(1)
  for i, prime in [2, 5, 4093, 4099] {
    exponent = match powers[i] {
      :absent => 0
      :low(n) => n % 70
      :high(n) => 5 * Int(n)
    }

    product = product.mul(Nat.from_u64(u64(prime)).pow(exponent))
  }

  product
}

test "dividing out small primes agrees with Nat.gcd" (
  ours: [Power; 4],
  theirs: [Power; 4],
  more: u8,
) {
  (a, b) = (number(ours).mul(Nat.from_u64(more)), number(theirs))
  expect gcd_by_small_primes(a, b) == a.gcd(b)
}

test "just the base's primes are divided out" (powers: [Power; 4]) {
  rest = number([:absent, powers[1], powers[2], :absent])
  expect without_primes_of(number(powers), Nat.from_u64(4 * 3 * 4099)) == rest
}

fn drawn(edit rng: random.Rng, bytes: Size) -> Nat {
  Nat.from_bytes(List.filled_by(bytes, _ => u8(rng.below(256))))
}

test "the half-GCD algorithm agrees with Nat.gcd" (seed: u16, sizes: [u8; 3]) {
  var rng = random.new(seed)
  shared = drawn(edit rng, sizes[0] / 2 + 1)
  (a, b) = (drawn(edit rng, sizes[1]).mul(shared), drawn(edit rng, sizes[2]).mul(shared))
  expect halving_gcd(a, b, min_bits: each(0, 200)) == a.gcd(b)
  expect nearby_gcd(a, b, shortfall: 8 * Int(max(sizes[1], sizes[2])) + 8) == a.gcd(b)
}

// Euclid's algorithm is run backward, through runs of ones and quotients around powers of 2.
test "the half-GCD algorithm copes with any quotients" (runs: List<(u8, u8, Bool)>) {
  var a = Nat.from_u64(91), b = Nat.zero()
  for (ones, power, is_below) in runs.first_items(12) {
    for _ in 0..ones { (a, b) = (a.add(b), a) }
    multiple = a.shl(Int(power) + 1).to_integer().sub(a.to_integer().mul_int(Int(is_below)))
    (a, b) = (multiple.magnitude.add(b), a)
  }

  expect halving_gcd(a, b, min_bits: 0) == Nat.from_u64(91)
    and halving_gcd(b, a, min_bits: 0) == Nat.from_u64(91)
}
