import big { Nat }

fn number(digits: Str) -> Nat { Nat.parse_decimal(digits) else panic("it's all digits") }

fn has_no_factor(n: Int) -> Bool {
  for divisor in 2..=n.isqrt() {
    if n % divisor == 0 { return false }
  }

  n >= 2
}

test "the prime test agrees with trial division on every small number" {
  for n in 0..20_000 { expect is_prime(Nat.from_u64(u64(n))) == has_no_factor(n) }
}

test "the prime test agrees with trial division on 32-bit numbers" (n: u32) {
  expect is_prime(Nat.from_u64(n)) == has_no_factor(n)
}

// The first two are the squares of 1093 and 3511. The last two fool Miller-Rabin to every prime
// base up to 31 and 37.
test "numbers that fool the Miller-Rabin test are refused" {
  n = number(
    each("1194649", "12327121", "3215031751", "3825123056546413051", "318665857834031151167461")
  )
  expect passes_miller_rabin(n) and not is_prime(n)
}

// This is the start of OEIS A217719.
test "the Lucas test is fooled by just the numbers that are known to fool it" {
  var liars = List<Int>()
  for n in 39..30_000 by 2 {
    if passes_lucas(Nat.from_u64(u64(n))) != has_no_factor(n) { liars.push(n) }
  }

  expect liars == [989, 3239, 5777, 10877, 27971, 29681]
  expect liars.all(n => not is_prime(Nat.from_u64(u64(n))))
}

test "the prime test finds the Mersenne primes" {
  var exponents = List<Int>()
  for exponent in 1..700 {
    if is_prime(Nat.from_u64(1).shl(exponent).to_integer().sub_int(1).magnitude) {
      exponents.push(exponent)
    }
  }

  expect exponents == [2, 3, 5, 7, 13, 17, 19, 31, 61, 89, 107, 127, 521, 607]
}
