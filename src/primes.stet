// Tells primes from other numbers, by the Baillie-PSW test. That's known to be right for every
// number below 2^64, and nobody has found a larger one that it gets wrong.
import big { Integer, Nat }
import ./division { divide, floor_divide }

// Most numbers have one of these as a factor, and dividing is much quicker than the full test.
const small_primes = [2, 3, 5, 7, 11, 13, 17, 19, 23, 29, 31, 37]

pub fn is_prime(n: Nat) -> Bool {
  if n.bit_length() < 2 { return false }
  for prime in small_primes {
    if small_remainder(n, prime) == 0 { return n.to_u64() == u64(prime) }
  }

  passes_miller_rabin(n) and passes_lucas(n)
}

// The strong test to base 2, for an odd `n` above 2.
fn passes_miller_rabin(n: Nat) -> Bool {
  minus_one = n.to_integer().sub_int(1).magnitude
  (odd, twos) = without_twos(minus_one)
  var power = big.pow_mod(Nat.from_u64(2), odd, n) else panic("the modulus isn't 0")
  if power.to_u64() == 1 { return true }
  for _ in 0..twos {
    if power == minus_one { return true }
    power = divide(power.mul(power), n).remainder
  }

  false
}

// The extra strong Lucas test, for an odd `n` above 37. It looks at the sequence V that begins 2,
// p, and goes on by V(k + 1) = p V(k) - V(k - 1).
fn passes_lucas(n: Nat) -> Bool {
  p = lucas_parameter(n) else return false
  (odd, twos) = without_twos(n.add(Nat.from_u64(1)))
  modulus = n.to_integer()

  // These are V(k) and V(k + 1), where k is the bits of `odd` that have been read.
  var v = Integer.from_int(2), next = Integer.from_int(p)
  for bit in reverse 0..odd.bit_length() {
    between = floor_divide(v.mul(next).sub_int(p), modulus).remainder
    (v, next) = if odd.has_bit(bit) {
      (between, doubled(next, modulus))
    } else {
      (doubled(v, modulus), between)
    }
  }

  is_plus_or_minus_two = v.to_int() == 2 or v.add_int(2).magnitude == n
  if is_plus_or_minus_two
      and floor_divide(v.mul_int(p).sub(next.mul_int(2)), modulus).remainder.is_zero() {
    return true
  }

  for _ in 1..twos {
    if v.is_zero() { return true }
    v = doubled(v, modulus)
  }

  false
}

// Turns V(k) into V(2k).
fn doubled(v: Integer, modulus: Integer) -> Integer {
  floor_divide(v.mul(v).sub_int(2), modulus).remainder
}

// Returns the least p from 3 up for which the Jacobi symbol of p^2 - 4 over `n` is -1, or none if
// the search shows that `n` isn't prime.
fn lucas_parameter(n: Nat) -> Int? {
  if n.sqrt().pow(2) == n { return none }  // A square has no such p.
  var p = 3
  while jacobi_symbol(p * p - 4, n) == 1 { p += 1 }

  // A symbol of 0 means that `n` shares a factor with p - 2 or p + 2, which are smaller than it.
  if jacobi_symbol(p * p - 4, n) == 0 { none } else { p }
}

// The Jacobi symbol of a positive number over an odd `n`.
fn jacobi_symbol(number: Int, n: Nat) -> Int {
  // The symbol repeats every 4 * number, so the rest can be done in Ints.
  var top = number, bottom = small_remainder(n, 4 * number), sign = 1
  while top != 0 {
    if top % 2 == 0 {
      top /= 2
      if bottom % 8 is 3 | 5 { sign = -sign }
    } else {
      if top % 4 == 3 and bottom % 4 == 3 { sign = -sign }
      (top, bottom) = (bottom % top, top)
    }
  }

  if bottom == 1 { sign } else { 0 }
}

// Returns the odd part of a positive number, and how many times 2 divides it.
fn without_twos(n: Nat) -> (Nat, Int) {
  twos = n.trailing_zeros() else panic("the number isn't 0")
  (n.shr(twos), twos)
}

fn small_remainder(n: Nat, divisor: Int) -> Int {
  floor_divide(n.to_integer(), Integer.from_int(divisor)).remainder.to_int()
    else panic("it's below an Int")
}
