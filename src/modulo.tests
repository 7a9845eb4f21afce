import big { Integer, Nat }

const largest_prime: u64 = 18_446_744_073_709_551_557

fn any_field() -> Modulo {
  Modulo(each(2, 3, 1_000_000_007, 9_223_372_036_854_775_783, largest_prime))
}

fn whole(n: u64) -> Integer { Nat.from_u64(n).to_integer() }

fn plain_remainder(n: Integer, field: Modulo) -> u64? {
  (try n.div_rem_floor(whole(field.prime))).remainder.magnitude.to_u64()
}

test "a modulus that isn't prime is refused" {
  modulus: u64 = each(0, 1, 4, 561, 1_000_000_000, u64.max_value())
  expect Modulo(modulus) fails NotPrime { .. }
}

test "arithmetic agrees with that of big integers" (a: u64, b: u64, n: Int) {
  field = any_field()
  expect field.from_int(n) == plain_remainder(Integer.from_int(n), field)
  expect field.from_integer(whole(a).mul_int(n)) == plain_remainder(whole(a).mul_int(n), field)
  expect field.add(a, b) == plain_remainder(whole(a).add(whole(b)), field)
  expect field.sub(a, b) == plain_remainder(whole(a).sub(whole(b)), field)
  expect field.mul(a, b) == plain_remainder(whole(a).mul(whole(b)), field)
}

test "a weighted sum agrees with that of big integers" (pairs: List<(u64, u64)>) {
  field = any_field()
  var total = Integer.from_int(0)
  for (weight, term) in pairs { total = total.add(whole(weight).mul(whole(term))) }
  weights = pairs.map(pair => pair.0)
  terms = pairs.map(pair => pair.1).reversed()
  expect field.weighted_sum(weights, terms) == plain_remainder(total, field)
}

test "a long sum of the largest products doesn't overflow" {
  minus_ones = List.filled(100_000, largest_prime - 1)
  expect Modulo(largest_prime).weighted_sum(minus_ones, minus_ones) == 100_000
}

test "everything but zero has an inverse" (a: u64) {
  field = any_field()
  if field.inverse(a) is some(inverse) {
    expect field.mul(a, inverse) == 1
  } else {
    expect a % field.prime == 0
  }
}
