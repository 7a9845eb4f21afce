import big { Nat }

fn plain_gcd(a: Nat, b: Nat) -> Nat {
  var larger = copy a, smaller = copy b
  while larger.long_div_rem(smaller) is some(division) {
    (larger, smaller) = (smaller, division.remainder)
  }

  larger
}

// Every claim about fractions supposes this.
test "the library's greatest common divisor is Euclid's" (
  a: List<u64>,
  b: List<u64>,
  shared: List<u64>,
) {
  factor = Nat.from_limbs(shared).add(Nat.from_u64(1))
  (left, right) = (Nat.from_limbs(a).mul(factor), Nat.from_limbs(b).mul(factor))
  expect gcd(left, right) == plain_gcd(left, right)
}

test "so it is for numbers of thousands of digits" {
  (two, three, seven) = (Nat.from_u64(2), Nat.from_u64(3), Nat.from_u64(7))
  shared = three.pow(each(0, 50, 9000)).mul(two.pow(each(0, 64, 999)))
  expect gcd(shared.mul(seven.pow(8000)), shared.mul(three.pow(each(0, 14_000)))) == shared
}
