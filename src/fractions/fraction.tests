type Denominator = i16 where it != 0

test "a fraction is kept in lowest terms, with its sign on top" {
  expect "{Fraction(6, -8)}" == "-3/4" and "{Fraction(-10, -2)}" == "5"
  expect Fraction(0, -7) == Fraction.from_int(0)
  expect "{Fraction(Int.min_value(), -1)}" == "9223372036854775808"
}

test "nothing is divided by zero" {
  expect Fraction(1, 0) fails ZeroDenominator {}
  expect Fraction(0, 1).inverse() is none
}

test "arithmetic follows the school rules" (
  top: i16,
  bottom: Denominator,
  other_top: i16,
  other_bottom: Denominator,
) {
  (a, b, c, d) = (Int(top), Int(bottom), Int(other_top), Int(other_bottom))
  x = Fraction(a, b)
  y = Fraction(c, d)
  expect x.numerator.mul_int(b) == x.denominator.to_integer().mul_int(a)
  expect x.numerator.magnitude.gcd(x.denominator).to_u64() == 1
  expect x.add(y) == Fraction(a * d + c * b, b * d)
  expect x.sub(y) == Fraction(a * d - c * b, b * d)
  expect x.mul(y) == Fraction(a * c, b * d)
  if a != 0 { expect x.inverse() == Fraction(b, a) }
}

test "a weighted sum is the sum of its products" (parts: List<(i8, Denominator, i8, Denominator)>) {
  var weights = List<Fraction>(), terms = List<Fraction>(), total = Fraction(0, 1)
  for (a, b, c, d) in parts {
    weights.push(Fraction(a, b))
    terms.insert(0, Fraction(c, d))
    total = total.add(Fraction(Int(a) * c, Int(b) * d))
  }

  expect weighted_sum(weights, terms) == total
}

test "canceling known factors gives lowest terms" (top: i16, powers: [u8; 4]) {
  two = Integer.from_int(2)
  three = Integer.from_int(3)
  numerator = two.pow(powers[0]).mul(three.pow(powers[1])).mul_int(top)
  denominator = two.pow(powers[2]).mul(three.pow(powers[3]))
  var parts = Uncanceled { numerator, denominator: denominator.magnitude }
  parts.cancel_primes_of(Nat.from_u64(each(6, 12, 30)))
  lowest = Fraction.from_integers(numerator, denominator)
  expect parts.numerator == lowest.numerator and parts.denominator == lowest.denominator
}
