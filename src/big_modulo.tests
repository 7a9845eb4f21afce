import big { Integer, Nat }

// The largest is 2^127 - 1.
fn any_field() -> BigModulo {
  BigModulo(
    each(Nat.from_u64(2), Nat.from_u64(7), Integer.from_int(2).pow(127).sub_int(1).magnitude)
  )
}

// A number that's a multiple of the prime away from `remainder`, on either side.
data Outside { remainder: i8, multiple: Int }

fn Outside.integer(self, field: BigModulo) -> Integer {
  field.prime.mul_int(@multiple).add_int(@remainder)
}

test "a number outside the range is taken as its remainder" (a: Outside, b: Outside) {
  field = any_field()
  (x, y) = (a.integer(field), b.integer(field))
  (i, j) = (Int(a.remainder), Int(b.remainder))
  expect field.add(x, y) == field.from_int(i + j)
  expect field.sub(x, y) == field.from_int(i - j)
  expect field.mul(x, y) == field.from_int(i * j)
  expect field.weighted_sum([x, y], [x, y]) == field.from_int(2 * i * j)
}

test "everything but a multiple of the prime has an inverse, inside the range" (a: Outside) {
  field = any_field()
  number = a.integer(field)
  expect (field.inverse(number) is none) == field.from_int(a.remainder).is_zero()
  if field.inverse(number) is some(inverse) {
    expect inverse.sign() == 1 and inverse.compare(field.prime) == -1
    expect field.mul(number, inverse) == Integer.from_int(1)
  }
}

fn inverse_modulo_seven(n: Int) -> Int? {
  (try BigModulo(Nat.from_u64(7)).inverse(Integer.from_int(n))).to_int()
}

test inverse_modulo_seven {
  2   => some(4)
  -2  => some(3)
  9   => some(4)
  0   => none
  7   => none
  -14 => none
}
