import big { Integer, Nat }
import recurrent { BigModulo, DifferentFields, Field, NotPrime, Ring, Sequence }
import ./plain { Recipe, expect_shortest }

fn below_power_of_two(exponent: Size, gap: Int) -> Nat {
  Integer.from_int(2).pow(exponent).sub_int(gap).magnitude
}

test "a large modulus that isn't prime is refused" {
  expect BigModulo(below_power_of_two(128, 1)) fails NotPrime { .. }
  expect BigModulo(below_power_of_two(127, 1).pow(2)) fails NotPrime { .. }
  expect BigModulo(Nat.from_u64(each(0, 1))) fails NotPrime { .. }
}

fn worked_on<F: Field>(field: F, a: Recipe, b: Recipe) -> Text {
  mixed = a.sequence(field).mul(b.sequence(field)).sub(a.sequence(field)).running_totals()
  "{mixed.thin(1000, start: 7)} {mixed.term(Int.max_value())}"
}

test "BigModulo agrees with Modulo on a prime that fits in 64 bits" (a: Recipe, b: Recipe) {
  small = plain.any_modulo()
  expect worked_on(BigModulo(Nat.from_u64(small.prime)), a, b) == worked_on(small, a, b)
}

test "a sequence modulo 2^255 - 19 is shortened, and jumps as it steps" (recipe: Recipe) {
  field = BigModulo(below_power_of_two(255, 19))
  terms = recipe.terms(field, 20)
  sequence = recipe.sequence(field)
  expect_shortest(sequence, terms)
  for position, term in terms { expect sequence.term(position) == term }
}

test "a jump by the prime obeys Fermat's little theorem" {
  prime = below_power_of_two(521, 1)
  powers = Sequence.from_ints(BigModulo(prime), [12_345], [1])
  expect powers.distant_term(prime) == Integer.from_int(12_345)
}

test "sequences modulo different large primes can't be mixed" {
  a = Sequence.from_ints(BigModulo(below_power_of_two(127, 1)), [1], [1])
  b = Sequence.from_ints(BigModulo(below_power_of_two(89, 1)), [1], [1])
  expect a.add(b) fails DifferentFields { .. }
}

test "weights, terms and factors are taken modulo the prime" {
  field = BigModulo(Nat.from_u64(7))
  numbers = [-2, 15, -7, 30].map(n => Integer.from_int(n))
  sequence = Sequence.new(field, numbers[..2], numbers[2..])
  expect sequence == Sequence.from_ints(field, [5, 1], [0, 2])
  expect "{sequence.scale(numbers[0]).terms(3)}" == "[0, 3, 1]"
  expect "{Sequence.constant(field, numbers[0]).terms(2)}" == "[5, 5]"
}

test "modulo 2^127 - 1, the square of Fibonacci numbers that start 20 terms late" {
  field = BigModulo(below_power_of_two(127, 1))
  late = Sequence.from_ints(field, [1, 1], [0, 1]).prepend(List.filled(20, field.from_int(0)))
  square = late.mul(late)
  expect square.order() == 23 and square.term(30) == Integer.from_int(3025)
}
