import big { Integer, Nat }
import ../berlekamp_massey
import ../modulo { Modulo }
import ../recurrence { Recurrence }
import ./fraction { Fraction }
import ./fractions { Fractions }

// The primes that are tried first can be made unlucky by putting them into the numbers.
type Factor = one | first_prime | second_prime | first_two_primes
data Number { small: i8, times: Factor, over: Factor, plus_one: Bool }
type Columns = List<(Number, Number)> where it.size <= 4

fn Factor.integer(self) -> Integer {
  first = Modulo.below(u64.max_value()).prime
  second = Modulo.below(first).prime
  match self {
    :one => Integer.from_int(1)
    :first_prime => Nat.from_u64(first).to_integer()
    :second_prime => Nat.from_u64(second).to_integer()
    :first_two_primes => Nat.from_u64(first).mul(Nat.from_u64(second)).to_integer()
  }
}

fn Number.fraction(self) -> Fraction {
  ratio = Fraction.from_integers(@times.integer().mul_int(@small), @over.integer())
  ratio.add(Fraction.from_int(Int(@plus_one)))
}

test "fitting by primes agrees with Berlekamp-Massey on the fractions themselves" (
  columns: Columns,
) {
  weights = columns.map(column => column.0.fraction())
  first_terms = columns.map(column => column.1.fraction())
  terms = Recurrence { ring: Fractions {}, weights, first_terms }.terms(2 * columns.size)
  expect shortest_weights(terms) == berlekamp_massey.shortest_weights(Fractions {}, terms)
}

test "each kind of unlucky prime is passed over" {
  one = Fraction.from_int(1)
  unlucky = Fraction.from_integer(each(Factor.all).integer())
  inverse = unlucky.inverse() else panic("it isn't zero")
  expect shortest_weights([inverse, inverse]) == [one]  // It divides a denominator.
  expect shortest_weights([unlucky, unlucky]) == [one]  // The order is too low.
  expect shortest_weights([unlucky, one]) == [inverse]  // The order is too high.

  // The first guess is wrong.
  expect shortest_weights([one, unlucky.add(one)]) == [unlucky.add(one)]
}

test "weights of hundreds of digits are recovered" {
  large = Integer.from_int(-7).pow(501)
  weights = [
    Fraction.from_integer(large),
    Fraction.from_integers(large.add_int(1), Integer.from_int(3).pow(400)),
  ]
  first_terms = [Fraction(1, 5), Fraction(2, 1)]
  expect shortest_weights(Recurrence { ring: Fractions {}, weights, first_terms }.terms(4))
    == weights
}

test "fitting agrees with Berlekamp-Massey on terms that are too few to settle a recurrence" (
  numbers: List<i8>,
) {
  terms = numbers.first_items(12).map(n => Fraction.from_int(n))
  expect shortest_weights(terms) == berlekamp_massey.shortest_weights(Fractions {}, terms)
}

// The weights 1, 2, 3 and so on give a sequence of that order, and one of them is then spoiled.
test "unlucky primes are passed over in a long recurrence" {
  unlucky = Fraction.from_integer(each(Factor.all).integer())
  inverse = unlucky.inverse() else panic("it isn't zero")
  var weights = List.filled_by(20, i => Fraction.from_int(i + 1))
  at = each(0, 19)
  weights[at] = each(unlucky, inverse, unlucky.add(weights[at]))

  // With these first terms, no shorter recurrence fits, and the last weight shows only at the end.
  zeros = List.filled(19, Fraction.from_int(0))
  first_terms = zeros + [each(Fraction.from_int(1), unlucky)]
  terms = Recurrence { ring: Fractions {}, weights, first_terms }.terms(40)
  expect shortest_weights(terms) == weights
}

test "a recurrence is only called the shortest if it is" (columns: Columns, is_padded: Bool) {
  weights = columns.map(column => column.0.fraction())
  first_terms = columns.map(column => column.1.fraction())
  terms = Recurrence { ring: Fractions {}, weights, first_terms }.terms(2 * columns.size + 2)
  padded = weights + List.filled(Int(is_padded), Fraction.from_int(0))
  given = Recurrence { ring: Fractions {}, weights: padded, first_terms: terms[..padded.size] }
  if is_surely_shortest(given) {
    expect berlekamp_massey.shortest_weights(Fractions {}, terms) == padded
  }
}
