import big { Nat }
import recurrent { Fraction, Fractions, NotWhole, Sequence, TooFar, ZeroDivisor, term_remainder }
import ./examples { exact, fibonacci, halving, ways_to_make_change }
import ./plain { Recipe }

const far = 1_000_000_000_000_000_000

fn nat(n: Int) -> Nat { Nat.from_u64(u64(n)) }

fn ten_to(exponent: Size) -> Nat { nat(10).pow(exponent) }

fn two_to(exponent: Size) -> Nat { nat(2).pow(exponent) }

fn leaves(sequence: Sequence<Fractions>, position: Int, divisor: Int) -> Nat {
  term_remainder(sequence, nat(position), nat(divisor))
}

test "a divisor that's larger than the term leaves all of it" {
  expect leaves(fibonacci(), 100, 1_000_000_000) == nat(261_915_075)
  expect "{term_remainder(fibonacci(), nat(100), ten_to(30))}" == "354224848179261915075"
}

test "distant Fibonacci numbers leave their known remainders" {
  f = fibonacci()
  expect leaves(f, far, 1_000_000_000) == nat(560_546_875)
  expect leaves(f, far, 1_000_000_007) == nat(209_783_453)
  expect "{term_remainder(f, nat(far), Nat.from_u64(u64.max_value()))}" == "10068635698145506875"
  expect "{term_remainder(f, nat(far), two_to(64))}" == "13142498416641831483"
  expect "{term_remainder(f, ten_to(100), ten_to(30))}" == "529447856359183788299560546875"
}

test "a negative term leaves a remainder from 0 up" {
  alternating = exact([-2], [1])
  expect leaves(alternating, 3, 10) == nat(2)
  expect leaves(alternating, 3, 8) == nat(0)
  expect leaves(alternating, far + 1, 1000) == nat(248)
}

test "terms have remainders even if the rule doesn't hold from the start" {
  late = exact([2, 0], [7, 1])
  expect leaves(late, 0, 4) == nat(3)
  expect leaves(late, far, 1000) == nat(688)
  expect term_remainder(late, nat(far), two_to(64)) == nat(0)
}

test "the ways to make change leave their known remainders" {
  set_time_limit(120s)
  ways = ways_to_make_change(Fractions {})
  expect ways.order() == 388
  expect leaves(ways, 200, 1000) == nat(682)
  expect leaves(ways, 987_654_321_987_654_321, 1_000_000_000) == nat(301_156_432)
}

test "dividing by 1 leaves 0, and so do the zeros" {
  expect leaves(fibonacci(), far, 1) == nat(0)
  expect leaves(exact([], []), far, 12) == nat(0)
}

test "a divisor of zero fails, whatever the term is" {
  sequence = each(fibonacci(), exact([], []), halving(1))
  expect leaves(sequence, each(0, 1, far), 0) fails ZeroDivisor {}
}

// Expects the remainder of each of these terms, or that it's refused if the term isn't whole.
fn expect_remainders(sequence: Sequence<Fractions>, terms: [Fraction], divisor: Nat) {
  for position, term in terms {
    if term.is_whole() {
      division = term.numerator.div_rem_floor(divisor.to_integer()) else panic("it isn't 0")
      expect term_remainder(sequence, nat(position), divisor).to_integer() == division.remainder
    } else {
      expect term_remainder(sequence, nat(position), divisor) fails NotWhole { .. }
    }
  }
}

// Small divisors often share a factor with a denominator, and shifted ones are past 64 bits.
fn any_divisor(small: u8, shift: u8) -> Nat { nat(small % 12 + 1).shl(each(0, Int(shift))) }

test "a remainder is that of the stepped term" (recipe: Recipe, small: u8, shift: u8) {
  field = Fractions {}
  expect_remainders(recipe.sequence(field), recipe.terms(field, 20), any_divisor(small, shift))
}

test "a remainder is that of the stepped term when only the first terms have denominators" (
  recipe: Recipe,
  small: u8,
  shift: u8,
) {
  field = Fractions {}
  weights = recipe.columns.map(column => Fraction.from_int(column.weight.top))
  first_terms = recipe.columns.map(column => column.first_term.number(field))
  terms = plain.stepped_terms(field, weights, first_terms, 30)
  expect_remainders(Sequence.new(field, weights, first_terms), terms, any_divisor(small, shift))
}

type Columns = List<(i8, i8)> where it.size <= 6

test "far out, a whole sequence leaves what it does modulo a prime" (columns: Columns, at: u64) {
  field = plain.any_modulo()
  (weights, first_terms) = (columns.map(pair => Int(pair.0)), columns.map(pair => Int(pair.1)))
  position = Nat.from_u64(at).add(nat(far))
  expect term_remainder(exact(weights, first_terms), position, Nat.from_u64(field.prime))
    == Nat.from_u64(Sequence.from_ints(field, weights, first_terms).distant_term(position))
}

test "with whole weights, the whole terms are told from the rest at any distance" {
  // Every third Fibonacci number is even.
  halves = fibonacci().scale(Fraction(1, 2))
  expect leaves(halves, 3 * far + 3, 1000).mul(nat(2)) == leaves(fibonacci(), 3 * far + 3, 2000)
  expect leaves(halves, 3 * far + each(1, 2), each(1, 2, 7)) fails NotWhole { .. }

  after_a_third = fibonacci().prepend([Fraction(1, 3)])
  expect leaves(after_a_third, 0, 10) fails NotWhole { .. }
  expect leaves(after_a_third, far + 1, 1_000_000_000) == nat(560_546_875)
}

test "a whole sequence is never too far, even if it was made from fractions" {
  doubling =
    Sequence.new(Fractions {}, [Fraction(5, 2), Fraction(-1, 1)], [Fraction(1, 1), Fraction(2, 1)])
  expect leaves(doubling, far, 1000) == nat(376)

  ones = halving(1).mul(exact([2], [1]))
  expect leaves(ones, far, 10) == nat(1)
}

test "a term that isn't whole has no remainder, even if its denominator has an inverse" {
  expect leaves(halving(-8), 3, 7) == nat(6)
  expect leaves(halving(-8), 4, each(1, 2, 7)) fails NotWhole { .. }
}

test "if a weight isn't whole, a term is worked out only as far as the caller allows" {
  // It's 1, 1, 2, 1/2, 4, 1/4, ...
  one = Fraction(1, 1)
  weights = [Fraction(0, 1), Fraction(5, 2), Fraction(0, 1), Fraction(-1, 1)]
  mixed = Sequence.new(Fractions {}, weights, [one, one, Fraction(2, 1), Fraction(1, 2)])
  expect leaves(mixed, 100_000, 1000) == nat(376)
  expect leaves(mixed, 100_002, 1000) fails TooFar { max_exact_position: 100_000, .. }
  expect term_remainder(mixed, nat(100_002), nat(1000), max_exact_position: 100_002) == nat(752)
  expect term_remainder(mixed, nat(3), nat(1000), max_exact_position: 2) fails TooFar { .. }

  // Its whole terms can be picked out first.
  expect leaves(mixed.thin(2), far, 1000) == nat(376)
}

test "the term at max_exact_position is still worked out, even if that's 0" {
  expect term_remainder(halving(8), nat(0), nat(5), max_exact_position: 0) == nat(3)
  expect term_remainder(halving(8), nat(1), nat(5), max_exact_position: 0) fails TooFar { .. }
  expect term_remainder(halving(8), nat(4), nat(5), max_exact_position: 4) fails NotWhole {
    position: nat(4),
  }
}

test "far out, a weight that isn't whole fails at once, and doesn't panic" {
  position = each(two_to(40), two_to(56), nat(far), two_to(64), ten_to(100))
  expect term_remainder(halving(1), position, nat(7)) fails TooFar { .. }
}

fn refusal(position: Int, divisor: Int) -> Text {
  "{leaves(halving(1), position, divisor)}" catch e { "{e}" }
}

test "each failure of a remainder says why" {
  expect refusal(0, 0) == "the divisor can't be zero"
  expect refusal(3, 7) == "term 3 isn't a whole number, so it has no remainder"
  expect refusal(200_000, 7)
    == "a weight isn't whole, so term 200000 would have to be worked out in full to tell whether it has a remainder, but it's past the max_exact_position of 100000"
}
