import big { Nat }
import recurrent { Fraction, Fractions, Modulo, Sequence }
import runtime
import sim
import tasks
import ./examples { exact, fibonacci, zeros }
import ./plain { Recipe }

test "jumping over fractions gives what stepping does" (recipe: Recipe) {
  sequence = recipe.sequence(Fractions {})
  for position, term in recipe.terms(Fractions {}, 40) { expect sequence.term(position) == term }
}

// After that many zero weights, a near jump is usually made without scaling up to whole numbers.
test "jumping gives what stepping does when the denominators come late" (recipe: Recipe) {
  field = Fractions {}
  weights = [Fraction(1, 1)] + zeros(11) + recipe.columns.map(column => column.weight.number(field))
  first_terms = recipe.terms(field, weights.size)
  terms = plain.stepped_terms(field, weights, first_terms, 130)
  sequence = Sequence.new(field, weights, first_terms)
  for position in 0..90 by 11 {
    expect sequence.term(position) == terms[position]
    expect sequence.skip(position).terms(40) == terms[position..position + 40]
  }
}

test "jumping over remainders gives what stepping does" (recipe: Recipe) {
  field = plain.any_modulo()
  sequence = recipe.sequence(field)
  for position, term in recipe.terms(field, 70) { expect sequence.term(position) == term }
}

test "jumping with many large weights gives what stepping does" (
  columns: List<(u64, u64)>,
  position: u8,
) {
  field = plain.any_modulo()
  weights = columns.map(column => column.0)
  first_terms = columns.map(column => column.1 % field.prime)
  stepped = plain.stepped_terms(field, weights, first_terms, Int(position) + 1)
  expect Sequence.new(field, weights, first_terms).term(position) == stepped[position]
}

test "distant Fibonacci numbers have their known values" {
  expect "{fibonacci().term(100)}" == "354224848179261915075"
  digits = "{fibonacci().term(10_000)}"
  expect digits.size == 2090 and digits.starts_with("3364476487") and digits.ends_with("9947366875")

  remainders = Sequence.from_ints(Modulo(1_000_000_007), [1, 1], [0, 1])
  expect remainders.term(1_000_000_000_000_000_000) == 209_783_453
}

test "an exact sequence that grows slowly can be followed beyond any Int" {
  squares = exact([3, -3, 1], [0, 1, 4])
  expect "{squares.term(Int.max_value())}" == "85070591730234615847396907784232501249"
  expect "{squares.distant_term(Nat.from_u64(10).pow(100))}" == "1{"0".repeat(200)}"
}

test "a sequence that dies out stays at zero" {
  expect "{exact([0, 0], [4, 5]).term(Int.max_value())}" == "0"
  expect "{exact([], []).term(each(0, 1, Int.max_value()))}" == "0"
}

test "a distant fraction comes back in lowest terms" {
  // Every second term is a quarter of the one two before, so half of the scaling is canceled.
  quarters =
    Sequence.new(Fractions {}, [Fraction(0, 1), Fraction(1, 4)], [Fraction(-8, 3), Fraction(0, 1)])
  expect "{quarters.term(20_000)}" == "-1/{Nat.from_u64(3).shl(19_997)}"
  expect quarters.term(20_001) == Fraction(0, 1)
}

test "a jump past 2^56 panics at once if a weight isn't whole" {
  sim.allow_panics(1)
  wait = zeros(each(0, 99))
  halves = Sequence.new(Fractions {}, wait + [Fraction(1, 2)], wait + [Fraction(1, 1)])
  (bit, more) = each((56, 1), (63, 0), (64, 0), (64, 3), (128, 0))
  position = Nat.from_u64(1).shl(bit).add(Nat.from_u64(u64(more)))
  expect tasks.isolated(() => halves.distant_term(position)) fails tasks.StopReport {
    reason: :panic,
    ..,
  }

  expect runtime.last_stop() is some(stop) and "{stop.message}".contains("wouldn't fit in memory")
}

test "whole weights can jump past 2^56, even from a term that isn't whole" {
  thirds = Sequence.new(Fractions {}, [Fraction(-1, 1)], [Fraction(1, 3)])
  expect thirds.distant_term(Nat.from_u64(1).shl(64).add(Nat.from_u64(1))) == Fraction(-1, 3)
}

test "a negative position or count, or a step below 1, panics" {
  sim.allow_panics(1)
  f = fibonacci()
  below_zero = each(-1, Int.min_value())
  call = each(0..5)
  expect tasks.isolated(() => match call {
    0 => "{f.term(below_zero)}"
    1 => "{f.terms(below_zero)}"
    2 => "{f.skip(below_zero)}"
    3 => "{f.thin(1, start: below_zero)}"
    else => "{f.thin(below_zero + 1)}"
  }) fails tasks.StopReport { reason: :panic, .. }
}
