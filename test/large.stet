// Runs each operation on long recurrences and distant terms, checks its answer by another route,
// and prints how long the two took together.
import big { Nat }
import random
import recurrent { Field, Fraction, Fractions, Modulo, Ring, Sequence, term_remainder }
import ../tests/examples { cycle }
import ./shared/timing { check }

const far = 1_000_000_000_000_000_000

// Its weights and first terms are from 1 to 9, over `denominator`.
fn drawn<F: Field>(field: F, order: Size, seed: Int, denominator: Int = 1) -> Sequence<F> {
  var rng = random.new(seed)
  unit = field.inverse(field.from_int(denominator)) else panic("the denominator isn't zero")
  numbers = List.filled_by(2 * order, _ => field.mul(field.from_int(rng.below(9) + 1), unit))
  Sequence.new(field, numbers[..order], numbers[order..])
}

fn multiplies<F: Field>(a: Sequence<F>, b: Sequence<F>, position: Int) -> Bool {
  product = a.mul(b)
  product.order() == a.order() * b.order()
    and product.term(position) == a.field().mul(a.term(position), b.term(position))
}

// The product's order is the most that its factors allow, and it's 0 from position 1 to 5,182.
fn multiplies_cycles<F: Field>(field: F) -> Bool {
  product = cycle(field, 71).mul(cycle(field, 73))
  product.order() == 5183 and product == cycle(field, 5183)
}

// Whether a fraction has this remainder.
fn matches(exact: Fraction, remainder: u64, field: Modulo) -> Bool {
  denominator = field.from_integer(exact.denominator.to_integer())
  field.from_integer(exact.numerator) == field.mul(remainder, denominator)
}

// Each term is the one before it, plus a thousandth of the one that's 365 before it.
fn late_interest<F: Field>(field: F) -> Sequence<F> {
  thousandth = field.inverse(field.from_int(1000)) else panic("1,000 isn't zero")
  weights = [field.one()] + List.filled(363, field.zero()) + [thousandth]
  Sequence.new(field, weights, List.filled(365, field.one()))
}

// Builds sequences from two of this order.
fn check_building<F: Field>(name: Str, field: F, order: Size) {
  (a, b) = (drawn(field, order, 1), drawn(field, order, 2))
  check("{name}, to a generating function and back", () => {
    function = a.generating_function()
    Sequence.from_generating_function(field, function.top, function.bottom) == a
  })

  check("{name}, a convolution", () => {
    count = 5 * order
    a.convolve(b).term(count - 1) == field.weighted_sum(a.terms(count), b.terms(count))
  })

  check("{name}, undoing a convolution", () => {
    answer = a.deconvolve(b)
    answer.order() == 2 * order and answer.convolve(b) == a
  })

  check("{name}, a rule with an input", () => {
    at = 5 * order
    terms = Sequence.with_input(a.weights(), a.terms(order), b).terms(at + 1)
    terms[at] == field.add(field.weighted_sum(a.weights(), terms[at - order..at]), b.term(at))
  })

  check("{name}, terms in front", () => {
    longer = a.prepend(b.terms(order))
    longer.terms(order) == b.terms(order) and longer.skip(order) == a
  })
}

fn check_remainders(field: Modulo) {
  long = drawn(field, 1000, 1)
  check("remainders, order 1,000, term 10^5 against stepping", () => {
    long.term(100_000) == long.terms(100_001)[100_000]
  })

  check(
    "remainders, order 1,000, every 10^18th term",
    () => long.thin(far).term(2500) == long.distant_term(Nat.from_u64(far).mul(Nat.from_u64(2500))),
  )
  check("remainders, order 1,000, running totals", () => {
    totals = long.running_totals()
    totals.skip(1).sub(totals).first_difference(long.skip(1)) is none
  })

  check(
    "remainders, order 50 times order 50",
    () => multiplies(drawn(field, 50, 1), drawn(field, 50, 2), far),
  )
  check("remainders, a cycle of 71 times one of 73", () => multiplies_cycles(field))
}

fn check_fractions(field: Modulo) {
  exact = Fractions {}
  check("fractions, Fibonacci number 10^7", () => {
    term = Sequence.from_ints(exact, [1, 1], [0, 1]).term(10_000_000)
    matches(term, Sequence.from_ints(field, [1, 1], [0, 1]).term(10_000_000), field)
  })

  check("fractions, order 10 in sixths, term 10^5", () => {
    matches(drawn(exact, 10, 1, 6).term(100_000), drawn(field, 10, 1, 6).term(100_000), field)
  })

  check("fractions, order 365 with one late denominator, term 10^5", () => {
    matches(late_interest(exact).term(100_000), late_interest(field).term(100_000), field)
  })

  check("fractions, order 10, every 1,000th term", () => {
    sequence = drawn(exact, 10, 1)
    sequence.thin(1000, start: 7).term(50) == sequence.term(50_007)
  })

  check(
    "fractions, order 15 times order 15 in sixths",
    () => multiplies(drawn(exact, 15, 1, 6), drawn(exact, 15, 2, 6), 1000),
  )
  check("fractions, a cycle of 71 times one of 73", () => multiplies_cycles(exact))
}

// The divisor has twenty digits, is past 64 bits, and is the product of two primes.
fn check_term_remainder(order: Size) {
  fields = [Modulo(9_999_999_967), Modulo(9_999_999_943)]
  divisor = Nat.from_u64(fields[0].prime).mul(Nat.from_u64(fields[1].prime))
  check("fractions, order {order}, the remainder of term 10^18", () => {
    left = term_remainder(drawn(Fractions {}, order, 1), Nat.from_u64(far), divisor).to_integer()
    left.magnitude.compare(divisor) < 0
      and fields.all(field => field.from_integer(left) == drawn(field, order, 1).term(far))
  })
}

fn main() {
  field = Modulo(1_000_000_007)
  check_remainders(field)
  check_fractions(field)
  check_term_remainder(500)
  check_building("remainders, order 3,000", field, 3000)
  check_building("fractions, order 300", Fractions {}, 300)
}
