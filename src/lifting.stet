// Finds the shortest recurrence for fractions by running Berlekamp-Massey modulo several primes.
// Run on the fractions themselves, it passes through numbers that are far larger than its answer.
import big { Integer, Nat }
import ./berlekamp_massey
import ./field { Field }
import ./fraction { Fraction }
import ./fractions { Fractions }
import ./modulo { Modulo }
import ./recurrence { Recurrence }
import ./ring { Ring }

// A guess has to be this many bits simpler than chance would give, so few wrong ones get checked.
const spare_bits = 32

const first_field: Modulo = Modulo.below(u64.max_value())

// The remainders of the weights, modulo the product of some primes.
pub type Remainders { weights: List<Integer>, modulus: Integer, prime_count: Size }

// Returns the same weights as Berlekamp-Massey on the fractions themselves.
pub fn shortest_weights(terms: [Fraction]) -> List<Fraction> {
  lifted_weights(terms) else berlekamp_massey.shortest_weights(Fractions {}, terms)
}

// Returns none if the primes can't settle the weights.
fn lifted_weights(terms: [Fraction]) -> List<Fraction>? {
  // However unlucky the primes are, the weights give the terms, and are few enough to be settled
  // by them. That no fewer would do is only tested.
  claim if result is some(weights) {
    2 * weights.size <= terms.size and give_exactly(weights, terms)
  }

  var known = Remainders.of_order(0), limit = u64.max_value()
  loop {
    field = Modulo.below(limit)
    limit = field.prime
    weights = berlekamp_massey.shortest_weights(field, remainders(field, terms) else continue)

    // Either the prime divides a weight's denominator, or there are too few terms to settle them.
    if 2 * weights.size > terms.size { return none }

    // Any other prime gives the true order or, if it's unlucky, a lower one. So a guess that gives
    // the terms is also the shortest.
    if known.guess_with(field, weights) is some(guess) and gives(guess, terms) { return guess }
  }
}

// A prime can only lower an order, so if one leaves it as it is, no recurrence is shorter.
pub fn is_surely_shortest(recurrence: Recurrence<Fractions>) -> Bool {
  reduced = modulo_first_prime(recurrence) else return false
  terms = reduced.terms(2 * reduced.order())
  berlekamp_massey.shortest_weights(reduced.ring, terms).size == recurrence.order()
}

// Returns none if that prime divides a denominator.
pub fn modulo_first_prime(recurrence: Recurrence<Fractions>) -> Recurrence<Modulo>? {
  Recurrence {
    ring: first_field,
    weights: try remainders(first_field, recurrence.weights),
    first_terms: try remainders(first_field, recurrence.first_terms),
  }
}

// Whether one prime is enough to guess the fractions that these weights stand for.
pub fn seem_short(field: Modulo, weights: [u64]) -> Bool {
  var known = Remainders.of_order(0)
  known.guess_with(field, weights) is not none
}

// Returns none if the prime divides a denominator.
pub fn remainders(field: Modulo, numbers: [Fraction]) -> List<u64>? {
  var found = List<u64>()
  for number in numbers {
    inverse = if number.is_whole() {
      1
    } else {
      try field.inverse(field.from_integer(number.denominator.to_integer()))
    }

    found.push(field.mul(field.from_integer(number.numerator), inverse))
  }

  found
}

// Whether stepping by the weights, from as many first terms, gives all of `terms`.
spec fn give_exactly(weights: [Fraction], terms: [Fraction]) -> Bool {
  weights.size <= terms.size
    and Recurrence {
      ring: Fractions {},
      weights,
      first_terms: terms[..weights.size],
    }.begins_exactly(terms)
}

fn gives(weights: [Fraction], terms: [Fraction]) -> Bool {
  claim if result { give_exactly(weights, terms) }

  candidate = Recurrence { ring: Fractions {}, weights, first_terms: terms[..weights.size] }
  Fractions {}.step(candidate, terms.size) == terms
}

pub fn Remainders.of_order(order: Size) -> Remainders {
  Remainders {
    weights: List.filled(order, Integer.from_int(0)),
    modulus: Integer.from_int(1),
    prime_count: 0,
  }
}

pub fn Remainders.order(self) -> Size { @weights.size }

// Takes in the weights modulo one more prime, and now and then returns a guess at the fractions.
// Only the primes that give the most weights count.
pub fn Remainders.guess_with(edit self, field: Modulo, weights: [u64]) -> List<Fraction>? {
  claim if result is some(guess) { guess.size == weights.size }

  if weights.size < @order() { return none }
  if weights.size > @order() { self = Remainders.of_order(weights.size) }
  @add(field, weights)
  if @prime_count.is_power_of_two() { @guess() } else { none }
}

// Takes in the weights modulo one more prime, by the Chinese remainder theorem.
fn Remainders.add(edit self, field: Modulo, weights: [u64]) {
  require weights.size == @weights.size

  inverse = field.inverse(field.from_integer(@modulus)) else panic("no prime is used twice")
  for i, weight in weights {
    multiple = field.mul(field.sub(weight, field.from_integer(@weights[i])), inverse)
    @weights[i] = @weights[i].add(@modulus.mul(Nat.from_u64(multiple).to_integer()))
  }

  @modulus = @modulus.mul(Nat.from_u64(field.prime).to_integer())
  @prime_count += 1
}

// Returns the simple fractions that have these remainders, if there are any.
fn Remainders.guess(self) -> List<Fraction>? {
  var guess = List<Fraction>(), denominator = Integer.from_int(1)
  for weight in @weights {
    // The weights tend to share a denominator, and a whole number is found at once.
    (top, bottom) = try simple_ratio(weight.mul(denominator), @modulus)
    denominator = denominator.mul(bottom)
    guess.push(Fraction.from_integers(top, denominator) catch _ { panic("no bottom is 0") })
  }

  guess
}

// Looks for a top and a bottom whose ratio is congruent to `n`, and which each have under half of
// the modulus's bits. In Euclid's algorithm, each remainder is congruent to its factor times `n`.
fn simple_ratio(n: Integer, modulus: Integer) -> (Integer, Integer)? {
  max_bits = (modulus.magnitude.bit_length() - spare_bits) / 2
  var previous = copy modulus, remainder = divide(n, modulus).remainder
  var previous_factor = Integer.from_int(0), factor = Integer.from_int(1)
  while remainder.magnitude.bit_length() > max_bits {
    division = divide(previous, remainder)
    (previous, remainder) = (remainder, division.remainder)
    (previous_factor, factor) = (factor, previous_factor.sub(division.quotient.mul(factor)))
  }

  if factor.magnitude.bit_length() > max_bits { none } else { (remainder, factor) }
}

fn divide(n: Integer, divisor: Integer) -> big.Division {
  n.div_rem_floor(divisor) else panic("the divisor isn't 0")
}
