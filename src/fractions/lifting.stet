// Lifts weights from their remainders modulo several primes to the fractions themselves. That pays
// when working in fractions would pass through numbers that are far longer than the weights.
import big { Integer, Nat }
import ../../field { Field }
import ../division { floor_divide }
import ../modulo { Modulo }
import ../recurrence { Recurrence }
import ../ring { Ring }
import ./fraction { Fraction }
import ./fractions { Fractions }

// A guess has to be this many bits simpler than chance would give, so few wrong ones get checked.
const spare_bits = 32

const first_field: Modulo = Modulo.below(u64.max_value())

// What's known of the weights so far, which is their remainders modulo the product of some primes.
type KnownWeights { weights: List<Integer>, modulus: Integer, prime_count: Size }

// Goes through the primes from 2^64 down. For each, `find` is given `numbers` modulo that prime and
// the most weights that any prime has had, and returns the weights. Now and then `confirm` is given
// a guess at the fractions, which may be wrong. This returns the first answer that it gives.
pub fn lift<T: Owned, E>(
  numbers: [Fraction],
  find: fn(Modulo, [u64], Size) -> List<u64> fails E,
  confirm: fn([Fraction]) -> T?,
) -> T fails E {
  var known = KnownWeights.of_order(0), limit = u64.max_value()
  loop {
    field = Modulo.below(limit)
    limit = field.prime
    weights = find(field, modulo_prime(field, numbers) else continue, known.order())
    guess = known.guess_with(field, weights) else continue
    if confirm(guess) is some(answer) { return answer }
  }
}

// Returns none if the first prime that `lift` tries divides a denominator.
pub fn modulo_first_prime(recurrence: Recurrence<Fractions>) -> Recurrence<Modulo>? {
  Recurrence {
    ring: first_field,
    weights: try modulo_prime(first_field, recurrence.weights),
    first_terms: try modulo_prime(first_field, recurrence.first_terms),
  }
}

// Whether one prime is enough to guess the fractions that these weights stand for.
pub fn seem_short(field: Modulo, weights: [u64]) -> Bool {
  var known = KnownWeights.of_order(0)
  known.guess_with(field, weights) is not none
}

// Returns none if the prime divides a denominator.
fn modulo_prime(field: Modulo, numbers: [Fraction]) -> List<u64>? {
  var found = List<u64>()
  for number in numbers {
    inverse = if number.is_whole() {
      1
    } else {
      try field.inverse(field.from_integer(number.denominator.to_integer()))
    }

    found.push(field.mul(field.from_integer(number.numerator), inverse))
  }

  found
}

fn KnownWeights.of_order(order: Size) -> KnownWeights {
  KnownWeights {
    weights: List.filled(order, Integer.from_int(0)),
    modulus: Integer.from_int(1),
    prime_count: 0,
  }
}

fn KnownWeights.order(self) -> Size { @weights.size }

// Takes in the weights modulo one more prime, and now and then returns a guess at the fractions.
// Only the primes that give the most weights count.
fn KnownWeights.guess_with(edit self, field: Modulo, weights: [u64]) -> List<Fraction>? {
  claim if result is some(guess) { guess.size == weights.size }

  if weights.size < @order() { return none }
  if weights.size > @order() { self = KnownWeights.of_order(weights.size) }
  @add(field, weights)
  if @prime_count.is_power_of_two() { @guess() } else { none }
}

// Takes in the weights modulo one more prime, by the Chinese remainder theorem.
fn KnownWeights.add(edit self, field: Modulo, weights: [u64]) {
  require weights.size == @weights.size

  inverse = field.inverse(field.from_integer(@modulus)) else panic("no prime is used twice")
  for i, weight in weights {
    multiple = field.mul(field.sub(weight, field.from_integer(@weights[i])), inverse)
    @weights[i] = @weights[i].add(@modulus.mul(Nat.from_u64(multiple).to_integer()))
  }

  @modulus = @modulus.mul(Nat.from_u64(field.prime).to_integer())
  @prime_count += 1
}

// Returns the simple fractions that have these remainders, if there are any.
fn KnownWeights.guess(self) -> List<Fraction>? {
  var guess = List<Fraction>(), denominator = Integer.from_int(1)
  for weight in @weights {
    // The weights tend to share a denominator, and a whole number is found at once.
    (top, bottom) = try simple_ratio(weight.mul(denominator), @modulus)
    denominator = denominator.mul(bottom)
    guess.push(Fraction.from_integers(top, denominator) catch _ { panic("no bottom is 0") })
  }

  guess
}

// Looks for a top and a bottom whose ratio is congruent to `n`, and which each have under half of
// the modulus's bits. In Euclid's algorithm, each remainder is congruent to its factor times `n`.
fn simple_ratio(n: Integer, modulus: Integer) -> (Integer, Integer)? {
  max_bits = (modulus.magnitude.bit_length() - spare_bits) / 2
  var previous = copy modulus, remainder = floor_divide(n, modulus).remainder
  var previous_factor = Integer.from_int(0), factor = Integer.from_int(1)
  while remainder.magnitude.bit_length() > max_bits {
    division = floor_divide(previous, remainder)
    (previous, remainder) = (remainder, division.remainder)
    (previous_factor, factor) = (factor, previous_factor.sub(division.quotient.mul(factor)))
  }

  if factor.magnitude.bit_length() > max_bits { none } else { (remainder, factor) }
}
