// The package's main rules, proved for the real fields. Its users can't import this file.
import big { Nat }
import ./recurrent { BigModulo, Field, Fractions, Modulo, Position, Sequence, Step, term_remainder }
import ./src/integers { Integers }
import ./src/recurrence { Recurrence }
import ./src/ring { values }
import ./src/theory/divisibility { is_gcd_right }
import ./src/theory/fermat { is_prime }
import ./src/theory/lowest_terms { Canceling, have_common_factor }
import ./src/theory/quotients
import ./src/theory/ratio
import ./src/theory/series
import ./src/theory/stepping { Unlimited }
import ./src/theory/sums

pub proof fn jumping_is_stepping(sequence: Sequence<Modulo>, position: Size, count: Size) {
  require position < count
  claim sequence.term(position) == sequence.terms(count)[position]
}

pub proof fn big_jumping_is_stepping(sequence: Sequence<BigModulo>, position: Size, count: Size) {
  require position < count
  claim if sequence.term(position) returns jumped and sequence.terms(count) returns stepped {
    jumped.value() == stepped[position].value()
  }
}

pub proof fn exact_jumping_is_stepping(sequence: Sequence<Fractions>, position: Size, count: Size) {
  require is_gcd_right(), position < count
  claim if sequence.term(position) returns jumped and sequence.terms(count) returns stepped {
    jumped == stepped[position]
  }

  if sequence.term(position) returns jumped and sequence.terms(count) returns stepped {
    ratio.worth_is_transitive(
      jumped.ratio(),
      sequence.exact_term(position),
      stepped[position].ratio(),
    )
    jumped.equals_by_value(stepped[position])
  }
}

// If there were room to work the term out, it would be whole, and dividing it would leave the same.
pub proof fn a_remainder_is_that_of_the_term(
  sequence: Sequence<Fractions>,
  position: Nat,
  divisor: Nat,
  limit: Size,
) {
  require is_gcd_right()
  claim if term_remainder(sequence, position, divisor, limit) returns left
      and sequence.distant_term(position) returns term {
    term.denominator.value() == 1
      and 0 <= left.value() < divisor.value()
      and (term.numerator.value() - left.value()) % divisor.value() == 0
  }

  if sequence.distant_term(position) returns term {
    term.is_whole_by_value(sequence.exact_term(position.value()))
  }
}

// A sequence of fractions usually jumps in whole numbers, which doesn't rest on `Nat.gcd`.
pub proof fn whole_jumping_is_stepping(recurrence: Recurrence<Integers>, position: Nat) {
  claim if recurrence.terms_from(position, 1) returns jumped {
    jumped[0].value() == recurrence.model().term(position.value())
  }
}

pub proof fn equal_means_forever(a: Sequence<Modulo>, b: Sequence<Modulo>, position: Nat) {
  claim if a.first_difference(b) returns answer and answer is none {
    a.distant_term(position) == b.distant_term(position)
  }
}

pub proof fn a_difference_is_the_first(
  a: Sequence<Modulo>,
  b: Sequence<Modulo>,
  earlier: Position,
) {
  claim if a.first_difference(b) returns some(position) {
    a.term(position) != b.term(position)
      and (earlier >= position or a.term(earlier) == b.term(earlier))
  }
}

// The rest suppose that the modulus is prime. This shows that some numbers are, and some aren't.
pub proof fn small_primes_are_known() {
  claim is_prime(2) and is_prime(7) and not is_prime(1) and not is_prime(9)
}

// Whatever recurrence a user gives, the sequence has its terms, and no more weights than it has.
pub proof fn shortening_changes_no_term(
  field: Modulo,
  weights: [u64],
  first_terms: [u64],
  position: Nat,
) {
  require is_prime(field.prime), weights.size == first_terms.size
  claim if Sequence.new(field, weights, first_terms) returns sequence
      and sequence.distant_term(position) returns term {
    given = Recurrence { ring: field, weights, first_terms }
    term == given.model().term(position.value()).floor_mod(field.prime)
      and sequence.weights().size <= weights.size
  }
}

pub proof fn equal_just_when_every_term_is(a: Sequence<Modulo>, b: Sequence<Modulo>) {
  require is_prime(a.field().prime)
  claim if a.first_difference(b) returns _ {
    (a == b) == every at: Unlimited { at.value < 0 or a.stepped(at.value) == b.stepped(at.value) }
  }
}

pub proof fn sums_and_products_are_termwise(
  a: Sequence<Modulo>,
  b: Sequence<Modulo>,
  at: Unlimited,
) {
  spec (n, prime) = (at.value, a.field().prime)

  require is_prime(prime), n >= 0

  claim if a.add(b) returns sum {
    sum.stepped(n) == (a.stepped(n) + b.stepped(n)).floor_mod(prime)
  }

  claim if a.sub(b) returns difference {
    difference.stepped(n) == (a.stepped(n) - b.stepped(n)).floor_mod(prime)
  }

  claim if a.mul(b) returns product {
    product.stepped(n) == (a.stepped(n) * b.stepped(n)).floor_mod(prime)
  }

  sums.reducing_early(a.model().term(n), b.model().term(n), prime)
}

pub proof fn totals_grow_by_each_term(a: Sequence<Modulo>, at: Unlimited) {
  spec (n, prime) = (at.value, a.field().prime)

  require is_prime(prime), n >= 1

  claim if a.running_totals() returns totals {
    totals.stepped(0) == a.stepped(0)
      and totals.stepped(n) == (totals.stepped(n - 1) + a.stepped(n)).floor_mod(prime)
  }

  sums.reducing_early(series.total(a.model(), n - 1), a.model().term(n), prime)
}

pub proof fn selections_have_the_chosen_terms(
  a: Sequence<Modulo>,
  step: Step,
  start: Position,
  at: Unlimited,
) {
  spec n = at.value

  require is_prime(a.field().prime), n >= 0

  claim if a.skip(start) returns rest { rest.stepped(n) == a.stepped(start + n) }
  claim if a.thin(step, start) returns thinned { thinned.stepped(n) == a.stepped(start + n * step) }
}

// A sequence's generating function is never refused, and gives the very same sequence.
fn gives_itself_back<F: Field>(a: Sequence<F>) -> Bool {
  claim if is_prime(a.field().modulus()) { succeeds and result }

  function = a.generating_function()
  spec top = values(a.field(), function.top)
  spec bottom = values(a.field(), function.bottom)

  back = Sequence.from_generating_function(a.field(), function.top, function.bottom)
  proof if is_prime(a.field().modulus()) {
    quotients.quotient_is_unique(back.model(), a.model(), top, bottom)
    back.is_stored_alike(a)
  }

  back == a
}

pub proof fn equal_sequences_give_identical_lists(a: Sequence<Modulo>, b: Sequence<Modulo>) {
  require a == b
  claim a.generating_function() == b.generating_function()
}

// The claim that there's no common factor says something, since some polynomials do have one.
pub proof fn common_factors_are_seen() {
  claim have_common_factor([1, 1], [1, 0, 1], 2)

  prove Canceling { factor: [1, 1], top: [1], bottom: [1, 1] }.works_on([1, 1], [1, 0, 1], 2)
}

// A generic function is proved only for the types that code calls it with. These calls have each of
// Sequence's claims proved for each field.
pub fn use_small(a: Sequence<Modulo>, n: Size) { use_everything(a, n) }

pub fn use_big(a: Sequence<BigModulo>, n: Size) { use_everything(a, n) }

pub fn use_fractions(a: Sequence<Fractions>, n: Size) { use_everything(a, n) }

fn use_everything<F: Field>(a: Sequence<F>, n: Size) {
  b = Sequence.new(a.field(), a.weights(), a.terms(n))
  _ = Sequence.from_ints(a.field(), [n], [n])
  _ = (a.term(n), a.first_difference(b))
  _ = (a.add(b), a.sub(b), a.mul(b), a.running_totals(), a.skip(n), a.thin(n + 1, n))
  _ = (a.scale(a.term(n)), Sequence.constant(a.field(), a.term(n)))
  _ = Sequence.from_generating_function(a.field(), a.weights(), a.terms(n))
  _ = Sequence.from_generating_ints(a.field(), [n], [n])
  _ = (Sequence.with_input(a.weights(), a.terms(n), b), Sequence.from_ints_with_input([n], [n], b))
  _ = (gives_itself_back(a), a.convolve(b), a.deconvolve(b), a.prepend(a.terms(n)))
}
