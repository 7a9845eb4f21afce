// Infinite sequences that are defined by linear recurrences, as values.
//
//     fibonacci = Sequence.from_ints(Fractions {}, weights: [1, 1], first_terms: [0, 1])

pub module

import big { Nat }
import ./src/big_modulo
import ./src/field
import ./src/fraction
import ./src/fractions
import ./src/modulo
import ./src/recurrence { Recurrence }
import ./src/ring

// What a sequence's terms can be: Fractions {}, or remainders such as Modulo(1_000_000_007).
pub trait Field = field.Field
pub trait Ring = ring.Ring
pub type Fractions = fractions.Fractions
pub type Modulo = modulo.Modulo
pub type BigModulo = big_modulo.BigModulo
pub type NotPrime = modulo.NotPrime

pub type Fraction = fraction.Fraction
pub type ZeroDenominator = fraction.ZeroDenominator

// The first term is at position 0.
pub type Position = Int where it >= 0

// How far apart the terms of a selection are.
pub type Step = Int where it >= 1

// A sequence has only one shortest recurrence, so `==` says whether two are equal forever.
pub type Sequence<F: Field> { shortest: Recurrence<F> }
Sequence is Equal

pub Sequence<F: Field> is Shown {
  fn text(self) -> Text {
    "weights {@weights()} and first terms {@terms(@order())}, over {@field()}"
  }
}

// A recurrence needs one first term for each weight.
pub data SizeMismatch { weights: Size, first_terms: Size }

SizeMismatch is Shown {
  fn text(self) -> Text {
    "a recurrence with {@weights.with_noun("weight", "weights")} needs as many first terms, and not {@first_terms}"
  }
}

// Two sequences have different primes. Mixing fractions with remainders doesn't compile.
pub data DifferentFields { left: Text, right: Text }

DifferentFields is Shown {
  fn text(self) -> Text { "can't mix {@left} with {@right}" }
}

// After the first terms, each term is weights[0] times the one before it, plus weights[1] times the
// one before that, and so on. If the rule doesn't hold from the start, end the weights with zeros.
pub fn Sequence.new(field: F, weights: [F.Element], first_terms: [F.Element]) -> Sequence<F>
    fails SizeMismatch {
  if weights.size != first_terms.size {
    fail SizeMismatch { weights: weights.size, first_terms: first_terms.size }
  }

  standard_terms = first_terms.map(term => standard_form(field, term))
  given = Recurrence { ring: field, weights, first_terms: standard_terms }
  Sequence.fitted(field, given.terms(2 * given.order()))
}

// The same as `new`, for whole numbers. They may be negative in any field.
pub fn Sequence.from_ints(field: F, weights: [Int], first_terms: [Int]) -> Sequence<F>
    fails SizeMismatch {
  Sequence.new(field, weights.map(n => field.from_int(n)), first_terms.map(n => field.from_int(n)))
}

// The sequence whose every term is `value`.
pub fn Sequence.constant(field: F, value: F.Element) -> Sequence<F> {
  term = standard_form(field, value)
  Sequence.fitted(field, [term, term])
}

// Such as a remainder that's below its prime. Every operation returns that form.
fn standard_form<F: Field>(field: F, n: F.Element) -> F.Element { field.add(n, field.zero()) }

// Returns the one sequence that begins with `terms` and whose order is at most half their number.
// The caller has to know that there is one.
fn Sequence.fitted(field: F, terms: [F.Element]) -> Sequence<F> {
  weights = field.shortest_weights(terms)
  first_terms = copy terms[..weights.size]
  Sequence { shortest: Recurrence { ring: field, weights, first_terms } }
}

pub fn Sequence.field(self) -> F { @shortest.ring }

// The number of weights in the shortest recurrence. It's 0 if every term is zero.
pub fn Sequence.order(self) -> Size { @shortest.order() }

// The weights of the shortest recurrence, which may not be the ones that were given.
pub fn Sequence.weights(self) -> [F.Element] { @shortest.weights }

// Returns the first `count` terms, by stepping.
pub fn Sequence.terms(self, count: Size) -> List<F.Element> { @shortest.terms(count) }

// Returns one term, by jumping. That takes about order^2 * log(position) multiplications. Exact
// terms usually grow with their position, so a distant one may not fit in memory.
pub fn Sequence.term(self, position: Position) -> F.Element {
  @distant_term(Nat.from_u64(u64(position)))
}

// The same as `term`, for a position that may not fit in an Int.
pub fn Sequence.distant_term(self, position: Nat) -> F.Element {
  @field().jump(@shortest, position, 1)[0]
}

// Returns the first position at which two sequences differ, or none if they're equal forever.
pub fn Sequence.first_difference(self, other: Sequence<F>) -> Position? fails DifferentFields {
  @check_field(other)
  if self == other { return none }

  // Their difference has a recurrence of this order, so if that many terms were zero, all would be.
  count = @order() + other.order()
  ours = @terms(count)
  theirs = other.terms(count)
  for position in 0..count {
    if ours[position] != theirs[position] { return position }
  }

  panic("a sequence has only one shortest recurrence")
}

// The termwise sum. Its order is at most the sum of the two orders.
pub fn Sequence.add(self, other: Sequence<F>) -> Sequence<F> fails DifferentFields {
  @termwise(other, @order() + other.order(), (a, b) => @field().add(a, b))
}

// The termwise difference. Its order is at most the sum of the two orders.
pub fn Sequence.sub(self, other: Sequence<F>) -> Sequence<F> fails DifferentFields {
  @termwise(other, @order() + other.order(), (a, b) => @field().sub(a, b))
}

// The termwise product. Its order is at most the product of the two orders.
pub fn Sequence.mul(self, other: Sequence<F>) -> Sequence<F> fails DifferentFields {
  @termwise(other, @order() * other.order(), (a, b) => @field().mul(a, b))
}

// Multiplies every term by `factor`.
pub fn Sequence.scale(self, factor: F.Element) -> Sequence<F> {
  Sequence.fitted(@field(), @terms(2 * @order()).map(term => @field().mul(term, factor)))
}

// Its term n is the sum of the terms from 0 to n, including n. Its order is at most one more.
pub fn Sequence.running_totals(self) -> Sequence<F> {
  var totals = @terms(2 * (@order() + 1))
  for at in 1..totals.size { totals[at] = @field().add(totals[at - 1], totals[at]) }
  Sequence.fitted(@field(), totals)
}

// Leaves out the first `count` terms, so its term n is term count + n of this sequence.
pub fn Sequence.skip(self, count: Position) -> Sequence<F> {
  // Each zero at the end of the weights stands for an early term that doesn't follow the rule, and
  // goes when that term does. Nothing else can get shorter, since the rest also runs backward.
  var order = @order()
  while order > 0 and @order() - order < count and @weights()[order - 1] == @field().zero() {
    order -= 1
  }

  first_terms = @field().jump(@shortest, Nat.from_u64(u64(count)), order)
  Sequence { shortest: Recurrence { ring: @field(), weights: @weights()[..order], first_terms } }
}

// Keeps every `step`th term, so its term n is term start + n * step of this sequence. Its order is
// at most this one's.
pub fn Sequence.thin(self, step: Step, start: Position = 0) -> Sequence<F> {
  // Whole steps are skipped last, so that the weights are found from the smallest terms.
  terms = @skip(start % step).shortest.spaced_terms(step, 2 * @order())
  Sequence.fitted(@field(), terms).skip(start / step)
}

fn Sequence.termwise(
  self,
  other: Sequence<F>,
  max_order: Size,
  combine: fn(F.Element, F.Element) -> F.Element,
) -> Sequence<F> fails DifferentFields {
  @check_field(other)
  ours = @terms(2 * max_order)
  theirs = other.terms(2 * max_order)
  Sequence.fitted(@field(), List.filled_by(2 * max_order, at => combine(ours[at], theirs[at])))
}

fn Sequence.check_field(self, other: Sequence<F>) fails DifferentFields {
  if @field() != other.field() {
    fail DifferentFields { left: "{@field()}", right: "{other.field()}" }
  }
}
