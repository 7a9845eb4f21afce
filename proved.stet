// The package's main rules, proved for the real fields. Its users can't import this file.
import big { Nat }
import ./recurrent { BigModulo, Field, Fractions, Modulo, Position, Sequence }
import ./src/integers { Integers }
import ./src/recurrence { Recurrence }

pub proof fn jumping_is_stepping(sequence: Sequence<Modulo>, position: Size, count: Size) {
  require position < count
  claim sequence.term(position) == sequence.terms(count)[position]
}

pub proof fn big_jumping_is_stepping(sequence: Sequence<BigModulo>, position: Size, count: Size) {
  require position < count
  claim if sequence.term(position) returns jumped and sequence.terms(count) returns stepped {
    jumped.value() == stepped[position].value()
  }
}

// A sequence of fractions jumps in whole numbers. Scaling it up to them and back is only tested.
pub proof fn whole_jumping_is_stepping(recurrence: Recurrence<Integers>, position: Nat) {
  claim if recurrence.terms_from(position, 1) returns jumped {
    jumped[0].value() == recurrence.model().term(position.value())
  }
}

pub proof fn equal_means_forever(a: Sequence<Modulo>, b: Sequence<Modulo>, position: Nat) {
  claim if a.first_difference(b) returns answer and answer is none {
    a.distant_term(position) == b.distant_term(position)
  }
}

pub proof fn a_difference_is_the_first(
  a: Sequence<Modulo>,
  b: Sequence<Modulo>,
  earlier: Position,
) {
  claim if a.first_difference(b) returns some(position) {
    a.term(position) != b.term(position)
      and (earlier >= position or a.term(earlier) == b.term(earlier))
  }
}

// A generic function is proved only for the types that code calls it with. These calls have each of
// Sequence's claims proved for each field.
pub fn use_small(a: Sequence<Modulo>, n: Size) { use_everything(a, n) }

pub fn use_big(a: Sequence<BigModulo>, n: Size) { use_everything(a, n) }

pub fn use_fractions(a: Sequence<Fractions>, n: Size) { use_everything(a, n) }

fn use_everything<F: Field>(a: Sequence<F>, n: Size) {
  b = Sequence.new(a.field(), a.weights(), a.terms(n))
  _ = (a.term(n), a.first_difference(b))
  _ = (a.add(b), a.sub(b), a.mul(b), a.running_totals(), a.skip(n), a.thin(n + 1, n))
  _ = (a.scale(a.term(n)), Sequence.constant(a.field(), a.term(n)))
}
