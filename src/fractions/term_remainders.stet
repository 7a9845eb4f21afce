// The remainder of one term in a recurrence of fractions.
import big { Nat }
import ../../field { Field }
import ../division { floor_divide }
import ../recurrence { Recurrence }
import ../theory/divisibility { is_gcd_right }
import ./fractions { Fractions }
import ./scaled { Scaled }

pub data ZeroDivisor {}

ZeroDivisor is Shown {
  fn text(self) -> Text { "the divisor can't be zero" }
}

// The term at `position` is a fraction such as 1/2.
pub data NotWhole { position: Nat }

NotWhole is Shown {
  fn text(self) -> Text {
    "term {@position} isn't a whole number, so it has no remainder"
  }
}

// The term may or may not be whole, and it's too far out to work out in full.
pub data TooFar { position: Nat, max_exact_position: Size }

TooFar is Shown {
  fn text(self) -> Text {
    "a weight isn't whole, so term {@position} would have to be worked out in full to tell whether it has a remainder, but it's past the max_exact_position of {@max_exact_position}"
  }
}

pub fn of_term(
  recurrence: Recurrence<Fractions>,
  position: Nat,
  divisor: Nat,
  max_exact_position: Size,
) -> Nat fails ZeroDivisor | NotWhole | TooFar {
  spec exact = recurrence.exact_model().term(position.value())

  claim (fails ZeroDivisor(_)) == (divisor.value() == 0)
  claim (fails TooFar(_))
    == (divisor.value() > 0
      and position.value() > max_exact_position
      and not recurrence.weights.all(weight => weight.is_whole()))
  claim if is_gcd_right() and fails NotWhole(_) { not exact.is_whole() }
  claim if is_gcd_right() and succeeds { exact.leaves(result.value(), divisor.value()) }

  if divisor.is_zero() { fail ZeroDivisor {} }
  if Scaled.without_growth(recurrence.weights, recurrence.first_terms) is some(scaled) {
    return scaled.remainder(position, divisor) else fail NotWhole { position }
  }

  // The denominators may gain digits at every position, and every digit counts toward whether they
  // cancel.
  if position.compare(Nat.from_u64(u64(max_exact_position))) > 0 {
    fail TooFar { position, max_exact_position }
  }

  term = Fractions {}.jump(recurrence, position, 1)[0]
  proof if is_gcd_right() { term.is_whole_by_value(exact) }
  if not term.is_whole() { fail NotWhole { position } }
  floor_divide(term.numerator, divisor.to_integer()).remainder.magnitude
}
