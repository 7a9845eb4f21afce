// The field of exact fractions.
import big { Nat }
import ./berlekamp_massey
import ./divisors { is_gcd_right }
import ./field { Field }
import ./fraction { Fraction }
import ./lifting
import ./listing
import ./ratio { Ratio }
import ./recurrence { Recurrence }
import ./ring { Ring }
import ./scaled { Scaled }
import ./thinning

// With so few terms, Berlekamp-Massey's numbers stay small enough for it to be the quicker way.
const max_direct_terms = 6

// That's unless the first terms already have more bits than this, as they do after a long skip.
const max_direct_bits = 4000

// Lifting reads every term once for each prime, so it's still the slower way if the terms go on to
// gain more bits than this.
const max_lifted_bits = 20_000

pub data Fractions {}

pub Fractions is Shown {
  fn text(self) -> Text { "fractions" }
}

pub Fractions is Ring {
  Element = Fraction

  spec fn is_exact(self) -> Bool { is_gcd_right() }
  spec fn ratio(self, a: Fraction) -> Ratio { a.ratio() }

  fn from_int(self, n: Int) -> Fraction { Fraction.from_int(n) }
  fn add(self, a: Fraction, b: Fraction) -> Fraction { a.add(b) }
  fn neg(self, a: Fraction) -> Fraction { a.neg() }
  fn mul(self, a: Fraction, b: Fraction) -> Fraction { a.mul(b) }

  fn weighted_sum(self, weights: [Fraction], terms: [Fraction]) -> Fraction {
    fraction.weighted_sum(weights, terms)
  }
}

pub Fractions is Field {
  fn inverse(self, a: Fraction) -> Fraction? { a.inverse() }

  fn shortest_weights(self, terms: [Fraction]) -> List<Fraction> {
    // The ratio of two long terms is quick to cancel, since they share nearly all their factors.
    if terms is [first, second] and first.inverse() is some(inverse) {
      return [second.mul(inverse)]
    }

    if terms.size > max_direct_terms or dwarf_their_weights(terms) {
      return lifting.shortest_weights(terms)
    }

    berlekamp_massey.shortest_weights(self, terms)
  }

  fn is_surely_shortest(self, recurrence: Recurrence<Fractions>) -> Bool {
    (2 * recurrence.order() > max_direct_terms
        or most_bits(recurrence.first_terms) > max_direct_bits)
      and lifting.is_surely_shortest(recurrence)
  }

  fn thinned(self, recurrence: Recurrence<Fractions>, step: Int) -> Recurrence<Fractions>? {
    if 2 * recurrence.order() <= max_direct_terms { return none }
    thinning.thinned(recurrence, step)
  }

  fn step(self, recurrence: Recurrence<Fractions>, count: Size) -> List<Fraction> {
    // Scaling up costs about as much as stepping `order` times.
    if count > 2 * recurrence.order()
        and Scaled.for_stepping(recurrence.weights, recurrence.first_terms) is some(whole) {
      return recurrence.first_terms + whole.later_terms(count)
    }

    listing.terms(recurrence.weights, recurrence.first_terms, count)
  }

  fn jump(self, recurrence: Recurrence<Fractions>, start: Nat, count: Size) -> List<Fraction> {
    // A jump would begin by stepping this far anyway.
    if start.to_integer().to_int() is some(near) and near <= 2 * recurrence.order() {
      return @step(recurrence, near + count)[near..]
    }

    if Scaled.for_jump(recurrence.weights, recurrence.first_terms, start) is some(whole) {
      return whole.terms_from(start, count)
    }

    recurrence.terms_from(start, count)
  }
}

// Whether the terms are long and their weights aren't. Those are about as long as what the later
// terms gain.
fn dwarf_their_weights(terms: [Fraction]) -> Bool {
  early = most_bits(terms[..terms.size / 2])
  early > max_direct_bits and most_bits(terms) - early <= min(early / 16, max_lifted_bits)
}

fn most_bits(numbers: [Fraction]) -> Int {
  numbers.map(n => max(n.numerator.magnitude.bit_length(), n.denominator.bit_length())).max() else 0
}
