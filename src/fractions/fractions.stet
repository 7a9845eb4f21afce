// The field of exact fractions, and the choice of a route for each job that's done in it.
//
// Each job has a plain route, and a special one that's often far quicker when the numbers are long.
// Both give the same answer, and this file chooses between them. The one exception is that
// fitting.stet falls back on the plain route if the primes can't settle the weights.
//
//     Job                   Special route                    Plain route
//     Listing terms         In whole numbers (scaled.stet)   Term by term (listing.stet)
//     Jumping               In whole numbers (scaled.stet)   `Recurrence.terms_from`
//     Finding the weights   Modulo primes (fitting.stet)     Berlekamp-Massey on the fractions
//     Keeping given ones    Modulo a prime (fitting.stet)    Sequence finds them again
//     Thinning              By polynomials (thinning.stet)   Sequence fits the selected terms
import big { Nat }
import ../../field { Field }
import ../berlekamp_massey
import ../recurrence { Recurrence }
import ../ring { Ring }
import ../theory/clearing { are_weights_cleared }
import ../theory/divisibility { is_gcd_right }
import ../theory/ratio { Ratio }
import ./fitting
import ./fraction { Fraction, ratios }
import ./lifting
import ./listing
import ./scaled { Scaled }
import ./thinning

// With so few terms, Berlekamp-Massey's numbers stay small enough for it to be the quicker way.
const max_direct_terms = 6

// That's unless the first terms already have more bits than this, as they do after a long skip.
const max_direct_bits = 4000

// Lifting reads every term once for each prime, so it's still the slower way if the terms go on to
// gain more bits than this.
const max_lifted_bits = 20_000

// Lifting takes primes in step with the weights' length, and Berlekamp-Massey cancels numbers as
// long as the terms. So lifting few terms only pays if they're this many times as long.
const min_terms_over_weights = 16

// Up to this order, so few terms settle a selection that it's quicker to jump to them and fit them.
const max_order_thinned_by_fitting = 3

pub data Fractions {}

pub Fractions is Shown {
  fn text(self) -> Text { "fractions" }
}

pub Fractions is Ring {
  Element = Fraction

  spec fn is_exact(self) -> Bool { is_gcd_right() }
  spec fn ratio(self, a: Fraction) -> Ratio { a.ratio() }

  fn from_int(self, n: Int) -> Fraction { Fraction.from_int(n) }
  fn add(self, a: Fraction, b: Fraction) -> Fraction { a.add(b) }
  fn neg(self, a: Fraction) -> Fraction { a.neg() }
  fn mul(self, a: Fraction, b: Fraction) -> Fraction { a.mul(b) }

  fn weighted_sum(self, weights: [Fraction], terms: [Fraction]) -> Fraction {
    fraction.weighted_sum(weights, terms)
  }
}

pub Fractions is Field {
  fn inverse(self, a: Fraction) -> Fraction? { a.inverse() }

  fn list_terms(self, recurrence: Recurrence<Fractions>, count: Size) -> List<Fraction> {
    // Scaling up costs about as much as stepping `order` times.
    if count > 2 * recurrence.order() and growth_for_listing(recurrence) is some(growth) {
      whole = Scaled(recurrence.weights, recurrence.first_terms, growth)
      return recurrence.first_terms + whole.later_terms(count)
    }

    listing.terms(recurrence, count)
  }

  fn jump(self, recurrence: Recurrence<Fractions>, start: Nat, count: Size) -> List<Fraction> {
    // A jump would begin by stepping this far anyway.
    if start.to_integer().to_int() is some(near) and near <= 2 * recurrence.order() {
      return @list_terms(recurrence, near + count)[near..]
    }

    if growth_for_jump(recurrence, start) is some(growth) {
      return Scaled(recurrence.weights, recurrence.first_terms, growth).terms_from(start, count)
    }

    recurrence.terms_from(start, count)
  }

  fn shortest_weights(self, terms: [Fraction]) -> List<Fraction> {
    // The ratio of two long terms is quick to cancel, since they share nearly all their factors.
    if terms is [first, second] and first.inverse() is some(inverse) {
      return [second.mul(inverse)]
    }

    if terms.size > max_direct_terms or dwarf_their_weights(terms) {
      return fitting.shortest_weights(terms)
    }

    berlekamp_massey.shortest_weights(self, terms)
  }

  fn is_surely_shortest(self, recurrence: Recurrence<Fractions>) -> Bool {
    is_slow_to_refit(recurrence) and fitting.is_surely_shortest(recurrence)
  }

  fn quick_selection(self, recurrence: Recurrence<Fractions>, step: Int) -> Recurrence<Fractions>? {
    if recurrence.order() <= max_order_thinned_by_fitting { return none }

    // With only zero weights, there's no polynomial to divide by.
    weights = recurrence.weights[..recurrence.order() - recurrence.delay()]
    if weights.is_empty() { return none }

    // The polynomials take time in step with `step`, but jumps to short terms hardly depend on it.
    if step > weights.size and (may_not_grow(weights) or seems_not_to_grow(recurrence, step)) {
      return none
    }

    thinning.by_polynomials(recurrence, weights, step)
  }
}

// Returns the growth to scale up by, or none if the terms are quicker to list as they are.
fn growth_for_listing(recurrence: Recurrence<Fractions>) -> Nat? {
  claim if is_gcd_right() and result is some(growth) {
    are_weights_cleared(ratios(recurrence.weights), growth.value(), recurrence.order())
  }

  // Every term is canceled, so scaling only pays if that leaves little to cancel. It does if the
  // first weight isn't whole and its denominator clears the rest.
  first = try recurrence.weights.first()
  if first.is_whole() { return none }
  growth = scaled.growth_for(recurrence.weights)
  if growth == first.denominator { growth } else { none }
}

// Returns the growth to scale up by, or none if the whole numbers would be so much longer than the
// fractions that a jump to `position` is quicker without them.
fn growth_for_jump(recurrence: Recurrence<Fractions>, position: Nat) -> Nat? {
  claim if is_gcd_right() and result is some(growth) {
    are_weights_cleared(ratios(recurrence.weights), growth.value(), recurrence.order())
  }

  growth = scaled.growth_for(recurrence.weights)

  // On either route, this panics at once if the denominators couldn't fit in memory.
  distance = scaled.small_exponent(growth, position)
  if is_wasteful(growth, recurrence, distance) { none } else { growth }
}

// A denominator that first comes at weight i only divides the terms once every i + 1 positions, but
// `growth` has to multiply them at every one.
fn is_wasteful(growth: Nat, recurrence: Recurrence<Fractions>, position: Size) -> Bool {
  // The fractions' own denominators gain about this many bits at each position, or more.
  var needed = 0.0, common = Nat.from_u64(1)
  for i, weight in recurrence.weights {
    common = common.mul(scaled.times(weight, common).denominator)
    needed = max(needed, doublings(common) / F64(i + 1))
  }

  // Scaling slows order^2 multiplications to save `order` cancelings, which count for more as the
  // numbers get longer. This is about where the two were measured to balance.
  wasted = doublings(growth) - needed
  at_first = recurrence.first_terms.map(term => term.denominator.bit_length() - 1).max() else 0
  wasted * F64(recurrence.order()) > 3.0 * needed * (F64(at_first) + needed * F64(position)).sqrt()
}

fn doublings(n: Nat) -> F64 { F64(n.bit_length() - 1) }

// Whether the terms are long and their weights aren't. Those are about as long as what the later
// terms gain.
fn dwarf_their_weights(terms: [Fraction]) -> Bool {
  early = most_bits(terms[..terms.size / 2])
  early > max_direct_bits
    and most_bits(terms) - early <= min(early / min_terms_over_weights, max_lifted_bits)
}

// Finding a recurrence's weights again takes twice its order of terms.
fn is_slow_to_refit(recurrence: Recurrence<Fractions>) -> Bool {
  2 * recurrence.order() > max_direct_terms or most_bits(recurrence.first_terms) > max_direct_bits
}

fn most_bits(numbers: [Fraction]) -> Int {
  numbers.map(n => max(n.numerator.magnitude.bit_length(), n.denominator.bit_length())).max() else 0
}

// Terms gain digits at a steady rate unless each root of their rule is a root of 1. The rule, which
// is 1 and then the negated weights, is then whole, and reads the same backward apart from its
// signs.
fn may_not_grow(weights: [Fraction]) -> Bool {
  if not weights.all(weight => weight.is_whole()) { return false }
  sizes = [Nat.from_u64(1)] + weights.map(weight => weight.numerator.magnitude)
  sizes == sizes.reversed()
}

// A selection can miss all the terms that grow. Its weights are then short enough for one prime.
fn seems_not_to_grow(recurrence: Recurrence<Fractions>, step: Int) -> Bool {
  reduced = lifting.modulo_first_prime(recurrence) else return false
  selected = reduced.spaced_terms(step, 2 * reduced.order())
  lifting.seem_short(reduced.ring, berlekamp_massey.shortest_weights(reduced.ring, selected))
}
