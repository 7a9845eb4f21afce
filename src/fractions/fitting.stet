// Finds the shortest recurrence for fractions by running Berlekamp-Massey modulo several primes.
// Run on the fractions themselves, it passes through numbers that are far larger than its answer.
import ../../field { Field }
import ../berlekamp_massey
import ../modulo { Modulo }
import ../recurrence { Recurrence }
import ./fraction { Fraction }
import ./fractions { Fractions }
import ./lifting

// Either a prime divides a weight's denominator, or there are too few terms to settle the weights.
data Unsettled {}

// Returns the same weights as Berlekamp-Massey on the fractions themselves.
pub fn shortest_weights(terms: [Fraction]) -> List<Fraction> {
  lifted_weights(terms) catch Unsettled(_) {
    berlekamp_massey.shortest_weights(Fractions {}, terms)
  }
}

fn lifted_weights(terms: [Fraction]) -> List<Fraction> fails Unsettled {
  // However unlucky the primes are, the weights give the terms, and are few enough to be settled
  // by them. That no fewer would do is only tested.
  claim if succeeds {
    2 * result.size <= terms.size and give_exactly(result, terms)
  }

  // A prime that settles the weights gives the true order or, if it's unlucky, a lower one. So a
  // guess that gives the terms is also the shortest.
  lifting.lift(
    terms,
    find: (field, reduced, _) => settled_weights(field, reduced),
    confirm: guess => if gives(guess, terms) { some(copy guess) } else { none },
  )
}

fn settled_weights(field: Modulo, terms: [u64]) -> List<u64> fails Unsettled {
  weights = berlekamp_massey.shortest_weights(field, terms)
  if 2 * weights.size > terms.size { fail Unsettled {} }
  weights
}

// A prime can only lower an order, so if one leaves it as it is, no recurrence is shorter.
pub fn is_surely_shortest(recurrence: Recurrence<Fractions>) -> Bool {
  reduced = lifting.modulo_first_prime(recurrence) else return false
  terms = reduced.terms(2 * reduced.order())
  berlekamp_massey.shortest_weights(reduced.ring, terms).size == recurrence.order()
}

// Whether stepping by the weights, from as many first terms, gives all of `terms`.
spec fn give_exactly(weights: [Fraction], terms: [Fraction]) -> Bool {
  weights.size <= terms.size
    and Recurrence {
      ring: Fractions {},
      weights,
      first_terms: terms[..weights.size],
    }.begins_exactly(terms)
}

fn gives(weights: [Fraction], terms: [Fraction]) -> Bool {
  claim if result { give_exactly(weights, terms) }

  candidate = Recurrence { ring: Fractions {}, weights, first_terms: terms[..weights.size] }
  Fractions {}.list_terms(candidate, terms.size) == terms
}
