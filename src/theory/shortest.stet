// What it is for a recurrence to be the shortest, and why only one is. None of this is compiled.
part of series

// Whether no recurrence of a lower order has the same terms forever.
pub spec fn is_shortest(model: Model) -> Bool {
  every rule: Rule { not is_outdone(model, rule) }
}

pub spec fn is_outdone(model: Model, rule: Rule) -> Bool {
  is_rule(rule.coefficients, model.modulus)
    and rule.coefficients.size <= model.weights.size
    and Series.stepped(model).follows(rule.coefficients, model.modulus)
}

proof fn no_rule_is_shorter(model: Model, rule: [Int]) {
  require is_shortest(model),
    is_rule(rule, model.modulus),
    Series.stepped(model).follows(rule, model.modulus)
  claim rule.size > model.weights.size
}

// A sequence has only one shortest recurrence.
pub proof fn shortest_is_unique(a: Model, b: Model) {
  require is_prime(a.modulus), a.modulus == b.modulus, is_shortest(a), is_shortest(b)
  require Series.stepped(a).agrees(:stepped(b), a.modulus)
  claim a.weights.size == b.weights.size
  claim every i in 0..a.weights.size {
    congruent(a.weights[i], b.weights[i], a.modulus)
      and congruent(a.first_terms[i], b.first_terms[i], a.modulus)
  }

  prime = a.modulus
  (ours, theirs) = (Series.stepped(a), Series.stepped(b))
  (our_rule, their_rule) = (rule_of(a.weights), rule_of(b.weights))
  stepping_follows_weights(b, prime)
  prove every at: Unlimited { at.value < 0 or theirs.matches(ours, at, prime) }

  ours.shares_rule_forever(theirs, our_rule, prime)
  no_rule_is_shorter(a, their_rule)
  no_rule_is_shorter(b, our_rule)

  // The two rules' first coefficients cancel, so any other difference would be a shorter rule.
  difference = combined(1, our_rule, -1, their_rule, our_rule.size)
  prove every at: Unlimited {
    at.value < difference.size - 1 or ours.holds_at(difference, at, prime)
  } by {
    ours.errors_blend(difference, our_rule, -1, their_rule, 0, at.value, prime)
    sums.congruent_sums(
      ours.error(our_rule, at.value),
      0,
      ours.error(their_rule, at.value),
      0,
      -1,
      prime,
    )
  }

  if is_nonzero(difference, prime) { no_rule_is_shorter(a, ours.trimmed(difference, prime)) }
  prove every i in 0..a.weights.size {
    congruent(a.weights[i], b.weights[i], prime)
      and congruent(a.first_terms[i], b.first_terms[i], prime)
  } by {
    fermat.difference_vanishes(b.weights[i], a.weights[i], prime)
    ours.agrees_at(theirs, i, prime)
  }
}
