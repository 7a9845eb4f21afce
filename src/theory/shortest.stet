// What it is for a recurrence to be the shortest, and why skipping keeps it so. None of this is
// compiled.
part of series

// Whether no recurrence of a lower order has the same terms forever.
pub spec fn is_shortest(model: Model) -> Bool {
  every rule: Rule { not is_outdone(model, rule) }
}

pub spec fn is_outdone(model: Model, rule: Rule) -> Bool {
  is_rule(rule.coefficients, model.modulus)
    and rule.coefficients.size <= model.weights.size
    and Series.stepped(model).follows(rule.coefficients, model.modulus)
}

proof fn no_rule_is_shorter(model: Model, rule: [Int]) {
  require is_shortest(model),
    is_rule(rule, model.modulus),
    Series.stepped(model).follows(rule, model.modulus)
  claim rule.size > model.weights.size
}

// The series without its first `count` terms.
pub spec fn skipped(model: Model, count: Int) -> Series {
  require count >= 0

  :selection(model, Pace { step: 1, start: count })
}

// Whether `later` is `model` started `count` terms on, without as many zeros at the end of its
// weights as that allows.
pub spec fn is_skip(later: Model, model: Model, count: Int) -> Bool {
  (order, dropped) = (later.weights.size, model.weights.size - later.weights.size)
  later.is_moved(model, count)
    and (order == 0 or dropped == count or not vanishes(model.weights[order - 1], model.modulus))
}

proof fn errors_of_skipped(model: Model, count: Int, rule: [Int], at: Int, size: Int) {
  require count >= 0
  decreases size
  claim skipped(model, count).partial_error(rule, at, size)
    == Series.stepped(model).partial_error(rule, count + at, size)

  if size > 0 { errors_of_skipped(model, count, rule, at, size - 1) }
}

// Whether the rule holds on the terms from `start` on.
spec fn follows_from(model: Model, rule: [Int], start: Int) -> Bool {
  start >= 0 and skipped(model, start).follows(rule, model.modulus)
}

proof fn holds_from(model: Model, rule: [Int], start: Int, from: Int, to: Int) {
  require follows_from(model, rule, start), from >= start + rule.size - 1
  claim every at in from..=to {
    vanishes(Series.stepped(model).error(rule, at), model.modulus)
  }

  prove every at in from..=to {
    vanishes(Series.stepped(model).error(rule, at), model.modulus)
  } by {
    errors_of_skipped(model, start, rule, at - start, rule.size)
  }
}

// A recurrence whose last weight isn't zero also runs backward. So a rule that holds far out holds
// wherever that recurrence does.
proof fn rule_holds_earlier(model: Model, own: [Int], rule: [Int], start: Int, known: Int) {
  require is_prime(model.modulus), own.size > 0, not vanishes(own[own.size - 1], model.modulus)
  require follows_from(model, own, start), follows_from(model, rule, known), start <= known
  decreases known - start
  claim follows_from(model, rule, start)

  if start < known {
    earlier = known - 1
    wrong_at = earlier + rule.size - 1
    latest = wrong_at + own.size - 1
    holds_from(model, own, start, latest - rule.size + 1, latest)
    holds_from(model, rule, known, wrong_at + 1, latest)
    Series.stepped(model).no_lone_error(own, rule, latest, own.size - 1, model.modulus)
    prove every at: Unlimited {
      at.value < rule.size - 1 or skipped(model, earlier).holds_at(rule, at, model.modulus)
    } by {
      errors_of_skipped(model, earlier, rule, at.value, rule.size)
      holds_from(model, rule, known, wrong_at + 1, earlier + at.value)
    }

    rule_holds_earlier(model, own, rule, start, earlier)
  }
}

// A rule for the terms from `start` on is one for all of them, if that many zeros are added to it.
proof fn late_rule_is_long(model: Model, rule: [Int], start: Int) {
  require is_shortest(model), is_rule(rule, model.modulus), follows_from(model, rule, start)
  claim rule.size + start > model.weights.size

  padded = combined(1, rule, 0, [], rule.size + start)
  prove every at: Unlimited {
    at.value < padded.size - 1 or Series.stepped(model).holds_at(padded, at, model.modulus)
  } by {
    holds_from(model, rule, start, at.value, at.value)
    Series.stepped(model).errors_blend(padded, rule, 0, [], padded.size, at.value, model.modulus)
  }
}

pub proof fn skip_is_right(later: Model, model: Model, count: Int) {
  require is_prime(model.modulus), is_shortest(model), is_skip(later, model, count)
  claim skipped(model, count).is_given_by(later) and is_shortest(later)

  prime = model.modulus
  prove every at: Unlimited {
    at.value < 0 or Series.stepped(later).matches(skipped(model, count), at, prime)
  } by {
    later.moved_term(model, count, at.value)
  }

  dropped = model.weights.size - later.weights.size
  own = rule_of(later.weights)
  prove every at: Unlimited {
    at.value < own.size - 1 or skipped(model, dropped).holds_at(own, at, prime)
  } by {
    errors_of_skipped(model, dropped, own, at.value, own.size)
    error_of_weights(model, later.weights, dropped + at.value, later.weights.size)
    later.weighs_as(model, count, dropped + at.value - 1, model.weights.size)
  }

  prove every rule: Rule { not is_outdone(later, rule) } by {
    Series.stepped(later).shares_rule_forever(skipped(model, count), rule.coefficients, prime)
    if dropped < count {
      rule_holds_earlier(model, own, rule.coefficients, dropped, count)
    }

    late_rule_is_long(model, rule.coefficients, dropped)
  }
}

// A sequence has only one shortest recurrence.
pub proof fn shortest_is_unique(a: Model, b: Model) {
  require is_prime(a.modulus), a.modulus == b.modulus, is_shortest(a), is_shortest(b)
  require Series.stepped(a).agrees(:stepped(b), a.modulus)
  claim a.weights.size == b.weights.size
  claim every i in 0..a.weights.size {
    congruent(a.weights[i], b.weights[i], a.modulus)
      and congruent(a.first_terms[i], b.first_terms[i], a.modulus)
  }

  prime = a.modulus
  (ours, theirs) = (Series.stepped(a), Series.stepped(b))
  (our_rule, their_rule) = (rule_of(a.weights), rule_of(b.weights))
  stepping_follows_weights(b, prime)
  prove every at: Unlimited { at.value < 0 or theirs.matches(ours, at, prime) }

  ours.shares_rule_forever(theirs, our_rule, prime)
  no_rule_is_shorter(a, their_rule)
  no_rule_is_shorter(b, our_rule)

  // The two rules' first coefficients cancel, so any other difference would be a shorter rule.
  difference = combined(1, our_rule, -1, their_rule, our_rule.size)
  prove every at: Unlimited {
    at.value < difference.size - 1 or ours.holds_at(difference, at, prime)
  } by {
    ours.errors_blend(difference, our_rule, -1, their_rule, 0, at.value, prime)
    sums.congruent_sums(
      ours.error(our_rule, at.value),
      0,
      ours.error(their_rule, at.value),
      0,
      -1,
      prime,
    )
  }

  if is_nonzero(difference, prime) { no_rule_is_shorter(a, ours.trimmed(difference, prime)) }
  prove every i in 0..a.weights.size {
    congruent(a.weights[i], b.weights[i], prime)
      and congruent(a.first_terms[i], b.first_terms[i], prime)
  } by {
    fermat.difference_vanishes(b.weights[i], a.weights[i], prime)
    ours.agrees_at(theirs, i, prime)
  }
}

// Two recurrences that agree for as many terms as their orders add up to agree forever.
pub proof fn orders_settle_agreement(a: Model, b: Model, prime: Int) {
  require is_prime(prime)
  require Series.stepped(a).agrees_until(:stepped(b), a.weights.size + b.weights.size, prime)
  claim Series.stepped(a).agrees(:stepped(b), prime)

  stepping_follows_weights(a, prime)
  Series.stepped(a).agrees_forever(:stepped(b), rule_of(a.weights), rule_of(b.weights), prime)
}

// A product is its early terms, and then the product of what's left of its two factors.
pub proof fn product_splits(
  whole: Model,
  early: [Int],
  late: Model,
  a: Model,
  late_a: Model,
  b: Model,
  late_b: Model,
) {
  spec (meant, prime) = (Series.product(a, b), whole.modulus)

  require is_prime(prime), late.modulus == prime, late_a.modulus == prime, late_b.modulus == prime
  require skipped(a, early.size).is_given_by(late_a), skipped(b, early.size).is_given_by(late_b)
  require Series.product(late_a, late_b).is_given_by(late), meant.begins_with(early, prime)
  require is_prepended(whole, early, late), is_shortest(whole)

  claim meant.is_given_by(whole)

  prove every at: Unlimited { at.value < 0 or meant.matches(:stepped(whole), at, prime) } by {
    n = at.value - early.size
    if n >= 0 {
      skipped(whole, early.size).agrees_at(:stepped(late), n, prime)
      Series.stepped(late).agrees_at(:product(late_a, late_b), n, prime)
      Series.stepped(late_a).agrees_at(skipped(a, early.size), n, prime)
      Series.stepped(late_b).agrees_at(skipped(b, early.size), n, prime)
      fermat.congruent_products(
        late_a.term(n),
        a.term(at.value),
        late_b.term(n),
        b.term(at.value),
        prime,
      )
    }
  }

  prove every at: Unlimited {
    at.value < 0 or Series.stepped(whole).matches(meant, at, prime)
  }

  meant.shares_rule_forever(:stepped(whole), meant.rule(prime), prime)
}
