// What skipping and thinning give, and why skipping keeps a recurrence the shortest. None of this
// is compiled.
part of series

// The series without its first `count` terms.
pub spec fn skipped(model: Model, count: Int) -> Series {
  require count >= 0

  :selection(model, Pace { step: 1, start: count })
}

// Whether `later` is `model` started `count` terms on, without as many zeros at the end of its
// weights as that allows.
pub spec fn is_skip(later: Model, model: Model, count: Int) -> Bool {
  (order, dropped) = (later.weights.size, model.weights.size - later.weights.size)
  later.is_moved(model, count)
    and (order == 0 or dropped == count or not vanishes(model.weights[order - 1], model.modulus))
}

proof fn errors_of_skipped(model: Model, count: Int, rule: [Int], at: Int, size: Int) {
  require count >= 0
  decreases size
  claim skipped(model, count).partial_error(rule, at, size)
    == Series.stepped(model).partial_error(rule, count + at, size)

  if size > 0 { errors_of_skipped(model, count, rule, at, size - 1) }
}

// Whether the rule holds on the terms from `start` on.
spec fn follows_from(model: Model, rule: [Int], start: Int) -> Bool {
  start >= 0 and skipped(model, start).follows(rule, model.modulus)
}

proof fn holds_from(model: Model, rule: [Int], start: Int, from: Int, to: Int) {
  require follows_from(model, rule, start), from >= start + rule.size - 1
  claim every at in from..=to {
    vanishes(Series.stepped(model).error(rule, at), model.modulus)
  }

  prove every at in from..=to {
    vanishes(Series.stepped(model).error(rule, at), model.modulus)
  } by {
    errors_of_skipped(model, start, rule, at - start, rule.size)
  }
}

// A recurrence whose last weight isn't zero also runs backward. So a rule that holds far out holds
// wherever that recurrence does.
proof fn rule_holds_earlier(model: Model, own: [Int], rule: [Int], start: Int, known: Int) {
  require is_prime(model.modulus), own.size > 0, not vanishes(own[own.size - 1], model.modulus)
  require follows_from(model, own, start), follows_from(model, rule, known), start <= known
  decreases known - start
  claim follows_from(model, rule, start)

  if start < known {
    earlier = known - 1
    wrong_at = earlier + rule.size - 1
    latest = wrong_at + own.size - 1
    holds_from(model, own, start, latest - rule.size + 1, latest)
    holds_from(model, rule, known, wrong_at + 1, latest)
    Series.stepped(model).no_lone_error(own, rule, latest, own.size - 1, model.modulus)
    prove every at: Unlimited {
      at.value < rule.size - 1 or skipped(model, earlier).holds_at(rule, at, model.modulus)
    } by {
      errors_of_skipped(model, earlier, rule, at.value, rule.size)
      holds_from(model, rule, known, wrong_at + 1, earlier + at.value)
    }

    rule_holds_earlier(model, own, rule, start, earlier)
  }
}

// A rule for the terms from `start` on is one for all of them, if that many zeros are added to it.
proof fn late_rule_is_long(model: Model, rule: [Int], start: Int) {
  require is_shortest(model), is_rule(rule, model.modulus), follows_from(model, rule, start)
  claim rule.size + start > model.weights.size

  padded = combined(1, rule, 0, [], rule.size + start)
  prove every at: Unlimited {
    at.value < padded.size - 1 or Series.stepped(model).holds_at(padded, at, model.modulus)
  } by {
    holds_from(model, rule, start, at.value, at.value)
    Series.stepped(model).errors_blend(padded, rule, 0, [], padded.size, at.value, model.modulus)
  }
}

pub proof fn skip_is_right(later: Model, model: Model, count: Int) {
  require is_prime(model.modulus), is_shortest(model), is_skip(later, model, count)
  claim skipped(model, count).is_given_by(later) and is_shortest(later)

  prime = model.modulus
  prove every at: Unlimited {
    at.value < 0 or Series.stepped(later).matches(skipped(model, count), at, prime)
  } by {
    later.moved_term(model, count, at.value)
  }

  dropped = model.weights.size - later.weights.size
  own = rule_of(later.weights)
  prove every at: Unlimited {
    at.value < own.size - 1 or skipped(model, dropped).holds_at(own, at, prime)
  } by {
    errors_of_skipped(model, dropped, own, at.value, own.size)
    error_of_weights(model, later.weights, dropped + at.value, later.weights.size)
    later.weighs_as(model, count, dropped + at.value - 1, model.weights.size)
  }

  prove every rule: Rule { not is_outdone(later, rule) } by {
    Series.stepped(later).shares_rule_forever(skipped(model, count), rule.coefficients, prime)
    if dropped < count {
      rule_holds_earlier(model, own, rule.coefficients, dropped, count)
    }

    late_rule_is_long(model, rule.coefficients, dropped)
  }
}

// Whether `thinned` has the terms of `model` at 0, step, 2 * step and so on.
pub spec fn is_thinned(thinned: Model, model: Model, step: Int) -> Bool {
  step >= 1 and Series.selection(model, Pace { step, start: 0 }).is_given_by(thinned)
}

// Thinning skips the part of its start that's less than a step, and takes spaced terms from there.
pub proof fn selection_starts_later(model: Model, later: Model, pace: Pace, thinned: Model) {
  require skipped(model, pace.start).is_given_by(later), is_thinned(thinned, later, pace.step)
  require thinned.modulus == later.modulus
  claim Series.selection(model, pace).is_given_by(thinned)
}

// Skipping terms of a selection moves its start along by as many steps.
pub proof fn selection_skips(model: Model, pace: Pace, thinned: Model, count: Int, later: Model) {
  spec meant =
    Series.selection(model, Pace { step: pace.step, start: pace.start + max(count, 0) * pace.step })

  require count >= 0, thinned.modulus == later.modulus
  require Series.selection(model, pace).is_given_by(thinned),
    skipped(thinned, count).is_given_by(later)

  claim meant.is_given_by(later)
}
