// When two series are equal forever, and why finitely many terms settle that. None of this is
// compiled.
part of series

// Whether the rule holds at every position that has enough earlier terms.
pub spec fn Series.follows(self, rule: [Int], prime: Int) -> Bool {
  every at: Unlimited { at.value < rule.size - 1 or @holds_at(rule, at, prime) }
}

pub spec fn Series.holds_at(self, rule: [Int], at: Unlimited, prime: Int) -> Bool {
  vanishes(@error(rule, at.value), prime)
}

pub proof fn Series.follows_at(self, rule: [Int], at: Int, prime: Int) {
  require @follows(rule, prime), at >= rule.size - 1
  claim vanishes(@error(rule, at), prime)
}

// Whether two series have the same remainders at every position, however far out.
pub spec fn Series.agrees(self, other: Series, prime: Int) -> Bool {
  every at: Unlimited { at.value < 0 or @matches(other, at, prime) }
}

pub spec fn Series.matches(self, other: Series, at: Unlimited, prime: Int) -> Bool {
  congruent(@term(at.value), other.term(at.value), prime)
}

pub spec fn Series.agrees_until(self, other: Series, end: Int, prime: Int) -> Bool {
  every at in 0..end { congruent(@term(at), other.term(at), prime) }
}

pub proof fn Series.agrees_at(self, other: Series, at: Int, prime: Int) {
  require @agrees(other, prime), at >= 0
  claim congruent(@term(at), other.term(at), prime)
}

pub spec fn Series.begins_with(self, terms: [Int], prime: Int) -> Bool {
  every at in 0..terms.size { congruent(terms[at], @term(at), prime) }
}

// If the earlier terms agree, only the latest can make two errors differ.
proof fn Series.errors_differ_by_latest(
  self,
  other: Series,
  rule: [Int],
  at: Int,
  count: Int,
  prime: Int,
) {
  require @agrees_until(other, at, prime), 1 <= count <= at + 1
  decreases count
  claim congruent(
    @partial_error(rule, at, count) - other.partial_error(rule, at, count),
    item(rule, 0) * (@term(at) - other.term(at)),
    prime,
  )

  if count > 1 {
    i = count - 1
    @errors_differ_by_latest(other, rule, at, i, prime)
    sums.congruent_sums(
      @partial_error(rule, at, i) - other.partial_error(rule, at, i),
      item(rule, 0) * (@term(at) - other.term(at)),
      @term(at - i) - other.term(at - i),
      0,
      item(rule, i),
      prime,
    )
  }
}

proof fn Series.errors_agree_as_terms_do(self, other: Series, rule: [Int], at: Int, prime: Int) {
  require is_prime(prime),
    is_rule(rule, prime),
    at >= rule.size - 1,
    @agrees_until(other, at, prime)
  claim congruent(@error(rule, at), other.error(rule, at), prime)
    == congruent(@term(at), other.term(at), prime)

  difference = @term(at) - other.term(at)
  @errors_differ_by_latest(other, rule, at, rule.size, prime)
  fermat.difference_vanishes(@error(rule, at), other.error(rule, at), prime)
  if vanishes(difference, prime) { fermat.multiple_vanishes(difference, rule[0], prime) }
  if vanishes(rule[0] * difference, prime) { fermat.factor_vanishes(rule[0], difference, prime) }
}

// Series that agree follow the same rules.
pub proof fn Series.shares_rule(self, other: Series, rule: [Int], end: Int, prime: Int) {
  require is_prime(prime), is_rule(rule, prime)
  require @agrees_until(other, end, prime), @follows_until(rule, end, prime)
  claim other.follows_until(rule, end, prime)

  prove every at in rule.size - 1..end { vanishes(other.error(rule, at), prime) } by {
    @errors_agree_as_terms_do(other, rule, at, prime)
  }
}

proof fn Series.shares_rule_forever(self, other: Series, rule: [Int], prime: Int) {
  require is_prime(prime), is_rule(rule, prime), @agrees(other, prime), @follows(rule, prime)
  claim other.follows(rule, prime)

  prove every at: Unlimited { at.value < rule.size - 1 or other.holds_at(rule, at, prime) } by {
    @shares_rule(other, rule, at.value + 1, prime)
  }
}

// Series that follow the same rule from the same first terms agree.
pub proof fn Series.rule_settles_terms(self, other: Series, rule: [Int], end: Int, prime: Int) {
  require is_prime(prime), is_rule(rule, prime), @agrees_until(other, rule.size - 1, prime)
  require @follows_until(rule, end, prime), other.follows_until(rule, end, prime)
  decreases end
  claim @agrees_until(other, end, prime)

  if end >= rule.size {
    @rule_settles_terms(other, rule, end - 1, prime)
    @errors_agree_as_terms_do(other, rule, end - 1, prime)
  }
}

// Two series that agree for as many terms as their orders add up to agree forever.
pub proof fn Series.agrees_forever(self, other: Series, ours: [Int], theirs: [Int], prime: Int) {
  require is_prime(prime), is_rule(ours, prime), is_rule(theirs, prime)
  require @follows(ours, prime), other.follows(theirs, prime)
  require @agrees_until(other, ours.size + theirs.size - 2, prime)
  claim @agrees(other, prime)

  prove every at: Unlimited { at.value < 0 or @matches(other, at, prime) } by {
    @keeps_agreeing(other, ours, theirs, at.value + 1, prime)
  }
}

proof fn Series.keeps_agreeing(
  self,
  other: Series,
  ours: [Int],
  theirs: [Int],
  end: Int,
  prime: Int,
) {
  require is_prime(prime), is_rule(ours, prime), is_rule(theirs, prime)
  require @follows(ours, prime), other.follows(theirs, prime)
  require @agrees_until(other, ours.size + theirs.size - 2, prime)
  decreases end
  claim @agrees_until(other, end, prime)

  at = end - 1
  if at >= ours.size + theirs.size - 2 {
    @keeps_agreeing(other, ours, theirs, at, prime)
    @shares_rule(other, ours, at, prime)
    other.no_lone_error(theirs, ours, at, 0, prime)
    @errors_agree_as_terms_do(other, ours, at, prime)
  }
}

// Stepping follows the rule of its own weights.
pub proof fn stepping_follows_weights(model: Model, prime: Int) {
  claim Series.stepped(model).follows(rule_of(model.weights), prime)

  series = Series.stepped(model)
  prove every at: Unlimited {
    at.value < model.weights.size or series.holds_at(rule_of(model.weights), at, prime)
  } by {
    error_of_weights(model, model.weights, at.value, model.weights.size)
  }
}

proof fn error_of_weights(model: Model, weights: [Int], at: Int, count: Int) {
  require 0 <= count <= weights.size
  decreases count
  claim Series.stepped(model).partial_error(rule_of(weights), at, count + 1)
    == model.term(at) - model.weigh(weights, at - 1, count)

  if count > 0 { error_of_weights(model, weights, at, count - 1) }
}

// Two recurrences that agree for as many terms as their orders add up to agree forever.
pub proof fn orders_settle_agreement(a: Model, b: Model, prime: Int) {
  require is_prime(prime)
  require Series.stepped(a).agrees_until(:stepped(b), a.weights.size + b.weights.size, prime)
  claim Series.stepped(a).agrees(:stepped(b), prime)

  stepping_follows_weights(a, prime)
  Series.stepped(a).agrees_forever(:stepped(b), rule_of(a.weights), rule_of(b.weights), prime)
}

// Whether the series begins with these terms, and they number at least twice its order.
pub spec fn Series.is_settled_by(self, terms: [Int], prime: Int) -> Bool {
  @begins_with(terms, prime) and 2 * @max_order() <= terms.size
}

// Whether `model` begins with `terms`, by the fewest weights that do.
spec fn is_best_fit(model: Model, terms: [Int]) -> Bool {
  Series.stepped(model).begins_with(terms, model.modulus)
    and listed(terms).needs(model.weights.size, terms.size, model.modulus)
}

pub proof fn fewest_weights_fit(model: Model, terms: [Int]) {
  require is_prime(model.modulus), are_fewest_weights(model.weights, terms, model.modulus)
  require model.weights.size <= terms.size
  require every i in 0..model.weights.size {
    model.first_terms[i] == sums.reduced(terms[i], model.modulus)
  }

  claim is_shortest(model)
  claim every meant: Series {
    if meant.is_settled_by(terms, model.modulus) { meant.is_given_by(model) }
  }

  (series, rule, prime) = (Series.stepped(model), rule_of(model.weights), model.modulus)
  stepping_follows_weights(model, prime)
  series.rule_settles_terms(listed(terms), rule, terms.size, prime)
  prove every meant: Series {
    if meant.is_settled_by(terms, prime) { meant.is_given_by(model) }
  } by {
    meant.is_found(model, terms)
  }
}

// Whether stepping `model` gives this series forever, with no more weights than its order allows.
pub spec fn Series.is_given_by(self, model: Model) -> Bool {
  Series.stepped(model).agrees(self, model.modulus) and model.weights.size <= @max_order()
}

// The best fit to twice a series' order of terms is that series.
proof fn Series.is_found(self, model: Model, terms: [Int]) {
  require is_prime(model.modulus), is_best_fit(model, terms)
  require @is_settled_by(terms, model.modulus)
  claim @is_given_by(model)

  prime = model.modulus
  rule = @rule(prime)
  @shares_rule(listed(terms), rule, terms.size, prime)

  // The fit is no longer than the series' own rule, so the two orders add up to at most
  // `terms.size`.
  listed(terms).rule_is_long(rule, model.weights.size, terms.size, prime)
  stepping_follows_weights(model, prime)
  Series.stepped(model).agrees_forever(self, rule_of(model.weights), rule, prime)
}
