// Why each kind of series follows a rule of at most its `max_order`. None of this is compiled.
//
// A series has a *state* at each position, which is a list of `max_order` numbers. For each
// distance it has a *lookahead*, whose dot product with any state is the term that much further on.
// One more lookahead than that can't be independent, and the way that they cancel is a rule.
part of series

spec fn Series.state(self, at: Int) -> [Int] {
  opaque

  claim result.size == @max_order()

  match self {
    :stepped(a) => window(a, at)
    :constant(value) => [value]
    :multiple(a, factor) => scaled(factor, window(a, at))
    :sum(a, b) => window(a, at) + window(b, at)
    :difference(a, b) => window(a, at) + scaled(-1, window(b, at))
    :product(a, b) => tensor(window(a, at), window(b, at), a.weights.size)
    :totals(a) => [total(a, at)] + window(a, at)
    :selection(a, pace) => window(a, pace.start + at * pace.step)
  }
}

spec fn Series.lookahead(self, distance: Int) -> [Int] {
  opaque
  match self {
    :stepped(a) | :multiple(a, _) => ahead(a, distance)
    :constant(_) => [1]
    :sum(a, b) | :difference(a, b) => ahead(a, distance) + ahead(b, distance)
    :product(a, b) => tensor(ahead(a, distance), ahead(b, distance), a.weights.size)
    :totals(a) => [1] + total_ahead(a, distance)
    :selection(a, pace) => ahead(a, distance * pace.step)
  }
}

// A recurrence's state is its next terms, with the latest first.
spec fn window(model: Model, at: Int) -> [Int] {
  opaque

  claim result.size == model.weights.size
  claim every i in 0..result.size { result[i] == model.term(at + result.size - 1 - i) }

  range_list(0, model.weights.size).map(i => model.term(at + model.weights.size - 1 - i))
}

spec fn ahead(model: Model, distance: Int) -> [Int] {
  decreases distance
  claim result.size == model.weights.size

  if model.weights.size == 0 { return [] }
  if distance <= 0 { return unit(model.weights.size - 1) }
  before = ahead(model, distance - 1)
  combined(1, before[1..], before[0], model.weights, model.weights.size)
}

spec fn total_ahead(model: Model, distance: Int) -> [Int] {
  decreases distance

  if distance <= 0 { return combined(0, [], 0, [], model.weights.size) }
  combined(1, total_ahead(model, distance - 1), 1, ahead(model, distance), model.weights.size)
}

proof fn window_is_weighed(model: Model, at: Int, count: Int) {
  require count <= model.weights.size
  decreases count
  claim dot(model.weights, window(model, at), count)
    == model.weigh(model.weights, at + model.weights.size - 1, count)

  if count > 0 { window_is_weighed(model, at, count - 1) }
}

proof fn window_slides(model: Model, a: [Int], at: Int, count: Int) {
  require a.size == model.weights.size, 0 <= count < a.size
  decreases count
  claim dot(a, window(model, at + 1), count + 1)
    == a[0] * model.term(at + a.size) + dot(a[1..], window(model, at), count)

  if count > 0 { window_slides(model, a, at, count - 1) }
}

proof fn looks_ahead(model: Model, at: Int, distance: Int) {
  require at >= 0, distance >= 0
  decreases distance
  claim dot(ahead(model, distance), window(model, at), model.weights.size)
    == model.term(at + distance)

  order = model.weights.size
  if order == 0 { return }
  if distance == 0 {
    vectors.dot_of_unit(window(model, at), order - 1)
  } else {
    before = ahead(model, distance - 1)
    looks_ahead(model, at + 1, distance - 1)
    window_slides(model, before, at, order - 1)
    window_is_weighed(model, at, order)
    vectors.dot_of_combined(
      1,
      before[1..],
      before[0],
      model.weights,
      order,
      window(model, at),
      order,
    )
    prove dot(model.weights, window(model, at), order) == model.term(at + order)
  }
}

proof fn totals_look_ahead(model: Model, at: Int, distance: Int) {
  require at >= 0, distance >= 0
  decreases distance
  claim total(model, at) + dot(total_ahead(model, distance), window(model, at), model.weights.size)
    == total(model, at + distance)

  order = model.weights.size
  if distance > 0 {
    totals_look_ahead(model, at, distance - 1)
    looks_ahead(model, at, distance)
    vectors.dot_of_combined(
      1,
      total_ahead(model, distance - 1),
      1,
      ahead(model, distance),
      order,
      window(model, at),
      order,
    )
  }
}

proof fn Series.looks_ahead(self, at: Int, distance: Int) {
  require at >= 0, distance >= 0
  claim dot(@lookahead(distance), @state(at), @max_order()) == @term(at + distance)

  unfold @lookahead(distance)
  if self is :stepped(a) { looks_ahead(a, at, distance) }
  if self is :multiple(a, factor) {
    looks_ahead(a, at, distance)
    vectors.dot_of_scaled(factor, window(a, at), ahead(a, distance))
  }

  if self is :sum(a, b) | :difference(a, b) | :product(a, b) {
    (ours, theirs, size) = (ahead(a, distance), ahead(b, distance), b.weights.size)
    looks_ahead(a, at, distance)
    looks_ahead(b, at, distance)
    vectors.dot_of_joined(ours, theirs, window(a, at), window(b, at), size)
    vectors.dot_of_joined(ours, theirs, window(a, at), scaled(-1, window(b, at)), size)
    vectors.dot_of_scaled(-1, window(b, at), theirs)
    vectors.dot_of_tensors(ours, theirs, window(a, at), window(b, at), a.weights.size)
  }

  if self is :totals(a) {
    totals_look_ahead(a, at, distance)
    vectors.dot_of_joined(
      [1],
      total_ahead(a, distance),
      [total(a, at)],
      window(a, at),
      a.weights.size,
    )
  }

  if self is :selection(a, pace) {
    looks_ahead(a, pace.start + at * pace.step, distance * pace.step)
  }
}

// One item of each lookahead, from that for `max_order` down to that for 0.
spec fn Series.equation(self, index: Int) -> List<Int> {
  opaque

  claim result.size == @max_order() + 1
  claim every i in 0..result.size { result[i] == item(@lookahead(@max_order() - i), index) }

  range_list(0, @max_order() + 1).map(i => item(@lookahead(@max_order() - i), index))
}

spec fn Series.equations(self) -> [List<Int>] {
  opaque

  claim result.size == @max_order() and every i in 0..result.size { result[i] == @equation(i) }

  range_list(0, @max_order()).map(i => @equation(i))
}

// The share of the first `count` coefficients' error that comes from the first `width` of the
// state.
spec fn Series.share(self, rule: [Int], at: Int, count: Int, width: Int) -> Int {
  decreases count

  if count <= 0 { return 0 }
  @share(rule, at, count - 1, width)
    + item(rule, count - 1) * dot(@lookahead(@max_order() - (count - 1)), @state(at), width)
}

proof fn Series.shares_make_error(self, rule: [Int], at: Int, count: Int) {
  require at >= 0, count <= @max_order() + 1
  decreases count
  claim @share(rule, at, count, @max_order()) == @partial_error(rule, at + @max_order(), count)

  if count > 0 {
    @shares_make_error(rule, at, count - 1)
    @looks_ahead(at, @max_order() - (count - 1))
  }
}

proof fn Series.share_widens(self, rule: [Int], at: Int, count: Int, width: Int) {
  require width >= 0, count <= @max_order() + 1
  decreases count
  claim @share(rule, at, count, 0) == 0
  claim @share(rule, at, count, width + 1)
    == @share(rule, at, count, width) + item(@state(at), width) * dot(@equation(width), rule, count)

  if count > 0 { @share_widens(rule, at, count - 1, width) }
}

proof fn Series.share_vanishes(self, rule: [Int], at: Int, width: Int, prime: Int) {
  require rule.size == @max_order() + 1,
    solves(rule, @equations(), prime),
    0 <= width <= @max_order()
  decreases width
  claim vanishes(@share(rule, at, rule.size, width), prime)

  @share_widens(rule, at, rule.size, max(width - 1, 0))
  if width > 0 {
    i = width - 1
    @share_vanishes(rule, at, i, prime)
    sums.congruent_sums(
      @share(rule, at, rule.size, i),
      0,
      dot(@equations()[i], rule, rule.size),
      0,
      item(@state(at), i),
      prime,
    )
  }
}

// A rule of at most `max_order` that the series follows.
spec fn Series.rule(self, prime: Int) -> [Int] {
  opaque

  require is_prime(prime)
  claim is_rule(result, prime) and result.size <= @max_order() + 1 and @follows(result, prime)

  rule = vectors.solution(@equations(), @max_order() + 1, prime)
  prove every at: Unlimited { at.value < rule.size - 1 or @holds_at(rule, at, prime) } by {
    @shares_make_error(rule, at.value - @max_order(), rule.size)
    @share_vanishes(rule, at.value - @max_order(), @max_order(), prime)
  }

  @trimmed(rule, prime)
}

// Drops the zeros from the front of a rule that the series follows.
spec fn Series.trimmed(self, rule: [Int], prime: Int) -> [Int] {
  require @follows(rule, prime), is_nonzero(rule, prime)
  decreases rule.size
  claim is_rule(result, prime) and result.size <= rule.size and @follows(result, prime)
  claim result.size < rule.size or is_rule(rule, prime)

  if not vanishes(rule[0], prime) { return rule }
  rest = rule[1..]
  prove every i in 1..rule.size { rule[i] == rest[i - 1] }
  prove every at: Unlimited { at.value < rest.size - 1 or @holds_at(rest, at, prime) } by {
    @follows_at(rule, at.value + 1, prime)
    @errors_blend(rule, [], 1, rest, 1, at.value + 1, prime)
  }

  @trimmed(rest, prime)
}
