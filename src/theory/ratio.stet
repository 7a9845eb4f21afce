// Fractions as the claims define them, by the school rules and with no canceling. None of this is
// compiled.

pub spec data Ratio { top: Int, bottom: Int } where bottom > 0

pub spec fn whole(n: Int) -> Ratio { Ratio { top: n, bottom: 1 } }

// Whether the two have the same value.
pub spec fn Ratio.is_worth(self, other: Ratio) -> Bool {
  @top * other.bottom == other.top * @bottom
}

pub spec fn Ratio.plus(self, other: Ratio) -> Ratio {
  Ratio { top: @top * other.bottom + other.top * @bottom, bottom: @bottom * other.bottom }
}

pub spec fn Ratio.times(self, other: Ratio) -> Ratio {
  Ratio { top: @top * other.top, bottom: @bottom * other.bottom }
}

pub spec fn Ratio.negated(self) -> Ratio { Ratio { top: -@top, bottom: @bottom } }

pub spec fn Ratio.is_whole(self) -> Bool { @top % @bottom == 0 }

// Whether it's a whole number that leaves this remainder, which is from 0 to one below the divisor.
pub spec fn Ratio.leaves(self, remainder: Int, divisor: Int) -> Bool {
  @is_whole() and divisor > 0 and remainder == (@top / @bottom).floor_mod(divisor)
}

// The first weight times the last term, plus the second times the one before, and so on.
pub spec fn weighed(weights: [Ratio], terms: [Ratio], count: Int) -> Ratio {
  require count <= weights.size, count <= terms.size
  decreases count

  if count <= 0 { return whole(0) }
  weighed(weights, terms, count - 1).plus(weights[count - 1].times(terms[terms.size - count]))
}

pub proof fn worth_is_transitive(a: Ratio, b: Ratio, c: Ratio) {
  require a.is_worth(b), b.is_worth(c)
  claim a.is_worth(c)
}

pub proof fn sums_are_worth_alike(a: Ratio, b: Ratio, c: Ratio, d: Ratio) {
  require a.is_worth(b), c.is_worth(d)
  claim a.plus(c).is_worth(b.plus(d))
}

pub proof fn products_are_worth_alike(a: Ratio, b: Ratio, c: Ratio, d: Ratio) {
  require a.is_worth(b), c.is_worth(d)
  claim a.times(c).is_worth(b.times(d))
}

// A weighted sum is the same with its lists swapped.
pub proof fn weighing_commutes(a: [Ratio], b: [Ratio]) {
  require a.size == b.size
  claim weighed(a, b, a.size).is_worth(weighed(b, a, a.size))

  weighing_is_mirrored(a, b, a.size)
}

proof fn weighing_is_mirrored(a: [Ratio], b: [Ratio], count: Int) {
  require a.size == b.size, 0 <= count <= a.size
  decreases count
  claim weighed(a, b, count).plus(weighed(b, a, a.size - count)).is_worth(weighed(b, a, a.size))

  if count > 0 {
    (front, back) = (weighed(a, b, count - 1), weighed(b, a, a.size - count))
    weighing_is_mirrored(a, b, count - 1)
    product_moves(front, back, a[count - 1], b[a.size - count], weighed(b, a, a.size))
  }
}

proof fn product_moves(front: Ratio, back: Ratio, a: Ratio, b: Ratio, total: Ratio) {
  require front.plus(back.plus(b.times(a))).is_worth(total)
  claim front.plus(a.times(b)).plus(back).is_worth(total)
}

// A recurrence of fractions, as Model is one of whole numbers.
pub spec data ExactModel { weights: List<Ratio>, first_terms: List<Ratio> }
  where first_terms.size == weights.size

pub spec fn ExactModel.term(self, position: Int) -> Ratio {
  decreases (max(position, 0), 0)

  if position < 0 { return whole(0) }
  if position < @first_terms.size { return @first_terms[position] }
  if position == 0 { return whole(0) }
  @weigh(position - 1, @weights.size)
}

// The sum of weights[i] times term latest - i, for each i below `count`.
pub spec fn ExactModel.weigh(self, latest: Int, count: Int) -> Ratio {
  require count <= @weights.size
  decreases (max(latest, 0), max(count, 0) + 1)

  if count <= 0 { return whole(0) }
  @weigh(latest, count - 1).plus(@weights[count - 1].times(@term(latest - (count - 1))))
}

// Whether `run` is the terms from `start` on.
pub spec fn ExactModel.has_run(self, run: [Ratio], start: Int) -> Bool {
  every i in 0..run.size { run[i].is_worth(@term(start + i)) }
}

// The weighted sum of a run of terms is the next one.
proof fn ExactModel.run_goes_on(self, run: [Ratio], start: Int, next: Ratio) {
  require @has_run(run, start), run.size == @weights.size, start >= 0
  require next.is_worth(weighed(@weights, run, run.size))
  claim next.is_worth(@term(start + run.size))

  @run_is_weighed(run, start, run.size)
}

// So is that sum with its lists swapped.
pub proof fn ExactModel.swapped_run_goes_on(self, run: [Ratio], start: Int, next: Ratio) {
  require @has_run(run, start), run.size == @weights.size, start >= 0
  require next.is_worth(weighed(run, @weights, run.size))
  claim next.is_worth(@term(start + run.size))

  weighing_commutes(run, @weights)
  @run_goes_on(run, start, next)
}

proof fn ExactModel.run_is_weighed(self, run: [Ratio], start: Int, count: Int) {
  require @has_run(run, start), run.size == @weights.size, count <= run.size
  decreases count
  claim weighed(@weights, run, count).is_worth(@weigh(start + run.size - 1, count))

  if count > 0 {
    (weight, ours, theirs) =
      (@weights[count - 1], run[run.size - count], @term(start + run.size - count))
    @run_is_weighed(run, start, count - 1)
    products_are_worth_alike(weight, weight, ours, theirs)
  }
}
