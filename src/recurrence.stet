// A linear recurrence, which needn't be the shortest one for its terms, and the ways to reach them.
//
// A *shortcut* for a distance is a list of weights. Wherever a run of that many terms starts, its
// weighted sum is the term that distance further on. Read as polynomials, [1] is a shortcut for 0,
// multiplying two shortcuts adds their distances, and dividing by the recurrence's own polynomial
// leaves a remainder that goes just as far, with no more weights than the recurrence has.
import big { Nat }
import ./polynomials
import ./ring { Ring, are_standard, ratios, values }
import ./theory/driving { is_driven_run }
import ./theory/exact_shortcuts { is_exact_shortcut, is_exactly_slid }
import ./theory/ratio { ExactModel }
import ./theory/stepping { Model, Unlimited, is_slid }
import ./theory/sums { congruent }

// After the first terms, each term is weights[0] times the one before it, plus weights[1] times the
// one before that, and so on. With no weights, every term is zero.
pub data Recurrence<R: Ring> { ring: R, weights: List<R.Element>, first_terms: List<R.Element> }
  where first_terms.size == weights.size

pub fn Recurrence.order(self) -> Size { @weights.size }

// Counts the zeros at the end of the weights, up to `limit`. Each stands for an early term that
// needn't follow the rule. The weights have to be in their standard form.
pub fn Recurrence.delay(self, limit: Int = Int.max_value()) -> Size {
  require limit >= 0

  zero = @ring.zero()
  var count = 0
  while count < min(limit, @order()) and @weights[@order() - 1 - count] == zero { count += 1 }

  count
}

pub spec fn Recurrence.model(self) -> Model {
  Model {
    weights: values(@ring, @weights),
    first_terms: values(@ring, @first_terms),
    modulus: @ring.modulus(),
  }
}

pub spec fn Recurrence.exact_model(self) -> ExactModel {
  ExactModel { weights: ratios(@ring, @weights), first_terms: ratios(@ring, @first_terms) }
}

// Whether `run` is the first terms, if they're exact fractions.
pub spec fn Recurrence.begins_exactly(self, run: [R.Element]) -> Bool {
  if @ring.is_exact() { @exact_model().has_run(ratios(@ring, run), 0) }
}

// Whether `run` is what stepping gives, from `start` on.
pub spec fn Recurrence.has_run(self, run: [R.Element], start: Int) -> Bool {
  @model().has_run(values(@ring, run), start)
}

spec fn Recurrence.is_shortcut(self, weights: [R.Element], distance: Int) -> Bool {
  @model().is_shortcut(values(@ring, weights), distance)
}

spec fn Recurrence.is_exact_shortcut(self, weights: [R.Element], distance: Int) -> Bool {
  if @ring.is_exact() {
    is_exact_shortcut(@exact_model(), ratios(@ring, weights), distance)
  }
}

// Returns the first `count` terms, by stepping.
pub fn Recurrence.terms(self, count: Size) -> List<R.Element> {
  claim result.size == count and @has_run(result, 0) and @begins_exactly(result)
  claim if are_standard(@ring, @first_terms) { are_standard(@ring, result) }

  proof @model().weights_are_shortcut()
  var terms = copy @first_terms.first_items(count)
  extend_terms(edit terms, count, latest => {
    invariant @has_run(terms, 0) and @begins_exactly(terms)

    spec start = terms.size - @order()
    proof {
      weights = values(@ring, @weights)
      run = values(@ring, latest)
      @model().shortcut_applies(weights, @order(), run, start)
      sums.column_is_mirrored(run, weights, run.size - 1, run.size)
      sums.congruent_to_reduced(sums.column(weights, run, run.size - 1, run.size), @ring.modulus())
    }

    // Either list can go first. This way starts from the oldest term, so a sum of fractions meets
    // their denominators from the smallest up, and each one costs only a short division.
    next = @ring.weighted_sum(latest, @weights)
    proof if @ring.is_exact() {
      @exact_model().swapped_run_goes_on(ratios(@ring, latest), start, @ring.ratio(next))
    }

    next
  })

  terms
}

// Extends a recurrence's first terms to `count`. `next` is given as many of the latest terms as
// there were first ones.
pub inline fn extend_terms<T: Owned>(edit terms: List<T>, count: Size, next: fn([T]) -> T) {
  order = terms.size
  while terms.size < count { terms.push(next(terms[terms.size - order..])) }
}

// Returns as many terms as there are inputs, by stepping. After the first terms, each one also
// gains the input at its own position.
pub fn Recurrence.terms_with(self, inputs: [R.Element]) -> List<R.Element> {
  require inputs.size >= @order()
  claim result.size == inputs.size
  claim is_driven_run(values(@ring, result), @model(), values(@ring, inputs))

  var terms = copy @first_terms
  for at in @order()..inputs.size {
    invariant terms.size == at
    invariant is_driven_run(values(@ring, terms), @model(), values(@ring, inputs))

    spec before = values(@ring, terms)
    spec latest = values(@ring, terms[at - @order()..])
    terms.push(@ring.add(@ring.weighted_sum(terms[at - @order()..], @weights), inputs[at]))
    proof driving.run_goes_on(before, values(@ring, terms), latest, @model(), values(@ring, inputs))
  }

  terms
}

// Returns `count` terms, from the one at `start` on, by jumping.
pub fn Recurrence.terms_from(self, start: Nat, count: Size) -> List<R.Element> {
  claim result.size == count and @has_run(result, start.value()) and are_standard(@ring, result)
  claim if @ring.is_exact() { @exact_model().has_run(ratios(@ring, result), start.value()) }

  // Going halfway twice avoids the last squaring, which has the largest numbers.
  halfway = @shortcut(start.shr(1))
  odd = Int(start.is_odd())
  early = @terms(odd + count + 2 * halfway.size)
  middle = slide(@ring, halfway, early[odd..], count + halfway.size)
  late = slide(@ring, halfway, middle, count)
  proof {
    weights = values(@ring, halfway)
    half = start.value() / 2
    @model()
      .sliding_moves_run(values(@ring, middle), weights, half, values(@ring, early[odd..]), odd)
    @model()
      .sliding_moves_run(values(@ring, late), weights, half, values(@ring, middle), odd + half)
  }

  proof if @ring.is_exact() {
    (model, weights, half) = (@exact_model(), ratios(@ring, halfway), start.value() / 2)
    exact_shortcuts.sliding_moves_run(
      model,
      ratios(@ring, middle),
      weights,
      half,
      ratios(@ring, early[odd..]),
      odd,
    )
    exact_shortcuts.sliding_moves_run(
      model,
      ratios(@ring, late),
      weights,
      half,
      ratios(@ring, middle),
      odd + half,
    )
  }

  late
}

// Returns the terms at 0, step, 2 * step and so on, `count` in all.
pub fn Recurrence.spaced_terms(self, step: Int, count: Size) -> List<R.Element> {
  require step >= 1
  claim result.size == count
  claim every at in 0..count {
    congruent(@ring.value(result[at]), @model().term(step * at), @ring.modulus())
  }

  // Up to about here, it's quicker to step through all the terms between.
  stride = count.isqrt() + 1
  if step <= 2 * stride {
    terms = @terms(step * count)
    return List.filled_by(count, at => terms[step * at])
  }

  // Joining two shortcuts, or moving the recurrence along one, costs as much as reading `order`
  // terms by them. So it makes shortcuts for the steps within one stride, and moves once a stride.
  one_step = @shortcut(Nat.from_u64(u64(step)))
  var within_stride = List<List<R.Element>>(), whole_stride = @shortcut(Nat.zero())
  for steps in 0..stride {
    invariant within_stride.size == steps and @is_shortcut(whole_stride, step * steps)
    invariant every i in 0..steps { @is_shortcut(within_stride[i], step * i) }

    within_stride.push(whole_stride)
    product = polynomials.product(@ring, whole_stride, one_step)
    proof {
      (ours, theirs) = (values(@ring, whole_stride), values(@ring, one_step))
      @model().product_is_shortcut(values(@ring, product), ours, theirs, step * steps, step)
    }

    whole_stride = @shortened(product)
  }

  var moved = copy self, terms = List<R.Element>(), steps = 0
  for at in 0..count {
    invariant terms.size == at and 0 <= steps <= min(at, stride)
    invariant moved.model().is_moved(@model(), step * (at - steps))
    invariant identical(moved.ring, @ring) and moved.order() == @order()

    // Each term so far is the selected one.
    invariant every i in 0..at {
      congruent(@ring.value(terms[i]), @model().term(step * i), @ring.modulus())
    }

    if steps == stride {
      run = moved.terms(@order() + whole_stride.size)
      first_terms = slide(@ring, whole_stride, run, @order())
      proof {
        (weights, start) = (values(@ring, whole_stride), step * (at - steps))
        moved.model().moved_run(@model(), start, values(@ring, run))
        @model().sliding_moves_run(
          values(@ring, first_terms),
          weights,
          step * stride,
          values(@ring, run),
          start,
        )
      }

      moved.first_terms = first_terms
      steps = 0
    }

    shortcut = within_stride[steps]
    run = moved.terms(shortcut.size)
    proof {
      (weights, known, start) = (values(@ring, shortcut), values(@ring, run), step * (at - steps))
      moved.model().moved_run(@model(), start, known)
      @model().shortcut_applies(weights, step * steps, known, start)
      sums.congruent_to_reduced(
        sums.column(weights, known, run.size - 1, run.size),
        @ring.modulus(),
      )
    }

    terms.push(@ring.weighted_sum(shortcut, run))
    steps += 1
  }

  terms
}

fn Recurrence.shortcut(self, distance: Nat) -> List<R.Element> {
  claim @is_shortcut(result, distance.value()) and @is_exact_shortcut(result, distance.value())

  var shortcut: List<R.Element> = [@ring.one()]
  proof {
    sums.congruent_to_reduced(1, @ring.modulus())
    @model().one_is_shortcut(values(@ring, shortcut))
    if @ring.is_exact() {
      exact_shortcuts.one_is_shortcut(@exact_model(), ratios(@ring, shortcut))
    }
  }

  for bit in reverse 0..distance.bit_length() {
    invariant @is_shortcut(shortcut, distance.value() / big.power(2, bit))
    invariant @is_exact_shortcut(shortcut, distance.value() / big.power(2, bit))

    spec so_far = distance.value() / big.power(2, bit + 1)
    var doubled = polynomials.square(@ring, shortcut)
    spec square = values(@ring, doubled)
    spec exact_square = ratios(@ring, doubled)
    proof {
      big.division_by_product(distance.value(), big.power(2, bit), 2)
      @model().product_is_shortcut(
        square,
        values(@ring, shortcut),
        values(@ring, shortcut),
        so_far,
        so_far,
      )
      if @ring.is_exact() {
        exact_shortcuts.square_is_shortcut(
          @exact_model(),
          exact_square,
          ratios(@ring, shortcut),
          so_far,
        )
      }
    }

    if distance.has_bit(bit) {
      doubled.push(@ring.zero())  // This multiplies it by x.
      proof @model().zero_lengthens(square, values(@ring, doubled), 2 * so_far)
      proof if @ring.is_exact() {
        exact_shortcuts.zero_lengthens(
          @exact_model(),
          exact_square,
          ratios(@ring, doubled),
          2 * so_far,
        )
      }
    }

    shortcut = @shortened(doubled)
  }

  shortcut
}

// Returns a shortcut for the same distance, with no more weights than the recurrence has.
fn Recurrence.shortened(self, take shortcut: List<R.Element>) -> List<R.Element> {
  claim every distance: Unlimited {
    if @is_shortcut(old shortcut, distance.value) { @is_shortcut(result, distance.value) }
  }

  claim every distance: Unlimited {
    if @is_exact_shortcut(old shortcut, distance.value) {
      @is_exact_shortcut(result, distance.value)
    }
  }

  if shortcut.size <= @order() { return shortcut }
  columns = polynomials.divide(@ring, shortcut, @weights)
  remainder = copy columns[shortcut.size - @order()..]
  prove every distance: Unlimited {
    if @is_shortcut(shortcut, distance.value) { @is_shortcut(remainder, distance.value) }
  } by {
    @model().remainder_is_shortcut(
      values(@ring, columns),
      values(@ring, shortcut),
      values(@ring, remainder),
      distance.value,
    )
  }

  prove every distance: Unlimited {
    if @is_exact_shortcut(shortcut, distance.value) {
      @is_exact_shortcut(remainder, distance.value)
    }
  } by {
    if @ring.is_exact() {
      exact_shortcuts.remainder_is_shortcut(
        @exact_model(),
        ratios(@ring, columns),
        ratios(@ring, shortcut),
        ratios(@ring, remainder),
        distance.value,
      )
    }
  }

  remainder
}

// Applies a shortcut to a run of terms `count` times, starting one term later each time.
fn slide<R: Ring>(
  ring: R,
  shortcut: [R.Element],
  run: [R.Element],
  count: Size,
) -> List<R.Element> {
  require count + shortcut.size <= run.size
  claim result.size == count and are_standard(ring, result)
  claim is_slid(values(ring, result), values(ring, shortcut), values(ring, run), ring.modulus())
  claim if ring.is_exact() {
    is_exactly_slid(ratios(ring, result), ratios(ring, shortcut), ratios(ring, run))
  }

  List.filled_by(count, at => ring.weighted_sum(shortcut, run[at..at + shortcut.size]))
}
