// Infinite sequences that are defined by linear recurrences, as values.
//
//     fibonacci = Sequence.from_ints(Fractions {}, weights: [1, 1], first_terms: [0, 1])

pub module

import big { Nat }
import ./field
import ./src/big_modulo
import ./src/generating
import ./src/modulo
import ./src/polynomials
import ./src/recurrence { Recurrence }
import ./src/ring { are_standard, elements, standard_form, values }
import ./src/fractions/fraction
import ./src/fractions/fractions
import ./src/fractions/term_remainders
import ./src/theory/convolutions {
  Described, has_answer, is_all_zeros, is_convolution, is_only_answer,
}
import ./src/theory/divisibility { is_gcd_right }
import ./src/theory/driving { is_driven }
import ./src/theory/fermat { is_prime }
import ./src/theory/lowest_terms { have_common_factor, is_generating_function }
import ./src/theory/quotients { has_quotient, is_quotient, is_zero }
import ./src/theory/ratio
import ./src/theory/series { Pace, Series, is_prepended, is_shortest, skipped }
import ./src/theory/stepping { Model }
import ./src/theory/sums { congruent, reduced }

// What a sequence's terms can be: Fractions {}, or remainders such as Modulo(1_000_000_007).
pub trait Field = field.Field
pub trait Ring = ring.Ring
pub type Fractions = fractions.Fractions
pub type Modulo = modulo.Modulo
pub type BigModulo = big_modulo.BigModulo
pub type NotPrime = modulo.NotPrime

pub type Fraction = fraction.Fraction
pub type ZeroDenominator = fraction.ZeroDenominator

// Two polynomials, `top` and `bottom`, each listed with the constant first.
pub type GeneratingFunction<F: Field> = generating.GeneratingFunction<F>

// Why a generating function has no sequence, or a convolution can't be undone.
pub type DivisionByZero = generating.DivisionByZero
pub type NegativePosition = generating.NegativePosition

// Why a term's remainder can't be given.
pub type ZeroDivisor = term_remainders.ZeroDivisor
pub type NotWhole = term_remainders.NotWhole
pub type TooFar = term_remainders.TooFar

// For claims, a fraction's value.
pub type Ratio = ratio.Ratio

// The first term is at position 0.
pub type Position = Int where it >= 0

// How far apart the terms of a selection are.
pub type Step = Int where it >= 1

// A sequence has only one shortest recurrence, so `==` says whether two are equal forever.
pub type Sequence<F: Field> { shortest: Recurrence<F> }
  claim are_standard(@shortest.ring, @shortest.first_terms)
  claim are_standard(@shortest.ring, @shortest.weights)
  claim if is_prime(@shortest.ring.modulus()) { is_shortest(@shortest.model()) }

Sequence is Equal

pub Sequence<F: Field> is Shown {
  fn text(self) -> Text {
    "weights {@weights()} and first terms {@terms(@order())}, over {@field()}"
  }
}

// A recurrence needs one first term for each weight.
pub data SizeMismatch { weights: Size, first_terms: Size }

SizeMismatch is Shown {
  fn text(self) -> Text {
    "a recurrence with {@weights.with_noun("weight", "weights")} needs as many first terms, and not {@first_terms}"
  }
}

// Two sequences have different primes. Mixing fractions with remainders doesn't compile.
pub data DifferentFields { left: Text, right: Text }

DifferentFields is Shown {
  fn text(self) -> Text { "can't mix {@left} with {@right}" }
}

// After the first terms, each term is weights[0] times the one before it, plus weights[1] times the
// one before that, and so on. If the rule doesn't hold from the start, end the weights with zeros.
pub fn Sequence.new(field: F, weights: [F.Element], first_terms: [F.Element]) -> Sequence<F>
    fails SizeMismatch {
  claim fails == (weights.size != first_terms.size)
  claim if succeeds {
    result.has_terms(field, :stepped(Model {
      weights: values(field, weights),
      first_terms: values(field, first_terms),
      modulus: field.modulus(),
    }))
  }

  Sequence.shortened(checked_recurrence(field, weights, first_terms))
}

// The same as `new`, for whole numbers. They may be negative in any field.
pub fn Sequence.from_ints(field: F, weights: [Int], first_terms: [Int]) -> Sequence<F>
    fails SizeMismatch {
  claim fails == (weights.size != first_terms.size)
  claim if succeeds {
    result.has_terms(field, :stepped(Model {
      weights: weights.map(n => reduced(n, field.modulus())),
      first_terms: first_terms.map(n => reduced(n, field.modulus())),
      modulus: field.modulus(),
    }))
  }

  Sequence.new(field, elements(field, weights), elements(field, first_terms))
}

// The same as `new`, but after the first terms, term n also gains term n of `input`. So the input's
// earlier terms aren't used. Its order is at most the number of weights plus the input's order.
pub fn Sequence.with_input(
  weights: [F.Element],
  first_terms: [F.Element],
  input: Sequence<F>,
) -> Sequence<F> fails SizeMismatch {
  claim fails == (weights.size != first_terms.size)
  claim if succeeds {
    result.is_driven_by(input, Model {
      weights: values(input.field(), weights),
      first_terms: values(input.field(), first_terms),
      modulus: input.field().modulus(),
    })
  }

  field = input.field()
  given = checked_recurrence(field, weights, first_terms)
  inputs = input.terms(2 * (given.order() + input.order()))
  terms = given.terms_with(inputs)
  sequence = Sequence.fitted(field, terms)
  proof if is_prime(field.modulus()) {
    driving.fit_is_driven(
      sequence.model(),
      values(field, terms),
      given.model(),
      input.model(),
      values(field, inputs),
    )
  }

  sequence
}

// The same as `with_input`, for whole numbers. They may be negative in any field.
pub fn Sequence.from_ints_with_input(
  weights: [Int],
  first_terms: [Int],
  input: Sequence<F>,
) -> Sequence<F> fails SizeMismatch {
  claim fails == (weights.size != first_terms.size)
  claim if succeeds {
    result.is_driven_by(input, Model {
      weights: weights.map(n => reduced(n, input.field().modulus())),
      first_terms: first_terms.map(n => reduced(n, input.field().modulus())),
      modulus: input.field().modulus(),
    })
  }

  field = input.field()
  Sequence.with_input(elements(field, weights), elements(field, first_terms), input)
}

// For claims, whether it's in the input's field, and follows `given` with that input added.
spec fn Sequence.is_driven_by(self, input: Sequence<F>, given: Model) -> Bool {
  @field() == input.field()
    and if is_prime(@field().modulus()) { is_driven(@model(), given, input.model()) }
}

fn checked_recurrence<F: Field>(
  field: F,
  weights: [F.Element],
  first_terms: [F.Element],
) -> Recurrence<F> fails SizeMismatch {
  if weights.size != first_terms.size {
    fail SizeMismatch { weights: weights.size, first_terms: first_terms.size }
  }

  Recurrence { ring: field, weights, first_terms }
}

// The sequence whose every term is `value`.
pub fn Sequence.constant(field: F, value: F.Element) -> Sequence<F> {
  claim result.has_terms(field, :constant(field.value(value)))

  Sequence.fitted(field, [value, value])
}

// Its term n is the coefficient of x^n in top / bottom. Both are polynomials, listed with the
// constant first. Common factors cancel, including powers of x.
pub fn Sequence.from_generating_function(
  field: F,
  top: [F.Element],
  bottom: [F.Element],
) -> Sequence<F> fails DivisionByZero | NegativePosition {
  spec prime = field.modulus()
  spec given_top = values(field, top)
  spec given_bottom = values(field, bottom)

  claim if is_prime(prime) { (fails DivisionByZero(_)) == is_zero(given_bottom, prime) }
  claim if is_prime(prime) and fails NegativePosition(_) {
    not has_quotient(given_top, given_bottom, prime)
  }

  claim if succeeds { result.field() == field }
  claim if succeeds and is_prime(prime) { is_quotient(result.model(), given_top, given_bottom) }

  given = generating.expand(field, top, bottom)
  sequence = Sequence.shortened(given)
  proof if is_prime(prime) {
    quotients.quotient_is_shared(sequence.model(), given.model(), given_top, given_bottom)
  }

  sequence
}

// The same as `from_generating_function`, for whole numbers. They may be negative in any field.
pub fn Sequence.from_generating_ints(field: F, top: [Int], bottom: [Int]) -> Sequence<F>
    fails DivisionByZero | NegativePosition {
  spec prime = field.modulus()
  spec given_top = top.map(n => reduced(n, field.modulus()))
  spec given_bottom = bottom.map(n => reduced(n, field.modulus()))

  claim if is_prime(prime) { (fails DivisionByZero(_)) == is_zero(given_bottom, prime) }
  claim if is_prime(prime) and fails NegativePosition(_) {
    not has_quotient(given_top, given_bottom, prime)
  }

  claim if succeeds { result.field() == field }
  claim if succeeds and is_prime(prime) { is_quotient(result.model(), given_top, given_bottom) }

  Sequence.from_generating_function(field, elements(field, top), elements(field, bottom))
}

// The sequence that stepping `given` gives.
fn Sequence.shortened(given: Recurrence<F>) -> Sequence<F> {
  claim result.has_terms(given.ring, :stepped(given.model()))

  if given.ring.is_surely_shortest(given) { return Sequence { shortest: given } }
  Sequence.fitted(given.ring, given.ring.list_terms(given, 2 * given.order()))
}

// Returns the one sequence that begins with `terms` and whose order is at most half their number.
// The caller has to know that there is one.
fn Sequence.fitted(field: F, terms: [F.Element]) -> Sequence<F> {
  claim result.field() == field
  claim every meant: Series {
    if meant.is_settled_by(values(field, terms), field.modulus()) { result.has_terms(field, meant) }
  }

  weights = field.shortest_weights(terms)
  first_terms = terms[..weights.size].map(term => standard_form(field, term))
  shortest = Recurrence { ring: field, weights, first_terms }
  proof if is_prime(field.modulus()) {
    series.fewest_weights_fit(shortest.model(), values(field, terms))
  }

  Sequence { shortest }
}

pub fn Sequence.field(self) -> F { @shortest.ring }

// The number of weights in the shortest recurrence. It's 0 if every term is zero.
pub fn Sequence.order(self) -> Size { @shortest.order() }

// The weights of the shortest recurrence, which may not be the ones that were given.
pub fn Sequence.weights(self) -> [F.Element] { @shortest.weights }

// Its top and bottom have no common factor and no zeros at their ends, and the bottom's constant is
// 1. So equal sequences give identical lists.
pub fn Sequence.generating_function(self) -> GeneratingFunction<F> {
  claim are_standard(@field(), result.top) and are_standard(@field(), result.bottom)
  claim if is_prime(@field().modulus()) {
    (top, bottom) = (values(@field(), result.top), values(@field(), result.bottom))
    is_generating_function(top, bottom, @model())
      and not have_common_factor(top, bottom, @field().modulus())
  }

  function = generating.function_of(@shortest)
  proof if is_prime(@field().modulus()) {
    lowest_terms.shortest_has_no_common_factor(
      @model(),
      values(@field(), function.top),
      values(@field(), function.bottom),
    )
  }

  function
}

internal spec fn Sequence.model(self) -> Model { @shortest.model() }

// For claims, the term that stepping gives. Like `value`, it's only about remainders.
pub spec fn Sequence.stepped(self, position: Int) -> Int {
  reduced(@model().term(position), @field().modulus())
}

// For claims, whether it's in this field, has the meant terms forever, and is within their
// `max_order`. The last two are only said of remainders, and only if their modulus really is prime.
spec fn Sequence.has_terms(self, field: F, meant: Series) -> Bool {
  @field() == field and if is_prime(field.modulus()) { meant.is_given_by(@model()) }
}

// For claims, the term that stepping gives in a sequence of fractions.
pub spec fn Sequence.exact_term(self, position: Int) -> Ratio {
  @shortest.exact_model().term(position)
}

spec fn Sequence.is_exact_term(self, term: F.Element, position: Int) -> Bool {
  if @field().is_exact() { @field().ratio(term).is_worth(@exact_term(position)) }
}

// Returns the first `count` terms, by stepping.
pub fn Sequence.terms(self, count: Size) -> List<F.Element> {
  claim result.size == count
  claim every position in 0..count { @field().value(result[position]) == @stepped(position) }
  claim every position in 0..count { @is_exact_term(result[position], position) }

  @field().list_terms(@shortest, count)
}

// Returns one term, by jumping. That takes about order^2 * log(position) multiplications. Exact
// terms usually grow with their position, so a distant one may not fit in memory.
pub fn Sequence.term(self, position: Position) -> F.Element {
  claim @field().value(result) == @stepped(position) and @is_exact_term(result, position)

  @distant_term(Nat.from_u64(u64(position)))
}

// The same as `term`, for a position that may not fit in an Int.
pub fn Sequence.distant_term(self, position: Nat) -> F.Element {
  claim @field().value(result) == @stepped(position.value())
  claim @is_exact_term(result, position.value())

  @field().jump(@shortest, position, 1)[0]
}

// Returns what a term leaves when it's divided by `divisor`, from 0 up, even if the term is far too
// large to hold. A term that isn't whole has no remainder. If a weight isn't whole, the term has to
// be worked out in full, which is only tried up to `max_exact_position`.
pub fn term_remainder(
  sequence: Sequence<Fractions>,
  position: Nat,
  divisor: Nat,
  max_exact_position: Size = 100_000,
) -> Nat fails ZeroDivisor | NotWhole | TooFar {
  spec exact = sequence.exact_term(position.value())

  claim if is_gcd_right() and succeeds { exact.leaves(result.value(), divisor.value()) }
  claim if is_gcd_right() and fails NotWhole(_) { not exact.is_whole() }
  claim (fails ZeroDivisor(_)) == (divisor.value() == 0)
  claim (fails TooFar(_))
    == (divisor.value() > 0
      and position.value() > max_exact_position
      and not sequence.weights().all(weight => weight.is_whole()))

  term_remainders.of_term(sequence.shortest, position, divisor, max_exact_position)
}

// Returns the first position at which two sequences differ, or none if they're equal forever.
pub fn Sequence.first_difference(self, other: Sequence<F>) -> Position? fails DifferentFields {
  // It's none just when the two are `==`, which modulo a prime is just when they're equal forever.
  // Otherwise it's where stepping first differs.
  claim fails == (@field() != other.field())
  claim if succeeds { (result is none) == (self == other) }
  claim if succeeds and is_prime(@field().modulus()) {
    (result is none) == @is_equal_forever(other)
  }

  claim if succeeds and result is some(position) {
    are_first_different_at(
      @terms(@order() + other.order()),
      other.terms(@order() + other.order()),
      position,
    )
  }

  @check_field(other)
  proof if is_prime(@field().modulus()) { @is_stored_alike(other) }
  if self == other { return none }

  // Their difference has a recurrence of this order, so if that many terms were zero, all would be.
  count = @order() + other.order()
  ours = @terms(count)
  theirs = other.terms(count)
  for position in 0..count {
    if ours[position] != theirs[position] { return position }
  }

  proof if is_prime(@field().modulus()) {
    series.orders_settle_agreement(@model(), other.model(), @field().modulus())
  }

  // Modulo a prime, no call gets here.
  prove not is_prime(@field().modulus())
  panic("a sequence has only one shortest recurrence")
}

// For claims, whether stepping gives the same term in both at every position.
internal spec fn Sequence.is_equal_forever(self, other: Sequence<F>) -> Bool {
  Series.stepped(@model()).agrees(:stepped(other.model()), @field().modulus())
}

// Sequences are `==` just when they're equal forever.
internal proof fn Sequence.is_stored_alike(self, other: Sequence<F>) {
  require is_prime(@field().modulus()), @field() == other.field()
  claim (self == other) == @is_equal_forever(other)

  if @is_equal_forever(other) {
    fermat.one_remains(@field().modulus())
    series.shortest_is_unique(@model(), other.model())
    ring.standard_lists_are_equal(@field(), @shortest.weights, other.shortest.weights)
    ring.standard_lists_are_equal(@field(), @shortest.first_terms, other.shortest.first_terms)
  }
}

spec fn are_first_different_at<T: Equal>(a: [T], b: [T], at: Int) -> Bool {
  0 <= at < min(a.size, b.size) and a[at] != b[at] and every i in 0..at { a[i] == b[i] }
}

// The termwise sum. Its order is at most the sum of the two orders.
pub fn Sequence.add(self, other: Sequence<F>) -> Sequence<F> fails DifferentFields {
  spec meant = Series.sum(@model(), other.model())

  claim fails == (@field() != other.field())
  claim if succeeds { result.has_terms(@field(), meant) }

  terms = @termwise(other, 2 * (@order() + other.order()), (a, b) => @field().add(a, b))
  proof meant.is_worked_out_termwise(values(@field(), terms), @field().modulus())
  Sequence.fitted(@field(), terms)
}

// The termwise difference. Its order is at most the sum of the two orders.
pub fn Sequence.sub(self, other: Sequence<F>) -> Sequence<F> fails DifferentFields {
  spec meant = Series.difference(@model(), other.model())

  claim fails == (@field() != other.field())
  claim if succeeds { result.has_terms(@field(), meant) }

  terms = @termwise(other, 2 * (@order() + other.order()), (a, b) => @field().sub(a, b))
  proof meant.is_worked_out_termwise(values(@field(), terms), @field().modulus())
  Sequence.fitted(@field(), terms)
}

// The termwise product. Its order is at most the product of the two orders.
pub fn Sequence.mul(self, other: Sequence<F>) -> Sequence<F> fails DifferentFields {
  spec meant = Series.product(@model(), other.model())

  claim fails == (@field() != other.field())
  claim if succeeds { result.has_terms(@field(), meant) }

  @check_field(other)

  // Early terms that break a rule only add to a product's order, and don't multiply it. Setting
  // them aside takes a second fit, so it's done if that makes each fit under half as long.
  (our_delay, their_delay) = (@shortest.delay(), other.shortest.delay())
  delay = max(our_delay, their_delay)
  late_order = (@order() - our_delay) * (other.order() - their_delay)
  if 2 * (delay + late_order) >= @order() * other.order() { return @fitted_product(other) }

  early = @termwise(other, delay, (a, b) => @field().mul(a, b))
  proof meant.is_worked_out_termwise(values(@field(), early), @field().modulus())
  (ours, theirs) = (@skip(delay), other.skip(delay))
  late = ours.fitted_product(theirs)
  product = late.prepend(early)
  proof if is_prime(@field().modulus()) {
    series.product_splits(
      product.model(),
      values(@field(), early),
      late.model(),
      @model(),
      ours.model(),
      other.model(),
      theirs.model(),
    )
  }

  product
}

fn Sequence.fitted_product(self, other: Sequence<F>) -> Sequence<F> fails DifferentFields {
  spec meant = Series.product(@model(), other.model())

  claim fails == (@field() != other.field())
  claim if succeeds { result.has_terms(@field(), meant) }

  terms = @termwise(other, 2 * @order() * other.order(), (a, b) => @field().mul(a, b))
  proof meant.is_worked_out_termwise(values(@field(), terms), @field().modulus())
  Sequence.fitted(@field(), terms)
}

// Its term n is a(0) b(n) + a(1) b(n - 1) + ... + a(n) b(0), where a and b are the two sequences.
// Its order is at most the sum of the two orders.
pub fn Sequence.convolve(self, other: Sequence<F>) -> Sequence<F> fails DifferentFields {
  claim fails == (@field() != other.field())
  claim if succeeds { result.field() == @field() }
  claim if succeeds and is_prime(@field().modulus()) {
    is_convolution(result.model(), @model(), other.model())
  }

  @check_field(other)
  (ours, theirs) = (@generating_function(), other.generating_function())
  top = polynomials.product(@field(), ours.top, theirs.top)
  bottom = polynomials.product(@field(), ours.bottom, theirs.bottom)
  given = generating.long_division(@field(), top, bottom)
  convolution = Sequence.shortened(given)
  proof if is_prime(@field().modulus()) {
    (model, above, below) = (convolution.model(), values(@field(), top), values(@field(), bottom))
    quotients.quotient_is_shared(model, given.model(), above, below)
    convolutions.product_is_convolution(
      model,
      @described_by(ours),
      other.described_by(theirs),
      above,
      below,
    )
  }

  convolution
}

// Returns the one sequence whose convolution with `other` is this one. There isn't exactly one if
// `other` is all zeros, or if its first term that isn't zero comes later than this one's.
pub fn Sequence.deconvolve(self, other: Sequence<F>) -> Sequence<F>
    fails DifferentFields | DivisionByZero | NegativePosition {
  spec is_comparable = is_prime(@field().modulus()) and @field() == other.field()

  claim (fails DifferentFields(_)) == (@field() != other.field())
  claim if is_comparable { (fails DivisionByZero(_)) == is_all_zeros(other.model()) }
  claim if is_comparable and fails NegativePosition(_) { not has_answer(@model(), other.model()) }
  claim if succeeds { result.field() == @field() }
  claim if is_comparable and succeeds { is_only_answer(result.model(), @model(), other.model()) }

  @check_field(other)
  (ours, theirs) = (@generating_function(), other.generating_function())
  top = polynomials.product(@field(), ours.top, theirs.bottom)
  bottom = polynomials.product(@field(), ours.bottom, theirs.top)
  proof if is_prime(@field().modulus()) {
    convolutions.crossing_undoes(
      values(@field(), top),
      values(@field(), bottom),
      @described_by(ours),
      other.described_by(theirs),
    )
  }

  Sequence.from_generating_function(@field(), top, bottom)
}

spec fn Sequence.described_by(self, function: GeneratingFunction<F>) -> Described {
  Described {
    model: @model(),
    top: values(@field(), function.top),
    bottom: values(@field(), function.bottom),
  }
}

// Multiplies every term by `factor`.
pub fn Sequence.scale(self, factor: F.Element) -> Sequence<F> {
  spec meant = Series.multiple(@model(), @field().value(factor))

  claim result.has_terms(@field(), meant)

  terms = @terms(2 * @order()).map(term => @field().mul(term, factor))
  proof meant.is_worked_out_termwise(values(@field(), terms), @field().modulus())
  Sequence.fitted(@field(), terms)
}

// Its term n is the sum of the terms from 0 to n, including n. Its order is at most one more.
pub fn Sequence.running_totals(self) -> Sequence<F> {
  claim result.has_terms(@field(), :totals(@model()))

  var totals = @terms(2 * (@order() + 1))
  for at in 1..totals.size {
    invariant totals.size == 2 * (@order() + 1)
    invariant every i in 0..at {
      congruent(@field().value(totals[i]), series.total(@model(), i), @field().modulus())
    }

    invariant every i in at..totals.size { @field().value(totals[i]) == @stepped(i) }

    proof series.total_goes_on(@model(), at, @field().value(totals[at - 1]))
    totals[at] = @field().add(totals[at - 1], totals[at])
  }

  Sequence.fitted(@field(), totals)
}

// These terms, and then all of this sequence. Its order is at most that many more.
pub fn Sequence.prepend(self, terms: [F.Element]) -> Sequence<F> {
  claim result.field() == @field()
  claim if is_prime(@field().modulus()) {
    is_prepended(result.model(), values(@field(), terms), @model())
  }

  // Each zero at the end of the weights stands for an early term that needn't follow the rule.
  given = Recurrence {
    ring: @field(),
    weights: @weights() + List.filled(terms.size, @field().zero()),
    first_terms: terms + @shortest.first_terms,
  }

  longer = Sequence.shortened(given)
  proof if is_prime(@field().modulus()) {
    series.padding_prepends(longer.model(), given.model(), values(@field(), terms), @model())
  }

  longer
}

// Leaves out the first `count` terms, so its term n is term count + n of this sequence.
pub fn Sequence.skip(self, count: Position) -> Sequence<F> {
  claim result.has_terms(@field(), skipped(@model(), count))

  // Each zero at the end of the weights stands for an early term that doesn't follow the rule, and
  // goes when that term does. Nothing else can get shorter, since the rest also runs backward.
  order = @order() - @shortest.delay(limit: count)
  first_terms = @field().jump(@shortest, Nat.from_u64(u64(count)), order)
  shortest = Recurrence { ring: @field(), weights: @weights()[..order], first_terms }
  proof if is_prime(@field().modulus()) {
    fermat.one_remains(@field().modulus())
    if order > 0 {
      prove @field().are_equal(@weights()[order - 1], @field().zero())
        == (@field().value(@weights()[order - 1]) == 0)
    }

    series.skip_is_right(shortest.model(), @model(), count)
  }

  Sequence { shortest }
}

// Keeps every `step`th term, so its term n is term start + n * step of this sequence. Its order is
// at most this one's.
pub fn Sequence.thin(self, step: Step, start: Position = 0) -> Sequence<F> {
  claim result.has_terms(@field(), :selection(@model(), Pace { step, start }))

  // Whole steps are skipped last, so that the weights are found from the smallest terms.
  later = @skip(start % step)
  thinned = later.thin_from_start(step)
  selection = thinned.skip(start / step)
  proof if is_prime(@field().modulus()) {
    pace = Pace { step, start: start % step }
    series.selection_starts_later(@model(), later.model(), pace, thinned.model())
    prove thinned.has_terms(@field(), :selection(@model(), pace))
    series.selection_skips(@model(), pace, thinned.model(), start / step, selection.model())
  }

  selection
}

fn Sequence.thin_from_start(self, step: Step) -> Sequence<F> {
  claim result.has_terms(@field(), :selection(@model(), Pace { step, start: 0 }))

  if @field().quick_selection(@shortest, step) is some(given) { return Sequence.shortened(given) }
  Sequence.fitted(@field(), @shortest.spaced_terms(step, 2 * @order()))
}

// Combines the first `count` terms of the two.
fn Sequence.termwise(
  self,
  other: Sequence<F>,
  count: Size,
  combine: fn(F.Element, F.Element) -> F.Element,
) -> List<F.Element> fails DifferentFields {
  @check_field(other)
  ours = @terms(count)
  theirs = other.terms(count)
  List.filled_by(count, at => combine(ours[at], theirs[at]))
}

fn Sequence.check_field(self, other: Sequence<F>) fails DifferentFields {
  if @field() != other.field() {
    fail DifferentFields { left: "{@field()}", right: "{other.field()}" }
  }
}
