// That calls do no more work than they should. Every limit on work is in this file.
import big { Nat }
import recurrent { Field, Fraction, Fractions, Modulo, Sequence, term_remainder }
import runtime
import ./drawn { Days, Few, Front, Schedule }
import ./examples { constant, daily_loan, discount, fibonacci, growing, loan, zeros }
import ./plain { Recipe }

// A test counts its work exactly, so this doesn't depend on the machine.
fn effort<E>(work: fn() fails E) -> Int {
  before = work_so_far()
  work()
  work_so_far() - before
}

fn work_so_far() -> Int {
  runtime.read(:test_steps) else panic("a test counts its work")
}

// Its first terms are 1, 2, 3 and so on.
fn weighted(weights: [Fraction]) -> Sequence<Fractions> {
  Sequence.new(Fractions {}, weights, List.filled_by(weights.size, n => Fraction.from_int(n + 1)))
}

// Stepping passes over zero weights and a jump can't, so nearby it's allowed to be a little slower.
fn expect_quick_jump(sequence: Sequence<Fractions>, position: Size) {
  var jumped = Fraction(0, 1), stepped = Fraction(0, 1)
  jumping = effort(() => { jumped = sequence.term(position) })
  stepping = effort(() => { stepped = sequence.terms(position + 1)[position] })
  expect jumped == stepped
  expect jumping <= 5 * stepping
}

test "interest that's paid 100 days late doesn't slow a jump" {
  weights = [Fraction(1, 1)] + zeros(98) + [Fraction(1, 1000)]
  expect_quick_jump(weighted(weights), 3000)
}

test "weights that each bring in a new denominator don't slow a jump" {
  expect_quick_jump(weighted(List.filled_by(120, i => Fraction(1, i + 1))), 360)
}

type Lag = Int where 1 <= it <= 80
type Divisor = Int where 1 <= it <= 1000

// A term gains the one that's `lag` before it, over `divisor`.
data Share { lag: Lag, divisor: Divisor }
type Shares = List<Share> where 1 <= it.size <= 3

test "wherever the denominators come, a jump keeps up with stepping" (shares: Shares) {
  var weights: List<Fraction> = [Fraction(1, 1)]
  for share in shares {
    weights.grow_to(share.lag, Fraction(0, 1))
    weights[share.lag - 1] = weights[share.lag - 1].add(Fraction(1, share.divisor))
  }

  expect_quick_jump(weighted(weights), 100 + 20 * weights.size)
}

// Twice as many terms are each twice as long, so they're four times as much to write down.
fn expect_quick_listing(sequence: Sequence<Fractions>, count: Size) {
  half = effort(() => { _ = sequence.terms(count / 2) })
  all = effort(() => { _ = sequence.terms(count) })
  expect all <= 5 * half
}

test "listing years of daily interest takes time in step with its digits" {
  expect_quick_listing(weighted([Fraction(7301, 7300)]), 4 * 365)
}

// These are long, so that the terms soon are too.
type LongDenominator = Int where 1 << 50 <= it <= 1 << 60
type Numerators = List<i8> where it.size <= 3

test "listing any terms whose weights share a denominator takes time in step with their digits" (
  denominator: LongDenominator,
  later: Numerators,
) {
  weights = [Fraction(denominator + 1, denominator)] + later.map(top => Fraction(top, denominator))
  expect_quick_listing(weighted(weights), 300)
}

test "reading terms after a long skip is about as quick as jumping to them" {
  sequence = each(growing(1000, Fraction(101, 100)), loan())
  later = sequence.skip(20_000)
  jumping = effort(() => { _ = List.filled_by(10, n => sequence.term(20_000 + n)) })
  expect effort(() => { _ = later.terms(10) }) <= jumping
  expect effort(() => { _ = later.term(1) }) <= jumping
}

test "listing the sum of two accounts is about as quick as listing both" {
  (a, b) = (growing(1, Fraction(101, 100)), growing(1, Fraction(21, 20)))
  sum = a.add(b)
  both = effort(() => { _ = (a.terms(2000), b.terms(2000)) })
  expect effort(() => { _ = sum.terms(2000) }) <= 5 * both
}

// These are long, so that the terms soon are too, and most have a large prime.
type Unit = Int where 1 << 40 <= it <= 1 << 50
type Gain = Int where -9 <= it <= 9
type Period = Int where 1 <= it <= 3

// An account gains `gain` parts in 12 units, once in each period.
data Account { gain: Gain, period: Period }
type Accounts = List<Account> where 1 <= it.size <= 3

fn Account.balances(self, unit: Unit) -> Sequence<Fractions> {
  weights = zeros(@period - 1) + [Fraction(12 * unit + @gain, 12 * unit)]
  Sequence.new(Fractions {}, weights, List.filled(@period, Fraction(1000, 1)))
}

fn limbs(terms: [Fraction]) -> Int {
  terms.sum(term => term.numerator.magnitude.limbs.size + term.denominator.limbs.size)
}

// A few passes over a term come to about 150 steps for each limb and weight.
test "skipped or not, each further term of any accounts takes work in step with its digits" (
  accounts: Accounts,
  unit: Unit,
  is_skipped: Bool,
) {
  var sum = growing(1, Fraction(unit + 1, unit))
  for account in accounts { sum = sum.add(account.balances(unit)) }
  (sequence, start) = if is_skipped { (sum.skip(400), 30) } else { (sum, 300) }
  var terms = List<Fraction>()
  before = effort(() => { _ = sequence.terms(start) })
  all = effort(() => { terms = sequence.terms(start + 30) })
  expect all - before <= 300 * sequence.order() * limbs(terms[start..])
}

test "a jump after a long skip takes about the work of one from the start" (
  gain: Gain,
  unit: Unit,
) {
  sequence =
    Sequence.with_input([Fraction(10 * unit + 1, 10 * unit)], [Fraction(1, 1)], constant(gain))
  (later, position) = (sequence.skip(2000), each(1, 3, 100))
  from_start = effort(() => { _ = sequence.term(2000 + position) })
  expect effort(() => { _ = later.term(position) }) <= 10 * from_start
}

test "doubling after a long skip takes not much longer than the skip" {
  (sequence, count) = each((fibonacci(), 200_000), (loan(), 20_000))
  var later = copy sequence
  skipping = effort(() => { later = sequence.skip(count) })
  expect effort(() => { _ = later.scale(Fraction(2, 1)) }) <= 20 * skipping
}

type Change = scale | total | prepend | add | subtract | multiply | convolve | drive | thin

fn Change.of(self, a: Sequence<Fractions>) -> Sequence<Fractions> {
  match self {
    :scale => a.scale(Fraction(-2, 7))
    :total => a.running_totals()
    :prepend => a.prepend([Fraction(1, 1)])
    :add => a.add(constant(1))
    :subtract => growing(5, Fraction(1, 3)).sub(a)
    :multiply => a.mul(growing(1, Fraction(2, 3)))
    :convolve => a.convolve(growing(1, Fraction(2, 1)))
    :drive => Sequence.from_ints_with_input([3], [1], a)
    :thin => a.thin(3, start: 1)
  }
}

type Weight = Int where 2 <= it <= 9
type Weights = List<Weight> where 1 <= it.size <= 3
type Denominator = Int where 1 <= it <= 1000

fn bits(number: Fraction) -> Int {
  max(number.numerator.magnitude.bit_length(), number.denominator.bit_length())
}

fn prime_exponents(number: Denominator) -> List<Int> {
  var exponents = Map<Int, Int>(), rest = number
  for prime in 2..=number {
    while rest % prime == 0 {
      exponents.increment(prime)
      rest /= prime
    }
  }

  exponents.values()
}

const long_bits = 150_000

// At this length, one run of `Nat.gcd` is as much work as about 25 multiplications.
fn expect_quick_change(tops: [Int], denominator: Denominator, change: Change) {
  weights = tops.map(top => Fraction(top * denominator + 1, denominator))
  sequence = Sequence.new(Fractions {}, weights, tops.map(top => Fraction.from_int(top)))
  later = sequence.skip(long_bits * 100 / bits(sequence.term(100)))
  long = Nat.from_u64(255).pow(long_bits / 8)
  multiplying = effort(() => { _ = long.mul(long.shr(1)) })

  // A denominator's primes are divided out in more than one round if their powers differ.
  allowed = if Set.of(prime_exponents(denominator)).size > 1 { 25 } else { 15 }
  expect effort(() => { _ = change.of(later) }) <= allowed * (later.order() + 1) * multiplying
}

test "any change after a long skip takes only a few long multiplications for each term" (
  tops: Weights,
  denominator: Denominator,
  change: Change,
) {
  expect_quick_change(tops.map(top => Int(top)), denominator, change)
}

test "a change after a long skip is still quick if a denominator's primes have different powers" {
  expect_quick_change([2], each(999, 756, 720), :convolve)
}

test "delaying two sequences and then multiplying is about as quick as the other way around" {
  wait = zeros(16)
  (late_loan, late_discount) = (loan().prepend(wait), discount().prepend(wait))
  roundabout = effort(() => { _ = loan().mul(discount()).prepend(wait) })
  expect effort(() => { _ = late_loan.mul(late_discount) }) <= 5 * roundabout
}

// Adding nothing to the product fits it again, from just as many terms as its order needs.
fn expect_quick_product<F: Field>(a: Sequence<F>, b: Sequence<F>) {
  var product = copy a
  multiplying = effort(() => { product = a.mul(b) })
  nothing = Sequence.from_ints(a.field(), [], [])
  fitting = effort(() => { _ = (a.add(nothing), b.add(nothing), product.add(nothing)) })
  expect multiplying <= 10 * fitting
}

test "whatever is in front, a product takes about the work of fitting it and its factors" (
  a: Recipe,
  our_front: Front,
  b: Recipe,
  their_front: Front,
) {
  (exact, modulo) = (Fractions {}, Modulo(1_000_000_007))
  expect_quick_product(our_front.before(a.sequence(exact)), their_front.before(b.sequence(exact)))
  expect_quick_product(our_front.before(a.sequence(modulo)), their_front.before(b.sequence(modulo)))
}

test "thinning a loan to its paydays takes not much longer than jumping to three of them" {
  daily = daily_loan(30)
  jumping = effort(() => { _ = List.filled_by(3, n => daily.term(30 * (n + 3))) })
  expect effort(() => { _ = daily.thin(30) }) <= 10 * jumping
}

test "any short selection takes about the work of stepping to the terms that settle it" (
  schedule: Schedule,
  blocks: Few,
  start: Days,
) {
  (sequence, step) = (schedule.balances(), schedule.days * blocks)
  stepping = effort(() => { _ = sequence.terms(start + step * schedule.settling_count()) })
  expect effort(() => { _ = sequence.thin(step, start) }) <= 30 * stepping
}

// Its weights and its later first terms are small and whole.
fn starting_with(first: Int, order: Size) -> Sequence<Fractions> {
  weights = List.filled_by(order, i => i * i % 7 + 1)
  Sequence.from_ints(Fractions {}, weights, [first] + List.filled_by(order - 1, n => n * n % 11))
}

// The answer's term n is over the divisor's first term to the power n + 1.
test "undoing a convolution takes time in step with the digits of the divisor's first term" {
  dividend = Sequence.from_ints(Fractions {}, List.filled(60, 1), List.filled(60, 1))
  (short, long) = (starting_with(1_000_000_007, 60), starting_with(1_000_000_000_000_000_003, 60))
  half = effort(() => { _ = dividend.deconvolve(short) })
  all = effort(() => { _ = dividend.deconvolve(long) })
  expect 2 * all <= 5 * half
}

test "a remainder takes time in step with the digits of its position" {
  (sequence, ten) = (starting_with(1, 20), Nat.from_u64(10))
  half = effort(() => { _ = term_remainder(sequence, ten.pow(18), ten.pow(20)) })
  all = effort(() => { _ = term_remainder(sequence, ten.pow(36), ten.pow(20)) })
  expect 2 * all <= 5 * half
}
