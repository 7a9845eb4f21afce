// Thinning long recurrences of fractions.
import big { Nat }
import recurrent { Fraction, Fractions, Sequence }
import ./examples { constant, cycle, daily_loan, exact, growing, zeros }
import ./plain { Ratio, Recipe, expect_shortest }
import ./work { effort }

test "thinning a loan to its paydays takes not much longer than jumping to three of them" {
  daily = daily_loan(30)
  jumping = effort(() => { _ = List.filled_by(3, n => daily.term(30 * (n + 3))) })
  expect effort(() => { _ = daily.thin(30) }) <= 10 * jumping
}

type Days = Int where 10 <= it <= 20
type Few = Int where 1 <= it <= 3
type Divisor = Int where 1 <= it <= 10_000

// Its payments repeat every `blocks` times `days`, so a multiple of `days` leaves a short answer.
data Schedule { days: Days, blocks: Few, divisor: Divisor, payday: u8, extra: Ratio }

fn Schedule.balances(self) -> Sequence<Fractions> {
  period = @days * @blocks
  var amounts = List.filled(period, @extra.number(Fractions {}))
  amounts[@payday % period] = Fraction(-100, 1)
  payments = Sequence.new(Fractions {}, zeros(period - 1) + [Fraction(1, 1)], amounts)
  Sequence.with_input([Fraction(100 * @divisor + 1, @divisor)], [Fraction(10_000, 1)], payments)
}

test "any short selection takes about the work of stepping to the terms that settle it" (
  schedule: Schedule,
  blocks: Few,
  start: Days,
) {
  (sequence, step) = (schedule.balances(), schedule.days * blocks)
  count = 2 * (schedule.blocks + 1) + 2
  var thinned = copy sequence, terms = List<Fraction>()
  stepping = effort(() => { terms = sequence.terms(start + step * count) })
  thinning = effort(() => { thinned = sequence.thin(step, start) })
  expect_shortest(thinned, List.filled_by(count, n => terms[start + step * n]))
  expect thinning <= 30 * stepping
}

test "the yearly balances of a loan with daily interest" {
  yearly = daily_loan(365).thin(365)
  (one, rate) = (Fraction(1, 1), Fraction(7301, 7300))
  year = growing(1, rate).term(365)
  second = year.mul(Fraction(10_000, 1)).sub(rate.mul(Fraction(100, 1)))
  expect yearly.weights() == [year.add(one), year.neg()]
  expect yearly.terms(2) == [Fraction(10_000, 1), second]
}

test "other steps through that loan" {
  (daily, (step, order)) = (daily_loan(365), each((30, 74), (73, 6)))
  thinned = daily.thin(step)
  expect thinned.order() == order and thinned.term(13) == daily.terms(13 * step + 1)[13 * step]
}

fn expect_plain_thinning(sequence: Sequence<Fractions>, step: Size, start: Size) {
  (field, order) = (Fractions {}, sequence.order())
  count = 2 * order + 2
  terms = plain.step(field, sequence.weights(), sequence.terms(order), start + step * count)
  expect_shortest(sequence.thin(step, start), List.filled_by(count, n => terms[start + step * n]))
}

type Pattern = List<Ratio?> where 1 <= it.size <= 4
type ShortStep = Int where 1 <= it <= 8

// Zeros in the pattern let a selection miss some of the roots, and terms in front lengthen the top.
test "thinning is right where roots merge, repeat or are missed" (
  pattern: Pattern,
  rate: Ratio,
  other: Recipe,
  front: Pattern,
  step: ShortStep,
  start: ShortStep,
) {
  field = Fractions {}
  weights = zeros(pattern.size - 1) + [rate.number(field)]
  turns = Sequence.new(field, weights, plain.Polynomial { coefficients: pattern }.numbers(field))
  sum = turns.add(other.sequence(field))
  expect_plain_thinning(
    sum.prepend(plain.Polynomial { coefficients: front }.numbers(field)),
    step,
    start - 1,
  )
}

// Modulo the first prime that's tried, the last rate is 0, has no remainder or merges with 2.
test "an unlucky prime doesn't change a selection" {
  prime = Fraction.from_integer(Nat.from_u64(18_446_744_073_709_551_557).to_integer())
  inverse = prime.inverse() else panic("it isn't zero")
  rate = each(prime, inverse, prime.add(Fraction(2, 1)), prime.sub(Fraction(2, 1)))
  sum = exact([0, 1], [1, 5]).add(growing(1, Fraction(2, 1))).add(growing(1, rate))
  expect_plain_thinning(sum, each(2, 3, 20), 0)
}

test "a huge step is quick if the terms that it selects don't grow" {
  far = 1_000_000_000_000_000_000
  fourths = cycle(Fractions {}, 4)
  expect fourths.thin(far + 1) == fourths
  expect fourths.mul(growing(1, Fraction(2, 1))).add(constant(1)).thin(100_000, start: 1)
    == constant(1)
}

fn stored(sequence: Sequence<Fractions>) -> Text {
  "{sequence.weights()} {sequence.terms(sequence.order())}"
}

test "thinning a sequence that dies out keeps a zero weight for each term that's left" {
  dying = exact(List.filled(8, 0), [1, 2, 3, 4, 5, 6, 7, 8])
  expect stored(dying.thin(3)) == "[0, 0, 0] [1, 4, 7]"
  expect stored(dying.thin(3, start: 2)) == "[0, 0] [3, 6]"
  expect dying.thin(3, start: 8).order() == 0
}

test "thinning keeps a zero weight for each term in front that it selects" {
  late = exact([1, 1, 1, 1], [0, 0, 0, 1]).prepend(List.filled(3, Fraction(7, 1)))
  expect stored(late.thin(2)) == "[3, 3, -1, -1, 0, 0] [7, 7, 0, 1, 2, 8]"
  expect stored(late.thin(2, start: 4)) == "[3, 3, -1, -1] [0, 1, 2, 8]"
}
