// Reading terms that have long denominators.
import recurrent { Fraction, Fractions, Sequence }
import ./examples { constant, growing, loan, zeros }
import ./plain { Recipe }
import ./work { effort }

test "reading terms after a long skip is about as quick as jumping to them" {
  sequence = each(growing(1000, Fraction(101, 100)), loan())
  later = sequence.skip(20_000)
  var jumped = List<Fraction>(), listed = List<Fraction>()
  jumping = effort(() => { jumped = List.filled_by(10, n => sequence.term(20_000 + n)) })
  listing = effort(() => { listed = later.terms(10) })
  expect listed == jumped and later.term(1) == jumped[1]
  expect listing <= jumping
  expect effort(() => { _ = later.term(1) }) <= jumping
}

test "listing the sum of two accounts is about as quick as listing both" {
  (a, b) = (growing(1, Fraction(101, 100)), growing(1, Fraction(21, 20)))
  sum = a.add(b)
  both = effort(() => { _ = (a.terms(2000), b.terms(2000)) })
  expect "{sum.terms(3)}" == "[2, 103/50, 10613/5000]"
  expect effort(() => { _ = sum.terms(2000) }) <= 5 * both
}

// These are long, so that the terms soon are too, and most have a large prime.
type Unit = Int where 1 << 40 <= it <= 1 << 50
type Gain = Int where -9 <= it <= 9
type Period = Int where 1 <= it <= 3

// An account gains `gain` parts in 12 units, once in each period.
data Account { gain: Gain, period: Period }
type Accounts = List<Account> where 1 <= it.size <= 3

fn Account.balances(self, unit: Unit) -> Sequence<Fractions> {
  weights = zeros(@period - 1) + [Fraction(12 * unit + @gain, 12 * unit)]
  Sequence.new(Fractions {}, weights, List.filled(@period, Fraction(1000, 1)))
}

fn limbs(terms: [Fraction]) -> Int {
  terms.sum(term => term.numerator.magnitude.limbs.size + term.denominator.limbs.size)
}

// A few passes over a term come to about 150 steps for each limb and weight.
test "skipped or not, each further term of any accounts takes work in step with its digits" (
  accounts: Accounts,
  unit: Unit,
  is_skipped: Bool,
) {
  var sum = growing(1, Fraction(unit + 1, unit))
  for account in accounts { sum = sum.add(account.balances(unit)) }
  (sequence, start) = if is_skipped { (sum.skip(400), 30) } else { (sum, 300) }
  var terms = List<Fraction>()
  before = effort(() => { _ = sequence.terms(start) })
  all = effort(() => { terms = sequence.terms(start + 30) })
  expect all - before <= 300 * sequence.order() * limbs(terms[start..])
}

test "a jump after a long skip takes about the work of one from the start" (
  gain: Gain,
  unit: Unit,
) {
  sequence =
    Sequence.with_input([Fraction(10 * unit + 1, 10 * unit)], [Fraction(1, 1)], constant(gain))
  (later, position) = (sequence.skip(2000), each(1, 3, 100))
  from_start = effort(() => { _ = sequence.term(2000 + position) })
  expect effort(() => { _ = later.term(position) }) <= 10 * from_start
}

test "long terms are what plain stepping gives, with any terms in front" (
  a: Recipe,
  front: Recipe,
) {
  field = Fractions {}
  (all, early) = (a.terms(field, 700), front.terms(field, front.columns.size))
  expect a.sequence(field).terms(700) == all
  (later, expected) = (a.sequence(field).skip(660).prepend(early), early + all[660..])
  for count in [3, 9, 40] { expect later.terms(count) == expected[..count] }
  for position in 0..40 by 3 { expect later.term(position) == expected[position] }
}

test "a term is in lowest terms even if most of a long denominator cancels" {
  (up, down) = (growing(1, Fraction(11, 10)), growing(1, Fraction(-11, 10)))
  other = growing(1, each(Fraction(0, 1), Fraction(1, 1), Fraction(3, 1), Fraction(3, 5)))
  for n, term in up.add(down).add(other).terms(400) {
    expect term == up.term(n).add(down.term(n)).add(other.term(n))
  }
}
