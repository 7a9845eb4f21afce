// That calls do no more work than they should.
import big { Nat }
import recurrent { Fraction, Fractions, Sequence, term_remainder }
import ./examples { zeros }
import ./work { effort }

// Its first terms are 1, 2, 3 and so on.
fn weighted(weights: [Fraction]) -> Sequence<Fractions> {
  Sequence.new(Fractions {}, weights, List.filled_by(weights.size, n => Fraction.from_int(n + 1)))
}

// Stepping passes over zero weights and a jump can't, so nearby it's allowed to be a little slower.
fn expect_quick_jump(sequence: Sequence<Fractions>, position: Size) {
  var jumped = Fraction(0, 1), stepped = Fraction(0, 1)
  jumping = effort(() => { jumped = sequence.term(position) })
  stepping = effort(() => { stepped = sequence.terms(position + 1)[position] })
  expect jumped == stepped
  expect jumping <= 5 * stepping
}

test "interest that's paid 100 days late doesn't slow a jump" {
  weights = [Fraction(1, 1)] + zeros(98) + [Fraction(1, 1000)]
  expect_quick_jump(weighted(weights), 3000)
}

test "nor do weights that each bring in a new denominator" {
  expect_quick_jump(weighted(List.filled_by(120, i => Fraction(1, i + 1))), 360)
}

type Lag = Int where 1 <= it <= 80
type Divisor = Int where 1 <= it <= 1000

// A term gains the one that's `lag` before it, over `divisor`.
data Share { lag: Lag, divisor: Divisor }
type Shares = List<Share> where 1 <= it.size <= 3

test "wherever the denominators come, a jump keeps up with stepping" (shares: Shares) {
  var weights: List<Fraction> = [Fraction(1, 1)]
  for share in shares {
    weights.grow_to(share.lag, Fraction(0, 1))
    weights[share.lag - 1] = weights[share.lag - 1].add(Fraction(1, share.divisor))
  }

  expect_quick_jump(weighted(weights), 100 + 20 * weights.size)
}

// Twice as many terms are each twice as long, so they're four times as much to write down.
fn expect_quick_listing(sequence: Sequence<Fractions>, count: Size) {
  half = effort(() => { _ = sequence.terms(count / 2) })
  all = effort(() => { _ = sequence.terms(count) })
  expect all <= 5 * half
}

test "listing years of daily interest takes time in step with its digits" {
  expect_quick_listing(weighted([Fraction(7301, 7300)]), 4 * 365)
}

// These are long, so that the terms soon are too.
type Denominator = Int where 1 << 50 <= it <= 1 << 60
type Numerators = List<i8> where it.size <= 3

test "so does listing any terms whose weights share a denominator" (
  denominator: Denominator,
  later: Numerators,
) {
  weights = [Fraction(denominator + 1, denominator)] + later.map(top => Fraction(top, denominator))
  expect_quick_listing(weighted(weights), 300)
}

// Its weights and its later first terms are small and whole.
fn starting_with(first: Int, order: Size) -> Sequence<Fractions> {
  weights = List.filled_by(order, i => i * i % 7 + 1)
  Sequence.from_ints(Fractions {}, weights, [first] + List.filled_by(order - 1, n => n * n % 11))
}

// The answer's term n is over the divisor's first term to the power n + 1.
test "undoing a convolution takes time in step with the digits of the divisor's first term" {
  dividend = Sequence.from_ints(Fractions {}, List.filled(60, 1), List.filled(60, 1))
  (short, long) = (starting_with(1_000_000_007, 60), starting_with(1_000_000_000_000_000_003, 60))
  half = effort(() => { _ = dividend.deconvolve(short) })
  all = effort(() => { _ = dividend.deconvolve(long) })
  expect 2 * all <= 5 * half
}

test "a remainder takes time in step with the digits of its position" {
  (sequence, ten) = (starting_with(1, 20), Nat.from_u64(10))
  half = effort(() => { _ = term_remainder(sequence, ten.pow(18), ten.pow(20)) })
  all = effort(() => { _ = term_remainder(sequence, ten.pow(36), ten.pow(20)) })
  expect 2 * all <= 5 * half
}
