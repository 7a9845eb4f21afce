// Changing a sequence after a long skip, which leaves it with short weights and long first terms.
import big { Nat }
import recurrent { Fraction, Fractions, Sequence }
import ./examples { constant, exact, fibonacci, growing, loan }
import ./work { effort }

test "doubling after a long skip takes not much longer than the skip" {
  (sequence, count) = each((fibonacci(), 200_000), (loan(), 20_000))
  var later = copy sequence
  skipping = effort(() => { later = sequence.skip(count) })
  expect effort(() => { _ = later.scale(Fraction(2, 1)) }) <= 20 * skipping
}

type Change = scale | total | prepend | add | subtract | multiply | convolve | drive | thin

fn Change.of(self, a: Sequence<Fractions>) -> Sequence<Fractions> {
  match self {
    :scale => a.scale(Fraction(-2, 7))
    :total => a.running_totals()
    :prepend => a.prepend([Fraction(1, 1)])
    :add => a.add(constant(1))
    :subtract => growing(5, Fraction(1, 3)).sub(a)
    :multiply => a.mul(growing(1, Fraction(2, 3)))
    :convolve => a.convolve(growing(1, Fraction(2, 1)))
    :drive => Sequence.from_ints_with_input([3], [1], a)
    :thin => a.thin(3, start: 1)
  }
}

type Weight = Int where 2 <= it <= 9
type Weights = List<Weight> where 1 <= it.size <= 3
type Denominator = Int where 1 <= it <= 1000

fn bits(number: Fraction) -> Int {
  max(number.numerator.magnitude.bit_length(), number.denominator.bit_length())
}

fn prime_exponents(number: Denominator) -> List<Int> {
  var exponents = Map<Int, Int>(), rest = number
  for prime in 2..=number {
    while rest % prime == 0 {
      exponents.increment(prime)
      rest /= prime
    }
  }

  exponents.values()
}

const long_bits = 150_000

// At this length, one run of `Nat.gcd` is as much work as about 25 multiplications.
fn expect_quick_change(tops: [Int], denominator: Denominator, change: Change) {
  weights = tops.map(top => Fraction(top * denominator + 1, denominator))
  sequence = Sequence.new(Fractions {}, weights, tops.map(top => Fraction.from_int(top)))
  later = sequence.skip(long_bits * 100 / bits(sequence.term(100)))
  long = Nat.from_u64(255).pow(long_bits / 8)
  multiplying = effort(() => { _ = long.mul(long.shr(1)) })

  // A denominator's primes are divided out in more than one round if their powers differ.
  allowed = if Set.of(prime_exponents(denominator)).size > 1 { 25 } else { 15 }
  expect effort(() => { _ = change.of(later) }) <= allowed * (later.order() + 1) * multiplying
}

test "any change after a long skip takes only a few long multiplications for each term" (
  tops: Weights,
  denominator: Denominator,
  change: Change,
) {
  expect_quick_change(tops.map(top => Int(top)), denominator, change)
}

test "so it does if a denominator's primes have different powers" {
  expect_quick_change([2], each(999, 756, 720), :convolve)
}

test "after a long skip, answers still get shorter when they can" {
  (sequence, count) = each((fibonacci(), 100_000), (loan(), 10_000))
  later = sequence.skip(count)
  expect later.prepend([sequence.term(count - 1)]) == sequence.skip(count - 1)
  expect later.prepend([Fraction(1, 1)]).weights() == sequence.weights() + [Fraction(0, 1)]
  expect later.scale(Fraction(2, 1)) == sequence.scale(Fraction(2, 1)).skip(count)
  expect later.add(constant(1)) == sequence.add(constant(1)).skip(count)
  expect later.scale(Fraction(0, 1)) == exact([], []) and later.sub(later) == exact([], [])

  totals = later.running_totals()
  expect totals.order() == 3 and totals.skip(1).sub(totals) == later.skip(1)
}
