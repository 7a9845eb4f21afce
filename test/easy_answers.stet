// Runs exact calls whose inputs are large and whose answers are easy, checks those answers, and
// prints how long each took.
import big { Nat }
import recurrent { Fraction, Fractions, Sequence, term_remainder }
import ../tests/examples { constant, daily_loan, discount, exact, fibonacci, growing, loan, whole }
import ./shared/timing { check }

fn power(base: u64, exponent: Size) -> Nat { Nat.from_u64(base).pow(exponent) }

fn last_digits(sequence: Sequence<Fractions>, position: u64) -> u64? {
  term_remainder(sequence, Nat.from_u64(position), power(10, 9)).to_u64()
}

fn check_products() {
  check("a product with 3,650 and 365 terms in front", () => {
    late_loan = loan().prepend(List.filled_by(3650, n => whole(n % 7)))
    late_discount = discount().prepend(List.filled(365, whole(1)))
    worth = late_loan.mul(late_discount)
    worth.order() == 3652 and worth.term(4000) == loan().term(350).mul(discount().term(3635))
  })
}

fn check_thinning() {
  daily = daily_loan(365)
  for (step, order) in [(365, 2), (730, 2), (73, 6), (30, 74), (360, 74), (7, 366)] {
    check("a daily loan in steps of {step}", () => {
      thinned = daily.thin(step, start: 1)
      thinned.order() == order and thinned.term(4) == daily.term(1 + 4 * step)
    })
  }

  check("every 100th term at order 300", () => {
    weights = List.filled_by(300, i => i * i % 307 % 9 + 1)
    long = exact(weights, weights.reversed())
    last_digits(long.thin(100), 1000) == last_digits(long, 100_000)
  })
}

fn check_fibonacci() {
  f = fibonacci()
  check("Fibonacci, doubled after skipping 10,000,000", () => {
    doubled = f.skip(10_000_000).scale(whole(2))
    doubled == f.scale(whole(2)).skip(10_000_000)
      and last_digits(doubled, 0) == 761_093_750
      and last_digits(doubled, 1) == 241_875_002
  })

  later = f.skip(3_000_000)
  check("Fibonacci, changed after skipping 3,000,000", () => {
    totals = later.running_totals()
    "{totals.weights()}" == "[2, 0, -1]"
      and last_digits(totals, 2) == 388_000_002
      and later.add(constant(1)).weights() == totals.weights()
      and "{later.prepend([whole(1)]).weights()}" == "[1, 1, 0]"
  })

  check("Fibonacci, shortened after skipping 3,000,000", () => {
    earlier = later.prepend([f.term(2_999_999)])
    "{earlier.weights()}" == "[1, 1]"
      and earlier == f.skip(2_999_999)
      and later.scale(whole(0)).order() == 0
  })
}

fn check_skip(name: Str, sequence: Sequence<Fractions>, count: Size) {
  later = sequence.skip(count)
  jumped = List.filled_by(5, n => sequence.term(count + n))
  check("{name}, read after a skip", () => {
    later.terms(5) == jumped
      and later.terms(3) == jumped[..3]
      and later.term(1) == jumped[1]
      and later.term(1000) == sequence.term(count + 1000)
  })

  check(
    "{name}, doubled after a skip",
    () => later.scale(whole(2)) == sequence.scale(whole(2)).skip(count),
  )
  check("{name}, totaled after a skip", () => {
    totals = later.running_totals()
    totals.term(4) == totals.term(3).add(jumped[4])
  })
}

fn check_savings() {
  savings = growing(1000, Fraction(101, 100))
  check_skip("savings", savings, 1_000_000)
  check("savings, in lowest terms after a skip", () => {
    first = savings.skip(1_000_000).terms(3)[0]
    first.numerator == power(101, 1_000_000).to_integer()
      and first.denominator == power(10, 1_999_997)
  })

  check("two accounts, 10,000 terms", () => {
    terms = growing(1, Fraction(101, 100)).add(growing(1, Fraction(21, 20))).terms(10_000)
    "{terms[..3]}" == "[2, 103/50, 10613/5000]"
      and terms[9999].numerator == power(101, 9999).add(power(105, 9999)).shr(1).to_integer()
      and terms[9999].denominator == power(100, 9999).shr(1)
  })
}

fn main() {
  check_products()
  check_thinning()
  check_fibonacci()
  check_skip("a loan", loan(), 300_000)
  check_skip("a rate over a large prime", growing(1, Fraction(1_000_004, 1_000_003)), 50_000)
  check_savings()
}
