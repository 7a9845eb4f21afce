// Thinning long recurrences of fractions.
import recurrent { Fraction, Fractions, Sequence }
import ./money { daily_loan, zeros }
import ./plain { Ratio, expect_shortest }
import ./work { effort }

test "thinning a loan to its paydays takes not much longer than jumping to three of them" {
  daily = daily_loan(30)
  jumping = effort(() => { _ = List.filled_by(3, n => daily.term(30 * (n + 3))) })
  expect effort(() => { _ = daily.thin(30) }) <= 10 * jumping
}

type Days = Int where 10 <= it <= 20
type Few = Int where 1 <= it <= 3
type Divisor = Int where 1 <= it <= 10_000

// Its payments repeat every `blocks` times `days`, so a multiple of `days` leaves a short answer.
data Schedule { days: Days, blocks: Few, divisor: Divisor, payday: u8, extra: Ratio }

fn Schedule.balances(self) -> Sequence<Fractions> {
  period = @days * @blocks
  var amounts = List.filled(period, @extra.number(Fractions {}))
  amounts[@payday % period] = Fraction(-100, 1)
  payments = Sequence.new(Fractions {}, zeros(period - 1) + [Fraction(1, 1)], amounts)
  Sequence.with_input([Fraction(100 * @divisor + 1, @divisor)], [Fraction(10_000, 1)], payments)
}

test "any short selection takes about the work of stepping to the terms that settle it" (
  schedule: Schedule,
  blocks: Few,
  start: Days,
) {
  (sequence, step) = (schedule.balances(), schedule.days * blocks)
  count = 2 * (schedule.blocks + 1) + 2
  var thinned = copy sequence, terms = List<Fraction>()
  stepping = effort(() => { terms = sequence.terms(start + step * count) })
  thinning = effort(() => { thinned = sequence.thin(step, start) })
  expect_shortest(thinned, List.filled_by(count, n => terms[start + step * n]))
  expect thinning <= 30 * stepping
}
