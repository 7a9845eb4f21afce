// Thinning long recurrences of fractions.
import ./money { daily_loan }
import ./work { effort }

test "thinning a loan to its paydays takes not much longer than jumping to three of them" {
  daily = daily_loan(30)
  jumping = effort(() => { _ = List.filled_by(3, n => daily.term(30 * (n + 3))) })
  expect effort(() => { _ = daily.thin(30) }) <= 10 * jumping
}
