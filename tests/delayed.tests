// Multiplying sequences that have terms in front.
import ./money { discount, loan, zeros }
import ./work { effort }

test "delaying two sequences and then multiplying is about as quick as the other way around" {
  wait = zeros(16)
  (late_loan, late_discount) = (loan().prepend(wait), discount().prepend(wait))
  roundabout = effort(() => { _ = loan().mul(discount()).prepend(wait) })
  expect effort(() => { _ = late_loan.mul(late_discount) }) <= 5 * roundabout
}
