// Changing a sequence after a long skip, which leaves it with short weights and long first terms.
import recurrent { Fraction }
import ./money { loan }
import ./plain { fibonacci }
import ./work { effort }

test "doubling after a long skip takes not much longer than the skip" {
  (sequence, count) = each((fibonacci(), 200_000), (loan(), 20_000))
  var later = copy sequence
  skipping = effort(() => { later = sequence.skip(count) })
  expect effort(() => { _ = later.scale(Fraction(2, 1)) }) <= 20 * skipping
}
