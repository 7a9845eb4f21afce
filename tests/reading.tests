// Reading terms that have long denominators.
import recurrent { Fraction }
import ./money { growing, loan }
import ./work { effort }

test "reading terms after a long skip is about as quick as jumping to them" {
  sequence = each(growing(1000, Fraction(101, 100)), loan())
  later = sequence.skip(20_000)
  var jumped = List<Fraction>(), listed = List<Fraction>()
  jumping = effort(() => { jumped = List.filled_by(10, n => sequence.term(20_000 + n)) })
  listing = effort(() => { listed = later.terms(10) })
  expect listed == jumped and later.term(1) == jumped[1]
  expect listing <= jumping
  expect effort(() => { _ = later.term(1) }) <= jumping
}

test "listing the sum of two accounts is about as quick as listing both" {
  (a, b) = (growing(1, Fraction(101, 100)), growing(1, Fraction(21, 20)))
  sum = a.add(b)
  both = effort(() => { _ = (a.terms(2000), b.terms(2000)) })
  expect "{sum.terms(3)}" == "[2, 103/50, 10613/5000]"
  expect effort(() => { _ = sum.terms(2000) }) <= 5 * both
}
