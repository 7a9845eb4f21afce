// Recurrences that are too long for a Recipe, where a wrong bound on an order would show.
import big { Nat }
import random
import recurrent { BigModulo, Field, Fractions, Modulo, Ring, Sequence }
import ./examples { cycle }
import ./plain { expect_shortest }

type Order = Int where 0 <= it <= 24

// A recurrence of random numbers, whose weights end with `delay` more that are zero.
data Drawn { seed: u16, order: Order, delay: Order }

fn Drawn.size(self) -> Size { @order + @delay }

fn Drawn.numbers<F: Field>(self, field: F) -> (List<F.Element>, List<F.Element>) {
  var rng = random.new(@seed)
  weights =
    List.filled_by(@size(), i => field.from_int(if i < @order { rng.below(7) - 3 } else { 0 }))
  (weights, List.filled_by(@size(), _ => field.from_int(rng.below(7) - 3)))
}

fn Drawn.sequence<F: Field>(self, field: F) -> Sequence<F> {
  (weights, first_terms) = @numbers(field)
  Sequence.new(field, weights, first_terms)
}

fn Drawn.terms<F: Field>(self, field: F, count: Size) -> List<F.Element> {
  (weights, first_terms) = @numbers(field)
  plain.stepped_terms(field, weights, first_terms, count)
}

test "long recurrences are added, subtracted and totaled" (a: Drawn, b: Drawn) {
  field = plain.any_modulo()
  count = 2 * (a.size() + b.size()) + 6
  (left, right) = (a.sequence(field), b.sequence(field))
  (ours, theirs) = (a.terms(field, count), b.terms(field, count))
  expect_shortest(left, ours)
  expect_shortest(left.add(right), List.filled_by(count, n => field.add(ours[n], theirs[n])))
  expect_shortest(left.sub(right), List.filled_by(count, n => field.sub(ours[n], theirs[n])))

  var totals = copy ours
  for n in 1..count { totals[n] = field.add(totals[n - 1], ours[n]) }
  expect_shortest(left.running_totals(), totals)
}

test "long recurrences are skipped and thinned" (drawn: Drawn, start: Order, gap: Order) {
  field = plain.any_modulo()
  (count, step) = (2 * drawn.size() + 4, gap + 1)
  terms = drawn.terms(field, start + step * count)
  sequence = drawn.sequence(field)
  expect_shortest(sequence.skip(start), terms[start..start + count])
  expect_shortest(sequence.thin(step, start), List.filled_by(count, n => terms[start + n * step]))
}

test "long recurrences of fractions give what stepping does" {
  field = Fractions {}
  a = Drawn { seed: 1, order: 21, delay: each(0, 9) }
  b = Drawn { seed: 2, order: 3, delay: 0 }
  (left, right) = (a.sequence(field), b.sequence(field))
  (ours, theirs) = (a.terms(field, 400), b.terms(field, 400))
  expect left.add(right).terms(400) == List.filled_by(400, n => ours[n].add(theirs[n]))
  expect left.mul(right).terms(400) == List.filled_by(400, n => ours[n].mul(theirs[n]))
  expect left.thin(3, start: 7).terms(100) == List.filled_by(100, n => ours[7 + 3 * n])
  totals = left.running_totals().terms(400)
  expect every n in 1..400 { totals[n].sub(totals[n - 1]) == ours[n] }
}

fn expect_long_building<F: Field>(field: F, a: Drawn, b: Drawn) {
  count = 2 * (a.size() + b.size()) + 6
  (left, right) = (a.sequence(field), b.sequence(field))
  (ours, theirs) = (a.terms(field, count), b.terms(field, count))
  expect left.convolve(right).terms(count) == plain.convolve(field, ours, theirs, count)
  expect right.prepend(ours[..a.size()]).terms(a.size() + count) == ours[..a.size()] + theirs

  // A first term of 1 means that there's always an answer.
  one: List<F.Element> = [field.one()]
  answer = left.deconvolve(right.prepend(one))
  expect plain.convolve(field, answer.terms(count), one + theirs, count) == ours

  (weights, first_terms) = a.numbers(field)
  terms = Sequence.with_input(weights, first_terms, right).terms(count)
  weighted_sums = plain.convolve(field, weights, terms, count)
  expect terms[..a.size()] == first_terms
  for n in max(a.size(), 1)..count {
    expect terms[n] == field.add(weighted_sums[n - 1], theirs[n])
  }
}

test "long recurrences are convolved, divided, given inputs and put after others" (
  a: Drawn,
  b: Drawn,
) {
  expect_long_building(plain.any_modulo(), a, b)
}

test "long recurrences of fractions are convolved, divided, given inputs and put after others" {
  a = Drawn { seed: 1, order: 21, delay: each(0, 9) }
  expect_long_building(Fractions {}, a, Drawn { seed: 2, order: 17, delay: each(0, 5) })
}

fn expect_sum_of_cycles<F: Field>(field: F) {
  sum = cycle(field, 29).add(cycle(field, 31))
  expect sum.order() == 59
  for n, term in sum.terms(900) {
    expect term == field.from_int(Int(n % 29 == 0) + Int(n % 31 == 0))
  }

  expect sum.term(899) == field.from_int(2)
  expect sum.sub(cycle(field, 31)) == cycle(field, 29)
}

test "cycles of 29 and 31 add up to a recurrence of order 59" {
  expect_sum_of_cycles(Fractions {})
  expect_sum_of_cycles(Modulo(1_000_000_007))
  expect_sum_of_cycles(BigModulo(Nat.from_u64(1_000_000_007)))
}

fn expect_zeros_skipped<F: Field>(field: F, delay: Size) {
  late = Sequence.from_ints(field, [2] + List.filled(delay, 0), List.filled(delay, 9) + [1])
  for count in 0..delay + 3 { expect late.skip(count).order() == 1 + max(delay - count, 0) }
  expect late.skip(delay).first_difference(Sequence.from_ints(field, [2], [1])) is none
}

test "skipping drops a zero weight for each early term, however many there are" {
  delay = each(6, 70)
  expect_zeros_skipped(Fractions {}, delay)
  expect_zeros_skipped(Modulo(1_000_000_007), delay)
  expect_zeros_skipped(BigModulo(Nat.from_u64(1_000_000_007)), delay)
}
