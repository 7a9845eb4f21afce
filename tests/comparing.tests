import recurrent { DifferentFields, Field, Fractions, Modulo, Sequence }
import ./examples { exact, fibonacci }
import ./plain { Recipe }

fn expect_plain_answer<F: Field>(field: F, a: Recipe, b: Recipe) {
  ours = a.terms(field, 30)
  theirs = b.terms(field, 30)
  var first: Int? = none
  for position in reverse 0..30 {
    if ours[position] != theirs[position] { first = position }
  }

  expect a.sequence(field).first_difference(b.sequence(field)) == first
  expect (a.sequence(field) == b.sequence(field)) == (first is none)
}

test "comparing agrees with a long look at the terms" (a: Recipe, b: Recipe) {
  expect_plain_answer(Fractions {}, a, b)
  expect_plain_answer(plain.any_modulo(), a, b)
}

// There are few of these, so many pairs are equal or agree for a long time.
test "every pair of short recurrences modulo 2 is compared rightly" {
  field = Modulo(2)
  var all = List<(Sequence<Modulo>, List<u64>)>()
  for code in 0..64 {
    bits = List.filled_by(6, place => u64((code >> place) & 1))
    all.push(
      (
        Sequence.new(field, bits[..3], bits[3..]),
        plain.stepped_terms(field, bits[..3], bits[3..], 30),
      )
    )
  }

  for (a, ours) in all {
    for (b, theirs) in all {
      if a.first_difference(b) is some(at) {
        expect ours[..at] == theirs[..at] and ours[at] != theirs[at] and a != b
      } else {
        expect ours == theirs and a == b
      }
    }
  }
}

test "different recurrences for one sequence are equal" {
  expect exact([2, 0, -1], [0, 1, 1]).first_difference(fibonacci()) is none
}

test "the regions of a circle double only until the sixth point" {
  regions = exact([5, -10, 10, -5, 1], [1, 2, 4, 8, 16])
  expect regions.first_difference(exact([2], [1])) == 5
}

test "a difference is found at the last position that the orders allow" {
  late = exact(List.filled(50, 0), List.filled(49, 0) + [1])
  expect late.first_difference(exact([], [])) == 49
  expect exact([], []).first_difference(late) == 49
}

test "sequences modulo different primes can't be compared" {
  a = Sequence.from_ints(Modulo(5), [1], [1])
  b = Sequence.from_ints(Modulo(7), [1], [1])
  expect a.first_difference(b) fails DifferentFields {
    left: "remainders modulo 5",
    right: "remainders modulo 7",
  }

  expect a != b
}

test "equal sequences are one key" {
  expect Set.of([fibonacci(), exact([2, 0, -1], [0, 1, 1]), exact([2], [1])]).size == 2
}
