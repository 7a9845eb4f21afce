// Slow, obvious versions of what the package does, written from SPEC.md. All that they share with
// it is adding, multiplying and inverting single numbers, which have their own tests.
import recurrent { Field, Modulo, Sequence }

// Small numbers often cancel, which is when a recurrence gets shorter.
pub type Small = Int where -3 <= it <= 3
pub type Divisor = Int where 1 <= it <= 3
pub data Ratio { top: Small, bottom: Divisor }

// A recurrence to generate, which can be made in any field.
pub data Column { weight: Ratio, first_term: Ratio }
pub data Recipe { columns: List<Column> } where columns.size <= 4

// Where the bottom is a multiple of the field's prime, this is just the top.
pub fn Ratio.number<F: Field>(self, field: F) -> F.Element {
  field.mul(field.from_int(@top), field.inverse(field.from_int(@bottom)) else field.from_int(1))
}

pub fn Recipe.sequence<F: Field>(self, field: F) -> Sequence<F> {
  weights = @columns.map(column => column.weight.number(field))
  Sequence.new(field, weights, @columns.map(column => column.first_term.number(field)))
}

pub fn Recipe.terms<F: Field>(self, field: F, count: Size) -> List<F.Element> {
  weights = @columns.map(column => column.weight.number(field))
  stepped_terms(field, weights, @columns.map(column => column.first_term.number(field)), count)
}

pub fn stepped_terms<F: Field>(
  field: F,
  weights: [F.Element],
  first_terms: [F.Element],
  count: Size,
) -> List<F.Element> {
  var terms = List<F.Element>()
  for n in 0..count {
    if n < first_terms.size {
      terms.push(first_terms[n])
      continue
    }

    var sum = field.from_int(0)
    for i, weight in weights { sum = field.add(sum, field.mul(weight, terms[n - 1 - i])) }
    terms.push(sum)
  }

  terms
}

// Coefficients with the constant first. Many are zero, so that powers of x come up at both ends.
pub data Polynomial { coefficients: List<Ratio?> } where coefficients.size <= 6

pub fn Polynomial.numbers<F: Field>(self, field: F) -> List<F.Element> {
  @coefficients.map(ratio => (ratio else Ratio { top: 0, bottom: 1 }).number(field))
}

// The first `count` terms of the convolution of two lists, which go on with zeros.
pub fn convolve<F: Field>(
  field: F,
  a: [F.Element],
  b: [F.Element],
  count: Size,
) -> List<F.Element> {
  var terms = List.filled(count, field.from_int(0))
  for i, ours in a.first_items(count) {
    for j, theirs in b.first_items(count - i) {
      terms[i + j] = field.add(terms[i + j], field.mul(ours, theirs))
    }
  }

  terms
}

// The position of the first number that isn't zero.
pub fn start<F: Field>(field: F, numbers: [F.Element]) -> Int? {
  numbers.find_where(number => number != field.from_int(0))
}

// By Kronecker's theorem, the least order is the rank of the matrix whose row i starts at term i.
// The terms have to number at least twice that order.
pub fn least_order<F: Field>(field: F, terms: [F.Element]) -> Int {
  size = terms.size / 2
  var rows = List.filled_by(size, i => copy terms[i..i + size]), rank = 0
  for column in 0..size {
    pivot = rows.swap_remove(rows.find_where(row => row[column] != field.from_int(0)) else continue)
    inverse = field.inverse(pivot[column]) else panic("the pivot isn't zero")
    for edit row in rows {
      factor = field.mul(row[column], inverse)
      for i in column..size { row[i] = field.sub(row[i], field.mul(factor, pivot[i])) }
    }

    rank += 1
  }

  rank
}

// Expects a sequence to have these terms, by the shortest recurrence that they allow.
pub fn expect_shortest<F: Field>(sequence: Sequence<F>, terms: [F.Element]) {
  expect sequence.terms(terms.size) == terms
  expect sequence.order() == least_order(sequence.field(), terms)
}

pub fn any_modulo() -> Modulo {
  Modulo(each(2, 3, 1_000_000_007, 18_446_744_073_709_551_557))
}
