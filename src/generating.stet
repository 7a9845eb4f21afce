// Generating functions. Here a polynomial's coefficients are listed with the constant first.
import ./field { Field }
import ./polynomials
import ./recurrence { Recurrence }
import ./ring { Ring }

// Term n of its sequence is the coefficient of x^n in top / bottom.
pub data GeneratingFunction<F: Field> { top: List<F.Element>, bottom: List<F.Element> }

// The bottom of a generating function is zero, or the sequence to divide by is all zeros.
pub data DivisionByZero {}

DivisionByZero is Shown {
  fn text(self) -> Text {
    "can't divide by a polynomial or a sequence that's all zeros"
  }
}

// A quotient's first term that isn't zero would be at `position`, which is below 0.
pub data NegativePosition { position: Int }

NegativePosition is Shown {
  fn text(self) -> Text {
    "the quotient needs a term at the negative position {@position}, but sequences start at 0"
  }
}

// If the recurrence is the shortest for its terms, the top and the bottom have no common factor.
pub fn function_of<F: Field>(recurrence: Recurrence<F>) -> GeneratingFunction<F> {
  field = recurrence.ring
  var bottom: List<F.Element> = [field.one()]
  bottom.append(recurrence.weights.map(weight => field.neg(weight)))

  // The bottom times the terms is zero wherever the weights apply, so the first terms give the top.
  // They go first, as in stepping, since their denominators tend to grow.
  product = polynomials.product(field, recurrence.first_terms, bottom)
  GeneratingFunction {
    top: trimmed(field, product[..recurrence.order()]),
    bottom: trimmed(field, bottom),
  }
}

// Returns a recurrence whose terms are the coefficients of top / bottom. Only powers of x are
// canceled, so it needn't be the shortest.
pub fn expand<F: Field>(field: F, top: [F.Element], bottom: [F.Element]) -> Recurrence<F>
    fails DivisionByZero | NegativePosition {
  (dividend, divisor) = (trimmed(field, top), trimmed(field, bottom))
  power = lowest_power(field, divisor) else fail DivisionByZero {}
  top_power = lowest_power(field, dividend)
    else return Recurrence { ring: field, weights: [], first_terms: [] }

  if top_power < power { fail NegativePosition { position: top_power - power } }
  long_division(field, dividend[power..], divisor[power..])
}

// The same as `expand`, for a bottom whose constant isn't zero.
pub fn long_division<F: Field>(field: F, top: [F.Element], bottom: [F.Element]) -> Recurrence<F> {
  inverse = field.inverse(bottom[0]) else panic("the bottom's constant isn't zero")

  // Past the top's last coefficient, the bottom alone settles each term from the earlier ones.
  order = max(top.size, bottom.size - 1)
  var weights = bottom[1..].map(coefficient => field.neg(field.mul(coefficient, inverse)))
  weights.grow_to(order, field.zero())

  // Dividing from the highest power down takes the same steps, and the zeros fill its remainder.
  var dividend = top.map(coefficient => field.mul(coefficient, inverse))
  dividend.grow_to(2 * order, field.zero())
  columns = polynomials.divide(field, dividend, weights)
  Recurrence { ring: field, weights, first_terms: columns[..order] }
}

// The same polynomial, with each number in its standard form and no zeros at its end.
fn trimmed<F: Field>(field: F, polynomial: [F.Element]) -> List<F.Element> {
  zero = field.zero()
  var standard = polynomial.map(coefficient => field.add(coefficient, zero))
  last = standard.find_last_where(coefficient => coefficient != zero) else return []
  standard.truncate(last + 1)
  standard
}

// The position of the first coefficient that isn't zero. They have to be in their standard form.
fn lowest_power<F: Field>(field: F, polynomial: [F.Element]) -> Int? {
  zero = field.zero()
  polynomial.find_where(coefficient => coefficient != zero)
}
