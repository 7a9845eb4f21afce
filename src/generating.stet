// Generating functions. Here a polynomial's coefficients are listed with the constant first.
import ../field { Field }
import ./polynomials
import ./recurrence { Recurrence }
import ./ring { Ring, are_standard, standard_form, values }
import ./theory/cutoff { starts_at }
import ./theory/fermat { is_prime, vanishes }
import ./theory/lowest_terms { is_generating_function }
import ./theory/quotients { has_quotient, is_quotient, is_trimmed, is_zero }

// Term n of its sequence is the coefficient of x^n in top / bottom.
pub data GeneratingFunction<F: Field> { top: List<F.Element>, bottom: List<F.Element> }

// The bottom of a generating function is zero, or the sequence to divide by is all zeros.
pub data DivisionByZero {}

DivisionByZero is Shown {
  fn text(self) -> Text {
    "can't divide by a polynomial or a sequence that's all zeros"
  }
}

// A quotient's first term that isn't zero would be at `position`, which is below 0.
pub data NegativePosition { position: Int }

NegativePosition is Shown {
  fn text(self) -> Text {
    "the quotient needs a term at the negative position {@position}, but sequences start at 0"
  }
}

// If the recurrence is the shortest for its terms, the top and the bottom have no common factor.
pub fn function_of<F: Field>(recurrence: Recurrence<F>) -> GeneratingFunction<F> {
  claim are_standard(recurrence.ring, result.top) and are_standard(recurrence.ring, result.bottom)
  claim if is_prime(recurrence.ring.modulus()) {
    result.top.size <= recurrence.order()
      and result.bottom.size <= recurrence.order() + 1
      and is_generating_function(
        values(recurrence.ring, result.top),
        values(recurrence.ring, result.bottom),
        recurrence.model(),
      )
  }

  field = recurrence.ring
  var rule: List<F.Element> = [field.one()]
  rule.append(recurrence.weights.map(weight => field.neg(weight)))

  // The rule times the terms is zero wherever the weights apply, so the first terms give the top.
  // They go first, as in stepping, since their denominators tend to grow.
  product = polynomials.product(field, recurrence.first_terms, rule)
  (top, bottom) = (trimmed(field, product[..recurrence.order()]), trimmed(field, rule))
  proof if is_prime(field.modulus()) {
    lowest_terms.trimming_gives_function(
      recurrence.model(),
      values(field, rule),
      values(field, product[..recurrence.order()]),
      values(field, top),
      values(field, bottom),
    )
  }

  GeneratingFunction { top, bottom }
}

// Returns a recurrence whose terms are the coefficients of top / bottom. Only powers of x are
// canceled, so it needn't be the shortest.
pub fn expand<F: Field>(field: F, top: [F.Element], bottom: [F.Element]) -> Recurrence<F>
    fails DivisionByZero | NegativePosition {
  spec prime = field.modulus()
  spec given_top = values(field, top)
  spec given_bottom = values(field, bottom)

  claim if is_prime(prime) { (fails DivisionByZero(_)) == is_zero(given_bottom, prime) }
  claim if is_prime(prime) and fails NegativePosition(_) {
    not has_quotient(given_top, given_bottom, prime)
  }

  claim if succeeds { result.ring == field }
  claim if succeeds and is_prime(prime) { is_quotient(result.model(), given_top, given_bottom) }

  power = lowest_power(field, bottom) else fail DivisionByZero {}
  top_power = lowest_power(field, top) else {
    all_zeros = Recurrence { ring: field, weights: [], first_terms: [] }
    proof if is_prime(prime) {
      quotients.zeros_are_quotient(all_zeros.model(), given_top, given_bottom)
    }

    return all_zeros
  }

  if top_power < power {
    proof if is_prime(prime) {
      quotients.early_top_has_no_quotient(given_top, given_bottom, top_power, power, prime)
    }

    fail NegativePosition { position: top_power - power }
  }

  (dividend, divisor) = (trimmed(field, top[power..]), trimmed(field, bottom[power..]))
  recurrence = long_division(field, dividend, divisor)
  proof if is_prime(prime) {
    (short_top, short_bottom) = (values(field, dividend), values(field, divisor))
    quotients.power_cancels(given_top, values(field, top[power..]), short_top, power, prime)
    quotients.power_cancels(
      given_bottom,
      values(field, bottom[power..]),
      short_bottom,
      power,
      prime,
    )
    quotients.quotient_of_multiples(
      recurrence.model(),
      given_top,
      given_bottom,
      short_top,
      short_bottom,
      1,
      power,
    )
  }

  recurrence
}

// The same as `expand`, for a bottom whose constant isn't zero.
pub fn long_division<F: Field>(field: F, top: [F.Element], bottom: [F.Element]) -> Recurrence<F> {
  require bottom.size > 0
  claim result.ring == field
  claim if is_prime(field.modulus()) {
    is_quotient(result.model(), values(field, top), values(field, bottom))
  }

  inverse = field.inverse(bottom[0]) else panic("the bottom's constant isn't zero")

  // Past the top's last coefficient, the bottom alone settles each term from the earlier ones.
  order = max(top.size, bottom.size - 1)
  var weights = bottom[1..].map(coefficient => field.neg(field.mul(coefficient, inverse)))
  weights.grow_to(order, field.zero())

  // Dividing from the highest power down takes the same steps, and the zeros fill its remainder.
  var dividend = top.map(coefficient => field.mul(coefficient, inverse))
  dividend.grow_to(2 * order, field.zero())
  columns = polynomials.divide(field, dividend, weights)
  recurrence = Recurrence { ring: field, weights, first_terms: columns[..order] }
  proof if is_prime(field.modulus()) {
    (model, padded) = (recurrence.model(), values(field, dividend))
    quotients.division_gives_quotient(model, values(field, columns), padded)
    quotients.constant_divides_out(
      model,
      padded[..order],
      values(field, top),
      values(field, bottom),
      field.value(inverse),
    )
  }

  recurrence
}

// The same polynomial, with each number in its standard form and no zeros at its end.
fn trimmed<F: Field>(field: F, polynomial: [F.Element]) -> List<F.Element> {
  claim are_standard(field, result)
  claim if is_prime(field.modulus()) {
    is_trimmed(values(field, result), values(field, polynomial), field.modulus())
  }

  last =
    polynomial.find_last_where(coefficient => not is_zero_in(field, coefficient)) else return []
  polynomial[..=last].map(coefficient => standard_form(field, coefficient))
}

// The position of the first coefficient that isn't zero.
fn lowest_power<F: Field>(field: F, polynomial: [F.Element]) -> Int? {
  spec prime = field.modulus()
  spec given = values(field, polynomial)

  claim if is_prime(prime) {
    if result is some(power) { starts_at(given, power, prime) } else { is_zero(given, prime) }
  }

  polynomial.find_where(coefficient => not is_zero_in(field, coefficient))
}

// A multiple of the prime is zero too.
fn is_zero_in<F: Field>(field: F, number: F.Element) -> Bool {
  claim if is_prime(field.modulus()) { result == vanishes(field.value(number), field.modulus()) }

  zero = field.zero()
  if number == zero { return true }
  standard = standard_form(field, number)
  proof if is_prime(field.modulus()) {
    fermat.one_remains(field.modulus())
    prove field.are_equal(standard, zero) == (field.value(standard) == 0)
  }

  standard == zero
}
