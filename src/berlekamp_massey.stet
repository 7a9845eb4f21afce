// Finds the shortest recurrence that gives some terms.
import ../field { Field }
import ./ring { are_standard, values }
import ./theory/fermat { is_prime }
import ./theory/fewest_weights { Progress }
import ./theory/series { are_fewest_weights, is_blend, listed }
import ./theory/sums { congruent, item }

// The rule that was in use just before the order last grew, and where it went wrong.
type Outgrown<F: Field> { rule: List<F.Element>, position: Int, inverse_error: F.Element }

// Returns the fewest weights that give all of `terms` from as many first terms. If the terms begin
// a sequence whose order is at most half their number, the weights give all of that sequence.
pub fn shortest_weights<F: Field>(field: F, terms: [F.Element]) -> List<F.Element> {
  spec prime = field.modulus()

  claim are_standard(field, result)
  claim if is_prime(prime) {
    are_fewest_weights(values(field, result), values(field, terms), prime)
  }

  spec given = listed(values(field, terms))

  // The rule is 1 and then the negated weights, so its weighted sum is zero where it's right.
  var rule: List<F.Element> = [field.one()]
  var outgrown = Outgrown<F> { rule, position: -1, inverse_error: field.one() }
  proof progress(field, rule, 0, outgrown).starts(given, prime)
  for position in 0..terms.size {
    invariant not is_prime(prime)
      or progress(field, rule, position, outgrown).is_right(given, prime)

    spec before = progress(field, rule, position, outgrown)
    run = terms[position + 1 - rule.size..position + 1]
    error = field.weighted_sum(rule, run)
    proof {
      given.column_is_error(before.rule, values(field, run), position, rule.size)
    }

    inverse_error = field.inverse(error) else {
      proof if is_prime(prime) { before.goes_on(given, prime) }
      continue
    }

    // The outgrown rule was right up to its own error. So a multiple of it, moved along to this
    // position, cancels this error and spoils nothing before it.
    factor = field.neg(field.mul(error, outgrown.inverse_error))
    mended = blend(field, rule, factor, outgrown.rule, position - outgrown.position)
    proof if is_prime(prime) {
      before.mends(
        values(field, mended),
        field.value(error),
        field.value(inverse_error),
        field.value(factor),
        given,
        prime,
      )
    }

    if mended.size > rule.size { outgrown = Outgrown { rule, position, inverse_error } }
    rule = mended
  }

  weights = rule[1..].map(coefficient => field.neg(coefficient))
  proof if is_prime(prime) {
    progress(field, rule, terms.size, outgrown)
      .ends(values(field, weights), values(field, terms), prime)
  }

  weights
}

// Returns `rule`, plus `factor` times `other` moved along by `gap`.
fn blend<F: Field>(
  field: F,
  rule: [F.Element],
  factor: F.Element,
  other: [F.Element],
  gap: Size,
) -> List<F.Element> {
  claim is_blend(
    values(field, result),
    values(field, rule),
    field.value(factor),
    values(field, other),
    gap,
    field.modulus(),
  )

  spec (ours, theirs) = (values(field, rule), values(field, other))
  var blended = copy rule
  blended.grow_to(gap + other.size, field.zero())
  for i, coefficient in other {
    invariant every at in gap + i..blended.size { field.value(blended[at]) == item(ours, at) }
    invariant every at in 0..gap + i {
      congruent(
        field.value(blended[at]),
        item(ours, at) + field.value(factor) * item(theirs, at - gap),
        field.modulus(),
      )
    }

    proof sums.reduced_sum(item(ours, gap + i), field.value(factor) * theirs[i], field.modulus())
    blended[gap + i] = field.add(blended[gap + i], field.mul(factor, coefficient))
  }

  blended
}

spec fn progress<F: Field>(
  field: F,
  rule: [F.Element],
  position: Int,
  outgrown: Outgrown<F>,
) -> Progress {
  Progress {
    rule: values(field, rule),
    position,
    outgrown: values(field, outgrown.rule),
    outgrown_at: outgrown.position,
    inverse_error: field.value(outgrown.inverse_error),
  }
}
