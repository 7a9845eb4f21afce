// Finds the shortest recurrence that gives some terms.
import ./field { Field }

// The rule that was in use just before the order last grew, and where it went wrong.
type Outgrown<F: Field> { rule: List<F.Element>, position: Int, inverse_error: F.Element }

// Returns the fewest weights that give all of `terms` from as many first terms. If the terms begin
// a sequence whose order is at most half their number, the weights give all of that sequence.
pub fn shortest_weights<F: Field>(field: F, terms: [F.Element]) -> List<F.Element> {
  // The rule is 1 and then the negated weights, so its weighted sum is zero where it's right.
  var rule: List<F.Element> = [field.one()]
  var outgrown = Outgrown<F> { rule, position: -1, inverse_error: field.one() }
  for position in 0..terms.size {
    error = field.weighted_sum(rule, terms[position + 1 - rule.size..position + 1])
    inverse_error = field.inverse(error) else continue

    // The outgrown rule was right up to its own error. So a multiple of it, moved along to this
    // position, cancels this error and spoils nothing before it.
    gap = position - outgrown.position
    factor = field.neg(field.mul(error, outgrown.inverse_error))
    var mended = copy rule
    mended.grow_to(gap + outgrown.rule.size, field.zero())
    for i, coefficient in outgrown.rule {
      mended[gap + i] = field.add(mended[gap + i], field.mul(factor, coefficient))
    }

    if mended.size > rule.size { outgrown = Outgrown { rule, position, inverse_error } }
    rule = mended
  }

  rule[1..].map(coefficient => field.neg(coefficient))
}
