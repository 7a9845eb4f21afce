// Why Berlekamp-Massey finds the fewest weights. None of this is compiled.
import ./fermat { is_prime, vanishes }
import ./series { Series, are_fewest_weights, is_blend, listed, rule_of }
import ./sums { congruent, reduced }

// What the algorithm knows before it reads the term at `position`.
pub spec data Progress {
  rule: List<Int>,
  position: Int,
  outgrown: List<Int>,
  outgrown_at: Int,
  inverse_error: Int,
}

// The rule is right so far, and none is shorter. The outgrown one was right until its own error.
pub spec fn Progress.is_right(self, terms: Series, prime: Int) -> Bool {
  opaque
  @rule.size > 0
    and @outgrown.size > 0
    and -1 <= @outgrown_at < @position
    and @rule.size + @outgrown.size == @outgrown_at + 3
    and congruent(@rule[0], 1, prime)
    and terms.follows_until(@rule, @position, prime)
    and terms.needs(@rule.size - 1, @position, prime)
    and terms.follows_until(@outgrown, @outgrown_at, prime)
    and (@outgrown_at == -1
      or congruent(terms.error(@outgrown, @outgrown_at) * @inverse_error, 1, prime))
}

pub proof fn Progress.starts(self, terms: Series, prime: Int) {
  require @rule.size == 1, @outgrown.size == 1, @rule[0] == reduced(1, prime)
  require @position == 0, @outgrown_at == -1
  claim @is_right(terms, prime)
}

// A term that the rule gives changes nothing.
pub proof fn Progress.goes_on(self, terms: Series, prime: Int) {
  require @is_right(terms, prime), vanishes(terms.error(@rule, @position), prime)
  claim Progress { ..self, position: @position + 1 }.is_right(terms, prime)
}

pub spec fn Progress.after_mending(self, mended: [Int], inverse_error: Int) -> Progress {
  if mended.size > @rule.size {
    Progress {
      rule: mended,
      position: @position + 1,
      outgrown: @rule,
      outgrown_at: @position,
      inverse_error,
    }
  } else {
    Progress { ..self, rule: mended, position: @position + 1 }
  }
}

// Mending cancels the error, and makes the rule longer only when every right one is.
pub proof fn Progress.mends(
  self,
  mended: [Int],
  error: Int,
  inverse_error: Int,
  factor: Int,
  terms: Series,
  prime: Int,
) {
  require is_prime(prime), @is_right(terms, prime)
  require error == reduced(terms.error(@rule, @position), prime), not vanishes(error, prime)
  require congruent(error * inverse_error, 1, prime)
  require factor == reduced(-reduced(error * @inverse_error, prime), prime)
  require is_blend(mended, @rule, factor, @outgrown, @position - @outgrown_at, prime)
  claim @after_mending(mended, inverse_error).is_right(terms, prime)

  gap = @position - @outgrown_at
  exact = terms.error(@rule, @position)
  prove every at in mended.size - 1..@position + 1 { vanishes(terms.error(mended, at), prime) } by {
    (ours, theirs) = (terms.error(@rule, at), terms.error(@outgrown, at - gap))
    terms.errors_blend(mended, @rule, factor, @outgrown, gap, at, prime)
    if at < @position {
      sums.congruent_sums(ours, 0, theirs, 0, factor, prime)
    } else {
      errors_cancel(ours, theirs, @inverse_error, factor, prime)
    }
  }

  prove congruent(mended[0], 1, prime)
  terms.error_needs_order(@rule, @position, prime)
  fermat.congruent_products(error, exact, inverse_error, inverse_error, prime)
}

proof fn errors_cancel(ours: Int, theirs: Int, inverse: Int, factor: Int, prime: Int) {
  require congruent(theirs * inverse, 1, prime)
  require factor == reduced(-reduced(reduced(ours, prime) * inverse, prime), prime)
  claim vanishes(ours + factor * theirs, prime)
}

pub proof fn Progress.ends(self, weights: [Int], terms: [Int], prime: Int) {
  require @is_right(listed(terms), prime), @position == terms.size, weights.size == @rule.size - 1
  require every i in 0..weights.size { weights[i] == reduced(-@rule[i + 1], prime) }
  claim are_fewest_weights(weights, terms, prime)

  unfold @is_right(listed(terms), prime)
  rule = rule_of(weights)
  prove every i in 1..rule.size { congruent(rule[i], @rule[i], prime) } by {
    sums.congruent_sums(0, 0, weights[i - 1], -@rule[i], -1, prime)
  }

  prove every at in rule.size - 1..terms.size {
    vanishes(listed(terms).error(rule, at), prime)
  } by {
    listed(terms).errors_blend(rule, @rule, 0, [], 0, at, prime)
  }
}
