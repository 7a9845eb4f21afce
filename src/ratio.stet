// Fractions as the claims define them, by the school rules and with no canceling. None of this is
// compiled.

pub spec data Ratio { top: Int, bottom: Int } where bottom > 0

pub spec fn whole(n: Int) -> Ratio { Ratio { top: n, bottom: 1 } }

// Whether the two have the same value.
pub spec fn Ratio.is_worth(self, other: Ratio) -> Bool {
  @top * other.bottom == other.top * @bottom
}

pub spec fn Ratio.plus(self, other: Ratio) -> Ratio {
  Ratio { top: @top * other.bottom + other.top * @bottom, bottom: @bottom * other.bottom }
}

pub spec fn Ratio.times(self, other: Ratio) -> Ratio {
  Ratio { top: @top * other.top, bottom: @bottom * other.bottom }
}

pub spec fn Ratio.negated(self) -> Ratio { Ratio { top: -@top, bottom: @bottom } }

// The first weight times the last term, plus the second times the one before, and so on.
pub spec fn weighed(weights: [Ratio], terms: [Ratio], count: Int) -> Ratio {
  require count <= weights.size, count <= terms.size
  decreases count

  if count <= 0 { return whole(0) }
  weighed(weights, terms, count - 1).plus(weights[count - 1].times(terms[terms.size - count]))
}

pub proof fn worth_is_transitive(a: Ratio, b: Ratio, c: Ratio) {
  require a.is_worth(b), b.is_worth(c)
  claim a.is_worth(c)

  prove a.top * c.bottom * b.bottom == c.top * a.bottom * b.bottom
}

pub proof fn sums_are_worth_alike(a: Ratio, b: Ratio, c: Ratio, d: Ratio) {
  require a.is_worth(b), c.is_worth(d)
  claim a.plus(c).is_worth(b.plus(d))
}

pub proof fn products_are_worth_alike(a: Ratio, b: Ratio, c: Ratio, d: Ratio) {
  require a.is_worth(b), c.is_worth(d)
  claim a.times(c).is_worth(b.times(d))
}
