// What a convolution is, and why multiplying generating functions gives it. None of this is
// compiled.
import ./cutoff { Cutoff }
import ./fermat { is_prime, vanishes }
import ./lowest_terms { is_generating_function }
import ./quotients { are_equal_forever, gives_top_at, has_quotient, is_quotient, is_zero, through }
import ./stepping { Model, Unlimited }
import ./sums { column, congruent, is_product }

// The first `count` parts of a(0) b(at) + a(1) b(at - 1) + ... + a(at) b(0).
pub spec fn convolved(a: Model, b: Model, at: Int, count: Int) -> Int {
  decreases count

  if count <= 0 { return 0 }
  convolved(a, b, at, count - 1) + a.term(count - 1) * b.term(at - (count - 1))
}

// Whether `c` is the convolution of `a` and `b`, forever.
pub spec fn is_convolution(c: Model, a: Model, b: Model) -> Bool {
  a.modulus == c.modulus and every at: Unlimited { at.value < 0 or is_convolved_at(c, a, b, at) }
}

pub spec fn is_convolved_at(c: Model, a: Model, b: Model, at: Unlimited) -> Bool {
  congruent(c.term(at.value), convolved(a, b, at.value, at.value + 1), c.modulus)
}

pub spec fn is_all_zeros(model: Model) -> Bool {
  every at: Unlimited { at.value < 0 or is_zero_at(model, at) }
}

pub spec fn is_zero_at(model: Model, at: Unlimited) -> Bool {
  vanishes(model.term(at.value), model.modulus)
}

// A sequence and its generating function.
pub spec data Described { model: Model, top: List<Int>, bottom: List<Int> }

pub spec fn Described.is_right(self, prime: Int) -> Bool {
  is_prime(prime) and @model.modulus == prime and is_generating_function(@top, @bottom, @model)
}

proof fn convolving_is_column(cut: Cutoff, a: Model, b: Model, at: Int, count: Int) {
  require count - 1 <= at < cut.size
  decreases count
  claim congruent(
    convolved(a, b, at, count),
    column(cut.terms(a), cut.terms(b), at, count),
    cut.modulus,
  )

  if count > 0 {
    i = count - 1
    (x, y) = (cut.terms(a), cut.terms(b))
    convolving_is_column(cut, a, b, at, i)
    fermat.congruent_products(a.term(i), x[i], b.term(at - i), y[at - i], cut.modulus)
    sums.congruent_sums(
      convolved(a, b, at, i),
      column(x, y, at, i),
      a.term(i) * b.term(at - i),
      x[i] * y[at - i],
      1,
      cut.modulus,
    )
  }
}

proof fn convolving_is_multiplying(cut: Cutoff, c: Model, a: Model, b: Model, at: Int) {
  require 0 <= at < cut.size, cut.modulus == c.modulus
  claim is_convolved_at(c, a, b, Unlimited { value: at })
    == (cut.terms(c)[at] == cut.times(cut.terms(a), cut.terms(b))[at])

  convolving_is_column(cut, a, b, at, at + 1)
  cutoff.coefficient_is_column(cut.terms(a), cut.terms(b), at)
}

proof fn convolution_is_cut(cut: Cutoff, c: Model, a: Model, b: Model) {
  require is_convolution(c, a, b), cut.modulus == c.modulus
  claim cut.terms(c) == cut.times(cut.terms(a), cut.terms(b))

  prove every i in 0..cut.size { cut.terms(c)[i] == cut.times(cut.terms(a), cut.terms(b))[i] } by {
    convolving_is_multiplying(cut, c, a, b, i)
  }
}

// The product of two bottoms can be canceled, since each can.
proof fn bottoms_cancel(cut: Cutoff, a: Described, b: Described, x: [Int], y: [Int]) {
  spec both = cut.times(a.bottom, b.bottom)

  require a.is_right(cut.modulus), b.is_right(cut.modulus), cut.of(x) == x, cut.of(y) == y
  require cut.times(both, x) == cut.times(both, y)

  claim x == y

  cut.associates(a.bottom, b.bottom, x)
  cut.cancels(a.bottom, cut.times(b.bottom, x), cut.times(b.bottom, y))
  cut.cancels(b.bottom, x, y)
}

pub proof fn product_is_convolution(
  c: Model,
  a: Described,
  b: Described,
  top: [Int],
  bottom: [Int],
) {
  spec prime = c.modulus

  require a.is_right(prime), b.is_right(prime), is_quotient(c, top, bottom)
  require is_product(top, a.top, b.top, prime), is_product(bottom, a.bottom, b.bottom, prime)

  claim is_convolution(c, a.model, b.model)

  prove every at: Unlimited { at.value < 0 or is_convolved_at(c, a.model, b.model, at) } by {
    cut = through(at, prime)
    (x, y, z) = (cut.terms(a.model), cut.terms(b.model), cut.terms(c))
    quotients.quotient_is_cut(cut, a.model, a.top, a.bottom)
    quotients.quotient_is_cut(cut, b.model, b.top, b.bottom)
    quotients.quotient_is_cut(cut, c, top, bottom)
    cut.has_product(top, a.top, b.top)
    cut.has_product(bottom, a.bottom, b.bottom)
    cut.cuts_early(bottom, z)
    cut.cuts_early(a.top, b.top)
    cut.cuts_early(b.top, cut.of(a.top))
    cut.regroups(a.bottom, x, b.bottom, y)
    bottoms_cancel(cut, a, b, z, cut.times(x, y))
    convolving_is_multiplying(cut, c, a.model, b.model, at.value)
  }
}

// Whether top / bottom is the generating function of `a` over that of `b`.
pub spec fn is_crossed(top: [Int], bottom: [Int], a: Described, b: Described) -> Bool {
  prime = a.model.modulus
  a.is_right(prime)
    and b.is_right(prime)
    and is_product(top, a.top, b.bottom, prime)
    and is_product(bottom, a.bottom, b.top, prime)
}

// That top and that bottom are the two sequences, each times the product of their bottoms.
proof fn crossing_is_cut(cut: Cutoff, top: [Int], bottom: [Int], a: Described, b: Described) {
  spec both = cut.times(a.bottom, b.bottom)

  require is_crossed(top, bottom, a, b), cut.modulus == a.model.modulus

  claim cut.of(top) == cut.times(both, cut.terms(a.model))
  claim cut.of(bottom) == cut.times(both, cut.terms(b.model))

  quotients.quotient_is_cut(cut, a.model, a.top, a.bottom)

  // The divisor's own top is also its bottom times its terms.
  quotients.quotient_is_cut(cut, b.model, b.top, b.bottom)
  cut.has_product(top, a.top, b.bottom)
  cut.has_product(bottom, a.bottom, b.top)
  cut.cuts_early(a.top, b.bottom)
  cut.cuts_early(b.top, a.bottom)
  cut.associates(b.bottom, a.bottom, cut.terms(a.model))
  cut.commutes(a.bottom, b.bottom)
}

proof fn undoing_is_cut(
  cut: Cutoff,
  c: Model,
  top: [Int],
  bottom: [Int],
  a: Described,
  b: Described,
) {
  require is_crossed(top, bottom, a, b), cut.modulus == a.model.modulus
  claim (cut.times(bottom, cut.terms(c)) == cut.of(top))
    == (cut.terms(a.model) == cut.times(cut.terms(c), cut.terms(b.model)))

  (x, y, z) = (cut.terms(a.model), cut.terms(b.model), cut.terms(c))
  crossing_is_cut(cut, top, bottom, a, b)
  cut.cuts_early(bottom, z)
  cut.associates(cut.times(a.bottom, b.bottom), y, z)
  cut.commutes(y, z)
  if cut.times(bottom, z) == cut.of(top) { bottoms_cancel(cut, a, b, x, cut.times(z, y)) }
}

// A sequence is top / bottom just when its convolution with `b` is `a`.
proof fn undoing_is_dividing(top: [Int], bottom: [Int], a: Described, b: Described) {
  spec prime = a.model.modulus

  require is_crossed(top, bottom, a, b)

  claim every c: Model {
    is_convolution(a.model, c, b.model) == (c.modulus == prime and is_quotient(c, top, bottom))
  }

  prove every c: Model {
    is_convolution(a.model, c, b.model) == (c.modulus == prime and is_quotient(c, top, bottom))
  } by {
    if is_convolution(a.model, c, b.model) {
      prove every at: Unlimited { at.value < 0 or gives_top_at(c, top, bottom, at) } by {
        convolution_is_cut(through(at, prime), a.model, c, b.model)
        undoing_is_cut(through(at, prime), c, top, bottom, a, b)
        quotients.cut_gives_top(c, top, bottom, at)
      }
    }

    if c.modulus == prime and is_quotient(c, top, bottom) {
      prove every at: Unlimited { at.value < 0 or is_convolved_at(a.model, c, b.model, at) } by {
        quotients.quotient_is_cut(through(at, prime), c, top, bottom)

        // Canceling the two bottoms leaves the convolution.
        undoing_is_cut(through(at, prime), c, top, bottom, a, b)
        convolving_is_multiplying(through(at, prime), a.model, c, b.model, at.value)
      }
    }
  }
}

proof fn bottom_is_zero_as_divisor_is(top: [Int], bottom: [Int], a: Described, b: Described) {
  spec prime = a.model.modulus

  require is_crossed(top, bottom, a, b)

  claim is_zero(bottom, prime) == is_all_zeros(b.model)

  if is_zero(bottom, prime) {
    prove every at: Unlimited { at.value < 0 or is_zero_at(b.model, at) } by {
      cut = through(at, prime)
      both = cut.times(a.bottom, b.bottom)
      crossing_is_cut(cut, top, bottom, a, b)
      cut.times_zero(both)
      bottoms_cancel(cut, a, b, cut.terms(b.model), cut.of([]))
    }
  }

  if is_all_zeros(b.model) {
    cut = Cutoff { size: bottom.size, modulus: prime }
    both = cut.times(a.bottom, b.bottom)
    crossing_is_cut(cut, top, bottom, a, b)
    prove every i in 0..cut.size { cut.terms(b.model)[i] == cut.of([])[i] }

    cut.cuts_early([], both)
  }
}

// Whether `answer` is the one sequence whose convolution with `b` is `a`.
pub spec fn is_only_answer(answer: Model, a: Model, b: Model) -> Bool {
  is_convolution(a, answer, b) and every other: Model {
    if is_convolution(a, other, b) { are_equal_forever(other, answer) }
  }
}

pub spec fn has_answer(a: Model, b: Model) -> Bool {
  any answer: Model { is_convolution(a, answer, b) }
}

// What undoing a convolution needs to know, in the words that dividing is claimed in.
pub proof fn crossing_undoes(top: [Int], bottom: [Int], a: Described, b: Described) {
  spec prime = a.model.modulus

  require is_crossed(top, bottom, a, b)

  claim is_zero(bottom, prime) == is_all_zeros(b.model)
  claim if has_answer(a.model, b.model) { has_quotient(top, bottom, prime) }
  claim every c: Model {
    if c.modulus == prime and is_quotient(c, top, bottom) and not is_zero(bottom, prime) {
      is_only_answer(c, a.model, b.model)
    }
  }

  bottom_is_zero_as_divisor_is(top, bottom, a, b)
  undoing_is_dividing(top, bottom, a, b)
  prove every c: Model {
    if c.modulus == prime and is_quotient(c, top, bottom) and not is_zero(bottom, prime) {
      is_only_answer(c, a.model, b.model)
    }
  } by {
    prove every other: Model {
      if is_convolution(a.model, other, b.model) { are_equal_forever(other, c) }
    } by {
      quotients.quotient_is_unique(other, c, top, bottom)
    }
  }
}
