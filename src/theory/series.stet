// Infinite sequences of whole numbers, for claims to describe. None of this is compiled.
part agreement, orders, prepending, rules, selections, shortest

import ./fermat { is_prime, vanishes }
import ./stepping { Model, Unlimited }
import ./sums { column, congruent, item, reduced }
import ./vectors { combined, dot, is_nonzero, scaled, solves, tensor, unit }

// What one of Sequence's operations is meant to give.
pub spec type Series =
  | stepped(Model)
  | constant(Int)
  | multiple(Model, Int)
  | sum(Model, Model)
  | difference(Model, Model)
  | product(Model, Model)
  | totals(Model)
  | selection(Model, Pace)

pub spec data Pace { step: Int, start: Int } where step >= 1, start >= 0

pub spec fn Series.term(self, position: Int) -> Int {
  match self {
    :stepped(a) => a.term(position)
    :constant(value) => value
    :multiple(a, factor) => a.term(position) * factor
    :sum(a, b) => a.term(position) + b.term(position)
    :difference(a, b) => a.term(position) - b.term(position)
    :product(a, b) => a.term(position) * b.term(position)
    :totals(a) => total(a, position)
    :selection(a, pace) => a.term(pace.start + position * pace.step)
  }
}

// The series follows a recurrence of this order, and may follow a shorter one.
pub spec fn Series.max_order(self) -> Int {
  claim result >= 0

  match self {
    :stepped(a) | :multiple(a, _) | :selection(a, _) => a.weights.size
    :constant(_) => 1
    :sum(a, b) | :difference(a, b) => a.weights.size + b.weights.size
    :product(a, b) => a.weights.size * b.weights.size
    :totals(a) => a.weights.size + 1
  }
}

// The sum of the terms from 0 to `last`, including it.
pub spec fn total(model: Model, last: Int) -> Int {
  decreases last + 1

  if last < 0 { 0 } else { total(model, last - 1) + model.term(last) }
}

// These terms, and then zeros.
pub spec fn listed(terms: [Int]) -> Series {
  opaque

  claim every i in 0..terms.size { result.term(i) == terms[i] }

  :stepped(Model { weights: terms.map(_ => 0), first_terms: terms, modulus: 0 })
}

// A term as the code works it out, with every number along the way reduced.
pub spec fn Series.reduced_term(self, at: Int, modulus: Int) -> Int {
  exact = match self {
    :multiple(a, factor) => reduced(a.term(at), modulus) * factor
    :sum(a, b) => reduced(a.term(at), modulus) + reduced(b.term(at), modulus)
    :difference(a, b) =>
      reduced(a.term(at), modulus) + reduced(-reduced(b.term(at), modulus), modulus)
    :product(a, b) => reduced(a.term(at), modulus) * reduced(b.term(at), modulus)
    else => @term(at)
  }

  reduced(exact, modulus)
}

pub proof fn Series.is_worked_out_termwise(self, terms: [Int], modulus: Int) {
  require every at in 0..terms.size { terms[at] == @reduced_term(at, modulus) }
  claim @begins_with(terms, modulus)

  prove every at in 0..terms.size { congruent(terms[at], @term(at), modulus) } by {
    if self is :multiple(a, factor) {
      sums.congruent_sums(0, 0, reduced(a.term(at), modulus), a.term(at), factor, modulus)
    }

    if self is :sum(a, b) | :difference(a, b) | :product(a, b) {
      sums.reducing_early(a.term(at), b.term(at), modulus)
    }
  }
}

pub proof fn total_goes_on(model: Model, at: Int, so_far: Int) {
  spec (term, modulus) = (model.term(at), model.modulus)

  require at >= 0, congruent(so_far, total(model, at - 1), modulus)

  claim congruent(reduced(so_far + reduced(term, modulus), modulus), total(model, at), modulus)

  sums.reduced_sum(so_far, term, modulus)
  sums.congruent_sums(so_far, total(model, at - 1), term, term, 1, modulus)
}
