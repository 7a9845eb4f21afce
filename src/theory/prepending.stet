// What putting terms in front gives, and why a product can set them aside. None of this is
// compiled.
part of series

// Whether `longer` is `terms`, and then all of `model`.
pub spec fn is_prepended(longer: Model, terms: [Int], model: Model) -> Bool {
  Series.stepped(longer).begins_with(terms, model.modulus)
    and skipped(longer, terms.size).agrees(:stepped(model), model.modulus)
}

// Terms go in front of a recurrence's own, if its weights gain a zero for each.
pub proof fn padding_prepends(longer: Model, padded: Model, terms: [Int], model: Model) {
  require Series.stepped(padded).is_given_by(longer), longer.modulus == model.modulus
  require padded.modulus == model.modulus, padded.first_terms == terms + model.first_terms
  require every i in 0..padded.weights.size { padded.weights[i] == item(model.weights, i) }
  claim is_prepended(longer, terms, model)

  prime = model.modulus

  prove every at: Unlimited {
    at.value < 0 or skipped(longer, terms.size).matches(:stepped(model), at, prime)
  } by {
    model.moved_term(padded, terms.size, at.value)
  }
}

// A product is its early terms, and then the product of what's left of its two factors.
pub proof fn product_splits(
  whole: Model,
  early: [Int],
  late: Model,
  a: Model,
  late_a: Model,
  b: Model,
  late_b: Model,
) {
  spec (meant, prime) = (Series.product(a, b), whole.modulus)

  require is_prime(prime), late.modulus == prime, late_a.modulus == prime, late_b.modulus == prime
  require skipped(a, early.size).is_given_by(late_a), skipped(b, early.size).is_given_by(late_b)
  require Series.product(late_a, late_b).is_given_by(late), meant.begins_with(early, prime)
  require is_prepended(whole, early, late), is_shortest(whole)

  claim meant.is_given_by(whole)

  prove every at: Unlimited { at.value < 0 or meant.matches(:stepped(whole), at, prime) } by {
    n = at.value - early.size
    if n >= 0 {
      skipped(whole, early.size).agrees_at(:stepped(late), n, prime)
      Series.stepped(late).agrees_at(:product(late_a, late_b), n, prime)
      Series.stepped(late_a).agrees_at(skipped(a, early.size), n, prime)
      Series.stepped(late_b).agrees_at(skipped(b, early.size), n, prime)
      fermat.congruent_products(
        late_a.term(n),
        a.term(at.value),
        late_b.term(n),
        b.term(at.value),
        prime,
      )
    }
  }

  prove every at: Unlimited {
    at.value < 0 or Series.stepped(whole).matches(meant, at, prime)
  }

  meant.shares_rule_forever(:stepped(whole), meant.rule(prime), prime)
}
