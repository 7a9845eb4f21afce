// The arithmetic that stepping and jumping need. Neither of them divides.
import ./theory/ratio { Ratio, weighed, whole }
import ./theory/sums { column, congruent, reduced }

// A ring is a value, so that it can hold a modulus that's chosen as the program runs. Each of its
// numbers has one standard form, which is what its operations return, so `==` compares them.
pub trait Ring: Owned + Copy + Equal {
  type Element: Owned + Copy + Equal + Shown

  // For claims, an element stands for a whole number, and the ring is those modulo `modulus`. A
  // ring that isn't like that keeps these defaults, by which every claim is true and says nothing.
  spec value(self, _a: Self.Element) -> Int { 0 }
  spec modulus(self) -> Int { 1 }

  // In a ring of exact fractions, an element stands for a ratio instead.
  spec is_exact(self) -> Bool { false }
  spec ratio(self, _a: Self.Element) -> Ratio { whole(0) }

  // Elements that stand for the same number are equal.
  spec are_equal(self, a: Self.Element, b: Self.Element) -> Bool {
    claim result == (a == b)
    claim @modulus() == 1 or result == (@value(a) == @value(b))

    a == b
  }

  from_int(self, n: Int) -> Self.Element uses nothing
    claim @value(result) == reduced(n, @modulus())
    claim if @is_exact() { @ratio(result).is_worth(whole(n)) }

  add(self, a: Self.Element, b: Self.Element) -> Self.Element uses nothing
    claim @value(result) == reduced(@value(a) + @value(b), @modulus())
    claim if @is_exact() { @ratio(result).is_worth(@ratio(a).plus(@ratio(b))) }

  neg(self, a: Self.Element) -> Self.Element uses nothing
    claim @value(result) == reduced(-@value(a), @modulus())

  mul(self, a: Self.Element, b: Self.Element) -> Self.Element uses nothing
    claim @value(result) == reduced(@value(a) * @value(b), @modulus())
    claim if @is_exact() { @ratio(result).is_worth(@ratio(a).times(@ratio(b))) }

  // Multiplies the first weight by the last term, the second by the one before it, and so on, and
  // adds up the products. Nearly all of the package's time is spent here.
  weighted_sum(self, weights: [Self.Element], terms: [Self.Element]) -> Self.Element uses nothing
    require weights.size == terms.size
    claim @value(result) == reduced(
      column(values(self, weights), values(self, terms), terms.size - 1, terms.size),
      @modulus(),
    )
    claim if @is_exact() {
      @ratio(result).is_worth(weighed(ratios(self, weights), ratios(self, terms), terms.size))
    }
}

pub spec fn values<R: Ring>(ring: R, list: [R.Element]) -> [Int] {
  claim result.size == list.size
  claim every i in 0..list.size { result[i] == ring.value(list[i]) }

  list.map(element => ring.value(element))
}

pub spec fn ratios<R: Ring>(ring: R, list: [R.Element]) -> [Ratio] {
  claim result.size == list.size
  claim every i in 0..list.size { result[i] == ring.ratio(list[i]) }

  list.map(element => ring.ratio(element))
}

// Whether each number is in its standard form, such as a remainder that's below its prime.
pub spec fn are_standard<R: Ring>(ring: R, list: [R.Element]) -> Bool {
  every i in 0..list.size {
    ring.value(list[i]) == reduced(ring.value(list[i]), ring.modulus())
  }
}

pub proof fn standard_lists_are_equal<R: Ring>(ring: R, a: [R.Element], b: [R.Element]) {
  require ring.modulus() != 1, a.size == b.size, are_standard(ring, a), are_standard(ring, b)
  require every i in 0..a.size {
    congruent(values(ring, a)[i], values(ring, b)[i], ring.modulus())
  }

  claim a == b

  prove every i in 0..a.size { a[i] == b[i] } by { prove ring.are_equal(a[i], b[i]) }
}

// A caller's number may not be in its standard form, but whatever the ring adds up is.
pub inline fn standard_form<R: Ring>(ring: R, number: R.Element) -> R.Element {
  ring.add(number, ring.zero())
}

pub fn elements<R: Ring>(ring: R, wholes: [Int]) -> List<R.Element> {
  claim values(ring, result) == wholes.map(n => reduced(n, ring.modulus()))

  wholes.map(n => ring.from_int(n))
}

pub fn Ring.zero(self) -> Self.Element { @from_int(0) }

pub fn Ring.one(self) -> Self.Element { @from_int(1) }

pub fn Ring.sub(self, a: Self.Element, b: Self.Element) -> Self.Element {
  claim @value(result) == reduced(@value(a) - @value(b), @modulus())

  proof sums.reduced_sum(@value(a), -@value(b), @modulus())
  @add(a, @neg(b))
}
