// The arithmetic that stepping and jumping need. Neither of them divides.

// A ring is a value, so that it can hold a modulus that's chosen as the program runs. Each of its
// numbers has one standard form, which is what its operations return, so `==` compares them.
pub trait Ring: Owned + Copy + Equal {
  type Element: Owned + Copy + Equal + Shown

  from_int(self, n: Int) -> Self.Element uses nothing
  add(self, a: Self.Element, b: Self.Element) -> Self.Element uses nothing
  neg(self, a: Self.Element) -> Self.Element uses nothing
  mul(self, a: Self.Element, b: Self.Element) -> Self.Element uses nothing

  // Multiplies the first weight by the last term, the second by the one before it, and so on, and
  // adds up the products. Nearly all of the package's time is spent here.
  weighted_sum(self, weights: [Self.Element], terms: [Self.Element]) -> Self.Element uses nothing
    require weights.size == terms.size
}

pub fn Ring.zero(self) -> Self.Element { @from_int(0) }

pub fn Ring.one(self) -> Self.Element { @from_int(1) }

pub fn Ring.sub(self, a: Self.Element, b: Self.Element) -> Self.Element { @add(a, @neg(b)) }
