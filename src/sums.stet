// The words that the claims about arithmetic are written in, and lemmas about them. Their numbers
// are exact and have no limit. None of this is compiled.

// The remainder of `n`, from 0 up. A modulus of 0 leaves it as it is.
pub spec fn reduced(n: Int, modulus: Int) -> Int {
  if modulus <= 0 { n } else { n.floor_mod(modulus) }
}

pub spec fn congruent(a: Int, b: Int, modulus: Int) -> Bool {
  reduced(a, modulus) == reduced(b, modulus)
}

// Reads a list as if it had zeros on both sides.
pub spec fn item(list: [Int], at: Int) -> Int {
  if 0 <= at < list.size { list[at] } else { 0 }
}

// The sum of a[i] * b[at - i], for each i below `count`.
pub spec fn column(a: [Int], b: [Int], at: Int, count: Int) -> Int {
  decreases count

  if count <= 0 { return 0 }
  column(a, b, at, count - 1) + item(a, count - 1) * item(b, at - (count - 1))
}

pub proof fn reduced_by_multiple(a: Int, b: Int, multiple: Int, modulus: Int) {
  require modulus > 0, a == b + multiple * modulus
  claim congruent(a, b, modulus)
}
