// The linear algebra that bounds the order of a combination. None of this is compiled.
import ./fermat { is_prime, vanishes }
import ./sums { item }

// The sum of a[i] * b[i], for each i below `count`.
pub spec fn dot(a: [Int], b: [Int], count: Int) -> Int {
  decreases count

  if count <= 0 { return 0 }
  dot(a, b, count - 1) + item(a, count - 1) * item(b, count - 1)
}

// The first `size` items of x * a + y * b.
pub spec fn combined(x: Int, a: [Int], y: Int, b: [Int], size: Int) -> [Int] {
  opaque

  claim result.size == max(size, 0)
  claim every i in 0..result.size { result[i] == x * item(a, i) + y * item(b, i) }

  range_list(0, size).map(i => x * item(a, i) + y * item(b, i))
}

pub spec fn scaled(factor: Int, a: [Int]) -> [Int] { combined(factor, a, 0, [], a.size) }

// Each of the first `count` items of `a` times each item of `b`.
pub spec fn tensor(a: [Int], b: [Int], count: Int) -> [Int] {
  decreases count
  claim result.size == max(count, 0) * b.size

  if count <= 0 { return [] }
  tensor(a, b, count - 1) + scaled(item(a, count - 1), b)
}

pub proof fn dot_commutes(a: [Int], b: [Int], count: Int) {
  decreases count
  claim dot(a, b, count) == dot(b, a, count)

  if count > 0 { dot_commutes(a, b, count - 1) }
}

pub proof fn dot_of_combined(
  x: Int,
  a: [Int],
  y: Int,
  b: [Int],
  size: Int,
  other: [Int],
  count: Int,
) {
  require count <= size
  decreases count
  claim dot(combined(x, a, y, b, size), other, count)
    == x * dot(a, other, count) + y * dot(b, other, count)

  if count > 0 { dot_of_combined(x, a, y, b, size, other, count - 1) }
}

pub proof fn dot_of_scaled(factor: Int, a: [Int], other: [Int]) {
  claim dot(scaled(factor, a), other, a.size) == factor * dot(a, other, a.size)
  claim dot(other, scaled(factor, a), a.size) == factor * dot(other, a, a.size)

  dot_of_combined(factor, a, 0, [], a.size, other, a.size)
  dot_commutes(scaled(factor, a), other, a.size)
}

proof fn dot_of_same_items(a: [Int], b: [Int], c: [Int], d: [Int], count: Int) {
  require every i in 0..count { item(a, i) == item(c, i) and item(b, i) == item(d, i) }
  decreases count
  claim dot(a, b, count) == dot(c, d, count)

  if count > 0 { dot_of_same_items(a, b, c, d, count - 1) }
}

pub proof fn dot_of_joined(a: [Int], b: [Int], c: [Int], d: [Int], count: Int) {
  require a.size == c.size, count >= 0
  decreases count
  claim dot(a + b, c + d, a.size + count) == dot(a, c, a.size) + dot(b, d, count)

  if count > 0 { dot_of_joined(a, b, c, d, count - 1) }
}

pub proof fn dot_of_tensors(a: [Int], b: [Int], c: [Int], d: [Int], count: Int) {
  require b.size == d.size, count >= 0
  decreases count
  claim dot(tensor(a, b, count), tensor(c, d, count), count * b.size)
    == dot(a, c, count) * dot(b, d, b.size)

  if count > 0 {
    i = count - 1
    (left, right) = (scaled(item(a, i), b), scaled(item(c, i), d))
    dot_of_tensors(a, b, c, d, i)
    dot_of_joined(tensor(a, b, i), left, tensor(c, d, i), right, b.size)
    dot_of_scaled(item(a, i), b, right)
    dot_of_scaled(item(c, i), d, b)
    prove dot(left, right, b.size) == item(a, i) * item(c, i) * dot(b, d, b.size)
  }
}

proof fn dot_vanishes(a: [Int], b: [Int], count: Int) {
  require every i in 0..count { item(b, i) == 0 }
  decreases count
  claim dot(a, b, count) == 0

  if count > 0 { dot_vanishes(a, b, count - 1) }
}

pub spec fn is_nonzero(a: [Int], prime: Int) -> Bool {
  any i in 0..a.size { not vanishes(a[i], prime) }
}

pub spec fn solves(values: [Int], equations: [List<Int>], prime: Int) -> Bool {
  every i in 0..equations.size { vanishes(dot(equations[i], values, values.size), prime) }
}

// Equations that each add up to zero have a solution that isn't all zeros, if they have more
// unknowns than there are equations. This is Gaussian elimination, from the last unknown back.
pub spec fn solution(equations: [List<Int>], unknowns: Int, prime: Int) -> [Int] {
  opaque

  require is_prime(prime), equations.size < unknowns
  decreases unknowns
  claim result.size == unknowns and is_nonzero(result, prime) and solves(result, equations, prime)

  last = unknowns - 1
  at = equations.find_where(equation => not vanishes(item(equation, last), prime)) else {
    proof last_unknown_is_free(equations, last, prime)
    return unit(last)
  }

  rest = solution(eliminated(equations, at, last), last, prime)
  proof solution_extends(equations, at, rest, prime)
  extended(equations[at], rest)
}

// That many zeros, and then a 1.
pub spec fn unit(zeros: Int) -> [Int] {
  opaque

  require zeros >= 0
  claim result.size == zeros + 1 and result[zeros] == 1 and every i in 0..zeros { result[i] == 0 }

  range_list(0, zeros).map(_ => 0) + [1]
}

pub proof fn dot_of_unit(a: [Int], zeros: Int) {
  require zeros >= 0
  claim dot(a, unit(zeros), zeros + 1) == item(a, zeros)

  dot_vanishes(a, unit(zeros), zeros)
}

proof fn last_unknown_is_free(equations: [List<Int>], last: Int, prime: Int) {
  require is_prime(prime), last >= 0
  require every i in 0..equations.size { vanishes(item(equations[i], last), prime) }
  claim is_nonzero(unit(last), prime) and solves(unit(last), equations, prime)

  prove every i in 0..equations.size {
    vanishes(dot(equations[i], unit(last), last + 1), prime)
  } by {
    dot_of_unit(equations[i], last)
  }
}

// Cancels the last unknown of an equation, by a multiple of the pivot.
spec fn canceled(equation: [Int], pivot: [Int], last: Int) -> List<Int> {
  combined(item(pivot, last), equation, -item(equation, last), pivot, last)
}

// The equations other than the one at `at`, without their last unknown.
spec fn eliminated(equations: [List<Int>], at: Int, last: Int) -> [List<Int>] {
  opaque

  require 0 <= at < equations.size
  claim result.size == equations.size - 1
  claim every i in 0..result.size {
    result[i] == canceled(equations[if i < at { i } else { i + 1 }], equations[at], last)
  }

  range_list(0, equations.size - 1)
    .map(i => canceled(equations[if i < at { i } else { i + 1 }], equations[at], last))
}

// Adds the value of the last unknown that solves the pivot, scaling the rest so as not to divide.
spec fn extended(pivot: [Int], rest: [Int]) -> [Int] {
  scaled(item(pivot, rest.size), rest) + [-dot(pivot, rest, rest.size)]
}

proof fn dot_of_extended(equation: [Int], pivot: [Int], rest: [Int]) {
  claim dot(equation, extended(pivot, rest), rest.size + 1)
    == dot(canceled(equation, pivot, rest.size), rest, rest.size)
  claim dot(pivot, extended(pivot, rest), rest.size + 1) == 0

  last = rest.size
  lead = item(pivot, last)
  dot_of_same_items(equation, extended(pivot, rest), equation, scaled(lead, rest), last)
  dot_of_same_items(pivot, extended(pivot, rest), pivot, scaled(lead, rest), last)
  dot_of_scaled(lead, rest, equation)
  dot_of_scaled(lead, rest, pivot)
  dot_of_combined(lead, equation, -item(equation, last), pivot, last, rest, last)
}

proof fn solution_extends(equations: [List<Int>], at: Int, rest: [Int], prime: Int) {
  require is_prime(prime),
    0 <= at < equations.size,
    not vanishes(item(equations[at], rest.size), prime)
  require is_nonzero(rest, prime), solves(rest, eliminated(equations, at, rest.size), prime)
  claim is_nonzero(extended(equations[at], rest), prime)
  claim solves(extended(equations[at], rest), equations, prime)

  pivot = equations[at]
  whole = extended(pivot, rest)
  prove every i in 0..rest.size { vanishes(rest[i], prime) or not vanishes(whole[i], prime) } by {
    fermat.factor_vanishes(item(pivot, rest.size), rest[i], prime)
  }

  prove every i in 0..equations.size { vanishes(dot(equations[i], whole, whole.size), prime) } by {
    dot_of_extended(equations[i], pivot, rest)
    if i != at {
      prove vanishes(
        dot(eliminated(equations, at, rest.size)[if i < at { i } else { i - 1 }], rest, rest.size),
        prime,
      )
    }
  }
}
