// The greatest common divisor of two long numbers, by the half-GCD algorithm. `Nat.gcd` takes time
// in step with the square of their length, and this takes about as long as 70 multiplications.
part of factors

// Halving was measured to overtake `Nat.gcd` at about this length, so it hands over to it there.
const min_halving_bits = 50_000

// Four single steps are a few passes over the numbers, but a round of halving is many long
// multiplications. So single steps go on while four of them take off more than one bit in this
// many.
const single_step_share = 500

// `nearby_gcd` reads twice its shortfall in leading bits, and `spare_bits` more. With this one they
// fit in an i128, so it finds all of its steps without any long arithmetic.
pub const word_shortfall = 56

// With this many more leading bits than the steps need, the rest can't undo their progress.
const spare_bits = 8

// Steps of Euclid's algorithm, which together turn (a, b) into (p a + q b, r a + s b). They can be
// undone, so even badly chosen ones keep the greatest common divisor.
type Steps { p: Integer, q: Integer, r: Integer, s: Integer }
  claim (@p.value() * @s.value() - @q.value() * @r.value()) is 1 | -1

data Pair { a: Integer, b: Integer }

spec fn Pair.gcd(self) -> Int { euclid(@a.magnitude.value(), @b.magnitude.value()) }

fn halving_gcd(a: Nat, b: Nat, min_bits: Size = min_halving_bits) -> Nat {
  claim if is_gcd_right() { result.value() == euclid(a.value(), b.value()) }

  if min(a.bit_length(), b.bit_length()) <= min_bits { return library_gcd(a, b) }
  var pair = Pair(copy a, copy b)
  while bits(pair.b) > min_bits {
    // Every step keeps the answer.
    invariant pair.gcd() == euclid(a.value(), b.value())

    // Single steps only take off much if some of their quotients are huge.
    before = pair.bits()
    pair = pair.stepped().stepped().stepped().stepped()
    if before - pair.bits() <= before / single_step_share { pair = pair.shortened(pair.bits() / 3) }
  }

  library_gcd(pair.a.magnitude, pair.b.magnitude)
}

// Returns the greatest common divisor if it's at most about `shortfall` bits shorter than the two
// numbers. For a small shortfall, that takes only a few passes over them.
pub fn nearby_gcd(a: Nat, b: Nat, shortfall: Size) -> Nat? {
  claim if result is some(found) { found.value() == euclid(a.value(), b.value()) }

  pair = Pair(copy a, copy b).shortened(shortfall)
  if pair.b.is_zero() { pair.a.magnitude } else { none }
}

fn Pair.new(take a: Nat, take b: Nat) -> Pair { Pair { a: a.to_integer(), b: b.to_integer() } }

// Takes steps until `b` is about `count` bits shorter than the pair is now, and then one more.
fn Pair.shortened(self, count: Int) -> Pair {
  claim result.gcd() == @gcd()

  @after(@steps_down_to(max(@bits() - count, 0))).stepped()
}

// Takes one step, if there are any left.
fn Pair.stepped(take self) -> Pair {
  claim result.gcd() == (old self).gcd()

  division = @a.div_rem_truncated(@b) else return self
  proof divisibility.steps_keep_euclid(@a.value(), @b.value(), 0, 1, 1, -division.quotient.value())
  Pair { a: take @b, b: division.remainder }
}

// Returns steps that leave `b` with about `target` bits, or fewer.
// allow(may-not-terminate): each call has about half as many bits to take off.
fn Pair.steps_down_to(self, target: Int) -> Steps {
  if bits(@b) <= target { return Steps.of_words(1, 0, 0, 1) }

  // The steps that take off some bits depend only on twice as many leading ones.
  excess = @bits() - target
  cut = max(target - excess - spare_bits, 0)
  (leading, goal) = (Pair { a: @a.shr(cut), b: @b.shr(cut) }, target - cut)
  if leading.bits() < 126 { return word_steps(word(leading.a), word(leading.b), goal) }

  first = leading.steps_down_to(goal + excess / 2)
  halfway = leading.after(first)
  if bits(halfway.b) <= goal { return first }
  middle = halfway.next_step()
  first.then(middle).then(halfway.after(middle).steps_down_to(goal))
}

// The same as `steps_down_to`, for numbers that fit in an i128.
fn word_steps(first: i128, second: i128, target: Int) -> Steps {
  limit = i128(1) << target
  var a = first, b = second
  var p: i128 = 1, q: i128 = 0, r: i128 = 0, s: i128 = 1
  while b >= limit or b <= -limit {
    // Each step only changes the sign of this, so together they can still be undone.
    invariant (p * s - q * r) is 1 | -1

    quotient = a / b
    (a, b) = (b, a - quotient * b)
    (p, q, r, s) = (r, s, p - quotient * r, q - quotient * s)
  }

  Steps.of_words(p, q, r, s)
}

// The step from (a, b) to b and the remainder of a / b.
fn Pair.next_step(self) -> Steps {
  division = @a.div_rem_truncated(@b) else panic("the steps stop once b is 0")
  one = Integer.from_int(1)
  Steps { p: Integer.from_int(0), q: one, r: one, s: division.quotient.neg() }
}

fn Pair.after(self, steps: Steps) -> Pair {
  claim result.gcd() == @gcd()

  proof divisibility.steps_keep_euclid(
    @a.value(),
    @b.value(),
    steps.p.value(),
    steps.q.value(),
    steps.r.value(),
    steps.s.value(),
  )
  Pair { a: steps.p.mul(@a).add(steps.q.mul(@b)), b: steps.r.mul(@a).add(steps.s.mul(@b)) }
}

fn Steps.then(self, later: Steps) -> Steps {
  Steps {
    p: later.p.mul(@p).add(later.q.mul(@r)),
    q: later.p.mul(@q).add(later.q.mul(@s)),
    r: later.r.mul(@p).add(later.s.mul(@r)),
    s: later.r.mul(@q).add(later.s.mul(@s)),
  }
}

fn Steps.of_words(p: i128, q: i128, r: i128, s: i128) -> Steps {
  proved require (p * s - q * r) is 1 | -1

  Steps {
    p: Integer.from_i128(p),
    q: Integer.from_i128(q),
    r: Integer.from_i128(r),
    s: Integer.from_i128(s),
  }
}

fn Pair.bits(self) -> Int { max(bits(@a), bits(@b)) }

fn bits(n: Integer) -> Int { n.magnitude.bit_length() }

fn word(n: Integer) -> i128 { n.to_i128() else panic("it has under 126 bits") }
