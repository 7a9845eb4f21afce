import big { Nat }
import random

fn drawn(edit rng: random.Rng, bytes: Size) -> Nat {
  Nat.from_bytes(List.filled_by(bytes, _ => u8(rng.below(256))))
}

test "it agrees with Nat.gcd" (seed: u16, sizes: [u8; 3]) {
  var rng = random.new(seed)
  shared = drawn(edit rng, sizes[0] / 2 + 1)
  (a, b) = (drawn(edit rng, sizes[1]).mul(shared), drawn(edit rng, sizes[2]).mul(shared))
  expect gcd(a, b, plain_bits: each(0, 200)) == a.gcd(b)
  expect nearby_gcd(a, b, shortfall: 8 * Int(max(sizes[1], sizes[2])) + 8) == a.gcd(b)
}

// Euclid's algorithm is run backward, through runs of ones and quotients around powers of 2.
test "it copes with any quotients" (runs: List<(u8, u8, Bool)>) {
  var a = Nat.from_u64(91), b = Nat.zero()
  for (ones, power, is_below) in runs.first_items(12) {
    for _ in 0..ones { (a, b) = (a.add(b), a) }
    multiple = a.shl(Int(power) + 1).to_integer().sub(a.to_integer().mul_int(Int(is_below)))
    (a, b) = (multiple.magnitude.add(b), a)
  }

  expect gcd(a, b, plain_bits: 0) == Nat.from_u64(91)
    and gcd(b, a, plain_bits: 0) == Nat.from_u64(91)
}
