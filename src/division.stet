// Dividing by a number that the caller knows isn't zero. If it is, that's a bug, and panics.
import big { Division, Integer, Nat, NatDivision }

pub inline fn divide(n: Nat, divisor: Nat) -> NatDivision {
  n.div_rem(divisor) else divided_by_zero()
}

// Rounds down, so with a positive divisor, the remainder is from 0 up.
pub inline fn floor_divide(n: Integer, divisor: Integer) -> Division {
  n.div_rem_floor(divisor) else divided_by_zero()
}

fn divided_by_zero() -> never { panic("the divisor isn't 0") }
