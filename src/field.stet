// The kinds of number that a sequence can be made of.
import ./ring { Ring }

// A ring that can also divide, which it takes to find a shortest recurrence.
pub trait Field: Ring + Shown {
  // Returns 1 / a, or none if `a` is zero.
  inverse(self, a: Self.Element) -> Self.Element? uses nothing
}
