// The kinds of number that a sequence can be made of.
import big { Nat }
import ./recurrence { Recurrence }
import ./ring { Ring }

// A ring that can also divide, which it takes to find a shortest recurrence.
pub trait Field: Ring + Shown {
  // Returns 1 / a, or none if `a` is zero.
  inverse(self, a: Self.Element) -> Self.Element? uses nothing

  // Returns `count` terms, from the one at `start` on. A field may know a quicker way.
  jump(self, recurrence: Recurrence<Self>, start: Nat, count: Size) -> List<Self.Element> {
    recurrence.terms_from(start, count)
  }
}
