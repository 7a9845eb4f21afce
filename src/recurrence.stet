// A linear recurrence, which needn't be the shortest one for its terms, and the ways to reach them.
//
// A *shortcut* for a distance is a list of weights. Wherever a run of that many terms starts, its
// weighted sum is the term that distance further on. Read as polynomials, [1] is a shortcut for 0,
// multiplying two shortcuts adds their distances, and dividing by the recurrence's own polynomial
// leaves a remainder that goes just as far, with no more weights than the recurrence has.
import big { Nat }
import ./polynomials
import ./ring { Ring }

// After the first terms, each term is weights[0] times the one before it, plus weights[1] times the
// one before that, and so on. With no weights, every term is zero.
pub data Recurrence<R: Ring> { ring: R, weights: List<R.Element>, first_terms: List<R.Element> }
  where first_terms.size == weights.size

pub fn Recurrence.order(self) -> Size { @weights.size }

// Returns the first `count` terms, by stepping.
pub fn Recurrence.terms(self, count: Size) -> List<R.Element> {
  var terms = copy @first_terms.first_items(count)
  while terms.size < count {
    terms.push(@ring.weighted_sum(@weights, terms[terms.size - @order()..]))
  }

  terms
}

// Returns `count` terms, from the one at `start` on, by jumping.
pub fn Recurrence.terms_from(self, start: Nat, count: Size) -> List<R.Element> {
  // Going halfway twice avoids the last squaring, which has the largest numbers.
  halfway = @shortcut(start.shr(1))
  odd = Int(start.is_odd())
  run = @terms_after(halfway, odd + count + halfway.size)
  List.filled_by(count, at => @ring.weighted_sum(halfway, run[odd + at..odd + at + halfway.size]))
}

// Returns the terms at 0, step, 2 * step and so on, `count` in all.
pub fn Recurrence.spaced_terms(self, step: Int, count: Size) -> List<R.Element> {
  require step >= 1

  // Up to about here, it's quicker to step through all the terms between.
  stride = count.isqrt() + 1
  if step <= 2 * stride {
    terms = @terms(step * count)
    return List.filled_by(count, at => terms[step * at])
  }

  // Joining two shortcuts, or moving the recurrence along one, costs as much as reading `order`
  // terms by them. So it makes shortcuts for the steps within one stride, and moves once a stride.
  one_step = @shortcut(Nat.from_u64(u64(step)))
  var within_stride = List<List<R.Element>>(), whole_stride = @shortcut(Nat.zero())
  for _ in 0..stride {
    within_stride.push(whole_stride)
    whole_stride = @joined(whole_stride, one_step)
  }

  var moved = copy self
  List.filled_by(count, at => {
    if at > 0 and at % stride == 0 {
      moved.first_terms = moved.terms_after(whole_stride, @order())
    }

    shortcut = within_stride[at % stride]
    @ring.weighted_sum(shortcut, moved.terms(shortcut.size))
  })
}

// Returns a shortcut for the sum of two shortcuts' distances.
fn Recurrence.joined(self, a: [R.Element], b: [R.Element]) -> List<R.Element> {
  @shortened(polynomials.product(@ring, a, b))
}

fn Recurrence.shortcut(self, distance: Nat) -> List<R.Element> {
  var shortcut: List<R.Element> = [@ring.one()]
  for bit in reverse 0..distance.bit_length() {
    var doubled = polynomials.square(@ring, shortcut)
    if distance.has_bit(bit) { doubled.push(@ring.zero()) }  // This multiplies it by x.
    shortcut = @shortened(doubled)
  }

  shortcut
}

// Returns a shortcut for the same distance, with no more weights than the recurrence has.
fn Recurrence.shortened(self, take shortcut: List<R.Element>) -> List<R.Element> {
  if shortcut.size <= @order() { return shortcut }
  var columns = polynomials.divide(@ring, shortcut, @weights)
  columns.split_off(shortcut.size - @order())
}

// Returns `count` terms, from the one at the shortcut's distance on.
fn Recurrence.terms_after(self, shortcut: [R.Element], count: Size) -> List<R.Element> {
  early = @terms(count + shortcut.size)
  List.filled_by(count, at => @ring.weighted_sum(shortcut, early[at..at + shortcut.size]))
}
