import big { Integer }

fn wholes(numbers: [Int]) -> List<Integer> { numbers.map(n => Integer.from_int(n)) }

test "only a bottom that the old one divides is used" {
  // Every second term of x / (1 - x - x^2) is x / (1 - 3x + x^2).
  (top, bottom) = (wholes([0, 1]), wholes([1, -1, -1]))
  expect thinned_top(top, bottom, wholes([1, -3, 1]), 2) == wholes([0, 1])
  expect thinned_top(top, bottom, wholes([1, -3, 2]), 2) is none
  expect thinned_top(top, bottom, wholes([1, -3]), 2) is none
  expect thinned_top(top, bottom, wholes([1]), 2) is none

  // Every second term of 2 / (2 - x) is 4 / (4 - x). Rounding 5 / 2 down would take 5 - x for that.
  expect thinned_top(wholes([2]), wholes([2, -1]), wholes([4, -1]), 2) == wholes([4])
  expect thinned_top(wholes([2]), wholes([2, -1]), wholes([5, -1]), 2) is none
}
