// A field that a user supplies, with nothing but its arithmetic and how it prints.
import recurrent { Field, Ring, Sequence }

// It stands for ones + ws * w, where 1 + 1 is 0, and w * w is w + 1.
data Element { ones: Bool, ws: Bool }

const zero = Element { ones: false, ws: false }
const one = Element { ones: true, ws: false }
const w = Element { ones: false, ws: true }
const w_plus_one = Element { ones: true, ws: true }

Element is Shown {
  fn text(self) -> Text {
    if not @ws { "{Int(@ones)}" } else if @ones { "w + 1" } else { "w" }
  }
}

data FourElements {}

FourElements is Shown {
  fn text(self) -> Text { "four elements" }
}

FourElements is Ring {
  Element = Element

  fn from_int(self, n: Int) -> Element {
    if n % 2 == 0 { zero } else { one }
  }

  fn neg(self, a: Element) -> Element { a }

  fn add(self, a: Element, b: Element) -> Element {
    Element { ones: a.ones != b.ones, ws: a.ws != b.ws }
  }

  fn mul(self, a: Element, b: Element) -> Element {
    times_w = Element { ones: a.ws, ws: a.ones != a.ws }
    @add(if b.ones { a } else { zero }, if b.ws { times_w } else { zero })
  }

  fn weighted_sum(self, weights: [Element], terms: [Element]) -> Element {
    var total = zero
    for i, weight in weights { total = @add(total, @mul(weight, terms[terms.size - 1 - i])) }
    total
  }
}

FourElements is Field {
  // The cube of anything but zero is 1.
  fn inverse(self, a: Element) -> Element? {
    if a == zero { none } else { @mul(a, a) }
  }
}

fn powers_of_w() -> Sequence<FourElements> { Sequence.new(FourElements {}, [w], [one]) }

test "a sequence in a user's own field steps and jumps" {
  expect powers_of_w().terms(4) == [one, w, w_plus_one, one]
  expect powers_of_w().term(1_000_000_000_000_000_000) == w
}

test "a sequence in a user's own field is thinned and totaled" {
  expect powers_of_w().thin(3) == Sequence.constant(FourElements {}, one)
  expect "{powers_of_w().running_totals()}"
    == "weights [w + 1, w] and first terms [1, w + 1], over four elements"
}
