import ./modulo { Modulo }
import ./fractions/fraction { Fraction }
import ./fractions/fractions { Fractions }

// Every list of `size` numbers below `prime` is the digits of one `code`.
fn digits(code: Int, prime: Int, size: Int) -> List<Int> {
  List.filled_by(size, place => code / prime.pow(place) % prime)
}

fn gives(weights: [Int], terms: [Int], prime: Int) -> Bool {
  for n in weights.size..terms.size {
    var sum = 0
    for i, weight in weights { sum += weight * terms[n - 1 - i] }
    if sum % prime != terms[n] { return false }
  }

  true
}

test "no fewer weights give any short list of terms" {
  (prime, longest) = each((2, 10), (3, 6), (5, 4))
  field = Modulo(u64(prime))
  for size in 0..=longest {
    for code in 0..prime.pow(size) {
      terms = digits(code, prime, size)
      weights = shortest_weights(field, terms.map(term => u64(term))).map(weight => Int(weight))
      expect gives(weights, terms, prime)
      if weights.is_empty() { continue }

      // Anything shorter still could be padded with zeros to this size.
      fewer = weights.size - 1
      for other in 0..prime.pow(fewer) {
        expect not gives(digits(other, prime, fewer), terms, prime)
      }
    }
  }
}

fn weights_for(terms: [Int]) -> Text {
  "{shortest_weights(Fractions {}, terms.map(term => Fraction.from_int(term)))}"
}

test weights_for {
  [0, 0, 0, 0]         => "[]"
  [5, 0, 0, 0]         => "[0]"
  [8, 4, 2, 1]         => "[1/2]"
  [0, 1, 1, 2, 3, 5]   => "[1, 1]"
  [7, 1, 2, 4, 8, 16]  => "[2, 0]"
  [0, 1, 4, 9, 16, 25] => "[3, -3, 1]"
}
