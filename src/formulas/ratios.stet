// Writes a ratio of factorials as a product, and notes if it's plainly whole.

import ../valuation { factors_up_to }
import ./spans { Product, Span }

// Returns the product of the factorials of `above`, divided by the product of those of `below`.
pub fn product(above: [Int], below: [Int]) -> Product {
  proved require every n in above { n >= 0 }, every n in below { n >= 0 }
  claim every prime: Int {
    result.exponent(prime)
      == above.sum(n => factors_up_to(n, prime)) - below.sum(n => factors_up_to(n, prime))
  }

  var all = List<Span>()
  all.reserve_exact(above.size + below.size)
  for at, n in above {
    invariant every prime: Int {
      spans.exponent_in(all, prime) == above[..at].sum(each => factors_up_to(each, prime))
    }

    all.push(Span { after: 0, last: n, power: 1 })
  }

  spec numerator = all
  for at, n in below {
    invariant every prime: Int {
      spans.exponent_in(all, prime)
        == spans.exponent_in(numerator, prime) - below[..at].sum(each => factors_up_to(each, prime))
    }

    all.push(Span { after: 0, last: n, power: -1 })
  }

  Product.of_spans(all, is_multiple_of_multinomial(above, below))
}

// A ratio is one, and so is whole, if the numbers below add up to no more than one of those above.
fn is_multiple_of_multinomial(above: [Int], below: [Int]) -> Bool {
  proved require every n in above { n >= 0 }, every n in below { n >= 0 }
  claim if result {
    every prime: Int {
      below.sum(n => factors_up_to(n, prime)) <= above.sum(n => factors_up_to(n, prime))
    }
  }

  largest = above.max() else 0
  var left = largest
  for at, n in below {
    invariant every prime: Int {
      below[..at].sum(each => factors_up_to(each, prime)) + factors_up_to(left, prime)
        <= factors_up_to(largest, prime)
    }

    if n > left { return false }
    prove every prime: Int {
      factors_up_to(left - n, prime) + factors_up_to(n, prime) <= factors_up_to(left, prime)
    } by {
      valuation.binomials_are_whole(left - n, n, prime)
    }

    left -= n
  }

  true
}
