// Checks that formulas which are each made from the one before take little time and memory.

import factorials { Formula, Problem, integer, residue_of_sum, sum }
import ./budget { check_within }

const usual_prime = 1_000_000_007
const length = 20_000
const most_bytes = 250_000_000

fn check_series(stride: Int, expected: Int) {
  check_within(most_bytes, "the series of ({stride}k + 1) / ({stride}k + {stride})", () => {
    var terms = List<Formula>(), term = integer(1)
    for k in 0..length {
      terms.push(term)
      term = term.times(integer(stride * k + 1)).over(integer(stride * k + stride))
    }

    sum(terms, 1_000_000).residue(usual_prime) == expected
      and residue_of_sum(terms, usual_prime, 1_000_000) == expected
  })
}

fn check_running_product() {
  check_within(most_bytes, "a running product that comes second", () => {
    var total = integer(1)
    for k in 1..=100_000 { total = integer(2 * k - 1).times(total) }
    total.remainder(usual_prime) == 153_768_594
  })
}

fn main() {
  check_series(2, 757_525_277)
  check_series(3, 525_103_940)
  check_running_product()
}
