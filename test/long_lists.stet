// Checks that adding a long list, or refusing to, takes only a few times the list's own memory.

import factorials { binomial, integer, sum }
import ./budget { check_within }
import ./direct { is_too_large }

const gigabyte = 1_000_000_000

fn check_squares(first: Int, count: Int, modulus: Int, expected: Int) {
  check_within(gigabyte, "{count} squares modulo {modulus}", () => {
    terms = List.filled_by(count, k => integer((first + k).pow(2) % modulus))
    sum(terms, 64).expand(64).to_int() == expected
  })
}

fn main() {
  check_squares(1, 1_000_000, 250_000_013, 124_182_006_599_032)
  check_squares(0, 4_000_000, 1_000_000_007, 1_993_513_014_678_303)
  check_within(gigabyte, "four million binomials are refused", () => {
    is_too_large(() => sum(List.filled_by(4_000_000, k => binomial(10.pow(9), k)), 100))
  })
}
