// Checks that adding a long list, or refusing to, takes only a few times the list's own memory.

import factorials { binomial, integer, sum }
import random
import ./budget { check_within }
import ./direct { fails_with }

const gigabyte = budget.timed(1_000_000_000)

fn check_squares(first: Int, count: Int, modulus: Int, expected: Int) {
  check_within(gigabyte, "{count} squares modulo {modulus}", () => {
    terms = List.filled_by(count, k => integer((first + k).pow(2) % modulus))
    sum(terms, 64).expand(64).to_int() == expected
  })
}

// An integer or a binomial takes about 100 bytes. This is for the list and its sum together.
const most_bytes_per_term = 400

// The way of adding depends on how large the numbers are beside the count of terms.
fn check_drawn_list(seed: Int, size_per_term: Int) {
  var rng = random.new(seed)
  count = 100_000 + rng.below(50_000)
  numbers = List.filled_by(count, _ => (1 - 2 * rng.below(2)) * rng.below(size_per_term * count))
  limits = budget.timed(most_bytes_per_term * count)
  check_within(limits, "drawn integers, up to {size_per_term} times their count", () => {
    sum(numbers.map(n => integer(n)), 64).expand(64).to_int() == numbers.sum()
  })

  check_within(limits, "binomials of that size are refused", () => {
    fails_with(
      :too_large(100),
      () => sum(List.filled_by(count, k => binomial(size_per_term * count, k)), 100),
    )
  })
}

fn main() {
  for bits in 0..=10 { check_drawn_list(bits, 1 << bits) }
  check_squares(1, 1_000_000, 250_000_013, 124_182_006_599_032)
  check_squares(0, 4_000_000, 1_000_000_007, 1_993_513_014_678_303)
  check_within(gigabyte, "four million binomials are refused", () => {
    fails_with(
      :too_large(100),
      () => sum(List.filled_by(4_000_000, k => binomial(10.pow(9), k)), 100),
    )
  })
}
