// Checks that calls whose answers are small need little memory, however large their formulas are.
// It's a script because only the built program is fast enough.

import factorials { binomial, factorial, integer, ratio, sum }
import ./budget { check_within }
import ./direct { fails_with, no_limit, plus, prime, range_product, residue, times }

const limits = budget.memory_only(256 << 20)

// The k numbers below n are factored one by one, since there are far more primes below them. This
// tries each call that goes through a formula's primes and doesn't return them.
fn check_long_runs(n: Int, k: Int) {
  check_within(limits, "the remainder of C({n}, {k})", () => {
    times(binomial(n, k).remainder(prime), range_product(0, k)) == range_product(n - k, n)
  })

  // Half of the numbers above are twice those below, which only a search of the primes shows.
  doubles = ratio([2 * n], [2 * (n - k)]).over(ratio([n], [n - k]))
  check_within(limits, "a run is divisible by its halves", () => doubles.is_whole())

  // This chance is near 1, so no estimate shows that its numerator has over 10 bits for each of k.
  chance = binomial(n - 10 * k, k).over(binomial(n, k))
  check_within(limits, "a ratio of such binomials is refused", () => {
    fails_with(:too_large(2 * k), () => chance.expand_fraction(2 * k))
  })

  check_within(limits, "so is adding 1 to it", () => {
    fails_with(:too_large(2 * k), () => sum([chance, integer(1)], 2 * k))
  })

  check_within(limits, "so is a sum that shares it", () => {
    fails_with(:too_large(2 * k), () => sum([chance, chance], 10).expand_fraction(2 * k))
  })

  check_within(limits, "so is the ratio under a limit in digits", () => {
    fails_with(:too_many_digits(k / 2), () => chance.expand_fraction_within_digits(k / 2))
  })
}

// 1 / 3^n + 2 / 3^n is 1 / 3^(n - 1), and 1 / n! + 1 / (n + 1)! is a fraction too.
fn check_tiny_sums(n: Int) {
  part = integer(3).pow(-n)
  thirds = sum([part, part.times(integer(2))], 10)
  check_within(limits, "a tiny sum isn't whole", () => {
    fails_with(:not_whole, () => thirds.expand(no_limit))
  })

  // 3^(n - 1) has over 1.58496250 bits for each of its factors.
  check_within(limits, "it's refused just short of its size", () => {
    max_bits = Int(i128(n - 1) * 158_496_250 / 100_000_000)
    fails_with(:too_large(max_bits), () => thirds.expand_fraction(max_bits))
  })

  // That's over 0.47712125 digits for each.
  check_within(limits, "and just short of its digits", () => {
    max_digits = Int(i128(n - 1) * 47_712_125 / 100_000_000)
    fails_with(:too_many_digits(max_digits), () => thirds.expand_fraction_within_digits(max_digits))
  })

  tail = sum([factorial(n).pow(-1), factorial(n + 1).pow(-1)], 100)
  check_within(limits, "nor is a tail of e whole", () => {
    fails_with(:not_whole, () => tail.expand(no_limit))
  })
}

// A sum's method depends on how many factors lead from each term to the next, which is up to twice
// `step` here.
fn check_steps(count: Int, step: Int) {
  for start in [0, 10.pow(18)] {
    apart = List.filled_by(count, k => factorial(start + step * k))
    check_within(limits, "factorials that are {step} apart, from {start}, are refused", () => {
      fails_with(:too_large(1000), () => sum(apart, 1000))
    })
  }

  var expected = 0
  for k in 1..=count { expected = plus(expected, direct.pow(k, step)) }
  powers = List.filled_by(count, k => integer(k + 1).pow(step))
  check_within(limits, "a sum of k^{step}", () => {
    residue(sum(powers, no_limit).expand(no_limit)) == expected
  })
}

fn main() {
  check_long_runs(10.pow(11), 20_000_000)
  check_tiny_sums(10.pow(10))
  for step in [1, 8, 30, 120, 500, 1000] { check_steps(100_000, step) }
}
