// Checks that calls whose answers are small need little memory, however large their formulas are.
// It's a script because only the built program is fast enough.

import factorials { Problem, binomial, factorial, integer, ratio, sum }
import tasks
import ./direct {
  check, has_too_many_digits, is_too_large, no_limit, plus, prime, range_product, residue, times,
}

const most_bytes = 256 << 20

// Work that's under a limit stays on one core, so it's then run again on all of them.
fn check_in_little_memory(name: Str, is_right: fn() -> Bool fails Problem) {
  limits = tasks.Limits { memory: most_bytes }
  check(name, tasks.isolated(limits, () => is_right()) and is_right())
}

fn is_not_whole<T>(work: fn() -> T fails Problem) -> Bool {
  _ = work() catch :not_whole { return true }
  false
}

// The k numbers below n are factored one by one, since there are far more primes below them. This
// tries each call that goes through a formula's primes and doesn't return them.
fn check_long_runs(n: Int, k: Int) {
  check_in_little_memory("the remainder of C({n}, {k})", () => {
    times(binomial(n, k).remainder(prime), range_product(0, k)) == range_product(n - k, n)
  })

  // Half of the numbers above are twice those below, which only a search of the primes shows.
  doubles = ratio([2 * n], [2 * (n - k)]).over(ratio([n], [n - k]))
  check_in_little_memory("a run is divisible by its halves", () => doubles.is_whole())

  // This chance is near 1, so no estimate shows that its numerator has over 10 bits for each of k.
  chance = binomial(n - 10 * k, k).over(binomial(n, k))
  check_in_little_memory("a ratio of such binomials is refused", () => {
    is_too_large(() => chance.expand_fraction(2 * k))
  })

  check_in_little_memory("so is adding 1 to it", () => {
    is_too_large(() => sum([chance, integer(1)], 2 * k))
  })

  check_in_little_memory("so is a sum that shares it", () => {
    is_too_large(() => sum([chance, chance], 10).expand_fraction(2 * k))
  })

  check_in_little_memory("so is the ratio under a limit in digits", () => {
    has_too_many_digits(() => chance.expand_fraction_within_digits(k / 2))
  })
}

// 1 / 3^n + 2 / 3^n is 1 / 3^(n - 1), and 1 / n! + 1 / (n + 1)! is a fraction too.
fn check_tiny_sums(n: Int) {
  part = integer(3).pow(-n)
  thirds = sum([part, part.times(integer(2))], 10)
  check_in_little_memory(
    "a tiny sum isn't whole",
    () => is_not_whole(() => thirds.expand(no_limit)),
  )

  // 3^(n - 1) has over 1.58496250 bits for each of its factors.
  check_in_little_memory("it's refused just short of its size", () => {
    is_too_large(() => thirds.expand_fraction(Int(i128(n - 1) * 158_496_250 / 100_000_000)))
  })

  // That's over 0.47712125 digits for each.
  check_in_little_memory("and just short of its digits", () => {
    limit = Int(i128(n - 1) * 47_712_125 / 100_000_000)
    has_too_many_digits(() => thirds.expand_fraction_within_digits(limit))
  })

  tail = sum([factorial(n).pow(-1), factorial(n + 1).pow(-1)], 100)
  check_in_little_memory(
    "nor is a tail of e whole",
    () => is_not_whole(() => tail.expand(no_limit)),
  )
}

// A sum's method depends on how many factors lead from each term to the next, which is up to twice
// `step` here.
fn check_steps(count: Int, step: Int) {
  for start in [0, 10.pow(18)] {
    apart = List.filled_by(count, k => factorial(start + step * k))
    check_in_little_memory("factorials that are {step} apart, from {start}, are refused", () => {
      is_too_large(() => sum(apart, 1000))
    })
  }

  var expected = 0
  for k in 1..=count { expected = plus(expected, direct.pow(k, step)) }
  powers = List.filled_by(count, k => integer(k + 1).pow(step))
  check_in_little_memory("a sum of k^{step}", () => {
    residue(sum(powers, no_limit).expand(no_limit)) == expected
  })
}

fn main() {
  check_long_runs(10.pow(11), 20_000_000)
  check_tiny_sums(10.pow(10))
  for step in [1, 8, 30, 120, 500, 1000] { check_steps(100_000, step) }
}
