// Checks that calls whose answers are small need little memory, however large their formulas are.
// It's a script because only the built program is fast enough.

import factorials { Problem, binomial, integer, ratio, sum }
import tasks
import ./direct { check, prime, range_product, times }

const most_bytes = 256 << 20

// Work that's under a limit stays on one core, so it's then run again on all of them.
fn check_in_little_memory(name: Str, is_right: fn() -> Bool fails Problem) {
  limits = tasks.Limits { memory: most_bytes }
  check(name, tasks.isolated(limits, () => is_right()) and is_right())
}

fn is_too_large<T>(work: fn() -> T fails Problem) -> Bool {
  _ = work() catch :too_large(_) { return true }
  false
}

// The k numbers below n are factored one by one, since there are far more primes below them. This
// tries each call that goes through a formula's primes and doesn't return them.
fn check_long_runs(n: Int, k: Int) {
  check_in_little_memory("the remainder of C({n}, {k})", () => {
    times(binomial(n, k).remainder(prime), range_product(0, k)) == range_product(n - k, n)
  })

  // Half of the numbers above are twice those below, which only a search of the primes shows.
  doubles = ratio([2 * n], [2 * (n - k)]).over(ratio([n], [n - k]))
  check_in_little_memory("a run is divisible by its halves", () => doubles.is_whole())

  // This chance is near 1, so no estimate shows that its numerator has over 10 bits for each of k.
  chance = binomial(n - 10 * k, k).over(binomial(n, k))
  check_in_little_memory("a ratio of such binomials is refused", () => {
    is_too_large(() => chance.expand_fraction(2 * k))
  })

  check_in_little_memory("so is adding 1 to it", () => {
    is_too_large(() => sum([chance, integer(1)], 2 * k))
  })

  check_in_little_memory("so is a sum that shares it", () => {
    is_too_large(() => sum([chance, chance], 10).expand_fraction(2 * k))
  })
}

fn main() { check_long_runs(10.pow(11), 20_000_000) }
