// Holds a ratio of factorials as runs of consecutive numbers, so that whatever the factorials have
// in common cancels before any prime is looked at. 100! / (97! 3!) is (2 * 3)^-1 * (98 * 99 * 100).
//
// Every list of runs in the package is in rising order, and no two of its runs overlap.

import ./problem { Problem }

// The product of the numbers above `after`, up to and including `last`, raised to a power.
pub data Run { after: Int, last: Int, power: Int } where 1 <= after < last and power != 0

pub fn Run.size(self) -> Int { @last - @after }

// n!, raised to a power.
pub data Factorial { n: Int, power: i128 } where n >= 0

// Returns the product of the factorials.
pub fn of_factorials(take factorials: List<Factorial>) -> List<Run> fails Problem {
  // Canceling loses nothing: each number has the same power in the runs as in the factorials.
  claim if succeeds {
    every n: Int {
      n < 2 or power_in_runs(result, n) == power_in_factorials(old factorials, n)
    }
  }

  factorials.sort_by(factorial => factorial.n)

  // A number's power is the total power of the factorials that reach it.
  var runs = List<Run>(), total = factorials.sum(factorial => factorial.power), after = 1
  for at, factorial in factorials {
    // The factorials that are left are the only ones that can reach above `after`.
    invariant total == factorials[at..].sum(each => each.power)
    invariant every i in 0..at { factorials[i].n <= after }
    invariant every n: Int {
      n < 2
        or power_in_runs(runs, n) == if n <= after { power_in_factorials(factorials, n) } else { 0 }
    }

    prove every n: Int {
      if after < n <= factorial.n { power_in_factorials(factorials, n) == total }
    } by {
      later_factorials_reach(factorials, at, n)
    }

    if factorial.n > after and total != 0 {
      power = Int.of(total) else fail :power_overflow
      push_joined(edit runs, Run { after, last: factorial.n, power })
    }

    after = max(after, factorial.n)
    total -= factorial.power
  }

  prove every n: Int {
    if n > after { power_in_factorials(factorials, n) == 0 }
  }

  runs
}

fn push_joined(edit runs: List<Run>, run: Run) {
  claim every n: Int {
    power_in_runs(runs, n)
      == power_in_runs(old runs, n) + if run.after < n <= run.last { run.power } else { 0 }
  }

  if edit runs.last() is some(previous)
      and previous.last == run.after
      and previous.power == run.power {
    previous.last = run.last
  } else {
    runs.push(run)
  }
}

// Returns factorials whose product is that of the runs, raised to a power.
pub fn as_factorials(runs: [Run], power: Int = 1) -> List<Factorial> {
  var factorials = List<Factorial>()
  for run in runs {
    factorials.push(Factorial { n: run.after, power: -(i128(run.power) * power) })
    factorials.push(Factorial { n: run.last, power: i128(run.power) * power })
  }

  factorials
}

// Returns a prime's exponent in the product of the runs. It can't overflow, since the runs together
// have fewer than 2^63 factors of any prime, and no power is beyond 2^63.
pub fn exponent_in(runs: [Run], prime: Int) -> i128 {
  require prime >= 2

  runs.sum(run => {
    i128(run.power)
      * (exponent_in_factorial(run.last, prime) - exponent_in_factorial(run.after, prime))
  })
}

// Legendre's formula: n/p of the numbers up to n have a first factor of p, n/p^2 have a second, and
// so on.
pub fn exponent_in_factorial(n: Int, prime: Int) -> Int {
  require n >= 0, prime >= 2
  claim result == factors_up_to(n, prime)

  var exponent = 0, multiples = n
  while multiples >= prime {
    // What's still to count is the exponent in the factorial of `multiples`.
    invariant exponent + factors_up_to(multiples, prime) == factors_up_to(n, prime)

    multiples /= prime
    exponent += multiples
  }

  proof first_factors_are_counted(multiples, prime)
  exponent
}

// The claims above are written in terms of these definitions, which are never compiled.

spec fn power_in_runs(runs: [Run], n: Int) -> Int {
  runs.sum(run => if run.after < n <= run.last { run.power } else { 0 })
}

spec fn power_in_factorials(factorials: [Factorial], n: Int) -> Int {
  factorials.sum(factorial => if n <= factorial.n { factorial.power } else { 0 })
}

// If just the factorials from `at` on reach n, then its power is their total.
proof fn later_factorials_reach(factorials: [Factorial], at: Int, n: Int) {
  require 0 <= at <= factorials.size
  require every i in 0..factorials.size { (n <= factorials[i].n) == (i >= at) }
  claim power_in_factorials(factorials, n) == factorials[at..].sum(each => each.power)

  if factorials.size > 0 { later_factorials_reach(factorials[1..], max(at - 1, 0), n) }
}

// How many times a prime divides n.
spec fn factors_in(n: Int, prime: Int) -> Int {
  decreases max(n, 0)

  if n >= 1 and prime >= 2 and n % prime == 0 { 1 + factors_in(n / prime, prime) } else { 0 }
}

// How many times a prime divides 1, 2, … and n, all told.
spec fn factors_up_to(n: Int, prime: Int) -> Int {
  if n <= 0 { 0 } else { factors_up_to(n - 1, prime) + factors_in(n, prime) }
}

// Taking one factor out of each multiple of the prime leaves the numbers up to n / prime.
proof fn first_factors_are_counted(n: Int, prime: Int) {
  require n >= 0, prime >= 2
  claim factors_up_to(n, prime) == n / prime + factors_up_to(n / prime, prime)

  if n == 0 { return }
  first_factors_are_counted(n - 1, prime)
}
