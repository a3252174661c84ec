// Holds a ratio of factorials as runs of consecutive numbers, so that whatever the factorials have
// in common cancels before any prime is looked at. 100! / (97! 3!) is (2 * 3)^-1 * (98 * 99 * 100).
//
// Every list of runs in the package is in rising order, and no two of its runs overlap.

import ../problem { Problem }
import ../valuation { factors_up_to }

// The product of the numbers above `after`, up to and including `last`, raised to a power.
pub data Run { after: Int, last: Int, power: Int } where 1 <= after < last and power != 0

pub fn Run.size(self) -> Int { @last - @after }
pub fn Run.has_multiple_of(self, n: Int) -> Bool { @last % n < @size() }

// n!, raised to a power.
pub data Factorial { n: Int, power: i128 } where n >= 0

// Returns the product of the factorials.
pub fn of_factorials(take factorials: List<Factorial>) -> List<Run> fails Problem {
  // Canceling loses nothing: each number has the same power in the runs as in the factorials.
  claim if succeeds {
    every n: Int {
      n < 2 or power_in_runs(result, n) == power_in_factorials(old factorials, n)
    }
  }

  claim if succeeds {
    every prime: Int {
      exponent_in_runs(result, prime) == exponent_in_factorials(old factorials, prime)
    }
  }

  claim if succeeds { are_apart(result) }

  // It's only refused if a number's power doesn't fit, once all is canceled.
  claim if fails {
    fails :power_overflow
      and not every n: Int { n < 2 or fits_in_int(power_in_factorials(old factorials, n)) }
  }

  factorials.sort_by(factorial => factorial.n)

  // A number's power is the total power of the factorials that reach it.
  var runs = List<Run>(), total = factorials.sum(factorial => factorial.power), after = 1
  for at, factorial in factorials {
    // The factorials that are left are the only ones that can reach above `after`.
    invariant total == factorials[at..].sum(each => each.power)
    invariant every i in 0..at { factorials[i].n <= after }
    invariant every n: Int {
      n < 2
        or power_in_runs(runs, n) == if n <= after { power_in_factorials(factorials, n) } else { 0 }
    }

    invariant are_apart(runs) and every run in runs { run.last <= after }
    invariant after == 1 or every i in at..factorials.size { after <= factorials[i].n }
    invariant every prime: Int {
      exponent_in_runs(runs, prime)
        == exponent_in_factorials(factorials[..at], prime) + total * factors_up_to(after, prime)
    }

    prove every n: Int {
      if after < n <= factorial.n { power_in_factorials(factorials, n) == total }
    } by {
      later_factorials_reach(factorials, at, n)
    }

    if factorial.n > after and total != 0 {
      prove power_in_factorials(old factorials, factorial.n) == total
      power = Int.of(total) else fail :power_overflow
      push_joined(edit runs, Run { after, last: factorial.n, power })
    }

    after = max(after, factorial.n)
    total -= factorial.power
  }

  prove every n: Int {
    if n > after { power_in_factorials(factorials, n) == 0 }
  }

  runs
}

fn push_joined(edit runs: List<Run>, run: Run) {
  claim every n: Int {
    power_in_runs(runs, n)
      == power_in_runs(old runs, n) + if run.after < n <= run.last { run.power } else { 0 }
  }

  claim every prime: Int {
    exponent_in_runs(runs, prime) == exponent_in_runs(old runs, prime) + run.exponent(prime)
  }

  claim if are_apart(old runs) and every earlier in old runs { earlier.last <= run.after } {
    are_apart(runs) and every each in runs { each.last <= run.last }
  }

  if edit runs.last() is some(previous)
      and previous.last == run.after
      and previous.power == run.power {
    previous.last = run.last
  } else {
    runs.push(run)
  }
}

// Returns factorials whose product is that of the runs, raised to a power.
pub fn as_factorials(runs: [Run], power: Int = 1) -> List<Factorial> {
  claim every n: Int {
    power_in_factorials(result, n) == power * power_in_runs(runs, n)
  }

  claim every prime: Int {
    exponent_in_factorials(result, prime) == power * exponent_in_runs(runs, prime)
  }

  var factorials = List<Factorial>()
  for at, run in runs {
    invariant every n: Int {
      power_in_factorials(factorials, n) == power * power_in_runs(runs[..at], n)
    }

    invariant every prime: Int {
      exponent_in_factorials(factorials, prime) == power * exponent_in_runs(runs[..at], prime)
    }

    factorials.push(Factorial { n: run.after, power: -(i128(run.power) * power) })
    factorials.push(Factorial { n: run.last, power: i128(run.power) * power })
  }

  factorials
}

// Returns a prime's exponent in the product of the runs. It can't overflow, since the runs together
// have fewer than 2^63 factors of any prime, and no power is beyond 2^63.
pub fn exponent_in(runs: [Run], prime: Int) -> i128 {
  require prime >= 2
  claim result == exponent_in_runs(runs, prime)

  runs.sum(run => {
    i128(run.power)
      * (exponent_in_factorial(run.last, prime) - exponent_in_factorial(run.after, prime))
  })
}

// Legendre's formula: n/p of the numbers up to n have a first factor of p, n/p^2 have a second, and
// so on.
pub fn exponent_in_factorial(n: Int, prime: Int) -> Int {
  require n >= 0, prime >= 2
  claim result == factors_up_to(n, prime)

  var exponent = 0, multiples = n
  while multiples >= prime {
    // What's still to count is the exponent in the factorial of `multiples`.
    invariant exponent + factors_up_to(multiples, prime) == factors_up_to(n, prime)

    multiples /= prime
    exponent += multiples
  }

  proof valuation.first_factors_are_counted(multiples, prime)
  exponent
}

// The claims above are written in terms of these definitions, which are never compiled.

pub spec fn power_in_runs(runs: [Run], n: Int) -> Int {
  runs.sum(run => if run.after < n <= run.last { run.power } else { 0 })
}

pub spec fn power_in_factorials(factorials: [Factorial], n: Int) -> Int {
  factorials.sum(factorial => if n <= factorial.n { factorial.power } else { 0 })
}

pub spec fn Run.exponent(self, prime: Int) -> Int {
  @power * (factors_up_to(@last, prime) - factors_up_to(@after, prime))
}

pub spec fn exponent_in_runs(runs: [Run], prime: Int) -> Int {
  runs.sum(run => run.exponent(prime))
}

pub spec fn exponent_in_factorials(factorials: [Factorial], prime: Int) -> Int {
  factorials.sum(factorial => factorial.power * factors_up_to(factorial.n, prime))
}

// The runs are in rising order, and no two of them overlap.
pub spec fn are_apart(runs: [Run]) -> Bool {
  every j in 0..runs.size {
    every i in 0..j { runs[i].last <= runs[j].after }
  }
}

pub spec fn fits_in_int(power: Int) -> Bool { Int.min_value() <= power <= Int.max_value() }

// If just the factorials from `at` on reach n, then its power is their total.
proof fn later_factorials_reach(factorials: [Factorial], at: Int, n: Int) {
  require 0 <= at <= factorials.size
  require every i in 0..factorials.size { (n <= factorials[i].n) == (i >= at) }
  claim power_in_factorials(factorials, n) == factorials[at..].sum(each => each.power)

  if factorials.size > 0 { later_factorials_reach(factorials[1..], max(at - 1, 0), n) }
}

// No prime has a negative exponent.
pub spec fn is_whole(runs: [Run]) -> Bool {
  every prime: Int {
    if valuation.is_prime(prime) { exponent_in_runs(runs, prime) >= 0 }
  }
}
