// Holds a ratio of factorials as runs of consecutive numbers, so that whatever the factorials have
// in common cancels before any prime is looked at. 100! / (97! 3!) is (2 * 3)^-1 * (98 * 99 * 100).
//
// Every list of runs in the package is in rising order, and no two of its runs overlap.

import ./problem { Problem }

// The product of the numbers above `after`, up to and including `last`, raised to a power.
pub data Run { after: Int, last: Int, power: Int } where 1 <= after < last and power != 0

pub fn Run.size(self) -> Int { @last - @after }

// n!, raised to a power.
pub data Factorial { n: Int, power: i128 } where n >= 0

// Returns the product of the factorials.
pub fn of_factorials(take factorials: List<Factorial>) -> List<Run> fails Problem {
  factorials.sort_by(factorial => factorial.n)

  // A number's power is the total power of the factorials that reach it.
  var runs = List<Run>(), total = factorials.sum(factorial => factorial.power), after = 1
  for factorial in factorials {
    if factorial.n > after and total != 0 {
      power = Int.of(total) else fail :power_overflow
      push_joined(edit runs, Run { after, last: factorial.n, power })
    }

    after = max(after, factorial.n)
    total -= factorial.power
  }

  runs
}

fn push_joined(edit runs: List<Run>, run: Run) {
  if edit runs.last() is some(previous)
      and previous.last == run.after
      and previous.power == run.power {
    previous.last = run.last
  } else {
    runs.push(run)
  }
}

// Returns factorials whose product is that of the runs, raised to a power.
pub fn as_factorials(runs: [Run], power: Int = 1) -> List<Factorial> {
  var factorials = List<Factorial>()
  for run in runs {
    factorials.push(Factorial { n: run.after, power: -(i128(run.power) * power) })
    factorials.push(Factorial { n: run.last, power: i128(run.power) * power })
  }

  factorials
}

pub fn quotient(dividend: [Run], divisor: [Run]) -> List<Run> fails Problem {
  of_factorials(as_factorials(dividend) + as_factorials(divisor, -1))
}

// Returns a prime's exponent in the product of the runs. It can't overflow, since the runs together
// have fewer than 2^63 factors of any prime, and no power is beyond 2^63.
pub fn exponent_in(runs: [Run], prime: Int) -> i128 {
  require prime >= 2

  runs.sum(run => {
    i128(run.power)
      * (exponent_in_factorial(run.last, prime) - exponent_in_factorial(run.after, prime))
  })
}

// Legendre's formula: n/p of the numbers up to n have a first factor of p, n/p^2 have a second, and
// so on.
pub fn exponent_in_factorial(n: Int, prime: Int) -> Int {
  require n >= 0, prime >= 2

  var exponent = 0, multiples = n
  while multiples >= prime {
    multiples /= prime
    exponent += multiples
  }

  exponent
}
