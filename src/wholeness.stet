// Decides whether a product of runs is a whole number, looking at as few primes as it can.

import ./batches { Batch }
import ./exponents
import ./runs { Factorial, Run, exponent_in_factorials, exponent_in_runs }
import ./valuation

data NegativeExponent {}

pub fn is_whole(product: [Run]) -> Bool {
  // Unless the primes have to be gone through, the answer is yes, and it's right.
  claim if every_batch never called { result and runs.is_whole(product) }

  suspects = suspect_runs(product)
  if suspects.is_empty() { return true }

  // Asking for one prime's exponent takes a few divisions for each run.
  if exponents.cost(suspects) * F64(product.size) < exponents.cost(product) {
    every_batch(suspects, (take batch) => {
      batch.list().all(power => runs.exponent_in(product, power.prime) >= 0)
    })
  } else {
    every_batch(product, (take batch) => not batch.has_negative_exponent())
  }
}

pub fn every_batch(product: [Run], passes: pure fn(take Batch) -> Bool) -> Bool {
  exponents.each_batch(product, passes, (take passed) => if not passed {
    fail NegativeExponent {}
  }) catch _ {
    return false
  }

  true
}

// Returns runs that between them have every prime whose exponent could be negative.
//
// The product of any k consecutive numbers is a multiple of k!. So putting k! in place of a run in
// the numerator raises no prime's exponent, and it may cancel some of the denominator. Repeating
// that clears all of a binomial's or a multinomial's denominator, however large it is.
fn suspect_runs(product: [Run]) -> List<Run> {
  claim every prime: Int {
    exponent_in_runs(result, prime) <= exponent_in_runs(product, prime)
  }

  claim every run in result { run.power < 0 }

  var divisor = copy product, suspects = denominator(product), spent = 0.0
  while not suspects.is_empty() and spent < exponents.cost(suspects) {
    invariant suspects == denominator(divisor)
    invariant every prime: Int {
      exponent_in_runs(divisor, prime) <= exponent_in_runs(product, prime)
    }

    // If a power overflows, the suspects so far are still right.
    divisor = runs.of_factorials(lowered(divisor) + runs.as_factorials(suspects)) catch _ { break }
    remaining = denominator(divisor)
    if remaining == suspects { break }
    (suspects, spent) = (remaining, spent + lowering_cost_per_run * F64(divisor.size))
  }

  suspects
}

// Returns k! for each run of k numbers in the numerator.
fn lowered(product: [Run]) -> List<Factorial> {
  claim every prime: Int {
    exponent_in_factorials(result, prime)
        + exponent_in_runs(product.filter(run => run.power < 0), prime)
      <= exponent_in_runs(product, prime)
  }

  var factorials = List<Factorial>()
  for at, run in product {
    invariant every prime: Int {
      exponent_in_factorials(factorials, prime)
          + exponent_in_runs(product[..at].filter(each => each.power < 0), prime)
        <= exponent_in_runs(product[..at], prime)
    }

    prove every prime: Int {
      if run.power > 0 {
        run.power * valuation.factors_up_to(run.last - run.after, prime) <= run.exponent(prime)
      }
    } by {
      valuation.binomials_are_whole(run.after, run.last - run.after, prime)
    }

    if run.power > 0 {
      factorials.push(Factorial { n: run.size(), power: run.power })
    }
  }

  factorials
}

// This is in nanoseconds, like `exponents.cost`.
const lowering_cost_per_run = 200.0

fn denominator(product: [Run]) -> List<Run> {
  claim result == product.filter(run => run.power < 0)
  claim every prime: Int {
    exponent_in_runs(result, prime) <= exponent_in_runs(product, prime)
  }

  product.filter(run => run.power < 0)
}
