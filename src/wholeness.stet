// Decides whether a product of runs is a whole number, looking at as few primes as it can.

import ./batches { Batch }
import ./exponents
import ./runs { Factorial, Run }

data NegativeExponent {}

pub fn is_whole(product: [Run]) -> Bool {
  suspects = suspect_runs(product)
  if suspects.is_empty() { return true }

  // Asking for one prime's exponent takes a few divisions for each run.
  if exponents.cost(suspects) * F64(product.size) < exponents.cost(product) {
    every_batch(suspects, (take batch) => {
      batch.list().all(power => runs.exponent_in(product, power.prime) >= 0)
    })
  } else {
    every_batch(product, (take batch) => not batch.has_negative_exponent())
  }
}

fn every_batch(product: [Run], passes: pure fn(take Batch) -> Bool) -> Bool {
  exponents.each_batch(product, passes, (take passed) => if not passed {
    fail NegativeExponent {}
  }) catch _ {
    return false
  }

  true
}

// Returns runs that between them have every prime whose exponent could be negative.
//
// The product of any k consecutive numbers is a multiple of k!. So putting k! in place of a run in
// the numerator raises no prime's exponent, and it may cancel some of the denominator. Repeating
// that clears all of a binomial's or a multinomial's denominator, however large it is.
fn suspect_runs(product: [Run]) -> List<Run> {
  var divisor = copy product, suspects = denominator(product), spent = 0.0
  while not suspects.is_empty() and spent < exponents.cost(suspects) {
    lowered =
      divisor.filter(run => run.power > 0).map(run => Factorial { n: run.size(), power: run.power })

    // If a power overflows, the suspects so far are still right.
    divisor = runs.of_factorials(lowered + runs.as_factorials(suspects)) catch _ { break }
    remaining = denominator(divisor)
    if remaining == suspects { break }
    (suspects, spent) = (remaining, spent + lowering_cost_per_run * F64(divisor.size))
  }

  suspects
}

// This is in nanoseconds, like `exponents.cost`.
const lowering_cost_per_run = 200.0

fn denominator(product: [Run]) -> List<Run> { product.filter(run => run.power < 0) }
