// Decides whether a product of runs is a whole number, looking at as few primes as it can, and
// how many times a number divides one that is.

import ../formulas/runs { Factorial, Run, exponent_in_factorials, exponent_in_runs }
import ../formulas/spans { Product }
import ../formulas/suspects { Suspects }
import ../valuation { factors_up_to }
import ./batches { Batch }
import ./exponents
import ./words

data NegativeExponent {}

pub fn is_whole(product: [Run], known: Suspects) -> Bool {
  proved require every prime: Int { exponent_in_runs(product, prime) >= 0 or known.has(prime) }

  // Unless the primes have to be gone through, the answer is yes, and it's right.
  claim if every_batch never called { result and runs.is_whole(product) }

  own = known.runs() else return are_cleared(suspect_runs(product, F64.infinity()), product)
  are_cleared(narrowed(own, product), product)
}

// Like `is_whole`, for a whole number over a divisor, so that only the divisor's primes can be
// negative.
pub fn is_whole_quotient(quotient: [Run], divisor: [Run]) -> Bool {
  proved require every prime: Int {
    exponent_in_runs(quotient, prime) + exponent_in_runs(divisor, prime) >= 0
  }

  claim if every_batch never called { result and runs.is_whole(quotient) }

  are_cleared(narrowed(inverse_of_numerator(divisor), quotient), quotient)
}

// Returns how many times a number divides a whole product.
pub inline fn times_divisible(whole: Product, divisor: Int) -> i128 {
  require divisor >= 2

  var least = i128.max_value()
  words.each_prime_power(divisor, (prime, needed) => {
    exponent = whole.exponent_of(prime)
    least = min(least, if needed == 1 { exponent } else { exponent / needed })
  })

  least
}

// Returns the suspects that are given, unless the product shows some that are quicker to clear.
fn narrowed(take given: List<Run>, product: [Run]) -> List<Run> {
  proved require are_suspects(given, product)
  claim are_suspects(result, product)

  cost = exponents.cost(given)
  left = suspect_runs(product, cost)
  if cost < exponents.cost(left) { given } else { left }
}

// Returns whether no suspect's prime has a negative exponent in the product. No other prime can.
fn are_cleared(suspects: [Run], product: [Run]) -> Bool {
  proved require are_suspects(suspects, product)
  claim if every_batch never called { result and runs.is_whole(product) }

  if suspects.is_empty() { return true }

  // Asking for one prime's exponent takes a few divisions for each run.
  if exponents.cost(suspects) * F64(product.size) < exponents.cost(product) {
    every_batch(suspects, (take batch) => {
      batch.list().all(power => runs.exponent_in(product, power.prime) >= 0)
    })
  } else {
    every_batch(product, (take batch) => not batch.has_negative_exponent())
  }
}

pub fn every_batch(product: [Run], passes: pure fn(take Batch) -> Bool) -> Bool {
  exponents.each_batch(product, passes, (take passed) => if not passed {
    fail NegativeExponent {}
  }) catch _ {
    return false
  }

  true
}

// Returns runs that between them have every prime whose exponent could be negative.
//
// The product of any k consecutive numbers is a multiple of k!. So putting k! in place of a run in
// the numerator raises no prime's exponent, and it may cancel some of the denominator. Repeating
// that clears all of a binomial's or a multinomial's denominator, however large it is. This stops
// once it has spent more than a search would, or than `most_cost`.
fn suspect_runs(product: [Run], most_cost: F64) -> List<Run> {
  claim every prime: Int {
    exponent_in_runs(result, prime) <= exponent_in_runs(product, prime)
  }

  claim every run in result { run.power < 0 }

  var divisor = copy product, suspects = denominator(product), spent = 0.0
  while not suspects.is_empty() and spent < min(most_cost, exponents.cost(suspects)) {
    invariant suspects == denominator(divisor)
    invariant every prime: Int {
      exponent_in_runs(divisor, prime) <= exponent_in_runs(product, prime)
    }

    // If a power overflows, the suspects so far are still right.
    divisor = runs.of_factorials(lowered(divisor) + runs.as_factorials(suspects)) catch _ { break }
    remaining = denominator(divisor)
    if remaining == suspects { break }
    (suspects, spent) = (remaining, spent + lowering_cost_per_run * F64(divisor.size))
  }

  suspects
}

// Returns k!, or a divisor of it, for each run of k numbers in the numerator.
fn lowered(product: [Run]) -> List<Factorial> {
  claim every prime: Int {
    exponent_in_factorials(result, prime)
        + exponent_in_runs(product.filter(run => run.power < 0), prime)
      <= exponent_in_runs(product, prime)
  }

  is_one_run = product.count(run => run.power > 0) == 1
  var factorials = List<Factorial>()
  for at, run in product {
    invariant every prime: Int {
      exponent_in_factorials(factorials, prime)
          + exponent_in_runs(product[..at].filter(each => each.power < 0), prime)
        <= exponent_in_runs(product[..at], prime)
    }

    prove every prime: Int {
      if run.power > 0 {
        run.power * factors_up_to(run.last - run.after, prime) <= run.exponent(prime)
      }
    } by {
      valuation.binomials_are_whole(run.after, run.last - run.after, prime)
    }

    if run.power < 0 { continue }
    if is_one_run {
      factorials.append(shared_out(run, product))
    } else {
      factorials.push(Factorial { n: run.size(), power: run.power })
    }
  }

  factorials
}

// Splits the run's k! into factorials whose numbers add up to k, and that cancel the denominator
// from the top down. That takes one pass, where plain lowering takes a round for each of them.
fn shared_out(run: Run, product: [Run]) -> List<Factorial> {
  require run.power > 0
  claim every prime: Int {
    exponent_in_factorials(result, prime) <= run.power * factors_up_to(run.size(), prime)
  }

  // The factorials so far have each lower number to the power `covered`.
  var factorials = List<Factorial>(), left = run.size(), covered: i128 = 0
  for other in reverse product {
    invariant 0 <= left <= run.size()
    invariant every prime: Int {
      exponent_in_factorials(factorials, prime) + run.power * factors_up_to(left, prime)
        <= run.power * factors_up_to(run.size(), prime)
    }

    missing = -i128(other.power) - covered
    if missing <= 0 or other.after >= left { continue }
    needed = (missing + run.power - 1) / run.power
    count = Int(min(needed, left / other.last))
    power = i128(count) * run.power
    prove every prime: Int {
      power * factors_up_to(other.last, prime)
          + run.power * factors_up_to(left - count * other.last, prime)
        <= run.power * factors_up_to(left, prime)
    } by {
      valuation.equal_parts_are_whole(left, other.last, count, prime)
    }

    factorials.push(Factorial { n: other.last, power })
    (left, covered) = (left - count * other.last, covered + power)
    if count < needed { break }
  }

  factorials.push(Factorial { n: left, power: run.power })
  factorials
}

// This is in nanoseconds, like `exponents.cost`.
const lowering_cost_per_run = 200.0

fn denominator(product: [Run]) -> List<Run> {
  claim result == product.filter(run => run.power < 0)
  claim every prime: Int {
    exponent_in_runs(result, prime) <= exponent_in_runs(product, prime)
  }

  product.filter(run => run.power < 0)
}

fn inverse_of_numerator(product: [Run]) -> List<Run> {
  claim every prime: Int {
    exponent_in_runs(result, prime) + exponent_in_runs(product, prime) <= 0
  }

  var inverse = List<Run>()
  for at, run in product {
    invariant every prime: Int {
      exponent_in_runs(inverse, prime) + exponent_in_runs(product[..at], prime) <= 0
    }

    if run.power > 0 { inverse.push(Run { ..run, power: -run.power }) }
  }

  inverse
}

// Every prime that's in the product's denominator is in theirs.
spec fn are_suspects(suspects: [Run], product: [Run]) -> Bool {
  every prime: Int {
    exponent_in_runs(product, prime) >= 0 or exponent_in_runs(suspects, prime) < 0
  }
}
