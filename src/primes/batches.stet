// The prime powers in one segment of a formula's primes.
//
// Above the square root of n, a prime's exponent in n! is just n / p, which is the same for long
// stretches of primes. Those are never listed one by one, and aren't sieved if it comes to 0.

import ../formulas/runs { Factorial, exponent_in_factorials }
import ../valuation { factors_up_to, is_prime }
import ./powers { PrimePower }
import ./sieve { Wheel }

// The primes above `after`, up to and including `last`, all have this exponent, which isn't 0.
data Stretch { after: Int, last: Int, exponent: i128 }

pub type Batch = listed(List<PrimePower>) | sieved(Wheel, List<Stretch>)

// Finds the powers of the primes above `after`, up to and including `last`, in a product of
// factorials. `sieving_primes` is as for `sieve.primes_between`.
pub fn Batch.new(after: Int, last: Int, factorials: [Factorial], sieving_primes: [Int]) -> Batch {
  proved require sieve.has_sieving_primes(sieving_primes, last)
  claim every n: Int {
    result.exponent(n)
      == if after < n <= last and is_prime(n) { exponent_in_factorials(factorials, n) } else { 0 }
  }

  stretches = stretches_of(after, last, factorials)
    else return :listed(powers_of(sieve.primes_between(after, last, sieving_primes), factorials))

  prove every n in after + 1..=last {
    exponent_in_stretches(stretches, n) == exponent_in_factorials(factorials, n)
  } by {
    quotients_are_exponents(factorials, after, n)
  }

  if stretches.is_empty() { return :listed([]) }
  (low, high) = (stretches[0].after, stretches[stretches.size - 1].last)
  wheel = Wheel.new(low, high, sieving_primes)

  :sieved(wheel, stretches)
}

// Calls `use` with each prime, in rising order, in groups that share an exponent.
pub fn Batch.each_group(self, use: fn([Int], i128)) {
  match self {
    :sieved(wheel, stretches) => for stretch in stretches {
      wheel.each_group(stretch.after, stretch.last, primes => {
        if not primes.is_empty() { use(primes, stretch.exponent) }
      })
    }
    :listed(all) => {
      var group = [0; 64], count = 0
      for at, power in all {
        group[count] = power.prime
        count += 1
        if count == group.size or all.get(at + 1)?.exponent != power.exponent {
          use(group[..count], power.exponent)
          count = 0
        }
      }
    }
  }
}

pub fn Batch.list(take self) -> List<PrimePower> {
  if self is :listed(all) { return all }
  var all = List<PrimePower>()
  @each_group((primes, exponent) => {
    for prime in primes { all.push(PrimePower { prime, exponent }) }
  })

  all
}

pub fn Batch.has_negative_exponent(self) -> Bool {
  if self is :sieved(_, stretches) and stretches.all(stretch => stretch.exponent > 0) {
    return false
  }

  var is_found = false
  @each_group((_, exponent) => { is_found = is_found or exponent < 0 })
  is_found
}

// A stretch takes about as long to start as the primes among this many numbers take to list.
const least_stretch = 400

// Returns none if the primes are too small for stretches, or their exponents change too often.
fn stretches_of(after: Int, last: Int, factorials: [Factorial]) -> List<Stretch>? {
  claim if result is some(found) {
    after >= 5
      and (every factorial in factorials { factorial.n < (after + 1) * (after + 1) })
      and are_in_order(found, after, last)
      and every n in after + 1..=last {
        exponent_in_stretches(found, n) == quotients_of(factorials, n)
      }
  }

  if after < 5 or after >= last { return none }
  var changes = List<(Int, i128)>(), exponent: i128 = 0
  for at, factorial in factorials {
    invariant every each in factorials[..at] { each.n < (after + 1) * (after + 1) }
    invariant every change in changes { after < change.0 < last }
    invariant every n in after + 1..=last {
      exponent - lost_below(changes, n) == quotients_of(factorials[..at], n)
    }

    (most, fewest) = (factorial.n / (after + 1), factorial.n / last)
    if most > after or changes.size + most - fewest > (last - after) / least_stretch { return none }
    exponent += factorial.power * most
    prove every n in after + 1..=last { fewest <= factorial.n / n <= most } by {
      quotient_is_between(factorial.n, after + 1, n, last)
    }

    // Beyond n / k, a prime no longer has k multiples up to n.
    for k in fewest + 1..most + 1 {
      invariant every change in changes { after < change.0 < last }
      invariant every n in after + 1..=last {
        exponent - lost_below(changes, n)
          == quotients_of(factorials[..at], n)
            + factorial.power * (most - max(0, k - 1 - factorial.n / n))
      }

      prove every n in after + 1..=last { (factorial.n / k < n) == (factorial.n / n < k) } by {
        quotients_trade_places(factorial.n, k, n)
      }

      changes.push((factorial.n / k, factorial.power))
    }
  }

  spec (unsorted, first_exponent) = (changes, exponent)
  changes.sort_by_int(change => change.0)
  prove every n: Int { lost_below(changes, n) == lost_below(unsorted, n) }
  changes.push((last, 0))
  var stretches = List<Stretch>(), done = after
  for at, (end, lost) in changes {
    invariant done == if at == 0 { after } else { changes[at - 1].0 }
    invariant exponent == first_exponent - changes[..at].sum(change => change.1)
    invariant are_in_order(stretches, after, done)
    invariant every n in after + 1..=last {
      exponent_in_stretches(stretches, n)
        == if n <= done { first_exponent - lost_below(changes, n) } else { 0 }
    }

    prove every n in done + 1..=end {
      lost_below(changes, n) == changes[..at].sum(change => change.1)
    } by {
      earlier_changes_are_lost(changes, at, n)
    }

    if end > done and exponent != 0 { stretches.push(Stretch { after: done, last: end, exponent }) }
    (done, exponent) = (end, exponent - lost)
  }

  stretches
}

fn powers_of(primes: [Int], factorials: [Factorial]) -> List<PrimePower> {
  proved require sieve.are_rising(primes), every prime in primes { prime >= 2 }
  claim every n: Int {
    powers.exponent_of(result, n)
      == if primes.has(n) { exponent_in_factorials(factorials, n) } else { 0 }
  }

  // In each factorial, long stretches of primes have the same exponent. So only the places where an
  // exponent changes are visited, and `changes` holds each prime's difference from the one before.
  var changes = List<i128>.filled(primes.size, 0)
  for done, factorial in factorials {
    var at = 0, previous = 0
    while at < primes.size {
      invariant changes.size == primes.size and at >= 0 and every i, each in primes {
        changes[..i + 1].sum()
          == exponent_in_factorials(factorials[..done], each)
            + factorial.power * if i < at { factors_up_to(factorial.n, each) } else { previous }
      }

      prime = primes[at]
      exponent = runs.exponent_in_factorial(factorial.n, prime)
      spec before = changes
      changes[at] += factorial.power * (exponent - previous)
      prove every i in 0..primes.size {
        changes[..i + 1].sum()
          == before[..i + 1].sum()
            + if i >= at { factorial.power * (exponent - previous) } else { 0 }
      }

      prove every i in at..primes.size {
        if exponent == 0 or exponent < prime and primes[i] <= factorial.n / exponent {
          factors_up_to(factorial.n, primes[i]) == exponent
        }
      } by {
        exponent_holds(factorial.n, prime, primes[i])
      }

      if exponent == 0 { break }

      // Above the square root of n the exponent is just n / p, which holds until p is n / exponent.
      (at, previous) = (at + 1, exponent)
      if exponent < prime {
        stretch_last = factorial.n / exponent
        at += primes[at..].partition_point(later => later <= stretch_last)
      }
    }
  }

  var found = List<PrimePower>(), total: i128 = 0
  found.reserve(primes.size)
  for at, prime in primes {
    invariant total == changes[..at].sum()
    invariant every n: Int {
      powers.exponent_of(found, n)
        == if primes[..at].has(n) { exponent_in_factorials(factorials, n) } else { 0 }
    }

    total += changes[at]
    if total != 0 { found.push(PrimePower { prime, exponent: total }) }
  }

  found
}

// The rest is for the claims above, and is never compiled.

// The exponent that the batch gives a number, which is 0 unless that's one of its primes.
pub spec fn Batch.exponent(self, n: Int) -> Int {
  match self {
    :listed(all) => powers.exponent_of(all, n)
    :sieved(wheel, stretches) => if wheel.marks(n) {
      exponent_in_stretches(stretches, n)
    } else {
      0
    }
  }
}

spec fn exponent_in_stretches(stretches: [Stretch], n: Int) -> Int {
  stretches.sum(stretch => if stretch.after < n <= stretch.last { stretch.exponent } else { 0 })
}

spec fn are_in_order(stretches: [Stretch], after: Int, last: Int) -> Bool {
  every j, stretch in stretches {
    after <= stretch.after < stretch.last <= last
      and every i in 0..j { stretches[i].last <= stretch.after }
  }
}

spec fn quotients_of(factorials: [Factorial], n: Int) -> Int {
  factorials.sum(factorial => factorial.power * (factorial.n / max(n, 1)))
}

spec fn lost_below(changes: [(Int, i128)], n: Int) -> Int {
  changes.sum(change => if change.0 < n { change.1 } else { 0 })
}

proof fn quotients_are_exponents(factorials: [Factorial], after: Int, n: Int) {
  require 1 <= after < n, every factorial in factorials { factorial.n < (after + 1) * (after + 1) }
  claim quotients_of(factorials, n) == exponent_in_factorials(factorials, n)

  if factorials.size == 0 { return }
  quotients_are_exponents(factorials[1..], after, n)
  valuation.large_prime_has_quotient(factorials[0].n, n)
}

proof fn quotients_trade_places(n: Int, a: Int, b: Int) {
  require n >= 0, a >= 1, b >= 1
  claim (n / a < b) == (n < a * b) and (n / b < a) == (n < a * b)
}

proof fn quotient_is_between(n: Int, low: Int, divisor: Int, high: Int) {
  require n >= 0, 1 <= low <= divisor <= high
  claim n / high <= n / divisor <= n / low
}

proof fn earlier_changes_are_lost(changes: [(Int, i128)], at: Int, n: Int) {
  require 0 <= at <= changes.size, every i, change in changes { (change.0 < n) == (i < at) }
  claim lost_below(changes, n) == changes[..at].sum(change => change.1)

  if changes.size > 0 {
    earlier_changes_are_lost(changes[..changes.size - 1], min(at, changes.size - 1), n)
  }
}

// An exponent in n! that's below its prime stays the same for later primes, up to n / exponent.
proof fn exponent_holds(n: Int, prime: Int, later: Int) {
  require n >= 0, 2 <= prime <= later

  spec exponent = factors_up_to(n, prime)
  claim if exponent == 0 or exponent < prime and later <= n / exponent {
    factors_up_to(n, later) == exponent
  }

  if exponent >= prime { return }
  valuation.first_factors_are_counted(n, prime)
  valuation.large_prime_has_quotient(n, later)
}
