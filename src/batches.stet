// The prime powers in one segment of a formula's primes.
//
// Above the square root of n, a prime's exponent in n! is just n / p, which is the same for long
// stretches of primes. Those are never listed one by one, and aren't sieved if it comes to 0.

import ./powers { PrimePower }
import ./runs { Factorial }
import ./sieve { Wheel }

// The primes above `after`, up to and including `last`, all have this exponent, which isn't 0.
data Stretch { after: Int, last: Int, exponent: i128 }

pub type Batch = listed(List<PrimePower>) | sieved(Wheel, List<Stretch>)

// Finds the powers of the primes above `after`, up to and including `last`, in a product of
// factorials. `sieving_primes` is as for `sieve.primes_between`.
pub fn Batch.new(after: Int, last: Int, factorials: [Factorial], sieving_primes: [Int]) -> Batch {
  stretches = stretches_of(after, last, factorials)
    else return :listed(powers_of(sieve.primes_between(after, last, sieving_primes), factorials))

  if stretches.is_empty() { return :listed([]) }
  wheel = Wheel.new(stretches[0].after, stretches[stretches.size - 1].last, sieving_primes)
  :sieved(wheel, stretches)
}

// Calls `use` with each prime, in rising order, in groups that share an exponent.
pub fn Batch.each_group(self, use: fn([Int], i128)) {
  match self {
    :sieved(wheel, stretches) => for stretch in stretches {
      wheel.each_group(stretch.after, stretch.last, primes => {
        if not primes.is_empty() { use(primes, stretch.exponent) }
      })
    }
    :listed(all) => {
      var group = [0; 64], count = 0
      for at, power in all {
        group[count] = power.prime
        count += 1
        if count == group.size or all.get(at + 1)?.exponent != power.exponent {
          use(group[..count], power.exponent)
          count = 0
        }
      }
    }
  }
}

pub fn Batch.list(take self) -> List<PrimePower> {
  if self is :listed(all) { return all }
  var all = List<PrimePower>()
  @each_group((primes, exponent) => {
    for prime in primes { all.push(PrimePower { prime, exponent }) }
  })

  all
}

pub fn Batch.has_negative_exponent(self) -> Bool {
  if self is :sieved(_, stretches) and stretches.all(stretch => stretch.exponent > 0) {
    return false
  }

  var is_found = false
  @each_group((_, exponent) => { is_found = is_found or exponent < 0 })
  is_found
}

// A stretch takes about as long to start as the primes among this many numbers take to list.
const least_stretch = 400

// Returns none if the primes are too small for stretches, or their exponents change too often.
fn stretches_of(after: Int, last: Int, factorials: [Factorial]) -> List<Stretch>? {
  if after < 5 { return none }
  var changes = List<(Int, i128)>(), exponent: i128 = 0
  for factorial in factorials {
    (most, fewest) = (factorial.n / (after + 1), factorial.n / last)
    if most > after or changes.size + most - fewest > (last - after) / least_stretch { return none }
    exponent += factorial.power * most

    // Beyond n / k, a prime no longer has k multiples up to n.
    for k in fewest + 1..=most { changes.push((factorial.n / k, factorial.power)) }
  }

  changes.sort_by_int(change => change.0)
  changes.push((last, 0))
  var stretches = List<Stretch>(), done = after
  for (end, lost) in changes {
    if end > done and exponent != 0 { stretches.push(Stretch { after: done, last: end, exponent }) }
    (done, exponent) = (end, exponent - lost)
  }

  stretches
}

fn powers_of(primes: [Int], factorials: [Factorial]) -> List<PrimePower> {
  // In each factorial, long stretches of primes have the same exponent. So only the places where an
  // exponent changes are visited, and `changes` holds each prime's difference from the one before.
  var changes = List<i128>.filled(primes.size, 0)
  for factorial in factorials {
    var at = 0, previous = 0
    while at < primes.size {
      prime = primes[at]
      exponent = runs.exponent_in_factorial(factorial.n, prime)
      changes[at] += factorial.power * (exponent - previous)
      if exponent == 0 { break }

      // Above the square root of n the exponent is just n / p, which holds until p is n / exponent.
      (at, previous) = (at + 1, exponent)
      if exponent < prime {
        stretch_last = factorial.n / exponent
        at += primes[at..].partition_point(later => later <= stretch_last)
      }
    }
  }

  var found = List<PrimePower>(), total: i128 = 0
  found.reserve(primes.size)
  for at, prime in primes {
    total += changes[at]
    if total != 0 { found.push(PrimePower { prime, exponent: total }) }
  }

  found
}
