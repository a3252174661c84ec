// Factors runs by factoring each of their numbers. For a short run of large numbers, as in
// C(10^18, 3), that's far less work than visiting every prime below it.

import parallel
import ./powers { PrimePower }
import ./runs { Run }
import ./sieve
import ./words

// A run is cut into windows of at most this many numbers, which fit in a core's cache.
const window_size = 1 << 16

// Work that takes fewer nanoseconds than this isn't worth handing to another core.
const least_shared_cost = 200_000.0

// Returns about how many nanoseconds it takes to factor a run here.
pub fn cost(run: Run) -> F64 {
  needs_rho = sieving_limit(run) < run.last.isqrt()
  each = if needs_rho { 500.0 + F64(run.last).sqrt().sqrt() / 4.0 } else { 100.0 }
  500.0 + F64(run.size()) * each
}

// Primes up to this are divided out of a whole window at once. Each costs a division whether or not
// it has a multiple there, so a small window tries fewer.
fn sieving_limit(run: Run) -> Int { min(run.last.isqrt(), 64 * min(run.size(), window_size)) }

pub fn factor(product: [Run]) -> List<PrimePower> {
  var windows = List<Run>(), limit = 0
  for run in product {
    limit = max(limit, sieving_limit(run))
    for after in run.after..run.last by window_size {
      windows.push(Run { ..run, after, last: after + min(window_size, run.last - after) })
    }
  }

  factor_windows(windows, sieve.primes_up_to(limit))
}

// allow(may-not-terminate): each call halves the list.
fn factor_windows(windows: [Run], primes: [Int]) -> List<PrimePower> {
  if windows.is_empty() { return [] }
  if windows.size == 1 { return factor_window(windows[0], primes) }

  (low, high) = (windows[..windows.size / 2], windows[windows.size / 2..])
  if low.sum(cost) < least_shared_cost {
    return powers.times(factor_windows(low, primes), factor_windows(high, primes))
  }

  halves = parallel.map([low, high], half => factor_windows(half, primes))
  powers.times(halves[0], halves[1])
}

fn factor_window(window: Run, primes: [Int]) -> List<PrimePower> {
  var found = List<PrimePower>()
  var cofactors = List.filled_by(window.size(), at => window.after + 1 + at)
  limit = sieving_limit(window)
  for prime in primes {
    if prime > limit { break }
    count = divide_out(edit cofactors, prime - 1 - window.after % prime, prime)
    if count > 0 {
      found.push(PrimePower { prime, exponent: i128(count) * window.power })
    }
  }

  // A cofactor has no prime up to the limit, so it's a prime unless it has room for two larger
  // ones.
  var large = List<Int>()
  for cofactor in cofactors {
    if cofactor >= (limit + 1) * (limit + 1) {
      large.append(words.prime_factors(cofactor))
    } else if cofactor > 1 {
      large.push(cofactor)
    }
  }

  large.sort_by_int(prime => prime)
  for repeats in large.chunks_by(prime => prime) {
    found.push(PrimePower { prime: repeats[0], exponent: i128(repeats.size) * window.power })
  }

  found
}

// Removes every factor of a prime from its multiples, the first of which is at `first`. Returns how
// many it removed.
fn divide_out(edit cofactors: [Int], first: Int, prime: Int) -> Int {
  require first >= 0, prime >= 2

  var count = 0
  for at in first..cofactors.size by prime {
    var cofactor = cofactors[at]
    loop {
      (cofactor, count) = (cofactor / prime, count + 1)
      if cofactor % prime != 0 { break }
    }

    cofactors[at] = cofactor
  }

  count
}
