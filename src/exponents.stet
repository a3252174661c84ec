// Finds the exponent of every prime in a product of runs.
//
// Long runs share one sieve, and Legendre's formula gives each prime's exponent in them. Short runs
// are left to windows.stet. The costs here only choose between the two, and can't change an answer.

import parallel
import ./batches { Batch }
import ./powers { PrimePower }
import ./runs { Run }
import ./sieve
import ./windows { Factors }

// The most segments that are sieved before their results are handed on.
const max_segments_per_round = 64

type Plan {
  sieved: List<Run>,
  windowed: List<Run>,
  // Primes up to this are found by sieving for all the runs, before any window is factored. A
  // search that one of them ends then never pays for the windows.
  preview: Int,
}

// Returns every prime whose exponent isn't 0, in rising order.
pub fn list(product: [Run]) -> List<PrimePower> {
  var all = List<PrimePower>()
  each_batch(product, (take batch) => batch.list(), (take batch) => all.append(batch))
  all
}

// Goes through what `list` returns a batch at a time. `digest` runs on all cores, and `add` gets
// its results in order. That can end the search by failing.
pub fn each_batch<T: Owned, E>(
  product: [Run],
  digest: pure fn(take Batch) -> T,
  add: fn(take T) fails E,
) fails E {
  follow(plan_for(product), product, digest, add)
}

fn follow<T: Owned, E>(
  plan: Plan,
  product: [Run],
  digest: pure fn(take Batch) -> T,
  add: fn(take T) fails E,
) fails E {
  sieve_range(0, plan.preview, product, Factors.empty(), digest, add)
  from_windows = windows.factor(plan.windowed)
  last = max(plan.preview, plan.sieved.last()?.last else 0)
  sieve_range(plan.preview, last, plan.sieved, from_windows, digest, add)

  bounds = from_windows.bounds_from(last)
  digests = parallel.filled_by(bounds.size - 1, at => {
    digest(:listed(from_windows.between(bounds[at], bounds[at + 1])))
  })

  for each in take digests { add(each) }
}

// Returns about how many nanoseconds `each_batch` takes on one core.
pub fn cost(product: [Run]) -> F64 {
  plan = plan_for(product)
  sieving = if plan.sieved.last() is some(run) { sieve_cost(run.last) } else { 0.0 }
  sieving + plan.sieved.sum(legendre_cost) + plan.windowed.sum(windows.cost)
}

fn plan_for(product: [Run]) -> Plan {
  // Sieving further costs time, and saves some for each run that it reaches.
  var sieve_last = 0, best_gain = 0.0, saved = 0.0
  for run in product {
    saved += max(0.0, windows.cost(run) - legendre_cost(run))
    gain = saved - sieve_cost(run.last)
    if gain > best_gain { (sieve_last, best_gain) = (run.last, gain) }
  }

  var sieved = List<Run>(), windowed = List<Run>()
  for run in product {
    is_sieved = run.last <= sieve_last and legendre_cost(run) < windows.cost(run)
    if is_sieved { sieved.push(run) } else { windowed.push(run) }
  }

  // The preview takes about 2 ns a number for each run, and may add a tenth to the windows' time.
  affordable = windowed.sum(windows.cost) / 10.0 / (2.0 * F64(product.size + 1))
  preview = affordable.to_int_clamped(0, windowed.last()?.last else 0)
  Plan { sieved, windowed, preview: if preview < least_preview { 0 } else { preview } }
}

// A preview that's any shorter would spend most of its time in starting.
const least_preview = 10_000

// These two are in nanoseconds, like `windows.cost`.
fn sieve_cost(last: Int) -> F64 { 2000.0 + 0.3 * F64(last) }
fn legendre_cost(run: Run) -> F64 { 40.0 * F64(run.last).sqrt() }

// Hands on the powers of the primes above `after`, up to and including `last`, in the product of
// the runs and of `extra`.
fn sieve_range<T: Owned, E>(
  after: Int,
  last: Int,
  product: [Run],
  extra: Factors,
  digest: pure fn(take Batch) -> T,
  add: fn(take T) fails E,
) fails E {
  if after >= last { return }
  factorials = runs.as_factorials(product)

  // The rounds start small, since most searches that end early do so among the first primes.
  var bounds: List<Int> = [after], segments = 1
  while bounds[0] < last {
    while bounds.size <= segments and bounds.last() != last {
      invariant bounds.size >= 1
        and every bound in bounds { bound <= bounds[bounds.size - 1] <= last }

      done = bounds[bounds.size - 1]
      bounds.push(done + min(sieve.segment_size(done), last - done))
    }

    end = bounds[bounds.size - 1]
    sieving_primes = sieve.primes_up_to(end.isqrt())
    digests = parallel.filled_by(bounds.size - 1, segment => {
      (low, high) = (bounds[segment], bounds[segment + 1])
      found = Batch.new(low, high, factorials, sieving_primes)
      others = extra.between(low, high)
      digest(if others.is_empty() { found } else { :listed(powers.times(found.list(), others)) })
    })

    for each in take digests { add(each) }
    (bounds, segments) = ([end], min(8 * segments, max_segments_per_round))
  }
}
