// Finds the exponent of every prime in a product of runs.
//
// Long runs share one sieve, and Legendre's formula gives each prime's exponent in them. Short runs
// are left to windows.stet. The costs here only choose between the two, and can't change an answer.

import parallel
import ../formulas/runs { Run }
import ./batches { Batch }
import ./powers { PrimePower }
import ./sieve
import ./windows { Factors }

// The most segments that are sieved before their results are handed on.
const max_segments_per_round = 64

type Plan {
  sieved: List<Run>,
  windowed: List<Run>,
  // Primes up to this are found by sieving for all the runs, before any window is factored. A
  // search that one of them ends then never pays for the windows.
  preview: Int,
  // Windows that would take too much memory together are factored this many numbers at a time.
  piece_size: Int? = none,
}

// Returns every prime whose exponent isn't 0, in rising order.
pub fn list(product: [Run]) -> List<PrimePower> {
  var all = List<PrimePower>()
  each_batch(product, (take batch) => batch.list(), (take batch) => all.append(batch))
  powers.put_in_order(edit all)
  all
}

// Goes through what `list` returns a batch at a time. A batch's primes rise, but the batches may
// come in any order. `digest` runs on all cores, and `add` gets its results. That can end the
// search by failing.
pub fn each_batch<T: Owned, E>(
  product: [Run],
  digest: pure fn(take Batch) -> T,
  add: fn(take T) fails E,
) fails E {
  follow(plan_for(product), product, digest, add)
}

fn follow<T: Owned, E>(
  plan: Plan,
  product: [Run],
  digest: pure fn(take Batch) -> T,
  add: fn(take T) fails E,
) fails E {
  last = max(plan.preview, plan.sieved.last()?.last else 0)
  if plan.piece_size is some(size) {
    sieve_range(0, last, product, Factors.empty(), digest, add)
    return factor_in_pieces(last, plan.windowed, size, digest, add)
  }

  sieve_range(0, plan.preview, product, Factors.empty(), digest, add)
  from_windows = windows.factor(plan.windowed)
  sieve_range(plan.preview, last, plan.sieved, from_windows, digest, add)
  hand_on(last, from_windows, (take found) => digest(:listed(found)), add)
}

// Hands on the powers of the primes above `after`, and keeps nothing from one piece to the next.
// Each prime comes with the first piece that it divides, and has its exponent in the whole product.
fn factor_in_pieces<T: Owned, E>(
  after: Int,
  product: [Run],
  piece_size: Int,
  digest: pure fn(take Batch) -> T,
  add: fn(take T) fails E,
) fails E {
  for at, run in product {
    for start in run.after..run.last by piece_size {
      piece = Run { after: start, last: start + min(piece_size, run.last - start), power: 1 }
      var earlier = copy product[..at]
      if start > run.after { earlier.push(Run { ..run, last: start }) }
      hand_on(
        after,
        windows.factor([piece]),
        (take found) => digest(:listed(new_powers(found, earlier, product))),
        add,
      )
    }
  }
}

// Returns the product's powers of the primes that were found, unless they divide an earlier run.
fn new_powers(found: [PrimePower], earlier: [Run], product: [Run]) -> List<PrimePower> {
  var all = List<PrimePower>()
  for power in found {
    if earlier.any(run => run.has_multiple_of(power.prime)) { continue }

    // Most runs have no multiple of it, which takes only one division to tell.
    exponent = product.sum(run => {
      if run.has_multiple_of(power.prime) { runs.exponent_in([run], power.prime) } else { 0 }
    })

    if exponent != 0 { all.push(PrimePower { ..power, exponent }) }
  }

  all
}

// Hands on the powers of the primes above `after`.
fn hand_on<T: Owned, E>(
  after: Int,
  factors: Factors,
  digest: pure fn(take List<PrimePower>) -> T,
  add: fn(take T) fails E,
) fails E {
  bounds = factors.bounds_from(after)
  digests =
    parallel.filled_by(bounds.size - 1, at => digest(factors.between(bounds[at], bounds[at + 1])))
  for each in take digests { add(each) }
}

// Returns about how many nanoseconds `each_batch` takes on one core.
pub fn cost(product: [Run]) -> F64 {
  plan = plan_for(product)
  sieving = if plan.sieved.last() is some(run) { sieve_cost(run.last) } else { 0.0 }
  sieving + plan.sieved.sum(legendre_cost) + plan.windowed.sum(windows.cost)
}

fn plan_for(product: [Run]) -> Plan {
  // Sieving further costs time, and saves some for each run that it reaches.
  var sieve_last = 0, best_gain = 0.0, saved = 0.0
  for run in product {
    saved += max(0.0, windows.cost(run) - legendre_cost(run))
    gain = saved - sieve_cost(run.last)
    if gain > best_gain { (sieve_last, best_gain) = (run.last, gain) }
  }

  var sieved = List<Run>(), windowed = List<Run>()
  for run in product {
    is_sieved = run.last <= sieve_last and legendre_cost(run) < windows.cost(run)
    if is_sieved { sieved.push(run) } else { windowed.push(run) }
  }

  // The preview takes about 2 ns a number for each run, and may add a tenth to the windows' time.
  affordable = windowed.sum(windows.cost) / 10.0 / (2.0 * F64(product.size + 1))
  preview = affordable.to_int_clamped(0, windowed.last()?.last else 0)

  // Pieces cost each prime a division for each run, so many short runs are better held at once.
  is_held = windowed.sum(Run.size) <= max(usual_piece_size, windowed.size * most_held_per_run)
  Plan {
    sieved,
    windowed,
    preview: if preview < least_preview { 0 } else { preview },
    piece_size: if is_held { none } else { usual_piece_size },
  }
}

// These count numbers, each of which takes about 20 bytes once it's factored.
const usual_piece_size = 1 << 22
const most_held_per_run = 1 << 20

// A preview that's any shorter would spend most of its time in starting.
const least_preview = 10_000

// These two are in nanoseconds, like `windows.cost`.
fn sieve_cost(last: Int) -> F64 { 2000.0 + 0.3 * F64(last) }
fn legendre_cost(run: Run) -> F64 { 40.0 * F64(run.last).sqrt() }

// Hands on the powers of the primes above `after`, up to and including `last`, in the product of
// the runs and of `extra`.
fn sieve_range<T: Owned, E>(
  after: Int,
  last: Int,
  product: [Run],
  extra: Factors,
  digest: pure fn(take Batch) -> T,
  add: fn(take T) fails E,
) fails E {
  if after >= last { return }
  factorials = runs.as_factorials(product)

  // The rounds start small, since most searches that end early do so among the first primes.
  var bounds: List<Int> = [after], segments = 1
  while bounds[0] < last {
    while bounds.size <= segments and bounds.last() != last {
      invariant bounds.size >= 1
        and every bound in bounds { bound <= bounds[bounds.size - 1] <= last }

      done = bounds[bounds.size - 1]
      bounds.push(done + min(sieve.segment_size(done), last - done))
    }

    end = bounds[bounds.size - 1]
    sieving_primes = sieve.primes_up_to(end.isqrt())
    digests = parallel.filled_by(bounds.size - 1, segment => {
      (low, high) = (bounds[segment], bounds[segment + 1])
      found = Batch.new(low, high, factorials, sieving_primes)
      others = extra.between(low, high)
      digest(if others.is_empty() { found } else { :listed(powers.times(found.list(), others)) })
    })

    for each in take digests { add(each) }
    (bounds, segments) = ([end], min(8 * segments, max_segments_per_round))
  }
}
