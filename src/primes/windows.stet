// Factors runs by factoring each of their numbers. For a short run of large numbers, as in
// C(10^18, 3), that's far less work than visiting every prime below it.

import parallel
import ../formulas/runs { Run }
import ./powers { PrimePower }
import ./sieve
import ./words

// A run is cut into windows of at most this many numbers, which fit in a core's cache.
const window_size = 1 << 17

// Windows are handed to the cores in tasks of at least this many nanoseconds, or one at a time.
const least_task_cost = 200_000.0

// Every batch looks through each task's hits, so short windows make about this many tasks at most.
const most_tasks = 64.0

// Returns about how many nanoseconds it takes to factor a run here.
pub fn cost(run: Run) -> F64 {
  needs_rho = sieving_limit(run) < run.last.isqrt()
  each = if needs_rho { 500.0 + F64(run.last).sqrt().sqrt() / 4.0 } else { 30.0 }
  500.0 + F64(run.size()) * each
}

// Primes up to this are divided out of a whole window at once. Each costs a division whether or not
// it has a multiple there, so a small window tries fewer.
fn sieving_limit(run: Run) -> Int {
  min(run.last.isqrt(), 64 * (min(run.size(), window_size) + 6))
}

// A prime divides the numbers in one window `count` times.
data Hit { prime: Int, window: u32, count: u32 }

// The primes of some runs, as each task found them. A prime may have several hits.
//
// Sorting them all would need several copies. So each task's are only in the order of their bands,
// and the rest of the sorting is done a batch at a time.
pub type Factors { hits: List<List<Hit>>, windows: List<Run> }

// A band has the numbers that share their length and their first three bits.
inline fn band_of(n: Int) -> Int {
  require n >= 0

  dropped = max(0, u64(n).bit_width() - 3)
  4 * dropped + (n >> dropped)
}

const band_count = band_of(Int.max_value()) + 1

fn last_in_band(band: Int) -> Int {
  dropped = max(0, band / 4 - 1)
  ((band - 4 * dropped) << dropped) + ((1 << dropped) - 1)
}

pub fn Factors.empty() -> Factors { Factors { hits: [], windows: [] } }

// An odd prime. A number is a multiple of it exactly when multiplying by the inverse, modulo 2^64,
// gives at most `largest_quotient`, and that's then the quotient.
pub data Divisor { prime: Int, inverse: u64, largest_quotient: u64 }

pub inline fn Divisor.new(prime: Int) -> Divisor {
  Divisor {
    prime,
    inverse: words.inverse(u64(prime)),
    largest_quotient: u64.max_value() / u64(prime),
  }
}

fn divisors_up_to(limit: Int) -> List<Divisor> { sieve.primes_up_to(limit)[1..].map(Divisor.new) }

// Short runs need no others, and would spend most of their time in finding these.
const first_limit = 4096
const first_divisors: List<Divisor> = divisors_up_to(first_limit)

pub fn factor(product: [Run]) -> Factors {
  if product.is_empty() { return Factors.empty() }
  task_cost = max(least_task_cost, product.sum(cost) / most_tasks)
  var windows = List<Run>(), starts: List<Int> = [0], limit = 2, pending = 0.0
  for run in product {
    limit = max(limit, sieving_limit(run))
    for after in run.after..run.last by window_size {
      if pending > task_cost {
        starts.push(windows.size)
        pending = 0.0
      }

      window = Run { ..run, after, last: after + min(window_size, run.last - after) }
      windows.push(window)
      pending += cost(window)
    }
  }

  found_divisors = if limit > first_limit { divisors_up_to(limit) } else { [] }
  divisors = if limit > first_limit { found_divisors[..] } else { first_divisors[..] }
  starts.push(windows.size)
  found = parallel.filled_by(starts.size - 1, task => {
    var hits = List<Hit>(), cofactors = List<u64>()
    for at in starts[task]..starts[task + 1] {
      factor_window(windows[at], u32(at), divisors, edit cofactors, edit hits)
    }

    by_bands(hits)
  })

  Factors { hits: found, windows }
}

fn by_bands(take hits: List<Hit>) -> List<Hit> {
  if hits.size < band_count { return hits.sorted_by(hit => hit.prime) }
  var starts = List.filled(band_count + 1, 0)
  var sorted = List.filled(hits.size, Hit { prime: 0, window: 0, count: 0 })
  for hit in hits { starts[band_of(hit.prime) + 1] += 1 }
  for band in 0..band_count { starts[band + 1] += starts[band] }
  for hit in hits {
    edit start = starts[band_of(hit.prime)]
    sorted[start] = hit
    start += 1
  }

  sorted
}

// Returns the hits of the bands from `first` to `last`.
fn in_bands(hits: [Hit], first: Int, last: Int) -> [Hit] {
  up_to_last = hits[..hits.partition_point(hit => band_of(hit.prime) <= last)]
  up_to_last[up_to_last.partition_point(hit => band_of(hit.prime) < first)..]
}

// `cofactors` is scratch space.
simd fn factor_window(
  window: Run,
  number: u32,
  divisors: [Divisor],
  edit cofactors: List<u64>,
  edit hits: List<Hit>,
) {
  cofactors.clear()
  cofactors.grow_to(window.size(), 0)
  hits.reserve(window.size() + window.size() / 4)
  var twos = 0
  for at, edit cofactor in cofactors {
    n = u64(window.after + 1 + at)
    cofactor = n >> n.trailing_zeros()
    twos += n.trailing_zeros()
  }

  if twos > 0 {
    hits.push(Hit { prime: 2, window: number, count: u32(twos) })
  }

  limit = sieving_limit(window)
  for divisor in divisors {
    if divisor.prime > limit { break }
    count = divide_out(edit cofactors, divisor.prime - 1 - window.after % divisor.prime, divisor)
    if count > 0 {
      hits.push(Hit { prime: divisor.prime, window: number, count: u32(count) })
    }
  }

  // A cofactor has no prime up to the limit, so it's a prime unless it has room for two larger
  // ones.
  var doubtful = List<Int>()
  for cofactor in cofactors {
    if cofactor >= (limit + 1) * (limit + 1) {
      doubtful.push(Int(cofactor))
    } else {
      hits.push(Hit { prime: Int(cofactor), window: number, count: 1 })
      hits.truncate(hits.size - Int(cofactor == 1))
    }
  }

  if doubtful.is_empty() { return }
  for primes in factor_each(doubtful) {
    for prime in primes { hits.push(Hit { prime, window: number, count: 1 }) }
  }
}

// Returns all the numbers' primes, in groups. This is the slow part, so the cores share it.
fn factor_each(numbers: [Int]) -> List<List<Int>> {
  group_size = 64
  parallel.filled_by(numbers.size.ceil_div(group_size), group => {
    numbers[group * group_size..min(numbers.size, (group + 1) * group_size)].flat_map(
      words.prime_factors
    )
  })
}

// Removes every factor of a prime from its multiples, the first of which is at `first`. Returns how
// many it removed.
inline fn divide_out(edit cofactors: [u64], first: Int, divisor: Divisor) -> Int {
  require first >= 0, divisor.prime >= 2

  var count = 0
  for at in first..cofactors.size by divisor.prime {
    var cofactor = cofactors[at]
    loop {
      (cofactor, count) = (cofactor *% divisor.inverse, count + 1)
      if cofactor *% divisor.inverse > divisor.largest_quotient { break }
    }

    cofactors[at] = cofactor
  }

  count
}

// Returns the powers of the primes above `after`, up to and including `last`.
pub fn Factors.between(self, after: Int, last: Int) -> List<PrimePower> {
  var hits = List<Hit>()
  if after >= last { return [] }
  for task in @hits {
    for hit in in_bands(task, band_of(after + 1), band_of(last)) {
      if after < hit.prime <= last { hits.push(hit) }
    }
  }

  hits.sort_by_int(hit => hit.prime)
  var found = List<PrimePower>(), exponent: i128 = 0
  found.reserve(hits.size)
  for at, hit in hits {
    exponent += i128(@windows[hit.window].power) * hit.count
    if hits.get(at + 1)?.prime == hit.prime { continue }
    if exponent != 0 { found.push(PrimePower { prime: hit.prime, exponent }) }
    exponent = 0
  }

  found
}

// Returns rising bounds that start with `after`, and cut the primes above it into batches.
pub fn Factors.bounds_from(self, after: Int) -> List<Int> {
  var bounds: List<Int> = [after], pending = 0
  if @hits.sum(task => task.size) > least_batch {
    for band in band_of(after)..=band_of(@windows.last()?.last else 0) {
      pending += @hits.sum(task => in_bands(task, band, band).size)
      if pending > least_batch {
        bounds.push(last_in_band(band))
        pending = 0
      }
    }
  }

  bounds.push(Int.max_value())
  bounds
}

const least_batch = 2048
