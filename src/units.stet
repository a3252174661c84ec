// Finds the unit of a product of runs, which is what's left without a modulus's primes.
//
// The costs here only choose between ways of doing that, and can't change an answer.

import parallel
import ./exponents
import ./modular { Ratio }
import ./moduli { Factored }
import ./remainders
import ./runs { Run }

pub fn of_runs(product: [Run], modulus: Factored) -> Ratio {
  numbers_cost = F64(product.sum(Run.size)) * modulus.cost_per_number()
  if numbers_cost <= least_primes_cost or numbers_cost <= exponents.cost(product) {
    by_numbers(product, modulus)
  } else {
    by_primes(product, modulus)
  }
}

// Going through any product's primes takes this many nanoseconds.
const least_primes_cost = 2000.0

// This suits long runs of small numbers, which have far fewer primes than numbers.
fn by_primes(product: [Run], modulus: Factored) -> Ratio {
  remainders.of_runs(product, modulus.powers.map(power => power.prime), modulus.value)
}

// This many numbers are worth a core.
const piece_size = 1 << 12
const most_parts = 500

// Multiplies the numbers one by one, which is always quicker than factoring them.
fn by_numbers(product: [Run], modulus: Factored) -> Ratio {
  product_over(product, product.sum(Run.size) > piece_size, modulus.value, run => {
    Ratio.power_of(multiply_in_pieces(run, modulus), run.power, modulus.value)
  })
}

fn multiply_in_pieces(run: Run, modulus: Factored) -> u64 {
  if run.size() <= piece_size { return modulus.multiply_units(run.after, run.last) }
  parallel.fold(
    run.size().ceil_div(piece_size),
    most_parts,
    u64(1),
    (total, at) => {
      after = run.after + at * piece_size
      piece = modulus.multiply_units(after, after + min(piece_size, run.last - after))
      total = modular.times(total, piece, modulus.value)
    },
    (total, later) => { total = modular.times(total, later, modulus.value) },
  )
}

// Multiplies what `of_run` gives for each run, on all cores if `is_shared`.
inline fn product_over(
  product: [Run],
  is_shared: Bool,
  modulus: u64,
  of_run: pure fn(Run) -> Ratio,
) -> Ratio {
  if is_shared {
    return parallel.reduce(
      product,
      Ratio {},
      (total, run) => total.times(of_run(run), modulus),
      (a, b) => a.times(b, modulus),
    )
  }

  var total = Ratio {}
  for run in product { total = total.times(of_run(run), modulus) }
  total
}
