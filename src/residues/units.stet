// Finds the unit of a product of runs, which is what's left without a modulus's primes.
//
// The costs here only choose between ways of doing that, and can't change an answer.

import parallel
import ../formulas/runs { Run }
import ../primes/exponents
import ./blocks { Blocks, Shape }
import ./modular { Ratio }
import ./moduli { Factored }
import ./remainders

// Finds the units of one product or of many, all for the same modulus. It makes blocks once they
// would have saved more than they cost, and then keeps them.
pub type Finder {
  pub readonly modulus: read Factored,
  blocks: List<Blocks> = [],
  missed: F64 = 0.0,
}

pub fn Finder.new(modulus: Factored) -> Finder { Finder { modulus } }

pub fn Finder.unit_of(edit self, product: [Run]) -> Ratio {
  cost_per_number = @modulus.cost_per_number()
  numbers_cost = F64(product.sum(Run.size)) * cost_per_number
  if numbers_cost <= least_cost { return by_numbers(product, @modulus) }
  primes_cost = exponents.cost(product)

  // With blocks, a run costs the same however long it is.
  shapes = @modulus.powers.map(Shape.new)
  run_cost = 2.0 * shapes.sum(shape => shape.factorial_cost(product[product.size - 1].last))
  longest = (run_cost / cost_per_number).to_int_clamped(0, Int.max_value())
  saving = min(numbers_cost, primes_cost)
    - F64(product.sum(run => min(run.size(), longest))) * cost_per_number

  if saving > 0.0 and @blocks.is_empty() {
    @missed += saving
    if @missed > shapes.sum(Shape.cost) { @blocks = shapes.map(Blocks.new) }
  }

  if saving > 0.0 and not @blocks.is_empty() {
    by_blocks(product.filter(run => run.size() > longest), @blocks, @modulus)
      .times(by_numbers(product.filter(run => run.size() <= longest), @modulus), @modulus.value)
  } else if numbers_cost <= primes_cost {
    by_numbers(product, @modulus)
  } else {
    by_primes(product, @modulus)
  }
}

// No other way takes fewer nanoseconds than this.
const least_cost = 2000.0

// Works modulo each of the modulus's prime powers, and joins the answers by the Chinese remainder
// theorem. This suits runs that are far longer than the modulus's primes.
fn by_blocks(product: [Run], all: [Blocks], modulus: Factored) -> Ratio {
  counts = modulus.powers.map(power => runs.exponent_in(product, power.prime))
  var above: u64 = 0, below: u64 = 0
  for blocks in all {
    part = blocks.shape.modulus
    var unit = product_over(product, product.size >= least_shared_runs, part, run => {
      Ratio { above: blocks.factorial(run.last), below: blocks.factorial(run.after) }.pow(
        run.power, part,
      )
    })

    // The blocks leave out only their own prime.
    for at, power in modulus.powers {
      if power.prime == blocks.shape.prime { continue }
      unit = unit.times(Ratio.power_of(u64(power.prime), -counts[at], part), part)
    }

    // This is a multiple of every other part. It scales both sides alike, so it needs no inverse.
    others = modulus.value / part
    above = modular.plus(above, others * unit.above, modulus.value)
    below = modular.plus(below, others * unit.below, modulus.value)
  }

  Ratio { above, below }
}

const least_shared_runs = 4

// This suits long runs of small numbers, which have far fewer primes than numbers.
fn by_primes(product: [Run], modulus: Factored) -> Ratio {
  remainders.of_runs(product, modulus.powers.map(power => power.prime), modulus.value)
}

// This many numbers are worth a core.
const piece_size = 1 << 12
const most_parts = 500

// Multiplies the numbers one by one, which is always quicker than factoring them.
fn by_numbers(product: [Run], modulus: Factored) -> Ratio {
  product_over(product, product.sum(Run.size) > piece_size, modulus.value, run => {
    Ratio.power_of(multiply_in_pieces(run, modulus), run.power, modulus.value)
  })
}

fn multiply_in_pieces(run: Run, modulus: Factored) -> u64 {
  if run.size() <= piece_size { return modulus.multiply_units(run.after, run.last) }
  parallel.fold(
    run.size().ceil_div(piece_size),
    most_parts,
    u64(1),
    (total, at) => {
      after = run.after + at * piece_size
      piece = modulus.multiply_units(after, after + min(piece_size, run.last - after))
      total = modular.times(total, piece, modulus.value)
    },
    (total, later) => { total = modular.times(total, later, modulus.value) },
  )
}

// Multiplies what `of_run` gives for each run, on all cores if `is_shared`.
inline fn product_over(
  product: [Run],
  is_shared: Bool,
  modulus: u64,
  of_run: pure fn(Run) -> Ratio,
) -> Ratio {
  if is_shared {
    return parallel.reduce(
      product,
      Ratio {},
      (total, run) => total.times(of_run(run), modulus),
      (a, b) => a.times(b, modulus),
    )
  }

  var total = Ratio {}
  for run in product { total = total.times(of_run(run), modulus) }
  total
}
