// Adds up terms that are too far apart for close_terms.stet, leaving out the largest factor that
// they all share.
//
// Each half of the terms is added first, without the factor that just that half shares, which is
// usually much larger. Only the ratios of neighboring terms are ever factored, and those are often
// far smaller than the terms themselves.

import big { Integer }
import parallel
import ../expanding/expansion
import ../expanding/packed { Packed }
import ../expanding/sizes
import ../formulas/runs
import ../formulas/spans { Product }
import ../multiplying/multiply
import ../primes/powers { PrimePower }
import ../problem { Problem }
import ../valuation { is_prime }
import ./steps { Term }

// The sum of some neighboring terms. Every field is of the terms divided by their shared factor,
// which leaves whole numbers that have no prime in common.
type Stretch {
  first: List<PrimePower>,
  last: List<PrimePower>,
  // The base-2 logarithm of the total, if every term were positive.
  log2: F64,
  total: Integer,
}

// A rehearsal does all but the long arithmetic, so it finds any refusal before that starts.
type Pass = rehearsal | real

// From this many terms on, a sum's halves are worth a core each.
const least_shared_terms = 64

// Returns the shared factor, and what it has to be multiplied by to give the sum.
pub fn add(terms: [Term], max_bits: Int) -> (Product, Integer) fails Problem {
  require not terms.is_empty()
  claim if fails { total_of never called }
  claim if succeeds and expansion.is_factoring_right(max_bits) {
    steps.is_all_that_is_shared(result.0, terms)
  }

  rehearsed = add_stretch(terms, max_bits, :rehearsal)
  shared_factor = runs.of_factorials(
    terms[0].magnitude.factorials() + powers.as_factorials(powers.inverse(rehearsed.first))
  )

  (Product.of_runs(shared_factor), total_of(terms, max_bits))
}

// Does the long arithmetic, for terms that have passed their rehearsal.
pub fn total_of(terms: [Term], max_bits: Int) -> Integer {
  stretch = add_stretch(terms, max_bits, :real) catch _ {
    panic("the rehearsal had the same sizes")
  }

  stretch.total
}

// allow(may-not-terminate): each call halves the list.
fn add_stretch(terms: [Term], max_bits: Int, pass: Pass) -> Stretch fails Problem {
  require not terms.is_empty()
  claim if succeeds and expansion.is_factoring_right(max_bits) { result.is_of(terms) }

  if terms.size == 1 {
    total = Integer.from_int(if terms[0].is_negative { -1 } else { 1 })
    return Stretch { first: [], last: [], log2: 0.0, total }
  }

  (low, high) = (terms[..terms.size / 2], terms[terms.size / 2..])
  step_runs = spans.quotient(high[0].magnitude, low[low.size - 1].magnitude)
  step = expansion.powers_within(step_runs, max_bits)
  prove if expansion.is_factoring_right(max_bits) { expansion.is_factoring(step, step_runs) }

  if terms.size < least_shared_terms {
    return join(
      add_stretch(low, max_bits, pass),
      step,
      add_stretch(high, max_bits, pass),
      max_bits,
      pass,
    )
  }

  halves = parallel.both_complete(
    () => add_stretch(low, max_bits, pass),
    () => add_stretch(high, max_bits, pass),
  )
  join(halves.0, step, halves.1, max_bits, pass)
}

// `step` is the first term of `high` divided by the last term of `low`.
fn join(low: Stretch, step: [PrimePower], high: Stretch, max_bits: Int, pass: Pass) -> Stretch
    fails Problem {
  claim if pass == :rehearsal or fails { scaled never called }
  claim if succeeds and low.is_in_order() and high.is_in_order() and powers.are_in_order(step) {
    result.is_in_order() and every prime: Int { result.joins(low, step, high, prime) }
  }

  // This is high's shared factor divided by low's. Its numerator is the part of high's that low
  // lacks, which high now has to take back, and its denominator is the same for low.
  ratio = powers.times(powers.times(low.last, step), powers.inverse(high.first))
  (low_scale, high_scale) = (packed.denominator_of(ratio), packed.numerator_of(ratio))

  log2 = sizes.log2_of_sum(low.log2 + low_scale.log2, high.log2 + high_scale.log2)
  if not sizes.near(log2).surely_fits(:bits(max_bits)) { fail :too_large(max_bits) }

  Stretch {
    first: powers.times(low.first, powers.denominator(ratio)),
    last: powers.times(high.last, powers.numerator(ratio)),
    log2,
    total: match pass {
      :rehearsal => Integer.from_int(0)
      :real => scaled(low.total, low_scale).add(scaled(high.total, high_scale))
    },
  }
}

fn scaled(total: Integer, take scale: Packed) -> Integer {
  Integer.from_sign_and_magnitude(total.negative, multiply.product(total.magnitude, scale.expand()))
}

// The claims above are written in terms of these definitions, which are never compiled.

spec fn Stretch.is_in_order(self) -> Bool {
  powers.are_in_order(@first) and powers.are_in_order(@last)
}

spec fn Stretch.is_of(self, terms: [Term]) -> Bool {
  terms.size > 0 and @is_in_order() and every prime: Int {
    if is_prime(prime) {
      least = steps.least_exponent(terms, prime)
      powers.exponent_of(@first, prime) == terms[0].magnitude.exponent(prime) - least
        and powers.exponent_of(@last, prime)
          == terms[terms.size - 1].magnitude.exponent(prime) - least
    }
  }
}

spec fn Stretch.joins(self, low: Stretch, step: [PrimePower], high: Stretch, prime: Int) -> Bool {
  rise = powers.exponent_of(low.last, prime)
    + powers.exponent_of(step, prime)
    - powers.exponent_of(high.first, prime)
  powers.exponent_of(@first, prime) == powers.exponent_of(low.first, prime) + max(0, -rise)
    and powers.exponent_of(@last, prime) == powers.exponent_of(high.last, prime) + max(0, rise)
}
