// Expands a product of runs, once it's known to fit the caller's limit.
//
// A `factor` is already multiplied out, and is 1 except for a sum. It can't be 0, or share a prime
// with the denominator.

import big { Nat }
import ../formulas/runs { Run }
import ../multiplying/multiply
import ../primes/exponents
import ../primes/powers { PrimePower }
import ../problem { Problem }
import ../valuation
import ./limits { Limit, Wanted }
import ./packed { Packed }
import ./sizes { Logarithm }

pub fn whole(product: [Run], factor: Nat, limit: Limit) -> Nat fails Problem {
  require not factor.is_zero()
  claim if fails { Packed.expand never called }

  (numerator, _) = measure(product, factor, limit, :whole)
  multiply_out(numerator, factor)
}

// Returns the numerator and the denominator, in lowest terms.
pub fn fraction(product: [Run], factor: Nat, limit: Limit) -> (Nat, Nat) fails Problem {
  require not factor.is_zero()
  claim if fails { Packed.expand never called }

  (numerator, denominator) = measure(product, factor, limit, :fraction)
  (multiply_out(numerator, factor), denominator.expand())
}

pub fn multiply_out(take primes: Packed, factor: Nat) -> Nat {
  number = primes.expand()
  if factor.to_u64() == 1 { number } else { multiply.product(number, factor) }
}

// Returns the product's prime powers, but gives up once its numerator or its denominator surely has
// more than `max_bits` bits.
pub fn powers_within(product: [Run], max_bits: Int) -> List<PrimePower> fails Problem {
  checked_powers(product, (above, below) => {
    if above.surely_exceeds(:bits(max_bits)) or below.surely_exceeds(:bits(max_bits)) {
      fail Problem.too_large(max_bits)
    }
  })
}

// Returns the powers of the product's denominator, which is still to be canceled against `rest`. It
// gives up once no canceling could leave what's wanted.
pub fn denominator_to_cancel(
  product: [Run],
  rest: Nat,
  limit: Limit,
  wanted: Wanted,
) -> List<PrimePower> fails Problem {
  require not rest.is_zero()
  claim if fails why { sizes.is_justified(why, limit) }

  // Canceling can't divide the denominator by more than `rest`.
  over_rest = sizes.of_nat(rest).negated()
  found = checked_powers(product, (above, below) => {
    if wanted == :whole and below.surely_exceeds(:bits(rest.bit_length())) {
      fail Problem.not_whole
    }

    if above.surely_exceeds(limit) or below.plus(over_rest).surely_exceeds(limit) {
      fail limit.refusal()
    }
  })

  powers.denominator(found)
}

// Returns the product's prime powers, unless `check` fails. As they're found, that's told how large
// the numerator and the denominator are at least.
fn checked_powers(product: [Run], check: fn(Logarithm, Logarithm) fails Problem) -> List<PrimePower>
    fails Problem {
  size = sizes.of_runs(product)
  check(size, size.negated())

  var found = List<PrimePower>(), above = 0.0, below = 0.0
  exponents.each_batch(
    product,
    (take batch) => batch.list(),
    (take batch) => {
      for power in batch {
        log2 = F64(power.exponent) * F64(power.prime).log2()
        if log2 > 0.0 { above += log2 } else { below -= log2 }
      }

      check(sizes.near(above), sizes.near(below))
      found.append(batch)
    },
  )

  powers.put_in_order(edit found)
  found
}

// Returns the packed numerator and denominator, if both fit. It gives up as soon as it can tell
// that one doesn't, so a refusal holds little more memory than the limit allows.
fn measure(product: [Run], factor: Nat, limit: Limit, wanted: Wanted) -> (Packed, Packed)
    fails Problem {
  claim if fails why { sizes.is_justified(why, limit) }

  size = sizes.of_runs(product).plus(sizes.of_nat(factor))
  if size.surely_exceeds(limit) { fail limit.refusal() }
  if size.negated().surely_exceeds(limit) {
    fail if wanted == :whole { Problem.not_whole } else { limit.refusal() }
  }

  var numerator = Packed.one(), denominator = Packed.one()
  exponents.each_batch(
    product,
    (take batch) => packed.fraction_of(batch),
    (take batch) => {
      numerator.absorb(batch.0)
      denominator.absorb(batch.1)
      if wanted == :whole and not denominator.is_one() { fail Problem.not_whole }
      if sizes.near(max(numerator.log2, denominator.log2)).surely_exceeds(limit) {
        fail limit.refusal()
      }
    },
  )

  if not sizes.product_fits(numerator, factor, limit)
      or not sizes.product_fits(denominator, Nat.from_u64(1), limit) {
    fail limit.refusal()
  }

  (numerator, denominator)
}

// What's only tested of `powers_within`: the powers that it finds are those of the product.
pub spec fn is_factoring_right(max_bits: Int) -> Bool {
  opaque

  every product: List<Run> {
    if runs.are_apart(product) and powers_within(product, max_bits) returns found {
      is_factoring(found, product)
    }
  }
}

pub spec fn is_factoring(found: [PrimePower], product: [Run]) -> Bool {
  powers.are_in_order(found) and every prime: Int {
    if valuation.is_prime(prime) {
      powers.exponent_of(found, prime) == runs.exponent_in_runs(product, prime)
    }
  }
}
