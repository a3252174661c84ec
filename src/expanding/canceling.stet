// Cancels a long number against a denominator whose primes are known. A tree of remainders finds
// their greatest common divisor in far less time than Euclid's algorithm.

import big { Nat }
import ../formulas/runs { Run }
import ../multiplying/multiply
import ../primes/powers { PrimePower }
import ../problem { Problem }
import ./expansion
import ./limits { Limit, Wanted }
import ./packed
import ./sizes

// Returns `product * n` as another product, times a number that has no prime of its denominator. It
// gives up once it's plain that the value doesn't fit the limit, or isn't what's wanted.
pub fn lowest_terms(product: [Run], n: Nat, limit: Limit, wanted: Wanted) -> (List<Run>, Nat)
    fails Problem {
  require not n.is_zero()
  claim expansion.multiply_out never called and multiply.product never called
  claim if fails why { sizes.is_justified(why, limit) }

  // Canceling doesn't change the value, so one that's plainly too large needn't wait for it.
  size = sizes.of_runs(product).plus(sizes.of_nat(n))
  if size.surely_exceeds(limit) { fail limit.refusal() }

  canceled = greatest_divisor(n, expansion.denominator_to_cancel(product, n, limit, wanted))
  factorials = runs.as_factorials(product) + powers.as_factorials(canceled)
  (runs.of_factorials(factorials), divide(n, canceled).quotient)
}

// Every exponent in `known` has to be positive.
fn greatest_divisor(n: Nat, known: [PrimePower]) -> List<PrimePower> {
  // Usually few of the primes divide n at all, and finding which takes only one of each.
  dividing = divisor_by_halves(n, known.map(power => PrimePower { ..power, exponent: 1 }))
  divisor_by_halves(
    n,
    dividing.map(found => powers.between(known, found.prime - 1, found.prime)[0]),
  )
}

// allow(may-not-terminate): each call halves the list, or the exponent of its one prime.
fn divisor_by_halves(n: Nat, known: [PrimePower]) -> List<PrimePower> {
  remainder = divide(n, known).remainder
  if remainder.is_zero() { return copy known }
  if known.size > 1 {
    half = known.size / 2
    return divisor_by_halves(remainder, known[..half]) + divisor_by_halves(remainder, known[half..])
  }

  // With one prime left, halve its exponent instead.
  power = known[0]
  if power.exponent == 1 { return [] }
  low = PrimePower { ..power, exponent: power.exponent / 2 }
  division = divide(remainder, [low])
  if not division.remainder.is_zero() { return divisor_by_halves(division.remainder, [low]) }
  high = PrimePower { ..power, exponent: power.exponent - low.exponent }
  powers.times([low], divisor_by_halves(division.quotient, [high]))
}

pub fn divide(n: Nat, divisor: [PrimePower]) -> big.NatDivision {
  primes = packed.numerator_of(divisor)

  // A denominator can be far too long to multiply out, even if the number is short.
  if sizes.near(primes.log2).surely_exceeds(:bits(n.bit_length())) {
    return big.NatDivision { quotient: Nat.zero(), remainder: copy n }
  }

  n.div_rem(primes.expand()) else panic("a product of primes isn't 0")
}
