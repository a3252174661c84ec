// Arithmetic on numbers that are written as prime powers. Each list has its primes in rising order,
// and no exponent of 0.

import ../formulas/runs { Factorial }
import ../valuation { is_prime }

pub data PrimePower { prime: Int, exponent: i128 }

pub fn times(a: [PrimePower], b: [PrimePower]) -> List<PrimePower> {
  claim every prime: Int {
    exponent_of(result, prime) == exponent_of(a, prime) + exponent_of(b, prime)
  }

  claim if are_in_order(a) and are_in_order(b) { are_in_order(result) }

  var product = List<PrimePower>(), i = 0, j = 0
  product.reserve(a.size + b.size)
  while i < a.size and j < b.size {
    invariant every prime: Int {
      exponent_of(product, prime) == exponent_of(a[..i], prime) + exponent_of(b[..j], prime)
    }

    if a[i].prime < b[j].prime {
      product.push(a[i])
      i += 1
    } else if b[j].prime < a[i].prime {
      product.push(b[j])
      j += 1
    } else {
      exponent = a[i].exponent + b[j].exponent
      if exponent != 0 { product.push(PrimePower { prime: a[i].prime, exponent }) }
      (i, j) = (i + 1, j + 1)
    }
  }

  product.extend(a[i..])
  product.extend(b[j..])
  product
}

// Sorts powers of different primes, which are usually in order already.
pub fn put_in_order(edit powers: [PrimePower]) {
  for at in 1..powers.size {
    if powers[at - 1].prime > powers[at].prime { return powers.sort_by_int(power => power.prime) }
  }
}

// Returns the powers whose primes are above `after`, up to and including `last`.
pub fn between(powers: [PrimePower], after: Int, last: Int) -> [PrimePower] {
  require after <= last

  up_to_last = powers[..powers.partition_point(power => power.prime <= last)]
  up_to_last[up_to_last.partition_point(power => power.prime <= after)..]
}

pub fn inverse(powers: [PrimePower]) -> List<PrimePower> {
  claim every prime: Int { exponent_of(result, prime) == -exponent_of(powers, prime) }
  claim if are_in_order(powers) { are_in_order(result) }

  powers.map(power => PrimePower { ..power, exponent: -power.exponent })
}

pub fn numerator(powers: [PrimePower]) -> List<PrimePower> {
  claim if are_in_order(powers) {
    are_in_order(result) and every prime: Int {
      exponent_of(result, prime) == max(0, exponent_of(powers, prime))
    }
  }

  powers.filter(power => power.exponent > 0)
}

pub fn denominator(powers: [PrimePower]) -> List<PrimePower> {
  claim if are_in_order(powers) {
    are_in_order(result) and every prime: Int {
      exponent_of(result, prime) == max(0, -exponent_of(powers, prime))
    }
  }

  inverse(powers.filter(power => power.exponent < 0))
}

// Writes each prime p as p! / (p - 1)!.
pub fn as_factorials(powers: [PrimePower]) -> List<Factorial> {
  claim if are_in_order(powers) {
    every prime: Int {
      if is_prime(prime) {
        runs.exponent_in_factorials(result, prime) == exponent_of(powers, prime)
      }
    }
  }

  var factorials = List<Factorial>()
  for at, power in powers {
    invariant if are_in_order(powers) {
      every prime: Int {
        if is_prime(prime) {
          runs.exponent_in_factorials(factorials, prime) == exponent_of(powers[..at], prime)
        }
      }
    }

    prove every prime: Int {
      if is_prime(power.prime) and is_prime(prime) {
        valuation.factors_in(power.prime, prime) == if power.prime == prime { 1 } else { 0 }
      }
    }

    factorials.push(Factorial { n: power.prime - 1, power: -power.exponent })
    factorials.push(Factorial { n: power.prime, power: power.exponent })
  }

  factorials
}

pub spec fn exponent_of(powers: [PrimePower], prime: Int) -> Int {
  powers.sum(power => if power.prime == prime { power.exponent } else { 0 })
}

// They're powers of primes, which rise.
pub spec fn are_in_order(powers: [PrimePower]) -> Bool {
  every j, power in powers {
    is_prime(power.prime) and every i in 0..j { powers[i].prime < power.prime }
  }
}
