// Splits a value into its powers of a modulus's primes, and the rest of it, which is its *unit*.
//
// A unit has no prime of the modulus, so it can be divided by, and it's never the reason that a
// residue is 0 or that there's none. Modulo 10, the unit of 7! / 100 is 63.

import ../formulas/spans { Product }
import ../primes/powers { PrimePower }
import ../primes/windows { Divisor }
import ../primes/words
import ../valuation { is_prime }
import ./modular { Ratio }

// A modulus from 2 up, and its prime powers in rising order.
pub type Factored {
  pub readonly value: u64,
  pub readonly powers: List<PrimePower>,
  odd_primes: List<Divisor>,
}

pub fn Factored.new(modulus: Int) -> Factored {
  require modulus >= 2

  var found = List<PrimePower>()
  words.each_prime_power(modulus, (prime, exponent) => found.push(PrimePower { prime, exponent }))
  odd_primes = found[Int(modulus % 2 == 0)..].map(power => Divisor.new(power.prime))
  Factored { value: u64(modulus), powers: found, odd_primes }
}

// Returns the modulus times a power of each of its primes, unless that doesn't fit in an Int.
pub fn Factored.raised(self, exponents: [i128]) -> Factored? {
  var value = Int(@value), raised = copy @powers
  for at, edit power in raised {
    value = try value.checked_mul(try power.prime.checked_pow(try Int.of(exponents[at])))
    power.exponent += exponents[at]
  }

  Factored { ..self, value: u64(value), powers: raised }
}

// Returns `total` times the unit of n.
pub inline fn Factored.times_unit(self, total: u64, n: Int) -> u64 {
  require n >= 1

  var unit = u64(n)
  if @value % 2 == 0 { unit >>= unit.trailing_zeros() }
  for divisor in @odd_primes {
    while unit *% divisor.inverse <= divisor.largest_quotient { unit *%= divisor.inverse }
  }

  modular.times(total, unit, @value)
}

// Multiplies the units of the numbers above `after`, up to and including `last`.
pub inline fn Factored.multiply_units(self, after: Int, last: Int) -> u64 {
  var total: u64 = 1
  for before in after..last { total = @times_unit(total, before + 1) }
  total
}

// Returns about how many nanoseconds `multiply_units` takes for each number.
pub fn Factored.cost_per_number(self) -> F64 { modular.cost + F64(@odd_primes.size) }

// Returns the part of a product's denominator that's made of the modulus's primes.
pub fn Factored.denominator_of(self, product: Product) -> List<PrimePower> {
  claim if powers.are_in_order(@powers) { is_denominator(result, @powers, product) }

  var found = List<PrimePower>()
  if product.is_plainly_whole() { return found }
  for power in @powers {
    exponent = product.exponent_of(power.prime)
    if exponent < 0 { found.push(PrimePower { ..power, exponent: -exponent }) }
  }

  found
}

// Returns the remainder of the part of a product's numerator that's made of the modulus's primes.
pub fn Factored.numerator_of(self, product: Product) -> u64 {
  var total: u64 = 1
  for power in @powers {
    exponent = max(0, product.exponent_of(power.prime))
    total = modular.times(total, modular.pow(u64(power.prime), exponent, @value), @value)
  }

  total
}

// Works out a ratio whose denominator is a unit.
pub fn Factored.divided(self, ratio: Ratio) -> u64 {
  ratio.quotient(@value) else panic("a unit has an inverse")
}

// The rest is for claims, and is never compiled.

// What's only tested of `Factored.new`: it finds just the primes that divide the modulus, in order.
pub spec fn is_factoring_right(modulus: Int) -> Bool {
  if modulus >= 2 and Factored.new(modulus) returns found {
    powers.are_in_order(found.powers) and every prime: Int {
      if is_prime(prime) { has_prime(found.powers, prime) == (modulus % prime == 0) }
    }
  }
}

pub spec fn has_prime(all: [PrimePower], prime: Int) -> Bool {
  any power in all { power.prime == prime }
}

// It has those of the candidates' primes whose exponents are negative, in order.
pub spec fn is_denominator(
  found: [PrimePower],
  candidates: [PrimePower],
  product: Product,
) -> Bool {
  powers.are_in_order(found)
    and (every power in found {
      has_prime(candidates, power.prime)
        and power.exponent == -product.exponent(power.prime)
        and power.exponent > 0
    })
    and every power in candidates {
      product.exponent(power.prime) >= 0 or has_prime(found, power.prime)
    }
}
