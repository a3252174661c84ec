// Arithmetic modulo any positive number that fits in a word.

import ./exponents
import ./runs { Run }

// Returns the remainder of a product of runs, which has to be a whole number.
pub fn remainder(whole: [Run], modulus: u64) -> u64 {
  require modulus > 0

  one = 1 % modulus
  var total = one
  exponents.each_batch(
    whole,
    batch => {
      var part = one
      for power in batch {
        part = times(part, pow(u64(power.prime), power.exponent, modulus), modulus)
      }

      part
    },
    (take part) => { total = times(total, part, modulus) },
  )

  total
}

pub fn times(a: u64, b: u64, modulus: u64) -> u64 {
  require a < modulus

  a.mul_high(b).div_wide(a *% b, modulus).1
}

pub fn pow(base: u64, exponent: i128, modulus: u64) -> u64 {
  require exponent >= 0, modulus > 0

  // Most primes that are left in a formula are there once.
  if exponent == 1 { return base % modulus }

  var power = 1 % modulus, square = base % modulus, rest = exponent
  while rest > 0 {
    if rest % 2 == 1 { power = times(power, square, modulus) }
    (square, rest) = (times(square, square, modulus), rest / 2)
  }

  power
}
