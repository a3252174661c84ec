// Arithmetic modulo any positive number that fits in a word.

import big

pub fn times(a: u64, b: u64, modulus: u64) -> u64 {
  require a < modulus
  claim result == a * b % modulus

  a.mul_high(b).div_wide(a *% b, modulus).1
}

pub fn pow(base: u64, exponent: i128, modulus: u64) -> u64 {
  require exponent >= 0, modulus > 0
  claim result == big.power(base, exponent) % modulus

  // Most primes that are left in a formula are there once.
  if exponent == 1 { return base % modulus }

  var power = 1 % modulus, square = base % modulus, rest = exponent
  proof powers_of_remainder(base, exponent, modulus)
  while rest > 0 {
    invariant power * big.power(square, rest) % modulus == big.power(base, exponent) % modulus

    proof one_bit_is_taken(power, square, rest, modulus)
    if rest % 2 == 1 { power = times(power, square, modulus) }
    (square, rest) = (times(square, square, modulus), rest / 2)
  }

  power
}

// A pass of the loop in `pow` keeps the remainder of `power * square^rest`.
proof fn one_bit_is_taken(power: Int, square: Int, rest: Int, m: Int) {
  require power >= 0, square >= 0, rest > 0, m > 0

  spec next = if rest % 2 == 1 { power * square % m } else { power }
  claim next * big.power(square * square % m, rest / 2) % m == power * big.power(square, rest) % m

  even_powers(square, rest / 2)
  powers_of_remainder(square * square, rest / 2, m)
}

proof fn even_powers(a: Int, n: Int) {
  require n >= 0
  claim big.power(a, 2 * n) == big.power(a * a, n)

  if n == 0 { return }
  even_powers(a, n - 1)
}

pub proof fn powers_of_remainder(a: Int, n: Int, m: Int) {
  require a >= 0, n >= 0, m > 0
  claim big.power(a, n) >= 0 and big.power(a % m, n) >= 0
  claim big.power(a % m, n) % m == big.power(a, n) % m

  if n == 0 { return }
  powers_of_remainder(a, n - 1, m)
}
