// Arithmetic modulo any positive number that fits in a word.

import big

// About how many nanoseconds `times` takes.
pub const cost = 7.0

pub fn times(a: u64, b: u64, modulus: u64) -> u64 {
  require a < modulus
  claim result == a * b % modulus

  a.mul_high(b).div_wide(a *% b, modulus).1
}

pub inline fn plus(a: u64, b: u64, modulus: u64) -> u64 {
  require a < modulus, b < modulus
  claim result == (a + b) % modulus

  if a >= modulus - b { a - (modulus - b) } else { a + b }
}

pub fn pow(base: u64, exponent: i128, modulus: u64) -> u64 {
  require exponent >= 0, modulus > 0
  claim result == big.power(base, exponent) % modulus

  // Most primes that are left in a formula are there once.
  if exponent == 1 { return base % modulus }

  var power = 1 % modulus, square = base % modulus, rest = exponent
  proof powers_of_remainder(base, exponent, modulus)
  while rest > 0 {
    invariant power * big.power(square, rest) % modulus == big.power(base, exponent) % modulus

    proof one_bit_is_taken(power, square, rest, modulus)
    if rest % 2 == 1 { power = times(power, square, modulus) }
    (square, rest) = (times(square, square, modulus), rest / 2)
  }

  power
}

pub fn of_nat(n: big.Nat, modulus: u64) -> u64 {
  require modulus > 0
  claim result == n.value() % modulus

  var rest: u64 = 0
  for limb in reverse n.limbs { rest = rest.div_wide(limb, modulus).1 }
  rest
}

// Returns what n has to be multiplied by to give 1, or none if it shares a prime with the modulus.
pub fn inverse(n: u64, modulus: u64) -> u64? {
  require 0 < modulus < 1 << 63
  claim if result is some(found) { found < modulus and big.is_congruent(found * n, 1, modulus) }

  // This is Euclid's algorithm.
  var a = Int(modulus), b = Int(n % modulus), x = 0, y = 1
  while b > 0 {
    invariant big.is_congruent(x * n, a, modulus) and big.is_congruent(y * n, b, modulus)

    quotient = a / b
    (a, b, x, y) = (b, a - quotient * b, y, x - quotient * y)
  }

  if a == 1 { u64(x.floor_mod(Int(modulus))) } else { none }
}

// A fraction of two remainders. An inverse takes as long as dozens of products, so dividing is put
// off until the end.
pub data Ratio { above: u64 = 1, below: u64 = 1 }

// Returns a number raised to a power, which may be negative.
pub inline fn Ratio.power_of(base: u64, exponent: i128, modulus: u64) -> Ratio {
  power = pow(base, exponent.abs(), modulus)
  if exponent < 0 { Ratio { below: power } } else { Ratio { above: power } }
}

pub inline fn Ratio.times(self, other: Ratio, modulus: u64) -> Ratio {
  Ratio { above: times(@above, other.above, modulus), below: times(@below, other.below, modulus) }
}

pub inline fn Ratio.plus(self, other: Ratio, modulus: u64) -> Ratio {
  Ratio {
    above: plus(times(@above, other.below, modulus), times(other.above, @below, modulus), modulus),
    below: times(@below, other.below, modulus),
  }
}

pub inline fn Ratio.pow(self, exponent: i128, modulus: u64) -> Ratio {
  power = Ratio {
    above: pow(@above, exponent.abs(), modulus),
    below: pow(@below, exponent.abs(), modulus),
  }

  if exponent < 0 { power.flipped() } else { power }
}

pub inline fn Ratio.flipped(self) -> Ratio { Ratio { above: @below, below: @above } }

// Divides, unless the denominator shares a prime with the modulus.
pub fn Ratio.quotient(self, modulus: u64) -> u64? {
  if @below == 1 { @above } else { times(@above, try inverse(@below, modulus), modulus) }
}

// A pass of the loop in `pow` keeps the remainder of `power * square^rest`.
proof fn one_bit_is_taken(power: Int, square: Int, rest: Int, m: Int) {
  require power >= 0, square >= 0, rest > 0, m > 0

  spec next = if rest % 2 == 1 { power * square % m } else { power }
  claim next * big.power(square * square % m, rest / 2) % m == power * big.power(square, rest) % m

  even_powers(square, rest / 2)
  powers_of_remainder(square * square, rest / 2, m)
}

proof fn even_powers(a: Int, n: Int) {
  require n >= 0
  claim big.power(a, 2 * n) == big.power(a * a, n)

  if n == 0 { return }
  even_powers(a, n - 1)
}

pub proof fn powers_of_remainder(a: Int, n: Int, m: Int) {
  require a >= 0, n >= 0, m > 0
  claim big.power(a, n) >= 0 and big.power(a % m, n) >= 0
  claim big.power(a % m, n) % m == big.power(a, n) % m

  if n == 0 { return }
  powers_of_remainder(a, n - 1, m)
}
