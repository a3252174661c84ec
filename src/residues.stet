// Arithmetic modulo four primes at once, with one prime in each lane of a vector.
//
// The numbers are floats, since processors multiply those fastest, but they're always whole and no
// step is approximate. A residue may be negative, or a few times its prime p. The comments that say
// how large one can be are what keeps it exact.

import ./modular

pub type Residues = [F64; 4]

// The largest primes below 2^48 that have roots of unity of order 2^32.
pub const primes: [u64; 4] = [
  0xffe2_0000_0001, 0xffdf_0000_0001, 0xffcd_0000_0001, 0xffc3_0000_0001,
]

pub const max_order_bits = 32

const moduli: Residues = for_each_prime(prime => F64(prime))
pub const reciprocals: Residues = for_each_prime(prime => 1.0 / F64(prime))
pub const one: Residues = [1.0; 4]

// Adding this to a number within 2^51 of 0 rounds it to a whole number.
const rounder = F64(3 << 51)

pub fn for_each_prime(value_for: fn(u64) -> F64) -> Residues {
  var values = [0.0; 4]
  for lane, prime in primes { values[lane] = value_for(prime) }
  values
}

// Makes a constant, within p/2 of 0, from its value modulo each prime.
pub fn of(value_for: fn(u64) -> u64) -> Residues {
  for_each_prime(prime => {
    value = value_for(prime)
    if value > prime / 2 { -F64(prime - value) } else { F64(value) }
  })
}

pub inline fn plus(a: Residues, b: Residues) -> Residues {
  var sum = a
  for lane in 0..4 { sum[lane] += b[lane] }
  sum
}

pub inline fn minus(a: Residues, b: Residues) -> Residues {
  var difference = a
  for lane in 0..4 { difference[lane] -= b[lane] }
  difference
}

// Returns the same residues, within about p/2 of 0.
pub inline fn reduced(a: Residues) -> Residues {
  var remainder = a
  for lane in 0..4 {
    quotient = a[lane].mul_add(reciprocals[lane], rounder) - rounder
    remainder[lane] = quotient.mul_add(-moduli[lane], a[lane])
  }

  remainder
}

// `a * b` has to be within 7p^2 of 0. If it's within k p^2, the result is within (1/2 + k/16) p,
// which is always less than p.
pub inline fn times(a: Residues, b: Residues) -> Residues {
  var remainder = a
  for lane in 0..4 {
    // The product is exactly high + low.
    high = a[lane] * b[lane]
    low = a[lane].mul_add(b[lane], -high)
    quotient = high.mul_add(reciprocals[lane], rounder) - rounder
    remainder[lane] = quotient.mul_add(-moduli[lane], high) + low
  }

  remainder
}

// Returns a root of unity of order 2^bits, which is the square of the one for `bits + 1`.
pub fn root_of_unity(bits: Int) -> Residues {
  require 0 <= bits <= max_order_bits

  of(prime => {
    // By Euler's criterion, this finds a number that isn't a square. Its order has every factor
    // of 2.
    var base: u64 = 2
    while modular.pow(base, (prime - 1) / 2, prime) == 1 { base += 1 }
    modular.pow(base, (prime - 1) >> bits, prime)
  })
}
