// Arithmetic modulo the 50-bit primes of long multiplication, on eight numbers at once.
//
// The numbers are floats, since processors multiply those fastest, but they're always whole and no
// step is approximate. A residue may be negative, or up to 8 times its prime p, which is as far as
// a float is exact. The comments that say how large one can be are what keeps it so.

import ../residues/modular

pub type Row = [F64; 8]

// Each has roots of unity of order 2^32. A float's nearest value to 1 / p is also unusually near,
// within 0.09 * 2^-53 of it in proportion, which the bounds here rely on.
pub const primes: [u64; 3] = [0x3_ffc0_0000_0001, 0x3_ffa0_0000_0001, 0x3_fecd_0000_0001]

pub const max_order_bits = 32

pub data Field { prime: F64, reciprocal: F64 }

pub const fields: List<Field> =
  primes.map(prime => Field { prime: F64(prime), reciprocal: 1.0 / F64(prime) })

// Returns the residue that's within p/2 of 0.
pub fn balanced(value: u64, prime: u64) -> F64 {
  require value < prime

  if value > prime / 2 { -F64(prime - value) } else { F64(value) }
}

pub fn inverse(value: u64, prime: u64) -> u64 {
  require prime >= 2

  modular.pow(value, prime - 2, prime)
}

// Returns a root of unity of order 2^bits, which is the square of the one for `bits + 1`.
pub fn root_of_unity(bits: Int, prime: u64) -> u64 {
  require 0 <= bits <= max_order_bits, prime >= 2

  // By Euler's criterion, this finds a number that isn't a square. Its order has every factor of 2.
  var base: u64 = 2
  while modular.pow(base, (prime - 1) / 2, prime) == 1 { base += 1 }
  modular.pow(base, (prime - 1) >> bits, prime)
}

pub inline fn plus(a: Row, b: Row) -> Row {
  var sum = a
  for lane in 0..8 { sum[lane] += b[lane] }
  sum
}

pub inline fn minus(a: Row, b: Row) -> Row {
  var difference = a
  for lane in 0..8 { difference[lane] -= b[lane] }
  difference
}

// Returns the same residues, within a hair over p/2 of 0.
pub inline fn Field.reduced(self, a: Row) -> Row {
  var remainder = a
  for lane in 0..8 {
    remainder[lane] = (a[lane] * @reciprocal).round_half_even().mul_add(-@prime, a[lane])
  }

  remainder
}

// If `a * b` is within k p^2 of 0, where k is at most 4, the result is within (1/2 + 0.262k) p.
pub inline fn Field.times(self, a: Row, b: Row) -> Row {
  var remainder = a
  for lane in 0..8 {
    // The product is exactly high + low.
    high = a[lane] * b[lane]
    low = a[lane].mul_add(b[lane], -high)
    remainder[lane] = (high * @reciprocal).round_half_even().mul_add(-@prime, high) + low
  }

  remainder
}

// Multiplies by a constant that's within p/2 of 0. If `a` is within kp, the result is within
// (1/2 + 0.132k) p.
pub inline fn Field.scaled(self, a: Row, by: F64) -> Row { @scaled_by(a, by, by * @reciprocal) }

// Like `scaled`, where `share` is `by * reciprocal`. The quotient then needn't wait for the
// product.
pub inline fn Field.scaled_by(self, a: Row, by: F64, share: F64) -> Row {
  var remainder = a
  for lane in 0..8 {
    quotient = (a[lane] * share).round_half_even()
    high = a[lane] * by
    remainder[lane] = quotient.mul_add(-@prime, high) + a[lane].mul_add(by, -high)
  }

  remainder
}

// Takes residues that are less than p from 0, and returns those from 0 up to p.
pub inline fn Field.least(self, a: Row) -> Row {
  var least = a
  for lane in 0..8 {
    least[lane] = if a[lane] < 0.0 { a[lane] + @prime } else { a[lane] }
  }

  least
}

// A sum of up to eight products of reduced residues, which is exactly `high - anchor + low`.
pub data Dot { high: Row, low: Row }

// Beside this, products are rounded to multiples of 2^50. What's rounded off them stays within 5p.
const anchor = F64(3 << 50) * F64(1 << 51)

pub inline fn Dot.of(a: Row, b: Row) -> Dot {
  var high = a, low = a
  for lane in 0..8 {
    high[lane] = a[lane].mul_add(b[lane], anchor)
    low[lane] = a[lane].mul_add(b[lane], anchor - high[lane])
  }

  Dot { high, low }
}

pub inline fn Dot.plus(self, a: Row, b: Row) -> Dot {
  var high = @high, low = @low
  for lane in 0..8 {
    high[lane] = a[lane].mul_add(b[lane], @high[lane])
    low[lane] += a[lane].mul_add(b[lane], @high[lane] - high[lane])
  }

  Dot { high, low }
}

// Returns the sum's residues, within 1.1p of 0.
pub inline fn Field.total(self, dot: Dot) -> Row {
  var remainder = dot.low
  for lane in 0..8 {
    high = dot.high[lane] - anchor
    quotient = ((high + dot.low[lane]) * @reciprocal).round_half_even()
    remainder[lane] += quotient.mul_add(-@prime, high)
  }

  remainder
}
