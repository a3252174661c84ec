// Multiplies a formula's prime powers together, modulo any positive number that fits in a word.

import ./batches { Batch }
import ./exponents
import ./modular
import ./runs { Run }
import ./words { Montgomery }

// Returns the remainder of a product of runs, which has to be a whole number.
pub fn of_runs(whole: [Run], modulus: u64) -> u64 {
  require 0 < modulus < 1 << 63

  // The remainder is found for the modulus's odd part, and modulo 2^64 for the rest of it.
  twos = modulus.trailing_zeros()
  odd = modulus >> twos
  var total = Residue.one(odd)
  exponents.each_batch(
    whole,
    (take batch) => of_batch(batch, odd, twos > 0),
    (take part) => { total = total.times(part, odd) },
  )

  multiple = ((total.wrapped -% total.reduced) *% words.inverse(odd)) & ((u64(1) << twos) - 1)
  total.reduced + multiple * odd
}

// A number modulo the odd part, and modulo 2^64.
data Residue { reduced: u64, wrapped: u64 }

fn Residue.one(odd: u64) -> Residue { Residue { reduced: 1 % odd, wrapped: 1 } }

fn Residue.times(self, other: Residue, odd: u64) -> Residue {
  Residue {
    reduced: modular.times(@reduced, other.reduced, odd),
    wrapped: @wrapped *% other.wrapped,
  }
}

fn Residue.pow(self, exponent: i128, odd: u64) -> Residue {
  var wrapped: u64 = 1, square = @wrapped, bits = exponent
  while bits > 0 {
    if bits & 1 == 1 { wrapped *%= square }
    (square, bits) = (square *% square, bits >> 1)
  }

  Residue { reduced: modular.pow(@reduced, exponent, odd), wrapped }
}

fn of_batch(batch: Batch, odd: u64, is_even: Bool) -> Residue {
  // Neighboring groups usually have the same exponent, and are then raised to it together.
  var total = Residue.one(odd), pending = Pending.new(odd, 0)
  batch.each_group((primes, exponent) => {
    if exponent != pending.exponent {
      total = total.times(pending.power(), odd)
      pending = Pending.new(odd, exponent)
    }

    if odd > 1 { pending.multiply(primes) }
    if is_even {
      for prime in primes { pending.wrapped *%= u64.wrap(prime) }
    }
  })

  total.times(pending.power(), odd)
}

// This many products are kept at once, since each multiplication has to wait for the last.
const lane_count = 32

// Primes that share an exponent. Their product modulo `odd` is that of `single` and of the lanes,
// times 2^32 for each of the `shifts`.
type Pending {
  odd: u64,
  exponent: i128,
  single: u64,
  lanes: [u64; lane_count] = [1; lane_count],
  shifts: Int = 0,
  wrapped: u64 = 1,
}

fn Pending.new(odd: u64, exponent: i128) -> Pending { Pending { odd, exponent, single: 1 % odd } }

fn Pending.multiply(edit self, primes: [Int]) {
  var done = 0
  if primes.size >= lane_count {
    done = primes.size.round_down(lane_count)
    if primes[done - 1] < 1 << 32 {
      multiply_short(edit @lanes, primes[..done], @odd)
      @shifts += done
    } else {
      multiply_long(edit @lanes, primes[..done], Montgomery.new(Int(@odd)))
      @shifts += 2 * done
    }
  }

  for prime in primes[done..] { @single = modular.times(@single, u64(prime), @odd) }
}

fn Pending.power(self) -> Residue {
  var reduced = @single
  if @shifts > 0 {
    for lane in @lanes { reduced = modular.times(reduced, lane, @odd) }
    reduced = modular.times(reduced, modular.pow(1 << 32, @shifts, @odd), @odd)
  }

  Residue { reduced, wrapped: @wrapped }.pow(@exponent, @odd)
}

const half_mask: u64 = (1 << 32) - 1

// This is Montgomery's multiplication by a prime of half a word, which divides by 2^32.
simd fn multiply_short(edit lanes: [u64; lane_count], primes: [Int], odd: u64) {
  negated_inverse = (0 -% words.inverse(odd)) & half_mask
  var totals = [[u64(0); 8]; lane_count / 8]
  for at in 0..lane_count { totals[at / 8][at % 8] = lanes[at] }
  for step in 0..primes.size / lane_count {
    next = primes.chunk(step, lane_count)
    for row in 0..lane_count / 8 {
      for lane in 0..8 {
        (total, prime) = (totals[row][lane], u64.wrap(next[8 * row + lane]) & half_mask)
        low = (total & half_mask) *% prime

        // This multiple of the modulus clears the low half, and leaves less than twice the modulus.
        multiple = ((low & half_mask) *% negated_inverse) & half_mask
        cleared = multiple *% (odd & half_mask) +% (low & half_mask)
        sum = (total >> 32) *% prime +% (low >> 32) +% multiple *% (odd >> 32) +% (cleared >> 32)
        totals[row][lane] = min(sum, sum -% odd)
      }
    }
  }

  for at in 0..lane_count { lanes[at] = totals[at / 8][at % 8] }
}

// Each of these multiplications divides by 2^64.
simd fn multiply_long(edit lanes: [u64; lane_count], primes: [Int], ring: Montgomery) {
  for at, prime in primes {
    lanes[at % lane_count] = ring.times(lanes[at % lane_count], u64.wrap(prime))
  }
}
