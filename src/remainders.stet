// Multiplies a formula's prime powers together, modulo any positive number that fits in a word.

import ./batches { Batch }
import ./exponents
import ./modular
import ./runs { Run }
import ./words { Montgomery }

// Returns the remainder of a product of runs, which has to be a whole number.
pub fn of_runs(whole: [Run], modulus: u64) -> u64 {
  require 0 < modulus < 1 << 63

  // The remainder is found for the modulus's odd part, and modulo 2^64 for the rest of it.
  twos = modulus.trailing_zeros()
  odd = modulus >> twos
  var total = Residue.one(odd)
  exponents.each_batch(
    whole,
    (take batch) => of_batch(batch, odd, twos > 0),
    (take part) => { total = total.times(part, odd) },
  )

  multiple = ((total.wrapped -% total.reduced) *% words.inverse(odd)) & ((u64(1) << twos) - 1)
  total.reduced + multiple * odd
}

// A number modulo the odd part, and modulo 2^64.
data Residue { reduced: u64, wrapped: u64 }

fn Residue.one(odd: u64) -> Residue { Residue { reduced: 1 % odd, wrapped: 1 } }

fn Residue.times(self, other: Residue, odd: u64) -> Residue {
  Residue {
    reduced: modular.times(@reduced, other.reduced, odd),
    wrapped: @wrapped *% other.wrapped,
  }
}

fn Residue.pow(self, exponent: i128, odd: u64) -> Residue {
  var wrapped: u64 = 1, square = @wrapped, bits = exponent
  while bits > 0 {
    if bits & 1 == 1 { wrapped *%= square }
    (square, bits) = (square *% square, bits >> 1)
  }

  Residue { reduced: modular.pow(@reduced, exponent, odd), wrapped }
}

fn of_batch(batch: Batch, odd: u64, is_even: Bool) -> Residue {
  ring = if odd > 1 { some(Montgomery.new(Int(odd))) } else { none }
  var total = Residue.one(odd)
  batch.each_group((primes, exponent) => {
    var group = Residue.one(odd)
    if ring is some(found) { group.reduced = reduced_product(primes, found) }
    if is_even {
      for prime in primes { group.wrapped *%= u64(prime) }
    }

    total = total.times(group.pow(exponent, odd), odd)
  })

  total
}

// Several products are kept at once, since each multiplication has to wait for the last.
const chains = 4

simd fn reduced_product(primes: [Int], ring: Montgomery) -> u64 {
  var totals = [u64(1); chains], done = 0, count = 0
  if primes[primes.size - 1] < 1 << 32 {
    // Two of these primes fit in a word.
    while done + 2 * chains <= primes.size {
      next = primes[done..done + 2 * chains]
      for k in 0..chains {
        totals[k] = ring.times(totals[k], u64.wrap(next[2 * k] *% next[2 * k + 1]))
      }

      (done, count) = (done + 2 * chains, count + chains)
    }
  } else {
    while done + chains <= primes.size {
      next = primes[done..done + chains]
      for k in 0..chains { totals[k] = ring.times(totals[k], u64.wrap(next[k])) }
      (done, count) = (done + chains, count + chains)
    }
  }

  // Each of the ring's products has divided by 2^64, and that many are now put back.
  var total: u64 = 1
  for part in totals { total = ring.times(total, part) }
  for prime in primes[done..] { total = ring.times(total, u64(prime)) }
  ring.times(total, ring.pow(ring.form_of(ring.one), u64(count + chains + primes.size - done)))
}
