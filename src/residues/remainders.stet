// Multiplies a formula's prime powers together, modulo any positive number that fits in a word.

part proofs/remainders

import big { is_congruent }
import ../formulas/runs { Run }
import ../primes/batches { Batch }
import ../primes/exponents
import ../primes/words { Montgomery }
import ../valuation { product_of, product_of_words }
import ./modular { Ratio }

// Returns the remainders of a product's numerator and denominator, without the `skipped` primes.
pub fn of_runs(product: [Run], skipped: [Int], modulus: u64) -> Ratio {
  require 0 < modulus < 1 << 63

  // The remainder is found for the modulus's odd part, and modulo 2^64 for the rest of it.
  twos = modulus.trailing_zeros()
  odd = modulus >> twos
  var above = Residue.one(odd), below = Residue.one(odd)
  exponents.each_batch(
    product,
    (take batch) => of_batch(batch, skipped, odd, twos > 0),
    (take part) => {
      (above, below) = (above.times(part.0, odd), below.times(part.1, odd))
    },
  )

  Ratio { above: above.remainder(odd, twos), below: below.remainder(odd, twos) }
}

// Multiplies the numbers above `after`, up to and including `last`, modulo an odd number.
pub fn of_range(after: Int, last: Int, odd: u64) -> u64 {
  require after >= 0, 1 < odd < 1 << 63, odd % 2 == 1

  var pending = Pending.new(odd, 1), numbers = [0; 8 * lane_count]
  for start in after..last by numbers.size {
    edit group = numbers[..min(numbers.size, last - start)]
    for at, edit number in group { number = start + 1 + at }
    pending.multiply(group)
  }

  pending.power().reduced
}

// A number modulo the odd part, and modulo 2^64.
data Residue { reduced: u64, wrapped: u64 }

fn Residue.one(odd: u64) -> Residue { Residue { reduced: 1 % odd, wrapped: 1 } }

fn Residue.times(self, other: Residue, odd: u64) -> Residue {
  Residue {
    reduced: modular.times(@reduced, other.reduced, odd),
    wrapped: @wrapped *% other.wrapped,
  }
}

fn Residue.pow(self, exponent: i128, odd: u64) -> Residue {
  var wrapped: u64 = 1, square = @wrapped, bits = exponent
  while bits > 0 {
    if bits & 1 == 1 { wrapped *%= square }
    (square, bits) = (square *% square, bits >> 1)
  }

  Residue { reduced: modular.pow(@reduced, exponent, odd), wrapped }
}

// Returns the number modulo `odd * 2^twos`.
fn Residue.remainder(self, odd: u64, twos: Int) -> u64 {
  multiple = ((@wrapped -% @reduced) *% words.inverse(odd)) & ((u64(1) << twos) - 1)
  @reduced + multiple * odd
}

// Returns a batch's numerator and its denominator.
fn of_batch(batch: Batch, skipped: [Int], odd: u64, is_even: Bool) -> (Residue, Residue) {
  // Neighboring groups usually have the same exponent, and are then raised to it together.
  var sides = [Residue.one(odd); 2], side = 0, pending = Pending.new(odd, 0)
  batch.each_group((group, exponent) => {
    if exponent.abs() != pending.exponent or side != Int(exponent < 0) {
      sides[side] = sides[side].times(pending.power(), odd)
      (side, pending) = (Int(exponent < 0), Pending.new(odd, exponent.abs()))
    }

    may_skip = skipped.any(prime => group[0] <= prime <= group[group.size - 1])
    kept = if may_skip { group.filter(prime => not skipped.has(prime)) } else { [] }
    primes = if may_skip { kept[..] } else { group }
    if odd > 1 { pending.multiply(primes) }
    if is_even {
      for prime in primes { pending.wrapped *%= u64.wrap(prime) }
    }
  })

  sides[side] = sides[side].times(pending.power(), odd)
  (sides[0], sides[1])
}

// This many products are kept at once, since each multiplication has to wait for the last.
const lane_count = 32

// Primes that share an exponent. Their product modulo `odd` is that of `single` and of the lanes,
// times 2^32 for each of the `shifts`.
type Pending {
  odd: u64,
  exponent: i128,
  single: u64,
  lanes: [u64; lane_count] = [1; lane_count],
  shifts: Int = 0,
  wrapped: u64 = 1,
}

fn Pending.new(odd: u64, exponent: i128) -> Pending {
  require odd > 0
  claim result.odd == odd and result.exponent == exponent
  claim if 1 < odd < 1 << 63 and odd % 2 == 1 { result.is_reduced() }
  claim result.value() % odd == 1 % odd

  Pending { odd, exponent, single: 1 % odd }
}

fn Pending.multiply(edit self, primes: [Int]) {
  claim if (old self).is_reduced() and are_factors(primes) {
    @is_reduced() and is_congruent(@value(), (old self).value() * product_of(primes), @odd)
  }

  spec is_sound = @is_reduced() and are_factors(primes)
  var done = 0
  if primes.size >= lane_count {
    done = primes.size.round_down(lane_count)
    if primes[done - 1] < 1 << 32 {
      multiply_short(edit @lanes, primes[..done], @odd)
      @shifts += done
    } else {
      multiply_long(edit @lanes, primes[..done], Montgomery.new(Int(@odd)))
      @shifts += 2 * done
    }

    proof if is_sound {
      lanes_are_shifted(old self, self, product_of(primes[..done]))
    }
  }

  for at in done..primes.size {
    invariant if is_sound {
      is_congruent(@value(), (old self).value() * product_of(primes[..at]), @odd)
    }

    @single = modular.times(@single, u64(primes[at]), @odd)
  }
}

fn Pending.power(self) -> Residue {
  require @odd > 0
  claim if @is_reduced() and @exponent >= 0 {
    result.reduced == big.power(@value(), @exponent) % @odd
  }

  var reduced = @single
  if @shifts > 0 {
    for at, lane in @lanes {
      invariant is_congruent(reduced, @single * product_of_words(@lanes[..at]), @odd)

      reduced = modular.times(reduced, lane, @odd)
    }

    reduced = modular.times(reduced, modular.pow(1 << 32, @shifts, @odd), @odd)
  }

  proof if @is_reduced() and @exponent >= 0 {
    modular.powers_of_remainder(@value(), @exponent, @odd)
  }

  Residue { reduced, wrapped: @wrapped }.pow(@exponent, @odd)
}

const half_mask: u64 = (1 << 32) - 1

// This is Montgomery's multiplication by a prime of half a word, which divides by 2^32.
simd fn multiply_short(edit lanes: [u64; lane_count], primes: [Int], odd: u64) {
  proved require primes.size % lane_count == 0
  claim if are_reduced(old lanes, odd) and are_below(primes, 1 << 32) {
    is_multiplied(old lanes, lanes, primes, 1, odd)
  }

  spec is_sound = are_reduced(lanes, odd) and are_below(primes, 1 << 32)
  spec var flat = lanes[..]
  negated_inverse = (0 -% words.inverse(odd)) & half_mask
  proof if is_sound { inverse_is_negated(odd, words.inverse(odd)) }
  var totals = [[u64(0); 8]; lane_count / 8]
  for at in 0..lane_count { totals[at / 8][at % 8] = lanes[at] }

  for step in 0..primes.size / lane_count {
    invariant are_laid_out(flat, totals)
    invariant if is_sound {
      is_multiplied(lanes, flat, primes[..lane_count * step], 1, odd)
    }

    next = primes.chunk(step, lane_count)
    for row in 0..lane_count / 8 {
      invariant are_laid_out(flat, totals)
      invariant if is_sound {
        is_multiplied(lanes, flat, primes[..lane_count * step + 8 * row], 1, odd)
      }

      for lane in 0..8 {
        invariant if is_sound {
          is_multiplied(lanes, flat, primes[..lane_count * step + 8 * row + lane], 1, odd)
        }

        prove flat[8 * row + lane] == totals[row][lane]
          and if is_sound { flat[8 * row + lane] < odd }
        prime = u64.wrap(next[8 * row + lane]) & half_mask
        prove if is_sound { prime == primes[lane_count * step + 8 * row + lane] }
        totals[row][lane] = times_half_word(totals[row][lane], prime, odd, negated_inverse)
        proof if is_sound {
          lane_is_multiplied(
            lanes,
            flat,
            primes,
            lane_count * step + 8 * row + lane,
            8 * row + lane,
            totals[row][lane],
            1,
            odd,
          )
        }

        spec flat = flat.with_item_at(8 * row + lane, totals[row][lane])
      }
    }
  }

  for at in 0..lane_count { lanes[at] = totals[at / 8][at % 8] }
}

inline fn times_half_word(total: u64, prime: u64, odd: u64, negated_inverse: u64) -> u64 {
  claim if total < odd < 1 << 63
      and prime <= half_mask
      and is_negated_inverse(negated_inverse, odd) {
    result < odd and is_congruent(result * (1 << 32), total * prime, odd)
  }

  low = (total & half_mask) *% prime

  // This multiple of the modulus clears the low half, and leaves less than twice the modulus.
  multiple = ((low & half_mask) *% negated_inverse) & half_mask
  cleared = multiple *% (odd & half_mask) +% (low & half_mask)
  sum = (total >> 32) *% prime +% (low >> 32) +% multiple *% (odd >> 32) +% (cleared >> 32)
  proof if total < odd < 1 << 63
      and prime <= half_mask
      and is_negated_inverse(negated_inverse, odd) {
    low_half_is_cleared(low % (1 << 32), multiple, odd, negated_inverse)
    spec exact = total / (1 << 32) * prime
      + low / (1 << 32)
      + multiple * (odd / (1 << 32))
      + cleared / (1 << 32)
    prove exact * (1 << 32) == total * prime + multiple * odd
    prove exact < 2 * odd
    prove sum == exact
    valuation.multiple_is_divided(multiple, odd, exact * (1 << 32) - total * prime)
  }

  min(sum, sum -% odd)
}

// Each of these multiplications divides by 2^64.
simd fn multiply_long(edit lanes: [u64; lane_count], primes: [Int], ring: Montgomery) {
  claim if are_reduced(old lanes, ring.modulus) and are_below(primes, 1 << 63) {
    is_multiplied(old lanes, lanes, primes, 2, ring.modulus)
  }

  spec is_sound = are_reduced(lanes, ring.modulus) and are_below(primes, 1 << 63)

  for at, prime in primes {
    product = ring.times(lanes[at % lane_count], u64.wrap(prime))
    proof if is_sound {
      lane_is_multiplied(old lanes, lanes, primes, at, at % lane_count, product, 2, ring.modulus)
    }

    lanes[at % lane_count] = product
  }
}

// The claims above are written in terms of these definitions, which are never compiled.

// This is the product of the primes so far, modulo `odd`.
spec fn Pending.value(self) -> Int { @single * @lane_value() }
spec fn Pending.lane_value(self) -> Int { product_of_words(@lanes) * big.power(1 << 32, @shifts) }

spec fn Pending.is_reduced(self) -> Bool {
  are_reduced(@lanes, @odd) and @shifts >= 0 and (@shifts > 0 or product_of_words(@lanes) == 1)
}

spec fn are_reduced(lanes: [u64], odd: u64) -> Bool {
  odd % 2 == 1 and odd < 1 << 63 and every lane in lanes { lane < odd }
}

spec fn are_below(primes: [Int], limit: Int) -> Bool {
  every prime in primes { 0 <= prime < limit }
}

// They aren't negative, and they don't fall.
spec fn are_factors(primes: [Int]) -> Bool {
  every j, prime in primes {
    prime >= 0 and every i in 0..j { primes[i] <= prime }
  }
}

// The lanes have been multiplied by each prime, and divided for each by 2^32 to this power.
spec fn is_multiplied(was: [u64], now: [u64], primes: [Int], halves: Int, odd: u64) -> Bool {
  are_reduced(now, odd)
    and is_congruent(
      product_of_words(now) * big.power(1 << 32, halves * primes.size),
      product_of_words(was) * product_of(primes),
      odd,
    )
}

spec fn is_negated_inverse(n: u64, odd: u64) -> Bool {
  n <= half_mask and (odd * n + 1) % (1 << 32) == 0
}
