// Writes numbers in digits of 56 bits, for convolutions that have too many terms for whole limbs.
//
// No transform has more than 2^32 items, so an item is then below 2^144, which the primes hold.

import ./garner { Carried }
import ./memory
import ./prime_fields

const digit_bits = 56
const digit_mask: u64 = (1 << digit_bits) - 1

// Returns how many digits hold this many limbs. Every seven limbs make eight digits.
pub fn count_for(limbs: Int) -> Int { 8 * limbs.ceil_div(7) }

pub fn of_limbs(limbs: [u64]) -> List<u64> {
  var all = memory.new_limbs(count_for(limbs.size))
  all.parallel_chunks(1 << 15, (start, edit part) => {
    for group in 0..part.size / 8 {
      var before: u64 = 0
      for at in 0..7 {
        limb = limbs.get(7 * (start / 8 + group) + at) else 0
        part[8 * group + at] = ((limb <<% (8 * at)) | before) & digit_mask
        before = limb >> (digit_bits - 8 * at)
      }

      part[8 * group + 7] = before
    }
  })

  all
}

// Returns the lowest `count` limbs of a number.
pub fn to_limbs(all: [u64], count: Int) -> List<u64> {
  require all.size >= count_for(count)

  var limbs = memory.new_limbs(count.round_up(7))
  limbs.parallel_chunks(7 << 12, (start, edit part) => {
    for group in 0..part.size / 7 {
      eight = all.chunk(start / 7 + group, 8)
      for at in 0..7 {
        part[7 * group + at] = (eight[at] >> (8 * at)) | (eight[at + 1] <<% (digit_bits - 8 * at))
      }
    }
  })

  limbs.truncate(count)
  limbs
}

// Adds the item `first + p * (second + q * third)` to the carry, and takes off its lowest digit.
pub inline fn next_digit(edit carry: Carried, first: u64, second: u64, third: u64) -> u64 {
  (p, q) = (i128(prime_fields.primes[0]), i128(prime_fields.primes[1]))
  upper = q * third + second
  low = p * (u64.wrap(upper) & digit_mask) + first + carry
  carry = (low >> digit_bits) + p * u64(upper >> digit_bits)
  u64.wrap(low) & digit_mask
}

// The sum has to fit.
pub fn add(edit total: [u64], carried: Carried) {
  var carry: i128 = carried, at = 0
  while carry > 0 {
    carry += total[at]
    total[at] = u64.wrap(carry) & digit_mask
    (carry, at) = (carry >> digit_bits, at + 1)
  }
}
