// Lists the primes in a range, with a sieve of Eratosthenes.
//
// Only 8 of every 30 numbers aren't multiples of 2, 3 or 5, so one byte stands for 30 numbers.

// A range of this many numbers takes 32 KB, and so is sieved within the fastest cache.
pub const segment_size = 30 * 32_768

// The remainders modulo 30 that the bits of a byte stand for.
const spokes: [Int; 8] = [1, 7, 11, 13, 17, 19, 23, 29]

// For each remainder modulo 30, a byte that has every bit but that remainder's.
const clearing_masks: List<u8> = List.filled_by(30, remainder => {
  if spokes.find(remainder) is some(bit) { ~(u8(1) << bit) } else { 0xff }
})

// allow(may-not-terminate): each call takes a square root.
pub fn primes_up_to(last: Int) -> List<Int> {
  require last >= 0

  // Below 7 * 7, the wheel has already left out every composite number.
  sieving_primes = if last < 49 { List<Int>() } else { primes_up_to(last.isqrt()) }
  var primes = List<Int>()
  for after in 0..last by segment_size {
    primes.append(primes_between(after, after + min(segment_size, last - after), sieving_primes))
  }

  primes
}

// Returns the primes above `after`, up to and including `last`. `sieving_primes` has to list the
// primes in order, at least as far as the square root of `last`.
pub fn primes_between(after: Int, last: Int, sieving_primes: [Int]) -> List<Int> {
  require 0 <= after <= last

  start = after - after % 30
  size = (last - start) / 30 + 1
  var wheel = List<u8>.filled(size.round_up(8), 0)
  wheel[..size].fill(0xff)
  for prime in sieving_primes {
    if prime * prime > last { break }
    if prime > 5 { cross_out(edit wheel, start, prime) }
  }

  var primes = [2, 3, 5].filter(prime => after < prime <= last)
  for at in 0..wheel.size by 8 {
    var bits = wheel.load_le64(at)
    while bits != 0 {
      bit = bits.trailing_zeros()
      bits &= bits - 1
      offset = 30 * (at + bit / 8) + spokes[bit % 8]
      if max(after, 1) - start < offset <= last - start { primes.push(start + offset) }
    }
  }

  primes
}

// Clears the multiples of a prime, from its square on. The wheel's first byte is for `start`.
fn cross_out(edit wheel: [u8], start: Int, prime: Int) {
  require start >= 0, prime > 5

  // Multipliers that are 30 apart give multiples that have the same bit, `prime` bytes apart.
  least = max(prime, start.ceil_div(prime))
  for spoke in spokes {
    multiplier = least + (spoke + 30 - least % 30) % 30
    offset = multiplier * prime - start
    mask = clearing_masks[offset % 30]
    for at in offset / 30..wheel.size by prime { wheel[at] &= mask }
  }
}
