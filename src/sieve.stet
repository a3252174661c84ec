// Finds the primes in a range, with a sieve of Eratosthenes.
//
// Only 8 of every 30 numbers aren't multiples of 2, 3 or 5, so one byte stands for 30 numbers. The
// multiples of a prime p then make a pattern that repeats every p bytes, which is called a turn.

// The remainders modulo 30 that the bits of a byte stand for.
const spokes: [Int; 8] = [1, 7, 11, 13, 17, 19, 23, 29]

// Returns how long a range that starts here should be. It's long enough to hold several turns of
// every prime, as far as a core's cache allows.
pub fn segment_size(after: Int) -> Int { (256 * after.isqrt()).clamp(1 << 17, 30 << 19) }

// allow(may-not-terminate): each call takes a square root.
pub fn primes_up_to(last: Int) -> List<Int> {
  require last >= 0

  if last <= patterned_limit { return first_primes.filter(prime => prime <= last) }
  sieving_primes = primes_up_to(last.isqrt())
  var primes = List<Int>(), after = 0
  while after < last {
    end = after + min(segment_size(after), last - after)
    primes.append(primes_between(after, end, sieving_primes))
    after = end
  }

  primes
}

// Returns the primes above `after`, up to and including `last`. `sieving_primes` has to list the
// primes in order, at least as far as the square root of `last`.
pub fn primes_between(after: Int, last: Int, sieving_primes: [Int]) -> List<Int> {
  require 0 <= after <= last

  var primes = [2, 3, 5].filter(prime => after < prime <= last)
  Wheel.new(after, last, sieving_primes).each_group(after, last, group => primes.extend(group))
  primes
}

// The multiples of primes up to this are cleared 64 bytes at a time, from patterns.
const patterned_limit = 256

const first_primes: List<Int> = List
  .filled_by(patterned_limit - 1, at => at + 2)
  .filter(n => List.filled_by(n - 2, at => at + 2).all(divisor => n % divisor != 0))

const stripe_size = 512
const longest_pattern = 2500

// The bytes that some primes leave, which repeat after `period`. There's a stripe more than that.
type Pattern { period: Int, bytes: List<u8> }

const patterns: List<Pattern> = {
  var periods: List<Int> = [1]
  for prime in first_primes[3..] {
    if periods[periods.size - 1] * prime > longest_pattern { periods.push(1) }
    periods[periods.size - 1] *= prime
  }

  periods.map(period => Pattern {
    period,
    bytes: List.filled_by(period + stripe_size, at => {
      var byte: u8 = 0
      for bit, spoke in spokes { byte |= u8((30 * at + spoke).gcd(period) == 1) << bit }
      byte
    }),
  })
}

// For a prime's remainder modulo 30 and for a bit, this is the multiplier that lands on that bit.
const multipliers: List<[u8; 8]> = List.filled_by(30, remainder => {
  var found = [u8(0); 8]
  for spoke in spokes {
    if spokes.find(remainder * spoke % 30) is some(bit) { found[bit] = u8(spoke) }
  }

  found
})

// Primes up to `block_prime_limit` go through the bytes a block at a time, in the fastest cache.
const block_size = 32_768
const block_prime_limit = 16_384

// A bit for each number from `30 * first_byte` on, which is set for a prime above 5. The bytes have
// a margin on each side, so that a prime can always take whole turns.
pub type Wheel { first_byte: Int, margin: Int, bytes: List<u8> }

// Sieves the same range as `primes_between`.
pub fn Wheel.new(after: Int, last: Int, sieving_primes: [Int]) -> Wheel {
  require 0 <= after <= last

  first_byte = after / 30
  size = last / 30 - first_byte + 1
  root = last.isqrt()
  needed = sieving_primes[..sieving_primes.partition_point(prime => prime <= root)]
  crossed = needed[needed.partition_point(prime => prime <= patterned_limit)..]
  turning = crossed[..crossed.partition_point(prime => prime <= size)]
  margin = (turning.last() else 0).round_up(64)

  var bytes = List<u8>.filled(2 * margin + (size + 8).round_up(stripe_size), 0)
  end = bytes.size - margin
  fill_from_patterns(edit bytes[margin..end], first_byte)
  take_turns(edit bytes, margin, margin + size, first_byte, turning)
  for prime in crossed[turning.size..] { cross_out(edit bytes[margin..end], first_byte, prime) }

  // Each of those primes has been crossed out with its multiples, and 1 hasn't.
  for primes in [first_primes[3..], crossed] {
    for prime in primes[primes.partition_point(prime => prime <= after)..] {
      if prime > last { break }
      bit = spokes.find(prime % 30) else panic("a prime above 5 is on a spoke")
      bytes[margin + prime / 30 - first_byte] |= u8(1) << bit
    }
  }

  if first_byte == 0 { bytes[margin] &= 0xfe }
  Wheel { first_byte, margin, bytes }
}

simd fn fill_from_patterns(edit bytes: [u8], first_byte: Int) {
  var places = patterns.map(pattern => first_byte % pattern.period)
  steps = patterns.map(pattern => stripe_size % pattern.period)
  for stripe in 0..bytes.size / stripe_size {
    var rows = [[u8(0xff); 64]; stripe_size / 64]
    for at, pattern in patterns {
      from = pattern.bytes[places[at]..places[at] + stripe_size]
      for row in 0..stripe_size / 64 {
        for lane in 0..64 { rows[row][lane] &= from[64 * row + lane] }
      }

      next = places[at] + steps[at]
      places[at] = next - pattern.period * Int(next >= pattern.period)
    }

    edit to = bytes[stripe * stripe_size..(stripe + 1) * stripe_size]
    for row in 0..stripe_size / 64 {
      for lane in 0..64 { to[64 * row + lane] = rows[row][lane] }
    }
  }
}

// Where a prime's next turn starts, and where in a turn each bit is cleared.
type Turn { start: Int, prime: u32, offsets: [u32; 8] }

inline fn Turn.new(prime: Int, start: Int) -> Turn {
  var offsets = [u32(0); 8]
  for bit in 0..8 {
    offsets[bit] = u32(prime) * multipliers[prime % 30][bit] / 30
  }

  Turn { start, prime: u32(prime), offsets }
}

// Takes every turn that starts before `end`.
inline fn Turn.advance(edit self, edit bytes: [u8], end: Int) {
  @start = cross_turns(edit bytes, @start, end, @prime, @offsets)
}

// Returns where the next turn starts. Checking the bounds once here keeps them out of the loop.
inline fn cross_turns(
  edit bytes: [u8],
  first: Size,
  end: Size,
  prime: u32,
  offsets: [u32; 8],
) -> Size {
  (a, b, c, d) = (offsets[0], offsets[1], offsets[2], offsets[3])
  (e, f, g, h) = (offsets[4], offsets[5], offsets[6], offsets[7])
  if max(max(max(a, b), max(c, d)), max(max(e, f), max(g, h))) >= prime
      or end + prime > bytes.size {
    panic("the margin has room for a turn")
  }

  var start = first
  while start < end {
    bytes[start + a] &= 0xfe
    bytes[start + b] &= 0xfd
    bytes[start + c] &= 0xfb
    bytes[start + d] &= 0xf7
    bytes[start + e] &= 0xef
    bytes[start + f] &= 0xdf
    bytes[start + g] &= 0xbf
    bytes[start + h] &= 0x7f
    start += prime
  }

  start
}

simd fn take_turns(edit bytes: [u8], start: Int, end: Int, first_byte: Int, primes: [Int]) {
  count = primes.partition_point(prime => prime <= block_prime_limit)
  var turns = primes[..count].map(prime => Turn.new(prime, start - first_byte % prime))
  for block in start..end by block_size {
    for edit turn in turns { turn.advance(edit bytes, min(block + block_size, end)) }
  }

  for prime in primes[count..] {
    var turn = Turn.new(prime, start - first_byte % prime)
    turn.advance(edit bytes, end)
  }
}

// Clears the multiples of a prime whose turn is longer than the range.
fn cross_out(edit bytes: [u8], first_byte: Int, prime: Int) {
  require first_byte >= 0, prime > 5

  passed = first_byte % prime
  for bit in 0..8 {
    offset = prime * multipliers[prime % 30][bit] / 30 - passed
    at = if offset < 0 { offset + prime } else { offset }
    if edit bytes.get(at) is some(byte) { byte &= ~(u8(1) << bit) }
  }
}

// The number that each bit of a word stands for. An empty word points past them all.
const bit_offsets: List<u8> = List.filled_by(65, bit => u8(30 * (bit / 8) + spokes[bit % 8]))

// Item n has the bits of a word that stand for numbers up to n.
const bits_up_to: List<u64> = List.filled_by(240, n => {
  var bits: u64 = 0
  for bit in 0..64 { bits |= u64(bit_offsets[bit] <= n) << bit }
  bits
})

const group_size = 2048

// Calls `use` with the primes above `after` and 5, up to and including `last`, some at a time.
pub fn Wheel.each_group(self, after: Int, last: Int, use: fn([Int])) {
  var group = List.filled(min(group_size, (last - after) / 3 + 8) + 68, 0), done = after
  while done < last {
    (count, reached) = @gather(edit group, done, last)
    use(group[..count])
    done = reached
  }
}

// Lists primes above `after` until the group is nearly full. Returns how many, and how far it got.
simd fn Wheel.gather(self, edit group: [Int], after: Int, last: Int) -> (Int, Int) {
  var at = after / 30 - @first_byte + @margin, base = after - after % 30, count = 0
  var wanted = ~bits_up_to[after % 30]
  loop {
    is_last = last - base < 240
    if is_last { wanted &= bits_up_to[last - base] }
    var bits = @bytes.load_le64(at) & wanted
    edit room = group[count..count + 64]
    count += bits.count_ones()

    // Writing more than there are is cheaper than a branch that can't be predicted.
    for k in 0..16 {
      room[k] = base +% bit_offsets[bits.trailing_zeros()]
      bits &= bits -% 1
    }

    var next = 16
    while bits != 0 {
      for k in 0..4 {
        room[next + k] = base +% bit_offsets[bits.trailing_zeros()]
        bits &= bits -% 1
      }

      next += 4
    }

    if is_last { return (count, last) }
    if count + 64 > group.size { return (count, base + 239) }
    (at, base, wanted) = (at + 8, base + 240, u64.max_value())
  }
}
