// Finds the primes in a range, with a sieve of Eratosthenes.
//
// Only 8 of every 30 numbers aren't multiples of 2, 3 or 5, so one byte stands for 30 numbers. The
// multiples of a prime p then make a pattern that repeats every p bytes, which is called a turn.

part proofs/sieve

import ../valuation { is_prime, primes_in }

// The remainders modulo 30 that the bits of a byte stand for.
const spokes: [Int; 8] = [1, 7, 11, 13, 17, 19, 23, 29]

// Returns how long a range that starts here should be. It's long enough to hold several turns of
// every prime, as far as a core's cache allows.
pub fn segment_size(after: Int) -> Int { (256 * after.isqrt()).clamp(1 << 17, 30 << 19) }

// allow(may-not-terminate): each call takes a square root.
pub fn primes_up_to(last: Int) -> List<Int> {
  require last >= 0
  claim result == primes_in(0, last)

  if last <= patterned_limit {
    proof first_primes_are_right()
    proof primes_are_cut(last, patterned_limit)
    return first_primes.filter(prime => prime <= last)
  }

  sieving_primes = primes_up_to(last.isqrt())
  var primes = List<Int>(), after = 0
  while after < last {
    end = after + min(segment_size(after), last - after)
    proof valuation.primes_join(0, after, end)
    primes.append(primes_between(after, end, sieving_primes))
    after = end
  }

  primes
}

// Returns the primes above `after`, up to and including `last`. `sieving_primes` has to list the
// primes in order, at least as far as the square root of `last`.
pub fn primes_between(after: Int, last: Int, sieving_primes: [Int]) -> List<Int> {
  require 0 <= after <= last
  proved require has_sieving_primes(sieving_primes, last)
  claim result == primes_in(after, last)

  var primes = [2, 3, 5].filter(prime => after < prime <= last)
  proof first_three_primes(after, last)
  wheel = Wheel.new(after, last, sieving_primes)
  var group = new_group(after, last), done = after
  while done < last {
    invariant after <= done <= last and primes == primes_in(after, min(last, max(done, 5)))

    (count, reached) = wheel.gather(edit group, done, last)
    proof if reached > 5 { valuation.primes_join(after, max(done, 5), reached) }
    primes.extend(group[..count])
    done = reached
  }

  primes
}

// The multiples of primes up to this are cleared 64 bytes at a time, from patterns.
const patterned_limit = 256

const first_primes: List<Int> = List
  .filled_by(patterned_limit - 1, at => at + 2)
  .filter(n => List.filled_by(n - 2, at => at + 2).all(divisor => n % divisor != 0))

const stripe_size = 512
const longest_pattern = 2500

// The bytes that some primes leave, which repeat after `period`. There's a stripe more than that.
type Pattern { period: Int, bytes: List<u8> }

const patterns: List<Pattern> = {
  var periods: List<Int> = [1]
  for prime in first_primes[3..] {
    if periods[periods.size - 1] * prime > longest_pattern { periods.push(1) }
    periods[periods.size - 1] *= prime
  }

  periods.map(period => Pattern {
    period,
    bytes: List.filled_by(period + stripe_size, at => {
      var byte: u8 = 0
      for bit, spoke in spokes { byte |= u8((30 * at + spoke).gcd(period) == 1) << bit }
      byte
    }),
  })
}

// For a prime's remainder modulo 30 and for a bit, this is the multiplier that lands on that bit.
const multipliers: List<[u8; 8]> = List.filled_by(30, remainder => {
  var found = [u8(0); 8]
  for spoke in spokes {
    if spokes.find(remainder * spoke % 30) is some(bit) { found[bit] = u8(spoke) }
  }

  found
})

// Primes up to `block_prime_limit` go through the bytes a block at a time, in the fastest cache.
const block_size = 32_768
const block_prime_limit = 16_384

// A bit for each number from `30 * first_byte` on, which is set for a prime above 5. The bytes have
// a margin on each side, so that a prime can always take whole turns.
pub type Wheel { first_byte: Int, margin: Int, bytes: List<u8> }

// Sieves the same range as `primes_between`.
pub fn Wheel.new(after: Int, last: Int, sieving_primes: [Int]) -> Wheel {
  require 0 <= after <= last
  proved require has_sieving_primes(sieving_primes, last)
  claim result.is_right(after, last)

  first_byte = after / 30
  size = last / 30 - first_byte + 1
  root = last.isqrt()
  needed = sieving_primes[..sieving_primes.partition_point(prime => prime <= root)]
  crossed = needed[needed.partition_point(prime => prime <= patterned_limit)..]
  turning = crossed[..crossed.partition_point(prime => prime <= size)]
  margin = (turning.last() else 0).round_up(64)

  var bytes = List<u8>.filled(2 * margin + (size + 8).round_up(stripe_size), 0)
  end = bytes.size - margin
  spec (origin, patterned) = (first_byte - margin, first_primes[3..])
  proof lists_cover_root(sieving_primes, last, root, needed, crossed)
  fill_from_patterns(edit bytes[margin..end], first_byte)
  prove is_sieved(bytes, origin, margin, margin + size, patterned, [])
  take_turns(edit bytes, margin, margin + size, first_byte, turning)
  for at in turning.size..crossed.size {
    invariant is_sieved(bytes, origin, margin, margin + size, patterned, crossed[..at])

    prove crossed[at] > size
    cross_out(edit bytes[margin..end], first_byte, crossed[at])
  }

  // Each of those primes has been crossed out with its multiples, and 1 hasn't.
  spec sieved = bytes
  restore(edit bytes, margin - first_byte, first_primes[3..], after, last)
  restore(edit bytes, margin - first_byte, crossed, after, last)
  if first_byte == 0 { bytes[margin] &= 0xfe }
  prove every at in margin..margin + size {
    every bit in 0..8 {
      if after < number_at(at + origin, bit) <= last {
        is_set(bytes[at], bit) == is_prime(number_at(at + origin, bit))
      }
    }
  } by {
    spec n = number_at(at + origin, bit)
    prove is_set(bytes[at], bit)
      == (n != 1 and (is_set(sieved[at], bit) or patterned.has(n) or crossed.has(n)))

    survivors_are_primes(at + origin, bit, last, patterned, crossed)
  }

  wheel = Wheel { first_byte, margin, bytes }
  proof bits_are_marks(wheel, after, last)
  wheel
}

// Sets the bits of those of the rising primes that are in the range. Byte 0 would be at `shift`.
inline fn restore(edit bytes: [u8], shift: Int, primes: [Int], after: Int, last: Int) {
  proved require after >= 0, are_rising(primes)
  claim every at in 0..bytes.size {
    every bit in 0..8 {
      is_set(bytes[at], bit)
        == (is_set((old bytes)[at], bit)
          or after < number_at(at - shift, bit) <= last and primes.has(number_at(at - shift, bit)))
    }
  }

  for done in primes.partition_point(prime => prime <= after)..primes.size {
    invariant every at in 0..bytes.size {
      every bit in 0..8 {
        is_set(bytes[at], bit)
          == (is_set((old bytes)[at], bit)
            or after < number_at(at - shift, bit) <= last
              and primes[..done].has(number_at(at - shift, bit)))
      }
    }

    prime = primes[done]
    if prime > last { break }
    spoke = spokes.find(prime % 30) else panic("a prime above 5 is on a spoke")
    bytes[shift + prime / 30] |= u8(1) << spoke
  }
}

simd fn fill_from_patterns(edit bytes: [u8], first_byte: Int) {
  proved require first_byte >= 0, bytes.size % stripe_size == 0
  claim is_sieved(bytes, first_byte, 0, bytes.size, first_primes[3..], [])

  spec primes = first_primes[3..]
  proof patterns_are_right()
  prove every pattern in patterns { pattern.is_of(primes) and pattern.period >= 1 }

  var places = patterns.map(pattern => first_byte % pattern.period)
  steps = patterns.map(pattern => stripe_size % pattern.period)
  for stripe in 0..bytes.size / stripe_size {
    invariant places.size == patterns.size and every at, place in places {
      place == (first_byte + stripe * stripe_size) % patterns[at].period
    }

    spec start = first_byte + stripe * stripe_size
    var rows = [[u8(0xff); 64]; stripe_size / 64]
    for at, pattern in patterns {
      invariant every byte in 0..stripe_size {
        every bit in 0..8 {
          is_set(rows[byte / 64][byte % 64], bit)
            == is_left(patterns, at, primes, start + byte, bit)
        }
      }

      from = pattern.bytes[places[at]..places[at] + stripe_size]
      prove every byte in 0..stripe_size {
        every bit in 0..8 {
          is_set(from[byte], bit) == pattern.leaves(number_at(start + byte, bit), primes)
        }
      } by {
        pattern_repeats(pattern, primes, start, byte, bit)
      }

      keep_common_bits(edit rows, from)
      next = places[at] + steps[at]
      places[at] = next - pattern.period * Int(next >= pattern.period)
    }

    prove every byte in 0..stripe_size {
      every bit in 0..8 {
        is_set(rows[byte / 64][byte % 64], bit) == survives(number_at(start + byte, bit), primes)
      }
    } by {
      patterns_have_every_prime(patterns, primes, start + byte, bit)
    }

    store_stripe(edit bytes[stripe * stripe_size..(stripe + 1) * stripe_size], rows)
  }
}

type Stripe = [[u8; 64]; stripe_size / 64]

inline fn keep_common_bits(edit rows: Stripe, from: [u8]) {
  require from.size == stripe_size
  claim every byte in 0..stripe_size {
    rows[byte / 64][byte % 64] == (old rows)[byte / 64][byte % 64] & from[byte]
  }

  for row in 0..stripe_size / 64 {
    for lane in 0..64 { rows[row][lane] &= from[64 * row + lane] }
  }
}

inline fn store_stripe(edit to: [u8], rows: Stripe) {
  require to.size == stripe_size
  claim every byte in 0..stripe_size { to[byte] == rows[byte / 64][byte % 64] }

  for row in 0..stripe_size / 64 {
    for lane in 0..64 { to[64 * row + lane] = rows[row][lane] }
  }
}

// Where a prime's next turn starts, and where in a turn each bit is cleared.
type Turn { start: Int, prime: u32, offsets: [u32; 8] }

inline fn Turn.new(prime: Int, start: Int) -> Turn {
  proved require prime >= 0
  claim result.start == start and result.prime == prime
  claim every bit in 0..8 { result.offsets[bit] == turn_offset(prime, bit) }

  var offsets = [u32(0); 8]
  for bit in 0..8 {
    offsets[bit] = u32(prime) * multipliers[prime % 30][bit] / 30
  }

  Turn { start, prime: u32(prime), offsets }
}

// Takes every turn that starts before `end`.
inline fn Turn.advance(edit self, edit bytes: [u8], end: Int) {
  claim @start >= max(old @start, end)
  claim every origin: Int {
    if (old self).is_for(@prime, origin) {
      @is_for(@prime, origin) and is_crossed(old bytes, bytes, origin, old @start, @start, @prime)
    }
  }

  @start = cross_turns(edit bytes, @start, end, @prime, @offsets)
  prove every origin: Int {
    if (old self).is_for(@prime, origin) {
      @is_for(@prime, origin) and is_crossed(old bytes, bytes, origin, old @start, @start, @prime)
    }
  } by {
    turns_cross_multiples(old bytes, bytes, old self, origin, @start)
  }
}

// Returns where the next turn starts. Checking the bounds once here keeps them out of the loop.
inline fn cross_turns(
  edit bytes: [u8],
  first: Size,
  end: Size,
  prime: u32,
  offsets: [u32; 8],
) -> Size {
  claim prime >= 1 and result >= max(first, end) and (result - first) % prime == 0
  claim prime >= 1 and is_turned(old bytes, bytes, first, result, prime, offsets)

  (a, b, c, d) = (offsets[0], offsets[1], offsets[2], offsets[3])
  (e, f, g, h) = (offsets[4], offsets[5], offsets[6], offsets[7])
  if max(max(max(a, b), max(c, d)), max(max(e, f), max(g, h))) >= prime
      or end + prime > bytes.size {
    panic("the margin has room for a turn")
  }

  var start = first
  while start < end {
    clear(edit bytes, start + a, 0)
    clear(edit bytes, start + b, 1)
    clear(edit bytes, start + c, 2)
    clear(edit bytes, start + d, 3)
    clear(edit bytes, start + e, 4)
    clear(edit bytes, start + f, 5)
    clear(edit bytes, start + g, 6)
    clear(edit bytes, start + h, 7)

    start += prime
  }

  start
}

inline fn clear(edit bytes: [u8], at: Int, bit: Int) {
  proved require 0 <= bit < 8
  claim every each in 0..bytes.size {
    every other in 0..8 {
      is_set(bytes[each], other)
        == (is_set((old bytes)[each], other) and not (each == at and other == bit))
    }
  }

  bytes[at] &= ~(u8(1) << bit)
}

simd fn take_turns(edit bytes: [u8], start: Int, end: Int, first_byte: Int, primes: [Int]) {
  proved require first_byte >= 0, start >= 0, every prime in primes { is_crossing(prime) }
  claim is_thinned(old bytes, bytes, first_byte - start, primes)
  claim every prime in primes { is_cleared(bytes, first_byte - start, start, end, prime) }

  spec origin = first_byte - start
  count = primes.partition_point(prime => prime <= block_prime_limit)
  var turns = primes[..count].map(prime => Turn.new(prime, start - first_byte % prime))
  var block = start
  while block < end {
    invariant is_thinned(old bytes, bytes, origin, primes) and turns.size == count
    invariant block == start or every turn in turns { turn.start >= min(block, end) }

    for done, edit turn in turns {
      invariant every at, each in turns {
        each.is_for(primes[at], origin) and is_cleared(bytes, origin, start, each.start, primes[at])
      }

      invariant every at in 0..done { turns[at].start >= min(block + block_size, end) }

      turn.advance(edit bytes, min(block + block_size, end))
    }

    block += block_size
  }

  for done in count..primes.size {
    invariant every at in 0..done { is_cleared(bytes, origin, start, end, primes[at]) }

    var turn = Turn.new(primes[done], start - first_byte % primes[done])
    prove turn.is_for(primes[done], origin)
    turn.advance(edit bytes, end)
  }
}

// Clears the multiples of a prime whose turn is longer than the range.
fn cross_out(edit bytes: [u8], first_byte: Int, prime: Int) {
  require first_byte >= 0, prime > 5
  proved require is_crossing(prime)
  claim is_crossed(old bytes, bytes, first_byte, 0, prime, prime)

  passed = first_byte % prime
  for bit in 0..8 {
    invariant every each in 0..bytes.size {
      every other in 0..8 {
        is_set(bytes[each], other)
          == (is_set((old bytes)[each], other)
            and not (other < bit
              and each < prime
              and number_at(each + first_byte, other) % prime == 0))
      }
    }

    offset = prime * multipliers[prime % 30][bit] / 30 - passed
    at = if offset < 0 { offset + prime } else { offset }
    proof offset_is_a_multiple(prime, bit)
    prove every each in 0..prime {
      (number_at(each + first_byte, bit) % prime == 0) == (each == at)
    } by {
      turn_has_one_multiple(prime, each + first_byte, bit)
      adding_multiple_keeps_remainder(each + passed, first_byte / prime, prime, each + first_byte)
      prove (each + passed) % prime
        == if each + passed < prime { each + passed } else { each + passed - prime }
    }

    if edit bytes.get(at) is some(byte) { byte &= ~(u8(1) << bit) }
  }
}

// The number that each bit of a word stands for. An empty word points past them all.
const bit_offsets: List<u8> = List.filled_by(65, bit => u8(30 * (bit / 8) + spokes[bit % 8]))

// Item n has the bits of a word that stand for numbers up to n.
const bits_up_to: List<u64> = List.filled_by(240, n => {
  var bits: u64 = 0
  for bit in 0..64 { bits |= u64(bit_offsets[bit] <= n) << bit }
  bits
})

const group_size = 2048

// Calls `use` with the primes above `after` and 5, up to and including `last`, some at a time.
pub fn Wheel.each_group(self, after: Int, last: Int, use: fn([Int])) {
  var group = new_group(after, last), done = after
  while done < last {
    (count, reached) = @gather(edit group, done, last)
    use(group[..count])
    done = reached
  }
}

fn new_group(after: Int, last: Int) -> List<Int> {
  List.filled(min(group_size, (last - after) / 3 + 8) + 68, 0)
}

// Lists primes above `after` until the group is nearly full. Returns how many, and how far it got.
simd fn Wheel.gather(self, edit group: [Int], after: Int, last: Int) -> (Int, Int) {
  require 0 <= after < last
  claim after < result.1 <= last and 0 <= result.0 <= group.size
  claim if @is_right(after, last) { group[..result.0] == primes_in(max(after, 5), result.1) }

  var at = after / 30 - @first_byte + @margin, base = after - after % 30, count = 0
  var wanted = ~bits_up_to[after % 30]
  loop {
    invariant base >= 0 and base % 30 == 0 and at == base / 30 - @first_byte + @margin
    invariant after < base + 30 and base <= last and 0 <= count <= group.size
    invariant every k in 0..64 { has_bit(wanted, k) == (base + offset_of(k) > after) }
    invariant if @is_right(after, last) { group[..count] == primes_in(max(after, 5), base - 1) }

    is_last = last - base < 240
    if is_last {
      proof mask_is_right(last - base)
      wanted &= bits_up_to[last - base]
    }

    bits = @bytes.load_le64(at) & wanted
    spec (done, reached) = (max(max(after, 5), base - 1), min(last, base + 239))
    proof if @is_right(after, last) {
      word_has_primes(self, after, last, base, wanted)
      numbers_are_primes(bits, base, done, reached)
      if done <= reached { valuation.primes_join(max(after, 5), done, reached) }
    }

    spec before = group[..count]
    write_numbers(edit group[count..count + 64], bits, base)
    prove if @is_right(after, last) {
      group[..count + bits.count_ones()] == before + numbers_of(bits, base)
    }

    count += bits.count_ones()
    if is_last { return (count, last) }
    if count + 64 > group.size { return (count, base + 239) }
    (at, base, wanted) = (at + 8, base + 240, u64.max_value())
  }
}

// Writes the numbers that a word's bits stand for, and perhaps some nonsense after them.
inline fn write_numbers(edit room: [Int], word: u64, base: Int) {
  require room.size == 64
  claim numbers_of(word, base).size == word.count_ones()
  claim if are_ints(word, base) { room[..word.count_ones()] == numbers_of(word, base) }

  proof each_bit_has_a_number(word, base)

  // Writing more than there are is cheaper than a branch that can't be predicted.
  var bits = word
  for k in 0..16 {
    invariant is_written(room, k, bits, word, base)

    write_next(edit room, k, edit bits, base)
  }

  var next = 16
  while bits != 0 {
    invariant is_written(room, next, bits, word, base)

    for k in 0..4 {
      invariant is_written(room, next + k, bits, word, base)

      write_next(edit room, next + k, edit bits, base)
    }

    next += 4
  }
}

inline fn write_next(edit room: [Int], at: Int, edit bits: u64, base: Int) {
  claim every word: u64 {
    if is_written(old room, at, old bits, word, base) { is_written(room, at + 1, bits, word, base) }
  }

  proof if bits != 0 { offset_is_right(bits.trailing_zeros()) }

  room[at] = base +% bit_offsets[bits.trailing_zeros()]
  bits &= bits -% 1
}

// Whether the wheel has n for a prime.
pub spec fn Wheel.marks(self, n: Int) -> Bool {
  any bit in 0..8 {
    n % 30 == spokes[bit]
      and @bytes.get(@margin + n / 30 - @first_byte) is some(byte)
      and is_set(byte, bit)
  }
}

// In this range, it marks just the primes above 5.
pub spec fn Wheel.is_right(self, after: Int, last: Int) -> Bool {
  every n in after + 1..=last { @marks(n) == (n > 5 and is_prime(n)) }
}

// The list has primes in rising order, and all of those up to the square root of `last`.
pub spec fn has_sieving_primes(primes: [Int], last: Int) -> Bool {
  (every prime in primes { is_prime(prime) }) and are_rising(primes) and every n: Int {
    if is_prime(n) and n * n <= last { primes.has(n) }
  }
}

pub spec fn are_rising(primes: [Int]) -> Bool {
  every j in 0..primes.size {
    every i in 0..j { primes[i] < primes[j] }
  }
}
