// Definitions and lemmas for sieve.stet.

part of sieve

spec fn number_at(byte: Int, bit: Int) -> Int {
  require 0 <= bit < 8

  30 * byte + spokes[bit]
}

spec fn is_set(byte: u8, bit: Int) -> Bool {
  require 0 <= bit < 8

  (byte >> bit) & 1 == 1
}

// None of the primes divides n.
spec fn survives(n: Int, primes: [Int]) -> Bool {
  every prime in primes { prime < 1 or n % prime != 0 }
}

// A proof can't look through a large table. So the build does, with checks that are proved to tell.
const tables = check_tables()

type Tables { are_right: Bool }
  claim if @are_right {
    first_primes == primes_in(0, patterned_limit) and are_patterns(patterns, first_primes[3..])
  }
  claim if @are_right {
    are_multipliers(multipliers) and are_offsets(bit_offsets, bits_up_to)
  }

fn check_tables() -> Tables {
  Tables {
    are_right: first_primes == valuation.primes_by_trial_division(patterned_limit)
      and check_patterns(patterns, first_primes[3..])
      and check_multipliers(multipliers)
      and check_offsets(bit_offsets, bits_up_to),
  }
}

proof fn first_primes_are_right() {
  claim first_primes == primes_in(0, patterned_limit)

  prove tables.are_right
}

proof fn patterns_are_right() {
  claim are_patterns(patterns, first_primes[3..])

  prove tables.are_right
}

proof fn offsets_are_right() { claim are_offsets(bit_offsets, bits_up_to) }

// Each prime divides some period, and each pattern is that of the primes which divide its own.
spec fn are_patterns(all: [Pattern], primes: [Int]) -> Bool {
  opaque

  (every pattern in all { pattern.is_of(primes) }) and every prime in primes {
    prime >= 1 and any pattern in all { pattern.period % prime == 0 }
  }
}

spec fn Pattern.is_of(self, primes: [Int]) -> Bool {
  opaque

  @period >= 1 and @bytes.size == @period + stripe_size and every at, byte in @bytes {
    every bit in 0..8 { is_set(byte, bit) == @leaves(number_at(at, bit), primes) }
  }
}

spec fn Pattern.leaves(self, n: Int, primes: [Int]) -> Bool {
  every prime in primes { prime < 1 or @period % prime != 0 or n % prime != 0 }
}

fn check_patterns(all: [Pattern], primes: [Int]) -> Bool {
  claim if result { are_patterns(all, primes) }

  all.all(pattern => check_pattern(pattern, primes))
    and primes.all(prime => prime >= 1 and all.any(pattern => pattern.period % prime == 0))
}

fn check_pattern(pattern: Pattern, primes: [Int]) -> Bool {
  claim if result { pattern.is_of(primes) }

  own = primes.filter(prime => prime >= 1 and pattern.period % prime == 0)
  for at, byte in pattern.bytes {
    invariant every done in 0..at {
      every bit in 0..8 {
        is_set(pattern.bytes[done], bit) == pattern.leaves(number_at(done, bit), primes)
      }
    }

    for bit in 0..8 {
      invariant every done in 0..bit {
        is_set(byte, done) == pattern.leaves(number_at(at, done), primes)
      }

      n = 30 * at + spokes[bit]
      if ((byte >> bit) & 1 == 1) != own.all(prime => n % prime != 0) { return false }
    }
  }

  pattern.period >= 1 and pattern.bytes.size == pattern.period + stripe_size
}

spec fn are_multipliers(all: [[u8; 8]]) -> Bool {
  opaque

  all.size == 30 and every spoke in spokes {
    every bit in 0..8 {
      all[spoke][bit] < 30 and spoke * all[spoke][bit] % 30 == spokes[bit]
    }
  }
}

fn check_multipliers(all: [[u8; 8]]) -> Bool {
  claim if result { are_multipliers(all) }

  if all.size != 30 { return false }
  for spoke in spokes {
    for bit in 0..8 {
      if all[spoke][bit] >= 30 or spoke * all[spoke][bit] % 30 != spokes[bit] { return false }
    }
  }

  true
}

// The number that bit k of a word stands for.
spec fn offset_of(k: Int) -> Int {
  require k >= 0

  number_at(k / 8, k % 8)
}

spec fn are_offsets(offsets: [u8], masks: [u64]) -> Bool {
  opaque

  offsets.size > 64
    and masks.size == 240
    and (every k in 0..64 { offsets[k] == offset_of(k) })
    and every n, mask in masks {
      every k in 0..64 { has_bit(mask, k) == (offset_of(k) <= n) }
    }
}

fn check_offsets(offsets: [u8], masks: [u64]) -> Bool {
  claim if result { are_offsets(offsets, masks) }

  if offsets.size <= 64 or masks.size != 240 { return false }
  for k in 0..64 {
    invariant every n, mask in masks {
      every done in 0..k { has_bit(mask, done) == (offset_of(done) <= n) }
    }

    if offsets[k] != 30 * (k / 8) + spokes[k % 8] { return false }
    for n, mask in masks {
      if ((mask >> k) & 1 == 1) != (offsets[k] <= n) { return false }
    }
  }

  true
}

// Patterns.

// The first `count` patterns all leave this bit of this byte.
spec fn is_left(all: [Pattern], count: Int, primes: [Int], byte: Int, bit: Int) -> Bool {
  require 0 <= count <= all.size, 0 <= bit < 8

  every at in 0..count { all[at].leaves(number_at(byte, bit), primes) }
}

proof fn pattern_repeats(pattern: Pattern, primes: [Int], start: Int, at: Int, bit: Int) {
  require pattern.is_of(primes), start >= 0, 0 <= at < stripe_size, 0 <= bit < 8
  claim pattern.period >= 1 and pattern.bytes.size == pattern.period + stripe_size
  claim is_set(pattern.bytes[start % pattern.period + at], bit)
    == pattern.leaves(number_at(start + at, bit), primes)

  (near, far) = (number_at(start % pattern.period + at, bit), number_at(start + at, bit))
  prove every prime in primes {
    if prime >= 1 and pattern.period % prime == 0 { near % prime == far % prime }
  } by {
    adding_multiple_keeps_remainder(
      near,
      30 * (start / pattern.period) * (pattern.period / prime),
      prime,
      far,
    )
  }
}

proof fn adding_multiple_keeps_remainder(n: Int, times: Int, divisor: Int, sum: Int) {
  require n >= 0, sum >= 0, divisor >= 1, sum == n + times * divisor
  claim sum % divisor == n % divisor
}

proof fn patterns_have_every_prime(all: [Pattern], primes: [Int], byte: Int, bit: Int) {
  require are_patterns(all, primes), 0 <= bit < 8
  claim is_left(all, all.size, primes, byte, bit) == survives(number_at(byte, bit), primes)
}

// Turns.

// Where in a turn a prime clears this bit.
spec fn turn_offset(prime: Int, bit: Int) -> Int {
  require prime >= 0, 0 <= bit < 8

  prime * multipliers[prime % 30][bit] / 30
}

spec fn is_crossing(prime: Int) -> Bool { prime > 30 and is_prime(prime) }

proof fn prime_is_on_a_spoke(prime: Int) {
  require is_prime(prime), prime > 5
  claim spokes.has(prime % 30)

  prove prime % 2 != 0 and prime % 3 != 0 and prime % 5 != 0
}

proof fn offset_is_a_multiple(prime: Int, bit: Int) {
  require is_crossing(prime), 0 <= bit < 8
  claim 0 <= turn_offset(prime, bit) < prime
    and number_at(turn_offset(prime, bit), bit) % prime == 0

  prime_is_on_a_spoke(prime)
  multiplier = Int(multipliers[prime % 30][bit])
  prove multiplier < 30 and prime % 30 * multiplier % 30 == spokes[bit]
}

// A turn has just one multiple of its prime for each bit.
proof fn turn_has_one_multiple(prime: Int, byte: Int, bit: Int) {
  require is_crossing(prime), byte >= 0, 0 <= bit < 8
  claim (number_at(byte, bit) % prime == 0) == (byte % prime == turn_offset(prime, bit))

  offset_is_a_multiple(prime, bit)
  (found, known) = (number_at(byte % prime, bit), number_at(turn_offset(prime, bit), bit))
  adding_multiple_keeps_remainder(found, 30 * (byte / prime), prime, number_at(byte, bit))
  if found % prime == 0 and found != known {
    gap = (byte % prime - turn_offset(prime, bit)).abs()
    valuation.euclids_lemma(gap, 30, prime)
  }
}

// Item 0 of the bytes stands for the byte `origin`, and the turn starts on a multiple of its prime.
spec fn Turn.is_for(self, prime: Int, origin: Int) -> Bool {
  @prime == prime
    and is_crossing(prime)
    and @start + origin >= 0
    and (@start + origin) % prime == 0
    and every bit in 0..8 { @offsets[bit] == turn_offset(prime, bit) }
}

// The bytes from `from` up to `to` have lost the prime's multiples, and nothing else has changed.
spec fn is_crossed(was: [u8], now: [u8], origin: Int, from: Int, to: Int, prime: Int) -> Bool {
  require prime >= 1

  now.size == was.size and every at in 0..now.size {
    every bit in 0..8 {
      is_set(now[at], bit)
        == (is_set(was[at], bit)
          and not (from <= at < to and number_at(at + origin, bit) % prime == 0))
    }
  }
}

// The same, in terms of a turn's offsets.
spec fn is_turned(was: [u8], now: [u8], from: Int, to: Int, prime: Int, offsets: [u32; 8]) -> Bool {
  require prime >= 1

  now.size == was.size and every at in 0..now.size {
    every bit in 0..8 {
      is_set(now[at], bit)
        == (is_set(was[at], bit) and not (from <= at < to and (at - from) % prime == offsets[bit]))
    }
  }
}

proof fn turns_cross_multiples(was: [u8], now: [u8], turn: Turn, origin: Int, to: Int) {
  require turn.is_for(turn.prime, origin),
    is_turned(was, now, turn.start, to, turn.prime, turn.offsets)
  require to >= turn.start, (to - turn.start) % turn.prime == 0
  claim is_crossed(was, now, origin, turn.start, to, turn.prime) and (to + origin) % turn.prime == 0

  prime = Int(turn.prime)
  prove every at in turn.start..to {
    every bit in 0..8 {
      (number_at(at + origin, bit) % prime == 0) == ((at - turn.start) % prime == turn.offsets[bit])
    }
  } by {
    turn_has_one_multiple(prime, at + origin, bit)
  }
}

// No bit has been set, and none has been cleared but for a multiple of one of the primes.
spec fn is_thinned(was: [u8], now: [u8], origin: Int, primes: [Int]) -> Bool {
  now.size == was.size and every at in 0..now.size {
    every bit in 0..8 {
      (if is_set(now[at], bit) { is_set(was[at], bit) })
        and if is_set(was[at], bit) and survives(number_at(at + origin, bit), primes) {
          is_set(now[at], bit)
        }
    }
  }
}

// None of the prime's multiples is left from `from` up to `to`.
spec fn is_cleared(bytes: [u8], origin: Int, from: Int, to: Int, prime: Int) -> Bool {
  prime >= 1 and every at in 0..bytes.size {
    every bit in 0..8 {
      if from <= at < to and number_at(at + origin, bit) % prime == 0 { not is_set(bytes[at], bit) }
    }
  }
}

// Each bit from `from` up to `to` is set just if its number has none of the primes of either list.
spec fn is_sieved(
  bytes: [u8],
  origin: Int,
  from: Int,
  to: Int,
  first: [Int],
  later: [Int],
) -> Bool {
  0 <= from and to <= bytes.size and every at in from..to {
    every bit in 0..8 {
      is_set(bytes[at], bit)
        == (survives(number_at(at + origin, bit), first)
          and survives(number_at(at + origin, bit), later))
    }
  }
}

// The whole wheel.

// Between them the two lists have every prime from 7 up to the square root of `last`, and only
// those from 7 up.
spec fn cover_root(first: [Int], later: [Int], last: Int) -> Bool {
  (every prime in first { prime > 5 and is_prime(prime) })
    and (every prime in later { is_crossing(prime) })
    and every n: Int {
      if n > 5 and is_prime(n) and n * n <= last { first.has(n) or later.has(n) }
    }
}

proof fn lists_cover_root(primes: [Int], last: Int, root: Int, needed: [Int], crossed: [Int]) {
  require has_sieving_primes(primes, last), root >= 0, last < (root + 1) * (root + 1)
  require needed.size <= primes.size, needed == primes[..needed.size]
  require every at in needed.size..primes.size { primes[at] > root }
  require crossed.size <= needed.size, crossed == needed[needed.size - crossed.size..]
  require every at, prime in needed {
    (prime > patterned_limit) == (at >= needed.size - crossed.size)
  }

  claim cover_root(first_primes[3..], crossed, last)
  claim are_rising(first_primes[3..]) and are_rising(crossed)

  prove first_primes[3..] == primes_in(5, patterned_limit)
  prove every n: Int {
    if n > 5 and n * n <= last { n <= root }
  }
}

proof fn survivors_are_primes(byte: Int, bit: Int, last: Int, first: [Int], later: [Int]) {
  require byte >= 0,
    0 <= bit < 8,
    cover_root(first, later, last),
    number_at(byte, bit) <= last <= Int.max_value()

  spec n = number_at(byte, bit)
  claim is_prime(n)
    == (n != 1 and (survives(n, first) and survives(n, later) or first.has(n) or later.has(n)))

  if is_prime(n) {} else if n >= 2 { valuation.composite_has_small_prime(n) }
}

proof fn bits_are_marks(wheel: Wheel, after: Int, last: Int) {
  spec origin = wheel.first_byte - wheel.margin

  require after >= 0, after / 30 >= origin, last / 30 - origin < wheel.bytes.size
  require every at in after / 30 - origin..last / 30 - origin + 1 {
    every bit in 0..8 {
      if after < number_at(at + origin, bit) <= last {
        is_set(wheel.bytes[at], bit) == is_prime(number_at(at + origin, bit))
      }
    }
  }

  claim wheel.is_right(after, last)

  prove every n in after + 1..=last { wheel.marks(n) == (n > 5 and is_prime(n)) } by {
    if n > 5 and is_prime(n) { prime_is_on_a_spoke(n) }
  }
}

// Reading the wheel.

proof fn mask_is_right(n: Int) {
  require 0 <= n < 240
  claim every k in 0..64 { has_bit(bits_up_to[n], k) == (offset_of(k) <= n) }

  offsets_are_right()
}

proof fn offset_is_right(k: Int) {
  require 0 <= k < 64
  claim bit_offsets[k] == offset_of(k)
}

proof fn lowest_bit_is_cleared(word: u64) {
  require word != 0

  spec (lowest, rest) = (word.trailing_zeros(), word & (word -% 1))
  claim lowest < 64 and has_bit(word, lowest)
  claim every k in 0..64 { k >= lowest or not has_bit(word, k) }
  claim every k in 0..64 { has_bit(rest, k) == (k > lowest and has_bit(word, k)) }
  claim rest.count_ones() == word.count_ones() - 1
}

// The numbers that a word's bits stand for.
spec fn numbers_of(word: u64, base: Int) -> [Int] {
  decreases word

  if word == 0 { return [] }
  [base + offset_of(word.trailing_zeros())] + numbers_of(word & (word -% 1), base)
}

proof fn each_bit_has_a_number(word: u64, base: Int) {
  decreases word
  claim numbers_of(word, base).size == word.count_ones()

  if word == 0 { return }
  each_bit_has_a_number(word & (word -% 1), base)
}

spec fn are_ints(word: u64, base: Int) -> Bool {
  every n in numbers_of(word, base) { 0 <= n <= Int.max_value() }
}

// The first `count` items have been written, and `left` has the bits that are still to come.
spec fn is_written(room: [Int], count: Int, left: u64, word: u64, base: Int) -> Bool {
  all = numbers_of(word, base)
  done = min(count, all.size)
  0 <= count <= room.size
    and numbers_of(left, base) == all[done..]
    and if are_ints(word, base) { room[..done] == all[..done] }
}

// The word's bits are those of the primes above `after`, up to and including `last`.
spec fn has_primes(word: u64, base: Int, after: Int, last: Int) -> Bool {
  every k in 0..64 {
    has_bit(word, k) == (after < base + offset_of(k) <= last and is_prime(base + offset_of(k)))
  }
}

proof fn word_has_primes(wheel: Wheel, after: Int, last: Int, base: Int, wanted: u64) {
  spec at = base / 30 - wheel.first_byte + wheel.margin

  require wheel.is_right(after, last), base >= 0, base % 30 == 0, 0 <= at <= wheel.bytes.size - 8
  require every k in 0..64 { has_bit(wanted, k) == (after < base + offset_of(k) <= last) }

  claim has_primes(
    wheel.bytes.load_le64(at) & wanted,
    base,
    max(max(after, 5), base - 1),
    min(last, base + 239),
  )

  word = wheel.bytes.load_le64(at)
  loaded_word_has_bytes(wheel.bytes, at)
  prove every k in 0..64 { has_bit(word, k) == wheel.marks(base + offset_of(k)) } by {
    prove has_bit(word, k) == is_set(byte_of(word, k / 8), k % 8)
  }
}

proof fn numbers_are_primes(word: u64, base: Int, after: Int, last: Int) {
  require base >= 0, base % 30 == 0, after >= max(5, base - 1), last <= base + 239
  require has_primes(word, base, after, last)
  decreases word
  claim numbers_of(word, base) == primes_in(after, last)

  if word != 0 { lowest_bit_is_cleared(word) }
  first = if word == 0 { last + 1 } else { base + offset_of(word.trailing_zeros()) }
  prove every n in after + 1..first { not is_prime(n) } by {
    if is_prime(n) {
      prime_is_on_a_spoke(n)
      if spokes.find(n % 30) is some(bit) {
        k = 8 * ((n - base) / 30) + bit
        prove base + offset_of(k) == n and has_bit(word, k)
        if word != 0 { offsets_rise(word.trailing_zeros(), k) }
      }
    }
  }

  range_has_no_primes(after, first - 1)
  if word == 0 { return }

  numbers_are_primes(word & (word -% 1), base, first, last)
  valuation.primes_join(after, first, last)
}

proof fn offsets_rise(j: Int, k: Int) {
  require j >= 0, k >= 0
  claim (j < k) == (offset_of(j) < offset_of(k))
}

proof fn range_has_no_primes(after: Int, last: Int) {
  require every n in after + 1..=last { not is_prime(n) }
  claim primes_in(after, last).size == 0
}

// Lists of primes.

proof fn first_three_primes(after: Int, last: Int) {
  require 0 <= after <= last
  claim [2, 3, 5].filter(prime => after < prime <= last) == primes_in(after, min(last, 5))

  prove [2, 3, 5].filter(prime => after < prime <= last) == primes_in(after, min(last, 5)) by {
    unfold primes_in(after, min(last, 5)) 6
  }
}

proof fn primes_are_cut(last: Int, limit: Int) {
  require 0 <= last <= limit
  claim primes_in(0, limit).filter(prime => prime <= last) == primes_in(0, last)

  valuation.primes_join(0, last, limit)
  prove primes_in(last, limit).filter(prime => prime <= last).size == 0
  prove primes_in(0, last).filter(prime => prime <= last) == primes_in(0, last)
}
