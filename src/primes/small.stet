// Finds the exponents of a formula whose numbers are all small, 32 primes at a time.
//
// Such a formula takes well under a microsecond, so nothing here sorts, sieves or allocates.

part proofs/small

import big { Nat }
import masks
import ../formulas/runs
import ../formulas/spans { Span }
import ../multiplying/limbs
import ../multiplying/prime_fields { Field }
import ../residues/modular { Ratio }
import ../sums/steps { Factor }
import ../valuation { factors_in, factors_up_to, is_prime }
import ./sieve

// A formula is small if its numbers are below this, and its exponents surely fit in an i16.
pub const number_limit = 4096

const row_count = 18

// Each lane is for one prime. Rows are added modulo 2^16, which is exact since the totals fit.
type Row = [i16; 32]

// These reach a little beyond `number_limit`, to fill the last row.
pub const primes: List<u16> = sieve.primes_up_to(4300)[..32 * row_count].map(prime => u16(prime))

// The exponents of the first row's primes in n!, for each n.
const first_rows: List<Row> = List.filled_by(number_limit, n => {
  var row = [i16(0); 32]
  for lane in 0..32 { row[lane] = i16(runs.exponent_in_factorial(n, primes[lane])) }
  row
})

// The later primes are above the square root of `number_limit`, so an exponent in n! is just n / p.
// That's `n * multiplier >> (16 + shift)`, where all of a row's primes share the shift.
type Divisors { multipliers: [u16; 32], shift: Int where 0 <= it < 16 }

const divisors: List<Divisors> = List.filled_by(row_count, row => {
  shift = u64(primes[32 * row] - 1).bit_width() - 1
  var multipliers = [u16(0); 32]
  for lane in 0..32 {
    multipliers[lane] = u16((1 << (16 + shift)).ceil_div(primes[32 * row + lane]))
  }

  Divisors { multipliers, shift }
})

// How many primes there are up to each n.
const prime_counts: List<u16> =
  List.filled_by(number_limit, n => u16(primes.partition_point(prime => prime <= n)))

// The rows from `size` on are zeros.
pub type Exponents { rows: [Row; row_count] = [[0; 32]; row_count], pub readonly size: Int = 1 }
  where 1 <= size <= row_count

inline fn Exponents.new() -> Exponents {
  claim result.size == 1 and every row in result.rows {
    every exponent in row { exponent == 0 }
  }

  Exponents {}
}

// Returns the largest number in the spans, or none if they aren't small.
inline fn largest_number(product: [Span]) -> Int? {
  claim (result is not none) == is_small(product, number_limit - 1)
  claim if result is some(largest) { is_small(product, largest) }

  var largest = 0, reach = 0
  for at, span in product {
    invariant reach == reach_of(product[..at]) and is_small(product[..at], largest)

    prove reach_of(product[at + 1..]) >= 0
    if span.last >= number_limit or not -(1 << 15) < span.power < 1 << 15 { return none }

    // A prime divides k consecutive numbers fewer than k times, plus the times for any one of them.
    reach += span.power.abs() * (span.last - span.after + 12)
    if reach >= 1 << 15 { return none }
    largest = max(largest, span.last)
  }

  largest
}

inline fn rows_for(n: Int) -> Int { (Int(prime_counts[n]) + 31) >> 5 }

inline fn quotients(n: Int, by: Divisors) -> Row {
  proved require 0 <= n < number_limit
  claim every lane in 0..32 { result[lane] == (by.multipliers[lane] * n) >> 16 >> by.shift }

  var row = [i16(0); 32]
  for lane in 0..32 {
    row[lane] = i16.wrap(u16((u32(by.multipliers[lane]) * u32(u16.wrap(n))) >> 16) >> by.shift)
  }

  row
}

inline fn add_difference(edit total: Row, above: Row, below: Row, power: Int) {
  claim every lane in 0..32 {
    total[lane] == i16.wrap((old total)[lane] + power * (above[lane] - below[lane]))
  }

  for lane in 0..32 {
    total[lane] +%= (above[lane] -% below[lane]) *% i16.wrap(power)
  }
}

// Takes on the exponents of a product whose spans are small, and whose largest number is `largest`.
inline fn Exponents.add(edit self, product: [Span], largest: Int) {
  proved require is_small(product, largest)
  proved require @size == 1 and every row in @rows {
    every exponent in row { exponent == 0 }
  }

  claim @are_of(product)

  var first = @rows[0]
  for done, span in product {
    invariant is_row_of(first, 0, product[..done])

    spec before = first
    add_difference(edit first, first_rows[span.last], first_rows[span.after], span.power)
    prove every lane in 0..32 {
      first[lane] == spans.exponent_in(product[..done + 1], primes[lane])
    } by {
      every_part_fits(product, largest, primes[lane])
      number_is_in_tables(span.last)
      number_is_in_tables(span.after)
      prove before[lane] + span.power * (first_rows[span.last][lane] - first_rows[span.after][lane])
        == spans.exponent_in(product[..done + 1], primes[lane])
    }
  }

  @rows[0] = first
  @size = max(@size, rows_for(largest))
  for at in 1..@size {
    invariant every earlier in 0..at { is_row_of(@rows[earlier], earlier, product) }

    var row = @rows[at]
    for done, span in product {
      invariant is_row_of(row, at, product[..done])

      (above, below) = (quotients(span.last, divisors[at]), quotients(span.after, divisors[at]))
      spec before = row
      add_difference(edit row, above, below, span.power)
      prove every lane in 0..32 {
        row[lane] == spans.exponent_in(product[..done + 1], primes[32 * at + lane])
      } by {
        every_part_fits(product, largest, primes[32 * at + lane])
        quotient_is_exponent(span.last, at, lane)
        quotient_is_exponent(span.after, at, lane)
        prove before[lane] + span.power * (above[lane] - below[lane])
          == spans.exponent_in(product[..done + 1], primes[32 * at + lane])
      }
    }

    @rows[at] = row
  }

  prove every later in @size..row_count {
    every lane in 0..32 { spans.exponent_in(product, primes[32 * later + lane]) == 0 }
  } by {
    later_rows_are_empty(product, largest, 32 * later + lane)
  }
}

pub inline fn Exponents.twos(self) -> Int { @rows[0][0] }

// Adds a span for each prime whose exponent isn't 0, which divides by that power of it.
pub inline fn Exponents.divide(self, edit product: List<Span>) {
  claim every prime: Int {
    if is_prime(prime) and @is_complete() {
      spans.exponent_in(product, prime) == spans.exponent_in(old product, prime) - @of(prime)
    }
  }

  for at in 0..@size {
    invariant @has_divided(old product, product, 32 * at)

    var present = masks.bitmask_x32(lane => @rows[at][lane] != 0)
    spec var done = 0
    while present != 0 {
      invariant 0 <= done <= 32 and @has_divided(old product, product, 32 * at + done)
      invariant every k in 0..32 { has_bit32(present, k) == (k >= done and @rows[at][k] != 0) }

      lane = present.trailing_zeros()
      proof lowest_bit_is_cleared(present)
      prime = Int(primes[32 * at + lane])
      spec before = product
      proof place_is_in_tables(32 * at + lane)
      product.push(Span { after: prime - 1, last: prime, power: -Int(@rows[at][lane]) })
      prove every other: Int {
        if is_prime(other) and @is_complete() {
          spans.exponent_in(product, other)
            == spans.exponent_in(before, other)
              - if place_of(other) == 32 * at + lane { @of(other) } else { 0 }
        }
      } by {
        valuation.prime_is_its_only_factor(prime, other)
        place_is_found(32 * at + lane, other)
      }

      present &= present - 1
      spec done = lane + 1
    }
  }
}

// Returns every bit that's set in the exponent of any odd prime, and the sign bit if any exponent
// is negative.
inline fn Exponents.bits_in_use(self) -> i16 {
  claim (result >= 0) == every row in 0..@size {
    every lane in 0..32 { @rows[row][lane] >= 0 }
  }

  var any = @rows[0], bits: i16 = 0
  any[0] &= i16.min_value()
  for at in 1..@size {
    invariant every lane in 0..32 {
      (any[lane] >= 0) == every row in 0..at { @rows[row][lane] >= 0 }
    }

    for lane in 0..32 { any[lane] |= @rows[at][lane] }
  }

  for lane in 0..32 {
    invariant (bits >= 0) == every earlier in 0..lane { any[earlier] >= 0 }

    bits |= any[lane]
  }

  bits
}

// Each bank has the primes of two rows, and then a 1, which is where an empty mask points.
const banks: List<[u64; 65]> = List.filled_by(row_count / 2, bank => {
  var items = [u64(1); 65]
  for at in 0..64 { items[at] = primes[64 * bank + at] }
  items
})

// Six of the primes in these first banks fit in a word, and five of the others.
const banks_of_six = 4

// Calls `use` with words whose product is that of the odd primes whose exponents have this bit set.
inline fn Exponents.each_word(self, bit: Int, use: fn(u64)) {
  require 0 <= bit < 15

  flag = i16(1) << bit
  for bank in 0..(@size + 1) / 2 {
    low = masks.bitmask_x32(lane => @rows[2 * bank][lane] & flag != 0)
    high = masks.bitmask_x32(lane => @rows[2 * bank + 1][lane] & flag != 0)
    var chosen = ((u64(high) << 32) | low) & ~u64(bank == 0)
    while chosen != 0 {
      var word: u64 = 1
      for _ in 0..5 { word *%= next_prime(edit chosen, banks[bank]) }
      if bank < banks_of_six { word *%= next_prime(edit chosen, banks[bank]) }
      use(word)
    }
  }
}

inline fn next_prime(edit chosen: u64, bank: [u64; 65]) -> u64 {
  prime = bank[chosen.trailing_zeros()]
  chosen &= chosen -% 1
  prime
}

// Sixteen times each prime's base-2 logarithm, rounded up.
const logarithms: List<Row> = List.filled_by(row_count, row => {
  var scaled = [i16(0); 32]
  for lane in 0..32 {
    scaled[lane] = i16(Nat.from_u64(primes[32 * row + lane]).pow(16).bit_length())
  }

  scaled
})

// Returns a number of bits that a whole value surely fits in.
pub inline fn Exponents.most_bits(self) -> Int {
  var sums = [i32(0); 32], total: i32 = 0
  for at in 0..@size {
    for lane in 0..32 {
      sums[lane] +%= i32(@rows[at][lane]) * i32(logarithms[at][lane])
    }
  }

  // No exponent in n! is above n / (p - 1), so this is far from overflowing.
  for lane in 0..32 { total +%= sums[lane] }
  Int(total) / 16 + 1
}

// A value of more bits than this is multiplied out faster by a tree.
pub const most_expanded_bits = 16_384

// Returns the limbs of a whole value, with `twos` in place of its own exponent of 2. That has to
// fit in `bits` bits, and may have zeros at the top.
pub inline fn Exponents.limbs(self, twos: Int, bits: Int) -> List<u64> {
  var all = List<u64>.filled(bits / 64 + 1, 0), size = 1
  edit number = all[twos / 64..]
  number[0] = 1
  for bit in reverse 1..u16(@bits_in_use()).bit_width() {
    @each_word(bit, word => grow(edit number, edit size, word))
    if number[size - 1] == 0 { size -= 1 }
    if size == 1 and number[0] >> 32 == 0 {
      number[0] *= number[0]
    } else {
      size = square(edit number, size)
    }
  }

  grow(edit number, edit size, u64(1) << (twos % 64))
  size -= Int(number[size - 1] == 0)
  @each_word(0, word => grow(edit number, edit size, word))
  all
}

// Multiplies the first `size` limbs by a word. They grow whether or not they need to, as far as
// there's room, since a loop's length that depends on the data can't be predicted.
inline fn grow(edit number: [u64], edit size: Int, word: u64) {
  carry = limbs.scale(edit number[..size], word)
  if size < number.size {
    number[size] = carry
    size += 1
  }
}

// Squares the first `size` limbs, and returns how many there are now.
fn square(edit number: [u64], size: Int) -> Int {
  root = number[..limbs.trimmed_size(number[..size])]
  var squared = List<u64>.filled(2 * root.size, 0)
  limbs.multiply(edit squared, root, root)
  kept = limbs.trimmed_size(squared)
  number[..kept].copy_from(squared[..kept])
  kept
}

// Returns the value of a product, unless it isn't small, isn't whole or may not fit in `max_bits`.
pub simd fn expand(product: [Span], max_bits: Int) -> Nat? {
  claim if result is none { Exponents.limbs never called }

  var exponents = Exponents.new()
  exponents.add(product, try largest_number(product))
  if exponents.bits_in_use() < 0 { return none }
  bits = exponents.most_bits()
  if bits > min(max_bits, most_expanded_bits) { return none }

  limbs.trimmed(exponents.limbs(exponents.twos(), bits))
}

// Returns a product's numerator and denominator, unless it isn't small or either may not fit.
pub simd fn expand_fraction(product: [Span], max_bits: Int) -> (Nat, Nat)? {
  claim if result is none { Exponents.limbs never called }

  var above = Exponents.new()
  above.add(product, try largest_number(product))
  below = above.take_denominator()
  (above_bits, below_bits) = (above.most_bits(), below.most_bits())
  if max(above_bits, below_bits) > min(max_bits, most_expanded_bits) { return none }
  (
    limbs.trimmed(above.limbs(above.twos(), above_bits)),
    limbs.trimmed(below.limbs(below.twos(), below_bits)),
  )
}

// Leaves just the numerator, and returns the denominator.
inline fn Exponents.take_denominator(edit self) -> Exponents {
  var below = Exponents { size: @size }
  for at in 0..@size {
    for lane in 0..32 {
      below.rows[at][lane] = 0 -% min(@rows[at][lane], 0)
      @rows[at][lane] = max(@rows[at][lane], 0)
    }
  }

  below
}

// Returns whether a product is whole, unless it isn't small.
pub simd fn is_whole(product: [Span]) -> Bool? {
  claim (result is not none) == is_small(product, number_limit - 1)
  claim if result is some(answer) { answer == spans.is_whole(product) }

  var exponents = Exponents.new()
  largest = try largest_number(product)
  exponents.add(product, largest)
  proof lanes_decide_wholeness(exponents, product, largest)
  exponents.bits_in_use() >= 0
}

// Below this, a product of two remainders is exact in floats, and so is its remainder.
const float_modulus_limit: u64 = 1 << 48

// Multiplies in eight lanes, with no branch that depends on an exponent.
//
// A remainder is within 0.6 times the modulus of 0, and a word is below 2^49. So a quotient is
// below 2^49, and rounding moves it by less than a fifth.
inline fn Exponents.float_remainder(self, modulus: u64) -> u64 {
  field = Field { prime: F64(modulus), reciprocal: 1.0 / F64(modulus) }
  var any = [i16(0); 32], later_bits: i16 = 0, first_bits: i16 = 0
  for at in 1..@size {
    for lane in 0..32 { any[lane] |= @rows[at][lane] }
  }

  for lane in 0..32 { later_bits |= any[lane] }
  for lane in 0..32 { first_bits |= @rows[0][lane] }

  // The first row usually has the largest exponents, so it's raised to them on its own.
  var first = field.reduced([1.0; 8]), later = first
  for bit in reverse 0..max(4, u16(first_bits).bit_width()) {
    first = field.times(field.times(first, first), @float_words(0, bit))
  }

  for bit in reverse 0..u16(later_bits).bit_width() {
    later = field.times(later, later)
    for at in 1..@size { later = field.times(later, @float_words(at, bit)) }
  }

  var x = field.times(first, later)
  x = field.times(x, [x[4], x[5], x[6], x[7], x[0], x[1], x[2], x[3]])
  x = field.times(x, [x[2], x[3], x[0], x[1], x[6], x[7], x[4], x[5]])
  x = field.times(x, [x[1], x[0], x[3], x[2], x[5], x[4], x[7], x[6]])
  u64(field.least(x)[0].to_int() else panic("it's below the modulus"))
}

// Returns eight words, whose product is that of a row's primes whose exponents have this bit set.
inline fn Exponents.float_words(self, row: Int, bit: Int) -> prime_fields.Row {
  require 0 <= bit < 15

  var chosen = [u16(1); 32], pairs = [i32(1); 16], words = [1.0; 8]
  candidates = primes[32 * row..32 * row + 32]
  for lane in 0..32 {
    chosen[lane] = if @rows[row][lane] & (i16(1) << bit) != 0 { candidates[lane] } else { 1 }
  }

  for lane in 0..16 { pairs[lane] = i32(chosen[lane]) *% i32(chosen[lane + 16]) }
  for lane in 0..8 { words[lane] = F64(pairs[lane]) * F64(pairs[lane + 8]) }
  words
}

// Returns the remainder of a whole product, unless it isn't small.
pub simd fn remainder(whole: [Span], modulus: u64) -> u64? {
  require modulus > 0

  var exponents = Exponents.new()
  exponents.add(whole, try largest_number(whole))
  exponents.remainder(modulus)
}

// Returns the residue of a product, unless it isn't small or has none.
pub simd fn residue(product: [Span], modulus: u64) -> u64? {
  require 0 < modulus < 1 << 63
  claim if result is not none { is_small(product, number_limit - 1) }

  var above = Exponents.new()
  above.add(product, try largest_number(product))
  if above.bits_in_use() >= 0 { return above.remainder(modulus) }
  below = above.take_denominator()
  Ratio { above: above.remainder(modulus), below: below.remainder(modulus) }.quotient(modulus)
}

// The value has to be whole.
inline fn Exponents.remainder(self, modulus: u64) -> u64 {
  if modulus < float_modulus_limit { return @float_remainder(modulus) }
  var total: u64 = 1
  twos = @twos()
  for bit in reverse 0..u16(@bits_in_use() | i16(twos)).bit_width() {
    // Twice a remainder still fits in a word.
    total = modular.times(total, total << Int((twos >> bit) & 1), modulus)
    @each_word(bit, word => { total = modular.times(total, word, modulus) })
  }

  total
}

const first_later_prime = Int(primes[32])

// A small number has at most one prime beyond the first row. This is its place among the primes,
// or 0 if there's none.
const later_primes: List<u16> = {
  var places = List<u16>.filled(number_limit, 0)
  for place in 32..primes.size {
    for multiple in Int(primes[place])..number_limit by Int(primes[place]) {
      places[multiple] = u16(place)
    }
  }

  places
}

// Follows each prime's exponent through the steps of a series, from 0, and keeps its lowest.
pub type Ledger {
  first_row: Row = [0; 32],
  least_first_row: Row = [0; 32],
  // These are for the later primes. What's in the first row's places means nothing.
  later: [i16; 32 * row_count] = [0; 32 * row_count],
  least_later: [i16; 32 * row_count] = [0; 32 * row_count],
  largest: Int = 0,
  factor_count: Int = 0,
}

pub inline fn Ledger.new() -> Ledger {
  claim result.is_sound()
    and every prime: Int { result.now(prime) == 0 and result.least(prime) == 0 }

  Ledger {}
}

// Takes a step. Returns false if a number isn't small, or if an exponent may no longer fit.
pub inline fn Ledger.record(edit self, step: [Factor]) -> Bool {
  proved require @is_sound()
  claim if result { @is_sound() }
  claim if result {
    every prime: Int {
      if is_prime(prime) {
        @now(prime) == (old self).now(prime) + steps.exponent_in(step, prime)
          and @least(prime) == min((old self).least(prime), @now(prime))
      }
    }
  }

  var row = @first_row, largest = @largest, factor_count = @factor_count
  for at, factor in step {
    invariant @largest <= largest < number_limit
      and every each in step[..at] { 1 <= each.number <= largest }

    n = factor.number
    if not 1 <= n < number_limit { return false }
    add_difference(edit row, first_rows[n], first_rows[n - 1], factor.power)
    prove every lane in 0..32 { is_moved(@first_row[lane], row[lane], step[..at + 1], lane) } by {
      number_is_in_tables(n)
      number_is_in_tables(n - 1)
      prove first_rows[n][lane] - first_rows[n - 1][lane] == factors_in(n, primes[lane])
    }

    if n >= first_later_prime { @later[later_primes[n]] +%= i16.wrap(factor.power) }
    prove every place in 32..32 * row_count {
      is_moved((old @later)[place], @later[place], step[..at + 1], place)
    } by {
      later_prime_is_found(n, place)
    }

    (largest, factor_count) = (max(largest, n), factor_count + Int(i16(factor.power)).abs())
  }

  // Exponents only count at a term, once the whole step is taken.
  (@first_row, @largest, @factor_count) = (row, largest, factor_count)
  for lane in 0..32 {
    @least_first_row[lane] = min(@least_first_row[lane], row[lane])
  }

  for at, factor in step {
    invariant every place in 32..32 * row_count {
      @least_later[place]
        == if has_later_prime(step[..at], place) {
          min((old @least_later)[place], @later[place])
        } else {
          (old @least_later)[place]
        }
    }

    if factor.number < first_later_prime { continue }
    place = later_primes[factor.number]
    @least_later[place] = min(@least_later[place], @later[place])
  }

  // No small number has more than 11 prime factors.
  proof if 11 * factor_count < 1 << 15 { step_is_recorded(old self, self, step) }
  11 * factor_count < 1 << 15
}

// Returns the series's first term, divided by the factor that all its terms share.
pub inline fn Ledger.first_term(self) -> Exponents {
  proved require @is_sound()
  claim result.is_complete() and every prime: Int { result.of(prime) == -@least(prime) }

  var first = Exponents { size: max(1, rows_for(@largest)) }
  for lane in 0..32 { first.rows[0][lane] = 0 -% @least_first_row[lane] }
  for at in 1..first.size {
    invariant every row in 0..row_count {
      every lane in 0..32 {
        first.rows[row][lane] == if row < at { -@least_at(32 * row + lane) } else { 0 }
      }
    }

    least = @least_later[32 * at..32 * at + 32]
    for lane in 0..32 { first.rows[at][lane] = 0 -% least[lane] }
  }

  prove every place in 32 * first.size..32 * row_count { @least_at(place) == 0 } by {
    number_is_in_tables(@largest)
    primes_rise(prime_counts[@largest], place)
  }

  first
}

// Returns a prime's exponent in n!, from a table if both are small.
pub inline fn exponent_in_factorial(n: Int, prime: Int) -> Int {
  require n >= 0, prime >= 2
  claim if is_prime(prime) { result == factors_up_to(n, prime) }

  if n < number_limit and prime <= primes[31] {
    proof number_is_in_tables(n)
    proof number_is_in_tables(prime)
    first_rows[n][Int(prime_counts[prime]) - 1]
  } else {
    runs.exponent_in_factorial(n, prime)
  }
}

// Returns a prime's exponent in a product. It can't overflow, for the same reason as
// `runs.exponent_in`.
pub inline fn exponent_in(product: [Span], prime: Int) -> i128 {
  require prime >= 2
  claim if is_prime(prime) { result == spans.exponent_in(product, prime) }

  product.sum(span => {
    i128(span.power)
      * (exponent_in_factorial(span.last, prime) - exponent_in_factorial(span.after, prime))
  })
}

// The claims above are written in terms of these definitions, which are never compiled.

pub spec fn is_small(product: [Span], largest: Int) -> Bool {
  0 <= largest < number_limit
    and reach_of(product) < 1 << 15
    and every span in product { span.last <= largest }
}

spec fn reach_of(product: [Span]) -> Int {
  product.sum(span => span.power.abs() * (span.last - span.after + 12))
}

spec fn is_row_of(row: Row, at: Int, product: [Span]) -> Bool {
  require 0 <= at < row_count

  every lane in 0..32 {
    row[lane] == spans.exponent_in(product, primes[32 * at + lane])
  }
}

// Each lane has its prime's exponent in the product.
spec fn Exponents.are_of(self, product: [Span]) -> Bool {
  every at in 0..row_count {
    is_row_of(@rows[at], at, product)
      and (at < @size or every exponent in @rows[at] { exponent == 0 })
  }
}

spec fn Exponents.are_whole(self) -> Bool {
  every row in 0..row_count {
    every lane in 0..32 { @rows[row][lane] >= 0 }
  }
}

// Where a prime is among `primes`, or -1 if it isn't small.
spec fn place_of(prime: Int) -> Int {
  if 0 <= prime < number_limit { prime_counts[prime] - 1 } else { -1 }
}

spec fn is_place(place: Int) -> Bool { 0 <= place < 32 * row_count }

// A prime's exponent.
pub spec fn Exponents.of(self, prime: Int) -> Int {
  place = place_of(prime)
  if is_place(place) { @rows[place / 32][place % 32] } else { 0 }
}

// Every exponent that isn't 0 is of a small prime, in one of the first `size` rows.
pub spec fn Exponents.is_complete(self) -> Bool {
  every place in 0..32 * row_count {
    @rows[place / 32][place % 32] == 0 or place < 32 * @size and primes[place] < number_limit
  }
}

spec fn Exponents.has_divided(self, dividend: [Span], quotient: [Span], places: Int) -> Bool {
  every prime: Int {
    if is_prime(prime) and @is_complete() {
      spans.exponent_in(quotient, prime)
        == spans.exponent_in(dividend, prime)
          - if place_of(prime) < places { @of(prime) } else { 0 }
    }
  }
}

// A prime's exponent in the latest term, and its least in any, where it's 0 in the first.
pub spec fn Ledger.now(self, prime: Int) -> Int { @now_at(place_of(prime)) }
pub spec fn Ledger.least(self, prime: Int) -> Int { @least_at(place_of(prime)) }

spec fn Ledger.now_at(self, place: Int) -> Int {
  if not is_place(place) { 0 } else if place < 32 { @first_row[place] } else { @later[place] }
}

spec fn Ledger.least_at(self, place: Int) -> Int {
  if not is_place(place) {
    0
  } else if place < 32 {
    @least_first_row[place]
  } else {
    @least_later[place]
  }
}

pub spec fn Ledger.is_sound(self) -> Bool {
  0 <= @largest < number_limit
    and 0 <= 11 * @factor_count < 1 << 15
    and every place in 0..32 * row_count { @is_sound_at(place) }
}

spec fn Ledger.is_sound_at(self, place: Int) -> Bool {
  require is_place(place)

  -11 * @factor_count <= @least_at(place) <= min(0, @now_at(place))
    and @now_at(place) <= 11 * @factor_count
    and (primes[place] <= @largest or @now_at(place) == 0 and @least_at(place) == 0)
}

spec fn count_in(step: [Factor]) -> Int { step.sum(factor => factor.power.abs()) }

spec fn has_later_prime(step: [Factor], place: Int) -> Bool {
  any factor in step {
    first_later_prime <= factor.number < number_limit and later_primes[factor.number] == place
  }
}

// A step has been added to the exponent at this place, modulo 2^16.
spec fn is_moved(was: Int, now: Int, step: [Factor], place: Int) -> Bool {
  require is_place(place)

  (now - was - steps.exponent_in(step, primes[place])) % (1 << 16) == 0
}
