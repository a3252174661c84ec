// Follows each prime's exponent through the steps of a series, with a table that factors the
// numbers in them.

import parallel
import ../primes/powers { PrimePower }
import ../primes/sieve
import ../primes/words
import ../valuation { factors_in, is_prime }
import ./odd_sets { OddSet, Ranking }
import ./steps { Factor }

// An odd prime, and its inverse modulo 2^32, by which its multiples are divided.
type Divisor { prime: u32, inverse: u32 }

// Item i of `places` is the place in `divisors` of a prime that divides the ith of `numbers`,
// counting from 0. Place 0 is for 2.
pub type FactorTable { numbers: Ranking, places: List<u32>, divisors: List<Divisor> }
  claim @divisors.size > 0 and @divisors[0].prime == 2
  claim every j, divisor in @divisors {
    is_prime(divisor.prime) and every i in 0..j { @divisors[i].prime < divisor.prime }
  }

pub const max_number = Int(u32.max_value())

// The table is filled this many numbers at a time.
const chunk_size = 1 << 16

pub fn FactorTable.new(take wanted: OddSet) -> FactorTable {
  require wanted.largest <= max_number

  primes = primes_of(wanted)
  end = wanted.largest + 1
  numbers = Ranking.new(wanted)
  bounds = List.filled_by(end.ceil_div(chunk_size) + 1, at => {
    numbers.count_below(min(end, at * chunk_size))
  })

  var places = List<u32>.filled(numbers.count_below(end), 0)
  parallel.parts(edit places, bounds, (at, edit part) => {
    after = at * chunk_size
    odd_count = min(chunk_size, end - after) / 2
    if part.size == odd_count {
      fill_places(edit part, after, primes)
    } else if not part.is_empty() {
      var all = List<u32>.filled(odd_count, 0), kept = 0
      fill_places(edit all, after, primes)
      numbers.members.each_between(after, after + chunk_size, odd => {
        part[kept] = all[(odd - after) / 2]
        kept += 1
      })
    }
  })

  divisors =
    primes.map(prime => Divisor { prime: u32(prime), inverse: u32.wrap(words.inverse(u64(prime))) })
  FactorTable { numbers, places, divisors }
}

// Returns 2 and the set's primes, in rising order.
fn primes_of(wanted: OddSet) -> List<Int> {
  claim result.size > 0 and result[0] == 2 and sieve.are_rising(result)
  claim every prime in result { is_prime(prime) }

  (dense, largest) = (wanted.dense, wanted.largest)
  var primes = sieve.primes_up_to(dense)
  prove is_prime(2)
  prove primes.has(2) and primes[0] == 2
  if dense == largest { return primes }

  (sieving_primes, size) = (sieve.primes_up_to(largest.isqrt()), sieve.segment_size(largest))
  segments = parallel.filled_by((largest - dense).ceil_div(size), at => {
    after = dense + at * size
    primes_between(wanted, after, min(after + size, largest), sieving_primes)
  })

  for at, segment in segments {
    invariant primes.size > 0 and primes[0] == 2 and sieve.are_rising(primes)
    invariant every prime in primes { is_prime(prime) and prime <= dense + at * size }

    primes.extend(segment)
  }

  primes
}

fn primes_between(wanted: OddSet, after: Int, last: Int, sieving_primes: [Int]) -> List<Int> {
  require 0 <= after <= last
  proved require sieve.has_sieving_primes(sieving_primes, last)
  claim sieve.are_rising(result)
  claim every prime in result { is_prime(prime) and after < prime <= last }

  sieve.primes_between(after, last, sieving_primes).filter(prime => wanted.has(prime))
}

// Finds one of the primes for each odd number above `after`, if they have all of that number's.
fn fill_places(edit places: [u32], after: Int, primes: [Int]) {
  last = after + 2 * places.size - 1
  for place in max(1, primes.partition_point(prime => prime <= after))..primes.size {
    if primes[place] > last { break }
    places[(primes[place] - after) / 2] = u32(place)
  }

  for place in 1..primes.size {
    prime = primes[place]
    if prime > last / prime { break }
    multiple = max(prime, (after / prime + 1) | 1) * prime
    for at in (multiple - after) / 2..places.size by prime { places[at] = u32(place) }
  }
}

// A prime's exponent in the latest term, and its lowest in any, where it's 0 in the first.
data Count { now: Int = 0, least: Int = 0 }

pub type Tally { counts: List<Count> }

pub fn Tally.new(table: FactorTable) -> Tally {
  claim result.is_for(table) and every prime: Int {
    result.now(table, prime) == 0 and result.least(table, prime) == 0
  }

  Tally { counts: List.filled(table.divisors.size, Count {}) }
}

// Takes a step. Its divisions come last, so that no exponent dips below where the step leaves it.
pub inline fn Tally.record(edit self, step: [Factor], table: FactorTable) {
  proved require @is_for(table), steps.are_positive(step)
  claim @is_for(table)
  claim every prime: Int {
    if is_prime(prime) {
      @has_moved(old self, table, prime, steps.exponent_in(step, prime))
    }
  }

  for at, factor in step {
    invariant @is_for(table) and every prime: Int {
      if is_prime(prime) {
        gained(step[..at], prime) >= 0
          and @has_moved(old self, table, prime, gained(step[..at], prime))
      }
    }

    if factor.power > 0 { @add(factor, table) }
  }

  for at, factor in step {
    invariant @is_for(table) and every prime: Int {
      if is_prime(prime) {
        @has_moved(
          old self,
          table,
          prime,
          gained(step[at..], prime) + steps.exponent_in(step[..at], prime),
        )
      }
    }

    if factor.power < 0 { @add(factor, table) }
  }
}

inline fn Tally.add(edit self, factor: Factor, table: FactorTable) {
  proved require @is_for(table), factor.number >= 1
  claim @is_for(table)
  claim every prime: Int {
    if is_prime(prime) {
      @has_moved(old self, table, prime, factor.power * factors_in(factor.number, prime))
    }
  }

  twos = factor.number.trailing_zeros()
  @counts[0].add(twos * factor.power)
  var rest = u32(factor.number >> twos)
  prove every prime: Int {
    if is_prime(prime) {
      factors_in(factor.number, prime) - factors_in(rest, prime)
        == if table.place_of(prime) == 0 { twos } else { 0 }
    }
  } by {
    valuation.twos_are_taken_out(u64(factor.number), prime)
  }

  while rest > 1 {
    invariant rest >= 1 and @is_for(table) and every prime: Int {
      if is_prime(prime) {
        factors_in(factor.number, prime) >= factors_in(rest, prime)
          and @has_moved(
            old self,
            table,
            prime,
            factor.power * (factors_in(factor.number, prime) - factors_in(rest, prime)),
          )
      }
    }

    place = table.places[table.numbers.count_below(rest)]
    divisor = table.divisors[place]
    quotient = rest *% divisor.inverse
    if u64(quotient) * divisor.prime != rest { panic("the table has a prime of each number") }
    prove every prime: Int {
      if is_prime(prime) {
        factors_in(rest, prime) - factors_in(quotient, prime)
          == if table.place_of(prime) == place { 1 } else { 0 }
      }
    } by {
      valuation.factors_in_product(quotient, divisor.prime, prime)
      valuation.prime_is_its_only_factor(divisor.prime, prime)
    }

    @counts[place].add(factor.power)
    rest = quotient
  }
}

inline fn Count.add(edit self, change: Int) {
  @now += change
  @least = min(@least, @now)
}

// Takes the tallies of a series's parts, in order. Returns its first term, divided by the factor
// that all its terms share.
pub fn first_term(parts: [Tally], table: FactorTable) -> List<PrimePower> {
  proved require every part in parts { part.is_for(table) }
  claim every prime: Int {
    powers.exponent_of(result, prime) == -least_in(parts, table, prime)
  }

  claim every power in result { is_prime(power.prime) }

  var first = List<PrimePower>()
  for place, divisor in table.divisors {
    invariant every prime: Int {
      powers.exponent_of(first, prime)
        == if table.place_of(prime) < place { -least_in(parts, table, prime) } else { 0 }
    }

    var now = 0, least = 0
    for at, part in parts {
      invariant now == now_in(parts[..at], table, divisor.prime)
        and least == least_in(parts[..at], table, divisor.prime)

      least = min(least, now + part.counts[place].least)
      now += part.counts[place].now
    }

    if least < 0 {
      first.push(PrimePower { prime: divisor.prime, exponent: -least })
    }
  }

  first
}

// The rest is for the claims above, and is never compiled.

// This is -1 for a number that isn't one of the table's primes.
pub spec fn FactorTable.place_of(self, prime: Int) -> Int {
  opaque

  claim result == -1 or 0 <= result < @divisors.size and @divisors[result].prime == prime

  @divisors.find_where(divisor => divisor.prime == prime) else -1
}

pub spec fn Tally.is_for(self, table: FactorTable) -> Bool {
  @counts.size == table.divisors.size and every count in @counts { count.least <= count.now }
}

pub spec fn Tally.now(self, table: FactorTable, prime: Int) -> Int {
  @counts.get(table.place_of(prime))?.now else 0
}

pub spec fn Tally.least(self, table: FactorTable, prime: Int) -> Int {
  @counts.get(table.place_of(prime))?.least else 0
}

pub spec fn Tally.has_moved(self, was: Tally, table: FactorTable, prime: Int, change: Int) -> Bool {
  @now(table, prime) == was.now(table, prime) + change
    and @least(table, prime) == min(was.least(table, prime), @now(table, prime))
}

// These are `now` and `least` for several parts, one after another.
pub spec fn now_in(parts: [Tally], table: FactorTable, prime: Int) -> Int {
  last = parts.last() else return 0
  now_in(parts[..parts.size - 1], table, prime) + last.now(table, prime)
}

pub spec fn least_in(parts: [Tally], table: FactorTable, prime: Int) -> Int {
  claim result <= 0
  claim if table.place_of(prime) == -1 { result == 0 and now_in(parts, table, prime) == 0 }

  last = parts.last() else return 0
  earlier = parts[..parts.size - 1]
  min(least_in(earlier, table, prime), now_in(earlier, table, prime) + last.least(table, prime))
}

spec fn gained(step: [Factor], prime: Int) -> Int {
  step.sum(factor => if factor.power > 0 {
    factor.power * factors_in(factor.number, prime)
  } else {
    0
  })
}
