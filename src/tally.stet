// Follows each prime's exponent through the steps of a series, with a table that factors every
// number up to the largest in them.

import ./powers { PrimePower }
import ./sieve
import ./steps { Factor }
import ./words

// An odd prime, and its inverse modulo 2^32, by which its multiples are divided.
type Divisor { prime: u32, inverse: u32 }

// Item i of `places` is the place in `divisors` of a prime that divides 2i + 1. Place 0 is for 2.
pub type FactorTable { places: List<u32>, divisors: List<Divisor> }

pub const max_number = Int(u32.max_value())

pub fn FactorTable.new(largest: Int) -> FactorTable {
  require 1 <= largest <= max_number

  primes = sieve.primes_up_to(max(2, largest))
  var places = List<u32>.filled(largest / 2 + 1, 0)
  places.parallel_chunks(1 << 15, (start, edit chunk) => {
    (after, last) = (2 * start, 2 * (start + chunk.size) - 1)
    for place in max(1, primes.partition_point(prime => prime <= after))..primes.size {
      if primes[place] > last { break }
      chunk[primes[place] / 2 - start] = u32(place)
    }

    for place in 1..primes.size {
      prime = primes[place]
      if prime > last / prime { break }
      multiple = max(prime, (after / prime + 1) | 1) * prime
      for at in multiple / 2 - start..chunk.size by prime { chunk[at] = u32(place) }
    }
  })

  divisors =
    primes.map(prime => Divisor { prime: u32(prime), inverse: u32.wrap(words.inverse(u64(prime))) })
  FactorTable { places, divisors }
}

// A prime's exponent in the latest term, and its lowest in any, where it's 0 in the first.
data Count { now: Int = 0, least: Int = 0 }

pub type Tally { counts: List<Count> }

pub fn Tally.new(table: FactorTable) -> Tally {
  Tally { counts: List.filled(table.divisors.size, Count {}) }
}

// Takes a step. Its divisions come last, so that no exponent dips below where the step leaves it.
pub inline fn Tally.record(edit self, step: [Factor], table: FactorTable) {
  for factor in step {
    if factor.power > 0 { @add(factor, table) }
  }

  for factor in step {
    if factor.power < 0 { @add(factor, table) }
  }
}

inline fn Tally.add(edit self, factor: Factor, table: FactorTable) {
  twos = factor.number.trailing_zeros()
  @counts[0].add(twos * factor.power)
  var rest = u32(factor.number >> twos)
  while rest > 1 {
    place = table.places[rest / 2]
    @counts[place].add(factor.power)
    rest *%= table.divisors[place].inverse
  }
}

inline fn Count.add(edit self, change: Int) {
  @now += change
  @least = min(@least, @now)
}

// Takes the tallies of a series's parts, in order. Returns its first term, divided by the factor
// that all its terms share.
pub fn first_term(parts: [Tally], table: FactorTable) -> List<PrimePower> {
  var first = List<PrimePower>()
  for place, divisor in table.divisors {
    var now = 0, least = 0
    for part in parts {
      least = min(least, now + part.counts[place].least)
      now += part.counts[place].now
    }

    if least < 0 {
      first.push(PrimePower { prime: divisor.prime, exponent: -least })
    }
  }

  first
}
