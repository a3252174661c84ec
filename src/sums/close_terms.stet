// Adds up a series whose terms are each a few small factors away from the one before.
//
// Following every prime's exponent through those steps finds the least that it reaches, and so the
// factor that the terms share. Only the first term is then multiplied out, without that factor.

import big { Integer }
import parallel
import ../expanding/packed { Packed }
import ../expanding/sizes
import ../formulas/spans { Product, Span }
import ../primes/powers { PrimePower }
import ../primes/small { Ledger }
import ../problem { Problem }
import ../valuation { is_prime }
import ./odd_sets { OddSet }
import ./splitting
import ./steps { Factor, Term, Trail, is_all_that_is_shared }
import ./tally { FactorTable, Tally }
import ./walk

// Returns the shared factor and the rest, unless the steps aren't small, or the rest may be too
// long for `max_bits` or for a walk.
pub simd fn add_short(terms: [Term], max_bits: Int) -> (Product, Integer)? {
  require not terms.is_empty()
  claim if result is some((shared_factor, _)) { is_all_that_is_shared(shared_factor, terms) }

  var ledger = Ledger.new(), trail = Trail.new(terms.size), factors = List<Factor>()
  factors.reserve(16)
  trail.push([], terms[0].is_negative)
  for at in 1..terms.size {
    invariant ledger.is_sound()
    invariant every prime: Int {
      if is_prime(prime) {
        terms[0].magnitude.exponent(prime) + ledger.now(prime)
            == terms[at - 1].magnitude.exponent(prime)
          and terms[0].magnitude.exponent(prime) + ledger.least(prime)
            == steps.least_exponent(terms[..at], prime)
      }
    }

    if not steps.find(terms[at - 1].magnitude, terms[at].magnitude, edit factors) { return none }

    if not ledger.record(factors) { return none }
    trail.push(factors, terms[at].is_negative)
  }

  first = ledger.first_term()
  first_bits = first.most_bits()
  bits = (F64(first_bits) + trail.log2_of_total()).to_int_clamped(0, 1 << 32) + 2
  if bits > min(max_bits, 64 * walk.most_limbs) { return none }

  var removed = List<Span>()
  removed.reserve_exact(terms[0].magnitude.loose().size + 32 * first.size)
  first.divide(edit removed)
  shared_factor = try terms[0].magnitude.times_primes(removed)
  rest = walk.total(trail.moves, first.limbs(0, first_bits), first.twos(), bits.ceil_div(64))
  (shared_factor, rest)
}

// A table of factors is worth making if it takes sieving up to this many numbers for each term.
const most_sieved_per_term = 256

// The steps are followed in parts, on all cores. Each part has a count for every prime.
const most_parts = 8
const least_part_size = 2048

// Like `add_short`, for any size of rest. Returns none unless the steps are small enough for a
// table, and short enough to keep.
pub fn add_long(terms: [Term], max_bits: Int) -> (Product, Integer)? fails Problem {
  require not terms.is_empty()
  claim if fails { Packed.odd_part never called }
  claim if succeeds and result is some((shared_factor, _)) {
    is_all_that_is_shared(shared_factor, terms)
  }

  route = try Route.through(terms)
  start = route.measure(terms, max_bits)
  shared_factor = try terms[0].magnitude.times_primes(inverse_spans(start.powers))
  (shared_factor, route.add_from(start))
}

// Each part's steps lead up to its own terms, starting from the term before them.
fn parts_of(terms: [Term]) -> List<[Term]> {
  claim result.size == terms.size.ceil_div(part_size(terms.size))
  claim every at, part in result { part == part_of(terms, part_size(terms.size), at) }

  size = part_size(terms.size)
  List.filled_by(terms.size.ceil_div(size), part => {
    terms[max(0, part * size - 1)..min(terms.size, (part + 1) * size)]
  })
}

fn part_size(term_count: Size) -> Int { max(least_part_size, term_count.ceil_div(most_parts)) }

// The moves through each part of a series, and the largest number in their steps.
type Route { trails: List<Trail> = [], largest: Int = 2 }

// Returns none if the steps are too long to keep, or their numbers too large for a table.
fn Route.through(terms: [Term]) -> Route? {
  parts = parts_of(terms)
  var route = Route {}
  for found in take parallel.filled_by(parts.size, part => follow(parts[part], part == 0)) {
    (trail, number) = try found
    route.trails.push(trail)
    route.largest = max(route.largest, number)
  }

  most = min(tally.max_number, most_sieved_per_term * (terms.size + 16))
  if route.largest <= most { route } else { none }
}

// What the adding starts from: the first term without the shared factor, both as prime powers and
// packed, and how many limbs the total fits in.
type Start { powers: List<PrimePower>, term: Packed, limb_count: Int }

// Finds how large the total could be, and fails unless that's within `max_bits`.
fn Route.measure(self, terms: [Term], max_bits: Int) -> Start fails Problem {
  require not terms.is_empty()
  claim if succeeds { is_first_term(result.powers, terms) }

  // What's left of each term is at least 1, so many sums can be refused without a table.
  (total_log2, last_log2) = log2s_beside_first(@trails)
  if sizes.near(total_log2 - min(0.0, last_log2)).surely_exceeds(:bits(max_bits)) {
    fail :too_large(max_bits)
  }

  first_powers = first_term(terms, @largest)
  term = packed.numerator_of(first_powers)
  bound = sizes.near(term.log2 + total_log2)
  if not bound.surely_fits(:bits(max_bits)) { fail :too_large(max_bits) }

  bits = (bound.estimate + bound.error + 1.0).to_int_clamped(0, Int.max_value())
  Start { powers: first_powers, term, limb_count: bits / 64 + 1 }
}

// Does the long arithmetic, in the way that suits the total's length.
fn Route.add_from(self, take start: Start) -> Integer {
  (twos, size) = (Int(start.term.twos), start.limb_count)
  odd_part = start.term.odd_part()
  parts_of_moves = @trails.map(trail => trail.moves[..])
  if size <= walk.most_limbs {
    walk.total(parts_of_moves.flat_map(moves => copy moves), odd_part, twos, size)
  } else {
    splitting.total(parts_of_moves, odd_part, twos, size)
  }
}

// Returns the first term divided by the shared factor. No step has a number above `largest`.
fn first_term(terms: [Term], largest: Int) -> List<PrimePower> {
  require not terms.is_empty()
  claim is_first_term(result, terms)

  parts = parts_of(terms)
  table = FactorTable.new(numbers_to_factor(parts, terms.size, largest))
  tallies = parallel.map(parts, part => count(part, table))
  spec size = part_size(terms.size)
  prove every at, part in tallies { is_tally_of(part, table, part_of(terms, size, at)) }
  prove every prime: Int {
    if is_prime(prime) {
      terms[0].magnitude.exponent(prime) + tally.least_in(tallies, table, prime)
        == steps.least_exponent(terms, prime)
    }
  } by {
    parts_make_the_series(terms, size, tallies, table, prime)
  }

  tally.first_term(tallies, table)
}

// Returns the base-2 logarithms of the terms' total and of the last term, if the first were 1.
fn log2s_beside_first(trails: [Trail]) -> (F64, F64) {
  var total = -F64.infinity(), latest = 0.0
  for trail in trails {
    total = sizes.log2_of_sum(total, latest + trail.log2_of_total())
    latest += trail.log2_of_latest()
  }

  (total, latest)
}

// A table and its counts take about 10 bytes for each number. It has every number if there are up
// to this many for each term, and some to spare, since that's quicker than choosing among them.
const most_unchosen_per_term = 8
const spare_numbers = 1 << 19

// Each core that chooses numbers has a set of its own.
const most_sets = 4

fn numbers_to_factor(parts: [[Term]], term_count: Int, largest: Int) -> OddSet {
  if largest <= most_unchosen_per_term * term_count + spare_numbers {
    return OddSet.new(largest, largest)
  }

  parallel.fold(
    parts.size,
    most_sets,
    OddSet.new(2 * term_count, largest),
    (numbers, part) => choose(edit numbers, parts[part]),
    (numbers, later) => numbers.add_all(later),
  )
}

fn choose(edit numbers: OddSet, terms: [Term]) {
  var factors = List<Factor>()
  for at in 1..terms.size {
    find_again(terms, at, edit factors)
    for factor in factors { numbers.add_divisors(factor.number) }
  }
}

inline fn find_again(terms: [Term], at: Int, edit factors: List<Factor>) {
  if not steps.find(terms[at - 1].magnitude, terms[at].magnitude, edit factors) {
    panic("these steps have been found before")
  }
}

fn inverse_spans(all: [PrimePower]) -> List<Span> {
  proved require every power in all { is_prime(power.prime) }
  claim every prime: Int {
    if is_prime(prime) {
      spans.exponent_in(result, prime) == -powers.exponent_of(all, prime)
    }
  }

  var inverse = List<Span>()
  for at, power in all {
    invariant every prime: Int {
      if is_prime(prime) {
        spans.exponent_in(inverse, prime) == -powers.exponent_of(all[..at], prime)
      }
    }

    prove every prime: Int {
      if is_prime(prime) {
        valuation.factors_in(power.prime, prime) == if power.prime == prime { 1 } else { 0 }
      }
    }

    inverse.push(Span { after: power.prime - 1, last: power.prime, power: -Int(power.exponent) })
  }

  inverse
}

// A long step can take a thousand moves, which need far more memory than its term does. So a part
// has room for this many for each term, and some to spare.
const most_moves_per_term = 8
const spare_moves = 1 << 18

// Returns the moves to each term, and the largest number in their steps, unless there are too many.
fn follow(terms: [Term], includes_first: Bool) -> (Trail, Int)? {
  var trail = Trail.new(terms.size), factors = List<Factor>(), largest = 1
  if includes_first { trail.push([], terms[0].is_negative) }
  for at in 1..terms.size {
    if not steps.find(terms[at - 1].magnitude, terms[at].magnitude, edit factors) { return none }

    for factor in factors { largest = max(largest, factor.number) }
    trail.push(factors, terms[at].is_negative)
    if trail.moves.size > most_moves_per_term * at + spare_moves { return none }
  }

  (trail, largest)
}

fn count(terms: [Term], table: FactorTable) -> Tally {
  claim terms.size == 0 or is_tally_of(result, table, terms)

  var counts = Tally.new(table), factors = List<Factor>()
  for at in 1..terms.size {
    invariant terms.size == 0 or is_tally_of(counts, table, terms[..at])

    find_again(terms, at, edit factors)
    counts.record(factors, table)
  }

  counts
}

// They're the prime powers of the first term, divided by the factor that all the terms share.
spec fn is_first_term(first: [PrimePower], terms: [Term]) -> Bool {
  terms.size > 0 and (every power in first { is_prime(power.prime) }) and every prime: Int {
    if is_prime(prime) {
      powers.exponent_of(first, prime)
        == terms[0].magnitude.exponent(prime) - steps.least_exponent(terms, prime)
    }
  }
}

spec fn is_tally_of(counts: Tally, table: FactorTable, terms: [Term]) -> Bool {
  terms.size > 0 and counts.is_for(table) and every prime: Int {
    if is_prime(prime) {
      terms[0].magnitude.exponent(prime) + counts.now(table, prime)
          == terms[terms.size - 1].magnitude.exponent(prime)
        and terms[0].magnitude.exponent(prime) + counts.least(table, prime)
          == steps.least_exponent(terms, prime)
    }
  }
}

spec fn part_of(terms: [Term], size: Int, part: Int) -> [Term] {
  (start, end) = (max(0, part * size - 1), min(terms.size, (part + 1) * size))
  if start <= end { terms[start..end] } else { [] }
}

proof fn parts_make_the_series(
  terms: [Term],
  size: Int,
  tallies: [Tally],
  table: FactorTable,
  prime: Int,
) {
  require size >= 1,
    tallies.size >= 1,
    (tallies.size - 1) * size < terms.size,
    is_prime(prime),
    prime <= Int.max_value()
  require every at, part in tallies { is_tally_of(part, table, part_of(terms, size, at)) }

  spec (first, end) = (terms[0].magnitude.exponent(prime), min(terms.size, tallies.size * size))
  claim first + tally.now_in(tallies, table, prime) == terms[end - 1].magnitude.exponent(prime)
  claim first + tally.least_in(tallies, table, prime) == steps.least_exponent(terms[..end], prime)

  last = tallies.size - 1
  prove is_tally_of(tallies[last], table, part_of(terms, size, last))
  if last == 0 { return }
  parts_make_the_series(terms, size, tallies[..last], table, prime)
  steps.least_of_overlapping_parts(terms[..end], last * size - 1, prime)
}
