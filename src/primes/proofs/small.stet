// Lemmas for small.stet.

part of small

// A proof can't look through a large table. So the build does, with checks that are proved to tell.
const tables = check_tables()

type Tables { are_right: Bool }
  claim if @are_right { has_numbers(number_limit) and has_places(32 * row_count) }

fn check_tables() -> Tables { Tables { are_right: check_numbers() and check_places() } }

spec fn has_numbers(count: Int) -> Bool {
  opaque

  require 0 <= count <= number_limit

  every n in 0..count { is_counted(n) and has_first_row(n) }
}

spec fn has_places(count: Int) -> Bool {
  opaque

  require 0 <= count <= 32 * row_count

  every place in 0..count { is_listed(place) }
}

// `prime_counts` says where n comes among the primes, which have it if it's a prime, and what
// `later_primes` gives divides it.
spec fn is_counted(n: Int) -> Bool {
  opaque

  require 0 <= n < number_limit

  count = Int(prime_counts[n])
  count < 32 * row_count
    and n < primes[count]
    and (count == 0 or primes[count - 1] <= n)
    and (if is_prime(n) { count > 0 and primes[count - 1] == n })
    and later_primes[n] < 32 * row_count
    and (later_primes[n] < 32 or n % max(1, primes[later_primes[n]]) == 0)
}

spec fn has_first_row(n: Int) -> Bool {
  opaque

  require 0 <= n < number_limit

  every lane in 0..32 { first_rows[n][lane] == factors_up_to(n, primes[lane]) }
}

fn check_numbers() -> Bool {
  claim if result { has_numbers(number_limit) }

  for n in 0..number_limit {
    invariant has_numbers(n)

    count = Int(prime_counts[n])
    if count >= 32 * row_count or primes[count] <= n { return false }
    below = if count == 0 { 0 } else { Int(primes[count - 1]) }
    if below > n or valuation.passes_trial_division(n) and below != n { return false }
    later = later_primes[n]
    if later >= 32 * row_count or later >= 32 and n % max(1, primes[later]) != 0 { return false }
    for lane in 0..32 {
      if first_rows[n][lane] != runs.exponent_in_factorial(n, primes[lane]) { return false }
    }
  }

  true
}

// The place has a prime that's above the one before. After the first row, it has no square that's
// small, and a multiplier that's rounded up too little to change a quotient.
spec fn is_listed(place: Int) -> Bool {
  opaque

  require 0 <= place < 32 * row_count

  prime = Int(primes[place])
  by = divisors[place / 32]
  excess = by.multipliers[place % 32] * prime - (1 << (16 + by.shift))
  is_prime(prime)
    and (place == 0 or primes[place - 1] < prime)
    and (place < 32 or has_multiples(place, (number_limit - 1) / max(1, prime)))
    and (place < 32
      or prime >= 64 and 0 <= excess and excess * number_limit <= 1 << (16 + by.shift))
}

spec fn has_multiples(place: Int, last: Int) -> Bool {
  opaque

  require 0 <= place < 32 * row_count

  every k in 1..=last { later_primes.get(k * primes[place]) == some(u16(place)) }
}

fn check_multiples(place: Int, last: Int) -> Bool {
  require 0 <= place < 32 * row_count
  claim if result { has_multiples(place, last) }

  for k in 1..last + 1 {
    if later_primes.get(k * primes[place]) != u16(place) { return false }
  }

  true
}

fn check_places() -> Bool {
  claim if result { has_places(32 * row_count) }

  for place in 0..32 * row_count {
    invariant has_places(place)

    prime = Int(primes[place])
    if not valuation.passes_trial_division(prime) or place > 0 and primes[place - 1] >= prime {
      return false
    }

    if place >= 32 and not check_multiples(place, (number_limit - 1) / prime) { return false }
    by = divisors[place / 32]
    scale = 1 << (16 + by.shift)
    excess = by.multipliers[place % 32] * prime - scale
    if place >= 32 and (prime < 64 or not 0 <= excess * number_limit <= scale) { return false }
  }

  true
}

proof fn number_is_in_tables(n: Int) {
  require 0 <= n < number_limit
  claim is_counted(n) and has_first_row(n)

  prove tables.are_right

  number_was_checked(n, number_limit)
}

proof fn number_was_checked(n: Int, count: Int) {
  require 0 <= n < count <= number_limit, has_numbers(count)
  claim is_counted(n) and has_first_row(n)
}

proof fn place_was_checked(place: Int, count: Int) {
  require 0 <= place < count <= 32 * row_count, has_places(count)
  claim is_listed(place)
}

proof fn place_is_in_tables(place: Int) {
  require 0 <= place < 32 * row_count
  claim is_listed(place)

  prove tables.are_right

  place_was_checked(place, 32 * row_count)
}

proof fn primes_rise(low: Int, high: Int) {
  require 0 <= low <= high < 32 * row_count
  decreases high - low
  claim primes[low] + high - low <= primes[high]

  if low == high { return }
  primes_rise(low, high - 1)
  place_is_in_tables(high)
}

proof fn quotient_is_exponent(n: Int, row: Int, lane: Int) {
  require 0 <= n < number_limit, 1 <= row < row_count, 0 <= lane < 32
  claim (divisors[row].multipliers[lane] * n) >> 16 >> divisors[row].shift
    == factors_up_to(n, primes[32 * row + lane])

  (prime, by) = (Int(primes[32 * row + lane]), divisors[row])
  place_is_in_tables(32 * row + lane)
  valuation.large_prime_has_quotient(n, prime)
  multiplier_divides(n, prime, by.multipliers[lane], 1 << (16 + by.shift))
  prove (by.multipliers[lane] * n) >> 16 >> by.shift
    == by.multipliers[lane] * n / (1 << (16 + by.shift))
}

proof fn multiplier_divides(n: Int, prime: Int, multiplier: Int, scale: Int) {
  require 0 <= n < number_limit, prime >= 1, scale >= 1
  require 0 <= (multiplier * prime - scale) * number_limit <= scale
  claim multiplier * n / scale == n / prime
}

// No part of a small product has an exponent beyond its reach.
proof fn exponent_is_within_reach(product: [Span], prime: Int) {
  require every span in product { span.last < number_limit }
  claim -reach_of(product) <= spans.exponent_in(product, prime) <= reach_of(product)

  span = product.last() else return
  exponent_is_within_reach(product[..product.size - 1], prime)
  valuation.later_factorials_have_more(span.after, span.last, prime)
  valuation.run_has_few_factors(span.after, span.last, prime, 12)
}

proof fn every_part_fits(product: [Span], largest: Int, prime: Int) {
  require is_small(product, largest)
  claim every count in 0..=product.size {
    -(1 << 15) < spans.exponent_in(product[..count], prime) < 1 << 15
  }

  prove every count in 0..=product.size {
    -(1 << 15) < spans.exponent_in(product[..count], prime) < 1 << 15
  } by {
    exponent_is_within_reach(product[..count], prime)
    prove reach_of(product[count..]) >= 0
  }
}

proof fn later_rows_are_empty(product: [Span], largest: Int, place: Int) {
  require is_small(product, largest), prime_counts[largest] <= place < 32 * row_count
  claim spans.exponent_in(product, primes[place]) == 0

  number_is_in_tables(largest)
  primes_rise(prime_counts[largest], place)
  spans.larger_prime_is_absent(product, primes[place])
}

// The lanes have every prime that a small product can have, and nothing else.
proof fn lanes_decide_wholeness(exponents: Exponents, product: [Span], largest: Int) {
  require is_small(product, largest), exponents.are_of(product)
  claim exponents.are_whole() == spans.is_whole(product)

  if exponents.are_whole() {
    prove every prime: Int {
      if is_prime(prime) { spans.exponent_in(product, prime) >= 0 }
    } by {
      if prime >= number_limit {
        spans.larger_prime_is_absent(product, prime)
      } else {
        number_is_in_tables(prime)
        place = prime_counts[prime] - 1
        prove exponents.rows[place / 32][place % 32] == spans.exponent_in(product, prime)
      }
    }
  } else if spans.is_whole(product) {
    prove every row in 0..row_count {
      every lane in 0..32 { exponents.rows[row][lane] >= 0 }
    } by {
      place_is_in_tables(32 * row + lane)
    }
  }
}

// Each small prime has one place.
proof fn place_is_found(place: Int, prime: Int) {
  require 0 <= place < 32 * row_count, is_prime(prime)
  claim (primes[place] == prime and prime < number_limit) == (place_of(prime) == place)

  if prime >= number_limit { return }
  number_is_in_tables(prime)
  primes_rise(min(place, place_of(prime)), max(place, place_of(prime)))
}

proof fn prime_has_place(prime: Int) {
  require is_prime(prime), prime < number_limit
  claim 0 <= place_of(prime) < 32 * row_count and primes[place_of(prime)] == prime

  number_is_in_tables(prime)
}

proof fn later_prime_is_found(n: Int, place: Int) {
  require 1 <= n < number_limit, 32 <= place < 32 * row_count
  claim factors_in(n, primes[place])
    == if n >= first_later_prime and later_primes[n] == place { 1 } else { 0 }

  prime = Int(primes[place])
  number_is_in_tables(n)
  place_is_in_tables(place)
  primes_rise(32, place)
  if n % prime == 0 {
    prove 1 <= n / prime <= (number_limit - 1) / prime and n / prime * prime == n
    prove later_primes.get(n / prime * primes[place]) == some(u16(place)) by {
      unfold has_multiples(place, (number_limit - 1) / prime)
    }
  }
}

proof fn step_is_within_count(step: [Factor], prime: Int) {
  require every factor in step { factor.number < number_limit }
  claim steps.exponent_in(step, prime).abs() <= 11 * count_in(step)

  factor = step.last() else return
  step_is_within_count(step[..step.size - 1], prime)
  valuation.number_has_few_factors(factor.number, prime, 11)
}

proof fn step_lacks_prime(step: [Factor], prime: Int) {
  claim if every factor in step { factors_in(factor.number, prime) == 0 } {
    steps.exponent_in(step, prime) == 0
  }

  claim if every factor in step { factor.number < prime } { steps.exponent_in(step, prime) == 0 }

  if step.size > 0 { step_lacks_prime(step[..step.size - 1], prime) }
}

proof fn lowest_bit_is_cleared(mask: u32) {
  require mask != 0

  spec lowest = mask.trailing_zeros()
  claim lowest < 32 and has_bit32(mask, lowest)
  claim every k in 0..32 { k >= lowest or not has_bit32(mask, k) }
  claim every k in 0..32 {
    has_bit32(mask & (mask -% 1), k) == (k > lowest and has_bit32(mask, k))
  }
}

// What `Ledger.record` has done, modulo 2^16.
spec fn has_step(was: Ledger, now: Ledger, step: [Factor]) -> Bool {
  was.largest <= now.largest < number_limit
    and now.factor_count == was.factor_count + count_in(step)
    and (every factor in step { 1 <= factor.number <= now.largest })
    and every place in 0..32 * row_count {
      is_moved(was.now_at(place), now.now_at(place), step, place)
        and now.least_at(place)
          == if place < 32 or has_later_prime(step, place) {
            min(was.least_at(place), now.now_at(place))
          } else {
            was.least_at(place)
          }
    }
}

proof fn step_is_recorded(was: Ledger, now: Ledger, step: [Factor]) {
  require was.is_sound(), has_step(was, now, step), 11 * now.factor_count < 1 << 15
  claim now.is_sound()
  claim every prime: Int {
    if is_prime(prime) {
      now.now(prime) == was.now(prime) + steps.exponent_in(step, prime)
        and now.least(prime) == min(was.least(prime), now.now(prime))
    }
  }

  prove every place in 0..32 * row_count { now.is_sound_at(place) } by {
    place_is_recorded(was, now, step, place)
  }

  prove every prime: Int {
    if is_prime(prime) {
      now.now(prime) == was.now(prime) + steps.exponent_in(step, prime)
        and now.least(prime) == min(was.least(prime), now.now(prime))
    }
  } by {
    if prime < number_limit {
      prime_has_place(prime)
      place_is_recorded(was, now, step, place_of(prime))
    }
  }
}

proof fn place_is_recorded(was: Ledger, now: Ledger, step: [Factor], place: Int) {
  require is_place(place),
    was.is_sound_at(place),
    has_step(was, now, step),
    11 * now.factor_count < 1 << 15
  claim now.now_at(place) == was.now_at(place) + steps.exponent_in(step, primes[place])
  claim now.least_at(place) == min(was.least_at(place), now.now_at(place))
  claim now.is_sound_at(place)

  step_is_within_count(step, primes[place])
  step_lacks_prime(step, primes[place])
  if place >= 32 and not has_later_prime(step, place) {
    prove every factor in step { factors_in(factor.number, primes[place]) == 0 } by {
      later_prime_is_found(factor.number, place)
    }
  }
}
