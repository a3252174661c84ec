// Describes a series by the steps from each term to the next, which are usually a few small
// numbers.

import ../expanding/sizes
import ../formulas/runs
import ../formulas/spans { Product, Span }
import ../valuation { factors_in, factors_up_to, is_prime }

pub data Term { is_negative: Bool, magnitude: read Product }

pub data Factor { number: Int, power: Int }

// A step of more factors than this, counting repeats, is better canceled by its primes.
const most_factors = 1024

// Sets `factors` to numbers whose product is `to / from`. Returns false if that takes too many.
pub inline fn find(from: Product, to: Product, edit factors: List<Factor>) -> Bool {
  claim if result {
    are_positive(factors) and every prime: Int {
      exponent_in(factors, prime) == to.exponent(prime) - from.exponent(prime)
    }
  }

  spans.with_unshared(from, to, (was, now) => find_in_spans(was, now, edit factors))
}

inline fn find_in_spans(from: [Span], to: [Span], edit factors: List<Factor>) -> Bool {
  claim if result { is_step(factors, from, to) }

  find_by_ones(from, to, edit factors)
    or find_by_position(from, to, edit factors)
    or find_by_canceling(from, to, edit factors)
}

// This is `find_by_position` for the usual step, in which no end moves by more than 1, and which
// has no more factors than the step before.
inline fn find_by_ones(from: [Span], to: [Span], edit factors: List<Factor>) -> Bool {
  claim if result { is_step(factors, from, to) }

  if from.size != to.size { return false }
  edit found = factors[..]
  var count = 0, room = most_factors
  for at in 0..from.size {
    invariant 0 <= count <= found.size and is_step(found[..count], from[..at], to[..at])

    (was, now) = (from[at], to[at])
    if was.power != now.power or not -most_factors <= now.power <= most_factors { return false }
    if not nudge_end(was.last, now.last, now.power, edit found, edit count, edit room) {
      return false
    }

    if not nudge_end(now.after, was.after, now.power, edit found, edit count, edit room) {
      return false
    }
  }

  factors.truncate(count)
  room >= 0
}

// Like `move_end`, for an end that moves by at most 1. The factor goes after the first `count`.
inline fn nudge_end(
  from: Int,
  to: Int,
  power: Int,
  edit found: [Factor],
  edit count: Int,
  edit room: Int,
) -> Bool {
  proved require from >= 0, to >= 0, 0 <= count <= found.size
  claim 0 <= count <= found.size
  claim if result {
    moves_end((old found)[..old count], found[..count], from, to, power)
  }

  change = to - from
  if change == 0 { return true }
  if not -1 <= change <= 1 or count == found.size { return false }
  found[count] = Factor { number: max(from, to), power: change * power }
  (count, room) = (count + 1, room -% power.abs())
  true
}

// Terms that were written alike differ only at the ends of each span.
fn find_by_position(from: [Span], to: [Span], edit factors: List<Factor>) -> Bool {
  claim if result { is_step(factors, from, to) }

  factors.clear()
  if from.size != to.size { return false }
  var room = most_factors
  for at in 0..from.size {
    invariant is_step(factors, from[..at], to[..at])

    (was, now) = (from[at], to[at])
    if was.power != now.power or not -most_factors <= now.power <= most_factors { return false }
    if not move_end(was.last, now.last, now.power, edit room, edit factors) { return false }
    if not move_end(now.after, was.after, now.power, edit room, edit factors) { return false }
  }

  true
}

// Adds the factors of (to! / from!)^power, if there's room.
inline fn move_end(
  from: Int,
  to: Int,
  power: Int,
  edit room: Int,
  edit factors: List<Factor>,
) -> Bool {
  require from >= 0, to >= 0, -most_factors <= power <= most_factors
  claim if result { moves_end(old factors, factors, from, to, power) }

  if from == to { return true }
  (after, last, signed) = if from < to { (from, to, power) } else { (to, from, -power) }
  if last - after > most_factors { return false }
  room -= (last - after) * power.abs()
  if room < 0 { return false }
  var number = last
  loop {
    invariant after < number <= last and moves_end(old factors, factors, number, last, signed)

    factors.push(Factor { number, power: signed })
    number -= 1
    if number == after { return true }
  }
}

fn find_by_canceling(from: [Span], to: [Span], edit factors: List<Factor>) -> Bool {
  claim if result { is_step(factors, from, to) }

  factors.clear()
  var room = most_factors
  canceled = spans.canceled_quotient(to, from) catch _ { return false }
  for at, run in canceled {
    invariant every prime: Int {
      exponent_in(factors, prime) == runs.exponent_in_runs(canceled[..at], prime)
    }

    if not -most_factors <= run.power <= most_factors { return false }
    if not move_end(run.after, run.last, run.power, edit room, edit factors) { return false }
  }

  true
}

// Multiplies the current term by `up / down * 2^twos`, and then adds `sign` times it to the sum.
// `up` and `down` are odd. A step that needs several moves has a sign of 0 in all but its last.
pub data Move { up: u64, down: u64, twos: i32, sign: i8 }

// The moves through some terms, and how large those terms are beside the one that they start from.
pub type Trail {
  pub readonly moves: List<Move> = [],
  // The latest term is `ratio * 2^scale`.
  ratio: F64 = 1.0,
  scale: Int = 0,
  // The terms' magnitudes add up to `recent * 2^scale + 2^earlier`.
  recent: F64 = 0.0,
  earlier: F64 = -F64.infinity(),
}

pub fn Trail.new(steps: Size) -> Trail {
  var trail = Trail {}
  trail.moves.reserve_exact(steps)
  trail
}

// Adds the term that's the latest one times these factors.
pub inline fn Trail.push(edit self, factors: [Factor], is_negative: Bool) {
  proved require are_positive(factors)
  claim @moves.size > (old @moves).size
    and @moves[@moves.size - 1].sign == if is_negative { -1 } else { 1 }
  claim are_added(old @moves, @moves[..@moves.size - 1]) and @moves[@moves.size - 1].down % 2 == 1
  claim every prime: Int {
    if is_prime(prime) {
      exponent_in_moves(@moves, prime)
        == exponent_in_moves(old @moves, prime) + exponent_in(factors, prime)
    }
  }

  var up: u64 = 1, down: u64 = 1, overflow: u64 = 0
  for at, factor in factors {
    number = u64.wrap(factor.number)
    var power = factor.power
    while power > 0 {
      invariant if overflow == 0 {
        is_ratio(up, down, factors[..at], number, factor.power - power)
      }

      proof word_is_multiplied(up, number)
      (up, overflow, power) = (up *% number, overflow | up.mul_high(number), power - 1)
    }

    while power < 0 {
      invariant power <= 0
        and if overflow == 0 {
          is_ratio(up, down, factors[..at], number, factor.power - power)
        }

      proof word_is_multiplied(down, number)
      (down, overflow, power) = (down *% number, overflow | down.mul_high(number), power + 1)
    }
  }

  if overflow != 0 { (up, down) = @spill(factors) }
  @push_move(up, down, if is_negative { -1 } else { 1 })
  @recent += @ratio
}

// Adds moves for a step that doesn't fit in one. Returns the words that are left for its last.
fn Trail.spill(edit self, factors: [Factor]) -> (u64, u64) {
  proved require are_positive(factors)
  claim has_spilled(old @moves, @moves, result.0, result.1, factors, 1, 0)

  var up: u64 = 1, down: u64 = 1
  for at, factor in factors {
    number = u64(factor.number)
    for done in 0..factor.power.abs() {
      invariant has_spilled(
        old @moves,
        @moves,
        up,
        down,
        factors[..at],
        number,
        if factor.power > 0 { done } else { -done },
      )

      if (if factor.power > 0 { up } else { down }).mul_high(number) != 0 {
        @push_move(up, down, 0)
        (up, down) = (1, 1)
      }

      proof word_is_multiplied(if factor.power > 0 { up } else { down }, number)
      if factor.power > 0 { up *= number } else { down *= number }
    }
  }

  (up, down)
}

inline fn Trail.push_move(edit self, up: u64, down: u64, sign: i8) {
  require up > 0, down > 0
  claim @moves.size == (old @moves).size + 1 and @moves[..@moves.size - 1] == old @moves
  claim @moves[@moves.size - 1].sign == sign and @moves[@moves.size - 1].down % 2 == 1
  claim every prime: Int {
    if is_prime(prime) {
      exponent_in_moves(@moves, prime)
        == exponent_in_moves(old @moves, prime) + factors_in(up, prime) - factors_in(down, prime)
    }
  }

  (up_twos, down_twos) = (up.trailing_zeros(), down.trailing_zeros())
  @moves.push(Move {
    up: up >> up_twos,
    down: down >> down_twos,
    twos: i32(up_twos - down_twos),
    sign,
  })

  prove every prime: Int {
    if is_prime(prime) {
      @moves[@moves.size - 1].exponent(prime) == factors_in(up, prime) - factors_in(down, prime)
    }
  } by {
    valuation.twos_are_taken_out(up, prime)
    valuation.twos_are_taken_out(down, prime)
  }

  @ratio *= F64(up) / F64(down)
  if not 1e-200 < @ratio < 1e200 { @rescale() }
}

fn Trail.rescale(edit self) {
  @earlier = @log2_of_total()
  (ratio, shift) = @ratio.frexp()
  (@ratio, @scale, @recent) = (ratio, @scale + shift, 0.0)
}

// Returns the base-2 logarithm of the terms' total, if every one were positive.
pub fn Trail.log2_of_total(self) -> F64 {
  sizes.log2_of_sum(@earlier, @recent.log2() + F64(@scale))
}

// Returns the base-2 logarithm of the latest term.
pub fn Trail.log2_of_latest(self) -> F64 { @ratio.log2() + F64(@scale) }

// The claims above are written in terms of these definitions, which are never compiled.

pub spec fn exponent_in(factors: [Factor], prime: Int) -> Int {
  factors.sum(factor => factor.power * factors_in(factor.number, prime))
}

pub spec fn are_positive(factors: [Factor]) -> Bool {
  every factor in factors { factor.number >= 1 }
}

// The factors' product is `to / from`.
pub spec fn is_step(factors: [Factor], from: [Span], to: [Span]) -> Bool {
  are_positive(factors) and every prime: Int {
    exponent_in(factors, prime) == spans.exponent_in(to, prime) - spans.exponent_in(from, prime)
  }
}

// The later factors' product is that of the earlier ones, times (to! / from!)^power.
spec fn moves_end(earlier: [Factor], later: [Factor], from: Int, to: Int, power: Int) -> Bool {
  (if are_positive(earlier) { are_positive(later) }) and every prime: Int {
    exponent_in(later, prime)
      == exponent_in(earlier, prime)
        + power * (factors_up_to(to, prime) - factors_up_to(from, prime))
  }
}

pub spec fn Move.exponent(self, prime: Int) -> Int {
  factors_in(@up, prime) - factors_in(@down, prime) + if prime == 2 { @twos } else { 0 }
}

pub spec fn exponent_in_moves(moves: [Move], prime: Int) -> Int {
  moves.sum(move => move.exponent(prime))
}

// The later moves are the earlier ones, and then some that reach no term.
pub spec fn are_added(earlier: [Move], later: [Move]) -> Bool {
  earlier.size <= later.size
    and later[..earlier.size] == earlier
    and every at in earlier.size..later.size { later[at].sign == 0 and later[at].down % 2 == 1 }
}

// `up / down` is the factors' product times a power of one more number.
spec fn is_ratio(up: Int, down: Int, factors: [Factor], number: Int, power: Int) -> Bool {
  has_spilled([], [], up, down, factors, number, power)
}

// The same, once it's multiplied by the moves that have been added.
spec fn has_spilled(
  earlier: [Move],
  later: [Move],
  up: Int,
  down: Int,
  factors: [Factor],
  number: Int,
  power: Int,
) -> Bool {
  up >= 1 and down >= 1 and are_added(earlier, later) and every prime: Int {
    if is_prime(prime) {
      exponent_in_moves(later, prime)
          - exponent_in_moves(earlier, prime)
          + factors_in(up, prime)
          - factors_in(down, prime)
        == exponent_in(factors, prime) + power * factors_in(number, prime)
    }
  }
}

// The least exponent that a prime has in any of the terms, which is its exponent in all they share.
pub spec fn least_exponent(terms: [Term], prime: Int) -> Int {
  claim every term in terms { result <= term.magnitude.exponent(prime) }
  claim terms.size == 0 or any term in terms { result == term.magnitude.exponent(prime) }

  if terms.size == 0 { return 0 }
  last = terms[terms.size - 1].magnitude.exponent(prime)
  if terms.size == 1 { last } else { min(least_exponent(terms[..terms.size - 1], prime), last) }
}

// Each prime has the least exponent that it has in any term.
pub spec fn is_all_that_is_shared(factor: Product, terms: [Term]) -> Bool {
  every prime: Int {
    if is_prime(prime) { factor.exponent(prime) == least_exponent(terms, prime) }
  }
}

pub proof fn least_of_overlapping_parts(terms: [Term], middle: Int, prime: Int) {
  require 0 <= middle < terms.size
  claim least_exponent(terms, prime)
    == min(least_exponent(terms[..middle + 1], prime), least_exponent(terms[middle..], prime))

  if middle < terms.size - 1 {
    least_of_overlapping_parts(terms[..terms.size - 1], middle, prime)
  }
}

proof fn word_is_multiplied(word: u64, number: u64) {
  claim if word.mul_high(number) == 0 { word *% number == word * number }
  claim every prime: Int {
    if word >= 1 and number >= 1 and is_prime(prime) {
      factors_in(word * number, prime) == factors_in(word, prime) + factors_in(number, prime)
    }
  }

  prove every prime: Int {
    if word >= 1 and number >= 1 and is_prime(prime) {
      factors_in(word * number, prime) == factors_in(word, prime) + factors_in(number, prime)
    }
  } by {
    valuation.factors_in_product(word, number, prime)
  }
}
