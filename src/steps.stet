// Describes a series by the steps from each term to the next, which are usually a few small
// numbers.

import ./sizes
import ./spans { Product, Span }

pub data Term { is_negative: Bool, magnitude: read Product }

pub data Factor { number: Int, power: Int }

// A step of more factors than this, counting repeats, is better canceled by its primes.
const most_factors = 1024

// Sets `factors` to numbers whose product is `to / from`. Returns false if that takes too many.
pub inline fn find(from: [Span], to: [Span], edit factors: List<Factor>) -> Bool {
  find_by_ones(from, to, edit factors)
    or find_by_position(from, to, edit factors)
    or find_by_canceling(from, to, edit factors)
}

// This is `find_by_position` for the usual step, in which no end moves by more than 1, and which
// has no more factors than the step before.
inline fn find_by_ones(from: [Span], to: [Span], edit factors: List<Factor>) -> Bool {
  if from.size != to.size { return false }
  edit found = factors[..]
  var count = 0, room = most_factors
  for at in 0..from.size {
    (was, now) = (from[at], to[at])
    if was.power != now.power or not -most_factors <= now.power <= most_factors { return false }
    for (old_end, new_end) in [(was.last, now.last), (now.after, was.after)] {
      change = new_end - old_end
      if change == 0 { continue }
      if not -1 <= change <= 1 or count == found.size { return false }
      found[count] = Factor { number: max(old_end, new_end), power: change * now.power }
      (count, room) = (count + 1, room -% now.power.abs())
    }
  }

  factors.truncate(count)
  room >= 0
}

// Terms that were written alike differ only at the ends of each span.
fn find_by_position(from: [Span], to: [Span], edit factors: List<Factor>) -> Bool {
  factors.clear()
  if from.size != to.size { return false }
  var room = most_factors
  for at in 0..from.size {
    (was, now) = (from[at], to[at])
    if was.power != now.power or not -most_factors <= now.power <= most_factors { return false }
    if not move_end(was.last, now.last, now.power, edit room, edit factors) { return false }
    if not move_end(now.after, was.after, now.power, edit room, edit factors) { return false }
  }

  true
}

// Adds the factors of (to! / from!)^power, if there's room.
inline fn move_end(
  from: Int,
  to: Int,
  power: Int,
  edit room: Int,
  edit factors: List<Factor>,
) -> Bool {
  require from >= 0, to >= 0, -most_factors <= power <= most_factors

  if from == to { return true }
  (after, last, signed) = if from < to { (from, to, power) } else { (to, from, -power) }
  if last - after > most_factors { return false }
  room -= (last - after) * power.abs()
  if room < 0 { return false }
  var number = last
  loop {
    factors.push(Factor { number, power: signed })
    number -= 1
    if number == after { return true }
  }
}

fn find_by_canceling(from: [Span], to: [Span], edit factors: List<Factor>) -> Bool {
  factors.clear()
  var room = most_factors
  canceled = spans.quotient(to, from) catch _ { return false }
  for run in canceled {
    if not -most_factors <= run.power <= most_factors { return false }
    if not move_end(run.after, run.last, run.power, edit room, edit factors) { return false }
  }

  true
}

// Multiplies the current term by `up / down * 2^twos`, and then adds `sign` times it to the sum.
// `up` and `down` are odd. A step that needs several moves has a sign of 0 in all but its last.
pub data Move { up: u64, down: u64, twos: i32, sign: i8 }

// The moves through some terms, and how large those terms are beside the one that they start from.
pub type Trail {
  pub readonly moves: List<Move> = [],
  // The latest term is `ratio * 2^scale`.
  ratio: F64 = 1.0,
  scale: Int = 0,
  // The terms' magnitudes add up to `recent * 2^scale + 2^earlier`.
  recent: F64 = 0.0,
  earlier: F64 = -F64.infinity(),
}

pub fn Trail.new(steps: Size) -> Trail {
  var trail = Trail {}
  trail.moves.reserve_exact(steps)
  trail
}

// Adds the term that's the latest one times these factors.
pub inline fn Trail.push(edit self, factors: [Factor], is_negative: Bool) {
  var up: u64 = 1, down: u64 = 1, overflow: u64 = 0
  for factor in factors {
    number = u64.wrap(factor.number)
    var power = factor.power
    while power > 0 {
      (up, overflow, power) = (up *% number, overflow | up.mul_high(number), power - 1)
    }

    while power < 0 {
      (down, overflow, power) = (down *% number, overflow | down.mul_high(number), power + 1)
    }
  }

  if overflow != 0 { (up, down) = @spill(factors) }
  @push_move(up, down, if is_negative { -1 } else { 1 })
  @recent += @ratio
}

// Adds moves for a step that doesn't fit in one. Returns the words that are left for its last.
fn Trail.spill(edit self, factors: [Factor]) -> (u64, u64) {
  var up: u64 = 1, down: u64 = 1
  for factor in factors {
    number = u64(factor.number)
    for _ in 0..factor.power.abs() {
      if (if factor.power > 0 { up } else { down }).mul_high(number) != 0 {
        @push_move(up, down, 0)
        (up, down) = (1, 1)
      }

      if factor.power > 0 { up *= number } else { down *= number }
    }
  }

  (up, down)
}

inline fn Trail.push_move(edit self, up: u64, down: u64, sign: i8) {
  require up > 0, down > 0

  (up_twos, down_twos) = (up.trailing_zeros(), down.trailing_zeros())
  @moves.push(Move {
    up: up >> up_twos,
    down: down >> down_twos,
    twos: i32(up_twos - down_twos),
    sign,
  })

  @ratio *= F64(up) / F64(down)
  if not 1e-200 < @ratio < 1e200 { @rescale() }
}

fn Trail.rescale(edit self) {
  @earlier = @log2_of_total()
  (ratio, shift) = @ratio.frexp()
  (@ratio, @scale, @recent) = (ratio, @scale + shift, 0.0)
}

// Returns the base-2 logarithm of the terms' total, if every one were positive.
pub fn Trail.log2_of_total(self) -> F64 {
  sizes.log2_of_sum(@earlier, @recent.log2() + F64(@scale))
}

// Returns the base-2 logarithm of the latest term.
pub fn Trail.log2_of_latest(self) -> F64 { @ratio.log2() + F64(@scale) }
