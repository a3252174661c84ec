// Describes a series by the steps from each term to the next, which are usually a few small
// numbers.

import ./sizes
import ./spans { Product, Span }

pub data Term { is_negative: Bool, magnitude: read Product }

pub data Factor { number: Int, power: Int }

// A step of more factors than this, counting repeats, is better canceled by its primes.
const most_factors = 1024

// Sets `factors` to numbers whose product is `to / from`. Returns false if that takes too many.
pub inline fn find(from: [Span], to: [Span], edit factors: List<Factor>) -> Bool {
  find_by_position(from, to, edit factors) or find_by_canceling(from, to, edit factors)
}

// Terms that were written alike differ only at the ends of each span.
inline fn find_by_position(from: [Span], to: [Span], edit factors: List<Factor>) -> Bool {
  factors.clear()
  if from.size != to.size { return false }
  var room = most_factors
  for at in 0..from.size {
    (was, now) = (from[at], to[at])
    if was.power != now.power or not -most_factors <= now.power <= most_factors { return false }
    if not move_end(was.last, now.last, now.power, edit room, edit factors) { return false }
    if not move_end(now.after, was.after, now.power, edit room, edit factors) { return false }
  }

  true
}

// Adds the factors of (to! / from!)^power, if there's room.
inline fn move_end(
  from: Int,
  to: Int,
  power: Int,
  edit room: Int,
  edit factors: List<Factor>,
) -> Bool {
  require from >= 0, to >= 0, -most_factors <= power <= most_factors

  if from == to { return true }
  (after, last, signed) = if from < to { (from, to, power) } else { (to, from, -power) }
  if last - after > most_factors { return false }
  room -= (last - after) * power.abs()
  if room < 0 { return false }
  var number = last
  loop {
    factors.push(Factor { number, power: signed })
    number -= 1
    if number == after { return true }
  }
}

fn find_by_canceling(from: [Span], to: [Span], edit factors: List<Factor>) -> Bool {
  factors.clear()
  var room = most_factors
  canceled = spans.quotient(to, from) catch _ { return false }
  for run in canceled {
    if not -most_factors <= run.power <= most_factors { return false }
    if not move_end(run.after, run.last, run.power, edit room, edit factors) { return false }
  }

  true
}

// Multiplies the current term by `up / down * 2^twos`, and then adds `sign` times it to the sum.
// `up` and `down` are odd. A step that needs several moves has a sign of 0 in all but its last.
pub data Move { up: u64, down: u64, twos: i32, sign: i8 }

// The moves through some terms, and how large those terms are beside the one that they start from.
pub type Trail {
  pub readonly moves: List<Move> = [],
  // The latest term is `ratio * 2^scale`.
  ratio: F64 = 1.0,
  scale: Int = 0,
  // The terms' magnitudes add up to `recent * 2^scale + 2^earlier`.
  recent: F64 = 0.0,
  earlier: F64 = -F64.infinity(),
}

pub fn Trail.new(steps: Size) -> Trail {
  var trail = Trail {}
  trail.moves.reserve_exact(steps)
  trail
}

// Adds the term that's the latest one times these factors.
pub inline fn Trail.push(edit self, factors: [Factor], is_negative: Bool) {
  var up: u64 = 1, down: u64 = 1
  for factor in factors {
    number = u64(factor.number)
    var power = factor.power
    while power > 0 {
      if up.mul_high(number) != 0 { @spill(replace(edit up, 1), 1) }
      (up, power) = (up *% number, power - 1)
    }

    while power < 0 {
      if down.mul_high(number) != 0 { @spill(1, replace(edit down, 1)) }
      (down, power) = (down *% number, power + 1)
    }
  }

  @push_move(up, down, if is_negative { -1 } else { 1 })
  @recent += @ratio
}

fn Trail.spill(edit self, up: u64, down: u64) { @push_move(up, down, 0) }

inline fn Trail.push_move(edit self, up: u64, down: u64, sign: i8) {
  require up > 0, down > 0

  (up_twos, down_twos) = (up.trailing_zeros(), down.trailing_zeros())
  @moves.push(Move {
    up: up >> up_twos,
    down: down >> down_twos,
    twos: i32(up_twos - down_twos),
    sign,
  })

  @ratio *= F64(up) / F64(down)
  if not 1e-200 < @ratio < 1e200 { @rescale() }
}

fn Trail.rescale(edit self) {
  @earlier = @log2_of_total()
  (ratio, shift) = @ratio.frexp()
  (@ratio, @scale, @recent) = (ratio, @scale + shift, 0.0)
}

// Returns the base-2 logarithm of the terms' total, if every one were positive.
pub fn Trail.log2_of_total(self) -> F64 {
  sizes.log2_of_sum(@earlier, @recent.log2() + F64(@scale))
}

// Returns the base-2 logarithm of the latest term.
pub fn Trail.log2_of_latest(self) -> F64 { @ratio.log2() + F64(@scale) }
