// Holds a formula's numbers as they were given, and puts off canceling them until that's needed.
//
// Combining formulas is then only a matter of joining lists, and formulas that were written alike
// keep the same shape.

import ./problem { Problem }
import ./runs { Factorial, Run }

// The product of the numbers above `after`, up to and including `last`, raised to a power. Unlike
// runs, spans may be empty, overlap and come in any order.
pub data Span { after: Int, last: Int, power: Int } where 0 <= after <= last

// A factorial, an integer or a binomial needs no memory of its own.
type Storage = one([Span; 1]) | two([Span; 2]) | many(List<Span>)

pub type Product {
  storage: Storage,
  // No number's power, in one span or in all of them together, is further than this from 0. While
  // it fits in an Int, canceling can't overflow.
  weight: u64,
  // The spans are canceled once there are 2^this of them, so that they can't pile up.
  crowding_bits: u8 = least_crowding_bits,
  // If this is false, the product may still be whole.
  pub readonly is_plainly_whole: Bool,
}

const least_crowding_bits = 5
const max_weight = u64(Int.max_value())

pub inline fn Product.one() -> Product {
  Product { storage: :many([]), weight: 0, is_plainly_whole: true }
}

// Returns the product of the numbers above `after`, up to and including `last`.
pub inline fn Product.range(after: Int, last: Int) -> Product {
  Product { storage: :one([Span { after, last, power: 1 }]), weight: 1, is_plainly_whole: true }
}

pub inline fn Product.binomial(n: Int, k: Int) -> Product {
  require 0 <= k <= n

  spans = [Span { after: n - k, last: n, power: 1 }, Span { after: 0, last: k, power: -1 }]
  Product { storage: :two(spans), weight: 2, is_plainly_whole: true }
}

pub fn Product.of_spans(take spans: List<Span>, weight: u64, is_plainly_whole: Bool) -> Product {
  Product { storage: :many(spans), weight, is_plainly_whole }
}

pub fn Product.of_runs(canceled: [Run]) -> Product {
  var weight: u64 = 0
  for run in canceled { weight = max(weight, magnitude(run.power)) }
  Product {
    storage: :many(canceled.map(run => Span {
      after: run.after,
      last: run.last,
      power: run.power,
    })),
    weight,
    crowding_bits: crowding_bits_for(canceled.size),
    is_plainly_whole: canceled.all(run => run.power > 0),
  }
}

// Waiting until the spans have doubled keeps the cost of canceling in proportion to their number.
fn crowding_bits_for(count: Size) -> u8 { u8(max(least_crowding_bits, u64(count).bit_width() + 1)) }

inline fn magnitude(n: Int) -> u64 { u64(i128(n).abs()) }

pub inline fn Product.spans(self) -> [Span] {
  match @storage {
    :one(spans) => spans[..]
    :two(spans) => spans[..]
    :many(spans) => spans[..]
  }
}

// Returns the same product, with all that its spans have in common canceled.
pub fn Product.runs(self) -> List<Run> {
  runs.of_factorials(as_factorials(@spans())) catch _ { panic("the weight rules out an overflow") }
}

// Returns factorials whose product is that of the spans, or its inverse if `sign` is -1.
pub fn as_factorials(spans: [Span], sign: Int = 1) -> List<Factorial> {
  var factorials = List<Factorial>()
  factorials.reserve(2 * spans.size)
  for span in spans {
    power = i128(span.power) * sign
    if span.after > 1 { factorials.push(Factorial { n: span.after, power: -power }) }
    if span.last > 1 { factorials.push(Factorial { n: span.last, power }) }
  }

  factorials
}

pub fn quotient(dividend: [Span], divisor: [Span]) -> List<Run> fails Problem {
  runs.of_factorials(as_factorials(dividend) + as_factorials(divisor, -1))
}

// Multiplies by another product, or divides by it if `sign` is -1.
pub fn Product.absorb(edit self, other: Product, sign: Int) fails Problem {
  require sign == 1 or sign == -1

  if other.weight == 0 { return }
  is_plainly_whole = @is_plainly_whole and other.is_plainly_whole and sign > 0
  count = @spans().size + other.spans().size
  if i128(@weight) + other.weight > max_weight or u64(count).bit_width() > @crowding_bits {
    factorials = as_factorials(@spans()) + as_factorials(other.spans(), sign)
    self = Product.of_runs(runs.of_factorials(factorials))
    @is_plainly_whole = @is_plainly_whole or is_plainly_whole
    return
  }

  if @storage is not :many(_) {
    var spans = List<Span>()
    spans.reserve(count)
    spans.extend(@spans())
    @storage = :many(spans)
  }

  if edit @storage is :many(spans) {
    for span in other.spans() { spans.push(Span { ..span, power: sign * span.power }) }
  }

  @weight += other.weight
  @is_plainly_whole = is_plainly_whole
}

// Returns this product times the powers of some different primes, unless a power may overflow.
pub fn Product.times_primes(self, take primes: List<Span>) -> Product? {
  var heaviest: u64 = 0
  for span in primes { heaviest = max(heaviest, magnitude(span.power)) }
  if i128(@weight) + heaviest > max_weight { return none }
  primes.extend(@spans())
  Product {
    crowding_bits: crowding_bits_for(primes.size),
    storage: :many(primes),
    weight: @weight + heaviest,
    is_plainly_whole: false,
  }
}

pub inline fn Product.raise(edit self, power: Int) fails Problem {
  require power != 0

  if @weight.checked_mul(magnitude(power)) is some(weight) and weight <= max_weight {
    match edit @storage {
      :one(spans) => for edit span in spans { span.power *= power }
      :two(spans) => for edit span in spans { span.power *= power }
      :many(spans) => for edit span in spans { span.power *= power }
    }

    @weight = weight
    @is_plainly_whole = @is_plainly_whole and power > 0
  } else {
    self = Product.of_runs(runs.of_factorials(runs.as_factorials(@runs(), power)))
  }
}
