// Holds a formula's numbers as they were given, and puts off canceling them until that's needed.
//
// Combining formulas is then only a matter of joining lists, and formulas that were written alike
// keep the same shape.

part proofs/spans

import ./problem { Problem }
import ./runs {
  Factorial, Run, exponent_in_factorials, exponent_in_runs, fits_in_int, power_in_factorials,
  power_in_runs,
}
import ./valuation { factors_up_to }

// The product of the numbers above `after`, up to and including `last`, raised to a power. Unlike
// runs, spans may be empty, overlap and come in any order.
pub data Span { after: Int, last: Int, power: Int } where 0 <= after <= last

// A factorial, an integer or a binomial needs no memory of its own.
type Storage = one([Span; 1]) | two([Span; 2]) | many(List<Span>)

pub type Product {
  storage: Storage,
  // No number's power, in one span or in all of them together, is further than this from 0. While
  // it fits in an Int, canceling can't overflow.
  weight: u64,
  // The spans are canceled once there are 2^this of them, so that they can't pile up.
  crowding_bits: u8 = least_crowding_bits,
  // If this is false, the product may still be whole.
  pub readonly is_plainly_whole: Bool,
}
  // The weight is true, and canceling the spans can't overflow.
  claim every span in spans_of(@storage) { span.power.abs() <= @weight }
  claim every n: Int { n < 2 or power_in(spans_of(@storage), n).abs() <= @weight }
  claim every n: Int { n < 2 or fits_in_int(power_in(spans_of(@storage), n)) }

  // What's plainly whole has no negative exponent.
  claim if @is_plainly_whole {
    every prime: Int { exponent_in(spans_of(@storage), prime) >= 0 }
  }

const least_crowding_bits = 5
const max_weight = u64(Int.max_value())

pub inline fn Product.one() -> Product {
  claim result.spans().size == 0

  Product { storage: :many([]), weight: 0, is_plainly_whole: true }
}

// Returns the product of the numbers above `after`, up to and including `last`.
pub inline fn Product.range(after: Int, last: Int) -> Product {
  proved require 0 <= after <= last
  claim result.spans() == [Span { after, last, power: 1 }]

  prove every prime: Int { factors_up_to(after, prime) <= factors_up_to(last, prime) }

  Product { storage: :one([Span { after, last, power: 1 }]), weight: 1, is_plainly_whole: true }
}

pub inline fn Product.binomial(n: Int, k: Int) -> Product {
  require 0 <= k <= n

  prove every prime: Int {
    factors_up_to(n - k, prime) + factors_up_to(k, prime) <= factors_up_to(n, prime)
  } by {
    valuation.binomials_are_whole(n - k, k, prime)
  }

  spans = [Span { after: n - k, last: n, power: 1 }, Span { after: 0, last: k, power: -1 }]
  Product { storage: :two(spans), weight: 2, is_plainly_whole: true }
}

// Each span's power has to be 1 or -1.
pub fn Product.of_spans(take spans: List<Span>, is_plainly_whole: Bool) -> Product {
  proved require every span in spans { span.power == 1 or span.power == -1 }
  proved require if is_plainly_whole {
    every prime: Int { exponent_in(spans, prime) >= 0 }
  }

  claim result.spans() == old spans

  weight = u64(spans.size)
  Product { storage: :many(spans), weight, is_plainly_whole }
}

pub fn Product.of_runs(canceled: [Run]) -> Product {
  proved require runs.are_apart(canceled)
  claim every n: Int { result.power(n) == power_in_runs(canceled, n) }
  claim every prime: Int { result.exponent(prime) == exponent_in_runs(canceled, prime) }

  var weight: u64 = 0
  for at, run in canceled {
    invariant every i in 0..at { canceled[i].power.abs() <= weight }

    weight = max(weight, magnitude(run.power))
  }

  spans = canceled.map(run => Span { after: run.after, last: run.last, power: run.power })
  proof spans_are_runs(spans, canceled)
  prove every n: Int {
    power_in_runs(canceled, n).abs() <= weight and fits_in_int(power_in_runs(canceled, n))
  } by {
    one_run_has_it(canceled, n)
  }

  Product {
    storage: :many(spans),
    weight,
    crowding_bits: crowding_bits_for(canceled.size),
    is_plainly_whole: canceled.all(run => run.power > 0),
  }
}

// Waiting until the spans have doubled keeps the cost of canceling in proportion to their number.
fn crowding_bits_for(count: Size) -> u8 { u8(max(least_crowding_bits, u64(count).bit_width() + 1)) }

inline fn magnitude(n: Int) -> u64 { u64(i128(n).abs()) }

pub inline fn Product.spans(self) -> [Span] {
  claim result == spans_of(@storage)

  match @storage {
    :one(spans) => spans[..]
    :two(spans) => spans[..]
    :many(spans) => spans[..]
  }
}

// Returns the same product, with all that its spans have in common canceled.
pub fn Product.runs(self) -> List<Run> {
  claim every n: Int { n < 2 or power_in_runs(result, n) == @power(n) }
  claim every prime: Int { exponent_in_runs(result, prime) == @exponent(prime) }
  claim runs.are_apart(result)

  runs.of_factorials(as_factorials(@spans())) catch _ {
    prove false  // This is never reached.
    panic("the weight rules out an overflow")
  }
}

// Returns factorials whose product is that of the spans, or its inverse if `sign` is -1.
pub fn as_factorials(spans: [Span], sign: Int = 1) -> List<Factorial> {
  claim every n: Int {
    n < 2 or power_in_factorials(result, n) == sign * power_in(spans, n)
  }

  claim every prime: Int {
    exponent_in_factorials(result, prime) == sign * exponent_in(spans, prime)
  }

  var factorials = List<Factorial>()
  factorials.reserve(2 * spans.size)
  for at, span in spans {
    invariant every n: Int {
      n < 2 or power_in_factorials(factorials, n) == sign * power_in(spans[..at], n)
    }

    invariant every prime: Int {
      exponent_in_factorials(factorials, prime) == sign * exponent_in(spans[..at], prime)
    }

    power = i128(span.power) * sign
    if span.after > 1 { factorials.push(Factorial { n: span.after, power: -power }) }
    if span.last > 1 { factorials.push(Factorial { n: span.last, power }) }
  }

  factorials
}

pub fn quotient(dividend: [Span], divisor: [Span]) -> List<Run> fails Problem {
  claim if succeeds { runs.are_apart(result) }
  claim if succeeds {
    every prime: Int {
      exponent_in_runs(result, prime) == exponent_in(dividend, prime) - exponent_in(divisor, prime)
    }
  }

  runs.of_factorials(as_factorials(dividend) + as_factorials(divisor, -1))
}

// Multiplies by another product, or divides by it if `sign` is -1.
pub fn Product.absorb(edit self, other: Product, sign: Int) fails Problem {
  require sign == 1 or sign == -1
  claim if succeeds {
    every n: Int {
      n < 2 or @power(n) == (old self).power(n) + sign * other.power(n)
    }
  }

  claim if succeeds {
    every prime: Int {
      @exponent(prime) == (old self).exponent(prime) + sign * other.exponent(prime)
    }
  }

  claim if fails {
    fails :power_overflow and not every n: Int {
      n < 2 or fits_in_int((old self).power(n) + sign * other.power(n))
    }
  }

  if other.weight == 0 {
    proof powers_are_scaled(other.spans(), other.spans(), 0)
    return
  }

  is_plainly_whole = @is_plainly_whole and other.is_plainly_whole and sign > 0
  count = @spans().size + other.spans().size
  if i128(@weight) + other.weight > max_weight or u64(count).bit_width() > @crowding_bits {
    factorials = as_factorials(@spans()) + as_factorials(other.spans(), sign)
    self = Product.of_runs(runs.of_factorials(factorials))
    @is_plainly_whole = @is_plainly_whole or is_plainly_whole
    return
  }

  if @storage is not :many(_) {
    var spans = List<Span>()
    spans.reserve(count)
    spans.extend(@spans())
    @storage = :many(spans)
  }

  if edit @storage is :many(spans) {
    spec own = spans
    for at, span in other.spans() {
      invariant every each in spans { each.power.abs() <= @weight + other.weight }
      invariant every n: Int {
        power_in(spans, n) == power_in(own, n) + sign * power_in(other.spans()[..at], n)
      }

      invariant every prime: Int {
        exponent_in(spans, prime)
          == exponent_in(own, prime) + sign * exponent_in(other.spans()[..at], prime)
      }

      spans.push(Span { ..span, power: sign * span.power })
    }
  }

  @weight += other.weight
  @is_plainly_whole = is_plainly_whole
}

// Returns this product times the powers of some primes, unless a power may overflow. That's only
// ruled out if the primes rise.
pub fn Product.times_primes(self, take primes: List<Span>) -> Product? {
  claim if result is some(product) {
    every prime: Int {
      product.exponent(prime) == @exponent(prime) + exponent_in(old primes, prime)
    }
  }

  var heaviest: u64 = 0, reached = 0
  for at, span in primes {
    invariant every i in 0..at { primes[i].power.abs() <= heaviest }
    invariant every n: Int {
      power_in(primes[..at], n).abs() <= if n <= reached { heaviest } else { 0 }
    }

    if span.after < reached { return none }
    (heaviest, reached) = (max(heaviest, magnitude(span.power)), span.last)
  }

  if i128(@weight) + heaviest > max_weight { return none }
  primes.extend(@spans())
  Product {
    crowding_bits: crowding_bits_for(primes.size),
    storage: :many(primes),
    weight: @weight + heaviest,
    is_plainly_whole: false,
  }
}

pub inline fn Product.raise(edit self, power: Int) fails Problem {
  require power != 0
  claim if succeeds {
    every n: Int { n < 2 or @power(n) == power * (old self).power(n) }
  }

  claim if succeeds {
    every prime: Int { @exponent(prime) == power * (old self).exponent(prime) }
  }

  claim if fails {
    fails :power_overflow and not every n: Int { n < 2 or fits_in_int(power * (old self).power(n)) }
  }

  if @weight.checked_mul(magnitude(power)) is some(weight) and weight <= max_weight {
    match edit @storage {
      :one(spans) => scale(edit spans, power)
      :two(spans) => scale(edit spans, power)
      :many(spans) => scale(edit spans, power)
    }

    prove every n: Int { n < 2 or power_in(spans_of(@storage), n).abs() <= weight } by {
      product_is_within(power, power_in(spans_of(old @storage), n), old @weight)
    }

    prove every i, span in spans_of(@storage) { span.power.abs() <= weight } by {
      product_is_within(power, spans_of(old @storage)[i].power, old @weight)
    }

    @weight = weight
    @is_plainly_whole = @is_plainly_whole and power > 0
  } else {
    self = Product.of_runs(runs.of_factorials(runs.as_factorials(@runs(), power)))
  }
}

inline fn scale(edit spans: [Span], power: Int) {
  claim every i, span in spans { span.power == power * (old spans)[i].power }
  claim every n: Int { power_in(spans, n) == power * power_in(old spans, n) }
  claim every prime: Int {
    exponent_in(spans, prime) == power * exponent_in(old spans, prime)
  }

  for edit span in spans { span.power *= power }
  proof powers_are_scaled(old spans, spans, power)
}

// The claims above are written in terms of these definitions, which are never compiled.

// The power that the number n is raised to, once all is canceled.
pub spec fn Product.power(self, n: Int) -> Int { power_in(spans_of(@storage), n) }

// A prime's exponent in the product.
pub spec fn Product.exponent(self, prime: Int) -> Int { exponent_in(spans_of(@storage), prime) }

spec fn spans_of(storage: Storage) -> [Span] {
  match storage {
    :one(spans) => spans[..]
    :two(spans) => spans[..]
    :many(spans) => spans[..]
  }
}

pub spec fn power_in(spans: [Span], n: Int) -> Int {
  spans.sum(span => if span.after < n <= span.last { span.power } else { 0 })
}

pub spec fn Span.exponent(self, prime: Int) -> Int {
  @power * (factors_up_to(@last, prime) - factors_up_to(@after, prime))
}

pub spec fn exponent_in(spans: [Span], prime: Int) -> Int {
  spans.sum(span => span.exponent(prime))
}

// No prime has a negative exponent.
pub spec fn is_whole(spans: [Span]) -> Bool {
  every prime: Int {
    if valuation.is_prime(prime) { exponent_in(spans, prime) >= 0 }
  }
}
