// Holds a formula's numbers as they were given, and puts off canceling them until that's needed.
//
// Multiplying two products joins their spans, so formulas that were written alike keep the same
// shape. The spans are canceled early only if they pile up, or if a power could overflow. A long
// product keeps most of them in bundles, which it shares with those that are made from it, and it's
// this file that decides when to make one.

part proofs/spans

import ../primes/small
import ../problem { Problem }
import ../valuation { factors_up_to, is_prime }
import ./bundles { Bundle }
import ./runs {
  Factorial, Run, exponent_in_factorials, exponent_in_runs, fits_in_int, power_in_factorials,
  power_in_runs,
}
import ./suspects { Suspects }

// The product of the numbers above `after`, up to and including `last`, raised to a power. Unlike
// runs, spans may be empty, overlap and come in any order.
pub data Span { after: Int, last: Int, power: Int } where 0 <= after <= last

// A factorial, an integer or a binomial needs no memory of its own. Only a long product has any
// bundles.
type Storage = one([Span; 1]) | two([Span; 2]) | many(List<Bundle>, List<Span>)

pub type Product {
  storage: Storage,
  // No number's power, in one span or in all of them together, is further than this from 0. While
  // it fits in an Int, canceling can't overflow.
  weight: u64,
  // The spans are canceled once there are 2^this of them, so that they can't pile up.
  crowding_bits: u8 = least_crowding_bits,
  pub readonly suspects: Suspects,
}
  // The weight is true, and canceling the spans can't overflow.
  claim is_within(@storage, @weight)
  claim every n: Int { n < 2 or power_of(@storage, n).abs() <= @weight }
  claim every n: Int { n < 2 or fits_in_int(power_of(@storage, n)) }

  // Only a suspect can have a negative exponent.
  claim every prime: Int { exponent_of(@storage, prime) >= 0 or @suspects.has(prime) }

const least_crowding_bits = 5
const max_weight = u64(Int.max_value())

pub inline fn Product.one() -> Product {
  claim result.is_just([])

  Product { storage: :many([], []), weight: 0, suspects: Suspects.empty() }
}

// Returns the product of the numbers above `after`, up to and including `last`.
pub inline fn Product.range(after: Int, last: Int) -> Product {
  proved require 0 <= after <= last
  claim result.is_just([Span { after, last, power: 1 }])

  prove every prime: Int { factors_up_to(after, prime) <= factors_up_to(last, prime) }

  Product { storage: :one([Span { after, last, power: 1 }]), weight: 1, suspects: Suspects.empty() }
}

pub inline fn Product.binomial(n: Int, k: Int) -> Product {
  require 0 <= k <= n

  prove every prime: Int {
    factors_up_to(n - k, prime) + factors_up_to(k, prime) <= factors_up_to(n, prime)
  } by {
    valuation.binomials_are_whole(n - k, k, prime)
  }

  spans = [Span { after: n - k, last: n, power: 1 }, Span { after: 0, last: k, power: -1 }]
  Product { storage: :two(spans), weight: 2, suspects: Suspects.empty() }
}

// Each span's power has to be 1 or -1.
pub fn Product.of_spans(take spans: List<Span>, is_plainly_whole: Bool) -> Product {
  proved require every span in spans { span.power == 1 or span.power == -1 }
  proved require if is_plainly_whole {
    every prime: Int { exponent_in(spans, prime) >= 0 }
  }

  claim result.is_just(old spans)

  weight = u64(spans.size)
  Product { storage: :many([], spans), weight, suspects: suspects_unless(is_plainly_whole) }
}

inline fn suspects_unless(is_plainly_whole: Bool) -> Suspects {
  if is_plainly_whole { Suspects.empty() } else { Suspects.all() }
}

pub fn Product.of_runs(canceled: [Run]) -> Product {
  proved require runs.are_apart(canceled)
  claim every n: Int { result.power(n) == power_in_runs(canceled, n) }
  claim every prime: Int { result.exponent(prime) == exponent_in_runs(canceled, prime) }

  var weight: u64 = 0
  for run in canceled { weight = max(weight, magnitude(run.power)) }

  spans = canceled.map(run => Span { after: run.after, last: run.last, power: run.power })
  proof spans_are_runs(spans, canceled)
  prove every n: Int {
    power_in_runs(canceled, n).abs() <= weight and fits_in_int(power_in_runs(canceled, n))
  } by {
    one_run_has_it(canceled, n)
  }

  Product {
    storage: :many([], spans),
    weight,
    crowding_bits: crowding_bits_for(canceled.size),
    suspects: suspects_unless(canceled.all(run => run.power > 0)),
  }
}

// Waiting until the spans have doubled keeps the cost of canceling in proportion to their number.
fn crowding_bits_for(count: Size) -> u8 { u8(max(least_crowding_bits, u64(count).bit_width() + 1)) }

inline fn magnitude(n: Int) -> u64 { u64(i128(n).abs()) }

// If this is false, the product may still be whole.
pub inline fn Product.is_plainly_whole(self) -> Bool {
  claim if result {
    every prime: Int { @exponent(prime) >= 0 }
  }

  @suspects.is_empty()
}

// If this is false of two products, their quotient's powers fit in an Int.
pub inline fn Product.is_near_overflow(self) -> Bool { @weight > max_weight / 2 }

// Returns the spans that aren't in a bundle.
pub inline fn Product.loose(self) -> [Span] {
  claim result == loose_of(@storage)

  match @storage {
    :one(spans) => spans[..]
    :two(spans) => spans[..]
    :many(_, spans) => spans[..]
  }
}

pub inline fn Product.bundles(self) -> [Bundle] {
  claim result == bundles_of(@storage)

  if @storage is :many(all, _) { all[..] } else { [] }
}

// Calls `use` with all the spans, which a long product has to copy.
pub inline fn Product.with_spans<T: Owned>(self, use: fn([Span]) -> T) -> T {
  if @bundles().is_empty() { use(@loose()) } else { use(bundles.loosened(@bundles(), @loose())) }
}

// Calls `use` with the spans of two products, apart from the bundles that they have in common.
pub inline fn with_unshared<T: Owned, E>(
  first: Product,
  second: Product,
  use: fn([Span], [Span]) -> T fails E,
) -> T fails E {
  if first.bundles().is_empty() and second.bundles().is_empty() {
    return use(first.loose(), second.loose())
  }

  (only_first, only_second) = bundles.unshared(first.bundles(), second.bundles())
  use(bundles.loosened(only_first, first.loose()), bundles.loosened(only_second, second.loose()))
}

// Returns a prime's exponent.
pub inline fn Product.exponent_of(self, prime: Int) -> i128 {
  require prime >= 2
  claim if is_prime(prime) { result == @exponent(prime) }

  find_exponent(@loose(), prime)
    + @bundles().sum(bundle => bundle.power * find_exponent(bundle.spans.value, prime))
}

// Naming 2 lets the compiler turn its many divisions into shifts.
pub inline fn find_exponent(spans: [Span], prime: Int) -> i128 {
  require prime >= 2
  claim if is_prime(prime) { result == exponent_in(spans, prime) }

  if prime == 2 { small.exponent_in(spans, 2) } else { small.exponent_in(spans, prime) }
}

// Returns factorials whose product is this one, or its inverse if `sign` is -1.
pub fn Product.factorials(self, sign: Int = 1) -> List<Factorial> {
  claim every n: Int { n < 2 or power_in_factorials(result, n) == sign * @power(n) }
  claim every prime: Int {
    exponent_in_factorials(result, prime) == sign * @exponent(prime)
  }

  @with_spans(spans => as_factorials(spans, sign))
}

// Returns the same product, with all that its spans have in common canceled.
pub fn Product.runs(self) -> List<Run> {
  claim every n: Int { n < 2 or power_in_runs(result, n) == @power(n) }
  claim every prime: Int { exponent_in_runs(result, prime) == @exponent(prime) }
  claim runs.are_apart(result)

  runs.of_factorials(@factorials()) catch _ {
    prove false  // This is never reached.
    panic("the weight rules out an overflow")
  }
}

// Returns factorials whose product is that of the spans, or its inverse if `sign` is -1.
fn as_factorials(spans: [Span], sign: Int = 1) -> List<Factorial> {
  claim every n: Int {
    n < 2 or power_in_factorials(result, n) == sign * power_in(spans, n)
  }

  claim every prime: Int {
    exponent_in_factorials(result, prime) == sign * exponent_in(spans, prime)
  }

  var factorials = List<Factorial>()
  factorials.reserve(2 * spans.size)
  for at, span in spans {
    invariant every n: Int {
      n < 2 or power_in_factorials(factorials, n) == sign * power_in(spans[..at], n)
    }

    invariant every prime: Int {
      exponent_in_factorials(factorials, prime) == sign * exponent_in(spans[..at], prime)
    }

    power = i128(span.power) * sign
    if span.after > 1 { factorials.push(Factorial { n: span.after, power: -power }) }
    if span.last > 1 { factorials.push(Factorial { n: span.last, power }) }
  }

  factorials
}

pub fn quotient(dividend: Product, divisor: Product) -> List<Run> fails Problem {
  claim if succeeds { runs.are_apart(result) }
  claim if succeeds {
    every prime: Int {
      exponent_in_runs(result, prime) == dividend.exponent(prime) - divisor.exponent(prime)
    }
  }

  with_unshared(dividend, divisor, canceled_quotient)
}

pub fn canceled_quotient(dividend: [Span], divisor: [Span]) -> List<Run> fails Problem {
  claim if succeeds { runs.are_apart(result) }
  claim if succeeds {
    every prime: Int {
      exponent_in_runs(result, prime) == exponent_in(dividend, prime) - exponent_in(divisor, prime)
    }
  }

  runs.of_factorials(as_factorials(dividend) + as_factorials(divisor, -1))
}

// Multiplies by another product, or divides by it if `sign` is -1.
pub inline fn Product.absorb(edit self, other: Product, sign: Int) fails Problem {
  require sign == 1 or sign == -1
  claim if succeeds {
    every n: Int {
      n < 2 or @power(n) == (old self).power(n) + sign * other.power(n)
    }
  }

  claim if succeeds {
    every prime: Int {
      @exponent(prime) == (old self).exponent(prime) + sign * other.exponent(prime)
    }
  }

  claim if fails {
    fails :power_overflow and not every n: Int {
      n < 2 or fits_in_int((old self).power(n) + sign * other.power(n))
    }
  }

  @join(other, sign)
  @bundle_up()
}

// Returns the product of each item's own.
pub inline fn Product.of_all<T>(items: [T], product_of: pure fn(T) -> read Product) -> Product
    fails Problem {
  claim if succeeds {
    every prime: Int {
      result.exponent(prime) == items.sum(each => product_of(each).exponent(prime))
    }
  }

  claim if fails {
    fails :power_overflow and not every n: Int {
      n < 2 or fits_in_int(items.sum(each => product_of(each).power(n)))
    }
  }

  var total = Product.one()
  for item in items {
    total.join(product_of(item), 1) catch _ {
      // A power that overflows on the way may be canceled by a later item.
      return Product.of_runs(runs.of_factorials(factorials_of_all(items, product_of)))
    }
  }

  // A product of short ones gets no bundle, so that it can be a caller's constant.
  if total.is_long() and items.any(item => product_of(item).is_long()) { total.bundle_up() }
  total
}

fn factorials_of_all<T>(items: [T], product_of: pure fn(T) -> read Product) -> List<Factorial> {
  claim every n: Int {
    n < 2 or power_in_factorials(result, n) == items.sum(each => product_of(each).power(n))
  }

  claim every prime: Int {
    exponent_in_factorials(result, prime) == items.sum(each => product_of(each).exponent(prime))
  }

  var all = List<Factorial>()
  for item in items { all.append(product_of(item).factorials()) }

  all
}

// Like `absorb`, but makes no new bundle.
fn Product.join(edit self, other: Product, sign: Int) fails Problem {
  require sign == 1 or sign == -1
  claim if succeeds {
    every n: Int {
      n < 2 or @power(n) == (old self).power(n) + sign * other.power(n)
    }
  }

  claim if succeeds {
    every prime: Int {
      @exponent(prime) == (old self).exponent(prime) + sign * other.exponent(prime)
    }
  }

  claim if fails {
    fails :power_overflow and not every n: Int {
      n < 2 or fits_in_int((old self).power(n) + sign * other.power(n))
    }
  }

  if other.loose().is_empty() and other.bundles().is_empty() { return }

  if i128(@weight) + other.weight > max_weight {
    canceled = runs.of_factorials(@factorials() + other.factorials(sign))
    self = Product.of_canceled(canceled, other.suspects_with(@suspects, sign))
    return
  }

  @storage.append(other, sign)
  @weight += other.weight
  @crowding_bits = max(@crowding_bits, other.crowding_bits)
  @suspects = other.suspects_with(@suspects, sign)

  // Canceling leaves nothing shared, so it waits until no bundle is left.
  if @bundles().is_empty() and u64(@loose().size).bit_width() > @crowding_bits {
    self = Product.of_canceled(@runs(), @suspects)
  }
}

// Returns some suspects, and those of this product raised to a power.
inline fn Product.suspects_with(self, take found: Suspects, power: Int) -> Suspects {
  claim every prime: Int {
    if (old found).has(prime) or power * @exponent(prime) < 0 { result.has(prime) }
  }

  if power > 0 {
    found.add_all(@suspects)
  } else if @bundles().is_empty() {
    found.add_divisor(@loose())
  } else {
    found = Suspects.all()
  }

  found
}

// Like `of_runs`, for a product whose suspects are known.
fn Product.of_canceled(canceled: [Run], take known: Suspects) -> Product {
  proved require runs.are_apart(canceled)
  proved require every prime: Int { exponent_in_runs(canceled, prime) >= 0 or known.has(prime) }
  claim every n: Int { result.power(n) == power_in_runs(canceled, n) }
  claim every prime: Int { result.exponent(prime) == exponent_in_runs(canceled, prime) }

  var product = Product.of_runs(canceled)
  if not product.is_plainly_whole() { product.suspects = known }
  product
}

inline fn Storage.append(edit self, other: Product, sign: Int) {
  require sign == 1 or sign == -1
  claim every n: Int {
    power_of(self, n) == power_of(old self, n) + sign * other.power(n)
  }

  claim every prime: Int {
    exponent_of(self, prime) == exponent_of(old self, prime) + sign * other.exponent(prime)
  }

  claim every weight: u64 {
    if is_within(old self, weight) and is_within(other.storage, weight) { is_within(self, weight) }
  }

  match self {
    :one(own) => self = with_room(own, other.loose().size)
    :two(own) => self = with_room(own, other.loose().size)
    :many(_, _) => {}
  }

  if edit self is :many(all, spans) {
    push_signed(edit spans, other.loose(), sign)
    if not other.bundles().is_empty() { bundles.join(edit all, other.bundles(), sign) }
    if not all.is_empty() { bundles.carry(edit all, edit spans) }
  }
}

inline fn push_signed(edit spans: List<Span>, others: [Span], sign: Int) {
  require sign == 1 or sign == -1
  claim is_joined(spans, old spans, others, sign)

  for at, span in others {
    invariant is_joined(spans, old spans, others[..at], sign)

    spans.push(Span { ..span, power: sign * span.power })
  }
}

inline fn with_room(own: [Span], room: Size) -> Storage {
  var spans = List<Span>()
  spans.reserve(own.size + room)
  spans.extend(own)
  :many([], spans)
}

inline fn Product.is_long(self) -> Bool { bundles.is_long(@bundles(), @loose().size) }

// Bundles the loose spans if there are many, so that copies of the product will share them.
inline fn Product.bundle_up(edit self) {
  claim every n: Int { @power(n) == (old self).power(n) }
  claim every prime: Int { @exponent(prime) == (old self).exponent(prime) }

  if edit @storage is :many(all, spans) and bundles.is_due(all, spans.size) {
    all.push(Bundle.new(replace(edit spans, [])))
  }
}

// Returns this product times the powers of some primes, unless a power may overflow. That's only
// ruled out if the primes rise.
pub fn Product.times_primes(self, take primes: List<Span>) -> Product? {
  claim if result is some(product) {
    every prime: Int {
      product.exponent(prime) == @exponent(prime) + exponent_in(old primes, prime)
    }
  }

  var heaviest: u64 = 0, reached = 0
  for at, span in primes {
    invariant every i in 0..at { primes[i].power.abs() <= heaviest }
    invariant every n: Int {
      power_in(primes[..at], n).abs() <= if n <= reached { heaviest } else { 0 }
    }

    if span.after < reached { return none }
    (heaviest, reached) = (max(heaviest, magnitude(span.power)), span.last)
  }

  if i128(@weight) + heaviest > max_weight { return none }
  primes.extend(@loose())
  Product {
    crowding_bits: crowding_bits_for(primes.size),
    storage: :many(copy @bundles(), primes),
    weight: @weight + heaviest,
    suspects: Suspects.all(),
  }
}

pub inline fn Product.raise(edit self, power: Int) fails Problem {
  require power != 0
  claim if succeeds {
    every n: Int { n < 2 or @power(n) == power * (old self).power(n) }
  }

  claim if succeeds {
    every prime: Int { @exponent(prime) == power * (old self).exponent(prime) }
  }

  claim if fails {
    fails :power_overflow and not every n: Int { n < 2 or fits_in_int(power * (old self).power(n)) }
  }

  raised_suspects = @suspects_with(Suspects.empty(), power)
  if @weight.checked_mul(magnitude(power)) is some(weight) and weight <= max_weight {
    match edit @storage {
      :one(spans) => scale(edit spans, power)
      :two(spans) => scale(edit spans, power)
      :many(all, spans) => {
        if not all.is_empty() { all = bundles.raised(all, power) }
        scale(edit spans, power)
      }
    }

    prove every n: Int { n < 2 or power_of(@storage, n).abs() <= weight } by {
      product_is_within(power, power_of(old @storage, n), old @weight)
    }

    prove every i, span in loose_of(@storage) { span.power.abs() <= weight } by {
      product_is_within(power, loose_of(old @storage)[i].power, old @weight)
    }

    prove bundles.are_within(bundles_of(old @storage), [], old @weight)
    prove bundles.are_within(bundles_of(@storage), [], old @weight * power.abs())
    @weight = weight
    @suspects = raised_suspects
  } else {
    canceled = runs.of_factorials(runs.as_factorials(@runs(), power))
    self = Product.of_canceled(canceled, raised_suspects)
  }
}

pub inline fn scale(edit spans: [Span], power: Int) {
  claim every i, span in spans { span.power == power * (old spans)[i].power }
  claim every n: Int { power_in(spans, n) == power * power_in(old spans, n) }
  claim every prime: Int {
    exponent_in(spans, prime) == power * exponent_in(old spans, prime)
  }

  for edit span in spans { span.power *= power }
  proof powers_are_scaled(old spans, spans, power)
}

// The claims above are written in terms of these definitions, which are never compiled.

// The power that the number n is raised to, once all is canceled.
pub spec fn Product.power(self, n: Int) -> Int { power_of(@storage, n) }

// A prime's exponent in the product.
pub spec fn Product.exponent(self, prime: Int) -> Int { exponent_of(@storage, prime) }

// Its numbers are below 4,096, and there are few enough of them for tables.
pub spec fn Product.is_small(self) -> Bool {
  (all, loose) = (@bundles(), @loose())
  small.is_small(
    if all.size == 0 { loose } else { bundles.loosened(all, loose)[..] },
    small.number_limit - 1,
  )
}

// It has these spans, all loose.
pub spec fn Product.is_just(self, spans: [Span]) -> Bool {
  loose_of(@storage) == spans and bundles_of(@storage).size == 0
}

spec fn power_of(storage: Storage, n: Int) -> Int {
  bundles.power_in(bundles_of(storage), n) + power_in(loose_of(storage), n)
}

spec fn exponent_of(storage: Storage, prime: Int) -> Int {
  bundles.exponent_in(bundles_of(storage), prime) + exponent_in(loose_of(storage), prime)
}

spec fn is_within(storage: Storage, weight: Int) -> Bool {
  bundles.are_within(bundles_of(storage), loose_of(storage), weight)
}

spec fn bundles_of(storage: Storage) -> [Bundle] {
  if storage is :many(all, _) { all[..] } else { [] }
}

spec fn loose_of(storage: Storage) -> [Span] {
  match storage {
    :one(spans) => spans[..]
    :two(spans) => spans[..]
    :many(_, spans) => spans[..]
  }
}

pub spec fn power_in(spans: [Span], n: Int) -> Int {
  spans.sum(span => if span.after < n <= span.last { span.power } else { 0 })
}

pub spec fn Span.exponent(self, prime: Int) -> Int {
  @power * (factors_up_to(@last, prime) - factors_up_to(@after, prime))
}

pub spec fn exponent_in(spans: [Span], prime: Int) -> Int {
  spans.sum(span => span.exponent(prime))
}

// The spans are `own` times `others`, or divided by them if `sign` is -1, and have no larger power.
spec fn is_joined(spans: [Span], own: [Span], others: [Span], sign: Int) -> Bool {
  (every n: Int {
    power_in(spans, n) == power_in(own, n) + sign * power_in(others, n)
  })
    and (every prime: Int {
      exponent_in(spans, prime) == exponent_in(own, prime) + sign * exponent_in(others, prime)
    })
    and every weight: u64 {
      if bundles.are_within([], own, weight) and bundles.are_within([], others, weight) {
        bundles.are_within([], spans, weight)
      }
    }
}

// No prime has a negative exponent.
pub spec fn is_whole(spans: [Span]) -> Bool {
  every prime: Int {
    if is_prime(prime) { exponent_in(spans, prime) >= 0 }
  }
}
