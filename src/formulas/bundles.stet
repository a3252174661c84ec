// Lets long products share their spans, so that making one from another copies only a few.
//
// A product's latest spans are *loose*, and the others are in *bundles*, which never change. Like
// the bits of a counter, bundles of the same size are merged. So a product has few of them, and a
// span is copied only when its bundle doubles.

import ./spans { Span }

// The product of some spans, raised to a power. Comparing a bundle with a copy of itself takes no
// time, and the fingerprint tells most others apart.
pub type Bundle {
  fingerprint: u64,
  pub readonly power: Int,
  pub readonly spans: Frozen<List<Span>>,
}

// A product gets its first bundle once it has this many spans. With fewer it's quick to copy, and
// it can be a caller's constant, which can't hold a Frozen.
const least_first_size = 256
const least_size = 64

// Only multiplying many long products together gives one this many bundles.
const most_bundles = 64

// A product is long if it has a bundle, or enough spans for its first.
pub inline fn is_long(all: [Bundle], loose_count: Int) -> Bool {
  not all.is_empty() or loose_count >= least_first_size
}

// Returns whether this many loose spans should become a bundle.
pub inline fn is_due(all: [Bundle], loose_count: Int) -> Bool {
  is_long(all, loose_count) and loose_count >= least_size
}

pub fn Bundle.new(take loose: List<Span>) -> Bundle {
  claim result.power == 1 and result.spans.value == old loose

  var fingerprint: u64 = 0
  for span in loose {
    word = u64(span.last) ^ u64(span.after).rotate_left(21) ^ u64.wrap(span.power).rotate_left(42)
    fingerprint = (fingerprint.rotate_left(5) ^ word) *% 0x9e37_79b9_7f4a_7c15
  }

  loose.shrink_to_fit()
  Bundle { fingerprint, power: 1, spans: Frozen.of(loose) }
}

pub fn raised(all: [Bundle], power: Int) -> List<Bundle> {
  claim every n: Int { power_in(result, n) == power * power_in(all, n) }
  claim every prime: Int {
    exponent_in(result, prime) == power * exponent_in(all, prime)
  }

  claim every weight: u64 {
    if are_within(all, [], weight) { are_within(result, [], weight * power.abs()) }
  }

  found = all.map(bundle => Bundle { ..bundle, power: bundle.power * power })
  proof bundles_are_raised(all, found, power)
  found
}

// Multiplies some bundles by others, or divides if `sign` is -1. The side with more spans goes
// first, where it's least often merged.
pub fn join(edit all: List<Bundle>, others: [Bundle], sign: Int) {
  require sign == 1 or sign == -1
  claim every n: Int {
    power_in(all, n) == power_in(old all, n) + sign * power_in(others, n)
  }

  claim every prime: Int {
    exponent_in(all, prime) == exponent_in(old all, prime) + sign * exponent_in(others, prime)
  }

  claim every weight: u64 {
    if are_within(old all, [], weight) and are_within(others, [], weight) {
      are_within(all, [], weight)
    }
  }

  at = if span_count(others) > span_count(all) { 0 } else { all.size }
  all.replace_range(at, at, raised(others, sign))
}

fn span_count(all: [Bundle]) -> Int { all.sum(bundle => bundle.spans.size) }

// Loosens the last bundles, for as long as each is no larger than all that comes after it.
pub fn carry(edit all: List<Bundle>, edit loose: List<Span>) {
  claim are_regrouped(old all, old loose, all, loose)

  var kept = all.size, count = loose.size
  while kept > 0 and (all[kept - 1].spans.size <= count or kept > most_bundles) {
    kept -= 1
    count += all[kept].spans.size
  }

  if kept == all.size { return }

  // Spans cancel fastest in the order that they came, but that isn't worth moving most of them.
  if 3 * loose.size > 2 * count {
    loose.append(loosened(all[kept..], []))
  } else {
    loose = loosened(all[kept..], loose)
  }

  all.truncate(kept)
}

// Returns the spans of the bundles, and then the loose ones.
pub fn loosened(all: [Bundle], loose: [Span]) -> List<Span> {
  claim are_regrouped(all, loose, [], result)

  var found = List<Span>()
  found.reserve_exact(span_count(all) + loose.size)
  for at, bundle in all {
    invariant are_regrouped(all[..at], [], [], found)

    bundle.add_to(edit found)
  }

  found.extend(loose)
  found
}

fn Bundle.add_to(self, edit found: List<Span>) {
  claim are_regrouped([self], old found, [], found)

  start = found.size
  found.extend(@spans.value)
  if @power != 1 { spans.scale(edit found[start..], @power) }
}

// Returns each side's bundles, without those that the two have in common.
pub fn unshared(first: [Bundle], second: [Bundle]) -> (List<Bundle>, List<Bundle>) {
  claim every prime: Int {
    exponent_in(result.0, prime) - exponent_in(result.1, prime)
      == exponent_in(first, prime) - exponent_in(second, prime)
  }

  // Products that were made from one another usually differ only in their last few bundles.
  var start = 0
  while start < min(first.size, second.size) and first[start] == second[start] { start += 1 }

  (own, other) = (first[start..], second[start..])
  prove every prime: Int {
    shared_exponent(own, other, prime) == shared_exponent(other, own, prime)
  } by {
    sharing_is_mutual(own, other, prime)
  }

  (unshared_of(own, other), unshared_of(other, own))
}

fn unshared_of(own: [Bundle], other: [Bundle]) -> List<Bundle> {
  claim every prime: Int {
    exponent_in(result, prime) == exponent_in(own, prime) - shared_exponent(own, other, prime)
  }

  var found = List<Bundle>()
  for at, bundle in own {
    invariant every prime: Int {
      exponent_in(found, prime)
        == exponent_in(own[..at], prime) - shared_exponent(own[..at], other, prime)
    }

    if not bundle.is_shared(own[..at], other) { found.push(bundle) }
  }

  found
}

// Counts the factors of the bundles that `unshared` would return, without making its lists.
pub inline fn distance(first: [Bundle], second: [Bundle]) -> i128 {
  unshared_factors(first, second) + unshared_factors(second, first)
}

inline fn unshared_factors(own: [Bundle], other: [Bundle]) -> i128 {
  var count: i128 = 0
  for at, bundle in own {
    if not bundle.is_shared(own[..at], other) { count += bundle.factor_count() }
  }

  count
}

// A bundle is shared if the other side has a copy of it that no earlier one has been paired with.
inline fn Bundle.is_shared(self, earlier: [Bundle], other: [Bundle]) -> Bool {
  copies = other.count(each => each == self)
  copies > 0 and earlier.count(each => each == self) < copies
}

// Returns about how many factors it has, counting repeats.
pub fn Bundle.factor_count(self) -> i128 { i128(@power).abs() * @spans.size }

// The spans of many bundles, without repeats, so that what they share is worked on only once.
pub type Catalog {
  pub readonly entries: List<Frozen<List<Span>>> = [],
  places_by_fingerprint: Map<u64, List<Int>> = Map(),
}

pub fn Catalog.new() -> Catalog { Catalog {} }

pub fn Catalog.add(edit self, bundle: Bundle) {
  if @find(bundle) is not none { return }
  @places_by_fingerprint.get_or_insert(bundle.fingerprint, []).push(@entries.size)
  @entries.push(bundle.spans)
}

// Empties each entry that none of these items has, so that no more work is done on it. The others
// keep their places.
pub fn Catalog.keep_only<T>(edit self, items: [T], bundles_of: fn(T) -> [Bundle]) {
  if @entries.is_empty() { return }
  var kept = List.filled(@entries.size, Frozen.of(List<Span>()))
  for item in items {
    for bundle in bundles_of(item) {
      place = @place_of(bundle)
      if kept[place].is_empty() { kept[place] = @entries[place] }
    }
  }

  @entries = kept
}

// Returns where a bundle's spans are among the entries.
pub fn Catalog.place_of(self, bundle: Bundle) -> Int {
  @find(bundle) else panic("the bundle has been added")
}

fn Catalog.find(self, bundle: Bundle) -> Int? {
  for place in try @places_by_fingerprint.get(bundle.fingerprint) {
    if @entries[place] == bundle.spans { return place }
  }

  none
}

// The claims above are written in terms of these definitions, which are never compiled.

pub spec fn power_in(all: [Bundle], n: Int) -> Int {
  all.sum(bundle => bundle.power * spans.power_in(bundle.spans.value, n))
}

pub spec fn exponent_in(all: [Bundle], prime: Int) -> Int {
  all.sum(bundle => bundle.power * spans.exponent_in(bundle.spans.value, prime))
}

// No span's power, times that of its bundle, is further than this from 0.
pub spec fn are_within(all: [Bundle], loose: [Span], weight: Int) -> Bool {
  (every span in loose { span.power.abs() <= weight }) and every bundle in all {
    every span in bundle.spans.value { (bundle.power * span.power).abs() <= weight }
  }
}

// The later bundles and loose spans have the same product as the earlier ones, and no larger power.
pub spec fn are_regrouped(
  all: [Bundle],
  loose: [Span],
  later: [Bundle],
  later_loose: [Span],
) -> Bool {
  (every n: Int {
    power_in(later, n) + spans.power_in(later_loose, n)
      == power_in(all, n) + spans.power_in(loose, n)
  })
    and (every prime: Int {
      exponent_in(later, prime) + spans.exponent_in(later_loose, prime)
        == exponent_in(all, prime) + spans.exponent_in(loose, prime)
    })
    and every weight: u64 {
      if are_within(all, loose, weight) { are_within(later, later_loose, weight) }
    }
}

proof fn bundles_are_raised(all: [Bundle], later: [Bundle], power: Int) {
  require later.size == all.size
  require every i, bundle in all {
    later[i].spans.value == bundle.spans.value and later[i].power == bundle.power * power
  }

  claim every n: Int { power_in(later, n) == power * power_in(all, n) }
  claim every prime: Int { exponent_in(later, prime) == power * exponent_in(all, prime) }

  if all.size > 0 { bundles_are_raised(all[1..], later[1..], power) }
}

// A prime's exponent in those of one side's bundles that the other side has a copy for.
spec fn shared_exponent(own: [Bundle], other: [Bundle], prime: Int) -> Int {
  last = own.last() else return 0
  earlier = own[..own.size - 1]
  is_paired = earlier.count(each => each == last) < other.count(each => each == last)
  shared_exponent(earlier, other, prime) + if is_paired { exponent_in([last], prime) } else { 0 }
}

proof fn sharing_is_mutual(own: [Bundle], other: [Bundle], prime: Int) {
  decreases own.size + other.size
  claim shared_exponent(own, other, prime) == shared_exponent(other, own, prime)

  if own.size > 0 { sharing_is_mutual(own[..own.size - 1], other, prime) }
  if other.size > 0 { sharing_is_mutual(own, other[..other.size - 1], prime) }
  if own.size > 0 and other.size > 0 {
    sharing_is_mutual(own[..own.size - 1], other[..other.size - 1], prime)
  }
}
