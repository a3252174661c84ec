// Finds the residue of a sum of terms, without any long arithmetic.
//
// Let D be the part of the terms' least common denominator that's made of m's primes. Each term
// times D has a residue modulo m * D, so their total does too. The sum has a residue exactly when D
// divides that total, and it's the quotient.

import parallel
import ../formulas/bundles { Catalog }
import ../formulas/spans { Product, Span }
import ../problem { Problem }
import ../sums/steps { Term }
import ./modular { Ratio }
import ./moduli { Factored }
import ./units { Finder }

// A term times D is its unit times this weight, which has its sign.
data Weighted { magnitude: read Product, weight: u64 }

// A prime of the modulus, and its exponent in each entry of the terms' catalog.
type Prime { value: Int, in_entries: List<i128> }

fn Prime.new(value: Int, catalog: Catalog) -> Prime {
  in_entries = parallel.map(catalog.entries, entry => spans.find_exponent(entry.value, value))
  Prime { value, in_entries }
}

inline fn Prime.exponent_in(self, product: Product, catalog: Catalog) -> i128 {
  spans.find_exponent(product.loose(), @value)
    + product.bundles().sum(bundle => bundle.power * @in_entries[catalog.place_of(bundle)])
}

// Returns none if m * D doesn't fit in an Int.
pub fn residue(terms: [Term], modulus: Factored) -> Int? fails Problem {
  var catalog = catalog_of(terms)
  denominator = Denominator.of(terms, modulus, catalog)
  wide = try modulus.raised(denominator.depths)

  // A term that the modulus divides may be far too large for its unit to be found.
  kept = denominator.weigh(terms, catalog, wide)
  if kept.is_empty() { return 0 }
  if kept.size < terms.size { catalog.keep_only(kept, term => term.magnitude.bundles()) }

  total = if table_size(kept, catalog) is some(size) {
    denominator.checked(by_table(kept, catalog, size, wide))
  } else {
    checked_by_steps(kept, denominator, wide)
  }

  Int(wide.divided(total) / (wide.value / modulus.value))
}

fn catalog_of(terms: [Term]) -> Catalog {
  var catalog = Catalog.new()
  for term in terms {
    for bundle in term.magnitude.bundles() { catalog.add(bundle) }
  }

  catalog
}

// This is D, as the exponent that it has of each of the modulus's primes.
type Denominator { primes: List<Prime>, depths: List<i128> }

fn Denominator.of(terms: [Term], modulus: Factored, catalog: Catalog) -> Denominator {
  primes = modulus.powers.map(power => Prime.new(power.prime, catalog))
  depths = primes.map(prime => depth_of(terms, prime, catalog))
  Denominator { primes, depths }
}

// Returns a prime's exponent in the terms' least common denominator.
fn depth_of(terms: [Term], prime: Prime, catalog: Catalog) -> i128 {
  parallel.reduce(
    terms,
    i128(0),
    (depth, term) => if term.magnitude.is_plainly_whole() {
      depth
    } else {
      max(depth, -prime.exponent_in(term.magnitude, catalog))
    },
    (a, b) => max(a, b),
  )
}

// Returns the terms whose weight isn't 0 modulo `wide`, which is m * D.
fn Denominator.weigh(self, terms: [Term], catalog: Catalog, wide: Factored) -> List<Weighted> {
  from terms

  var kept = List<Weighted>()
  kept.reserve_exact(terms.size)
  for at, weight in parallel.map(terms, term => @weight_of(term, catalog, wide)) {
    if weight != 0 {
      kept.push(Weighted { magnitude: terms[at].magnitude, weight })
    }
  }

  kept
}

fn Denominator.weight_of(self, term: Term, catalog: Catalog, wide: Factored) -> u64 {
  var weight = if term.is_negative { wide.value - 1 } else { 1 }
  for at, prime in @primes {
    exponent = prime.exponent_in(term.magnitude, catalog) + @depths[at]
    weight = modular.times(weight, modular.pow(u64(prime.value), exponent, wide.value), wide.value)
  }

  weight
}

// Returns the total if D divides it, and otherwise fails, as the sum has no residue.
fn Denominator.checked(self, total: Ratio) -> Ratio fails Problem {
  for at, prime in @primes {
    if total.above % u64(prime.value.pow(Int(@depths[at]))) != 0 { fail :no_residue(prime.value) }
  }

  total
}

// Returns the total, if D divides it. The first term's unit may take the longest, so it's found
// last, and only if it's needed. A unit can't change whether D divides the total, or that it's 0.
fn checked_by_steps(terms: [Weighted], denominator: Denominator, wide: Factored) -> Ratio
    fails Problem {
  var finder = Finder.new(wide)
  total = denominator.checked(by_steps(terms, edit finder))
  if total.above == 0 { return total }
  total.times(finder.unit_of(terms[0].magnitude.runs()), wide.value)
}

// Returns the total, divided by the first term's unit. It goes by the steps from each term to the
// next, which in a series are a few numbers, however large the terms are.
fn by_steps(terms: [Weighted], edit finder: Finder) -> Ratio {
  modulus = finder.modulus.value

  // The total has the same denominator as the latest unit.
  var unit = Ratio {}, total = terms[0].weight
  for at in 1..terms.size {
    step = unit_of_step(terms[at - 1].magnitude, terms[at].magnitude, edit finder)
    unit = unit.times(step, modulus)
    total = modular.plus(
      modular.times(total, step.below, modulus),
      modular.times(unit.above, terms[at].weight, modulus),
      modulus,
    )
  }

  Ratio { above: total, below: unit.below }
}

fn unit_of_step(from: Product, to: Product, edit finder: Finder) -> Ratio {
  step = spans.quotient(to, from) catch _ {
    // Each term's powers fit in an Int, though their differences don't.
    (before, after) = (finder.unit_of(from.runs()), finder.unit_of(to.runs()))
    return after.times(before.flipped(), finder.modulus.value)
  }

  finder.unit_of(step)
}

// A table has the unit of each factorial below its size, which takes at most 128 MB. A span that's
// beyond it has to be short, as an integer's is.
const largest_table = 1 << 24
const longest_short_span = 32

// A step takes at least as long as multiplying this many numbers.
const least_step = 64

// Going through the primes up to n is at least this much quicker than multiplying the numbers.
const sieve_gain = 16

// Returns the size of a table for the terms, unless it would be too large, or slower than steps.
fn table_size(terms: [Weighted], catalog: Catalog) -> Int? {
  var largest = 0
  for entry in catalog.entries { largest = max(largest, end_of_long_spans(entry.value)) }
  for term in terms {
    largest = max(largest, end_of_long_spans(term.magnitude.loose()))
  }

  if largest >= largest_table { return none }
  var effort = least_step * terms.size
  for at in 1..terms.size {
    if effort >= largest { break }
    moved = spans.with_unshared(terms[at - 1].magnitude, terms[at].magnitude, distance)
    effort += Int(min(moved, largest / sieve_gain))
  }

  if effort >= largest { largest + 1 } else { none }
}

inline fn end_of_long_spans(all: [Span]) -> Int {
  var end = 0
  for span in all {
    if span.last - span.after > longest_short_span { end = max(end, span.last) }
  }

  end
}

// Returns the most numbers that the step from one term to another could have.
fn distance(from: [Span], to: [Span]) -> i128 {
  if from.size != to.size { return i128.max_value() }
  var total: i128 = 0
  for at, was in from {
    now = to[at]
    both = i128(was.last - was.after) + (now.last - now.after)
    moved = i128((now.last - was.last).abs()) + (now.after - was.after).abs()
    total += if was.power == now.power { min(moved, both) } else { both }
  }

  total
}

// Returns the total. This takes each term by itself, so their order has no effect on its speed.
fn by_table(terms: [Weighted], catalog: Catalog, size: Int, wide: Factored) -> Ratio {
  modulus = wide.value
  var table = List<u64>.filled(size, 1)
  for n in 2..size { table[n] = wide.times_unit(table[n - 1], n) }

  of_entries = parallel.map(catalog.entries, entry => looked_up(entry.value, 1, table, wide))
  parallel.reduce(
    terms,
    Ratio { above: 0 },
    (total, term) => {
      var product = looked_up(term.magnitude.loose(), term.weight, table, wide)
      for bundle in term.magnitude.bundles() {
        unit = of_entries[catalog.place_of(bundle)]
        product = product.times(unit.pow(bundle.power, modulus), modulus)
      }

      total.plus(product, modulus)
    },
    (a, b) => a.plus(b, modulus),
  )
}

// Returns the unit of some spans, times a weight.
fn looked_up(all: [Span], weight: u64, table: [u64], wide: Factored) -> Ratio {
  var product = Ratio { above: weight }
  for span in all {
    unit = if span.last < table.size {
      Ratio { above: table[span.last], below: table[span.after] }.pow(span.power, wide.value)
    } else {
      Ratio.power_of(wide.multiply_units(span.after, span.last), span.power, wide.value)
    }

    product = product.times(unit, wide.value)
  }

  product
}
