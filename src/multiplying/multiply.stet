// Multiplies long numbers on all cores, by whichever method suits their sizes.

import big { Nat }
import parallel
import ./checksum
import ./convolution { Shape }
import ./fourier { Multiplier }
import ./garner
import ./limbs
import ./memory
import ./narrow
import ./prime_fields { Row }

// With fewer limbs than this on its shorter side, a product is fastest done as in school.
const least_short_limbs = 16

// Up to this many on its shorter side, it's fastest by Fourier transforms.
const most_fourier_limbs = fourier.max_limbs * 2 / 3

// A product of up to this many has narrow digits that fit in the longest convolution.
const most_narrow_limbs = (convolution.max_limbs / 8 - 2) * 7

pub fn product(a: Nat, b: Nat) -> Nat {
  claim min(a.limbs.size, b.limbs.size) < least_short_limbs or checksum.confirm called

  total = of_limbs(a.limbs, b.limbs)
  if min(a.limbs.size, b.limbs.size) >= least_short_limbs {
    checksum.confirm(
      checksum.of_limbs(total),
      checksum.of_limbs(a.limbs).times(checksum.of_limbs(b.limbs)),
    )
  }

  limbs.trimmed(total)
}

// New memory is slow to touch, so a run of long products shares one space to work in. It may hold
// anything, and a product that finds it too small uses memory of its own.
pub type Space = [Row]

// Returns how much space is enough for a product of up to this many limbs.
pub fn space_for(count: Int) -> Int {
  if count <= fourier.max_limbs {
    0
  } else {
    3 * Shape.holding(min(count, 2 * garner.max_terms)).rows()
  }
}

pub fn new_space(size: Int) -> List<Row> { convolution.new_space(size) }

// Like `within`, with no space to share.
pub fn of_limbs(a: [u64], b: [u64]) -> List<u64> {
  var no_space = new_space(0)
  within(edit no_space, a, b)
}

// Returns a product of `a.size + b.size` limbs, which may have zeros at the top.
// allow(may-not-terminate): `by_halves` shortens a side.
pub fn within(edit space: Space, a: [u64], b: [u64]) -> List<u64> {
  (long, short) = if a.size < b.size { (b, a) } else { (a, b) }
  count = a.size + b.size
  if short.size < least_short_limbs {
    var total = List<u64>.filled(count, 0)
    limbs.multiply(edit total, long, short)
    return total
  }

  if short.size > garner.max_terms {
    if long.size < 4 * short.size and count <= most_narrow_limbs {
      return by_narrow_digits(edit space, long, short)
    }

    return by_halves(long, short, (x, y) => within(edit space, x, y))
  }

  if short.size <= most_fourier_limbs and by_fourier(long, short) is some(total) { return total }
  if slicing_for(long.size, short.size) is some(slicing) {
    var total = memory.new_limbs(count)
    limbs.copy_on_all_cores(edit total[..long.size], long)
    slicing.shape.scale_in_slices(edit total, long.size, short, slicing.parts, edit space)
    return total
  }

  shape = Shape.holding(count)
  var total = memory.new_limbs(shape.limbs())
  shape.multiply(edit total, long, short, edit space)
  total.truncate(count)
  total
}

// Returns how many limbs `into` can make use of, to write a product of this many.
pub fn room_for(count: Int) -> Int {
  is_convolved = fourier.max_limbs < count <= 2 * garner.max_terms
  if is_convolved { Shape.holding(count).limbs() } else { count.round_up(8) }
}

// Like `within`, but where it can, this uses no memory that it wasn't given.
pub fn into(edit total: [u64], a: [u64], b: [u64], edit space: Space, edit multiplier: Multiplier) {
  require total.size >= (a.size + b.size).round_up(8)

  count = a.size + b.size
  if fourier.size_for(a, b) is some(size) {
    multiplier.prepare(b, size)
    if multiplier.multiply(a) { return multiplier.write(edit total[..count.round_up(8)]) }
  } else if fourier.max_limbs < count and max(a.size, b.size) <= garner.max_terms {
    shape = Shape.holding(count)
    if shape.limbs() <= total.size {
      return shape.multiply(edit total[..shape.limbs()], a, b, edit space)
    }
  }

  limbs.copy_on_all_cores(edit total[..count], within(edit space, a, b))
}

// Returns `common * a` and `common * b`. If they're alike in size, `common` is only transformed
// once.
pub fn both(
  edit multiplier: Multiplier,
  common: [u64],
  a: [u64],
  b: [u64],
) -> (List<u64>, List<u64>) {
  size = fourier.size_for(common, a) else 0
  if size == 0
      or fourier.size_for(common, b) != size
      or min(common.size, min(a.size, b.size)) < size / 8 {
    return (of_limbs(common, a), of_limbs(common, b))
  }

  multiplier.prepare(common, size)
  (by_prepared(edit multiplier, common, a), by_prepared(edit multiplier, common, b))
}

fn by_prepared(edit multiplier: Multiplier, prepared: [u64], other: [u64]) -> List<u64> {
  if not multiplier.multiply(other) { return of_limbs(prepared, other) }
  count = prepared.size + other.size
  var total = List<u64>.filled(count.round_up(8), 0)
  multiplier.write(edit total)
  total.truncate(count)
  total
}

// Returns a square of `2 * a.size` limbs, which may have zeros at the top.
fn square(edit space: Space, a: [u64]) -> List<u64> { padded_square(edit space, a, 0, 0) }

// Returns a square with this many more zeros below it and above it.
// allow(may-not-terminate): `by_halves` shortens both sides.
fn padded_square(edit space: Space, a: [u64], below: Int, above: Int) -> List<u64> {
  count = below + 2 * a.size + above
  if 2 * a.size < fourier.max_limbs { return padded(within(edit space, a, a), below, count) }
  if 2 * a.size > most_narrow_limbs {
    return padded(by_halves(a, a, (x, _) => square(edit space, x)), below, count)
  }

  if a.size > garner.max_terms { return padded(narrow_square(edit space, a), below, count) }

  shape = Shape.holding(2 * a.size)
  var total = memory.new_limbs(max(count, below + shape.limbs()))
  shape.square(edit total[below..below + shape.limbs()], a, edit space)
  total.truncate(count)
  total
}

fn padded(take number: List<u64>, below: Int, count: Int) -> List<u64> {
  if below > 0 { number.replace_range(0, 0, List.filled(below, 0)) }
  number.grow_to(count, 0)
  number
}

// Returns `root^2 * factor * 2^(64 * shift)`, which may have zeros at the top. A long square is
// multiplied where it lies.
pub fn square_times(
  edit space: Space,
  take root: List<u64>,
  take factor: List<u64>,
  shift: Int,
) -> List<u64> {
  root.truncate(limbs.trimmed_size(root))
  size = 2 * root.size
  if root == [1] {
    count = shift + factor.size
    return padded(factor, shift, count)
  }

  if most_fourier_limbs / 8 < factor.size <= garner.max_terms
      and slicing_for(size, factor.size) is some(slicing) {
    var total = padded_square(edit space, root, shift, factor.size)
    root = []
    slicing.shape.scale_in_slices(edit total[shift..], size, factor, slicing.parts, edit space)
    return total
  }

  root = square(edit space, root)
  padded(within(edit space, root, factor), shift, shift + size + factor.size)
}

// Returns none if rounding might make the product wrong.
// allow(may-not-terminate): each call halves the long side.
fn by_fourier(long: [u64], short: [u64]) -> List<u64>? {
  count = long.size + short.size
  if long.size > fourier.max_limbs and long.size > 8 * short.size {
    half = long.size / 2
    (low, high) = parallel.both_complete(
      () => by_fourier(long[..half], short),
      () => by_fourier(long[half..], short),
    )

    var total = try low
    upper = try high
    total.extend(upper[short.size..])
    limbs.add(edit total[half..], upper[..short.size])
    return total
  }

  (size, step) = fourier_slices(long, short)
  var multiplier = Multiplier.new()
  multiplier.prepare(short, size)

  // Each slice's product is written in its place, and what it covers up is added back.
  var total = List<u64>.filled(count + 7, 0), covered = List<u64>()
  for start in 0..long.size by step {
    slice = long[start..min(start + step, long.size)]
    if not multiplier.multiply(slice) { return none }
    covered.clear()
    if start > 0 { covered.extend(total[start..start + short.size]) }
    multiplier.write(edit total[start..start + (slice.size + short.size).round_up(8)])
    limbs.add(edit total[start..], covered)
  }

  total.truncate(count)
  total
}

// Chooses the size of the Fourier transforms, and how many of the long side's limbs each takes.
fn fourier_slices(long: [u64], short: [u64]) -> (Int, Int) {
  (long_length, short_length) = (fourier.length_of(long), fourier.length_of(short))
  var best = (0, 0), least_cost = Int.max_value(), size = fourier.min_limbs
  while size <= fourier.max_limbs {
    // Any slice may need one more limb for its signed digits.
    is_whole = long_length + short_length <= size
    step = if is_whole { long.size } else { size - short_length - 1 }
    if step > 0 {
      cost = (1 + 2 * long.size.ceil_div(step)) * (size + 16) * (size.trailing_zeros() + 4)
      if cost < least_cost { (best, least_cost) = ((size, step), cost) }
    }

    if is_whole { break }
    size *= 2
  }

  best
}

data Slicing { shape: Shape, parts: Int }

// A long side that's cut into this many parts can keep that many cores apart.
const most_parts = 4

// The short side is transformed once, and each slice of the long side there and back, so several
// small transforms often beat a large one. Returns their shape if they do.
fn slicing_for(long: Int, short: Int) -> Slicing? {
  var best: Slicing? = none
  var least_cost = F64.infinity()
  if long + short <= convolution.max_limbs {
    least_cost = 3.0 * cost_of(Shape.holding(long + short))
  }

  // Slices that are much longer than the short side would only outgrow the caches.
  fewest = max(2, long / (8 * max(short, 512)))
  for slices in fewest..min(4 * fewest + 16, long / short + 1) by fewest.ceil_div(4) {
    shape = Shape.holding(long.ceil_div(slices) + short)
    for parts in [1, most_parts] {
      // Parts needn't share anything, and are worth a little waste, if they take about the space
      // that a square of this size did.
      if parts > 1 and (3 + 2 * parts) * shape.limbs() > 5 * (long + short) / 2 { continue }

      count = parts * long.ceil_div(parts).ceil_div(shape.limbs() - short)
      cost = F64(1 + 2 * count) * cost_of(shape) * if parts > 1 { 0.7 } else { 1.0 }
      if cost < least_cost { (best, least_cost) = (Slicing { shape, parts }, cost) }
    }
  }

  best
}

// This is in proportion to a transform's time, with its share of the conversions.
fn cost_of(shape: Shape) -> F64 {
  F64(shape.limbs()) * F64(shape.block_size.trailing_zeros() + 10)
}

fn by_narrow_digits(edit space: Space, a: [u64], b: [u64]) -> List<u64> {
  shape = narrow_shape(a.size, b.size)
  var total = memory.new_limbs(shape.limbs())
  shape.multiply(edit total, narrow.of_limbs(a), narrow.of_limbs(b), edit space)
  narrow.to_limbs(total, a.size + b.size)
}

fn narrow_square(edit space: Space, a: [u64]) -> List<u64> {
  shape = narrow_shape(a.size, a.size)
  var total = memory.new_limbs(shape.limbs())
  shape.square(edit total, narrow.of_limbs(a), edit space)
  narrow.to_limbs(total, 2 * a.size)
}

fn narrow_shape(a_size: Int, b_size: Int) -> Shape {
  Shape { ..Shape.holding(narrow.count_for(a_size) + narrow.count_for(b_size)), is_narrow: true }
}

// Karatsuba's method makes a product from three of half the size.
fn by_halves(long: [u64], short: [u64], times: fn([u64], [u64]) -> List<u64>) -> List<u64> {
  half = long.size.ceil_div(2)
  var total = List<u64>.filled(long.size + short.size + 2, 0)
  if short.size <= half {
    limbs.add(edit total, times(long[..half], short))
    limbs.add(edit total[half..], times(long[half..], short))
  } else {
    var middle = times(sum_of_halves(long, half), sum_of_halves(short, half))
    for is_high in [false, true] {
      part = if is_high {
        times(long[half..], short[half..])
      } else {
        times(long[..half], short[..half])
      }

      limbs.add(edit total[if is_high { 2 * half } else { 0 }..], part)
      limbs.reduce(edit middle, part)
    }

    limbs.add(edit total[half..], limbs.trimmed(middle).limbs)
  }

  total.truncate(long.size + short.size)
  total
}

fn sum_of_halves(number: [u64], half: Int) -> List<u64> {
  var sum = copy number[..half]
  sum.push(0)
  limbs.add(edit sum, number[half..])
  sum
}
