// Cyclic convolution, by a number-theoretic transform modulo the four primes of residues.stet.
//
// A block of n values is a polynomial modulo x^n - w^2. Splitting it gives its remainders modulo
// x^(n/2) - w and x^(n/2) + w. The whole list is block 0, the halves of block j are blocks 2j and
// 2j + 1, and the w of block j is `root_of(j)`. Most passes here split twice at once.
//
// Every root is within 0.52p of 0. Given values within 2p, splitting and joining both keep them so.

import parallel
import ./residues { Residues, minus, plus, reduced, times }

pub const max_size = 1 << residues.max_order_bits

// A block of up to this many values is finished in one go, within the fastest cache.
const leaf_size = 256

// From this many values on, a block is shared among cores, in pieces of this many columns.
const least_shared_size = 4096
const piece_size = 256

// Item b has order 2^(b + 2).
const root_factors: List<Residues> =
  List.filled_by(residues.max_order_bits - 1, bit => residues.root_of_unity(bit + 2))

const first_roots: List<Residues> = List.filled_by(leaf_size / 2, block => root_of(block))

// Transforms a list whose size is a power of 2, and whose values are within 2p of 0.
pub fn forward(edit values: [Residues]) { run(edit values, [], :transform) }

// Convolves `values` with a list that `forward` has transformed. Item k of the convolution is left
// at index -k, modulo the size, and multiplied by the size. That lets both directions use the same
// roots.
pub fn convolve(edit values: [Residues], transformed: [Residues]) {
  require transformed.size == values.size

  run(edit values, transformed, :multiply)
}

// Like `convolve`, with the list itself as the other side.
pub fn square(edit values: [Residues]) { run(edit values, [], :square) }

type Job = transform | multiply | square

fn run(edit values: [Residues], other: [Residues], job: Job) {
  require values.size.is_power_of_two(), 4 <= values.size <= max_size

  if values.size.trailing_zeros() % 2 == 0 { return run_block(edit values, other, 0, job) }

  // One split in two leaves sizes that are powers of 4.
  half = values.size / 2
  split_in_two(edit values[..half], edit values[half..])
  run_parts(edit values, other, 2, 0, job)
  if job != :transform { split_in_two(edit values[..half], edit values[half..]) }
}

// Going depth first keeps each block in a cache from when it first fits until it's joined again.
// allow(may-not-terminate): each call is on a quarter of the values.
fn run_block(edit values: [Residues], other: [Residues], block: Int, job: Job) {
  if values.size <= leaf_size { return run_leaf(edit values, other, block, job) }

  roots = roots_of(block)
  quarter = values.size / 4
  in_pieces(
    edit values[..quarter],
    edit values[quarter..2 * quarter],
    edit values[2 * quarter..3 * quarter],
    edit values[3 * quarter..],
    roots,
    :split,
  )
  run_parts(edit values, other, 4, 4 * block, job)
  if job != :transform {
    in_pieces(
      edit values[..quarter],
      edit values[quarter..2 * quarter],
      edit values[2 * quarter..3 * quarter],
      edit values[3 * quarter..],
      roots,
      :join,
    )
  }
}

fn run_parts(edit values: [Residues], other: [Residues], count: Int, first_block: Int, job: Job) {
  size = values.size / count
  other_size = other.size / count
  if values.size < least_shared_size {
    for part in 0..count {
      run_block(
        edit values.chunk(part, size),
        other.chunk(part, other_size),
        first_block + part,
        job,
      )
    }
  } else {
    parallel.each_index(
      count,
      part => run_block(
        edit values.chunk(part, size),
        other.chunk(part, other_size),
        first_block + part,
        job,
      ),
    )
  }
}

// The roots of a block and of its two halves.
type Roots { whole: Residues, low: Residues, high: Residues }

simd fn root_of(block: Int) -> Residues {
  var root = residues.one
  for bit, factor in root_factors {
    if (block >> bit) & 1 == 1 { root = times(root, factor) }
  }

  root
}

simd fn roots_of(block: Int) -> Roots {
  low = root_of(2 * block)
  Roots { whole: times(low, low), low, high: times(low, root_factors[0]) }
}

type Direction = split | join

fn in_pieces(
  edit a: [Residues],
  edit b: [Residues],
  edit c: [Residues],
  edit d: [Residues],
  roots: Roots,
  direction: Direction,
) {
  if 4 * a.size < least_shared_size {
    return pass(edit a, edit b, edit c, edit d, roots, direction)
  }

  parallel.each_index(a.size / piece_size, piece => {
    pass(
      edit a.chunk(piece, piece_size),
      edit b.chunk(piece, piece_size),
      edit c.chunk(piece, piece_size),
      edit d.chunk(piece, piece_size),
      roots,
      direction,
    )
  })
}

simd fn pass(
  edit a: [Residues],
  edit b: [Residues],
  edit c: [Residues],
  edit d: [Residues],
  roots: Roots,
  direction: Direction,
) {
  require b.size == a.size, c.size == a.size, d.size == a.size

  match direction {
    :split => for at in 0..a.size {
      (a[at], b[at], c[at], d[at]) = split(a[at], b[at], c[at], d[at], roots)
    }
    :join => for at in 0..a.size {
      (a[at], b[at], c[at], d[at]) = join(a[at], b[at], c[at], d[at], roots)
    }
  }
}

type Four = (Residues, Residues, Residues, Residues)

inline fn split(a: Residues, b: Residues, c: Residues, d: Residues, roots: Roots) -> Four {
  (base, c_turned, d_turned) = (reduced(a), times(c, roots.whole), times(d, roots.whole))
  (low, high) = (plus(base, c_turned), minus(base, c_turned))
  low_turned = times(plus(b, d_turned), roots.low)
  high_turned = times(minus(b, d_turned), roots.high)
  (plus(low, low_turned), minus(low, low_turned), plus(high, high_turned), minus(high, high_turned))
}

// This is the transpose of `split`.
inline fn join(a: Residues, b: Residues, c: Residues, d: Residues, roots: Roots) -> Four {
  (low, high) = (plus(a, b), plus(c, d))
  (low_turned, high_turned) = (times(minus(a, b), roots.low), times(minus(c, d), roots.high))
  (
    reduced(plus(low, high)),
    plus(low_turned, high_turned),
    times(minus(low, high), roots.whole),
    times(minus(low_turned, high_turned), roots.whole),
  )
}

// Block 0's root is 1, so this step is its own transpose.
fn split_in_two(edit low: [Residues], edit high: [Residues]) {
  if 2 * low.size < least_shared_size { return add_and_subtract(edit low, edit high) }
  parallel.each_index(
    low.size / piece_size,
    piece => add_and_subtract(
      edit low.chunk(piece, piece_size),
      edit high.chunk(piece, piece_size),
    ),
  )
}

simd fn add_and_subtract(edit low: [Residues], edit high: [Residues]) {
  require high.size == low.size

  for at in 0..low.size {
    (low[at], high[at]) = (reduced(plus(low[at], high[at])), reduced(minus(low[at], high[at])))
  }
}

simd fn run_leaf(edit values: [Residues], other: [Residues], block: Int, job: Job) {
  require 4 <= values.size <= leaf_size

  // The roots are laid out as a heap: item 1 is the leaf's, and item i's halves are 2i and 2i + 1.
  var heap = [residues.one; leaf_size]
  var count = values.size / 2, first = root_of(block * count)
  while count > 0 {
    for at in 0..count { heap[count + at] = times(first, first_roots[at]) }
    (count, first) = (count / 2, times(first, first))
  }

  var quarter = values.size / 4
  while quarter > 0 {
    leaf_pass(edit values, quarter, heap, :split)
    quarter /= 4
  }

  match job {
    :transform => return
    :multiply => for at in 0..values.size { values[at] = times(values[at], other[at]) }
    :square => for edit value in values { value = times(value, value) }
  }

  quarter = 1
  while quarter < values.size {
    leaf_pass(edit values, quarter, heap, :join)
    quarter *= 4
  }
}

// Splits or joins each block of `4 * quarter` values.
inline fn leaf_pass(
  edit values: [Residues],
  quarter: Int,
  heap: [Residues; leaf_size],
  direction: Direction,
) {
  count = values.size / (4 * quarter)
  for block in 0..count {
    item = count + block
    roots = Roots { whole: heap[item], low: heap[2 * item], high: heap[2 * item + 1] }
    start = 4 * quarter * block
    for a in start..start + quarter {
      (b, c, d) = (a + quarter, a + 2 * quarter, a + 3 * quarter)
      (values[a], values[b], values[c], values[d]) = match direction {
        :split => split(values[a], values[b], values[c], values[d], roots)
        :join => join(values[a], values[b], values[c], values[d], roots)
      }
    }
  }
}
