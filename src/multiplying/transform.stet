// Multiplies polynomials modulo one of the primes of prime_fields.stet, by a number-theoretic
// transform.
//
// A block of n values is a polynomial modulo x^n - w^2. Splitting it gives its remainders modulo
// x^(n/2) - w and x^(n/2) + w. Block 0 has a w of 1, the halves of block j are blocks 2j and 2j +
// 1, and the w of block j is its root. Most passes here split three times at once. Splitting stops
// at single rows, which are multiplied as polynomials of eight terms.
//
// Values that are being split stay within 4.2p of 0, and those that are being joined within 1.6p.

import parallel
import ../residues/modular
import ./columns
import ./prime_fields { Dot, Field, Row, minus, plus }

// A block of up to this many rows is finished by one function, within the fastest caches.
const leaf_size = 512

// No block is smaller than this.
pub const group_size = 64

// From this many rows on, a block is shared among cores, in pieces of this many columns.
const least_shared_size = 4096
const piece_size = 128

// The roots that three splits of block j need: its own, its halves', and its quarters'. Each is
// within a hair over p/2 of 0, and the last lane is spare.
type Roots = Row

// Roots, and each one's share of the prime, as `Field.scaled_by` takes them.
data Turns { roots: Roots = [0.0; 8], shares: Row = [0.0; 8] }

// A root is the product of a factor for each bit of its block's number. So the roots of block
// a + b, if those have no bit in common, are `offsets[b]` times a's entries in `digits`.
type RootTable { offsets: List<Roots>, digits: List<Roots> }

const digit_bits = 6
const digit_count = 5

fn RootTable.new(prime: u64, is_inverse: Bool) -> RootTable {
  factors = List.filled_by(prime_fields.max_order_bits - 1, bit => {
    root = prime_fields.root_of_unity(bit + 2, prime)
    if is_inverse { prime_fields.inverse(root, prime) } else { root }
  })

  offsets = List.filled_by(64, j => {
    roots_of([j, 2 * j, 2 * j + 1, 4 * j, 4 * j + 1, 4 * j + 2, 4 * j + 3, 0], factors, prime)
  })

  digits = List.filled_by(64 * digit_count, at => {
    j = (at % 64) << (digit_bits * (at / 64))
    roots_of([j, 2 * j, 2 * j, 4 * j, 4 * j, 4 * j, 4 * j, 0], factors, prime)
  })

  RootTable { offsets, digits }
}

fn roots_of(blocks: [Int; 8], factors: [u64], prime: u64) -> Roots {
  var roots = [0.0; 8]
  for lane, block in blocks {
    var root: u64 = 1
    for bit in 0..min(factors.size, u64(block).bit_width()) {
      if (block >> bit) & 1 == 1 { root = modular.times(root, factors[bit], prime) }
    }

    roots[lane] = prime_fields.balanced(root, prime)
  }

  roots
}

// All that a transform needs for one prime.
pub type Ring { pub readonly field: Field, splitting: RootTable, joining: RootTable }

pub const rings: List<Ring> = List.filled_by(3, at => Ring {
  field: prime_fields.fields[at],
  splitting: RootTable.new(prime_fields.primes[at], false),
  joining: RootTable.new(prime_fields.primes[at], true),
})

// Returns the part of a block's roots that its later neighbors share.
inline fn RootTable.base(self, field: Field, block: Int) -> Roots {
  var base = @digits[block & 63], rest = block >> digit_bits, start = 64
  while rest > 0 {
    base = field.times(base, @digits[start + (rest & 63)])
    (rest, start) = (rest >> digit_bits, start + 64)
  }

  base
}

inline fn RootTable.turns(self, field: Field, base: Roots, offset: Int) -> Turns {
  roots = field.reduced(field.times(base, @offsets[offset]))
  var shares = roots
  for lane in 0..8 { shares[lane] *= field.reciprocal }
  Turns { roots, shares }
}

inline fn RootTable.turns_of(self, field: Field, block: Int) -> Turns {
  @turns(field, @base(field, block), 0)
}

// Returns the roots of blocks 0 to 3, for splitting and for joining. They're 1, a square root
// of -1, and the square roots of that and of its negation.
pub fn Ring.first_roots(self) -> ([F64; 4], [F64; 4]) {
  (to, back) = (@splitting.offsets[0], @joining.offsets[0])
  ([to[3], to[4], to[5], to[6]], [back[3], back[4], back[5], back[6]])
}

// What to do with a block. `prepare` transforms it, to be the other side of a later `multiply`. The
// other two leave the product in it, times its number of rows.
pub type Job = prepare | multiply | square

// Going depth first keeps each block in a cache from when it first fits until it's joined again.
// allow(may-not-terminate): each call is on an eighth of the values.
pub fn Ring.run(self, edit values: [Row], other: [Row], block: Int, job: Job) {
  require values.size.is_power_of_two(), values.size >= group_size
  require other.size == if job == :multiply { values.size } else { 0 }

  if values.size <= leaf_size { return @run_leaf(edit values, other, block, job) }

  @pass(edit values, block, :split)
  @run_blocks(edit values, other, 8 * block, 8, job)
  if job != :prepare { @pass(edit values, block, :join) }
}

// Runs `count` neighboring blocks.
pub fn Ring.run_blocks(
  self,
  edit values: [Row],
  other: [Row],
  first_block: Int,
  count: Int,
  job: Job,
) {
  (size, other_size) = (values.size / count, other.size / count)
  if values.size < least_shared_size {
    for at in 0..count {
      @run(edit values.chunk(at, size), other.chunk(at, other_size), first_block + at, job)
    }
  } else {
    parallel.each_index(count, at => {
      @run(edit values.chunk(at, size), other.chunk(at, other_size), first_block + at, job)
    })
  }
}

type Direction = split | join

fn Ring.pass(self, edit values: [Row], block: Int, direction: Direction) {
  pieces = if values.size < least_shared_size { 1 } else { values.size / 8 / piece_size }
  columns.each_of(
    edit values,
    values.size / 8,
    pieces,
    (_, edit a, edit b, edit c, edit d, edit e, edit f, edit g, edit h) => {
      @pass_columns(
        edit a,
        edit b,
        edit c,
        edit d,
        edit e,
        edit f,
        edit g,
        edit h,
        block,
        direction,
      )
    },
  )
}

simd fn Ring.pass_columns(
  self,
  edit a: [Row],
  edit b: [Row],
  edit c: [Row],
  edit d: [Row],
  edit e: [Row],
  edit f: [Row],
  edit g: [Row],
  edit h: [Row],
  block: Int,
  direction: Direction,
) {
  require b.size == a.size, c.size == a.size, d.size == a.size, e.size == a.size
  require f.size == a.size, g.size == a.size, h.size == a.size

  field = @field
  turns = (if direction == :split { @splitting } else { @joining }).turns_of(field, block)
  for pair in 0..a.size / 2 {
    var x = no_columns
    for side in 0..2 {
      at = 2 * pair + side
      x[side] = [a[at], b[at], c[at], d[at], e[at], f[at], g[at], h[at]]
    }

    ahead = 2 * pair + prefetch_distance
    for at in ahead..ahead + 2 {
      a.prefetch(at)
      b.prefetch(at)
      c.prefetch(at)
      d.prefetch(at)
      e.prefetch(at)
      f.prefetch(at)
      g.prefetch(at)
      h.prefetch(at)
    }

    if direction == :split {
      split_eight(field, edit x, turns, turns)
    } else {
      join_eight(field, edit x, turns, turns)
    }

    for side in 0..2 {
      at = 2 * pair + side
      (a[at], b[at], c[at], d[at]) = (x[side][0], x[side][1], x[side][2], x[side][3])
      (e[at], f[at], g[at], h[at]) = (x[side][4], x[side][5], x[side][6], x[side][7])
    }
  }
}

const prefetch_distance = 6

// Two columns of eight rows. One alone would leave the processor waiting for each product.
type Columns = [[Row; 8]; 2]

const no_columns: Columns = [[[0.0; 8]; 8]; 2]

inline fn split_two(field: Field, a: Row, b: Row, turns: Turns, at: Int) -> (Row, Row) {
  turned = field.scaled_by(b, turns.roots[at], turns.shares[at])
  (plus(a, turned), minus(a, turned))
}

inline fn join_two(field: Field, a: Row, b: Row, turns: Turns, at: Int) -> (Row, Row) {
  (plus(a, b), field.scaled_by(minus(a, b), turns.roots[at], turns.shares[at]))
}

// Splits each of the `count` blocks in a column.
inline fn split_level(field: Field, edit x: [Row; 8], turns: Turns, count: Int) {
  half = 4 / count
  for k in 0..4 {
    (block, at) = (k / half, k + k / half * half)
    (x[at], x[at + half]) = split_two(field, x[at], x[at + half], turns, count - 1 + block)
  }
}

inline fn join_level(field: Field, edit x: [Row; 8], turns: Turns, count: Int) {
  half = 4 / count
  for k in 0..4 {
    (block, at) = (k / half, k + k / half * half)
    (x[at], x[at + half]) = join_two(field, x[at], x[at + half], turns, count - 1 + block)
  }
}

// Only the first row is never multiplied, so it's the only one to reduce. The rows that are
// multiplied are within 4.2p, 5.3p and 6.5p, and add 1.06p, 1.2p and 1.36p to it.
inline fn split_eight(field: Field, edit x: Columns, left: Turns, right: Turns) {
  (x[0][0], x[1][0]) = (field.reduced(x[0][0]), field.reduced(x[1][0]))
  split_level(field, edit x[0], left, 1)
  split_level(field, edit x[1], right, 1)
  split_level(field, edit x[0], left, 2)
  split_level(field, edit x[1], right, 2)
  split_level(field, edit x[0], left, 4)
  split_level(field, edit x[1], right, 4)
}

// Rows 0 and 4 reach 6.4p after two joins. After the third, the sums in rows 0 to 3 are within
// 1.1p, 3.7p, 2.7p and 1.5p.
inline fn join_eight(field: Field, edit x: Columns, left: Turns, right: Turns) {
  join_level(field, edit x[0], left, 4)
  join_level(field, edit x[1], right, 4)
  join_level(field, edit x[0], left, 2)
  (x[0][0], x[0][4]) = (field.reduced(x[0][0]), field.reduced(x[0][4]))
  join_level(field, edit x[1], right, 2)
  (x[1][0], x[1][4]) = (field.reduced(x[1][0]), field.reduced(x[1][4]))
  join_level(field, edit x[0], left, 1)
  (x[0][1], x[0][2]) = (field.reduced(x[0][1]), field.reduced(x[0][2]))
  join_level(field, edit x[1], right, 1)
  (x[1][1], x[1][2]) = (field.reduced(x[1][1]), field.reduced(x[1][2]))
}

// Splits or joins two columns, whose rows are `stride` apart. The second starts `gap` after the
// first.
inline fn turn_columns(
  field: Field,
  edit values: [Row],
  stride: Int,
  gap: Int,
  left: Turns,
  right: Turns,
  direction: Direction,
) {
  require values.size > 7 * stride + gap

  var x = no_columns
  for side in 0..2 {
    for k in 0..8 { x[side][k] = values[side * gap + k * stride] }
  }

  if direction == :split {
    split_eight(field, edit x, left, right)
  } else {
    join_eight(field, edit x, left, right)
  }

  for side in 0..2 {
    for k in 0..8 { values[side * gap + k * stride] = x[side][k] }
  }
}

// Splits a leaf into its 1, 2, 4 or 8 groups.
inline fn split_leaf(field: Field, edit values: [Row], turns: Turns) {
  if values.size == 8 * group_size {
    for at in 0..group_size by 2 {
      turn_columns(field, edit values[at..], group_size, 1, turns, turns, :split)
    }
  } else if values.size == 4 * group_size {
    for a in 0..group_size {
      (b, c, d) = (a + group_size, a + 2 * group_size, a + 3 * group_size)
      (x0, x2) = split_two(field, field.reduced(values[a]), values[c], turns, 0)
      (x1, x3) = split_two(field, values[b], values[d], turns, 0)
      (values[a], values[b]) = split_two(field, x0, x1, turns, 1)
      (values[c], values[d]) = split_two(field, x2, x3, turns, 2)
    }
  } else if values.size == 2 * group_size {
    for a in 0..group_size {
      b = a + group_size
      (values[a], values[b]) = split_two(field, field.reduced(values[a]), values[b], turns, 0)
    }
  }
}

inline fn join_leaf(field: Field, edit values: [Row], turns: Turns) {
  if values.size == 8 * group_size {
    for at in 0..group_size by 2 {
      turn_columns(field, edit values[at..], group_size, 1, turns, turns, :join)
    }
  } else if values.size == 4 * group_size {
    for a in 0..group_size {
      (b, c, d) = (a + group_size, a + 2 * group_size, a + 3 * group_size)
      (x0, x1) = join_two(field, values[a], values[b], turns, 1)
      (x2, x3) = join_two(field, values[c], values[d], turns, 2)
      (y0, y2) = join_two(field, x0, x2, turns, 0)
      (y1, y3) = join_two(field, x1, x3, turns, 0)
      (values[a], values[b], values[c], values[d]) = (field.reduced(y0), field.reduced(y1), y2, y3)
    }
  } else if values.size == 2 * group_size {
    for a in 0..group_size {
      (sum, difference) = join_two(field, values[a], values[a + group_size], turns, 0)
      (values[a], values[a + group_size]) = (field.reduced(sum), difference)
    }
  }
}

// A leaf is split into groups of 64 rows, a group into bundles of 8, and those into rows.
simd fn Ring.run_leaf(self, edit values: [Row], other: [Row], block: Int, job: Job) {
  require group_size <= values.size <= leaf_size

  field = @field
  first = block * (values.size / group_size)
  group_bases = (@splitting.base(field, first), @joining.base(field, first))
  bundle_bases = (@splitting.base(field, 8 * first), @joining.base(field, 8 * first))
  split_leaf(field, edit values, @splitting.turns_of(field, block))

  var turns = [Turns {}; 8]
  for group in 0..values.size / group_size {
    edit rows = values.chunk(group, group_size)
    outer = @splitting.turns(field, group_bases.0, group)
    for at in 0..8 {
      turns[at] = @splitting.turns(field, bundle_bases.0, 8 * group + at)
    }

    for at in 0..8 by 2 {
      for k in 0..16 { other.prefetch(group * group_size + 8 * at + k) }
      turn_columns(field, edit rows[at..], 8, 1, outer, outer, :split)
    }

    turn_bundles(field, edit rows, turns, :split)
    finish_bundles(field, edit rows, other.chunk(group, min(other.size, group_size)), turns, job)
    if job == :prepare { continue }

    back = @joining.turns(field, group_bases.1, group)
    for at in 0..8 {
      turns[at] = @joining.turns(field, bundle_bases.1, 8 * group + at)
    }

    turn_bundles(field, edit rows, turns, :join)
    for at in 0..8 by 2 {
      turn_columns(field, edit rows[at..], 8, 1, back, back, :join)
    }
  }

  if job != :prepare {
    join_leaf(field, edit values, @joining.turns_of(field, block))
  }
}

simd fn turn_bundles(field: Field, edit rows: [Row], turns: [Turns], direction: Direction) {
  require rows.size == 8 * turns.size

  for pair in 0..turns.size / 2 {
    (left, right) = (turns[2 * pair], turns[2 * pair + 1])
    turn_columns(field, edit rows.chunk(pair, 16), 1, 8, left, right, direction)
  }
}

inline fn finish_bundles(field: Field, edit rows: [Row], other: [Row], turns: [Turns], job: Job) {
  require rows.size == 8 * turns.size

  // A `for` would be unrolled, into more code than the processor keeps decoded.
  var at = 0
  while at < turns.size {
    edit bundle = rows.chunk(at, 8)
    match job {
      :prepare => prepare(field, edit bundle)
      :square => square(field, edit bundle, turns[at].roots)
      :multiply => multiply(field, edit bundle, other.chunk(at, 8), turns[at].roots)
    }

    at += 1
  }
}

// Returns a bundle's terms, reduced, with each of its polynomials in a lane.
inline fn terms_of(field: Field, bundle: [Row]) -> [Row; 8] {
  require bundle.size == 8

  var terms = [[0.0; 8]; 8]
  for term in 0..8 {
    for lane in 0..8 { terms[term][lane] = bundle[lane][term] }
  }

  for term in 0..8 { terms[term] = field.reduced(terms[term]) }
  terms
}

inline fn store_terms(edit bundle: [Row], terms: [Row; 8]) {
  require bundle.size == 8

  var rows = terms
  for row in 0..8 {
    for term in 0..8 { rows[row][term] = terms[term][row] }
  }

  for row in 0..8 { bundle[row] = rows[row] }
}

// Returns what x^8 is in each of a bundle's polynomials.
inline fn wrapping_factors(roots: Roots) -> Row {
  var factors = [roots[3], roots[3], roots[4], roots[4], roots[5], roots[5], roots[6], roots[6]]
  signs = [1.0, -1.0, 1.0, -1.0, 1.0, -1.0, 1.0, -1.0]
  for lane in 0..8 { factors[lane] *= signs[lane] }
  factors
}

inline fn prepare(field: Field, edit bundle: [Row]) {
  require bundle.size == 8

  terms = terms_of(field, bundle)
  for term in 0..8 { bundle[term] = terms[term] }
}

// A wrapped term is within 0.57p of 0, and not p/2, which `Dot` has room for.
inline fn multiply(field: Field, edit bundle: [Row], prepared: [Row], roots: Roots) {
  require bundle.size == 8, prepared.size == 8

  terms = terms_of(field, bundle)
  factors = wrapping_factors(roots)
  var wrapped = copy terms, product = [[0.0; 8]; 8]
  for at in reverse 1..8 { wrapped[at] = field.times(terms[at], factors) }

  // Four sums grow side by side, since each product has to wait for the one before.
  for half in 0..2 {
    low = 4 - 4 * half
    var dots = [Dot { high: [0.0; 8], low: [0.0; 8] }; 4]
    for k in 0..4 { dots[k] = Dot.of(terms[0], prepared[low + k]) }
    for at in 1..8 {
      for k in 0..4 {
        term = if at <= low + k { terms[at] } else { wrapped[at] }
        dots[k] = dots[k].plus(term, prepared[(low + k + 8 - at) & 7])
      }
    }

    for k in 0..4 { product[low + k] = field.total(dots[k]) }
  }

  store_terms(edit bundle, product)
}

// This is `multiply`, with each pair of different terms taken once and doubled.
inline fn square(field: Field, edit bundle: [Row], roots: Roots) {
  require bundle.size == 8

  terms = terms_of(field, bundle)
  factors = wrapping_factors(roots)
  var wrapped = copy terms, product = [[0.0; 8]; 8]
  for at in reverse 4..8 { wrapped[at] = field.times(terms[at], factors) }

  var dots = [Dot { high: [0.0; 8], low: [0.0; 8] }; 8]
  for low in 0..8 {
    doubled = plus(terms[low], terms[low])
    for high in 0..8 {
      if high < low { continue }
      a = if high == low { terms[low] } else { doubled }
      b = if low + high < 8 { terms[high] } else { wrapped[high] }
      at = (low + high) & 7
      dots[at] = if low == 0 { Dot.of(a, b) } else { dots[at].plus(a, b) }
    }
  }

  for at in 0..8 { product[at] = field.total(dots[at]) }
  store_terms(edit bundle, product)
}
