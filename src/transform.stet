// Multiplies polynomials modulo one of the primes of residues.stet, by a number-theoretic
// transform.
//
// A block of n values is a polynomial modulo x^n - w^2. Splitting it gives its remainders modulo
// x^(n/2) - w and x^(n/2) + w. Block 0 has a w of 1, the halves of block j are blocks 2j and 2j +
// 1, and the w of block j is its root. Most passes here split three times at once. Splitting stops
// at single rows, which are multiplied as polynomials of eight terms.
//
// Values that are being split stay within 4.2p of 0, and those that are being joined within 1.6p.

import parallel
import ./columns
import ./modular
import ./residues { Dot, Field, Row, minus, plus }

// A block of up to this many rows is finished by one function, within the fastest caches.
pub const leaf_size = 512

// From this many rows on, a block is shared among cores, in pieces of this many columns.
const least_shared_size = 4096
const piece_size = 128

// The roots that three splits of block j need: its own, its halves', and its quarters'. Each is
// within a hair over p/2 of 0, and the last lane is spare.
type Roots = Row

// A root is the product of a factor for each bit of its block's number. So the roots of block
// a + b, if those have no bit in common, are `offsets[b]` times a's entries in `digits`.
type RootTable { offsets: List<Roots>, digits: List<Roots> }

const digit_bits = 6
const digit_count = 5

fn RootTable.new(prime: u64, is_inverse: Bool) -> RootTable {
  factors = List.filled_by(residues.max_order_bits - 1, bit => {
    root = residues.root_of_unity(bit + 2, prime)
    if is_inverse { residues.inverse(root, prime) } else { root }
  })

  offsets = List.filled_by(64, j => {
    roots_of([j, 2 * j, 2 * j + 1, 4 * j, 4 * j + 1, 4 * j + 2, 4 * j + 3, 0], factors, prime)
  })

  digits = List.filled_by(64 * digit_count, at => {
    j = (at % 64) << (digit_bits * (at / 64))
    roots_of([j, 2 * j, 2 * j, 4 * j, 4 * j, 4 * j, 4 * j, 0], factors, prime)
  })

  RootTable { offsets, digits }
}

fn roots_of(blocks: [Int; 8], factors: [u64], prime: u64) -> Roots {
  var roots = [0.0; 8]
  for lane, block in blocks {
    var root: u64 = 1
    for bit in 0..min(factors.size, u64(block).bit_width()) {
      if (block >> bit) & 1 == 1 { root = modular.times(root, factors[bit], prime) }
    }

    roots[lane] = residues.balanced(root, prime)
  }

  roots
}

// All that a transform needs for one prime.
pub type Ring { pub readonly field: Field, splitting: RootTable, joining: RootTable }

pub const rings: List<Ring> = List.filled_by(3, at => Ring {
  field: residues.fields[at],
  splitting: RootTable.new(residues.primes[at], false),
  joining: RootTable.new(residues.primes[at], true),
})

// Returns the part of a block's roots that its later neighbors share.
inline fn RootTable.base(self, field: Field, block: Int) -> Roots {
  var base = @digits[block & 63], rest = block >> digit_bits, start = 64
  while rest > 0 {
    base = field.times(base, @digits[start + (rest & 63)])
    (rest, start) = (rest >> digit_bits, start + 64)
  }

  base
}

inline fn RootTable.roots(self, field: Field, base: Roots, offset: Int) -> Roots {
  field.reduced(field.times(base, @offsets[offset]))
}

// Returns the roots of blocks 0 to 3, for splitting and for joining. They're 1, a square root
// of -1, and the square roots of that and of its negation.
pub fn Ring.first_roots(self) -> ([F64; 4], [F64; 4]) {
  (to, back) = (@splitting.offsets[0], @joining.offsets[0])
  ([to[3], to[4], to[5], to[6]], [back[3], back[4], back[5], back[6]])
}

// What to do with a block. `prepare` transforms it, to be the other side of a later `multiply`. The
// other two leave the product in it, times its number of rows.
pub type Job = prepare | multiply | square

// Going depth first keeps each block in a cache from when it first fits until it's joined again.
// allow(may-not-terminate): each call is on an eighth of the values.
pub fn Ring.run(self, edit values: [Row], other: [Row], block: Int, job: Job) {
  require values.size.is_power_of_two(), values.size >= 8
  require other.size == if job == :multiply { values.size } else { 0 }

  if values.size <= leaf_size { return @run_leaf(edit values, other, block, job) }

  @pass(edit values, block, :split)
  @run_eighths(edit values, other, 8 * block, 8, job)
  if job != :prepare { @pass(edit values, block, :join) }
}

// Runs the first `count` of the eight blocks that the values hold.
pub fn Ring.run_eighths(
  self,
  edit values: [Row],
  other: [Row],
  first_block: Int,
  count: Int,
  job: Job,
) {
  (size, other_size) = (values.size / 8, other.size / 8)
  if values.size < least_shared_size {
    for at in 0..count {
      @run(edit values.chunk(at, size), other.chunk(at, other_size), first_block + at, job)
    }
  } else {
    parallel.each_index(count, at => {
      @run(edit values.chunk(at, size), other.chunk(at, other_size), first_block + at, job)
    })
  }
}

type Direction = split | join

fn Ring.pass(self, edit values: [Row], block: Int, direction: Direction) {
  pieces = if values.size < least_shared_size { 1 } else { values.size / 8 / piece_size }
  columns.each_of(
    edit values,
    pieces,
    (_, edit a, edit b, edit c, edit d, edit e, edit f, edit g, edit h) => {
      @pass_columns(
        edit a,
        edit b,
        edit c,
        edit d,
        edit e,
        edit f,
        edit g,
        edit h,
        block,
        direction,
      )
    },
  )
}

simd fn Ring.pass_columns(
  self,
  edit a: [Row],
  edit b: [Row],
  edit c: [Row],
  edit d: [Row],
  edit e: [Row],
  edit f: [Row],
  edit g: [Row],
  edit h: [Row],
  block: Int,
  direction: Direction,
) {
  require b.size == a.size, c.size == a.size, d.size == a.size, e.size == a.size
  require f.size == a.size, g.size == a.size, h.size == a.size

  field = @field
  if direction == :split {
    roots = @splitting.roots(field, @splitting.base(field, block), 0)
    for at in 0..a.size {
      x = split_eight(field, [a[at], b[at], c[at], d[at], e[at], f[at], g[at], h[at]], roots)
      (a[at], b[at], c[at], d[at]) = (x[0], x[1], x[2], x[3])
      (e[at], f[at], g[at], h[at]) = (x[4], x[5], x[6], x[7])
    }
  } else {
    roots = @joining.roots(field, @joining.base(field, block), 0)
    for at in 0..a.size {
      x = join_eight(field, [a[at], b[at], c[at], d[at], e[at], f[at], g[at], h[at]], roots)
      (a[at], b[at], c[at], d[at]) = (x[0], x[1], x[2], x[3])
      (e[at], f[at], g[at], h[at]) = (x[4], x[5], x[6], x[7])
    }
  }
}

pub inline fn split_two(field: Field, a: Row, b: Row, root: F64) -> (Row, Row) {
  turned = field.scaled(b, root)
  (plus(a, turned), minus(a, turned))
}

pub inline fn join_two(field: Field, a: Row, b: Row, root: F64) -> (Row, Row) {
  (plus(a, b), field.scaled(minus(a, b), root))
}

// Only the first row is never multiplied, so it's the only one to reduce. The rows that are
// multiplied are within 4.2p, 5.3p and 6.5p, and add 1.06p, 1.2p and 1.36p to it.
inline fn split_eight(field: Field, rows: [Row; 8], roots: Roots) -> [Row; 8] {
  var x = rows
  x[0] = field.reduced(x[0])
  for k in 0..4 {
    (x[k], x[k + 4]) = split_two(field, x[k], x[k + 4], roots[0])
  }

  for k in 0..2 {
    (x[k], x[k + 2]) = split_two(field, x[k], x[k + 2], roots[1])
    (x[k + 4], x[k + 6]) = split_two(field, x[k + 4], x[k + 6], roots[2])
  }

  for k in 0..4 {
    (x[2 * k], x[2 * k + 1]) = split_two(field, x[2 * k], x[2 * k + 1], roots[3 + k])
  }

  x
}

// Rows 0 and 4 reach 6.4p after two joins. After the third, the sums in rows 0 to 3 are within
// 1.1p, 3.7p, 2.7p and 1.5p.
inline fn join_eight(field: Field, rows: [Row; 8], roots: Roots) -> [Row; 8] {
  var x = rows
  for k in 0..4 {
    (x[2 * k], x[2 * k + 1]) = join_two(field, x[2 * k], x[2 * k + 1], roots[3 + k])
  }

  for k in 0..2 {
    (x[k], x[k + 2]) = join_two(field, x[k], x[k + 2], roots[1])
    (x[k + 4], x[k + 6]) = join_two(field, x[k + 4], x[k + 6], roots[2])
  }

  (x[0], x[4]) = (field.reduced(x[0]), field.reduced(x[4]))
  for k in 0..4 { (x[k], x[k + 4]) = join_two(field, x[k], x[k + 4], roots[0]) }
  (x[1], x[2]) = (field.reduced(x[1]), field.reduced(x[2]))
  x
}

// Splits a block into parts of `stride` rows. There are 2, 4 or 8 of them.
inline fn split_into(field: Field, edit values: [Row], stride: Int, roots: Roots) {
  if values.size == 8 * stride {
    for at in 0..stride {
      var x = [[0.0; 8]; 8]
      for k in 0..8 { x[k] = values[at + k * stride] }
      x = split_eight(field, x, roots)
      for k in 0..8 { values[at + k * stride] = x[k] }
    }
  } else if values.size == 4 * stride {
    for at in 0..stride {
      (b, c, d) = (at + stride, at + 2 * stride, at + 3 * stride)
      (x0, x2) = split_two(field, field.reduced(values[at]), values[c], roots[0])
      (x1, x3) = split_two(field, values[b], values[d], roots[0])
      (values[at], values[b]) = split_two(field, x0, x1, roots[1])
      (values[c], values[d]) = split_two(field, x2, x3, roots[2])
    }
  } else if values.size == 2 * stride {
    for at in 0..stride {
      (values[at], values[at + stride]) =
        split_two(field, field.reduced(values[at]), values[at + stride], roots[0])
    }
  }
}

inline fn join_from(field: Field, edit values: [Row], stride: Int, roots: Roots) {
  if values.size == 8 * stride {
    for at in 0..stride {
      var x = [[0.0; 8]; 8]
      for k in 0..8 { x[k] = values[at + k * stride] }
      x = join_eight(field, x, roots)
      for k in 0..8 { values[at + k * stride] = x[k] }
    }
  } else if values.size == 4 * stride {
    for at in 0..stride {
      (b, c, d) = (at + stride, at + 2 * stride, at + 3 * stride)
      (x0, x1) = join_two(field, values[at], values[b], roots[1])
      (x2, x3) = join_two(field, values[c], values[d], roots[2])
      (y0, y2) = join_two(field, x0, x2, roots[0])
      (y1, y3) = join_two(field, x1, x3, roots[0])
      (values[at], values[b], values[c], values[d]) = (field.reduced(y0), field.reduced(y1), y2, y3)
    }
  } else if values.size == 2 * stride {
    for at in 0..stride {
      (sum, difference) = join_two(field, values[at], values[at + stride], roots[0])
      (values[at], values[at + stride]) = (field.reduced(sum), difference)
    }
  }
}

// A leaf is split into groups of up to 64 rows, a group into bundles of 8, and those into rows.
simd fn Ring.run_leaf(self, edit values: [Row], other: [Row], block: Int, job: Job) {
  require 8 <= values.size <= leaf_size

  field = @field
  (groups, bundles) = (values.size.ceil_div(64), values.size / 8)
  group_bases = (@splitting.base(field, block * groups), @joining.base(field, block * groups))
  bundle_bases = (@splitting.base(field, block * bundles), @joining.base(field, block * bundles))
  if groups > 1 {
    split_into(field, edit values, 64, @splitting.roots(field, @splitting.base(field, block), 0))
  }

  var splitting = [[0.0; 8]; 9], joining = [[0.0; 8]; 9]
  count = min(bundles, 8)
  for group in 0..groups {
    edit rows = values[64 * group..64 * group + 8 * count]
    splitting[8] = @splitting.roots(field, group_bases.0, group)
    for at in 0..count {
      splitting[at] = @splitting.roots(field, bundle_bases.0, 8 * group + at)
    }

    split_into(field, edit rows, 8, splitting[8])
    for at in 0..count {
      split_into(field, edit rows[8 * at..8 * at + 8], 1, splitting[at])
    }

    if job == :prepare {
      for at in 0..count { prepare(field, edit rows[8 * at..8 * at + 8]) }
      continue
    }

    joining[8] = @joining.roots(field, group_bases.1, group)
    for at in 0..count {
      joining[at] = @joining.roots(field, bundle_bases.1, 8 * group + at)
    }

    if job == :square {
      for at in 0..count { square(field, edit rows[8 * at..8 * at + 8], splitting[at]) }
    } else {
      for at in 0..count {
        start = 64 * group + 8 * at
        multiply(field, edit rows[8 * at..8 * at + 8], other[start..start + 8], splitting[at])
      }
    }

    for at in 0..count {
      join_from(field, edit rows[8 * at..8 * at + 8], 1, joining[at])
    }

    join_from(field, edit rows, 8, joining[8])
  }

  if groups > 1 and job != :prepare {
    join_from(field, edit values, 64, @joining.roots(field, @joining.base(field, block), 0))
  }
}

// Returns a bundle's terms, reduced, with each of its polynomials in a lane.
inline fn terms_of(field: Field, bundle: [Row]) -> [Row; 8] {
  require bundle.size == 8

  var terms = [[0.0; 8]; 8]
  for term in 0..8 {
    for lane in 0..8 { terms[term][lane] = bundle[lane][term] }
  }

  for term in 0..8 { terms[term] = field.reduced(terms[term]) }
  terms
}

inline fn store_terms(edit bundle: [Row], terms: [Row; 8]) {
  require bundle.size == 8

  var rows = terms
  for row in 0..8 {
    for term in 0..8 { rows[row][term] = terms[term][row] }
  }

  for row in 0..8 { bundle[row] = rows[row] }
}

// Returns what x^8 is in each of a bundle's polynomials.
inline fn wrapping_factors(roots: Roots) -> Row {
  var factors = [roots[3], roots[3], roots[4], roots[4], roots[5], roots[5], roots[6], roots[6]]
  signs = [1.0, -1.0, 1.0, -1.0, 1.0, -1.0, 1.0, -1.0]
  for lane in 0..8 { factors[lane] *= signs[lane] }
  factors
}

inline fn prepare(field: Field, edit bundle: [Row]) {
  require bundle.size == 8

  terms = terms_of(field, bundle)
  for term in 0..8 { bundle[term] = terms[term] }
}

// A wrapped term is within 0.57p of 0, and not p/2, which `Dot` has room for.
inline fn multiply(field: Field, edit bundle: [Row], prepared: [Row], roots: Roots) {
  require bundle.size == 8, prepared.size == 8

  var terms = terms_of(field, bundle), product = [[0.0; 8]; 8]
  factors = wrapping_factors(roots)

  // Going down, one more of the terms has to wrap around for each term of the product.
  for k in 0..8 {
    degree = 7 - k
    if k > 0 { terms[degree + 1] = field.times(terms[degree + 1], factors) }
    var dot = Dot.of(terms[0], prepared[degree])
    for at in 1..8 { dot = dot.plus(terms[at], prepared[(degree + 8 - at) & 7]) }
    product[degree] = field.total(dot)
  }

  store_terms(edit bundle, product)
}

// This is `multiply`, with each pair of different terms taken once and doubled.
inline fn square(field: Field, edit bundle: [Row], roots: Roots) {
  require bundle.size == 8

  a = terms_of(field, bundle)
  factors = wrapping_factors(roots)
  var d = copy a, w = copy a, product = [[0.0; 8]; 8]
  for at in 0..7 { d[at] = plus(a[at], a[at]) }
  for at in 4..8 { w[at] = field.times(a[at], factors) }

  product[0] = field.total(
    Dot.of(a[0], a[0]).plus(d[1], w[7]).plus(d[2], w[6]).plus(d[3], w[5]).plus(a[4], w[4])
  )
  product[1] = field.total(Dot.of(d[0], a[1]).plus(d[2], w[7]).plus(d[3], w[6]).plus(d[4], w[5]))
  product[2] = field.total(
    Dot.of(d[0], a[2]).plus(a[1], a[1]).plus(d[3], w[7]).plus(d[4], w[6]).plus(a[5], w[5])
  )
  product[3] = field.total(Dot.of(d[0], a[3]).plus(d[1], a[2]).plus(d[4], w[7]).plus(d[5], w[6]))
  product[4] = field.total(
    Dot.of(d[0], a[4]).plus(d[1], a[3]).plus(a[2], a[2]).plus(d[5], w[7]).plus(a[6], w[6])
  )
  product[5] = field.total(Dot.of(d[0], a[5]).plus(d[1], a[4]).plus(d[2], a[3]).plus(d[6], w[7]))
  product[6] = field.total(
    Dot.of(d[0], a[6]).plus(d[1], a[5]).plus(d[2], a[4]).plus(a[3], a[3]).plus(a[7], w[7])
  )
  product[7] = field.total(Dot.of(d[0], a[7]).plus(d[1], a[6]).plus(d[2], a[5]).plus(d[3], a[4]))
  store_terms(edit bundle, product)
}
