// Multiplies numbers of middling length with a complex Fourier transform, which is over twice as
// fast as a transform modulo primes. It's only used where its rounding can't change the answer.
//
// A number is a polynomial in x = 2^64, whose coefficients are polynomials of four signed digits in
// z = 2^16. A product of 2n limbs is found modulo x^n - i, which leaves its high half in the
// imaginary parts. A node's polynomial is modulo x^m - w^2, where w is its root in roots.stet, and
// splitting gives its children's. What's left in the end is modulo z^4 - x, for a known x.

import ./garner { Words }
import ./prime_fields { Row, minus, plus }
import ./roots

// The sizes of a product, which are powers of 2.
pub const min_limbs = 32
pub const max_limbs = 2 << roots.node_bits

// Eight complex numbers. Four of these in a row are a block, with a digit each of eight limbs.
data Values { re: Row = [0.0; 8], im: Row = [0.0; 8] }

// Multiplies numbers by one that it has transformed. It keeps its memory from one use to the next.
pub type Multiplier {
  prepared: List<Values> = [],
  values: List<Values> = [],
  // How many of those are in use.
  size: Size = 0,
  squares: F64 = 0.0,
}

pub fn Multiplier.new() -> Multiplier { Multiplier {} }

// Returns the size of the transform for a product of two numbers, unless it's too long for one.
pub fn size_for(a: [u64], b: [u64]) -> Int? {
  count = max(min_limbs, length_of(a) + length_of(b))
  if count > max_limbs { none } else { 1 << u64(count - 1).bit_width() }
}

// Gets ready for products of this many limbs.
pub fn Multiplier.prepare(edit self, number: [u64], limbs: Int) {
  require limbs.is_power_of_two(), min_limbs <= limbs <= max_limbs

  @size = limbs / 4
  @prepared.grow_to(@size, Values {})
  @values.grow_to(@size, Values {})
  @squares = load(edit @prepared[..@size], number)
  run(edit @prepared[..@size], [], 1)
}

// Multiplies by a number, whose `length_of` and the prepared one's have to fit the size together.
// Returns false if rounding might make the product wrong.
pub fn Multiplier.multiply(edit self, number: [u64]) -> Bool {
  if not is_exact(load(edit @values[..@size], number), @squares) { return false }
  run(edit @values[..@size], @prepared[..@size], 1)
  true
}

// Writes the low limbs of the last product, to a whole number of rows.
pub fn Multiplier.write(self, edit product: [u64]) { store(edit product, @values[..@size]) }

// Takes what `load` returned for two numbers, and says whether their product is sure to be right.
//
// No item of the product is off by more than the two Euclidean norms times the sum of the relative
// errors of the steps (Percival, 2003). In units of 2^-53, adding has an error of 1, and
// multiplying by a root has 2.8. So splitting in two has 3.8, and in four 4.8. Each of the three
// transforms does those at most four and five times, and the products between them have 15, which
// makes 133.
fn is_exact(a_squares: F64, b_squares: F64) -> Bool {
  (a_squares * b_squares).sqrt() * 140.0 < F64(1 << 52)
}

// Returns how many limbs a number takes once its digits are signed.
pub fn length_of(number: [u64]) -> Int { number.size + Int((number.last() else 0) >> 63) }

// Fills the values with a number's digits, which have to fit. Returns the sum of their squares.
simd fn load(edit values: [Values], number: [u64]) -> F64 {
  blocks = values.size / 4
  var before = [u64(0); 8], squares = [[0.0; 8]; 4]
  used = length_of(number).ceil_div(8)
  for at in 0..min(used, blocks) {
    found = digits_at(number, at, edit before, edit squares)
    edit block = values[4 * at..4 * at + 4]
    for k in 0..4 { block[k] = Values { re: found[k] } }
  }

  for at in 4 * used..values.size { values[at] = Values {} }
  for at in 0..used - blocks {
    found = digits_at(number, blocks + at, edit before, edit squares)
    edit block = values[4 * at..4 * at + 4]
    for k in 0..4 { block[k].im = found[k] }
  }

  plus(plus(squares[0], squares[1]), plus(squares[2], squares[3])).sum()
}

// A 32-bit number with its top bit flipped, in the low bits of this float, adds its signed value.
const signed_shifter = F64((1 << 52) + (1 << 31))

// Returns the digits of a row of limbs, from -2^15 to 2^15. Each half of a limb is read as signed,
// and one that's negative borrows from the next.
inline fn digits_at(
  number: [u64],
  row: Int,
  edit before: Words,
  edit squares: [Row; 4],
) -> [Row; 4] {
  words = garner.padded_words_at(number, row)
  lower = garner.shifted_in(before, words)
  var found = [[0.0; 8]; 4]
  for lane in 0..8 {
    low = ((words[lane] & 0xffff_ffff) ^ signed_shifter.bits()) +% (lower[lane] >> 63)
    high = ((words[lane] >> 32) ^ signed_shifter.bits()) +% ((words[lane] >> 31) & 1)
    found[0][lane] = F64.from_bits(low) - signed_shifter
    found[2][lane] = F64.from_bits(high) - signed_shifter
  }

  for half in 0..2 {
    for lane in 0..8 {
      found[2 * half + 1][lane] = (found[2 * half][lane] * (1.0 / 65_536.0)).round_half_even()
      found[2 * half][lane] = found[2 * half + 1][lane].mul_add(-65_536.0, found[2 * half][lane])
    }
  }

  for k in 0..4 {
    for lane in 0..8 {
      squares[k][lane] = found[k][lane].mul_add(found[k][lane], squares[k][lane])
    }
  }

  before = words
  found
}

// Adding this to every item makes them positive. With `first_carry`, that only adds a multiple of
// the power of 2 that the limbs hold.
const bias = (1 << 47) - (1 << 31)
const first_carry: u64 = 1 << 31

simd fn store(edit product: [u64], values: [Values]) {
  blocks = values.size / 4
  scale = 1.0 / F64(8 * blocks)
  var over = [first_carry; 8]
  for at in 0..min(product.size / 8, blocks) {
    block = values[4 * at..4 * at + 4]
    items = [block[0].re, block[1].re, block[2].re, block[3].re]
    garner.store_words(edit product, at, limbs_of(items, scale, edit over))
  }

  for at in 0..product.size / 8 - blocks {
    block = values[4 * at..4 * at + 4]
    items = [block[0].im, block[1].im, block[2].im, block[3].im]
    garner.store_words(edit product, blocks + at, limbs_of(items, scale, edit over))
  }
}

inline fn limbs_of(items: [Row; 4], scale: F64, edit over: Words) -> Words {
  var limbs = [u64(0); 8], carried = [u64(0); 8]
  for k in 0..4 {
    for lane in 0..8 {
      item = items[k][lane].mul_add(scale, F64((1 << 52) + bias)).bits() ^ F64(1 << 52).bits()
      sum = carried[lane] +% item
      limbs[lane] |= (sum & 0xffff) <<% (16 * k)
      carried[lane] = sum >> 16
    }
  }

  garner.add_carries(limbs, carried, edit over)
}

inline fn Values.plus(self, other: Values) -> Values {
  Values { re: plus(@re, other.re), im: plus(@im, other.im) }
}

inline fn Values.minus(self, other: Values) -> Values {
  Values { re: minus(@re, other.re), im: minus(@im, other.im) }
}

// These add and subtract i times the other.
inline fn Values.plus_turned(self, other: Values) -> Values {
  Values { re: minus(@re, other.im), im: plus(@im, other.re) }
}

inline fn Values.minus_turned(self, other: Values) -> Values {
  Values { re: plus(@re, other.im), im: minus(@im, other.re) }
}

inline fn Values.times(self, other: Values) -> Values {
  var re = [0.0; 8], im = [0.0; 8]
  for lane in 0..8 {
    re[lane] = @re[lane].mul_add(other.re[lane], -(@im[lane] * other.im[lane]))
    im[lane] = @re[lane].mul_add(other.im[lane], @im[lane] * other.re[lane])
  }

  Values { re, im }
}

// Multiplies by a root's conjugate.
inline fn Values.over(self, root: Values) -> Values {
  var re = [0.0; 8], im = [0.0; 8]
  for lane in 0..8 {
    re[lane] = @re[lane].mul_add(root.re[lane], @im[lane] * root.im[lane])
    im[lane] = @im[lane].mul_add(root.re[lane], -(@re[lane] * root.im[lane]))
  }

  Values { re, im }
}

inline fn Values.plus_product(self, a: Values, b: Values) -> Values {
  var re = [0.0; 8], im = [0.0; 8]
  for lane in 0..8 {
    re[lane] = (-a.im[lane]).mul_add(b.im[lane], a.re[lane].mul_add(b.re[lane], @re[lane]))
    im[lane] = a.im[lane].mul_add(b.re[lane], a.re[lane].mul_add(b.im[lane], @im[lane]))
  }

  Values { re, im }
}

inline fn root_of(node: Int) -> Values {
  Values { re: [roots.real[node]; 8], im: [roots.imaginary[node]; 8] }
}

// Up to this many values are finished one pass at a time, within the fastest cache.
const leaf_size = 128

// Multiplies the values by others that have been split. With no `other`, it only splits them.
// allow(may-not-terminate): each call is on a part of the values.
simd fn run(edit values: [Values], other: [Values], node: Int) {
  require values.size.is_power_of_two(), values.size >= 8

  if values.size <= leaf_size { return run_leaf(edit values, other, node) }
  split_in_four(edit values, node)
  for part in 0..4 {
    run(
      edit values.chunk(part, values.size >> 2),
      other.chunk(part, other.size >> 2),
      4 * node + part,
    )
  }

  if not other.is_empty() { join_four(edit values, node) }
}

inline fn run_leaf(edit values: [Values], other: [Values], node: Int) {
  // There are `count` nodes of `size` values each.
  var size = values.size, count = 1
  if size.trailing_zeros() % 2 == 1 {
    split_in_two(edit values, node)
    (size, count) = (size >> 1, 2)
  }

  while size > 4 {
    for at in 0..count {
      split_in_four(edit values.chunk(at, size), node * count + at)
    }

    (size, count) = (size >> 2, count << 2)
  }

  for pair in 0..values.size >> 3 {
    split_lanes(edit values[8 * pair..8 * pair + 8], node * count + 2 * pair)
  }

  if other.is_empty() { return }
  for pair in 0..values.size >> 3 {
    multiply_pair(
      edit values[8 * pair..8 * pair + 8],
      other[8 * pair..8 * pair + 8],
      node * count + 2 * pair,
    )
  }

  for pair in 0..values.size >> 3 {
    join_lanes(edit values[8 * pair..8 * pair + 8], node * count + 2 * pair)
  }

  while count >= 4 {
    (size, count) = (size << 2, count >> 2)
    for at in 0..count { join_four(edit values.chunk(at, size), node * count + at) }
  }

  if count == 2 { join_two(edit values, node) }
}

inline fn split_in_two(edit values: [Values], node: Int) {
  (half, root) = (values.size >> 1, root_of(node))
  for at in 0..half {
    (a, b) = (values[at], values[half + at].times(root))
    (values[at], values[half + at]) = (a.plus(b), a.minus(b))
  }
}

inline fn join_two(edit values: [Values], node: Int) {
  (half, root) = (values.size >> 1, root_of(node))
  for at in 0..half {
    (a, b) = (values[at], values[half + at])
    (values[at], values[half + at]) = (a.plus(b), a.minus(b).over(root))
  }
}

// Returns the first three powers of the root of a node's first child.
inline fn powers_of(node: Int) -> (Values, Values, Values) {
  (re, im) = roots.cubes[node]
  (root_of(2 * node), root_of(node), Values { re: [re; 8], im: [im; 8] })
}

inline fn split_in_four(edit values: [Values], node: Int) {
  size = values.size >> 2
  (root, square, cube) = powers_of(node)
  for at in 0..size {
    (a, b) = (values[at], values[size + at].times(root))
    (c, d) = (values[2 * size + at].times(square), values[3 * size + at].times(cube))
    (even, odd) = (a.plus(c), b.plus(d))
    (values[at], values[size + at]) = (even.plus(odd), even.minus(odd))
    (left, right) = (a.minus(c), b.minus(d))
    (values[2 * size + at], values[3 * size + at]) =
      (left.plus_turned(right), left.minus_turned(right))
  }
}

inline fn join_four(edit values: [Values], node: Int) {
  size = values.size >> 2
  (root, square, cube) = powers_of(node)
  for at in 0..size {
    (a, b, c, d) = (values[at], values[size + at], values[2 * size + at], values[3 * size + at])
    (even, odd, left, right) = (a.plus(b), a.minus(b), c.plus(d), c.minus(d))
    values[at] = even.plus(left)
    values[size + at] = odd.minus_turned(right).over(root)
    values[2 * size + at] = even.minus(left).over(square)
    values[3 * size + at] = odd.plus_turned(right).over(cube)
  }
}

// Returns the roots of the nodes from `first` on, each in `width` lanes.
inline fn roots_from(first: Int, width: Int) -> Values {
  (real, imaginary) = (roots.real[first..first + 8], roots.imaginary[first..first + 8])
  var re = [0.0; 8], im = [0.0; 8]
  for lane in 0..8 { (re[lane], im[lane]) = (real[lane], imaginary[lane]) }
  Values { re: repeated(re, width), im: repeated(im, width) }
}

inline fn repeated(a: Row, width: Int) -> Row {
  if width == 4 { return [a[0], a[0], a[0], a[0], a[1], a[1], a[1], a[1]] }
  if width == 2 { [a[0], a[0], a[1], a[1], a[2], a[2], a[3], a[3]] } else { a }
}

// Swaps every second group of `width` lanes in `a` with the group before it in `b`.
inline fn exchanged(a: Values, b: Values, width: Int) -> (Values, Values) {
  (re, im) = (exchanged_rows(a.re, b.re, width), exchanged_rows(a.im, b.im, width))
  (Values { re: re.0, im: im.0 }, Values { re: re.1, im: im.1 })
}

inline fn exchanged_rows(a: Row, b: Row, width: Int) -> (Row, Row) {
  if width == 4 {
    (
      [a[0], a[1], a[2], a[3], b[0], b[1], b[2], b[3]],
      [a[4], a[5], a[6], a[7], b[4], b[5], b[6], b[7]],
    )
  } else if width == 2 {
    (
      [a[0], a[1], b[0], b[1], a[4], a[5], b[4], b[5]],
      [a[2], a[3], b[2], b[3], a[6], a[7], b[6], b[7]],
    )
  } else {
    (
      [a[0], b[0], a[2], b[2], a[4], b[4], a[6], b[6]],
      [a[1], b[1], a[3], b[3], a[5], b[5], a[7], b[7]],
    )
  }
}

// Splits two neighboring blocks three times, down to single limbs.
inline fn split_lanes(edit pair: [Values], node: Int) {
  require pair.size == 8

  var x = [Values {}; 8]
  for k in 0..8 { x[k] = pair[k] }
  split_groups(edit x, roots_from(node, 4), 4)
  split_groups(edit x, roots_from(2 * node, 2), 2)
  split_groups(edit x, roots_from(4 * node, 1), 1)
  for k in 0..8 { pair[k] = x[k] }
}

inline fn split_groups(edit x: [Values; 8], root: Values, width: Int) {
  for k in 0..4 {
    (low, high) = exchanged(x[k], x[k + 4], width)
    turned = high.times(root)
    (x[k], x[k + 4]) = (low.plus(turned), low.minus(turned))
  }
}

inline fn join_lanes(edit pair: [Values], node: Int) {
  require pair.size == 8

  var x = [Values {}; 8]
  for k in 0..8 { x[k] = pair[k] }
  join_groups(edit x, roots_from(4 * node, 1), 1)
  join_groups(edit x, roots_from(2 * node, 2), 2)
  join_groups(edit x, roots_from(node, 4), 4)
  for k in 0..8 { pair[k] = x[k] }
}

inline fn join_groups(edit x: [Values; 8], root: Values, width: Int) {
  for k in 0..4 {
    (x[k], x[k + 4]) = exchanged(x[k].plus(x[k + 4]), x[k].minus(x[k + 4]).over(root), width)
  }
}

// In the first block x is the last root that was split by, and in the second it's minus that.
inline fn multiply_pair(edit pair: [Values], other: [Values], node: Int) {
  require pair.size == 8, other.size == 8

  root = roots_from(4 * node, 1)
  multiply_block(edit pair[..4], other[..4], root)
  multiply_block(edit pair[4..], other[4..], Values {}.minus(root))
}

inline fn multiply_block(edit block: [Values], b: [Values], x: Values) {
  require block.size == 4, b.size == 4

  // Going down, one more of the digits has to wrap around for each digit of the product.
  var a = [block[0], block[1], block[2], block[3]]
  for k in 0..4 {
    degree = 3 - k
    if k > 0 { a[degree + 1] = a[degree + 1].times(x) }
    var sum = a[0].times(b[degree])
    for at in 1..4 { sum = sum.plus_product(a[at], b[(degree + 4 - at) & 3]) }
    block[degree] = sum
  }
}
