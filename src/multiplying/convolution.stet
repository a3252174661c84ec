// Multiplies the longest numbers, by convolving their limbs modulo three primes.
//
// A convolution's first three splits are made as its limbs are read, and its last three joins
// as the product is written. It works on just as many of the eight blocks between them as the
// product needs, and on one prime at a time.

import parallel
import ./columns
import ./garner { Carried, Carry }
import ./limbs
import ./memory
import ./narrow
import ./prime_fields { Field, Row, minus, plus }
import ./transform { Ring, group_size, rings }

pub const max_limbs = 1 << prime_fields.max_order_bits

// A transform of `8 * block_size` rows, of which only the first `blocks` blocks are used. If it's
// narrow, `multiply` and `square` take and give the digits of narrow.stet, in place of limbs.
pub data Shape { block_size: Int, blocks: Int, is_narrow: Bool = false }
  where block_size >= group_size and 5 <= blocks <= 8

// Returns the smallest shape for a product of this many limbs.
pub fn Shape.holding(count: Int) -> Shape {
  require 1 <= count <= max_limbs

  block_size = max(group_size, 1 << u64((count - 1) / 64).bit_width())
  Shape { block_size, blocks: max(5, count.ceil_div(8 * block_size)) }
}

pub fn Shape.rows(self) -> Int { @block_size * @blocks }
pub fn Shape.limbs(self) -> Int { 8 * @rows() }

// Into how many pieces the columns are cut, for the cores to share.
fn Shape.pieces(self) -> Int {
  if @block_size < 512 { 1 } else { max(8, @block_size / 512) }
}

pub fn new_space(size: Int) -> List<Row> { memory.zeros(size, [0.0; 8], 64) }

// Runs `work` on `planes` transforms' worth of the space, or on new memory if there isn't that
// much.
fn Shape.with_room(self, edit space: [Row], planes: Int, work: fn(edit [Row])) {
  size = planes * @rows()
  var own = new_space(if size > space.size { size } else { 0 })
  edit room = if size > space.size { own[..] } else { space[..size] }
  memory.touch(edit room, [0.0; 8], 64)
  work(edit room)
}

// Each of these uses the space for whatever it likes.

pub fn Shape.multiply(self, edit product: [u64], a: [u64], b: [u64], edit space: [Row]) {
  @with_room(edit space, 3, (edit room) => {
    size = @rows()
    for prime in 0..3 {
      @prepare(edit room[..size], prime, b)
      @convolve(edit product, prime, a, room[..size], :multiply, edit room[size..])
    }
  })
}

pub fn Shape.square(self, edit product: [u64], a: [u64], edit space: [Row]) {
  @with_room(edit space, 2, (edit room) => {
    for prime in 0..3 { @convolve(edit product, prime, a, [], :square, edit room) }
  })
}

// Multiplies the first `size` limbs of `number`, above which it's zero. The short side is
// transformed just once. The long side is cut into `parts`, each of which can then stay in one
// core's caches.
pub fn Shape.scale_in_slices(
  self,
  edit number: [u64],
  size: Int,
  short: [u64],
  parts: Int,
  edit space: [Row],
) {
  require short.size < @limbs(), parts >= 1

  (rows, part_size) = (@rows(), size.ceil_div(parts))
  edit long = number[..size]
  var overflows = List.filled(size.ceil_div(part_size), List<u64>())
  @with_room(edit space, 3 + 2 * parts, (edit room) => {
    room.edit_split(3 * rows, (edit prepared, edit rest) => {
      prepared.parallel_chunks(
        rows,
        (start, edit plane) => @prepare(edit plane, start / rows, short),
      )
      parallel.each_index(overflows.size, at => {
        overflows[at] = @scale_part(
          edit long.chunk_up_to(at, part_size),
          short.size,
          prepared,
          edit rest.chunk(at, 2 * rows),
        )
      })
    })
  })

  for at, overflow in overflows {
    limbs.add(edit number[min(size, part_size * (at + 1))..], overflow)
  }
}

// Multiplies in place, a slice at a time, and returns the limbs that overflow.
fn Shape.scale_part(
  self,
  edit part: [u64],
  short_size: Int,
  prepared: [Row],
  edit room: [Row],
) -> List<u64> {
  var product = memory.new_limbs(@limbs()), overflow = List<u64>.filled(short_size, 0)
  step = @limbs() - short_size
  for at in 0..part.size.ceil_div(step) {
    edit slice = part.chunk_up_to(at, step)
    for prime in 0..3 {
      @convolve(edit product, prime, slice, prepared.chunk(prime, @rows()), :multiply, edit room)
    }

    limbs.add(edit product, overflow)
    limbs.copy_on_all_cores(edit slice, product[..slice.size])
    overflow.copy_from(product[slice.size..slice.size + short_size])
  }

  overflow
}

fn Shape.prepare(self, edit plane: [Row], prime: Int, number: [u64]) {
  load(rings[prime], edit plane, number, self)
  rings[prime].run_blocks(edit plane, [], 0, @blocks, :prepare)
}

// Finds each item's digit for one prime, with room for two transforms. The first digits wait in the
// product's place and the second in the room's second half, and the last prime finishes the
// product.
fn Shape.convolve(
  self,
  edit product: [u64],
  prime: Int,
  a: [u64],
  other: [Row],
  job: transform.Job,
  edit room: [Row],
) {
  size = @rows()
  load(rings[prime], edit room[..size], a, self)
  rings[prime].run_blocks(edit room[..size], other, 0, @blocks, job)
  write(edit product, prime, room[..size], edit room[size..], self)
}

fn write(edit product: [u64], prime: Int, values: [Row], edit all_seconds: [Row], shape: Shape) {
  // This is what each block of each piece carries into the limbs after it.
  var all_carries = List<[Carried; 8]>.filled(shape.pieces(), [0; 8])
  columns.each(
    edit product,
    8 * shape.block_size,
    edit all_seconds,
    edit all_carries,
    (at, edit seconds, edit p0, edit p1, edit p2, edit p3, edit p4, edit p5, edit p6, edit p7) => {
      var tile = [[[0.0; 8]; tile_size]; 8], carries: [Carried; 8] = [0; 8]
      piece = p0.size / 8
      for done in 0..piece by tile_size {
        count = min(tile_size, piece - done)
        join_first(rings[prime], edit tile, values[at * piece + done..], count, shape)
        stage = Stage {
          prime,
          scale: garner.scales_for(8 * shape.block_size)[prime],
          done,
          count,
          blocks: shape.blocks,
          is_narrow: shape.is_narrow,
        }

        stage.write(0, tile, edit p0, edit seconds, edit carries)
        stage.write(1, tile, edit p1, edit seconds, edit carries)
        stage.write(2, tile, edit p2, edit seconds, edit carries)
        stage.write(3, tile, edit p3, edit seconds, edit carries)
        stage.write(4, tile, edit p4, edit seconds, edit carries)
        stage.write(5, tile, edit p5, edit seconds, edit carries)
        stage.write(6, tile, edit p6, edit seconds, edit carries)
        stage.write(7, tile, edit p7, edit seconds, edit carries)
      }

      carries
    },
  )

  if prime < 2 { return }
  piece_limbs = 8 * shape.block_size / all_carries.size
  for at, carries in all_carries {
    for block in 0..shape.blocks {
      end = 8 * shape.block_size * block + piece_limbs * (at + 1)
      if shape.is_narrow {
        narrow.add(edit product[end..], carries[block])
      } else if carries[block] > 0 {
        limbs.add(edit product[end..], [u64.wrap(carries[block]), u64(carries[block] >> 64)])
      }
    }
  }
}

fn load(ring: Ring, edit plane: [Row], number: [u64], shape: Shape) {
  columns.each_of(
    edit plane,
    shape.block_size,
    shape.pieces(),
    (at, edit a, edit b, edit c, edit d, edit e, edit f, edit g, edit h) => {
      split_first(
        ring,
        edit a,
        edit b,
        edit c,
        edit d,
        edit e,
        edit f,
        edit g,
        edit h,
        number,
        at * a.size,
        shape,
      )
    },
  )
}

// Splits block 0 three times. Most of its roots are 1, and the values stay within 4.1p.
simd fn split_first(
  ring: Ring,
  edit a: [Row],
  edit b: [Row],
  edit c: [Row],
  edit d: [Row],
  edit e: [Row],
  edit f: [Row],
  edit g: [Row],
  edit h: [Row],
  number: [u64],
  start: Int,
  shape: Shape,
) {
  require b.size == a.size, c.size == a.size, d.size == a.size, e.size == a.size

  field = ring.field
  (roots, _) = ring.first_roots()
  has_high_half = number.size > 8 * (start + 4 * shape.block_size)
  for at in 0..a.size {
    ahead = at + prefetch_distance
    for k in 0..if has_high_half { 8 } else { 4 } {
      number.prefetch(8 * (start + ahead + k * shape.block_size))
    }

    a.prefetch(ahead)
    b.prefetch(ahead)
    c.prefetch(ahead)
    d.prefetch(ahead)
    e.prefetch(ahead)
    f.prefetch(ahead)
    g.prefetch(ahead)
    h.prefetch(ahead)

    var low = [[0.0; 8]; 4], high = [[0.0; 8]; 4]
    for k in 0..4 {
      low[k] = garner.residues_at(field, number, start + at + k * shape.block_size)
      high[k] = low[k]
    }

    if has_high_half {
      for k in 0..4 {
        upper = garner.residues_at(field, number, start + at + (k + 4) * shape.block_size)
        (low[k], high[k]) = (plus(low[k], upper), minus(low[k], upper))
      }
    }

    (even, odd) = (plus(low[0], low[2]), plus(low[1], low[3]))
    (a[at], b[at]) = (plus(even, odd), minus(even, odd))
    (c[at], d[at]) = split_two(field, minus(low[0], low[2]), minus(low[1], low[3]), roots[1])

    (x0, x2) = split_two(field, high[0], high[2], roots[1])
    (x1, x3) = split_two(field, high[1], high[3], roots[1])
    (x4, x5) = split_two(field, x0, x1, roots[2])
    e[at] = x4
    if at < f.size { f[at] = x5 }
    if at < g.size {
      (x6, x7) = split_two(field, x2, x3, roots[3])
      g[at] = x6
      if at < h.size { h[at] = x7 }
    }
  }
}

// Rows are asked for this far ahead, since they're seldom in this core's caches.
const prefetch_distance = 16

// Columns are joined this many at a time, so that each block is then written in a long stretch.
const tile_size = 32

type Tile = [[Row; tile_size]; 8]

// Undoes `split_first` for `count` columns, and leaves values within 7p.
//
// With y for a block's length, u is the remainder modulo y^4 - 1 and v is that modulo y^4 + 1. If
// the product has nothing in block 4 + k, then their terms k are equal, and that stands in for the
// block that's missing.
simd fn join_first(ring: Ring, edit tile: Tile, values: [Row], count: Int, shape: Shape) {
  require 0 <= count <= tile_size

  field = ring.field
  (roots, inverses) = ring.first_roots()
  size = shape.block_size
  for at in 0..count {
    for block in 0..shape.blocks { values.prefetch(block * size + at + prefetch_distance) }
    (x0, x1) = (values[at], values[size + at])
    (x2, x3) = join_two(field, values[2 * size + at], values[3 * size + at], inverses[1])
    (even, odd) = (field.reduced(plus(x0, x1)), field.reduced(minus(x0, x1)))
    rest = field.reduced(x2)
    u = [plus(even, rest), plus(odd, x3), minus(even, rest), minus(odd, x3)]

    var v = copy u
    x4 = field.reduced(values[4 * size + at])
    if shape.blocks == 5 {
      known = plus(field.scaled(u[1], roots[2]), field.scaled(u[2], roots[1]))
      v[0] = minus(doubled(doubled(x4)), plus(known, field.scaled(u[3], roots[3])))
    } else {
      (low, high) = join_two(field, x4, values[5 * size + at], inverses[2])
      if shape.blocks == 8 {
        (x6, x7) = join_two(field, values[6 * size + at], values[7 * size + at], inverses[3])
        (v[0], v[2]) = join_two(field, low, x6, inverses[1])
        (v[1], v[3]) = join_two(field, high, x7, inverses[1])
      } else {
        less = minus(high, field.scaled(u[3], roots[1]))
        v[1] = plus(high, less)
        if shape.blocks == 6 {
          v[0] = minus(doubled(low), field.scaled(u[2], roots[1]))
        } else {
          x6 = field.reduced(values[6 * size + at])
          other = minus(doubled(x6), field.scaled(less, roots[3]))
          (v[0], v[2]) = join_two(field, low, other, inverses[1])
        }
      }
    }

    for k in 0..4 {
      (tile[k][at], tile[k + 4][at]) = (plus(u[k], v[k]), minus(u[k], v[k]))
    }
  }
}

inline fn split_two(field: Field, a: Row, b: Row, root: F64) -> (Row, Row) {
  turned = field.scaled(b, root)
  (plus(a, turned), minus(a, turned))
}

inline fn join_two(field: Field, a: Row, b: Row, root: F64) -> (Row, Row) {
  (plus(a, b), field.scaled(minus(a, b), root))
}

inline fn doubled(a: Row) -> Row { plus(a, a) }

// Where a tile is in its piece, and which prime it's for.
data Stage { prime: Int, scale: F64, done: Int, count: Int, blocks: Int, is_narrow: Bool }

// Turns one block of a tile into digits, or for the last prime into limbs.
simd fn Stage.write(
  self,
  block: Int,
  tile: Tile,
  edit piece: [u64],
  edit all_seconds: [Row],
  edit carries: [Carried; 8],
) {
  require 0 <= block < 8

  if block >= @blocks { return }
  for at in @count..2 * @count {
    piece.prefetch(8 * (@done + at))
    if @prime > 0 {
      all_seconds.prefetch((@done + @count) * @blocks + block * @count + at - @count)
    }
  }

  items = tile[block][..@count]
  edit product = piece[8 * @done..8 * (@done + @count)]
  start = @done * @blocks + block * @count
  edit seconds = all_seconds[start..start + @count]
  if @prime == 0 {
    for at, item in items {
      garner.store_words(edit product, at, garner.to_words(garner.first(item, @scale)))
    }
  } else if @prime == 1 {
    for at, item in items {
      seconds[at] = garner.second(item, @scale, garner.to_row(garner.words_at(product, at)))
    }
  } else if @is_narrow {
    var carry: Carried = carries[block]
    for at, item in items {
      (first, second) = (garner.words_at(product, at), garner.to_words(seconds[at]))
      third = garner.to_words(garner.third(item, @scale, garner.to_row(first), seconds[at]))
      for lane in 0..8 {
        product[8 * at + lane] =
          narrow.next_digit(edit carry, first[lane], second[lane], third[lane])
      }
    }

    carries[block] = carry
  } else {
    var carry = Carry.of(carries[block])
    for at, item in items {
      first = garner.words_at(product, at)
      third = garner.third(item, @scale, garner.to_row(first), seconds[at])
      words = carry.limbs(first, garner.to_words(seconds[at]), garner.to_words(third))
      garner.store_words(edit product, at, words)
    }

    carries[block] = carry.value()
  }
}
