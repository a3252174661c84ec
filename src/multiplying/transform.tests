import random
import ../../tests/extremes

// Values are drawn from all that splitting allows.
fn any_values(edit rng: random.Rng, size: Int, field: Field) -> List<Row> {
  limit = Int(exact((4.2 * field.prime).floor()))
  List.filled_by(size, _ => {
    var row = [0.0; 8]
    for edit value in row { value = F64(rng.below(2 * limit) - limit) }
    row
  })
}

fn exact(x: F64) -> i128 { x.to_int() else panic("it's in range") }

// Checks item k of a cyclic convolution against its definition.
fn has_item(found: [Row], a: [Row], b: [Row], k: Int, field: Field) -> Bool {
  var sum: i128 = 0
  for at in 0..8 * a.size {
    other = (k - at).floor_mod(8 * a.size)
    sum += exact(a[at / 8][at % 8]) * exact(b[other / 8][other % 8])
  }

  prime = exact(field.prime)
  (sum % prime * a.size - exact(found[k / 8][k % 8])) % prime == 0
}

test "convolutions and squares match their definition, at every kind of size" (seed: u64) {
  var rng = random.new(seed)
  ring = rings[rng.below(3)]
  for bits in 6..=10 {
    size = 1 << bits
    (a, b) = (any_values(edit rng, size, ring.field), any_values(edit rng, size, ring.field))
    var product = copy a, prepared = copy b, squared = copy a
    ring.run(edit prepared, [], 0, :prepare)
    ring.run(edit product, prepared, 0, :multiply)
    ring.run(edit squared, [], 0, :square)

    expect (product + squared).all(row => row.all(x => x.abs() <= 1.6 * ring.field.prime))
    for k in [0, 8 * size - 1, rng.below(8 * size)] {
      expect has_item(product, a, b, k, ring.field) and has_item(squared, a, a, k, ring.field)
    }
  }
}

type Block = Int where 0 <= it < 1 << 26

test "any block's roots are those of its halves squared, and joining has their inverses" (
  block: Block,
) {
  for ring in rings {
    field = ring.field
    roots = ring.splitting.turns_of(field, block).roots
    inverses = ring.joining.turns_of(field, block).roots
    expect field.reduced(field.times(roots, inverses)) == [1.0; 8]

    squares = field.reduced(field.times(roots, roots))
    expect squares[1..7] == [roots[0], -roots[0], roots[1], -roots[1], roots[2], -roots[2]]
    expect ring.splitting.turns_of(field, 2 * block).roots[0] == roots[1]
  }
}

fn Ring.turned(self, take values: List<Row>, block: Int, direction: Direction) -> List<Row> {
  if values.size > leaf_size {
    @pass(edit values, block, direction)
  } else if direction == :split {
    split_leaf(@field, edit values, @splitting.turns_of(@field, block))
  } else {
    join_leaf(@field, edit values, @joining.turns_of(@field, block))
  }

  values
}

test "each pass is exact, and stays within its bound, from values at that bound" (
  seed: u64,
  block: Block,
) {
  var rng = random.new(seed)
  ring = rings[rng.below(3)]
  for (direction, limit) in [(Direction.split, 4.2), (:join, 1.6)] {
    for groups in [2, 4, 8, 32] {
      values = extremes.rows(edit rng, groups * group_size, ring.field, limit)
      found = ring.turned(values, block, direction)
      expected = ring.turned(extremes.least(values, ring.field), block, direction)
      expect extremes.are_within(found, ring.field, limit)
      expect extremes.least(found, ring.field) == extremes.least(expected, ring.field)
    }
  }
}
