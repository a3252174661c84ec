import random
import ../../tests/extremes

test "the last joins are exact, and leave what the digits can take, from extreme values" (
  seed: u64,
) {
  var rng = random.new(seed)
  for ring in rings {
    for blocks in 5..=8 {
      shape = Shape { block_size: group_size, blocks }
      values = extremes.rows(edit rng, shape.rows(), ring.field, 1.6)
      var tile = [[[0.0; 8]; tile_size]; 8], expected = copy tile
      join_first(ring, edit tile, values, tile_size, shape)
      join_first(ring, edit expected, extremes.least(values, ring.field), tile_size, shape)
      for block in 0..8 {
        expect extremes.are_within(tile[block], ring.field, 7.0)
        expect extremes.least(tile[block], ring.field)
          == extremes.least(expected[block], ring.field)
      }
    }
  }
}

test "the first splits leave what a transform can take, from limbs with extreme residues" (
  seed: u64,
) {
  var rng = random.new(seed)
  shape = Shape { block_size: group_size, blocks: 8 }
  for at, ring in rings {
    // Each limb is close to an odd multiple of half the prime.
    prime = prime_fields.primes[at]
    number = List.filled_by(shape.limbs(), _ => {
      u64(rng.below(1 << 14)) * prime + prime / 2 + u64(rng.below(1 << 34)) - (1 << 33)
    })

    var plane = new_space(shape.rows())
    load(ring, edit plane, number, shape)
    expect extremes.are_within(plane, ring.field, 4.1)
  }
}
