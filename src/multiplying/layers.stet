// Multiplies out layers of words, where the product of layer k is raised to the power 2^k.

import parallel
import ./checksum { Checksum }
import ./multiply { Space }
import ./tree { Tree }

// Returns the layers' value times 2^twos. It may have zeros at the top.
pub fn product(take layers: List<List<u64>>, twos: i128) -> List<u64> {
  claim checksum.confirm called

  var expected = Checksum.of(1)
  for layer in reverse layers {
    expected = expected.times(expected).times(checksum.of_product(layer))
  }

  layers.grow_to(1, [])

  // If the upper layers are slight, repeating their words costs less than one more long product.
  if total_size(layers[1..].map(layer => layer.size)) * 64.0 < F64(layers[0].size) {
    upper = layers.split_off(1)
    for level, layer in upper {
      for _ in 0..2 << level { layers[0].extend(layer) }
    }
  }

  // A shift by whole rows of limbs keeps them aligned, and the other factors of 2 become words.
  (shift, bits) = (Int(twos / 512) * 8, Int(twos % 512))
  for done in 0..bits by 63 { layers[0].push(u64(1) << min(63, bits - done)) }

  // The layers' trees are independent, and the short ones are too short to share among cores.
  var trees = List<Tree>(), bounds: List<Int> = [0]
  for at, layer in take layers {
    trees.push(Tree.new(layer))
    bounds.push(bounds[at] + multiply.space_for(trees[at].most_limbs()))
  }

  most_limbs = total_size(trees.map(Tree.most_limbs)).to_int_clamped(0, Int.max_value())
  var space = multiply.new_space(max(multiply.space_for(most_limbs), bounds[trees.size]))
  var products = multiply_all(edit trees, edit space, bounds)

  var number: List<u64> = [1]
  while products.pop() is some(factor) {
    number =
      multiply.square_times(edit space, number, factor, if products.is_empty() { shift } else { 0 })
  }

  checksum.confirm(checksum.of_limbs(number), expected.shifted(twos))
  number
}

// Each tree works in the part of the space between its bounds, and is left empty.
// allow(may-not-terminate): each call has fewer trees.
fn multiply_all(edit trees: [Tree], edit space: Space, bounds: [Int]) -> List<List<u64>> {
  if bounds[trees.size] == bounds[0] or trees.size == 1 {
    return List.filled_by(
      trees.size,
      at => replace(edit trees[at], Tree.new([])).product(edit space),
    )
  }

  trees.edit_split(1, (edit first, edit rest) => {
    space.edit_split(bounds[1] - bounds[0], (edit first_space, edit rest_space) => {
      var (low, high) = parallel.both_complete(
        () => multiply_all(edit first, edit first_space, bounds),
        () => multiply_all(edit rest, edit rest_space, bounds[1..]),
      )

      low.append(high)
      low
    })
  })
}

// Takes the sizes of the layers' products, and returns that of their value.
fn total_size(sizes: [Int]) -> F64 {
  var total = 0.0
  for size in reverse sizes { total = 2.0 * total + F64(size) }
  total
}
