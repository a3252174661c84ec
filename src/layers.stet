// Multiplies out layers of words, where the product of layer k is raised to the power 2^k.

import parallel
import ./multiply
import ./tree

// Returns the layers' value times 2^twos. It may have zeros at the top.
pub fn product(take layers: List<List<u64>>, twos: i128) -> List<u64> {
  layers.grow_to(1, [])

  // If the upper layers are slight, repeating their words costs less than one more long product.
  if size_of(layers[1..]) * 64.0 < size_of(layers[..1]) {
    upper = layers.split_off(1)
    for level, layer in upper {
      for _ in 0..2 << level { layers[0].extend(layer) }
    }
  }

  // A shift by whole rows of limbs keeps them aligned, and the other factors of 2 become words.
  (shift, bits) = (Int(twos / 512) * 8, Int(twos % 512))
  for done in 0..bits by 63 { layers[0].push(u64(1) << min(63, bits - done)) }

  // The layers' trees are independent, and the short ones are too short to share among cores.
  var bounds: List<Int> = [0]
  for at, layer in layers { bounds.push(bounds[at] + multiply.space_for(layer.size)) }
  var space = multiply.new_space(max(space_for(layers), bounds[layers.size]))
  var products =
    parallel.map_parts(edit space, bounds, (at, edit part) => tree.product(edit part, layers[at]))
  layers = []

  var number: List<u64> = [1]
  while products.pop() is some(factor) {
    number =
      multiply.square_times(edit space, number, factor, if products.is_empty() { shift } else { 0 })
  }

  number
}

// Returns the most limbs that the layers' value can have.
fn size_of(layers: [List<u64>]) -> F64 {
  var size = 0.0
  for layer in reverse layers { size = 2.0 * size + F64(layer.size) }
  size
}

fn space_for(layers: [List<u64>]) -> Int {
  multiply.space_for(size_of(layers).to_int_clamped(0, Int.max_value()))
}
