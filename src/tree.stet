// Multiplies many words together, through a balanced tree of long multiplications.
//
// The words are first dealt into leaves that each nearly fill 32 limbs. Products of 2, 4, 8 and so
// on leaves then nearly fill their transforms.

import big { Nat }
import parallel
import ./fourier
import ./limbs
import ./multiply { Space }

const leaf_limbs = 32

// With its top bit clear, a leaf's signed digits fit too.
const leaf_bits = 64 * leaf_limbs - 1

// A branch of up to this many leaves is multiplied in place, on one core. No digits could
// make a Fourier transform of that size inexact.
const branch_leaves = 256

// A tree is shared among cores in about this many parts. Within one, products reuse the same space.
const least_tasks = 16

// Returns the product of words that aren't 0. It has no zeros at the top.
pub fn product(edit space: Space, words: [u64]) -> List<u64> {
  if words.size > leaf_limbs {
    bounds = leaf_bounds(words)
    return of_leaves(edit space, words, bounds, max(branch_leaves, bounds.size / least_tasks))
  }

  var leaf = List<u64>.filled(words.size + 1, 0)
  multiply_leaf(edit leaf, words)
  limbs.trimmed(leaf).limbs
}

// Returns where each leaf's words start, and then where the last one's end.
fn leaf_bounds(words: [u64]) -> List<Int> {
  batch = 1 << 16
  var bounds = parallel
    .filled_by(words.size.ceil_div(batch), number => {
      var starts: List<Int> = [number * batch], filled = 0
      for at, word in words.chunk_up_to(number, batch) {
        size = scaled_log2(word)
        filled += size
        if filled > leaf_bits << 8 {
          starts.push(number * batch + at)
          filled = size
        }
      }

      starts
    })
    .flatten()

  bounds.push(words.size)
  bounds
}

// Returns more than 256 times a word's base-2 logarithm.
inline fn scaled_log2(word: u64) -> Int {
  require word > 0

  zeros = word.leading_zeros()
  ((63 - zeros) << 8) + log2_fractions[Int((word <<% zeros) >> 55) & 255]
}

// Item i is above 256 log2(x) for each x below 1 + (i + 1) / 256.
const log2_fractions: List<u16> =
  List.filled_by(256, at => u16(Nat.from_u64(u64(257 + at)).pow(256).bit_length() - 8 * 256))

// allow(may-not-terminate): each call has fewer leaves.
fn of_leaves(edit space: Space, words: [u64], bounds: [Int], task_leaves: Int) -> List<u64> {
  count = bounds.size - 1
  if count <= branch_leaves and count.is_power_of_two() { return of_branch(words, bounds) }

  // This is the power of 2 that's nearest to half of the leaves.
  low = 1 << (u64(2 * count / 3).bit_width() - 1)
  sides = [bounds[..=low], bounds[low..]]
  halves = if count <= task_leaves {
    sides.map(side => of_leaves(edit space, words, side, task_leaves))
  } else {
    middle = Int(i128(space.size) * low / count)
    parallel.map_parts(edit space, [0, middle, space.size], (side, edit part) => {
      of_leaves(edit part, words, sides[side], task_leaves)
    })
  }

  limbs.trimmed(multiply.within(edit space, halves[0], halves[1])).limbs
}

// Each product takes the place of its two factors.
fn of_branch(words: [u64], bounds: [Int]) -> List<u64> {
  var slots = List<u64>.filled((bounds.size - 1) * leaf_limbs, 0)
  for leaf in 0..bounds.size - 1 {
    multiply_leaf(edit slots.chunk(leaf, leaf_limbs), words[bounds[leaf]..bounds[leaf + 1]])
  }

  var low = fourier.new_space(slots.size), high = fourier.new_space(slots.size)
  var size = 2 * leaf_limbs
  while size <= slots.size {
    edit a = low[..size / 4]
    edit b = high[..size / 4]
    for at in 0..slots.size / size {
      edit pair = slots.chunk(at, size)
      is_exact = fourier.is_exact(
        fourier.load(edit a, pair[..size / 2]),
        fourier.load(edit b, pair[size / 2..]),
      )
      if not is_exact { panic("a branch is too short to be inexact") }
      fourier.prepare(edit b)
      fourier.multiply(edit a, b)
      fourier.write(edit pair, a)
    }

    size *= 2
  }

  limbs.trimmed(slots).limbs
}

// The leaf has to be zeros, and to have room for the product.
simd fn multiply_leaf(edit leaf: [u64], words: [u64]) {
  leaf[0] = 1
  var size = 1
  for word in words {
    carry = limbs.scale(edit leaf[..size], word)
    if carry > 0 {
      leaf[size] = carry
      size += 1
    }
  }
}
