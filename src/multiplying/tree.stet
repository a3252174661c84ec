// Multiplies many words together, through a balanced tree of long multiplications.
//
// The words are first dealt into leaves that each nearly fill 32 limbs. Products of 2, 4, 8 and so
// on leaves then nearly fill their transforms.

import big { Nat }
import parallel
import ./fourier { Multiplier }
import ./limbs
import ./memory
import ./multiply { Space }

const leaf_limbs = 32

// With its top bit clear, a leaf's signed digits fit too.
const leaf_bits = 64 * leaf_limbs - 1

// Fewer leaves than this aren't worth sharing among cores.
const least_task_leaves = 256

// A tree is shared among cores in about this many parts. Within one, products reuse the same space.
const least_tasks = 16

// Words that aren't 0, with where each leaf's words start, and then where the last one's end.
pub type Tree { words: List<u64>, bounds: List<Int> }

pub fn Tree.new(take words: List<u64>) -> Tree {
  bounds: List<Int> = if words.size < leaf_limbs { [0, words.size] } else { leaf_bounds(words) }
  Tree { words, bounds }
}

pub fn Tree.most_limbs(self) -> Int { min(@words.size, leaf_limbs * (@bounds.size - 1)) }

// Returns the words' product, which has no zeros at the top.
pub fn Tree.product(take self, edit space: Space) -> List<u64> {
  count = @bounds.size - 1
  room = multiply.room_for(leaf_limbs * count)
  var total = memory.new_limbs(room), multiplier = Multiplier.new()
  if count == 1 {
    total.truncate(multiply_leaf(edit total, @words))
    return total
  }

  var spare = memory.new_limbs(room)
  branch = Branch {
    words: @words,
    bounds: @bounds,
    task_leaves: max(least_task_leaves, count / least_tasks),
  }

  total.truncate(branch.multiply(edit total, edit spare, edit space, edit multiplier))
  total
}

fn leaf_bounds(words: [u64]) -> List<Int> {
  batch = 1 << 16
  var bounds = parallel
    .filled_by(words.size.ceil_div(batch), number => {
      var starts: List<Int> = [number * batch], filled = 0
      for at, word in words.chunk_up_to(number, batch) {
        size = scaled_log2(word)
        filled += size
        if filled > leaf_bits << 8 {
          starts.push(number * batch + at)
          filled = size
        }
      }

      starts
    })
    .flatten()

  bounds.push(words.size)
  bounds
}

// Returns more than 256 times a word's base-2 logarithm.
inline fn scaled_log2(word: u64) -> Int {
  require word > 0

  zeros = word.leading_zeros()
  ((63 - zeros) << 8) + log2_fractions[Int((word <<% zeros) >> 55) & 255]
}

// Item i is above 256 log2(x) for each x below 1 + (i + 1) / 256.
const log2_fractions: List<u16> =
  List.filled_by(256, at => u16(Nat.from_u64(u64(257 + at)).pow(256).bit_length() - 8 * 256))

// Some neighboring leaves. Up to `task_leaves` are multiplied on one core.
type Branch { words: [u64], bounds: [Int], task_leaves: Int }

// Writes the branch's product to `total`, and returns how many limbs it has. Its halves are written
// to the same place in `spare`, with `total` as their own spare, so a tree needs only those two.
// allow(may-not-terminate): each call has fewer leaves.
fn Branch.multiply(
  self,
  edit total: [u64],
  edit spare: [u64],
  edit space: Space,
  edit multiplier: Multiplier,
) -> Int {
  count = @bounds.size - 1
  if count == 1 {
    return multiply_leaf(edit total[..leaf_limbs], @words[@bounds[0]..@bounds[1]])
  }

  // The low half has the power of 2 that's nearest to half of the leaves.
  low_count = 1 << (u64(2 * count / 3).bit_width() - 1)
  (low, high) = (
    Branch { ..self, bounds: @bounds[..=low_count] },
    Branch { ..self, bounds: @bounds[low_count..] },
  )
  middle = leaf_limbs * low_count
  (low_size, high_size) = if count <= @task_leaves {
    (
      low.multiply(edit spare[..middle], edit total[..middle], edit space, edit multiplier),
      high.multiply(edit spare[middle..], edit total[middle..], edit space, edit multiplier),
    )
  } else {
    share = Int(i128(space.size) * low_count / count)
    multiply_both(
      low,
      edit spare[..middle],
      edit total[..middle],
      edit space[..share],
      high,
      edit spare[middle..],
      edit total[middle..],
      edit space[share..],
    )
  }

  multiply.into(
    edit total,
    spare[..low_size],
    spare[middle..middle + high_size],
    edit space,
    edit multiplier,
  )
  limbs.trimmed_size(total[..low_size + high_size])
}

fn multiply_both(
  low: Branch,
  edit low_total: [u64],
  edit low_spare: [u64],
  edit low_space: Space,
  high: Branch,
  edit high_total: [u64],
  edit high_spare: [u64],
  edit high_space: Space,
) -> (Int, Int) {
  parallel.both_complete(
    () => low.multiply_alone(edit low_total, edit low_spare, edit low_space),
    () => high.multiply_alone(edit high_total, edit high_spare, edit high_space),
  )
}

fn Branch.multiply_alone(self, edit total: [u64], edit spare: [u64], edit space: Space) -> Int {
  var multiplier = Multiplier.new()
  @multiply(edit total, edit spare, edit space, edit multiplier)
}

// The leaf has to have room for the product. Returns how many limbs that has.
simd fn multiply_leaf(edit leaf: [u64], words: [u64]) -> Int {
  leaf[0] = 1
  var size = 1
  for word in words {
    carry = limbs.scale(edit leaf[..size], word)
    if carry > 0 {
      leaf[size] = carry
      size += 1
    }
  }

  size
}
