test "a tree gives what multiplying in turn does, even when every step carries" {
  for size in [0, 1, leaf_limbs, leaf_limbs + 1, 100, 1025, 31 * least_task_leaves + 100] {
    words = List.filled_by(size, at => u64.max_value() - u64(at))
    expect without_space(words) == in_turn(words).limbs
  }
}

test "words may have any size" (seeds: List<u64>) {
  words = seeds.repeat(8).map(seed => (seed >> (seed % 64)) | 1)
  expect without_space(words) == in_turn(words).limbs
}

fn in_turn(words: [u64]) -> Nat {
  var total = Nat.from_u64(1)
  for word in words { total = total.mul(Nat.from_u64(word)) }
  total
}

fn without_space(words: [u64]) -> List<u64> {
  var space = multiply.new_space(0)
  Tree.new(words).product(edit space)
}
