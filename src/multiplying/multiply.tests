import random

// All ones gives the largest items and the longest carries, and sparse limbs give items of 0. A
// Fourier transform rounds the most when its signed digits are far from 0.
type Pattern = any_bits | all_ones | sparse | ones_and_zeros | extreme_digits

fn number(edit rng: random.Rng, size: Int, pattern: Pattern) -> Nat {
  Nat.from_limbs(List.filled_by(size, at => match pattern {
    :any_bits => (u64(rng.below(1 << 32)) << 32) | u64(rng.below(1 << 32))
    :extreme_digits => if rng.below(50) == 0 {
      0x8000_8000_8000_8000
    } else {
      0x7fff_7fff_7fff_7fff
    }
    :all_ones => u64.max_value()
    :sparse => if at == size - 1 or rng.below(20) == 0 { u64(1) << rng.below(64) } else { 0 }
    :ones_and_zeros => if at == size - 1 or rng.below(8) > 0 { u64.max_value() } else { 0 }
  }))
}

fn by_convolution(a: Nat, b: Nat) -> Nat {
  shape = Shape.holding(a.limbs.size + b.limbs.size)
  var total = memory.new_limbs(shape.limbs())
  var space = List.filled(a.limbs.size, [F64.nan(); 8])
  shape.multiply(edit total, a.limbs, b.limbs, edit space)
  limbs.trimmed(total)
}

type Limbs = Int where 1 <= it <= 600

test "every size of transform gives big's product" (
  seed: u64,
  a_size: Limbs,
  b_size: Limbs,
  a_pattern: Pattern,
  b_pattern: Pattern,
) {
  var rng = random.new(seed)
  (a, b) = (number(edit rng, a_size, a_pattern), number(edit rng, b_size, b_pattern))
  expected = a.mul(b)
  expect product(a, b) == expected
  expect by_convolution(a, b) == expected
  var space = new_space(0)
  expect limbs.trimmed(by_narrow_digits(edit space, a.limbs, b.limbs)) == expected

  // These slices are far shorter than those that would be chosen.
  long = number(edit rng, 12 * a_size, a_pattern)
  var total = long.low_limbs(12 * a_size + b_size)
  Shape.holding(b_size + 100)
    .scale_in_slices(edit total, 12 * a_size, b.limbs, 1 + rng.below(4), edit space)
  expect limbs.trimmed(total) == long.mul(b)
}

test "long products and squares, at the edges of a transform and of a piece" {
  var rng = random.new(1), space = new_space(1000)
  pattern = each(Pattern.all)
  for (a_size, b_size) in [
    (40, 40),
    (256, 256),
    (257, 256),
    (320, 320),
    (321, 320),
    (384, 384),
    (448, 448),
    (512, 512),
    (641, 640),
    (1280, 1280),
    (1281, 1280),
    (1536, 1536),
    (1792, 1792),
    (2048, 2048),
    (3500, 100),
    (200, 3000),
    (2600, 0),
  ] {
    (a, b) = (number(edit rng, a_size, pattern), number(edit rng, b_size, pattern))
    expect product(a, b) == a.mul(b) and by_convolution(a, b) == a.mul(b)
    expect limbs.trimmed(square(edit space, a.limbs)) == a.mul(a)
    expect limbs.trimmed(narrow_square(edit space, a.limbs)) == a.mul(a)
    expect limbs.trimmed(square_times(edit space, a.limbs, b.limbs, 3)) == a.mul(a).mul(b).shl(192)
  }
}

// All ones has a square that's known without multiplying.
test "a square whose columns are cut into pieces" {
  size = each(16_384, 18_000)
  var space = new_space(space_for(2 * size))
  one = Nat.from_u64(1)
  expected = one.shl(128 * size).add(one).checked_sub(one.shl(64 * size + 1))
  expect limbs.trimmed(square(edit space, List.filled(size, u64.max_value()))) == expected
  expect limbs.trimmed(narrow_square(edit space, List.filled(size, u64.max_value()))) == expected
}

test "a long square is multiplied where it lies" {
  var rng = random.new(4), space = new_space(0)
  (a, b) = (number(edit rng, 17_000, :any_bits), number(edit rng, 2800, :all_ones))
  expect slicing_for(2 * a.limbs.size, b.limbs.size) is not none
  expect limbs.trimmed(square_times(edit space, a.limbs, b.limbs, 5))
    == product(product(a, b), a).shl(320)
}

test "a product is written to room that's too short for its transform" {
  var rng = random.new(5), space = new_space(0), multiplier = Multiplier.new()
  (a, b) = (number(edit rng, 17_000, :any_bits), number(edit rng, 17_000, :all_ones))
  var total = List<u64>.filled(34_000, 1)
  expect total.size < room_for(total.size)
  into(edit total, a.limbs, b.limbs, edit space, edit multiplier)
  expect limbs.trimmed(total) == product(a, b)
}

test "the longest Fourier transform is used, unless its digits might make it inexact" {
  var rng = random.new(2)
  (pattern, size) =
    each((Pattern.any_bits, 16_383), (:extreme_digits, 7400), (:extreme_digits, 7600))
  (a, b) = (number(edit rng, size, pattern), number(edit rng, size, pattern))
  expect (by_fourier(a.limbs, b.limbs) is none) == (pattern == :extreme_digits and size > 7500)
  expect product(a, b) == by_convolution(a, b)
}

test "a long side that's shared among cores" {
  var rng = random.new(3)
  (a, b) = (number(edit rng, 40_000, :ones_and_zeros), number(edit rng, 50, :all_ones))
  expect product(a, b) == a.mul(b)
}

test "halving gives big's product" (seed: u64, a_size: u8, b_size: u8, pattern: Pattern) {
  var rng = random.new(seed)
  long = number(edit rng, Int(max(a_size, b_size)) + 2, pattern)
  short = number(edit rng, Int(min(a_size, b_size)) + 1, pattern)
  expect limbs.trimmed(by_halves(long.limbs, short.limbs, of_limbs)) == long.mul(short)
}
