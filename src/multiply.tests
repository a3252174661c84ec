import random

// All ones gives the largest items and the longest carries, and sparse limbs give items of 0.
type Pattern = any_bits | all_ones | sparse

fn number(edit rng: random.Rng, size: Int, pattern: Pattern) -> Nat {
  Nat.from_limbs(List.filled_by(size, at => match pattern {
    :any_bits => (u64(rng.below(1 << 32)) << 32) | u64(rng.below(1 << 32))
    :all_ones => u64.max_value()
    :sparse => if at == size - 1 or rng.below(20) == 0 { u64(1) << rng.below(64) } else { 0 }
  }))
}

type Limbs = Int where 1 <= it <= 100

test "every size of transform gives big's product" (
  seed: u64,
  a_size: Limbs,
  b_size: Limbs,
  a_pattern: Pattern,
  b_pattern: Pattern,
) {
  var rng = random.new(seed)
  (a, b) = (number(edit rng, a_size, a_pattern), number(edit rng, b_size, b_pattern))
  for bits in 3..=8 {
    if 1 << bits > digit_count(b.limbs) {
      expect product_in_slices(a.limbs, b.limbs, 1 << bits) == a.mul(b)
    }
  }
}

test "long products and squares, at the edges of a transform and of a piece" {
  var rng = random.new(1)
  pattern = each(Pattern.all)
  for (a_size, b_size) in [
    (200, 200),
    (320, 320),
    (600, 200),
    (640, 640),
    (321, 320),
    (641, 640),
    (1280, 1280),
    (200, 3000),
    (2600, 0),
  ] {
    (a, b) = (number(edit rng, a_size, pattern), number(edit rng, b_size, pattern))
    expect product(a, b) == a.mul(b)
    expect square(a) == a.mul(a)
  }
}

// No test could hold numbers that are long enough to give the largest item.
test "an item is recovered, from 0 up to the largest that a transform can make" {
  largest = Nat.from_u64(1).shl(160 + residues.max_order_bits - 1)
  for item in [Nat.zero(), Nat.from_u64(1), largest] {
    var values = List.filled(4, [0.0; 4])
    values[0] = residues.of(prime => {
      division = item.shl(2).div_rem(Nat.from_u64(prime)) else panic("a prime isn't 0")
      division.remainder.to_u64() else panic("it's below the prime")
    })

    expect trimmed(limbs_of(values, 3)) == item
  }
}
