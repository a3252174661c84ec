import random

test "the rounding bound allows for every step of the longest transform" {
  // Three splits in two are within the lanes, and an odd one that's left over comes first.
  splits = (max_limbs / 2).trailing_zeros() - 3
  (in_two, in_four) = (3 + splits % 2, splits / 2)
  units = 3.0 * (3.8 * F64(in_two) + 4.8 * F64(in_four)) + 15.0

  // These norms would allow an error of a half.
  norm = F64(1 << 52) / units
  expect not is_exact(norm, norm)
}

type Digits = all_high | all_low | alternating | any_signs

// Each digit is as large as it can be if two such numbers are to be accepted.
fn extreme_number(edit rng: random.Rng, size: Int, pattern: Digits) -> List<u64> {
  var digit = (1 << 15) - 1
  while not is_exact(F64(4 * size * digit * digit), F64(4 * size * digit * digit)) { digit -= 1 }

  var carry = 0
  List.filled_by(size, at => {
    var limb: u64 = 0
    for k in 0..4 {
      is_negative = match pattern {
        :all_high => false
        :all_low => true
        :alternating => k % 2 == 0
        :any_signs => rng.below(2) == 0
      }

      total = carry + if is_negative and (at, k) != (size - 1, 3) { -digit } else { digit }
      (limb, carry) = (limb | (u64(total & 0xffff) << (16 * k)), total >> 16)
    }

    limb
  })
}

test "the largest digits that are accepted leave every item far from being rounded wrongly" {
  var rng = random.new(1), multiplier = Multiplier.new()
  pattern = each(Digits.all)
  for limbs in [min_limbs, 1024, max_limbs / 2, max_limbs] {
    (a, b) =
      (extreme_number(edit rng, limbs / 2, pattern), extreme_number(edit rng, limbs / 2, pattern))
    multiplier.prepare(a, limbs)
    expect multiplier.multiply(b)

    var worst = 0.0
    for values in multiplier.values[..multiplier.size] {
      for scaled in values.re[..] + values.im {
        item = scaled / F64(limbs / 2)
        expect item.abs() < F64(bias)
        worst = max(worst, (item - item.round()).abs())
      }
    }

    expect worst <= 0.05
  }
}
