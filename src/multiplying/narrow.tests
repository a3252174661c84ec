import big { Integer, Nat }

test "digits have the value of their limbs, and turn back into them" (limbs: List<u64>) {
  all = of_limbs(limbs)
  var value = Nat.zero()
  for digit in reverse all {
    expect digit <= digit_mask
    value = value.shl(digit_bits).add(Nat.from_u64(digit))
  }

  expect value == Nat.from_limbs(copy limbs)
  expect to_limbs(all, limbs.size) == limbs
}

test "the largest item is carried" {
  (p, q) = (prime_fields.primes[0], prime_fields.primes[1])
  (first, second, third) = (p - 1, q - 1, (u64(1) << 44) + (u64(1) << 40))
  upper = Nat.from_u64(third).mul(Nat.from_u64(q)).add(Nat.from_u64(second))
  item = upper.mul(Nat.from_u64(p)).add(Nat.from_u64(first))
  expect item.bit_length() > 2 * digit_bits + prime_fields.max_order_bits

  var carry: Carried = 0, found = Nat.zero(), expected = Nat.zero()
  for at in 0..4 {
    digit = next_digit(edit carry, first, second, third)
    found = found.add(Nat.from_u64(digit).shl(digit_bits * at))
    expected = expected.add(item.shl(digit_bits * at))
  }

  expect found.add(Integer.from_i128(carry).magnitude.shl(digit_bits * 4)) == expected
}
