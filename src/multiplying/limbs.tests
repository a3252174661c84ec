type Limbs = List<u64> where it.size <= 12

test "products are big's" (a: Limbs, b: Limbs, is_all_ones: Bool) {
  (x, y) = (a.map(limb => if is_all_ones { u64.max_value() } else { limb }), b.map(limb => ~limb))
  var product = List.filled(x.size + y.size, u64.max_value())
  multiply(edit product, x, y)
  expect trimmed(product) == Nat.from_limbs(x).mul(Nat.from_limbs(y))
}
