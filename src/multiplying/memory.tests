test "zeros have the count that was asked for, on both sides of the size that's returned" {
  for count in [0, 1, (4 << 17) - 1, 4 << 17, (32 << 17) + 1] {
    limbs = new_limbs(count)
    expect limbs.size == count
    expect limbs.all(limb => limb == 0)
    expect capacity_for(count, 8) >= count
  }
}
