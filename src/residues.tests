import ./words

test "the moduli are primes with the roots that are needed" {
  expect primes.all(prime => words.is_prime(Int(prime)) and prime < 1 << 48)
  var root = root_of_unity(max_order_bits)
  for _ in 1..max_order_bits { root = reduced(times(root, root)) }
  expect root == [-1.0; 4]
}

// These are the largest operands that the transform gives `times`: two transformed values, and a
// sum of four with a root.
test "products are exact, and as small as promised" (a_seed: u64, b_seed: u64, is_negative: Bool) {
  for (a_limit, b_limit) in [(2.0, 2.0), (8.0, 0.52)] {
    // Small seeds give the operands that are nearest their limits.
    sign = if is_negative { -1.0 } else { 1.0 }
    a = for_each_prime(p => (a_limit * F64(p)).floor() - F64(a_seed % (1 << 49)))
    b = for_each_prime(p => sign * ((b_limit * F64(p)).floor() - F64(b_seed % (1 << 47))))
    product = times(a, b)
    for lane in 0..4 {
      expect (exact(a[lane]) * exact(b[lane]) - exact(product[lane])) % primes[lane] == 0
      expect product[lane].abs() <= (0.5 + a_limit * b_limit / 16.0) * moduli[lane]
      expect (exact(a[lane]) - exact(reduced(a)[lane])) % primes[lane] == 0
      expect reduced(a)[lane].abs() <= 0.501 * moduli[lane]
    }
  }
}

fn exact(x: F64) -> i128 {
  expect x == x.floor()
  x.to_int() else panic("it's in range")
}
