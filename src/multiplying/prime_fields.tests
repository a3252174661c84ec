import ../primes/words

test "the moduli are primes with the roots and the reciprocals that are needed" {
  for at, prime in primes {
    expect words.is_prime(Int(prime)) and prime < 1 << 50
    root = root_of_unity(max_order_bits, prime)
    expect modular.pow(root, 1 << (max_order_bits - 1), prime) == prime - 1
    expect fields[at].reciprocal.mul_add(fields[at].prime, -1.0).abs() < 0.09 / F64(1 << 53)
  }
}

// Small seeds give the numbers that are nearest their limits.
fn near_limit(field: Field, limit: F64, seed: u64) -> Row {
  var row = [0.0; 8]
  for lane in 0..8 {
    row[lane] = (limit * field.prime).floor() - F64((seed *% u64(lane + 1)) % (1 << 48))
  }

  if seed % 2 == 0 { row } else { minus([0.0; 8], row) }
}

test "products are exact, and as small as promised" (a_seed: u64, b_seed: u64) {
  for field in fields {
    for (a_limit, b_limit) in [(2.0, 2.0), (7.99, 0.5)] {
      (a, b) = (near_limit(field, a_limit, a_seed), near_limit(field, b_limit, b_seed))
      (product, reduced, prime) = (field.times(a, b), field.reduced(a), exact(field.prime))
      for lane in 0..8 {
        expect (exact(a[lane]) * exact(b[lane]) - exact(product[lane])) % prime == 0
        expect product[lane].abs() <= (0.5 + 0.262 * a_limit * b_limit) * field.prime
        expect (exact(a[lane]) - exact(reduced[lane])) % prime == 0
        expect reduced[lane].abs() <= 0.501 * field.prime
      }
    }
  }
}

test "so are products with a constant" (a_seed: u64, b_seed: u64) {
  for field in fields {
    (a, by) = (near_limit(field, 7.99, a_seed), near_limit(field, 0.5, b_seed)[0])
    for lane, found in field.scaled(a, by) {
      expect (exact(a[lane]) * exact(by) - exact(found)) % exact(field.prime) == 0
      expect found.abs() <= (0.5 + 0.132 * 7.99) * field.prime
    }
  }
}

test "so are sums of eight products" (a_seed: u64, b_seed: u64) {
  for field in fields {
    (a, b) = (near_limit(field, 0.57, a_seed), near_limit(field, 0.5, b_seed))
    var dot = Dot.of(b, b)
    for _ in 1..8 { dot = dot.plus(a, b) }
    for lane, found in field.total(dot) {
      expected = (exact(b[lane]) + 7 * exact(a[lane])) * exact(b[lane])
      expect (expected - exact(found)) % exact(field.prime) == 0
      expect found.abs() <= 1.1 * field.prime
    }
  }
}

fn exact(x: F64) -> i128 {
  expect x == x.floor()
  x.to_int() else panic("it's in range")
}
