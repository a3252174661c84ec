import ../tests/plain

test "every quotient is exact" {
  for row in 1..row_count {
    for lane in 0..32 {
      // A quotient can only go wrong just before it changes.
      prime = Int(primes[32 * row + lane])
      for multiple in prime..number_limit + prime by prime {
        for n in [multiple - prime, min(multiple, number_limit) - 1] {
          expect quotients(n, divisors[row])[lane] == runs.exponent_in_factorial(n, prime)
        }
      }
    }
  }
}

test "a word holds the primes that it's given" {
  expect primes[primes.size - 1] >= number_limit
  expect u64(primes[64 * banks_of_six - 1]).checked_pow(6) is not none
  expect u64(primes[primes.size - 1]).checked_pow(5) is not none
}

type Number = Int where 0 <= it < number_limit

test "binomials are those of direct multiplication" (n: Number, k: u8, modulus: u32) {
  if k > n { return }
  product = [Span { after: n - k, last: n, power: 1 }, Span { after: 0, last: k, power: -1 }]
  value = plain.range_product(n - k, n).over(plain.factorial(k)).numerator
  expect expand(product, Int.max_value()) == value.magnitude
  expect expand(product, value.magnitude.bit_length() - 1) is none
  for m in [Int(modulus) + 1, 2, (1 << 48) - 1 - Int(modulus), 1 << 48, Int.max_value()] {
    expect remainder(product, u64(m)) == u64(plain.remainder(value, m))
  }
}

test "the largest exponents that count as small" {
  for power in [2520, 2521] {
    product = [Span { after: 2047, last: 2048, power }]
    expected = if power == 2520 { some(modular.pow(2048, power, 1_000_003)) } else { none }
    expect remainder(product, 1_000_003) == expected
  }

  expect is_whole([Span { after: 0, last: number_limit, power: 1 }]) is none
  expect is_whole([Span { after: 1, last: 2, power: -1 }]) == false
}

test "fractions are those of direct division" (n: Number, k: u8, m: u8) {
  if k > n { return }
  product = [Span { after: n - k, last: n, power: -1 }, Span { after: 0, last: m, power: 1 }]
  value = plain.factorial(m).over(plain.range_product(n - k, n))
  (above, below) = (value.numerator.magnitude, value.denominator.magnitude)
  expect expand_fraction(product, Int.max_value()) == (above, below)
  expect expand_fraction(product, max(above.bit_length(), below.bit_length()) - 1) is none
}
