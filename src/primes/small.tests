import random
import ../../tests/extremes
import ../../tests/plain

test "every quotient is exact" {
  for row in 1..row_count {
    for lane in 0..32 {
      // A quotient can only go wrong just before it changes.
      prime = Int(primes[32 * row + lane])
      for multiple in prime..number_limit + prime by prime {
        for n in [multiple - prime, min(multiple, number_limit) - 1] {
          expect quotients(n, divisors[row])[lane] == runs.exponent_in_factorial(n, prime)
        }
      }
    }
  }
}

test "a word holds the primes that it's given" {
  expect primes[primes.size - 1] >= number_limit
  expect u64(primes[64 * banks_of_six - 1]).checked_pow(6) is not none
  expect u64(primes[primes.size - 1]).checked_pow(5) is not none
}

type Number = Int where 0 <= it < number_limit

test "binomials are those of direct multiplication" (n: Number, k: u8, modulus: u32) {
  if k > n { return }
  product = [Span { after: n - k, last: n, power: 1 }, Span { after: 0, last: k, power: -1 }]
  value = plain.range_product(n - k, n).over(plain.factorial(k)).numerator
  expect expand(product, Int.max_value()) == value.magnitude
  expect expand(product, value.magnitude.bit_length() - 1) is none
  for m in [Int(modulus) + 1, 2, (1 << 48) - 1 - Int(modulus), 1 << 48, Int.max_value()] {
    expect remainder(product, u64(m)) == u64(plain.remainder(value, m))
  }
}

test "so are their reciprocals, if they have a residue" (n: Number, k: u8, modulus: u32) {
  if k > n { return }
  product = [Span { after: n - k, last: n, power: -1 }, Span { after: 0, last: k, power: 1 }]
  value = plain.factorial(k).over(plain.range_product(n - k, n))
  for m in [Int(modulus) + 1, 2, (1 << 48) - 1 - Int(modulus), 1 << 48, Int.max_value()] {
    if residue(product, u64(m)) is some(found) {
      expect value.has_residue(Int(found), m)
    } else {
      expect value.shared_prime(m) is not none
    }
  }
}

test "the largest exponents that count as small" {
  for power in [2520, 2521] {
    product = [Span { after: 2047, last: 2048, power }]
    expected = if power == 2520 { some(modular.pow(2048, power, 1_000_003)) } else { none }
    expect remainder(product, 1_000_003) == expected
  }

  expect is_whole([Span { after: 0, last: number_limit, power: 1 }]) is none
  expect is_whole([Span { after: 1, last: 2, power: -1 }]) == false
}

test "fractions are those of direct division" (n: Number, k: u8, m: u8) {
  if k > n { return }
  product = [Span { after: n - k, last: n, power: -1 }, Span { after: 0, last: m, power: 1 }]
  value = plain.factorial(m).over(plain.range_product(n - k, n))
  (above, below) = (value.numerator.magnitude, value.denominator.magnitude)
  expect expand_fraction(product, Int.max_value()) == (above, below)
  expect expand_fraction(product, max(above.bit_length(), below.bit_length()) - 1) is none
}

// The largest word that `float_words` can make, and the largest remainder.
const largest_factor = F64(max(Int(primes[primes.size - 1]).pow(4), Int(float_modulus_limit)))

test "rounding can't take a remainder in floats beyond 0.6 times its modulus" {
  // The product, the reciprocal and the quotient are each rounded once, by up to 2^-53.
  expect 0.5 + 3.0 * 0.6 * largest_factor / F64(1 << 53) < 0.6
}

test "nor does it, from the largest remainders and words" (seed: u64, near: u16, bits: u8) {
  var rng = random.new(seed)
  modulus = max(2, (Int(float_modulus_limit) >> (bits % 48)) - 1 - near)
  field = Field { prime: F64(modulus), reciprocal: 1.0 / F64(modulus) }
  most = modulus * 3 / 5
  var a = [0.0; 8], b = [0.0; 8], expected = [0.0; 8]
  for lane in 0..8 {
    x = (most - rng.below(most / 1000 + 1)) * (1 - 2 * rng.below(2))
    y = largest_factor.to_int_clamped(0, 1 << 53) - rng.below(1 << 30)
    (a[lane], b[lane]) = (F64(x), F64(y))
    expected[lane] = F64(Int(i128(x) * y % modulus).floor_mod(modulus))
  }

  found = field.times(a, b)
  expect extremes.are_within([found], field, 0.6)
  expect field.least(found) == expected
}

test "remainders of the largest small primes, modulo the largest numbers for floats" (
  near: u16,
  power: u8,
) {
  (after, last) = (number_limit - 600, number_limit - 1)
  product = [Span { after, last, power: 1 + Int(power) % 40 }]
  for modulus in [float_modulus_limit - 1 - near, float_modulus_limit + near] {
    var expected: i128 = 1
    for _ in 0..product[0].power {
      for n in after + 1..=last { expected = expected * n % modulus }
    }

    expect remainder(product, modulus) == u64(expected)
  }
}
