import ../../tests/plain

fn is_factored(n: Int) -> Bool {
  var product = 1
  for prime in prime_factors(n) {
    if not is_prime(prime) { return false }
    product *= prime
  }

  product == n
}

test "small numbers" {
  for n in -3..20_000 { expect is_prime(n) == plain.is_prime(n) }
  for n in 1..20_000 { expect is_factored(n) }
}

test "numbers on both sides of the change of bases" {
  for n in (1 << 32) - 100..(1 << 32) + 100 { expect is_prime(n) == plain.is_prime(n) }
}

test is_prime {
  2_305_843_009_213_693_951 => true  // This is 2^61 - 1.
  9_223_372_036_854_775_783 => true  // This is the largest that an Int holds.
  9_223_372_036_854_775_807 => false
  // Each of these passes the test for the first few prime bases.
  3_215_031_751             => false
  4_759_123_141             => false
  341_550_071_728_321       => false
  3_825_123_056_546_413_051 => false
}

test "the hardest numbers to split have only large primes" {
  expect prime_factors(3_037_000_453 * 3_037_000_493).sorted() == [3_037_000_453, 3_037_000_493]
  expect prime_factors(3_037_000_493 * 3_037_000_493) == [3_037_000_493, 3_037_000_493]
  expect prime_factors(2_097_143.pow(3)) == [2_097_143, 2_097_143, 2_097_143]
}

test "any number is the product of its factors" (n: Int) {
  if n >= 1 { expect is_factored(n) }
}

test "each prime comes once, with its exponent" (large: Int, small: u16) {
  for n in [large, small] {
    if n < 1 { continue }
    var found = List<Int>()
    each_prime_power(n, (prime, count) => {
      expect not found.has(prime)
      found.grow_by(count, prime)
    })

    expect found == prime_factors(n).sorted()
  }
}
