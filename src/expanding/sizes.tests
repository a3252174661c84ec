import ../primes/exponents

type End = Int where 0 <= it <= 500

fn packed_run(after: Int, last: Int, power: Int) -> Packed {
  packed.numerator_of(exponents.list([Run { after, last, power }]))
}

test "Stirling's estimate is within its error of the sum of logarithms" (
  after: Int,
  size: End,
  power: i8,
) {
  if after < 1 or after > Int.max_value() - size or size == 0 or power == 0 { return }
  logarithm = of_runs([Run { after, last: after + size, power }])
  exact = F64(power) * List.filled_by(size, at => F64(after + 1 + at).log2()).sum()
  expect (logarithm.estimate - exact).abs() <= logarithm.error
}

test "a number fits its own bit length, and not one less" (n: End, power: u8, factor: u64) {
  number = packed_run(1, n + 2, Int(power) % 5 + 1)
  other = Nat.from_u64(factor | 1).pow(3)
  bits = number.expand().mul(other).bit_length()
  expect product_fits(number, other, :bits(bits))
  expect not product_fits(number, other, :bits(bits - 1))
}

test "products that are just beside a power of 2 need more precision" {
  number = packed_run(2, 3, 500)
  division = Nat.from_u64(1).shl(3000).div_rem(number.expand()) else panic("it isn't 0")
  expect product_fits(number, division.quotient, :bits(3000))
  expect not product_fits(number, division.quotient.add(Nat.from_u64(1)), :bits(3000))
}

test "a number far too large to expand is measured to the bit" {
  // 10^18 * log2(3) is 1,584,962,500,721,156,181.45.
  number = packed_run(2, 3, 1_000_000_000_000_000_000)
  expect product_fits(number, Nat.from_u64(1), :bits(1_584_962_500_721_156_182))
  expect not product_fits(number, Nat.from_u64(1), :bits(1_584_962_500_721_156_181))
}

test "a number fits its own count of digits, and not one less" (n: End, power: u8, factor: u64) {
  number = packed_run(1, n + 2, Int(power) % 5 + 1)
  other = Nat.from_u64(factor | 1).pow(3)
  digits = number.expand().mul(other).decimal().size
  expect fits_exactly(number, other, :digits(digits))
  expect not fits_exactly(number, other, :digits(digits - 1))
}

test "products that are just beside a power of 10 need more precision" {
  number = packed_run(2, 3, 500)
  division = Nat.from_u64(10).pow(1000).div_rem(number.expand()) else panic("it isn't 0")
  expect fits_exactly(number, division.quotient, :digits(1000))
  expect not fits_exactly(number, division.quotient.add(Nat.from_u64(1)), :digits(1000))
}

test "a number far too large to expand is measured to the digit" {
  // 10^18 * log10(3) is 477,121,254,719,662,437.30.
  number = packed_run(2, 3, 1_000_000_000_000_000_000)
  expect fits_exactly(number, Nat.from_u64(1), :digits(477_121_254_719_662_438))
  expect not fits_exactly(number, Nat.from_u64(1), :digits(477_121_254_719_662_437))
}

test "so is a power of 10, even if some of it is in the factor" (in_factor: End) {
  n = 1_000_000_000_000_000_000
  (number, factor) = (packed_run(9, 10, n - in_factor), Nat.from_u64(10).pow(in_factor))
  expect fits_exactly(number, factor, :digits(n + 1))
  expect not fits_exactly(number, factor, :digits(n))
}
