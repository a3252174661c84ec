import big { Nat }
import ../../tests/plain

test "the bands cover every number, in order" {
  expect last_in_band(band_count - 1) == Int.max_value()
  for band in 0..band_count - 1 {
    last = last_in_band(band)
    expect band_of(last) == band and band_of(last + 1) == band + 1
  }
}

test "a window's primes multiply back to its numbers, with or without the table of divisors" {
  for (after, size) in [(5000, 1), (10.pow(18), 3), (10.pow(7), 300), (10.pow(18), 300)] {
    var product = Nat.from_u64(1)
    for power in factor([Run { after, last: after + size, power: 1 }]).between(0, after + size) {
      expect words.is_prime(power.prime)
      product = product.mul(Nat.from_u64(u64(power.prime)).pow(Int(power.exponent)))
    }

    expect product == plain.range_product(after, after + size).numerator.magnitude
  }
}
