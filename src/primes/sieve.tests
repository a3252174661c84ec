import ../../tests/plain
import ./words

test "every small limit" {
  for last in 0..400 { expect primes_up_to(last) == plain.primes_between(0, last) }
}

test "a range may start and end anywhere" (after: u32, size: u8) {
  last = Int(after) + size
  expect primes_between(after, last, primes_up_to(last.isqrt()))
    == plain.primes_between(after, last)
}

test "the published count of primes, over several segments" {
  primes = primes_up_to(2_000_000)
  expect primes.size == 148_933 and primes.sum() == 142_913_828_922
}

test "a range that's long enough for large primes to take turns" {
  (after, last) = (1_000_000_000, 1_001_000_000)
  primes = primes_between(after, last, primes_up_to(last.isqrt()))
  expect primes.size == 48_155 and primes.all(prime => words.is_prime(prime))
}
