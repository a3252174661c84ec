// Slow and obvious versions for the tests to compare with. They call nothing of the package's.

pub fn is_prime(n: Int) -> Bool {
  if n < 2 { return false }
  for divisor in 2..=n.isqrt() {
    if n % divisor == 0 { return false }
  }

  true
}

pub fn primes_between(after: Int, last: Int) -> List<Int> {
  List.filled_by(last - after, i => after + 1 + i).filter(is_prime)
}
