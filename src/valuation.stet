// What the package's claims mean by a prime, and by its exponent. None of this runs in a program.

pub spec fn is_prime(n: Int) -> Bool {
  opaque

  claim if result { n >= 2 }

  n >= 2 and every divisor in 2..n { n % divisor != 0 }
}

// The primes above `after`, up to and including `last`, in rising order.
pub spec fn primes_in(after: Int, last: Int) -> [Int] {
  decreases max(last - after, 0)
  claim every prime in result { after < prime <= last and is_prime(prime) }
  claim every n in after + 1..=last {
    if is_prime(n) { result.has(n) }
  }

  claim every j in 0..result.size {
    every i in 0..j { result[i] < result[j] }
  }

  if last <= after { return [] }
  if is_prime(last) { primes_in(after, last - 1) + [last] } else { primes_in(after, last - 1) }
}

pub spec fn product_of(numbers: [Int]) -> Int {
  last = numbers.last() else return 1
  product_of(numbers[..numbers.size - 1]) * last
}

pub spec fn product_of_words(words: [u64]) -> Int {
  claim result >= 0

  last = words.last() else return 1
  product_of_words(words[..words.size - 1]) * last
}

// The build checks its tables with these two.
pub fn passes_trial_division(n: Int) -> Bool {
  claim result == is_prime(n)

  for divisor in 2..n {
    if n % divisor == 0 { return false }
  }

  n >= 2
}

pub fn primes_by_trial_division(last: Size) -> List<Int> {
  claim result == primes_in(0, last)

  var primes = List<Int>()
  for n in 1..last + 1 {
    if passes_trial_division(n) { primes.push(n) }
  }

  primes
}

// How many times a prime divides n.
pub spec fn factors_in(n: Int, prime: Int) -> Int {
  decreases max(n, 0)
  claim result >= 0

  if n >= 1 and prime >= 2 and n % prime == 0 { 1 + factors_in(n / prime, prime) } else { 0 }
}

// How many times a prime divides 1, 2, … and n, all told.
pub spec fn factors_up_to(n: Int, prime: Int) -> Int {
  claim result >= 0
  claim if n <= 1 or prime < 2 { result == 0 }

  if n <= 0 { 0 } else { factors_up_to(n - 1, prime) + factors_in(n, prime) }
}

// Taking one factor out of each multiple of the prime leaves the numbers up to n / prime.
pub proof fn first_factors_are_counted(n: Int, prime: Int) {
  require n >= 0, prime >= 2
  claim factors_up_to(n, prime) == n / prime + factors_up_to(n / prime, prime)

  if n == 0 { return }
  first_factors_are_counted(n - 1, prime)
}

pub proof fn later_factorials_have_more(low: Int, high: Int, prime: Int) {
  require low <= high
  decreases high - low
  claim factors_up_to(low, prime) <= factors_up_to(high, prime)

  if low < high { later_factorials_have_more(low, high - 1, prime) }
}

// The product of any k consecutive numbers has at least the primes of k!.
pub proof fn binomials_are_whole(after: Int, k: Int, prime: Int) {
  require after >= 0, k >= 0
  decreases after + k
  claim factors_up_to(after, prime) + factors_up_to(k, prime) <= factors_up_to(after + k, prime)

  if k == 0 or prime < 2 { return }
  first_factors_are_counted(after, prime)
  first_factors_are_counted(k, prime)
  first_factors_are_counted(after + k, prime)
  binomials_are_whole(after / prime, k / prime, prime)
}

// n! has at least the primes of `count` factorials of a part, and of the factorial of what's left.
pub proof fn equal_parts_are_whole(n: Int, part: Int, count: Int, prime: Int) {
  require part >= 0, count >= 0, count * part <= n
  decreases count
  claim count * factors_up_to(part, prime) + factors_up_to(n - count * part, prime)
    <= factors_up_to(n, prime)

  if count == 0 { return }
  equal_parts_are_whole(n, part, count - 1, prime)
  binomials_are_whole(n - count * part, part, prime)
}

// Above the square root of n, no number up to n has a prime twice.
pub proof fn large_prime_has_quotient(n: Int, prime: Int) {
  require prime >= 2, 0 <= n < prime * prime
  claim factors_up_to(n, prime) == n / prime
}

// A prime divides k consecutive numbers at most k times, plus once for each of their bits.
pub proof fn run_has_few_factors(after: Int, last: Int, prime: Int, bits: Int) {
  require 0 <= after <= last, bits >= 0, last < 1 << bits
  decreases bits
  claim factors_up_to(last, prime) - factors_up_to(after, prime) <= last - after + bits

  if last == 0 or prime < 2 { return }
  first_factors_are_counted(after, prime)
  run_has_few_factors(after / prime, last / prime, prime, bits - 1)
}

pub proof fn number_has_few_factors(n: Int, prime: Int, most: Int) {
  require most >= 0, n < 2 << most
  decreases most
  claim factors_in(n, prime) <= most

  if n < 1 or prime < 2 or n % prime != 0 { return }
  number_has_few_factors(n / prime, prime, most - 1)
}

pub proof fn prime_is_its_only_factor(n: Int, prime: Int) {
  require is_prime(n), prime >= 2
  claim factors_in(n, prime) == if n == prime { 1 } else { 0 }
}

pub proof fn primes_join(after: Int, middle: Int, last: Int) {
  require after <= middle <= last
  decreases last - middle
  claim primes_in(after, middle) + primes_in(middle, last) == primes_in(after, last)

  if middle < last { primes_join(after, middle, last - 1) }
}

pub spec fn least_divisor(n: Int, from: Int) -> Int {
  require 2 <= from <= n
  decreases n - from
  claim from <= result <= n and n % result == 0
  claim every divisor in from..result { n % divisor != 0 }

  if n % from == 0 { from } else { least_divisor(n, from + 1) }
}

pub proof fn composite_has_small_prime(n: Int) {
  require n >= 2, not is_prime(n)

  spec prime = least_divisor(n, 2)
  claim is_prime(prime) and prime * prime <= n and n % prime == 0

  multiple_is_divided(prime, n / prime, n)
}

// The rest shows that those counts are the exponents of the real products.

pub spec fn factorial(n: Int) -> Int {
  claim result >= 1

  if n <= 0 { 1 } else { factorial(n - 1) * n }
}

pub proof fn factors_in_factorial(n: Int, prime: Int) {
  require is_prime(prime)
  claim factors_in(factorial(n), prime) == factors_up_to(n, prime)

  if n <= 0 { return }
  factors_in_factorial(n - 1, prime)
  factors_in_product(factorial(n - 1), n, prime)
}

// Division leaves nothing over exactly when no prime's exponent would be negative.
pub proof fn exponents_decide_division(dividend: Int, divisor: Int) {
  require dividend >= 1, divisor >= 1
  decreases divisor
  claim (dividend % divisor == 0) == has_factors_of(dividend, divisor)

  if divisor == 1 { return }
  if dividend % divisor == 0 {
    prove every prime in 2..=divisor {
      if is_prime(prime) { factors_in(divisor, prime) <= factors_in(dividend, prime) }
    } by {
      factors_in_product(dividend / divisor, divisor, prime)
    }
  } else if has_factors_of(dividend, divisor) {
    if not is_prime(divisor) { composite_has_small_prime(divisor) }
    first = if is_prime(divisor) { divisor } else { least_divisor(divisor, 2) }
    prove dividend % first == 0
    (above, below) = (dividend / first, divisor / first)
    prove every prime in 2..=below {
      if is_prime(prime) { factors_in(below, prime) <= factors_in(above, prime) }
    } by {
      factors_in_product(above, first, prime)
      factors_in_product(below, first, prime)
    }

    exponents_decide_division(above, below)
  }
}

pub spec fn has_factors_of(dividend: Int, divisor: Int) -> Bool {
  every prime in 2..=divisor {
    if is_prime(prime) { factors_in(divisor, prime) <= factors_in(dividend, prime) }
  }
}

pub proof fn factors_in_power(a: Int, n: Int, prime: Int) {
  require a >= 1, n >= 0, is_prime(prime)
  claim factors_in(a.power(n), prime) == n * factors_in(a, prime)

  if n == 0 { return }
  factors_in_power(a, n - 1, prime)
  factors_in_product(a, a.power(n - 1), prime)
}

pub proof fn factors_in_product(a: Int, b: Int, prime: Int) {
  require a >= 1, b >= 1, is_prime(prime)
  decreases a + b
  claim factors_in(a * b, prime) == factors_in(a, prime) + factors_in(b, prime)

  if a % prime == 0 {
    factors_in_product(a / prime, b, prime)
    multiple_is_divided(a / prime * b, prime, a * b)
  } else if b % prime == 0 {
    factors_in_product(a, b / prime, prime)
    multiple_is_divided(a * (b / prime), prime, a * b)
  } else if a * b % prime == 0 {
    euclids_lemma(a % prime, b, prime)
  }
}

pub proof fn euclids_lemma(a: Int, b: Int, prime: Int) {
  require 1 <= a < prime, b >= 1, is_prime(prime), a * b % prime == 0
  decreases a
  claim b % prime == 0

  if a == 1 { return }
  euclids_lemma(prime % a, b, prime)
}

pub proof fn multiple_is_divided(quotient: Int, divisor: Int, multiple: Int) {
  require divisor >= 1, multiple == quotient * divisor
  claim multiple % divisor == 0 and multiple / divisor == quotient
}

pub proof fn twos_are_taken_out(n: u64, prime: Int) {
  require n >= 1, is_prime(prime)

  spec twos = n.trailing_zeros()
  claim n >> twos >= 1
  claim factors_in(n, prime) == factors_in(n >> twos, prime) + if prime == 2 { twos } else { 0 }

  prove twos < 64 and n == (n >> twos) * (1 << twos)
  prove 2.power(twos) == 1 << twos
  factors_in_product(n >> twos, 1 << twos, prime)
  factors_in_power(2, twos, prime)
}
