// Slow and obvious versions for the tests to compare with. They call nothing of the package's.

import big { Integer }

pub fn is_prime(n: Int) -> Bool {
  if n < 2 { return false }
  for divisor in 2..=n.isqrt() {
    if n % divisor == 0 { return false }
  }

  true
}

pub fn primes_between(after: Int, last: Int) -> List<Int> {
  List.filled_by(last - after, i => after + 1 + i).filter(is_prime)
}

pub fn prime_factors(n: Int) -> List<Int> {
  var primes = List<Int>(), rest = n, divisor = 2
  while divisor * divisor <= rest {
    if rest % divisor == 0 {
      primes.push(divisor)
      rest /= divisor
    } else {
      divisor += 1
    }
  }

  if rest > 1 { primes.push(rest) }
  primes
}

// A fraction in lowest terms, whose denominator is positive.
pub data Value { numerator: Integer, denominator: Integer }

fn reduced(numerator: Integer, denominator: Integer) -> Value {
  common = Integer.from_sign_and_magnitude(
    denominator.negative,
    numerator.magnitude.gcd(denominator.magnitude),
  )
  Value {
    numerator: divided(numerator, common).quotient,
    denominator: divided(denominator, common).quotient,
  }
}

fn divided(a: Integer, b: Integer) -> big.Division { a.div_rem_floor(b) else panic("b is 0") }

pub fn integer(n: Int) -> Value {
  Value { numerator: Integer.from_int(n), denominator: Integer.from_int(1) }
}

// Multiplies the numbers above `after`, up to and including `last`.
pub fn range_product(after: Int, last: Int) -> Value {
  var product = Integer.from_int(1)
  for n in after..last { product = product.mul_int(n + 1) }
  Value { numerator: product, denominator: Integer.from_int(1) }
}

pub fn factorial(n: Int) -> Value { range_product(0, n) }

pub fn Value.times(self, other: Value) -> Value {
  reduced(@numerator.mul(other.numerator), @denominator.mul(other.denominator))
}

pub fn Value.over(self, other: Value) -> Value {
  reduced(@numerator.mul(other.denominator), @denominator.mul(other.numerator))
}

pub fn Value.pow(self, power: Int) -> Value {
  var value = integer(1)
  for _ in 0..power.abs() {
    value = if power > 0 { value.times(self) } else { value.over(self) }
  }

  value
}

pub fn Value.exponent_of(self, prime: Int) -> Int {
  times_divided(@numerator, prime) - times_divided(@denominator, prime)
}

pub fn times_divided(n: Integer, divisor: Int) -> Int {
  var count = 0, rest = n
  loop {
    division = divided(rest, Integer.from_int(divisor))
    if not division.remainder.is_zero() { return count }
    (count, rest) = (count + 1, division.quotient)
  }
}

pub fn Value.is_whole(self) -> Bool { @denominator == Integer.from_int(1) }

pub fn remainder(n: Integer, modulus: Int) -> Int {
  divided(n, Integer.from_int(modulus)).remainder.to_int() else panic("it's below the modulus")
}

// Returns the least prime that the denominator shares with the modulus.
pub fn Value.shared_prime(self, modulus: Int) -> Int? {
  common = remainder(@denominator, modulus).gcd(modulus)
  for divisor in 2..=common.isqrt() {
    if common % divisor == 0 { return divisor }
  }

  if common > 1 { common } else { none }
}

pub fn Value.has_residue(self, residue: Int, modulus: Int) -> Bool {
  0 <= residue < modulus and remainder(@denominator.mul_int(residue).sub(@numerator), modulus) == 0
}

// Returns the bits of the numerator or of the denominator, whichever has more.
pub fn Value.bits(self) -> Int {
  max(@numerator.magnitude.bit_length(), @denominator.magnitude.bit_length())
}

// Counts the digits that a number is written with.
pub fn digits(n: Integer) -> Int { "{n}".bytes.count(byte => byte.is_digit()) }

// Returns the digits of the numerator or of the denominator, whichever has more.
pub fn Value.digits(self) -> Int { max(digits(@numerator), digits(@denominator)) }

pub fn Value.plus(self, other: Value) -> Value {
  reduced(
    @numerator.mul(other.denominator).add(other.numerator.mul(@denominator)),
    @denominator.mul(other.denominator),
  )
}
