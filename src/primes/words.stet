// Tests and factors numbers that fit in one machine word.

import big { is_congruent }
import ../valuation

// Arithmetic modulo an odd number, with no divisions. A value x is held as x * 2^64, modulo
// `modulus`, which is called its Montgomery form.
pub type Montgomery { pub readonly modulus: u64, inverse: u64, one: u64 }
  claim @modulus * @inverse % (1 << 64) == 1

pub fn Montgomery.new(odd: Int) -> Montgomery {
  require odd > 1, odd % 2 == 1
  claim result.modulus == odd

  modulus = u64(odd)
  Montgomery { modulus, inverse: inverse(modulus), one: u64(1).div_wide(0, modulus).1 }
}

// Returns the inverse of an odd number, modulo 2^64.
pub inline fn inverse(odd: u64) -> u64 {
  claim if odd % 2 == 1 { odd * result % (1 << 64) == 1 }

  // The first guess is right in its low 5 bits, and each step doubles those.
  var guess = (3 *% odd) ^ 2, error = 1 -% odd *% guess
  proof if odd % 2 == 1 { first_guess_is_close(odd) }
  for step in 0..4 {
    proof if odd % 2 == 1 { guess_improves(odd, guess, error, step) }
    (guess, error) = (guess *% (1 +% error), error *% error)
  }

  guess
}

fn Montgomery.form_of(self, n: u64) -> u64 { (n % @modulus).div_wide(0, @modulus).1 }

// Returns a * b / 2^64, modulo the modulus, which one of them has to be below.
pub inline fn Montgomery.times(self, a: u64, b: u64) -> u64 {
  claim if a < @modulus or b < @modulus {
    result < @modulus and is_congruent(result << 64, a * b, @modulus)
  }

  high = a.mul_high(b)
  correction = (a *% b *% @inverse).mul_high(@modulus)
  proof if a < @modulus or b < @modulus { low_words_cancel(a, b, @modulus, @inverse) }
  high -% correction +% if high < correction { @modulus } else { 0 }
}

fn Montgomery.pow(self, base: u64, exponent: u64) -> u64 {
  var power = @one, square = base, bits = exponent
  while bits > 0 {
    if bits & 1 == 1 { power = @times(power, square) }
    square = @times(square, square)
    bits >>= 1
  }

  power
}

// No composite number below 2^32 passes the Miller-Rabin test for all of the first bases
// (Jaeschke), and none below 2^64 passes it for all of the second (Sinclair).
const bases_for_32_bits: List<u64> = [2, 7, 61]
const bases_for_64_bits: List<u64> = [2, 325, 9375, 28_178, 450_775, 9_780_504, 1_795_265_022]

pub fn is_prime(n: Int) -> Bool {
  if n < 2 { return false }
  for prime in [2, 3, 5, 7, 61] {
    if n % prime == 0 { return n == prime }
  }

  ring = Montgomery(n)
  bases = if n < 1 << 32 { bases_for_32_bits[..] } else { bases_for_64_bits[..] }
  bases.all(base => passes_miller_rabin(ring, base))
}

fn passes_miller_rabin(ring: Montgomery, base: u64) -> Bool {
  twos = (ring.modulus - 1).trailing_zeros()
  var x = ring.pow(ring.form_of(base), (ring.modulus - 1) >> twos)
  if x == ring.one { return true }
  for _ in 0..twos {
    if x == ring.modulus - ring.one { return true }
    x = ring.times(x, x)
  }

  false
}

// Calls `use` with each prime that divides n and its exponent, in rising order. A number whose
// primes are small, as a base's usually are, needs no list and no test.
pub inline fn each_prime_power(n: Int, use: fn(Int, Int)) {
  require n >= 1

  twos = n.trailing_zeros()
  if twos > 0 { use(2, twos) }
  var rest = n >> twos, divisor = 3
  while divisor < trial_limit and divisor * divisor <= rest {
    var count = 0
    while rest % divisor == 0 { (rest, count) = (rest / divisor, count + 1) }
    if count > 0 { use(divisor, count) }
    divisor += 2
  }

  if divisor * divisor <= rest {
    primes = prime_factors(rest).sorted()
    for repeats in primes.chunks_by(prime => prime) { use(repeats[0], repeats.size) }
  } else if rest > 1 {
    use(rest, 1)
  }
}

const trial_limit = 64

// Returns the primes whose product is n, in no particular order.
pub fn prime_factors(n: Int) -> List<Int> {
  require n >= 1

  twos = n.trailing_zeros()
  var primes = List.filled(twos, 2), pending: List<Int> = [n >> twos]
  while pending.pop() is some(odd) {
    if is_prime(odd) {
      primes.push(odd)
    } else if odd > 1 {
      divisor = proper_divisor(odd)
      pending.extend([divisor, odd / divisor])
    }
  }

  primes
}

// Returns a divisor of an odd composite number, other than 1 and the number itself.
fn proper_divisor(composite: Int) -> Int {
  // Dividing finds a small prime sooner than rho does.
  for prime in [3, 5, 7, 11, 13] {
    if composite % prime == 0 { return prime }
  }

  ring = Montgomery(composite)
  for increment in 1..ring.modulus {
    divisor = rho(ring, increment)
    if divisor != ring.modulus { return Int(divisor) }
  }

  panic("some increment splits a composite number")
}

// How many of rho's differences are multiplied together, so as to share one gcd.
const differences_per_gcd = 64

// Pollard's rho, with Brent's search for a cycle. It walks x -> x * x + increment until two values
// agree modulo a divisor, and returns that divisor, which may be the whole modulus.
fn rho(ring: Montgomery, increment: u64) -> u64 {
  var hare = ring.one, lap = differences_per_gcd
  loop {
    tortoise = hare
    for _ in 0..lap by differences_per_gcd {
      var walker = hare, product = ring.one
      for _ in 0..differences_per_gcd {
        hare = ring.step(hare, increment)
        product = ring.times(product, distance(hare, tortoise))
      }

      if product.gcd(ring.modulus) == 1 { continue }

      // The product may have gathered several divisors, so look for the first of them.
      loop {
        walker = ring.step(walker, increment)
        divisor = distance(walker, tortoise).gcd(ring.modulus)
        if divisor > 1 { return divisor }
      }
    }

    lap *= 2
  }
}

inline fn Montgomery.step(self, x: u64, increment: u64) -> u64 {
  sum = @times(x, x) + increment
  if sum >= @modulus { sum - @modulus } else { sum }
}

inline fn distance(a: u64, b: u64) -> u64 { max(a, b) - min(a, b) }

// The rest is for the claims above, and is never compiled.

spec fn is_guess(odd: u64, guess: u64, error: u64, steps: Int) -> Bool {
  (odd * guess + error) % (1 << 64) == 1 and match steps {
    0 => error % (1 << 4) == 0
    1 => error % (1 << 8) == 0
    2 => error % (1 << 16) == 0
    3 => error % (1 << 32) == 0
    else => error == 0
  }
}

proof fn first_guess_is_close(odd: u64) {
  require odd % 2 == 1

  spec guess = (3 *% odd) ^ 2
  claim is_guess(odd, guess, 1 -% odd *% guess, 0)

  prove odd % 16 * (guess % 16) % 16 == 1
}

proof fn guess_improves(odd: u64, guess: u64, error: u64, step: Int) {
  require 0 <= step < 4, is_guess(odd, guess, error, step)
  claim is_guess(odd, guess *% (1 +% error), error *% error, step + 1)
}

// The multiple of the modulus that's taken off has the same low word as the product.
proof fn low_words_cancel(a: u64, b: u64, modulus: u64, inverse: u64) {
  require modulus * inverse % (1 << 64) == 1, a < modulus or b < modulus

  spec multiple = a *% b *% inverse
  spec (high, correction) = (a * b / (1 << 64), multiple * modulus / (1 << 64))
  claim high < modulus and correction < modulus
  claim is_congruent((high - correction) * (1 << 64), a * b, modulus)
  claim is_congruent((high - correction + modulus) * (1 << 64), a * b, modulus)

  big.congruent_products(a *% b, a * b, modulus * inverse, 1, 1 << 64)
  prove multiple * modulus % (1 << 64) == a * b % (1 << 64)
  valuation.multiple_is_divided(-multiple, modulus, (high - correction) * (1 << 64) - a * b)
}
