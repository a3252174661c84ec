// Checks answers that are too large for the tests, and that use several cores.

import factorials { binomial, factorial, integer }
import ./direct { check, no_limit, plus, range_product, residue, times }

fn check_sums(n: Int) {
  squares = factorials.sum(List.filled_by(n + 1, k => binomial(n, k).pow(2)), no_limit)
  check("Vandermonde's identity", squares.expand(no_limit) == binomial(2 * n, n).expand(no_limit))

  // n! times the sum of 1 / k! follows a(k) = k a(k - 1) + 1.
  var scaled = 1
  for k in 1..=n { scaled = plus(times(scaled, k), 1) }
  e = factorials.sum(List.filled_by(n + 1, k => factorial(k).pow(-1)), no_limit)
    .expand_fraction(no_limit)
  check(
    "the series for e",
    times(residue(e.numerator), range_product(0, n))
      == times(residue(e.denominator.to_integer()), scaled),
  )
}

// By Lucas's theorem, a binomial modulo a prime is the product of those of its digits in that base.
// This one is too large to multiply, and has primes of more than 32 bits.
fn check_lucas() {
  base = 1_000_003
  digits = [(4400, 1700), (777_777, 123_456)]
  var above = 1, below = 1
  for (n, k) in digits {
    for at in 0..k {
      (above, below) = (above * (n - at) % base, below * (at + 1) % base)
    }
  }

  formula = binomial(digits[0].0 * base + digits[1].0, digits[0].1 * base + digits[1].1)
  check("Lucas's theorem", formula.remainder(base) * below % base == above)
}

// These runs are too long to factor at once, and their primes are found out of order.
fn check_pieces(n: Int, k: Int) {
  chance = binomial(n - 2 * k, k).over(binomial(n, k))
  (above, below) = (range_product(n - 3 * k, n - 2 * k), range_product(n - k, n))
  doubled = factorials.sum([chance, chance], 2).expand_fraction(no_limit)
  check(
    "twice a ratio of long runs",
    times(residue(doubled.numerator), below)
      == times(residue(doubled.denominator.to_integer()), plus(above, above)),
  )

  var is_rising = true, previous = 0
  for power in chance.prime_powers() {
    (is_rising, previous) = (is_rising and previous < power.prime, power.prime)
  }

  check("its primes are listed in order", is_rising)
}

// No estimate can tell these from a number with one digit more or less.
fn check_digit_limits() {
  // By Stirling's formula, the base-10 logarithm is 31,323,381.36.
  formula = factorial(5_000_000)
  direct.check_digits("5000000!", formula.expand(no_limit), 31_323_382, limit => {
    formula.expand_within_digits(limit)
  })

  n = 1_000_000
  for offset in -1..=1 {
    total = factorials.sum([integer(10).pow(n), integer(offset)], no_limit)
    direct.check_digits(
      "10^{n} + {offset}",
      total.expand(no_limit),
      n + Int(offset >= 0),
      limit => { total.expand_within_digits(limit) },
    )
  }
}

fn main() {
  for n in [30_000, 123_456, 1_000_000, 5_000_000] { direct.check_factorial(n) }
  direct.check_binomial(40_000_000, 15_000_000)
  direct.check_binomial(10.pow(12), 300_000)
  direct.check_binomial(10.pow(18), 20_000)
  direct.check_cubes(100_000)
  check_sums(50_000)
  check_lucas()
  check_pieces(10.pow(10), 2_200_000)
  check_digit_limits()
}
