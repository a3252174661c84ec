// Checks answers that are too large for the tests, and that use several cores. Each is compared
// with direct multiplication modulo a prime, which any wrong digit is all but sure to change.

import big { Integer }
import factorials { Formula, binomial, factorial }

const no_limit = Int.max_value()
const prime = (1 << 61) - 1

data Mismatch { name: Text }

fn times(a: Int, b: Int) -> Int { Int(i128(a) * b % prime) }

// Multiplies the numbers above `after`, up to and including `last`.
fn range_product(after: Int, last: Int) -> Int {
  var product = 1
  for n in after..last { product = times(product, n + 1) }
  product
}

fn residue(n: Integer) -> Int {
  var total = 0
  for limb in reverse n.magnitude.limbs { total = Int(((i128(total) << 64) + limb) % prime) }
  total
}

fn check(name: Str, is_right: Bool) {
  if not is_right { fail Mismatch { name } }
  Console.print("ok: {name}")
}

// Checks a formula whose value is `above / below`, modulo the prime.
fn check_formula(name: Str, formula: Formula, above: Int, below: Int) {
  value = formula.expand(no_limit)
  check("{name} expands", times(residue(value), below) == above)
  check("{name} has the same remainder", formula.remainder(prime) == residue(value))
  check("{name} is refused one bit short", is_refused(formula, value.magnitude.bit_length() - 1))
}

fn is_refused(formula: Formula, max_bits: Int) -> Bool {
  _ = formula.expand(max_bits) catch :too_large(_) { return true }
  false
}

fn check_binomial(n: Int, k: Int) {
  check_formula("C({n}, {k})", binomial(n, k), range_product(n - k, n), range_product(0, k))
}

fn check_sums(n: Int) {
  squares = factorials.sum(List.filled_by(n + 1, k => binomial(n, k).pow(2)), no_limit)
  check("Vandermonde's identity", squares.expand(no_limit) == binomial(2 * n, n).expand(no_limit))

  // n! times the sum of 1 / k! follows a(k) = k a(k - 1) + 1.
  var scaled = 1
  for k in 1..=n { scaled = (times(scaled, k) + 1) % prime }
  e = factorials.sum(List.filled_by(n + 1, k => factorial(k).pow(-1)), no_limit)
    .expand_fraction(no_limit)
  check(
    "the series for e",
    times(residue(e.numerator), range_product(0, n))
      == times(residue(e.denominator.to_integer()), scaled),
  )
}

fn main() {
  for n in [30_000, 123_456, 1_000_000, 5_000_000] {
    check_formula("{n}!", factorial(n), range_product(0, n), 1)
  }

  check_binomial(40_000_000, 15_000_000)
  check_binomial(10.pow(12), 300_000)
  check_binomial(10.pow(18), 20_000)
  check_sums(50_000)
}
