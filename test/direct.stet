// Checks answers against direct multiplication modulo a prime, which any wrong digit is all but
// sure to change. It uses none of the package's arithmetic, nor the prime of its checksums.

import big { Integer }
import factorials { Formula, Problem, binomial, factorial }
import parallel

pub const no_limit = Int.max_value()
pub const usual_prime = 1_000_000_007
pub const prime = 9_223_372_036_854_775_783

pub data Mismatch { name: Text }

pub fn times(a: Int, b: Int) -> Int { Int(i128(a) * b % prime) }
pub fn plus(a: Int, b: Int) -> Int { Int((i128(a) + b) % prime) }

pub fn pow(base: Int, power: Int) -> Int {
  var product = 1
  for _ in 0..power { product = times(product, base) }
  product
}

// Multiplies the numbers above `after`, up to and including `last`.
pub fn range_product(after: Int, last: Int) -> Int {
  part_size = 1 << 20
  parts = parallel.filled_by((last - after).ceil_div(part_size), part => {
    start = after + part * part_size
    var product = 1
    for n in start..min(start + part_size, last) { product = times(product, n + 1) }
    product
  })

  var product = 1
  for part in parts { product = times(product, part) }
  product
}

pub fn residue(n: Integer) -> Int {
  var total = 0
  for limb in reverse n.magnitude.limbs { total = Int(((i128(total) << 64) + limb) % prime) }
  if n.negative { prime - total } else { total }
}

pub fn check(name: Str, is_right: Bool) {
  if not is_right { fail Mismatch { name } }
  Console.print("ok: {name}")
}

pub fn fails_with<T>(expected: Problem, work: fn() -> T fails Problem) -> Bool {
  _ = work() catch problem { return problem == expected }
  false
}

pub fn check_factorial(n: Int) { check_formula("{n}!", factorial(n), range_product(0, n), 1) }

pub fn check_binomial(n: Int, k: Int) {
  check_formula("C({n}, {k})", binomial(n, k), range_product(n - k, n), range_product(0, k))
}

// Checks a formula whose value is `above / below`, modulo the prime.
fn check_formula(name: Str, formula: Formula, above: Int, below: Int) {
  value = formula.expand(no_limit)
  check("{name} expands", times(residue(value), below) == above)
  check("{name} has the same remainder", formula.remainder(prime) == residue(value))

  bits = value.magnitude.bit_length()
  check(
    "{name} is refused one bit short",
    fails_with(:too_large(bits - 1), () => formula.expand(bits - 1)),
  )
  check("{name} is accepted at its size", formula.expand(bits) == value)
}

// Checks an expansion under a limit in digits, of a value whose count of them is known.
pub fn check_digits(
  name: Str,
  value: Integer,
  digits: Int,
  expand: fn(Int) -> Integer fails Problem,
) {
  check("{name} is the same in {digits} digits", expand(digits) == value)
  check(
    "{name} is refused one digit short",
    fails_with(:too_many_digits(digits - 1), () => expand(digits - 1)),
  )
}

// The sum of C(n, k)^3 for each k.
pub fn check_cubes(n: Int) {
  // Both the term and the total are kept times k!^3.
  var term = 1, total = 1
  for k in 1..=n {
    term = times(term, cubed(n - k + 1))
    total = plus(times(total, cubed(k)), term)
  }

  cubes = factorials.sum(List.filled_by(n + 1, k => binomial(n, k).pow(3)), no_limit)
  check(
    "the cubes of C({n}, k)",
    times(residue(cubes.expand(no_limit)), cubed(range_product(0, n))) == total,
  )
}

fn cubed(n: Int) -> Int { times(n, times(n, n)) }
