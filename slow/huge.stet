// Checks expansions of up to billions of bits against their remainders, which use no long products.
// The gate's builds would take minutes, so run it with
// `stet build slow/huge.stet -o tmp/huge && tmp/huge`.

import big { Integer }
import factorials { Formula, binomial, factorial }

const prime = (1 << 61) - 1

data Mismatch { name: Text }

fn residue(n: Integer) -> Int {
  var total = 0
  for limb in reverse n.magnitude.limbs { total = Int(((i128(total) << 64) + limb) % prime) }
  total
}

fn check(name: Str, formula: Formula) {
  if residue(formula.expand(Int.max_value())) != formula.remainder(prime) { fail Mismatch { name } }
  Console.print("ok: {name}")
}

// These lie on both sides of the sizes at which the method of multiplying changes.
fn main() {
  for n in [250_000_000, 260_000_000, 275_000_000, 400_000_000, 1_000_000_000] {
    check("C(2 * {n}, {n})", binomial(2 * n, n))
  }

  for n in [25_000_000, 50_000_000, 100_000_000, 200_000_000] { check("{n}!", factorial(n)) }
}
