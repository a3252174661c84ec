// Checks answers of up to billions of bits against direct multiplication modulo a prime. The gate's
// builds would take minutes, so run it with `stet build slow/huge.stet -o tmp/huge && tmp/huge`.

import ../test/direct

// These lie on both sides of the sizes at which the method of multiplying changes.
fn main() {
  for n in [250_000_000, 260_000_000, 275_000_000, 400_000_000, 1_000_000_000] {
    direct.check_binomial(2 * n, n)
  }

  for n in [25_000_000, 50_000_000, 100_000_000, 200_000_000] { direct.check_factorial(n) }
  direct.check_cubes(5_000_000)
}
