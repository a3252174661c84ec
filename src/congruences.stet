// Finds the residues of products, from their units and their powers of the modulus's primes.

import ./modular { Ratio }
import ./moduli { Factored }
import ./spans { Product }
import ./units

// Returns a product's residue, leaving out any of the modulus's primes that its denominator has.
pub fn of_product(product: Product, modulus: Factored) -> u64 {
  // Looking at the modulus's own primes can save visiting all the others.
  weight = modulus.numerator_of(product)
  if weight == 0 { return 0 }

  unit = units.of_runs(product.runs(), modulus)
  modular.times(weight, divided(unit, modulus), modulus.value)
}

fn divided(ratio: Ratio, modulus: Factored) -> u64 {
  ratio.quotient(modulus.value) else panic("a unit has an inverse")
}
