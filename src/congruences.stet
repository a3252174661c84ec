// Finds the residues of products, from their units and their powers of the modulus's primes.

import ./modular
import ./moduli { Factored }
import ./remainders
import ./spans { Product }

// Returns a product's residue, leaving out any of the modulus's primes that its denominator has.
pub fn of_product(product: Product, modulus: Factored) -> u64 {
  // Looking at the modulus's own primes can save visiting all the others.
  weight = modulus.numerator_of(product)
  if weight == 0 { return 0 }

  unit = remainders.of_runs(product.runs(), modulus.powers.map(power => power.prime), modulus.value)
  modular.times(
    weight,
    unit.quotient(modulus.value) else panic("a unit has an inverse"),
    modulus.value,
  )
}
