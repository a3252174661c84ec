// Finds the residues of products, from their units and their powers of the modulus's primes.

import big { Nat }
import ../expanding/canceling
import ../formulas/spans { Product }
import ../primes/powers { PrimePower }
import ../problem { Problem }
import ./modular
import ./moduli { Factored }
import ./units { Finder }

// Returns the residue of a product times `factor`, leaving out any of the modulus's primes that the
// product's denominator has.
pub fn of_product(product: Product, modulus: Factored, factor: u64 = 1) -> u64 {
  // Looking at the modulus's own primes can save visiting all the others.
  weight = modular.times(modulus.numerator_of(product), factor, modulus.value)
  if weight == 0 { return 0 }

  var finder = Finder.new(modulus)
  modular.times(weight, modulus.divided(finder.unit_of(product.runs())), modulus.value)
}

// Returns the residue of a product times a long number, which may cancel its denominator.
pub fn of_multiple(product: Product, n: Nat, modulus: Factored) -> u64 fails Problem {
  var left = copy n
  for power in modulus.denominator_of(product) {
    left = exact_quotient(left, power) else fail :no_residue(power.prime)
  }

  of_product(product, modulus, modular.of_nat(left, modulus.value))
}

fn exact_quotient(n: Nat, divisor: PrimePower) -> Nat? {
  // Trying as much of the divisor as fits in a word usually saves a long division that would fail.
  prime = u64(divisor.prime)
  if modular.of_nat(n, prime.pow(Int(min(divisor.exponent, 64 / prime.bit_width())))) != 0 {
    return none
  }

  division = canceling.divide(n, [divisor])
  if division.remainder.is_zero() { division.quotient } else { none }
}

// Turns the residue of a value's magnitude into that of the value.
pub inline fn signed(found: u64, sign: Int, modulus: Int) -> Int {
  if sign < 0 and found > 0 { modulus - Int(found) } else { Int(found) }
}
