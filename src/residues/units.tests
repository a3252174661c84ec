import ../formulas/runs { Factorial }

type Modulus = Int where it >= 2
type End = Int where 0 <= it <= 20_000
data Term { n: End, power: Int where -1000 <= it <= 1000 }
type Terms = List<Term> where it.size <= 6

const values: List<Modulus> = [2, 1 << 62, 37.pow(12), 6 * 1009.pow(3), 614_889_782_588_491_410]

test "every way finds the same unit" (terms: Terms, small: u16) {
  product = runs.of_factorials(terms.map(term => Factorial { n: term.n, power: term.power }))
  for value in values + [Int(small) + 2] {
    modulus = Factored.new(value)
    unit = by_numbers(product, modulus).quotient(modulus.value)
    expect unit is not none
    expect by_primes(product, modulus).quotient(modulus.value) == unit
    all = modulus.powers.map(power => Blocks.new(Shape.new(power)))
    expect by_blocks(product, all, modulus).quotient(modulus.value) == unit
  }
}

test "a long run may end at the largest Int" {
  product = [Run { after: Int.max_value() - 5000, last: Int.max_value(), power: 1 }]
  modulus = Factored.new(10.pow(18))
  expect by_numbers(product, modulus) == by_primes(product, modulus)
}
