import ../factorials { Modulus, Problem, binomial, factorial, integer, ratio, sum }
import ./plain { Value }
import ./samples { Recipe, Sample, Series }

const no_limit = Int.max_value()

// These have one prime or many, to low powers and to high ones.
const moduli: List<Modulus> = [
  1,
  2,
  30,
  127 * 131,
  1 << 62,
  3.pow(39),
  10.pow(18),
  1_000_000_007,
  614_889_782_588_491_410,  // This is the product of the first 15 primes.
  Int.max_value(),
]

fn check(value: Value, modulus: Int, residue: fn() -> Int fails Problem) {
  if value.shared_prime(modulus) is some(prime) {
    expect residue() fails :no_residue(prime)
  } else {
    expect value.has_residue(residue(), modulus)
  }
}

test "a formula's residue is that of its value" (recipe: Recipe, generated: Modulus) {
  sample = samples.of(recipe)
  for modulus in moduli + [generated] {
    check(sample.value, modulus, () => sample.formula.residue(modulus))
  }
}

test "fractions" {
  chance = binomial(10, 5).over(integer(2).pow(10))
  expect chance.residue(1_000_000_007) == 964_843_757
  expect chance.remainder(1_000_000_007) fails :not_whole
  expect integer(-1).over(integer(3)).residue(10) == 3
  expect factorial(3).over(integer(3)).residue(3) == 2
  expect integer(15).pow(-1).residue(30) fails :no_residue(3)
  expect integer(15).pow(-1).residue(1) == 0
  expect integer(0).residue(7) == 0
}

test "the reciprocal of a quick formula is quick, for any modulus" {
  few = binomial(10.pow(18), 3)
  for modulus in [(1 << 61) - 1, 3_037_000_453 * 3_037_000_493, 9_223_372_036_854_775_783] {
    expect i128(few.pow(-1).residue(modulus)) * few.remainder(modulus) % modulus == 1
    expect factorial(Int.max_value()).residue(modulus) == 0
    expect factorial(Int.max_value()).pow(-1).residue(modulus) fails :no_residue(_)
  }
}

test "a fraction of many segments, whose primes include the modulus's" {
  formula = binomial(400_000, 150_000).over(binomial(300_000, 100_000))
  fraction = formula.expand_fraction(1_000_000)
  value = Value { numerator: fraction.numerator, denominator: fraction.denominator.to_integer() }
  for modulus in [(1 << 61) - 1, 399_989.pow(3), 399_989 * 299_993, 1_000_000_007 << 30] {
    check(value, modulus, () => formula.residue(modulus))
  }
}

test "powers at the ends of an Int" {
  prime = (1 << 61) - 1
  for power in [Int.min_value(), Int.max_value()] {
    expect factorial(100).pow(power).residue(prime)
      == factorial(100).pow(power.floor_mod(prime - 1)).remainder(prime)
  }
}

test "huge whole numbers, as remainders and as residues" {
  huge = binomial((1 << 60) - 1, 4 * 10.pow(17))
  last_digits = factorial(10.pow(18)).over(integer(10).pow(249_999_999_999_999_995))
  for (formula, modulus, expected) in [
    (huge, 2, 1),
    (huge, 1 << 62, 3_503_660_061_224_506_757),
    (last_digits, 10.pow(18), 14_240_455_407_435_776),
  ] {
    expect formula.remainder(modulus) == expected
    expect formula.residue(modulus) == expected
  }
}

test "a residue doesn't wait to learn that Chebyshev's ratio is whole" {
  n = 10.pow(16)
  expect ratio([30 * n, n], [15 * n, 10 * n, 6 * n]).residue(7.pow(22)) == 586_295_998_090_587_337
}

test "a prime's exponent may be far beyond an Int" {
  n = Int.max_value()
  expect factorial(n).pow(n).residue(10.pow(18)) == 0
  expect factorial(n).pow(-n).residue(3 * 5) fails :no_residue(3)
}

type Recipes = List<Recipe> where it.size <= 6

fn check_sum(terms: [Sample], generated: Modulus) {
  var value = plain.integer(0)
  for term in terms { value = value.plus(term.value) }
  formulas = terms.map(term => term.formula)
  total = sum(formulas, no_limit)
  for modulus in moduli + [generated] { check(value, modulus, () => total.residue(modulus)) }
}

test "a sum's residue is that of its value" (recipes: Recipes, generated: Modulus) {
  check_sum(recipes.map(samples.of), generated)
}

test "so is that of a series" (series: Series, generated: Modulus) {
  check_sum(samples.of_series(series), generated)
}

type Exponent = Int where 0 <= it <= 70

test "a total may cancel all of a denominator, or just some" (above: Exponent, below: Exponent) {
  // The terms add up to 6^above / (2^below 3^(below / 2)), which none of them shows.
  terms = List.filled_by(above + 1, k => {
    var formula = binomial(above, k)
    var value = plain.range_product(k, above).over(plain.factorial(above - k))
    for (base, power) in [(5, k), (2, -below), (3, -below / 2)] {
      formula = formula.times(integer(base).pow(power))
      value = value.times(plain.integer(base).pow(power))
    }

    Sample { formula, value }
  })

  check_sum(terms, 6.pow(5))
}

test "finished sums that could never be expanded" {
  (n, k) = ((1 << 60) - 2, 4 * 10.pow(17))
  expect sum([binomial(n, k - 1), binomial(n, k)], 100).residue(1 << 62)
    == 3_503_660_061_224_506_757

  part = integer(3).pow(-(10.pow(12)))
  thirds = sum([part, part.times(integer(2))], 100)
  expect thirds.residue(10) == 3
  expect thirds.residue(6) fails :no_residue(3)

  // The rest is a multiple of the modulus, so the shared factor doesn't matter.
  prime = (1 << 61) - 1
  huge = factorial(10.pow(18))
  expect sum([huge, huge.times(integer(prime - 1))], 100).residue(prime) == 0
}
