import big { Nat }
import ../factorials {
  Formula, Modulus, Natural, Problem, binomial, factorial, integer, ratio, residue_of_sum, sum,
}
import ./plain { Value }
import ./samples { Recipe, Recipes, Sample, Series, no_limit }

// These have one prime or many, to low powers and to high ones.
const moduli: List<Modulus> = [
  1,
  2,
  30,
  127 * 131,
  1 << 62,
  3.pow(39),
  10.pow(18),
  1_000_000_007,
  614_889_782_588_491_410,  // This is the product of the first 15 primes.
  Int.max_value(),
]

fn check(value: Value, modulus: Int, residue: fn() -> Int fails Problem) {
  if value.shared_prime(modulus) is some(prime) {
    expect residue() fails :no_residue(prime)
  } else {
    expect value.has_residue(residue(), modulus)
  }
}

test "a formula's residue is that of its value" (recipe: Recipe, generated: Modulus) {
  sample = samples.of(recipe)
  for modulus in moduli + [generated] {
    check(sample.value, modulus, () => sample.formula.residue(modulus))
  }
}

test "fractions" {
  chance = binomial(10, 5).over(integer(2).pow(10))
  expect chance.residue(1_000_000_007) == 964_843_757
  expect chance.remainder(1_000_000_007) fails :not_whole
  expect integer(-1).over(integer(3)).residue(10) == 3
  expect factorial(3).over(integer(3)).residue(3) == 2
  expect integer(15).pow(-1).residue(30) fails :no_residue(3)
  expect integer(15).pow(-1).residue(1) == 0
  expect integer(0).residue(7) == 0
}

test "the reciprocal of a quick formula is quick, for any modulus" {
  few = binomial(10.pow(18), 3)
  for modulus in [(1 << 61) - 1, 3_037_000_453 * 3_037_000_493, 9_223_372_036_854_775_783] {
    expect i128(few.pow(-1).residue(modulus)) * few.remainder(modulus) % modulus == 1
    expect factorial(Int.max_value()).residue(modulus) == 0
    expect factorial(Int.max_value()).pow(-1).residue(modulus) fails :no_residue(_)
  }
}

test "a fraction of many segments, whose primes include the modulus's" {
  formula = binomial(400_000, 150_000).over(binomial(300_000, 100_000))
  fraction = formula.expand_fraction(1_000_000)
  value = Value { numerator: fraction.numerator, denominator: fraction.denominator.to_integer() }
  for modulus in [(1 << 61) - 1, 399_989.pow(3), 399_989 * 299_993, 1_000_000_007 << 30] {
    check(value, modulus, () => formula.residue(modulus))
  }
}

test "powers at the ends of an Int" {
  prime = (1 << 61) - 1
  for power in [Int.min_value(), Int.max_value()] {
    expect factorial(100).pow(power).residue(prime)
      == factorial(100).pow(power.floor_mod(prime - 1)).remainder(prime)
  }
}

test "huge whole numbers, as remainders and as residues" {
  huge = binomial((1 << 60) - 1, 4 * 10.pow(17))
  last_digits = factorial(10.pow(18)).over(integer(10).pow(249_999_999_999_999_995))
  for (formula, modulus, expected) in [
    (huge, 2, 1),
    (huge, 1 << 62, 3_503_660_061_224_506_757),
    (last_digits, 10.pow(18), 14_240_455_407_435_776),
  ] {
    expect formula.remainder(modulus) == expected
    expect formula.residue(modulus) == expected
  }
}

test "a residue doesn't wait to learn that Chebyshev's ratio is whole" {
  n = 10.pow(16)
  expect ratio([30 * n, n], [15 * n, 10 * n, 6 * n]).residue(7.pow(22)) == 586_295_998_090_587_337
}

test "a prime's exponent may be far beyond an Int" {
  n = Int.max_value()
  expect factorial(n).pow(n).residue(10.pow(18)) == 0
  expect factorial(n).pow(-n).residue(3 * 5) fails :no_residue(3)
}

fn check_sum(terms: [Sample], generated: Modulus) {
  (formulas, value) = (samples.formulas(terms), samples.total(terms))
  total = sum(formulas, no_limit)
  for modulus in moduli + [generated] {
    check(value, modulus, () => total.residue(modulus))
    limit = if fits_with_denominator(modulus, terms) { 0 } else { no_limit }
    check(value, modulus, () => residue_of_sum(formulas, modulus, limit))
    check(value, modulus, () => residue_of_sum(formulas.reversed(), modulus, limit))
  }
}

// Returns whether m * D fits in an Int. The gcd of a denominator with m^63 has all that it has of
// m's primes, or else is too large anyway.
fn fits_with_denominator(modulus: Int, terms: [Sample]) -> Bool {
  m = Nat.from_u64(u64(modulus))
  var common = Nat.from_u64(1)
  for term in terms {
    part = term.value.denominator.magnitude.gcd(m.pow(63))
    common = (common.mul(part).div_rem(common.gcd(part)) else panic("it isn't 0")).quotient
  }

  common.mul(m).bit_length() < 64
}

test "a sum's residue is that of its value" (recipes: Recipes, generated: Modulus) {
  check_sum(recipes.map(samples.of), generated)
}

test "so is that of a series" (series: Series, generated: Modulus) {
  check_sum(samples.of_series(series), generated)
}

type Exponent = Int where 0 <= it <= 70

test "a total may cancel all of a denominator, or just some" (above: Exponent, below: Exponent) {
  // The terms add up to 6^above / (2^below 3^(below / 2)), which none of them shows.
  terms = List.filled_by(above + 1, k => {
    var formula = binomial(above, k)
    var value = plain.range_product(k, above).over(plain.factorial(above - k))
    for (base, power) in [(5, k), (2, -below), (3, -below / 2)] {
      formula = formula.times(integer(base).pow(power))
      value = value.times(plain.integer(base).pow(power))
    }

    Sample { formula, value }
  })

  check_sum(terms, 6.pow(5))
}

test "finished sums that could never be expanded" {
  (n, k) = ((1 << 60) - 2, 4 * 10.pow(17))
  expect sum([binomial(n, k - 1), binomial(n, k)], 100).residue(1 << 62)
    == 3_503_660_061_224_506_757

  part = integer(3).pow(-(10.pow(12)))
  thirds = sum([part, part.times(integer(2))], 100)
  expect thirds.residue(10) == 3
  expect thirds.residue(6) fails :no_residue(3)

  // The rest is a multiple of the modulus, so the shared factor doesn't matter.
  prime = (1 << 61) - 1
  huge = factorial(10.pow(18))
  expect sum([huge, huge.times(integer(prime - 1))], 100).residue(prime) == 0
}

fn harmonic(n: Int) -> List<Formula> { List.filled_by(n, k => integer(k + 1).pow(-1)) }

test "harmonic numbers, as lists and as finished sums" {
  expect residue_of_sum(harmonic(20), 25, 0) == 15
  expect residue_of_sum(harmonic(20), 50, 0) fails :no_residue(2)
  expect residue_of_sum(harmonic(25), 5, 0) fails :no_residue(5)
  expect sum(harmonic(20), 1000).residue(25) == 15
  expect sum(harmonic(20), 1000).residue(50) fails :no_residue(2)
  expect sum(harmonic(25), 1000).residue(5) fails :no_residue(5)
}

test "lists whose total is plain" {
  half = integer(2).pow(-1)
  expect residue_of_sum([half, half], 2, 0) == 1
  expect residue_of_sum([], 7, 0) == 0
  expect residue_of_sum([integer(0)], 7, 0) == 0
  expect residue_of_sum([half.pow(1000), factorial(10.pow(18))], 1, 0) == 0
}

test "the limit only counts once the modulus times its denominator is beyond an Int" {
  chances = List.filled_by(201, k => binomial(200, k).over(integer(2).pow(200)))
  expect residue_of_sum(chances, 2, 1000) == 1
  expect residue_of_sum(chances, 2, 10) fails :too_large(10)
  expect residue_of_sum(chances, 7, 1000) == 1
  expect residue_of_sum(chances, 7, 10) == 1

  // 7^2 divides the largest Int.
  part = integer(7).pow(-1)
  expect residue_of_sum([part, part.times(integer(6))], Int.max_value() / 7, 0) == 1
  expect residue_of_sum([part, part.times(integer(6))], Int.max_value(), 0) fails :too_large(0)
  expect residue_of_sum([part.pow(10.pow(12))], 7, 10) fails :no_residue(7)
}

test "a list that has to be added may be refused, though it has no residue" {
  // The terms' least common denominator has 2^6.
  expect residue_of_sum(harmonic(100), 1 << 56, 0) fails :no_residue(2)
  expect residue_of_sum(harmonic(100), 1 << 57, 0) fails :too_large(0)
  expect residue_of_sum(harmonic(100), 1 << 60, 1000) fails :no_residue(2)
}

test "a series that's quick to add has a quick residue, for any modulus" {
  (n, prime) = (10.pow(18), (1 << 61) - 1)
  few = List.filled_by(500, k => binomial(n, k))
  expect residue_of_sum(few, prime, 0) == plain.remainder(sum(few, no_limit).rest, prime)
  expect residue_of_sum([factorial(n), factorial(n).times(integer(-1))], prime, 0) == 0
  expect residue_of_sum([factorial(Int.max_value()), integer(5)], prime, 0) == 5
  expect residue_of_sum([factorial(n).over(integer(prime))], 2 * prime, 10) fails :no_residue(prime)
}

test "a step's power may be beyond an Int" {
  (prime, base) = (1_000_003, binomial(10.pow(18), 50))
  (up, down) = (base.pow(Int.max_value()), base.pow(-Int.max_value()))
  expect residue_of_sum([up, down, up], prime, 0)
    == (2 * up.residue(prime) + down.residue(prime)) % prime
}

test "unrelated huge terms add up to their own residues" (ends: List<(Natural, Natural)>) {
  terms = ends.first_items(8).map(((a, b)) => binomial(max(a, b), min(a, b)))
  for modulus in [1 << 62, 10.pow(18), 1031 * 1033] {
    expect residue_of_sum(terms, modulus, 0)
      == terms.sum(term => i128(term.residue(modulus))) % modulus
  }
}
