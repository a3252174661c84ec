import ../factorials { Modulus, binomial, factorial, integer }
import ./plain
import ./samples { Recipe }

test "a remainder is that of the value" (recipe: Recipe, generated: Modulus) {
  sample = samples.of(recipe)
  for modulus in [generated, 1, 1 << 62, 1_000_000_007, Int.max_value()] {
    if sample.value.is_whole() {
      expect sample.formula.remainder(modulus) == plain.remainder(sample.value.numerator, modulus)
    } else {
      expect sample.formula.remainder(modulus) fails :not_whole
    }
  }
}

test "a negative value has a remainder that isn't" {
  expect integer(-7).remainder(5) == 3
  expect integer(Int.min_value()).remainder(Int.max_value()) == Int.max_value() - 1
}

test "Wilson's and Wolstenholme's theorems, over several segments" {
  prime = 1_500_007
  expect factorial(prime - 1).remainder(prime) == prime - 1
  expect binomial(2 * prime, prime).remainder(prime.pow(3)) == 2
}

test "Fermat's little theorem, with an exponent beyond an Int" {
  prime = (1 << 61) - 1
  expect factorial(100).pow(prime - 1).remainder(prime) == 1
}

test "a modulus that divides the value is answered at once" {
  expect factorial(Int.max_value()).remainder(1_000_000_007) == 0
}

test "a formula of many segments, modulo odd and even numbers" {
  formula = binomial(400_000, 150_000).times(binomial(1 << 40, 300))
  value = formula.expand(1_000_000)
  for modulus in [(1 << 61) - 1, 1_000_000_007 << 30, 1 << 62, Int.max_value() - 1] {
    expect formula.remainder(modulus) == plain.remainder(value, modulus)
  }
}
