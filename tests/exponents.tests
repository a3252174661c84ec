import ../factorials { Formula, binomial, factorial, integer }
import ./plain
import ./samples { Recipe }

fn pairs(formula: Formula) -> List<(Int, Int)> {
  formula.prime_powers().map(power => (power.prime, Int(power.exponent)))
}

test "worked by hand" {
  expect pairs(factorial(10)) == [(2, 8), (3, 4), (5, 2), (7, 1)]
  expect pairs(binomial(10, 5).over(integer(-55))) == [(2, 2), (3, 2), (5, -1), (7, 1), (11, -1)]
  expect pairs(factorial(1)) == []
  expect pairs(integer(0)) fails :zero
}

test "every prime is listed, across the sieve's segments" {
  formula = binomial(3_000_000, 1_000_000)
  powers = formula.prime_powers()

  // Each prime between the two largest factorials is there once.
  expect powers.count(power => power.prime > 2_000_000 and power.exponent == 1) == 216_816 - 148_933
  for at in 0..powers.size by 97 {
    expect formula.exponent_of(powers[at].prime) == powers[at].exponent
  }
}

test "the primes are in order, and their powers multiply to the value" (recipe: Recipe) {
  sample = samples.of(recipe)
  if sample.formula.sign == 0 { return }
  var value = plain.integer(sample.formula.sign), previous = 0
  for (prime, exponent) in pairs(sample.formula) {
    expect prime > previous and plain.is_prime(prime) and exponent != 0
    (value, previous) = (value.times(plain.integer(prime).pow(exponent)), prime)
  }

  expect value == sample.value
}

test "a few numbers at the very top of an Int" {
  expect pairs(binomial(Int.max_value(), 2)) == [
    (3, 1),
    (7, 2),
    (73, 1),
    (127, 1),
    (337, 1),
    (92_737, 1),
    (649_657, 1),
    (715_827_883, 1),
    (2_147_483_647, 1),
  ]
}
