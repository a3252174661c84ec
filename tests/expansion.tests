import ../factorials { Fraction, binomial, factorial, integer, ratio }
import ./plain
import ./samples { Recipe, no_limit }

test "worked by hand" {
  expect "{binomial(52, 5).expand(64)}" == "2598960"
  expect "{factorial(25).expand(100)}" == "15511210043330985984000000"
  expect "{ratio([4, 4], [6]).times(integer(-1)).expand_fraction(64)}" == "-4/5"
  expect "{ratio([6], [4]).expand_fraction(64)}" == "30"
  expect integer(Int.min_value()).expand(64).to_int() == Int.min_value()
}

test "a whole value is expanded at its own size, and refused one bit below" (recipe: Recipe) {
  sample = samples.of(recipe)
  bits = sample.value.numerator.magnitude.bit_length()
  if sample.value.is_whole() {
    expect sample.formula.expand(bits) == sample.value.numerator
    expect sample.formula.expand(no_limit) == sample.value.numerator
    if bits > 0 { expect sample.formula.expand(bits - 1) fails :too_large(_) }
  } else {
    expect sample.formula.expand(bits) fails :not_whole
  }
}

test "so is a fraction, in lowest terms" (recipe: Recipe) {
  sample = samples.of(recipe)
  value = sample.value
  expect sample.formula.expand_fraction(value.bits())
    == Fraction { numerator: value.numerator, denominator: value.denominator.magnitude }
  expect sample.formula.expand_fraction(value.bits() - 1) fails :too_large(_)
}

test "the limit is exact beside a power of 2" {
  for bits in 1..=62 {
    expect integer((1 << bits) - 1).expand(bits).to_int() == (1 << bits) - 1
    expect integer(1 << bits).expand(bits) fails :too_large(_)
    expect integer(1 << bits).pow(-1).expand_fraction(bits) fails :too_large(_)
  }
}

test "a value of many words" {
  expect factorial(5000).expand(no_limit) == plain.factorial(5000).numerator
  expect binomial(6000, 2000).expand(no_limit)
    == plain.range_product(4000, 6000).over(plain.factorial(2000)).numerator
}

test "gigantic parts with a small answer" {
  n = Int.max_value()
  expect binomial(n, 40).expand(2500)
    == plain.range_product(n - 40, n).over(plain.factorial(40)).numerator
  expect factorial(n).over(factorial(n)).expand(1).to_int() == 1

  // Nothing cancels here until the primes are known.
  expect ratio([6], [5]).over(factorial(3)).pow(n).expand(1).to_int() == 1
}

test "what could never be worked out is refused at once" {
  n = 1_000_000_000_000_000_000
  expect factorial(n).expand(no_limit) fails :too_large(_)
  expect binomial(2 * n, n).expand(n) fails :too_large(_)
  expect factorial(n).pow(-1).expand(1000) fails :not_whole
  expect factorial(n).pow(-1).expand_fraction(no_limit) fails :too_large(_)

  // These values are close to 1, and only their numerators and denominators are huge.
  expect binomial(2 * n, n).over(integer(4).pow(n)).expand_fraction(1000) fails :too_large(_)
  step = 1_000_000_000
  expect ratio([n + step, n - step], [n, n]).expand_fraction(1000) fails :too_large(_)
}

type Gap = Int where 0 <= it <= 3
type Huge = Int where it >= 1 << 40

test "a small value is accepted at its own size, however large its parts" (
  n: Huge,
  above: Gap,
  below: Gap,
  power: Huge,
) {
  // These cancel only once their primes are known, so an estimate has to allow for their error.
  one = integer(6).times(integer(35)).over(integer(10)).over(integer(21)).pow(power)
  formula = ratio([n, n / 2 - below], [n - above, n / 2]).times(one)
  value = plain.range_product(n - above, n).over(plain.range_product(n / 2 - below, n / 2))
  expect formula.expand_fraction(value.bits())
    == Fraction { numerator: value.numerator, denominator: value.denominator.magnitude }
  expect formula.expand_fraction(value.bits() - 1) fails :too_large(_)
}
