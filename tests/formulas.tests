import ../factorials { Formula, Problem, binomial, factorial, integer, product, ratio }
import ./plain
import ./samples { Recipe }

test "signs and exponents are those of the value" (recipe: Recipe) {
  sample = samples.of(recipe)
  expect sample.formula.sign == sample.value.numerator.sign()
  if sample.formula.sign == 0 { return }
  for prime in [2, 3, 5, 7, 11, 59, 113, 127] {
    expect sample.formula.exponent_of(prime) == sample.value.exponent_of(prime)
  }
}

test "the exponents of the largest numbers are exact" {
  largest = Int.max_value()
  expect factorial(largest).exponent_of(2) == largest - 63
  expect factorial(largest).pow(largest).exponent_of(2) == i128(largest - 63) * largest
  expect factorial(largest).pow(-largest - 1).exponent_of(2) == i128(largest - 63) * (-largest - 1)
  expect integer(largest).exponent_of(7) == 2
  expect integer(Int.min_value()).exponent_of(2) == 63 and integer(Int.min_value()).sign == -1
}

test "empty products are 1" {
  for formula in [factorial(0), ratio([], []), product([]), binomial(0, 0), integer(0).pow(0)] {
    expect formula.sign == 1 and formula.exponent_of(2) == 0
  }
}

test "there's no way to choose too many things, or fewer than none" {
  expect binomial(5, 6).sign == 0 and binomial(5, -1).sign == 0
}

test "what has no answer is refused" {
  expect integer(1).over(integer(0)) fails :division_by_zero
  expect integer(0).over(integer(0)) fails :division_by_zero
  expect integer(0).pow(-1) fails :division_by_zero
  expect integer(0).exponent_of(2) fails :zero
  for n in [-2, 0, 1, 4] { expect factorial(9).exponent_of(n) fails :not_prime(_) }

  huge = integer(3).pow(Int.max_value())
  expect huge.times(integer(3)) fails :power_overflow
  expect huge.pow(Int.min_value()) fails :power_overflow
  expect product([huge, huge, huge.pow(-1)]).exponent_of(3) == Int.max_value()
}

test "each failure has a message" {
  expect "{Problem.division_by_zero}" == "the formula divides by zero"
  expect "{Problem.power_overflow}" == "a number is raised to a power that doesn't fit in an Int"
  expect "{Problem.not_prime(4)}" == "4 isn't a prime"
  expect "{Problem.zero}" == "the value is zero, which has no prime exponents"
  expect "{Problem.not_whole}" == "the value isn't a whole number"
}

test "a long chain of products and quotients, in no order" {
  var chain = integer(1), value = plain.integer(1)
  for k in 0..300 {
    (above, below) = (k * 37 % 101 + 1, k * 53 % 89 + 1)
    chain = chain.times(integer(above)).over(integer(below))
    value = value.times(plain.integer(above)).over(plain.integer(below))
  }

  expect chain.expand_fraction(value.bits()).numerator == value.numerator
  expect chain.expand_fraction(value.bits()).denominator == value.denominator.magnitude
}

test "a power only overflows if it does once all is canceled" {
  largest = Int.max_value()
  expect integer(3).pow(largest).times(integer(5).pow(largest)).exponent_of(5) == largest
  expect ratio([9, 9], [9]).pow(largest).exponent_of(7) == largest
  expect ratio([9, 9], [8]).pow(largest) fails :power_overflow
  expect integer(3).pow(-1).over(integer(3).pow(Int.min_value())).exponent_of(3) == largest
  expect integer(1).over(integer(3).pow(Int.min_value())) fails :power_overflow
}

test "a formula is unchanged by what's made from it" {
  six = factorial(3)
  expect six.times(six).over(six.pow(3)).exponent_of(3) == -1
  expect six.exponent_of(3) == 1
}

const long_product: Formula = product(List.filled_by(1000, k => integer(2 * k + 1))) catch _ {
  panic("its powers are small")
}

const tiny: Formula = integer(1_000_000_007).times(integer(998_244_353)).pow(-1) catch _ {
  panic("it isn't zero")
}

test "a formula can be a constant" {
  expect long_product.exponent_of(1999) == 1 and not tiny.is_whole()
}
