import big { Integer }
import ../factorials { Fraction, Natural, Problem, binomial, factorial, integer, ratio, sum }
import ./plain { Value }
import ./samples { Recipe, Recipes, no_limit }

fn message_of<T>(work: fn() -> T fails Problem) -> Text {
  _ = work() catch problem { return "{problem}" }
  "it succeeded"
}

test "a refusal gives the limit in the caller's unit" {
  deals = ratio([52], [13, 13, 13, 13])
  expect "{deals.expand_within_digits(40)}" == "53644737765488792839237440000"
  expect deals.expand_within_digits(20) fails :too_many_digits(20)
  expect message_of(() => deals.expand_within_digits(20))
    == "the value is too large for the limit in digits, which is 20"
  expect deals.expand(max_bits: 40) fails :too_large(40)
  expect message_of(() => deals.expand(40))
    == "the work needs a number of more than max_bits, which is 40"
}

test "1000! is the same under either kind of limit" {
  expect factorial(1000).expand_within_digits(3000) == factorial(1000).expand(10_000)
  expect factorial(1000).expand_within_digits(2000) fails :too_many_digits(2000)
}

test "gigantic parts under a limit in digits" {
  n = 10.pow(18)
  expect "{binomial(n, 3).expand_within_digits(60)}"
    == "166666666666666666166666666666666667000000000000000000"
  expect factorial(n).expand_within_digits(1_000_000) fails :too_many_digits(1_000_000)
  expect factorial(n).expand_within_digits(no_limit) fails :too_many_digits(no_limit)
  expect factorial(n).pow(-1).expand_within_digits(1000) fails :not_whole
  expect factorial(n).pow(-1).expand_fraction_within_digits(1000) fails :too_many_digits(1000)

  // This value is close to 1, and only its numerator and denominator are huge.
  chance = binomial(2 * n, n).over(integer(4).pow(n))
  expect chance.expand_fraction_within_digits(1000) fails :too_many_digits(1000)
}

test "a minus sign isn't a digit, and zero has one" {
  negative = integer(-1).times(factorial(5))
  expect negative.expand_within_digits(3).to_int() == -120
  expect negative.expand_within_digits(1) fails :too_many_digits(1)

  expect integer(0).expand_within_digits(1).is_zero()
  fraction = integer(0).expand_fraction_within_digits(1)
  expect "{fraction.numerator}/{fraction.denominator}" == "0/1"
  for n in -1..=1 {
    expect integer(n).expand_within_digits(0) fails :too_many_digits(0)
    expect integer(n).expand_fraction_within_digits(0) fails :too_many_digits(0)
  }
}

test "a fraction's sides are counted separately" {
  chance = binomial(10, 5).over(integer(2).pow(40))
  expect "{chance.expand_fraction_within_digits(each(12, 15))}" == "63/274877906944"
  expect chance.expand_fraction_within_digits(8) fails :too_many_digits(8)
  expect chance.expand_within_digits(15) fails :not_whole
}

// Takes the four ways to expand a formula or a sum whose value is known.
fn check_limits(
  value: Value,
  roomy: Natural,
  in_bits: fn(Natural) -> Integer fails Problem,
  in_digits: fn(Natural) -> Integer fails Problem,
  fraction_in_bits: fn(Natural) -> Fraction fails Problem,
  fraction_in_digits: fn(Natural) -> Fraction fails Problem,
) {
  for limit in [value.digits(), max(value.digits(), roomy), no_limit] {
    expect fraction_in_digits(limit) == fraction_in_bits(value.bits())
    if value.is_whole() { expect in_digits(limit) == in_bits(value.bits()) }
  }

  short = value.digits() - 1
  expect fraction_in_digits(short) fails :too_many_digits(short)
  if value.is_whole() {
    expect in_digits(short) fails :too_many_digits(short)
  } else {
    expect in_digits(plain.digits(value.numerator)) fails :not_whole
  }
}

test "a formula has the same value as in bits, and is refused one digit short" (
  recipe: Recipe,
  roomy: Natural,
) {
  sample = samples.of(recipe)
  check_limits(
    sample.value,
    roomy,
    limit => sample.formula.expand(limit),
    limit => sample.formula.expand_within_digits(limit),
    limit => sample.formula.expand_fraction(limit),
    limit => sample.formula.expand_fraction_within_digits(limit),
  )
}

test "the limit is exact beside a power of 10" {
  for digits in 1..=18 {
    power = 10.pow(digits)
    expect integer(power - 1).expand_within_digits(digits).to_int() == power - 1
    expect "{integer(1 - power).pow(-1).expand_fraction_within_digits(digits)}" == "-1/{power - 1}"
    for over in [integer(power), integer(power + 1)] {
      expect over.expand_within_digits(digits) fails :too_many_digits(digits)
      expect over.pow(-1).expand_fraction_within_digits(digits) fails :too_many_digits(digits)
    }
  }

  for zeros in 0..=300 {
    power = integer(10).pow(zeros)
    expect power.expand_within_digits(zeros + 1) == Integer.from_int(10).pow(zeros)
    expect power.expand_within_digits(zeros) fails :too_many_digits(zeros)
  }
}

test "any power of 10 is refused one digit short, without being multiplied out" (drawn: Natural) {
  for zeros in [drawn, 10.pow(12), no_limit] {
    power = integer(10).pow(zeros)
    expect power.expand_within_digits(zeros) fails :too_many_digits(zeros)
    expect power.pow(-1).expand_fraction_within_digits(zeros) fails :too_many_digits(zeros)
  }
}

test "a sum of squared binomials" {
  total = sum(List.filled_by(101, k => binomial(100, k).pow(2)), 1000)
  expect "{total.expand_within_digits(70)}"
    == "90548514656103281165404177077484163874504589675413336841320"
  expect total.expand_within_digits(50) fails :too_many_digits(50)
}

test "a sum that's a fraction" {
  total = sum(List.filled_by(11, k => binomial(10, k).over(factorial(k))), 1000)
  expect "{total.expand_fraction_within_digits(12)}" == "234662231/3628800"
  expect total.expand_fraction_within_digits(5) fails :too_many_digits(5)
}

test "a sum of zero has one digit" {
  term = factorial(each(0, 5, 10.pow(18)))
  for total in [sum([], 0), sum([term, term.times(integer(-1))], 10)] {
    expect total.expand_within_digits(1).is_zero()
    expect total.expand_fraction_within_digits(1) == integer(0).expand_fraction(1)
    expect total.expand_within_digits(0) fails :too_many_digits(0)
    expect total.expand_fraction_within_digits(0) fails :too_many_digits(0)
  }
}

test "a sum has the same value as in bits, and is refused one digit short" (
  recipes: Recipes,
  roomy: Natural,
) {
  terms = recipes.map(samples.of)
  total = sum(samples.formulas(terms), no_limit)
  check_limits(
    samples.total(terms),
    roomy,
    limit => total.expand(limit),
    limit => total.expand_within_digits(limit),
    limit => total.expand_fraction(limit),
    limit => total.expand_fraction_within_digits(limit),
  )
}

test "a sum's limit is exact beside a power of 10" {
  (zeros, shared_zeros, offset) = (each(1, 19, 39, 56, 500), each(0, 7, 6000), each(-1, 0, 1))
  scale = integer(10).pow(shared_zeros)
  total = sum([integer(10).pow(zeros).times(scale), integer(offset).times(scale)], no_limit)
  ten = Integer.from_int(10)
  value = ten.pow(zeros).add_int(offset).mul(ten.pow(shared_zeros))

  digits = zeros + shared_zeros + Int(offset >= 0)
  expect total.expand_within_digits(digits) == value
  expect total.expand_fraction_within_digits(digits).numerator == value
  expect total.expand_within_digits(digits - 1) fails :too_many_digits(_)
  expect total.expand_fraction_within_digits(digits - 1) fails :too_many_digits(_)
}

test "terms that add up to a gigantic power of 10 are refused one digit short" {
  n = 10.pow(18)
  part = integer(10).pow(n - 100)

  // These are the terms of (3 + 7)^100, each times that part.
  terms = List.filled_by(101, k => {
    binomial(100, k).times(integer(3).pow(k)).times(integer(7).pow(100 - k)).times(part)
  })

  total = sum(terms, 1000)
  expect total.expand_within_digits(n) fails :too_many_digits(n)
  expect total.expand_fraction_within_digits(n) fails :too_many_digits(n)
}
