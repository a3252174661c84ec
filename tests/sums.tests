import big { Integer, Nat }
import tasks
import ../factorials { Formula, Fraction, Natural, binomial, factorial, integer, ratio, sum }
import ./plain { Value }
import ./samples { Recipe, Recipes, Sample, Series, no_limit }

fn value_of(formula: Formula) -> Value {
  fraction = formula.expand_fraction(no_limit)
  Value { numerator: fraction.numerator, denominator: fraction.denominator.to_integer() }
}

test "the shared factor times the rest is the sum" (recipes: Recipes) {
  terms = recipes.map(samples.of)
  found = sum(samples.formulas(terms), no_limit)
  rest = Value { numerator: found.rest, denominator: Integer.from_int(1) }
  expect value_of(found.shared_factor).times(rest) == samples.total(terms)
}

test "all that's shared is pulled out, and the limit is on what's left" (recipes: Recipes) {
  check_sharing(recipes.map(samples.of))
}

fn check_sharing(series: [Sample]) {
  terms = samples.formulas(series)
  found = sum(terms, no_limit)
  shared_factor = value_of(found.shared_factor)
  var common = Nat.zero(), total = Nat.zero(), rest = Integer.from_int(0)
  for sample in series {
    left = sample.value.over(shared_factor)
    expect left.is_whole()
    (common, total) = (common.gcd(left.numerator.magnitude), total.add(left.numerator.magnitude))
    rest = rest.add(left.numerator)
  }

  expect found.rest == rest
  if total.is_zero() { return }
  expect common.to_u64() == 1
  expect sum(terms, total.bit_length() + 1).rest == rest
  expect sum(terms, total.bit_length() - 1) fails :too_large(_)
}

test "so it is in a series whose terms are written alike" (series: Series) {
  check_sharing(samples.of_series(series))
}

test "so it is when two series take turns" (first: Series, second: Series) {
  var mixed = samples.of_series(first)
  for at, sample in take samples.of_series(second) { mixed.insert(min(2 * at, mixed.size), sample) }
  check_sharing(mixed)
}

test "a Racah sum" {
  terms = List.filled_by(9, k => {
    below: List<Natural> = [k + 130, k + 3, k, k + 8, 8 - k, 141 - k, 20 - k]
    var value = plain.factorial(k + 311).times(plain.integer(1 - k % 2 * 2))
    for n in below { value = value.over(plain.factorial(n)) }
    Sample { formula: ratio([k + 311], below).times(integer(-1).pow(k)), value }
  })

  check_sharing(terms)
  expect sum(samples.formulas(terms), no_limit).expand(no_limit) == samples.total(terms).numerator
}

test "gigantic terms that are nearly all shared" {
  n = 1_000_000_000_000_000_000
  found = sum([factorial(n + 1), factorial(n).times(integer(-1)), factorial(n - 1)], 130)
  expect found.rest == Integer.from_int(n).pow(2).add_int(1)
  expect found.shared_factor.over(factorial(n - 1)).expand(1).to_int() == 1
}

test "a row of Pascal's triangle, in enough terms for several cores" {
  row = List.filled_by(301, k => binomial(300, k))
  expect sum(row, 302).rest == Integer.from_int(2).pow(300)
  expect sum(row, 300) fails :too_large(_)
}

test "series whose terms are too long to walk through" {
  n = 5000
  squares = List.filled_by(n + 1, k => binomial(n, k).pow(2))
  expect sum(squares, no_limit).expand(no_limit) == binomial(2 * n, n).expand(no_limit)

  // Dixon's identity has alternating signs, and for an odd n everything cancels.
  for m in [2001, 2002] {
    cubes = List.filled_by(m + 1, k => binomial(m, k).pow(3).times(integer(-1).pow(k)))
    half = m / 2
    expected = ratio([3 * half], [half, half, half]).times(integer(m % 2 - 1))
    expect sum(cubes, no_limit).expand(no_limit) == expected.expand(no_limit)
  }
}

test "terms that could never be added are refused at once" {
  n = 1_000_000_000_000_000_000
  expect sum([integer(1), factorial(n)], no_limit) fails :too_large(_)
  expect sum([factorial(n), integer(1)], no_limit) fails :too_large(_)
  expect sum([binomial(2 * n, n), integer(4).pow(n)], 1000) fails :too_large(_)
}

test "a sum is expanded at its own size, and refused one bit below" (recipes: Recipes) {
  terms = recipes.map(samples.of)
  found = sum(samples.formulas(terms), no_limit)
  value = samples.total(terms)
  expect found.expand_fraction(value.bits())
    == Fraction { numerator: value.numerator, denominator: value.denominator.magnitude }
  expect found.expand_fraction(value.bits() - 1) fails :too_large(_)

  if value.is_whole() {
    bits = value.numerator.magnitude.bit_length()
    expect found.expand(bits) == value.numerator
    if bits > 0 { expect found.expand(bits - 1) fails :too_large(_) }
  } else {
    expect found.expand(value.numerator.magnitude.bit_length()) fails :not_whole
  }
}

test "fractions that add up to a whole number" {
  // These are the chances of each number of sixes in 200 throws of a die.
  chances = List.filled_by(
    201,
    k => binomial(200, k).times(integer(5).pow(200 - k)).over(integer(6).pow(200)),
  )
  expect sum(chances, 1000).expand(1).to_int() == 1
}

type Exponent = Int where 0 <= it <= 70

test "just part of a prime's power cancels" (above: Exponent, below: Exponent) {
  // The terms add up to 3^above / 3^below, which none of them shows.
  part = integer(3).pow(-below)
  terms = List.filled_by(above + 1, k => binomial(above, k).times(integer(2).pow(k)).times(part))
  expect sum(terms, 1000).expand_fraction(1000)
    == integer(3).pow(above - below).expand_fraction(1000)
}

test "sums of zero, and sums too large to expand" {
  huge = factorial(1_000_000_000_000_000_000)
  expect sum([], 0).expand(0).is_zero()
  expect sum([huge, integer(0), huge.times(integer(-1))], 10).expand(0).is_zero()
  expect sum([huge, huge], 10).expand(1000) fails :too_large(1000)
  expect sum([huge.pow(-1)], 10).expand_fraction(1000) fails :too_large(1000)
}

type Vast = Int where 1 << 36 <= it <= 1 << 50
type SmallBase = Int where 2 <= it <= 1000
type Copies = Int where 1 <= it <= 12

// Multiplying any of these denominators out would take gigabytes.
test "a fraction is refused without multiplying out its denominator" (
  base: SmallBase,
  n: Vast,
  copies: Copies,
) {
  // The sum's rest is a multiple of the base, so some of the denominator does cancel.
  multiples = List.filled(copies, integer(base)) + [integer(base).pow(2)]
  power = integer(base).pow(-n)
  tasks.isolated(limits: tasks.Limits { memory: 64 << 20 }, () => {
    for part in [power, factorial(n).pow(-1), power.times(integer(1009).pow(2 * n))] {
      expect sum(multiples.map(each => each.times(part)), 100).expand(no_limit) fails :not_whole
    }

    nearly_enough = (F64(n) * F64(base).log2()).to_int_clamped(0, no_limit) - 100
    expect sum(multiples.map(each => each.times(power)), 100)
      .expand_fraction(nearly_enough) fails :too_large(_)
  })
}

test "two fractions and a zero, worked by hand" {
  total = sum([integer(6).pow(-1), integer(0), integer(10).pow(-1)], 10)
  expect "{total.shared_factor.expand_fraction(no_limit)}" == "1/30" and total.rest.to_int() == 8
  expect "{total.expand_fraction(4)}" == "4/15"
  expect "{total.expand_fraction_within_digits(2)}" == "4/15"
  expect total.expand_fraction(3) fails :too_large(3)
  expect total.expand_fraction_within_digits(1) fails :too_many_digits(1)
  expect total.residue(14) == 4
}

test "the limit is on the numbers that are added, however small their total is" {
  terms = [factorial(1000), integer(1), factorial(1000).times(integer(-1))]
  expect sum(terms, 100) fails :too_large(100)
  expect sum(terms, 10_000).expand(1).to_int() == 1
}

test "the order of the terms may decide whether a power overflows" {
  largest = Int.max_value()
  one = integer(6).pow(largest).over(integer(2).pow(largest)).over(integer(3).pow(largest))
  expect sum([integer(2), one], 100).expand(100).to_int() == 3
  expect sum([one, integer(2)], 100) fails :power_overflow
}
