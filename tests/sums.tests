import big { Integer, Nat }
import ../factorials { Formula, binomial, factorial, integer, ratio, sum }
import ./plain { Value }
import ./samples { Recipe }

const no_limit = Int.max_value()

type Recipes = List<Recipe> where it.size <= 6

fn value_of(formula: Formula) -> Value {
  fraction = formula.expand_fraction(no_limit)
  Value { numerator: fraction.numerator, denominator: fraction.denominator.to_integer() }
}

fn plain_total(recipes: Recipes) -> Value {
  var total = plain.integer(0)
  for recipe in recipes { total = total.plus(samples.of(recipe).value) }
  total
}

test "the shared factor times the rest is the sum" (recipes: Recipes) {
  found = sum(recipes.map(recipe => samples.of(recipe).formula), no_limit)
  rest = Value { numerator: found.rest, denominator: Integer.from_int(1) }
  expect value_of(found.shared_factor).times(rest) == plain_total(recipes)
}

test "all that's shared is pulled out, and the limit is on what's left" (recipes: Recipes) {
  terms = recipes.map(recipe => samples.of(recipe).formula)
  shared_factor = value_of(sum(terms, no_limit).shared_factor)
  var common = Nat.zero(), total = Nat.zero()
  for recipe in recipes {
    left = samples.of(recipe).value.over(shared_factor)
    expect left.is_whole()
    (common, total) = (common.gcd(left.numerator.magnitude), total.add(left.numerator.magnitude))
  }

  if total.is_zero() { return }
  expect common.to_u64() == 1
  expect sum(terms, total.bit_length() + 1) succeeds
  expect sum(terms, total.bit_length() - 1) fails :too_large(_)
}

test "gigantic terms that are nearly all shared" {
  n = 1_000_000_000_000_000_000
  found = sum([factorial(n + 1), factorial(n).times(integer(-1)), factorial(n - 1)], 130)
  expect found.rest == Integer.from_int(n).pow(2).add_int(1)
  expect found.shared_factor.over(factorial(n - 1)).expand(1).to_int() == 1
}

test "a row of Pascal's triangle, in enough terms for several cores" {
  row = List.filled_by(301, k => binomial(300, k))
  expect sum(row, 302).rest == Integer.from_int(2).pow(300)
  expect sum(row, 300) fails :too_large(_)
}

test "terms that could never be added are refused at once" {
  n = 1_000_000_000_000_000_000
  expect sum([integer(1), factorial(n)], no_limit) fails :too_large(_)
  expect sum([factorial(n), integer(1)], no_limit) fails :too_large(_)
  expect sum([binomial(2 * n, n), integer(4).pow(n)], 1000) fails :too_large(_)
}
