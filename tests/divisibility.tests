import random
import ../factorials { Formula, Natural, binomial, factorial, integer, product, ratio }
import ./plain
import ./samples { Recipe }

const quintillion = 1_000_000_000_000_000_000

test "a formula is whole when division leaves nothing over" (recipe: Recipe) {
  sample = samples.of(recipe)
  expect sample.formula.is_whole() == sample.value.is_whole()
}

// Random formulas are seldom close to the line between whole and not, and many of these are.
test "every small ratio of two factorials to three" {
  values = List.filled_by(13, plain.factorial)
  for a in 0..13 {
    for b in 0..=a {
      for c in 0..=a {
        for d in 0..=c {
          for e in 0..=d {
            value = values[a].times(values[b]).over(values[c].times(values[d]).times(values[e]))
            expect ratio([a, b], [c, d, e]).is_whole() == value.is_whole()
          }
        }
      }
    }
  }
}

test "Chebyshev's ratio is whole, though it's no product of binomials" {
  n = 50_000
  chebyshev = ratio([30 * n, n], [15 * n, 10 * n, 6 * n])
  expect chebyshev.is_whole()

  // This prime is above all the factorials.
  expect not chebyshev.is_divisible_by(integer(1_500_007))
}

test "divisibility is that of the values" (a: Recipe, b: Recipe) {
  (dividend, divisor) = (samples.of(a), samples.of(b))
  if divisor.formula.sign == 0 {
    expect dividend.formula.is_divisible_by(divisor.formula) fails :division_by_zero
  } else {
    expect dividend.formula.is_divisible_by(divisor.formula)
      == dividend.value.over(divisor.value).is_whole()
  }
}

type SmallBase = Int where 2 <= it <= 400

test "trailing zeros are those of the value" (recipe: Recipe, base: SmallBase) {
  sample = samples.of(recipe)
  if sample.formula.sign == 0 {
    expect sample.formula.trailing_zeros(base) fails :zero
  } else if sample.value.is_whole() {
    expect sample.formula.trailing_zeros(base) == plain.times_divided(sample.value.numerator, base)
  } else {
    expect sample.formula.trailing_zeros(base) fails :not_whole
  }
}

test "factorials that no sieve could reach are answered at once" {
  n = quintillion
  expect factorial(n).trailing_zeros() == 249_999_999_999_999_995
  expect ratio([3 * n], [n, n, n]).is_whole()
  expect binomial(2 * n, n).is_divisible_by(integer(n + 1))
  expect not ratio([n], [n / 2, n / 2 + 1000]).is_whole()
  expect not factorial(n).is_divisible_by(integer(n + 3))  // This is a prime.

  // By Kummer's theorem, this is the number of carries in adding n to n.
  expect binomial(2 * n, n).trailing_zeros(2) == n.count_ones()
}

test "powers that overflow while the denominator is being cleared" {
  huge = integer(6).pow(Int.max_value()).times(ratio([11], [9]).pow(Int.max_value()))
  formula = huge.times(ratio([21], [19]).pow(Int.max_value()))
  expect formula.is_divisible_by(integer(2)) and not formula.is_divisible_by(integer(13))
}

test "multinomials that no sieve could reach are answered at once" {
  parts = List.filled_by(5000, k => Natural(10.pow(12) + 1_000_003 * k))
  expect ratio([parts.sum(part => Int(part))], parts).is_whole()

  n = quintillion
  (thirds, uneven) = (ratio([3 * n], [n, n, n]), ratio([2 * n], [n, n / 2, n / 2]))
  expect thirds.times(uneven).trailing_zeros(2) == 5 * n.count_ones() - (3 * n).count_ones()
  expect uneven.is_divisible_by(integer(700_000_000_000_000_033))  // This is a prime.
}

type PartCount = Int where 1 <= it <= 3000
type Positive = Int where it >= 1

// Parts of every length, many of which are far beyond any sieve. Some come twice.
fn drawn_parts(edit rng: random.Rng, count: PartCount) -> List<Natural> {
  var parts = List<Natural>()
  while parts.size < count {
    parts.grow_by(1 + rng.below(2), rng.below(1 << (50 - rng.below(50))))
  }

  parts
}

fn multinomial(parts: [Natural]) -> Formula { ratio([parts.sum(part => Int(part))], parts) }

test "any multinomial is found whole, however it's written" (seed: Int, count: PartCount) {
  var rng = random.new(seed)
  parts = drawn_parts(edit rng, count)
  written_out =
    factorial(parts.sum(part => Int(part))).over(product(parts.map(part => factorial(part))))
  expect multinomial(parts).is_whole() and written_out.is_whole() and written_out.pow(3).is_whole()
}

test "so is a product of them, and any number's primes say if it divides that" (
  seed: Int,
  count: PartCount,
  divisor: Positive,
) {
  var rng = random.new(seed)
  whole = multinomial(drawn_parts(edit rng, count)).times(multinomial(drawn_parts(edit rng, 3)))
  expect whole.times(integer(divisor)).is_whole()
  for n in [divisor, 1 + rng.below(1 << 50)] {
    expect whole.is_divisible_by(integer(n))
      == integer(n).prime_powers().all(power => whole.exponent_of(power.prime) >= power.exponent)
  }
}
