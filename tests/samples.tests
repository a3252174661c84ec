// Builds a generated formula twice: with the package, and by direct multiplication and division.

import ../factorials { Formula }
import ./plain { Value }

pub const no_limit = Int.max_value()

type Small = Int where 0 <= it <= 120
type Few = Int where 0 <= it <= 6
type Power = Int where -3 <= it <= 3

// `falling(n, k)` is (n + k)! / n!, for an n whose factorial could never be multiplied out.
type Base = factorial(Small) | binomial(Small, Small) | integer(i16) | falling(u32, Few)

pub data Factor { base: Base, power: Power }
pub type Recipe = List<Factor> where it.size <= 6
pub type Recipes = List<Recipe> where it.size <= 6
pub data Sample { formula: Formula, value: Value }

fn of_base(base: Base) -> Sample {
  match base {
    :factorial(n) => Sample { formula: factorials.factorial(n), value: plain.factorial(n) }
    :binomial(n, k) => Sample {
      formula: factorials.binomial(n, k),
      value: if k > n {
        plain.integer(0)
      } else {
        plain.range_product(k, n).over(plain.factorial(n - k))
      },
    }
    :integer(n) => Sample { formula: factorials.integer(n), value: plain.integer(n) }
    :falling(n, k) => Sample {
      formula: factorials.ratio([Int(n) + k], [n]),
      value: plain.range_product(n, Int(n) + k),
    }
  }
}

pub fn of(recipe: Recipe) -> Sample {
  var formula = factorials.integer(1), value = plain.integer(1)
  for factor in recipe {
    base = of_base(factor.base)

    // Dividing by zero has tests of its own.
    power = if base.value.numerator.is_zero() { factor.power.abs() } else { factor.power }
    formula = if power == -1 {
      formula.over(base.formula)
    } else {
      formula.times(base.formula.pow(power))
    }

    value = value.times(base.value.pow(power))
  }

  Sample { formula, value }
}

pub fn formulas(terms: [Sample]) -> List<Formula> { terms.map(term => term.formula) }

// Adds the terms' values directly.
pub fn total(terms: [Sample]) -> Value {
  var value = plain.integer(0)
  for term in terms { value = value.plus(term.value) }
  value
}

type Stride = Int where -3 <= it <= 3
type Length = Int where 1 <= it <= 24
type Start = low(u8) | high(u16) | huge(u32)

// In term k, this is ((n + k * stride)! / n!)^power, where n is `start` plus 72.
data Moving { start: Start, stride: Stride, power: Power }

pub data Series { parts: List<Moving> where it.size <= 4, length: Length, signs: u32 }

pub fn of_series(series: Series) -> List<Sample> {
  List.filled_by(series.length, k => {
    sign = if (series.signs >> k) & 1 == 1 { -1 } else { 1 }
    var formula = factorials.integer(sign), value = plain.integer(sign)
    for part in series.parts {
      n = 72 + match part.start {
        :low(start) => Int(start)
        :high(start) => Int(start) % 5000
        :huge(start) => Int(start)
      }

      end = n + k * part.stride
      formula = formula.times(factorials.ratio([end], [n]).pow(part.power))
      value =
        value.times(plain.range_product(n, end).over(plain.range_product(end, n)).pow(part.power))
    }

    Sample { formula, value }
  })
}
