// Whole numbers that no search of the primes could get through, divided by a few integers.

import random
import ../factorials { Formula, Natural, binomial, factorial, integer, product, ratio }

test "a product of two huge binomials, over a few integers" {
  ways = binomial(10.pow(12), 4 * 10.pow(11)).times(binomial(7 * 10.pow(11), 3 * 10.pow(11) + 1))
  half = ways.over(integer(2))
  expect half.is_whole() and half.trailing_zeros() == 18
  expect ways.over(integer(2).pow(46)).is_whole() and ways.over(integer(1_000_003)).is_whole()
  expect half.over(integer(3)).over(integer(1_000_000_007)).is_whole()
  for divisor in [integer(2).pow(47), integer(1_000_003).pow(2)] {
    expect not ways.over(divisor).is_whole()
    expect ways.over(divisor).trailing_zeros() fails :not_whole
    expect ways.over(divisor).remainder(1_000_000_007) fails :not_whole
  }
}

// This is as likely to be short as long.
fn drawn_number(edit rng: random.Rng, most_bits: Int) -> Int {
  2 + rng.below(1 << rng.below(most_bits + 1))
}

fn drawn_whole(edit rng: random.Rng) -> Formula {
  match rng.below(5) {
    0 => integer(drawn_number(edit rng, 62))
    1 => factorial(drawn_number(edit rng, 62))
    2 => {
      parts = List.filled_by(drawn_number(edit rng, 9), _ => Natural(rng.below(1 << 50)))
      ratio([parts.sum(part => Int(part))], parts)
    }
    else => binomial((1 << 61) + rng.below(1 << 61), rng.below(1 << 61))
  }
}

// Divides in one of the ways to write that.
fn divided(edit rng: random.Rng, formula: Formula, divisor: Formula) -> Formula {
  match rng.below(5) {
    0 => formula.over(divisor)
    1 => formula.times(divisor.pow(-1))
    2 => integer(7).over(divisor).times(formula)
    3 => formula.over(divisor.over(integer(-7)))
    else => product([divisor.pow(-1), formula]).pow(2)
  }
}

fn check_wholeness(formula: Formula, divisors: [Formula]) {
  is_whole = product(divisors).prime_powers().all(power => formula.exponent_of(power.prime) >= 0)
  expect formula.is_whole() == is_whole
  if is_whole {
    expect formula.trailing_zeros(2) == formula.exponent_of(2)
    expect formula.remainder(3) == formula.residue(3)
    expect formula.is_divisible_by(integer(5)) == (formula.exponent_of(5) > 0)
  } else {
    expect formula.trailing_zeros() fails :not_whole
    expect formula.remainder(3) fails :not_whole
  }
}

test "the primes of its divisors say if any such product is whole" (seed: u64) {
  var rng = random.new(seed), divisors = List<Formula>()
  var formula = drawn_whole(edit rng).times(drawn_whole(edit rng))
  most_bits = [4, 20, 62][rng.below(3)]
  for _ in 0..=rng.below(8) {
    divisor = integer(drawn_number(edit rng, most_bits)).pow(1 + rng.below(3))
    formula = divided(edit rng, formula, divisor)
    divisors.push(divisor)
    if rng.below(2) == 0 { formula = drawn_whole(edit rng).times(formula) }
  }

  check_wholeness(formula, divisors)
}

test "so they do for many divisors, for the largest, and for small factorials" {
  (n, largest) = (10.pow(18), Int.max_value())
  ways = binomial(n, 4 * n / 10).times(binomial(7 * n / 10, 3 * n / 10 + 1))
  lists: List<List<Formula>> = [
    List.filled_by(40, k => integer(n / 10 + 7 * k)),
    List.filled_by(300, k => integer(2 * k + 1)),
    [integer(largest), integer(Int.min_value())],
    [integer(1 << 62).pow(largest), integer(3.pow(39)).pow(largest)],
    [factorial(3), factorial(12), binomial(n, 2)],
  ]

  for divisors in lists {
    for power in [1, 1000] {
      var formula = ways.pow(power)
      for divisor in divisors { formula = formula.over(divisor) }
      check_wholeness(formula, divisors)
    }
  }

  check_wholeness(ways.times(integer(1 << 62).pow(Int.min_value())), [integer(2)])
  check_wholeness(ways.over(integer(2)).pow(1 << 61), [integer(2)])
}
