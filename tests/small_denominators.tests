// Whole numbers that no search of the primes could get through, divided by a few integers.

import ../factorials { binomial, integer }

test "a product of two huge binomials, over a few integers" {
  ways = binomial(10.pow(12), 4 * 10.pow(11)).times(binomial(7 * 10.pow(11), 3 * 10.pow(11) + 1))
  half = ways.over(integer(2))
  expect half.is_whole() and half.trailing_zeros() == 18
  expect ways.over(integer(2).pow(46)).is_whole() and ways.over(integer(1_000_003)).is_whole()
  expect half.over(integer(3)).over(integer(1_000_000_007)).is_whole()
  for divisor in [integer(2).pow(47), integer(1_000_003).pow(2)] {
    expect not ways.over(divisor).is_whole()
    expect ways.over(divisor).trailing_zeros() fails :not_whole
    expect ways.over(divisor).remainder(1_000_000_007) fails :not_whole
  }
}
