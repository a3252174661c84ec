// A tour of the package, from a hand of cards to numbers that could never be written out.

import factorials { binomial, factorial, integer, ratio }

const max_bits = 10_000

fn main() {
  Console.print("Poker hands: {binomial(52, 5).expand(max_bits)}")

  deals = ratio([52], [13, 13, 13, 13])
  Console.print("Bridge deals: {deals.expand(max_bits)}")
  powers = deals.prime_powers().map(power => "{power.prime}^{power.exponent}")
  Console.print("  which is {powers.join(" ")}")

  // A limit can be in decimal digits too.
  Console.print("  in 40 digits: {deals.expand_within_digits(40)}")
  _ = deals.expand_within_digits(20) catch e { Console.print("  and in 20: {e}") }

  // A ratio needn't be whole.
  one_ace_each = factorial(4).times(ratio([48], [12, 12, 12, 12])).over(deals)
  Console.print("Chance that each player has an ace: {one_ace_each.expand_fraction(max_bits)}")

  // The factorials can be of any size, as long as what's asked for is small.
  n = 10.pow(18)
  Console.print("C(10^18, 3): {binomial(n, 3).expand(max_bits)}")
  Console.print("Zeros at the end of (10^18)!: {factorial(n).trailing_zeros()}")
  Console.print("7 divides C(10^18, 10^17): {binomial(n, n / 10).is_divisible_by(integer(7))}")
  Console.print(
    "C(2000000, 1000000) mod 10^9 + 7: {binomial(2_000_000, 1_000_000).remainder(1_000_000_007)}"
  )
  _ = factorial(n).expand(max_bits) catch e { Console.print("(10^18)! is refused: {e}") }

  // The orders of 20 things that leave none in its place are 20!/0! - 20!/1! + 20!/2! - …
  terms = List.filled_by(21, k => ratio([20], [k]).times(integer(-1).pow(k)))
  Console.print("Derangements of 20: {factorials.sum(terms, max_bits).expand(max_bits)}")

  // These terms share (10^18)!, so only a small number is left to add.
  total = factorials.sum([factorial(n), factorial(n + 1)], max_bits)
  Console.print("(10^18)! + (10^18 + 1)! is (10^18)! times {total.rest}")

  // A residue is a value modulo a number, and a fraction can have one too.
  Console.print("A chance of one ace each, mod 10^9 + 7: {one_ace_each.residue(1_000_000_007)}")
  _ = one_ace_each.residue(35) catch e { Console.print("  and mod 35: {e}") }
  Console.print("C(2^60 - 1, 4 * 10^17) mod 2: {binomial((1 << 60) - 1, 4 * n / 10).residue(2)}")

  p = 1009
  apery = List.filled_by(p + 1, k => binomial(p, k).times(binomial(p + k, k)).pow(2))
  Console.print(
    "Apéry number {p}, mod {p}^3: {factorials.residue_of_sum(apery, p.pow(3), max_bits)}"
  )
}
