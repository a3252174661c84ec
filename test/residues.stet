// Checks residues that take too long for the tests, and that each fits in 500 MB with its terms.

import factorials { Formula, Problem, binomial, integer, ratio, residue_of_sum, sum }
import random
import ./budget { check_within }
import ./direct { check, fails_with, plus, prime, times, usual_prime }

const huge = 10.pow(18)
const limits = budget.memory_only(500_000_000)

fn check_large_primes() {
  formula = binomial(huge - 50, 4 * huge / 10)
  check_within(limits, "a remainder modulo a large prime", () => {
    formula.remainder(usual_prime) == 613_719_575
  })

  check("the residue agrees", formula.residue(usual_prime) == 613_719_575)

  // By Ljunggren's congruence, C(ap, bp) is C(a, b) modulo p^3.
  for (p, exponent) in [(2_097_143, 3), (9_999_991, 2)] {
    (a, b, modulus) = (huge / p, 1000, p.pow(exponent))
    check(
      "Ljunggren's congruence modulo {p}^{exponent}",
      binomial(a * p, b * p).over(binomial(a, b)).residue(modulus) == 1,
    )
  }
}

fn check_unrelated_terms() {
  terms = List.filled_by(1001, k => binomial(huge, k * 10.pow(15)))
  check_within(limits, "a thousand huge binomials", () => {
    residue_of_sum(terms, huge, 100) == 367_233_689_011_838_722
  })

  check("adding them is refused", fails_with(:too_large(100), () => sum(terms, 100)))
}

fn shuffled(take terms: List<Formula>) -> List<Formula> {
  var rng = random.new(1)
  rng.shuffle(edit terms)
  terms
}

fn apery_terms(p: Int) -> List<Formula> fails Problem {
  List.filled_by(p + 1, k => binomial(p, k).pow(2).times(binomial(p + k, k).pow(2)))
}

fn check_long_series() {
  p = 1_000_003
  check_within(limits, "an Apéry number", () => residue_of_sum(apery_terms(p), p.pow(3), 100) == 5)
  check_within(limits, "the same in any order", () => {
    residue_of_sum(shuffled(apery_terms(p)), p.pow(3), 100) == 5
  })

  check_within(limits, "a million cubes", () => {
    cubes = List.filled_by(1_000_001, k => binomial(1_000_000, k).pow(3))
    residue_of_sum(cubes, usual_prime, 100) == 572_571_390
  })

  // These factorials are beyond any table, and the modulus is beyond any blocks.
  var term = 1, expected = 1
  for k in 1..1_000_000 {
    term = times(term, huge + k)
    expected = plus(expected, term)
  }

  check_within(limits, "a million rising factorials", () => {
    residue_of_sum(List.filled_by(1_000_000, k => ratio([huge + k], [huge])), prime, 0) == expected
  })
}

// The terms add up to 30^n / 6^n, and their rest has millions of bits.
fn check_long_rest(n: Int) {
  part = integer(6).pow(-n)
  terms = List.filled_by(n + 1, k => binomial(n, k).times(integer(29).pow(k)).times(part))
  check_within(limits, "a long rest cancels a denominator", () => {
    sum(terms, 5 * n).residue(6.pow(24)) == integer(5).pow(n).remainder(6.pow(24))
  })
}

fn main() {
  check_large_primes()
  check_unrelated_terms()
  check_long_series()
  check_long_rest(500_000)
}
