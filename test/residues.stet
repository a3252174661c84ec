// Checks residues that take too long for the tests, and that each fits in 500 MB with its terms.

import factorials { Formula, Problem, binomial, integer, ratio, residue_of_sum, sum }
import random
import tasks
import ./direct { check, plus, prime, times }

const huge = 10.pow(18)
const usual_prime = 1_000_000_007

// Work that's under a limit stays on one core, so it's then run again on all of them.
fn check_in_memory(name: Str, is_right: fn() -> Bool fails Problem) {
  limits = tasks.Limits { memory: 500_000_000 }
  check(name, tasks.isolated(limits, () => is_right()) and is_right())
}

fn check_large_primes() {
  formula = binomial(huge - 50, 4 * huge / 10)
  check_in_memory("a remainder modulo a large prime", () => {
    formula.remainder(usual_prime) == 613_719_575
  })

  check("the residue agrees", formula.residue(usual_prime) == 613_719_575)

  // By Ljunggren's congruence, C(ap, bp) is C(a, b) modulo p^3.
  for (p, exponent) in [(2_097_143, 3), (9_999_991, 2)] {
    (a, b, modulus) = (huge / p, 1000, p.pow(exponent))
    check(
      "Ljunggren's congruence modulo {p}^{exponent}",
      binomial(a * p, b * p).over(binomial(a, b)).residue(modulus) == 1,
    )
  }
}

fn check_unrelated_terms() {
  terms = List.filled_by(1001, k => binomial(huge, k * 10.pow(15)))
  check_in_memory("a thousand huge binomials", () => {
    residue_of_sum(terms, huge, 100) == 367_233_689_011_838_722
  })

  _ = sum(terms, 100) catch :too_large(_) { return check("adding them is refused", true) }
  check("adding them is refused", false)
}

fn shuffled(take terms: List<Formula>) -> List<Formula> {
  var rng = random.new(1)
  rng.shuffle(edit terms)
  terms
}

fn apery_terms(p: Int) -> List<Formula> fails Problem {
  List.filled_by(p + 1, k => binomial(p, k).pow(2).times(binomial(p + k, k).pow(2)))
}

fn check_long_series() {
  p = 1_000_003
  check_in_memory("an Apéry number", () => residue_of_sum(apery_terms(p), p.pow(3), 100) == 5)
  check_in_memory("the same in any order", () => {
    residue_of_sum(shuffled(apery_terms(p)), p.pow(3), 100) == 5
  })

  check_in_memory("a million cubes", () => {
    cubes = List.filled_by(1_000_001, k => binomial(1_000_000, k).pow(3))
    residue_of_sum(cubes, usual_prime, 100) == 572_571_390
  })

  // These factorials are beyond any table, and the modulus is beyond any blocks.
  var term = 1, expected = 1
  for k in 1..1_000_000 {
    term = times(term, huge + k)
    expected = plus(expected, term)
  }

  check_in_memory("a million rising factorials", () => {
    residue_of_sum(List.filled_by(1_000_000, k => ratio([huge + k], [huge])), prime, 0) == expected
  })
}

// The terms add up to 30^n / 6^n, and their rest has millions of bits.
fn check_long_rest(n: Int) {
  part = integer(6).pow(-n)
  terms = List.filled_by(n + 1, k => binomial(n, k).times(integer(29).pow(k)).times(part))
  check_in_memory("a long rest cancels a denominator", () => {
    sum(terms, 5 * n).residue(6.pow(24)) == integer(5).pow(n).remainder(6.pow(24))
  })
}

fn main() {
  check_large_primes()
  check_unrelated_terms()
  check_long_series()
  check_long_rest(500_000)
}
