// Checks that formulas which are each made from the one before take little time and memory.

import factorials { Formula, Problem, integer, product, residue_of_sum, sum }
import random
import ./budget { check_within }
import ./direct { plus, prime, times, usual_prime }

const length = 20_000
const most_bytes = 250_000_000
const limits = budget.timed(most_bytes)

fn check_series(stride: Int, expected: Int) {
  check_within(limits, "the series of ({stride}k + 1) / ({stride}k + {stride})", () => {
    var terms = List<Formula>(), term = integer(1)
    for k in 0..length {
      terms.push(term)
      term = term.times(integer(stride * k + 1)).over(integer(stride * k + stride))
    }

    sum(terms, 1_000_000).residue(usual_prime) == expected
      and residue_of_sum(terms, usual_prime, 1_000_000) == expected
  })
}

fn check_running_product() {
  check_within(limits, "a running product that comes second", () => {
    var total = integer(1)
    for k in 1..=100_000 { total = integer(2 * k - 1).times(total) }
    total.remainder(usual_prime) == 153_768_594
  })
}

// The ways to write `term * above / below`.
type Step = first | second | listed | inverted

fn Step.apply(self, term: Formula, above: Formula, below: Formula) -> Formula fails Problem {
  match self {
    :first => term.times(above).over(below)
    :second => above.over(below).times(term)
    :listed => product([above, term, below.pow(-1)])
    :inverted => above.over(below.over(term))
  }
}

// A formula, whose value is `above / below` modulo the prime.
data Known { formula: Formula, above: Int, below: Int }

// Each term is the one before times a ratio of two drawn polynomials.
fn drawn_series(edit rng: random.Rng, step: Step) -> List<Known> fails Problem {
  coefficients = List.filled_by(4, _ => 1 + rng.below(9))
  squares = rng.below(2)
  var terms = List<Known>(), term = Known { formula: integer(1), above: 1, below: 1 }
  for k in 0..length {
    terms.push(term)
    above = (squares * k + coefficients[0]) * k + coefficients[1]
    below = (1 + coefficients[2]) * k + coefficients[3]
    term = Known {
      formula: step.apply(term.formula, integer(above), integer(below)),
      above: times(term.above, above),
      below: times(term.below, below),
    }
  }

  terms
}

fn has_right_total(terms: [Known]) -> Bool fails Problem {
  var above = 0, below = 1
  for term in terms {
    above = plus(times(above, term.below), times(term.above, below))
    below = times(below, term.below)
  }

  formulas = terms.map(term => term.formula)
  found = sum(formulas, direct.no_limit).residue(prime)
  times(found, below) == above and residue_of_sum(formulas, prime, 0) == found
}

fn check_drawn_series(seed: Int, step: Step) {
  check_within(limits, "a drawn series whose term is {step}", () => {
    var rng = random.new(seed)
    has_right_total(drawn_series(edit rng, step))
  })
}

// The terms that are added are made in turn from those of two series.
fn check_derived_series(seed: Int) {
  check_within(budget.timed(2 * most_bytes), "the squares of one drawn series over another", () => {
    var rng = random.new(seed)
    (upper, lower) = (drawn_series(edit rng, :first), drawn_series(edit rng, :second))
    has_right_total(List.filled_by(length, k => Known {
      formula: integer(4 * k + 1).times(upper[k].formula.pow(2)).over(lower[k].formula),
      above: times(times(4 * k + 1, direct.pow(upper[k].above, 2)), lower[k].below),
      below: times(direct.pow(upper[k].below, 2), lower[k].above),
    }))
  })
}

fn main() {
  check_series(2, 757_525_277)
  check_series(3, 525_103_940)
  check_running_product()
  for seed, step in Step.all { check_drawn_series(seed, step) }
  check_derived_series(1)
}
