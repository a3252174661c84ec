// Checks that series which are quick to add stay quick when their terms are listed in another
// order.

import factorials { Formula, Problem, binomial, factorial, integer, ratio, sum }
import random
import tasks
import ./direct { check }

const usual_prime = 1_000_000_007
const max_bits = 10.pow(10)

// The terms may take this many times as long as they do in order, and some time to spare.
const most_slowdown = 4
const spare_time = 5s

// `mixed` has the same terms as `in_order`. Returns the residue of their sum.
fn checked_residue(name: Str, in_order: [Formula], mixed: [Formula]) -> Int {
  start = Clock.monotonic()
  expected = tasks.isolated(tasks.Limits { cpu: :total(60s) }, () => sum(in_order, max_bits))
  most_time = (Clock.monotonic() - start) * most_slowdown + spare_time
  limits = tasks.Limits { cpu: :total(most_time), memory: 500_000_000 }

  // Work that's under a limit stays on one core, so it's then run again on all of them.
  totals = [tasks.isolated(limits, () => sum(mixed, max_bits)), sum(mixed, max_bits)]
  check(name, totals.all(total => {
    total.rest == expected.rest
      and total.shared_factor.over(expected.shared_factor).prime_powers().is_empty()
  }))

  expected.residue(usual_prime)
}

fn joined(series: [List<Formula>]) -> List<Formula> { series.flat_map(terms => copy terms) }

// Lists the first term of each series, then the second of each that has one, and so on.
fn in_turns(series: [List<Formula>]) -> List<Formula> {
  var mixed = List<Formula>()
  for at in 0..(series.map(terms => terms.size).max() else 0) {
    for terms in series {
      if at < terms.size { mixed.push(terms[at]) }
    }
  }

  mixed
}

// The terms of `scale * arctan(1 / n)`.
fn arctangent(scale: Int, n: Int, count: Int) -> List<Formula> fails Problem {
  List.filled_by(count, k => {
    integer(scale)
      .times(integer(-1).pow(k))
      .over(integer(2 * k + 1))
      .over(integer(n).pow(2 * k + 1))
  })
}

fn check_turns(name: Str, series: [List<Formula>], expected: Int) {
  check("their residue", checked_residue(name, joined(series), in_turns(series)) == expected)
}

fn check_known_sums() {
  n = 200_000
  squares = List.filled_by(n + 1, k => binomial(n, k).pow(2))
  half_row = List.filled_by(n + 1, k => binomial(2 * n, k))
  check_turns("squares and a row take turns", [squares, half_row], 830_414_334)

  machin = [arctangent(16, 5, 100_000), arctangent(-4, 239, 100_000)]
  check_turns("Machin's two series take turns", machin, 105_677_217)

  row = List.filled_by(100_001, k => binomial(100_000, k))
  scattered = List.filled_by(row.size, at => row[61_803 * at % row.size])
  check("its residue", checked_residue("a scattered row", row, scattered) == 607_723_520)
}

type Family = row | ratios | chances | convolution | exponential | arctangent | recurrence

fn drawn_series(edit rng: random.Rng, family: Family) -> List<Formula> fails Problem {
  (n, base) = (15_000 + rng.below(10_000), 2 + rng.below(200))
  match family {
    :row => List.filled_by(n + 1, k => binomial(n, k).pow(1 + base % 3))
    :ratios => List.filled_by(n + 1, k => integer(k * k % 1009).times(ratio([n], [k, n - k])))
    :chances => List.filled_by(n + 1, k => binomial(n, k).times(integer(base).pow(n - k)))
    :convolution => List.filled_by(n + 1, k => binomial(3 * n, k).times(binomial(4 * n, n - k)))
    :exponential => List.filled_by(n, k => integer(base).pow(k).over(factorial(k)))
    :arctangent => arctangent(4, base, n)
    :recurrence => {
      var terms: List<Formula> = [integer(1)]
      for k in 0..n / 4 {
        terms.push(terms[k].times(integer(base * k + 1)).over(integer(3 * k + 2)))
      }

      terms
    }
  }
}

type Mixing = turns | uneven_turns | shuffle

fn Mixing.apply(self, edit rng: random.Rng, series: [List<Formula>]) -> List<Formula> {
  match self {
    :turns => in_turns(series)
    :uneven_turns => {
      var mixed = List<Formula>(), left = copy series
      while left.any(terms => not terms.is_empty()) {
        edit terms = left[rng.below(series.size)]
        mixed.append(terms.split_off(max(0, terms.size - 1 - rng.below(3))).reversed())
      }

      mixed
    }
    :shuffle => {
      var mixed = joined(series)
      rng.shuffle(edit mixed)
      mixed
    }
  }
}

// Mixes two series of one family, which are the hardest to tell apart, with one of any.
fn check_drawn_series(seed: Int, family: Family, mixing: Mixing) {
  var rng = random.new(seed)
  other = Family.all[rng.below(Family.all.size)]
  series = [family, other, family].map(each => drawn_series(edit rng, each))
  name = "two of {family} and one of {other}, by {mixing}"
  _ = checked_residue(name, joined(series), mixing.apply(edit rng, series))
}

fn main() {
  for seed, family in Family.all {
    check_drawn_series(seed, family, Mixing.all[(seed + 1) % Mixing.all.size])
  }

  check_known_sums()
}
