// Checks that drawn series which are quick to add stay quick when their terms are mixed.

import factorials { Formula, Problem, binomial, factorial, integer, ratio }
import random
import ./mixing { arctangent, checked_residue, in_turns, joined }

type Family = row | ratios | chances | convolution | exponential | arctangent | recurrence

fn drawn_series(edit rng: random.Rng, family: Family) -> List<Formula> fails Problem {
  (n, base) = (15_000 + rng.below(10_000), 2 + rng.below(200))
  match family {
    :row => List.filled_by(n + 1, k => binomial(n, k).pow(1 + base % 3))
    :ratios => List.filled_by(n + 1, k => integer(k * k % 1009).times(ratio([n], [k, n - k])))
    :chances => List.filled_by(n + 1, k => binomial(n, k).times(integer(base).pow(n - k)))
    :convolution => List.filled_by(n + 1, k => binomial(3 * n, k).times(binomial(4 * n, n - k)))
    :exponential => List.filled_by(n, k => integer(base).pow(k).over(factorial(k)))
    :arctangent => arctangent(4, base, n)
    :recurrence => {
      var terms: List<Formula> = [integer(1)]
      for k in 0..n / 4 {
        terms.push(terms[k].times(integer(base * k + 1)).over(integer(3 * k + 2)))
      }

      terms
    }
  }
}

type Mixing = turns | uneven_turns | shuffle

fn Mixing.apply(self, edit rng: random.Rng, series: [List<Formula>]) -> List<Formula> {
  match self {
    :turns => in_turns(series)
    :uneven_turns => {
      var mixed = List<Formula>(), left = copy series
      while left.any(terms => not terms.is_empty()) {
        edit terms = left[rng.below(series.size)]
        mixed.append(terms.split_off(max(0, terms.size - 1 - rng.below(3))).reversed())
      }

      mixed
    }
    :shuffle => {
      var mixed = joined(series)
      rng.shuffle(edit mixed)
      mixed
    }
  }
}

// Mixes two series of one family, which are the hardest to tell apart, with one of any.
fn check_drawn_series(seed: Int, family: Family, mixing: Mixing) {
  var rng = random.new(seed)
  other = Family.all[rng.below(Family.all.size)]
  series = [family, other, family].map(each => drawn_series(edit rng, each))
  name = "two of {family} and one of {other}, by {mixing}"
  _ = checked_residue(name, joined(series), mixing.apply(edit rng, series))
}

fn main() {
  for seed, family in Family.all {
    check_drawn_series(seed, family, Mixing.all[(seed + 1) % Mixing.all.size])
  }
}
