// Lists the terms of some series in different orders, and compares their sums.

import factorials { Formula, Problem, integer, sum }
import tasks
import ./direct { check, usual_prime }

const max_bits = 10.pow(10)

// The terms may take this many times as long as they do in order, and some time to spare.
const most_slowdown = 4
const spare_time = 5s

// `mixed` has the same terms as `in_order`. Returns the residue of their sum.
pub fn checked_residue(name: Str, in_order: [Formula], mixed: [Formula]) -> Int {
  start = Clock.monotonic()
  expected = tasks.isolated(tasks.Limits { cpu: :total(60s) }, () => sum(in_order, max_bits))
  most_time = (Clock.monotonic() - start) * most_slowdown + spare_time
  limits = tasks.Limits { cpu: :total(most_time), memory: 500_000_000 }

  // Work that's under a limit stays on one core, so it's then run again on all of them.
  totals = [tasks.isolated(limits, () => sum(mixed, max_bits)), sum(mixed, max_bits)]
  check(name, totals.all(total => {
    total.rest == expected.rest
      and total.shared_factor.over(expected.shared_factor).prime_powers().is_empty()
  }))

  expected.residue(usual_prime)
}

pub fn joined(series: [List<Formula>]) -> List<Formula> { series.flat_map(terms => copy terms) }

// Lists the first term of each series, then the second of each that has one, and so on.
pub fn in_turns(series: [List<Formula>]) -> List<Formula> {
  var mixed = List<Formula>()
  for at in 0..(series.map(terms => terms.size).max() else 0) {
    for terms in series {
      if at < terms.size { mixed.push(terms[at]) }
    }
  }

  mixed
}

// The terms of `scale * arctan(1 / n)`.
pub fn arctangent(scale: Int, n: Int, count: Int) -> List<Formula> fails Problem {
  List.filled_by(count, k => {
    integer(scale)
      .times(integer(-1).pow(k))
      .over(integer(2 * k + 1))
      .over(integer(n).pow(2 * k + 1))
  })
}
