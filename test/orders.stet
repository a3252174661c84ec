// Checks that some known sums are quick, though their terms take turns or are scattered.

import factorials { Formula, binomial }
import ./direct { check }
import ./mixing { arctangent, checked_residue, in_turns, joined }

fn check_turns(name: Str, series: [List<Formula>], expected: Int) {
  check("their residue", checked_residue(name, joined(series), in_turns(series)) == expected)
}

fn main() {
  n = 200_000
  squares = List.filled_by(n + 1, k => binomial(n, k).pow(2))
  half_row = List.filled_by(n + 1, k => binomial(2 * n, k))
  check_turns("squares and a row take turns", [squares, half_row], 830_414_334)

  machin = [arctangent(16, 5, 100_000), arctangent(-4, 239, 100_000)]
  check_turns("Machin's two series take turns", machin, 105_677_217)

  row = List.filled_by(100_001, k => binomial(100_000, k))
  scattered = List.filled_by(row.size, at => row[61_803 * at % row.size])
  check("its residue", checked_residue("a scattered row", row, scattered) == 607_723_520)
}
